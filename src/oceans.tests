// A gallery for the tests of reports, in London unless a test says otherwise. Its table North has
// two seats, and shows Whales.
import json
import time
import server/scenarios { Reply }
import ./left_out { ReasonCounts }
import ./scenes { TestTable, add_gallery, add_story, add_table, admin }

pub const whales = 1
pub const monday: Str = "2025-06-02"
pub const tuesday: Str = "2025-06-03"

pub fn second_of(timestamp: Str) -> Int {
  (time.parse(timestamp) else panic("it's a time")).seconds() - scenes.moment(0).seconds()
}

// A time on London's clock in summer.
pub fn at(clock: Str, day: Str = monday) -> Int { second_of("{day}T{clock}+01:00") }

pub fn utc(clock: Str, day: Str = monday) -> Int { second_of("{day}T{clock}Z") }

pub fn table_showing(story_id: Int, gallery_id: Int, name: Str) -> TestTable {
  added = add_table(gallery_id, name, seats: 2)
  expect added.show(second_of("2025-01-01T00:00:00Z"), [("center", story_id)]).status() == 204
  added
}

pub fn set_up(time_zone: Str = "Europe/London") -> TestTable {
  table_showing(add_story("Whales"), add_gallery("Oceans", time_zone), "North")
}

pub fn report(day: Str = monday, day_kind: Str = "", gallery_id: Int = 1) -> Reply {
  admin().get("/galleries/{gallery_id}/report?from={day}&to={day}&day_kind={day_kind}")
}

pub fn counts(found: Reply) -> (Int, ReasonCounts) {
  (found.int_at("visits"), json.decode<ReasonCounts>(found.json_at("left_out")))
}

pub fn completion_and_stay(found: Reply) -> (Int, Int) {
  reading = "stories.0.reading"
  (found.int_at("{reading}.completion_percent"), found.int_at("{reading}.stay_percent"))
}
