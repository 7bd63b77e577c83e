// A gallery for the tests of reports, in London unless a test says otherwise. Its table North has
// two seats, and shows Whales.
import json
import time
import server/scenarios { Reply }
import ./left_out { ReasonCounts }
import ./scenes { TestTable, add_gallery, add_story, add_table, close, open, progress, report }

pub const whales = 1
pub const monday: Str = "2025-06-02"
pub const tuesday: Str = "2025-06-03"

pub fn second_of(timestamp: Str) -> Int {
  (time.parse(timestamp) else panic("it's a time")).seconds() - scenes.moment(0).seconds()
}

// A time on London's clock in summer.
pub fn at(clock: Str, day: Str = monday) -> Int { second_of("{day}T{clock}+01:00") }

pub fn utc(clock: Str, day: Str = monday) -> Int { second_of("{day}T{clock}Z") }

pub fn table_showing(story_id: Int, gallery_id: Int, name: Str) -> TestTable {
  added = add_table(gallery_id, name, seats: 2)
  expect added.show(second_of("2025-01-01T00:00:00Z"), [("center", story_id)]).status() == 204
  added
}

pub fn set_up(time_zone: Str = "Europe/London") -> TestTable {
  table_showing(add_story("Whales"), add_gallery("Oceans", time_zone), "North")
}

// Each second of each seat has its own.
fn tap_number(second: Int, seat: Int = 1) -> Int { second * 2 + seat }

// The taps of a visitor who reads all of Whales, and closes it after 45 seconds.
pub fn reader(second: Int, seat: Int = 1) -> List<Text> {
  [
    open(tap_number(second, seat), second, whales, seat),
    progress(tap_number(second + 44, seat), second + 44, whales, 100, seat),
    close(tap_number(second + 45, seat), second + 45, seat),
  ]
}

// The taps of staff who open Whales on seat 1, and close it after two seconds.
pub fn staff_check(second: Int) -> List<Text> {
  [open(tap_number(second), second, whales), close(tap_number(second + 2), second + 2)]
}

pub fn day_report(day: Str = monday, day_kind: Str = "", gallery_id: Int = 1) -> Reply {
  report("from={day}&to={day}&day_kind={day_kind}", gallery_id)
}

pub fn counts(found: Reply) -> (Int, ReasonCounts) {
  (found.int_at("visits"), json.decode<ReasonCounts>(found.json_at("left_out")))
}

pub fn completion_and_stay(found: Reply) -> (Int, Int) {
  reading = "stories.0.reading"
  (found.int_at("{reading}.completion_percent"), found.int_at("{reading}.stay_percent"))
}
