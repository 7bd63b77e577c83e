import keys
import server/scenarios { Reply }
import ./scenes {
  TestTable, add_gallery, add_story, add_table, admin, period, put_hours, with_server,
}

with scenarios
with Keys, KeyChecks = scenes.test_keys()

const whales = 1
const monday: Str = "2025-06-02"

fn second_of(timestamp: Str) -> Int {
  (time.parse(timestamp) else panic("it's a time")).seconds() - scenes.moment(0).seconds()
}

// A time on London's clock in summer.
fn at(clock: Str, day: Str = monday) -> Int { second_of("{day}T{clock}+01:00") }

fn table_showing(story_id: Int, gallery_id: Int, name: Str) -> TestTable {
  added = add_table(gallery_id, name, seats: 2)
  expect added.show(second_of("2025-01-01T00:00:00Z"), [("center", story_id)]).status() == 204
  added
}

fn set_up() -> TestTable {
  table_showing(add_story("Whales"), add_gallery("Oceans", "Europe/London"), "North")
}

fn tap_number(second: Int, seat: Int) -> Int { second * 2 + seat }

fn TestTable.reader(self, second: Int, seat: Int = 1) {
  sent = [
    scenes.open(tap_number(second, seat), second, whales, seat),
    scenes.progress(tap_number(second + 45, seat), second + 45, whales, 100, seat),
  ]

  expect @upload(sent).status() == 200
}

// Staff check seat 1 at 08:00, and a visitor reads there at 11:00.
fn TestTable.check_and_reader(self) {
  second = at("08:00:00")
  expect @upload([scenes.open(1, second, whales), scenes.close(2, second + 2)]).status() == 200
  @reader(at("11:00:00"))
}

fn open_on_mondays(also: [Text] = []) {
  expect put_hours("2025-06-01", [period("monday", "10:00", "17:00")] + also).status() == 204
}

fn report(day: Str = monday, day_kind: Str = "", gallery_id: Int = 1) -> Reply {
  admin().get("/galleries/{gallery_id}/report?from={day}&to={day}&day_kind={day_kind}")
}

fn counts(found: Reply) -> (Int, ReasonCounts) {
  (found.int_at("visits"), json.decode<ReasonCounts>(found.json_at("left_out")))
}

fn completion_and_stay(found: Reply) -> (Int, Int) {
  reading = "stories.0.reading"
  (found.int_at("{reading}.completion_percent"), found.int_at("{reading}.stay_percent"))
}

fn listed_reasons(day: Str = monday) -> List<Reason?> {
  listed = admin().get("/tables/1/visits?day={day}")
  List.filled_by(listed.int_at("visits.size"), i => {
    json.decode<Reason?>(listed.json_at("visits.{i}.left_out"))
  })
}

test "a schedule leaves out a check before opening, until it's deleted" {
  with_server(() => {
    set_up().check_and_reader()
    before = report()
    expect before.int_at("visits") == 2 and completion_and_stay(before) == (50, 39)
    expect before.json_at("left_out") == `{"stuck":0,"excluded":0,"out_of_hours":0}`

    open_on_mondays()
    expect counts(report()) == (1, ReasonCounts { out_of_hours: 1 })
    expect completion_and_stay(report()) == (100, 75)
    expect listed_reasons() == [:out_of_hours, none]
    expect admin().get("/tables/1/visits?day={monday}").int_at("visits.0.readings.0.seconds") == 2

    expect admin().delete("/galleries/1/hours/2025-06-01").status() == 204
    expect report().body == before.body
  })
}

test "a visit is judged at its first tap, by the schedule for its day" {
  with_server(() => {
    north = set_up()
    open_on_mondays()
    for (clock, seat) in [("09:59:59", 1), ("10:00:00", 2), ("16:59:59", 1), ("17:00:00", 2)] {
      north.reader(at(clock), seat)
    }

    before = report()
    expect counts(before) == (2, ReasonCounts { out_of_hours: 2 })
    expect completion_and_stay(before) == (100, 75)
    expect listed_reasons() == [:out_of_hours, none, none, :out_of_hours]

    _ = put_hours("2025-06-09", [period("monday", "12:00", "24:00")])
    expect report().body == before.body

    north.reader(at("03:00:00", "2025-05-31"))
    north.reader(at("11:00:00", "2025-06-03"))
    north.reader(at("11:00:00", "2025-06-09"))
    north.reader(at("23:59:59", "2025-06-09"))
    expect listed_reasons("2025-05-31") == [none]
    expect listed_reasons("2025-06-03") == [:out_of_hours]
    expect listed_reasons("2025-06-09") == [:out_of_hours, none]
    expect counts(admin().get("/galleries/1/report?from=2025-05-31&to=2025-06-09"))
      == (4, ReasonCounts { out_of_hours: 4 })
  })
}

test "a holiday has the hours of its day of the week, unless the schedule has some for holidays" {
  with_server(() => {
    set_up().check_and_reader()
    open_on_mondays()
    _ = admin().put("/holidays/{monday}", "")
    expect report().int_at("visits") == 1 and completion_and_stay(report()) == (100, 75)

    open_on_mondays(also: [period("holiday", "07:00", "09:00")])
    expect counts(report()) == (1, ReasonCounts { out_of_hours: 1 })
    expect completion_and_stay(report()) == (0, 3)
    expect listed_reasons() == [none, :out_of_hours]
    expect counts(report(day_kind: "weekday")) == (0, ReasonCounts {})
  })
}

test "a period comes twice when the clocks go back over it" {
  with_server(() => {
    north = set_up()
    _ = put_hours("2025-06-01", [period("sunday", "01:00", "01:45")])
    for utc in ["00:30", "00:50", "01:30", "01:50"] {
      north.reader(second_of("2025-10-26T{utc}:00Z"))
    }

    expect listed_reasons("2025-10-26") == [none, :out_of_hours, none, :out_of_hours]
    expect counts(report("2025-10-26")) == (2, ReasonCounts { out_of_hours: 2 })
  })
}

test "a schedule with no periods closes its gallery every day, and no other gallery" {
  with_server(() => {
    north = set_up()
    other = table_showing(whales, add_gallery("Space", "Europe/London"), "Other")
    other.reader(at("11:00:00"))
    for date in 1..=7 { north.reader(at("11:00:00", "2025-06-0{date}")) }

    expect put_hours("2025-06-01", []).status() == 204
    expect counts(admin().get("/galleries/1/report?from=2025-06-01&to=2025-06-07"))
      == (0, ReasonCounts { out_of_hours: 7 })
    expect counts(report()) == (0, ReasonCounts { out_of_hours: 1 })
    expect counts(report(gallery_id: 2)) == (1, ReasonCounts {})
  })
}
