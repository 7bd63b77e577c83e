import keys
import sql
import tasks
import server/db { Schema }
import server/scenarios { Reply }
import server/test_db
import ./database
import ./main
import ./oceans {
  at, completion_and_stay, counts, day_report, monday, reader, second_of, set_up, staff_check,
  table_showing, tuesday, utc, whales,
}
import ./scenes {
  TestTable, add_gallery, add_story, add_table, admin, exclude, listed_visits, period, put_hours,
  report, visit_list, with_server,
}

with scenarios
with Keys, KeyChecks = scenes.test_keys()

fn TestTable.add_reader(self, second: Int, seat: Int = 1) {
  expect @upload(reader(second, seat)).status() == 200
}

fn TestTable.add_check_and_reader(self) {
  expect @upload(staff_check(at("08:00:00")) + reader(at("11:00:00"))).status() == 200
}

fn open_on_mondays(also: [Text] = []) {
  expect put_hours("2025-06-01", [period("monday", "10:00", "17:00")] + also).status() == 204
}

fn listed_reasons(day: Str = monday) -> List<Reason?> {
  listed_visits(day).map(visit => visit.left_out)
}

test "a schedule leaves out a check before opening, until it's deleted" {
  with_server(() => {
    set_up().add_check_and_reader()
    before = day_report()
    expect before.int_at("visits") == 2 and completion_and_stay(before) == (50, 39)
    expect before.json_at("left_out") == `{"stuck":0,"excluded":0,"out_of_hours":0}`

    open_on_mondays()
    expect counts(day_report()) == (1, ReasonCounts { out_of_hours: 1 })
    expect completion_and_stay(day_report()) == (100, 75)
    expect listed_reasons() == [:out_of_hours, none]
    expect visit_list(monday).int_at("visits.0.readings.0.seconds") == 2

    expect admin().delete("/galleries/1/hours/2025-06-01").status() == 204
    expect day_report().body == before.body
  })
}

test "a visit is judged at its first tap, by the schedule for its day" {
  with_server(() => {
    north = set_up()
    open_on_mondays()
    for (clock, seat) in [("09:59:59", 1), ("10:00:00", 2), ("16:59:59", 1), ("17:00:00", 2)] {
      north.add_reader(at(clock), seat)
    }

    before = day_report()
    expect counts(before) == (2, ReasonCounts { out_of_hours: 2 })
    expect completion_and_stay(before) == (100, 75)
    expect listed_reasons() == [:out_of_hours, none, none, :out_of_hours]

    _ = put_hours("2025-06-09", [period("monday", "12:00", "24:00")])
    expect day_report().body == before.body

    north.add_reader(at("03:00:00", "2025-05-31"))
    north.add_reader(at("11:00:00", tuesday))
    north.add_reader(at("11:00:00", "2025-06-09"))
    north.add_reader(at("23:59:59", "2025-06-09"))
    expect listed_reasons("2025-05-31") == [none]
    expect listed_reasons(tuesday) == [:out_of_hours]
    expect listed_reasons("2025-06-09") == [:out_of_hours, none]
    expect counts(report("from=2025-05-31&to=2025-06-09")) == (4, ReasonCounts { out_of_hours: 4 })
  })
}

test "a holiday has the hours of its day of the week, unless the schedule has some for holidays" {
  with_server(() => {
    set_up().add_check_and_reader()
    open_on_mondays()
    _ = admin().put("/holidays/{monday}", "")
    expect day_report().int_at("visits") == 1 and completion_and_stay(day_report()) == (100, 75)

    open_on_mondays(also: [period("holiday", "07:00", "09:00")])
    expect counts(day_report()) == (1, ReasonCounts { out_of_hours: 1 })
    expect completion_and_stay(day_report()) == (0, 3)
    expect listed_reasons() == [none, :out_of_hours]
    expect counts(day_report(day_kind: "weekday")) == (0, ReasonCounts {})
  })
}

test "a period comes twice when the clocks go back over it" {
  with_server(() => {
    north = set_up()
    _ = put_hours("2025-06-01", [period("sunday", "01:00", "01:45")])
    for utc in ["00:30", "00:50", "01:30", "01:50"] {
      north.add_reader(second_of("2025-10-26T{utc}:00Z"))
    }

    expect listed_reasons("2025-10-26") == [none, :out_of_hours, none, :out_of_hours]
    expect counts(day_report("2025-10-26")) == (2, ReasonCounts { out_of_hours: 2 })
  })
}

test "a schedule with no periods closes its gallery every day, and no other gallery" {
  with_server(() => {
    north = set_up()
    other = table_showing(whales, add_gallery("Space", "Europe/London"), "Other")
    other.add_reader(at("11:00:00"))
    for date in 1..=7 { north.add_reader(at("11:00:00", "2025-06-0{date}")) }

    expect put_hours("2025-06-01", []).status() == 204
    expect counts(report("from=2025-06-01&to=2025-06-07")) == (0, ReasonCounts { out_of_hours: 7 })
    expect counts(day_report()) == (0, ReasonCounts { out_of_hours: 1 })
    expect counts(day_report(gallery_id: 2)) == (1, ReasonCounts {})
  })
}

test "a seat is named on the kind of day asked for, even if all of its visits are left out" {
  with_server(() => {
    north = set_up("UTC")
    _ = put_hours("2025-06-01", [])
    _ = admin().put("/holidays/{tuesday}", "")
    _ = north.upload(List.filled_by(95, i => scenes.touch(i, utc("00:30:00") + i * 1800)))

    for (day_kind, out_of_hours, days) in [("", 95, 2), ("weekday", 47, 1), ("holiday", 48, 1)] {
      found = report("from={monday}&to={tuesday}&day_kind={day_kind}")
      expect counts(found) == (0, ReasonCounts { out_of_hours })
      seat = json.object().put("table_id", north.id).put("seat", 1).put("days", days).finish()
      expect found.json_at("seats_to_check") == "[{seat}]"
    }
  })
}

test "exclusions leave out the visits that they touch, in their own seats and gallery" {
  with_server(() => {
    north = set_up()
    for clock in ["10:59:15", "11:30:00", "12:00:00"] { north.add_reader(at(clock)) }
    north.add_reader(at("11:30:00"), seat: 2)
    table_showing(whales, add_gallery("Space", "Europe/London"), "Other").add_reader(at("11:30:00"))
    other_report = day_report(gallery_id: 2)
    expect counts(other_report) == (1, ReasonCounts {})

    first = exclude(at("11:00:00"), at("12:00:00"), table_id: north.id, seat: 1).int_at("id")
    expect counts(day_report()) == (2, ReasonCounts { excluded: 2 })
    expect listed_reasons() == [:excluded, :excluded, none, none]

    second = exclude(at("11:15:00"), at("11:45:00")).int_at("id")
    expect counts(day_report()) == (1, ReasonCounts { excluded: 3 })
    expect exclude(at("11:15:00"), at("11:45:00")).status() == 409
    expect day_report(gallery_id: 2).body == other_report.body

    expect admin().delete("/galleries/1/exclusions/{first}").status() == 204
    expect admin().delete("/galleries/2/exclusions/{second}").status() == 404
    expect listed_reasons() == [none, :excluded, :excluded, none]
  })
}

fn expected_openings_and_pull(found: Reply) -> (F64, Int) {
  expected = json.decode<F64>(found.json_at("stories.0.tiles.0.expected_openings"))
  (expected, found.int_at("stories.0.pull_percent"))
}

test "a visit that's left out isn't in the baseline, or in the counts of a later day's report" {
  is_excluded = each(true, false)
  with_server(() => {
    set_up().crowd(at("11:00:00"), whales, 15, visits: 30, seconds_apart: 120)
    (squid, may) = (add_story("Squid"), "2025-05-19")
    south = table_showing(squid, 1, "South")
    south.crowd(at("09:00:00", may), squid, 30, visits: 30, seconds_apart: 120)
    south.crowd(at("14:00:00", may), squid, 10, visits: 30, seconds_apart: 120)
    expect expected_openings_and_pull(day_report()) == (20.0, 75)

    if is_excluded {
      _ = exclude(at("00:00:00", may), at("12:00:00", may))
    } else {
      _ = put_hours(may, [period("monday", "12:00", "17:00")])
      open_on_mondays()
    }

    expect expected_openings_and_pull(day_report()) == (10.0, 150)
    expect counts(day_report()) == (30, ReasonCounts {})
  })
}

test "an exclusion comes before opening hours, and covers a visit that runs on into its day" {
  with_server(() => {
    north = set_up()
    open_on_mondays()
    _ = exclude(at("00:00:15", tuesday), at("01:00:00", tuesday))
    _ = north.upload([scenes.touch(1, at("23:59:30"))])
    expect listed_reasons() == [:out_of_hours]

    _ = north.upload([scenes.touch(2, at("00:00:15", tuesday))])
    expect listed_reasons() == [:excluded]
    expect counts(day_report()) == (0, ReasonCounts { excluded: 1 })
    expect counts(day_report(tuesday)) == (0, ReasonCounts {})
  })
}

test "a report that's made while an exclusion is saved applies it to every table or to none" {
  with_server(() => {
    set_up().add_reader(at("11:00:00"))
    table_showing(whales, 1, "South").add_reader(at("11:00:00"))
    found = tasks.map_index(8, i => {
      if i == 4 {
        expect exclude(at("11:00:00"), at("12:00:00")).status() == 201
      }

      counts(day_report())
    })

    before = (2, ReasonCounts {})
    after = (0, ReasonCounts { excluded: 2 })
    expect found.all(each => each == before or each == after) and found[4] == after
  })
}

test "a database from before hours and exclusions keeps its visits, and can leave them out" {
  rows: Sql = """
    insert into gallery (name, time_zone, idle_seconds) values ('Oceans', 'Europe/London', 90);
    insert into touch_table (gallery_id, name, seats) values (1, 'North', 2);
    insert into tap (table_id, number, seat, at, action)
      values (1, 1, 1, '2025-06-02T08:00+01', 'touch'), (1, 2, 1, '2025-06-02T11:00+01', 'touch')
    """

  steps_before_create_schedule = database.Migrations.steps[..10]
  test_db.run(main.main, steps_before_create_schedule, inserts: [rows], () => {
    expect listed_reasons() == [none, none]
    open_on_mondays()
    _ = exclude(at("11:00:00"), at("12:00:00"))
    expect listed_reasons() == [:out_of_hours, :excluded]
  })
}

test "if the clocks go back over midnight, the repeated time is judged by the new day's periods" {
  with_server(() => {
    // At 00:01 on Sunday 7 November 2010, the clocks there went back to 23:01. Both visits began at
    // 23:30.
    north = add_table(add_gallery("Oceans", "America/St_Johns"), "North")
    _ = put_hours("2010-11-01", [period("sunday", "23:00", "24:00")])
    for number, utc in ["02:00", "03:00"] {
      _ = north.upload([scenes.touch(number, second_of("2010-11-07T{utc}:00Z"))])
    }

    expect listed_reasons("2010-11-06") == [:out_of_hours]
    expect listed_reasons("2010-11-07") == [none]
  })
}
