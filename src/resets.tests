// What resets do to visit lists and reports.
import keys
import sql
import tasks
import server/db { Schema }
import server/scenarios { Reply }
import server/test_db
import ./database
import ./left_out { ReasonCounts }
import ./main
import ./oceans {
  at, completion_and_stay, counts, day_report, monday, reader, set_up, staff_check, table_showing,
  tuesday, whales,
}
import ./scenes { admin, listed_visits, open, progress, reset, touch, visit_list, with_server }

with scenarios
with Keys, KeyChecks = scenes.test_keys()

// Returns each visit's `taps`, `reset` and `ended_at`.
fn endings(day: Str = monday, table_id: Int = 1) -> List<(Int, Bool, Int)> {
  listed_visits(day, table_id)
    .map(visit => (visit.taps, visit.reset, (visit.ended_at - scenes.moment(0)).seconds()))
}

// A table's first reset starts the baseline afresh.
fn with_baseline_from_monday(found: Reply) -> Text {
  found.body.replace(`"baseline_from":"2025-03-05"`, `"baseline_from":"2025-06-02"`)
}

test "a late reset parts two people who had made one visit" {
  with_server(() => {
    north = set_up()
    _ = north.upload(reader(at("11:00:00")) + staff_check(at("11:01:30")))
    expect endings() == [(5, false, at("11:01:32"))]
    expect day_report().int_at("visits") == 1 and completion_and_stay(day_report()) == (100, 78)

    for receipt in [`{"added":1,"repeated":0}`, `{"added":0,"repeated":1}`] {
      expect north.upload([reset(1, at("11:01:15"))]).body == receipt
      expect endings() == [(3, true, at("11:01:15")), (2, false, at("11:01:32"))]
      expect visit_list(monday).int_at("visits.0.readings.0.seconds") == 45
      expect day_report().int_at("visits") == 2 and completion_and_stay(day_report()) == (50, 39)
    }
  })
}

test "a reset of another seat or table changes no visit" {
  with_server(() => {
    (north, south) = (set_up(), table_showing(whales, 1, "South"))
    _ = north.upload(reader(at("11:00:00")) + staff_check(at("11:01:30")))
    (list_before, report_before) = (visit_list(monday), day_report())

    expect north.upload([reset(1, at("11:01:15"), seat: 2)]).status() == 200
    expect south.upload([reset(1, at("11:01:15"))]).status() == 200
    expect visit_list(monday).body == list_before.body
      and day_report().body == with_baseline_from_monday(report_before)
    expect endings(table_id: south.id) == []
  })
}

test "a reset after another, or after the whole idle gap, ends no visit" {
  with_server(() => {
    north = set_up()
    for i, clock in ["12:00:00", "13:00:00", "13:01:31"] { _ = north.upload([touch(i, at(clock))]) }
    for i, clock in ["12:01:29", "12:01:40", "13:01:30"] {
      expect north.upload([reset(3 + i, at(clock))]).status() == 200
    }

    expect day_report().int_at("visits") == 3
    expect endings()
      == [(1, true, at("12:01:29")), (1, false, at("13:00:00")), (1, false, at("13:01:31"))]
  })
}

test "taps and resets at one moment go by their numbers, whether they come backward or at once" {
  is_at_once = each(false, true)
  with_server(() => {
    (north, noon) = (set_up(), at("12:00:00"))
    sent = [touch(4, noon), reset(3, noon), touch(2, noon), touch(1, noon)]
    if is_at_once {
      _ = tasks.map_index(sent.size, i => north.upload([sent[i]]).status())
    } else {
      for tap in sent { _ = north.upload([tap]) }
    }

    expect endings() == [(2, true, noon), (1, false, noon)]
  })
}

test "a reset after staff keeps the next visitor, and exclusions still go by taps" {
  with_server(() => {
    north = set_up()
    _ = scenes.put_hours("2025-06-01", [scenes.period("monday", "10:00", "17:00")])
    _ = north.upload(staff_check(at("09:59:20")) + reader(at("10:00:10")))
    expect counts(day_report()) == (0, ReasonCounts { out_of_hours: 1 })

    _ = north.upload([reset(1, at("09:59:52"))])
    parted = day_report()
    expect counts(parted) == (1, ReasonCounts { out_of_hours: 1 })
    expect completion_and_stay(parted) == (100, 75)

    expect north.upload([reset(2, at("10:01:25"))]).status() == 200
    expect scenes.exclude(at("10:01:00"), at("10:05:00")).status() == 201
    expect day_report().body == parted.body
  })
}

test "a reset on either side of midnight leaves each day its own visit" {
  reset_at = each(at("00:00:10", tuesday), at("23:59:55"))
  with_server(() => {
    next = at("00:00:20", tuesday)
    _ = set_up().upload([touch(1, at("23:59:50")), reset(2, reset_at), touch(3, next)])
    expect endings() == [(1, true, reset_at)] and endings(tuesday) == [(1, false, next)]
    expect day_report().int_at("visits") == 1 and day_report(tuesday).int_at("visits") == 1
  })
}

test "the wait for a reset isn't reading, and a tile that appears during it isn't judged" {
  with_server(() => {
    (north, noon) = (set_up(), at("12:00:00"))
    _ = north.upload([open(1, noon, whales), progress(2, noon + 30, whales, 50)])
    expect north.show(noon + 40, [("center", scenes.add_story("Krill"))]).status() == 204
    before = day_report()

    _ = north.upload([reset(3, noon + 90)])
    expect endings() == [(2, true, noon + 90)]
    expect visit_list(monday).int_at("visits.0.readings.0.seconds") == 30
    expect day_report().body == with_baseline_from_monday(before)
      and before.int_at("stories.size") == 1
  })
}

test "a database from before resets keeps its visits, and takes resets" {
  rows: Sql = """
    insert into gallery (name, time_zone, idle_seconds) values ('Oceans', 'Europe/London', 90);
    insert into touch_table (gallery_id, name, seats) values (1, 'North', 2);
    insert into tap (table_id, number, seat, at, action)
      values (1, 1, 1, '2025-06-02T11:00+01', 'touch'), (1, 2, 1, '2025-06-02T11:01+01', 'touch')
    """

  steps_before_allow_reset = database.Migrations.steps[..12]
  test_db.run(main.main, steps_before_allow_reset, inserts: [rows], () => {
    expect endings() == [(2, false, at("11:01:00"))]
    client = scenes.with_token("North", admin().post("/tables/1/token", "").text_at("token"))
    _ = scenes.TestTable { id: 1, client }.upload([reset(3, at("11:00:30"))])
    expect endings() == [(1, true, at("11:00:30")), (1, false, at("11:01:00"))]
  })
}
