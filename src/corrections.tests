// What correcting a gallery, a story or a layout does to the reports on past days.
import json
import keys
import server/scenarios
import ./oceans { day_report, monday, set_up, tuesday, utc, whales }
import ./scenes { add_story, admin, open, progress, report, touch, visit_list, with_server }

with scenarios
with Keys, KeyChecks = scenes.test_keys()

// Returns how many visits each day has in its list, and in the report on its kind of day.
fn friday_and_saturday() -> List<(Int, Int)> {
  [("2025-06-06", "weekday"), ("2025-06-07", "weekend")].map(((day, day_kind)) => {
    listed = visit_list(day)
    reported = report("from=2025-06-06&to=2025-06-07&day_kind={day_kind}")
    (listed.int_at("visits.size"), reported.int_at("visits"))
  })
}

test "a new time zone can move a visit to another day, and another kind of day" {
  with_server(() => {
    _ = set_up("UTC").upload([touch(1, utc("23:30:00", "2025-06-06"))])
    expect friday_and_saturday() == [(1, 1), (0, 0)]

    _ = admin().put("/galleries/1", `{"name":"Oceans","time_zone":"Europe/London"}`)
    expect friday_and_saturday() == [(0, 0), (1, 1)]
  })
}

test "a story's new length changes its stay and hold, but not its readers' time" {
  with_server(() => {
    start = utc("10:00:00")
    _ = set_up("UTC").upload([open(1, start, whales), progress(2, start + 45, whales, 100)])

    for (length, stay, hold) in [(60, 75, 87), (90, 50, 75), (30, 100, 100)] {
      body = json.object().put("title", "Whales").put("length_seconds", length).finish()
      expect admin().put("/stories/{whales}", body).status() == 200

      found = day_report()
      expect found.int_at("stories.0.reading.stay_percent") == stay
      expect found.int_at("stories.0.reading.hold_percent") == hold
      expect found.json_at("stories.0.reading.mean_seconds").to_float() == 45.0
    }
  })
}

data Standing is json.Json { title: Text, pull_percent: Int?, verdict: Text }

fn standings() -> List<Standing> {
  found = report("from={monday}&to={tuesday}")
  json.decode<List<Standing>>(found.json_at("stories"))
}

test "stories are compared once their position's name is spelled the same way" {
  with_server(() => {
    (north, kelp) = (set_up("UTC"), add_story("Kelp"))
    north.crowd(utc("10:00:00"), whales, 20, visits: 30)
    north.crowd(utc("10:00:00", tuesday), kelp, 10, visits: 30)

    _ = north.show(utc("00:00:00", tuesday), [("Center", kelp)])
    expect standings() == [
      Standing { title: "Whales", pull_percent: none, verdict: "no_baseline" },
      Standing { title: "Kelp", pull_percent: none, verdict: "no_baseline" },
    ]

    _ = north.show(utc("00:00:00", tuesday), [("center", kelp)])
    expect standings() == [
      Standing { title: "Whales", pull_percent: 200, verdict: "loses_readers" },
      Standing { title: "Kelp", pull_percent: 50, verdict: "unremarkable" },
    ]
  })
}
