import keys
import tasks
import server/scenarios { Reply }
import ./scenes {
  Progress, TestTable, add_gallery, add_story, add_table, admin, report, reset, touch, visit_list,
  with_server,
}

with scenarios
with Keys, KeyChecks = scenes.test_keys()

const finishes = Progress { seconds: 60, percent: 100 }
const gives_up = Progress { seconds: 6, percent: 10 }

fn february(date: Int, hour: Int = 0) -> Int { (date - 1) * 86_400 + hour * 3600 }

// Whales has the center on Monday the 1st, and Kelp from Tuesday the 2nd.
fn whales_then_kelp() -> TestTable {
  north = add_table(add_gallery("Oceans"), "North")
  (whales, kelp) = (add_story("Whales"), add_story("Kelp"))
  north.crowd(february(1), whales, 30, gives_up)
  north.crowd(february(2), kelp, 10, finishes)
  _ = north.show(february(1), [("center", whales)])
  _ = north.show(february(2), [("center", kelp)])
  north
}

test "a report singles out stories, and judges each on the visits that could see it" {
  with_server(() => {
    _ = whales_then_kelp()
    found = report()
    expect found.text_at("from") == "2027-01-31" and found.text_at("to") == "2027-03-01"
    expect found.int_at("visits") == 80 and found.int_at("off_display_openings") == 0
    expect found.json_at("overlooked") == `["Kelp"]`
      and found.json_at("loses_readers") == `["Whales"]`
    expect found.int_at("stories.0.visits") == 40 and found.int_at("stories.0.attention") == 33
    expect found.int_at("stories.1.visits") == 40 and found.int_at("stories.1.pull_percent") == 300
    expect report(gallery_id: add_gallery("Space")).json_at("stories") == "[]"
  })
}

test "a short report takes its baseline from the last 90 days, and its figures from its own" {
  with_server(() => {
    _ = whales_then_kelp()
    found = report("from=2027-02-02&to=2027-02-02")
    expect found.int_at("visits") == 40 and found.int_at("stories.size") == 1
    expect found.int_at("stories.0.pull_percent") == 33
    expect report("from=2027-02-02&to=2027-05-01").text_at("stories.0.verdict") == "overlooked"
    expect report("from=2027-02-02&to=2027-05-02").text_at("stories.0.verdict") == "no_baseline"
  })
}

// These are the first week's weekdays.
type DayOfMonth = Int where 1 <= it <= 5
type Hour = Int where 0 <= it < 24
data DrawnReset { is_south: Bool, date: DayOfMonth, hour: Hour }

test "no visit from before the day of a table's first reset sets a later report's expectations" (
  resets: [DrawnReset?; 4],
  dates: (DayOfMonth, DayOfMonth),
) {
  set_time_limit(120s)
  with_server(() => {
    // The gallery's clock is five hours behind UTC.
    gallery = add_gallery("Oceans", "America/New_York")
    (north, south) = (add_table(gallery, "North"), add_table(gallery, "South"))
    _ = add_table(add_gallery("Space"), "North").upload([reset(0, february(4))])
    sent = resets.filter_map(each => each)
    for i, each in sent {
      upload = [reset(i, february(each.date, each.hour + 5), seat: 2 + i % 2)]
      expect (if each.is_south { south } else { north }).upload(upload).status() == 200
    }

    // Both stories have the center. Kelp has one more reader each day, so what's expected of Whales
    // shows which days were used.
    (whales, kelp) = (add_story("Whales"), add_story("Kelp"))
    _ = north.show(0, [("center", whales)])
    _ = south.show(0, [("center", kelp)])
    for date in 1..=5 { south.crowd(february(date, hour: 12), kelp, date, finishes) }
    (from, to) = (min(dates.0, dates.1), max(dates.0, dates.1))
    north.crowd(february(to, hour: 12), whales, 40, finishes)

    latest_first = [false, true]
      .filter_map(
        is_south => sent.filter(each => each.is_south == is_south).map(each => each.date).min()
      )
      .filter(date => date <= to)
      .max()
    (first, baseline_from) = match latest_first {
      some(date) => (min(date, from), "2027-02-0{min(date, from)}")
      none => (1, "2026-11-0{to + 3}")
    }

    found = report("from=2027-02-0{from}&to=2027-02-0{to}")
    expect found.json_at("stories.0.tiles.0.expected_openings").to_float() == F64(first + to) / 2.0
    expect found.text_at("baseline_from") == baseline_from
  })
}

test "a report can be for one kind of day" {
  with_server(() => {
    whales_then_kelp().crowd(february(6), 2, 15, finishes)
    _ = admin().put("/holidays/2027-02-01", "")
    for (kind, openings) in [("holiday", 30), ("weekday", 10), ("weekend", 15)] {
      found = report("day_kind={kind}")
      expect found.int_at("visits") == 40 and found.int_at("stories.0.openings") == openings
    }
  })
}

test "a corrected layout changes the report, and openings of a missing tile are pointed out" {
  with_server(() => {
    _ = whales_then_kelp().show(february(2), [])
    found = report()
    expect found.int_at("stories.size") == 1 and found.int_at("stories.0.visits") == 40
    expect found.int_at("visits") == 80 and found.int_at("off_display_openings") == 10
  })
}

test "a report needs a gallery, and days in order" {
  with_server(() => {
    expect report().status() == 404
    _ = whales_then_kelp()
    expect report("from=2027-02-02&to=2027-02-01").text_at("code") == "bad_dates"
    expect report("day_kind=rainy").status() == 400
    expect report("from=1900-01-01&to=9998-12-31").int_at("visits") == 80
    expect report("to=1900-01-01").int_at("visits") == 0
  })
}

test "a report that's made during an upload has all of its taps or none" {
  with_server(() => {
    north = whales_then_kelp()
    counts = tasks.map_index(8, i => {
      if i == 4 {
        expect north.upload([touch(1, 0, seat: 2), touch(2, 0, seat: 4)]).status() == 200
      }

      report().int_at("visits")
    })

    expect counts.all(count => count == 80 or count == 82) and counts[4] == 82
  })
}

test "a visit is in one day's report, even if the clocks went back over midnight" {
  with_server(() => {
    // At 00:01 on 7 November 2010, the clocks there went back to 23:01. This is the second 23:30.
    north = add_table(add_gallery("Oceans", "America/St_Johns"), "North")
    expect north.upload([`{"number":1,"seat":1,"at":"2010-11-07T03:00:00Z","action":"touch"}`])
        .status()
      == 200
    for (date, count) in [("2010-11-06", 0), ("2010-11-07", 1)] {
      expect visit_list(date).int_at("visits.size") == count
      expect report("from={date}&to={date}").int_at("visits") == count
    }
  })
}

test "a seat that never goes an hour without a tap is named, and a reset isn't a tap" {
  reset_at: Int? = each(none, 1, 24, 47)
  with_server(() => {
    north = add_table(add_gallery("Oceans"), "North", seats: 2)
    _ = north.upload(List.filled_by(47, i => {
      if reset_at == i + 1 { reset(i, (i + 1) * 1800) } else { touch(i, (i + 1) * 1800) }
    }))

    expect report("from=2027-02-01&to=2027-02-01").json_at("seats_to_check")
      == if reset_at is none { `[{"table_id":1,"seat":1,"days":1}]` } else { "[]" }
  })
}
