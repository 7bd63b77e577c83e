import tzdata
import ./visits { Tap }

// Returns the days that look faulty, if a seat is tapped this many times at a steady pace.
fn faulty_days(zone_name: Str, first: Str, count: Int, step: Duration) -> List<Text> {
  clock = tzdata.load(zone_name) else panic("it's a zone")
  start = time.parse(first) else panic("it's a time")
  seat = Seat { table_id: 1, number: 1 }
  taps = List.filled_by(count, i => Event.tap(Tap { seat, at: start + step * i, action: :touch }))
  var watch = Watch.new()
  watch.add_page(taps, clock)
  watch.take_faulty_days().map(((_, day)) => "{day}")
}

test "a day's taps are counted up to its own midnight, and it's pointed out once" {
  expect faulty_days("Asia/Tokyo", "2025-06-02T23:58:19.999+09:00", 150_000, 1ms) == ["2025-06-02"]
  expect faulty_days("Asia/Tokyo", "2025-06-02T23:58:20+09:00", 200_000, 1ms) == []
}

test "a day is as long as its clocks make it" {
  expect faulty_days("Europe/London", "2025-03-30T00:30:00Z", 45, 30m) == ["2025-03-30"]
  expect faulty_days("Europe/London", "2025-10-26T00:30:00+01:00", 48, 30m) == []
  expect faulty_days("Europe/London", "2025-10-26T00:30:00+01:00", 49, 30m) == ["2025-10-26"]

  // Samoa skipped the 30th.
  expect faulty_days("Pacific/Apia", "2011-12-29T00:30:00-10:00", 95, 30m)
    == ["2011-12-29", "2011-12-31"]
}
