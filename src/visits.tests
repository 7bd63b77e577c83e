import ./samples { kept_taps }

fn touch(second: Int, seat: Int = 1, table_id: Int = 1) -> Event {
  :tap(Tap { seat: Seat { table_id, number: seat }, at: samples.at(second), action: :touch })
}

fn reset(second: Int, seat: Int = 1, table_id: Int = 1) -> Event {
  :reset(Reset { seat: Seat { table_id, number: seat }, at: samples.at(second) })
}

// Returns each visit's number of taps, and the second of the reset that ended it.
fn outline(events: [Event]) -> List<(Int, Int?)> {
  var visits = List<AnyVisit>()
  add_events(edit visits, events, 90s)
  visits.map(visit => (kept_taps(visit).size, visit.reset_at().map(at => at.seconds())))
}

fn sizes(events: [Event]) -> List<Int> { outline(events).map(visit => visit.0) }

expect sizes([]) == []
expect sizes([touch(5), touch(5)]) == [2]

test "a pause of the whole idle gap starts a new visit, and a shorter one doesn't" {
  expect sizes([touch(0), touch(89), touch(178), touch(268)]) == [3, 1]
}

test "taps at one moment stay apart if their seats or their tables differ" {
  expect sizes([touch(0), touch(0, seat: 2), touch(0, seat: 2, table_id: 2)]) == [1, 1, 1]
}

test "a tap that's out of order is kept, in a visit of its own" {
  expect sizes([touch(10), touch(5)]) == [1, 1]
}

test "the visits are the same if the taps come in two parts" (pauses: List<u8>, cut: u8) {
  taps = List.filled_by(pauses.size, i => touch(pauses[..=i].sum(pause => Int(pause))))
  at = Int(cut) % (taps.size + 1)

  var visits = List<AnyVisit>()
  add_events(edit visits, taps[..at], 90s)
  add_events(edit visits, taps[at..], 90s)
  expect visits.map(visit => kept_taps(visit).size) == sizes(taps)
  expect visits.flat_map(kept_taps) == taps
}

test "a visit is stuck from its 100,001st tap, and then keeps just its times and its count" {
  var visits = List<AnyVisit>()
  add_events(edit visits, List.filled_by(100_000, i => touch(i)), 90s)
  expect visits.map(visit => kept_taps(visit).size) == [100_000]

  count = each(100_001, 100_005)
  for second in 100_000..count { add_events(edit visits, [touch(second)], 90s) }
  add_events(edit visits, [touch(count + 89)], 90s)
  [:stuck(stuck), next] = visits else panic("the first of two visits should be stuck")
  expect (stuck.started_at.seconds(), stuck.last_tap_at.seconds()) == (0, count - 1)
  expect stuck.tap_count == count and kept_taps(next) == [touch(count + 89)]
}

test "a reset ends its visit, however soon the next tap comes" {
  expect outline([touch(0), touch(5), reset(5), touch(5), touch(6)]) == [(2, 5), (2, none)]
  expect outline([touch(0), reset(89), touch(90)]) == [(1, 89), (1, none)]
}

test "a reset changes nothing if there's no visit to end" {
  expect outline([reset(0)]) == []
  expect outline([reset(0), touch(0), reset(90)]) == [(1, none)]
  expect outline([touch(0), reset(1), reset(2)]) == [(1, 1)]
}

test "a reset doesn't end the visit of another seat or table" {
  expect outline([touch(0), reset(1, seat: 2), reset(1, table_id: 2), touch(2)]) == [(2, none)]
}

test "a reset doesn't count toward being stuck, and ends a visit that is" {
  taps = List.filled(100_000, touch(0))
  expect outline(taps + [reset(1), touch(1)]) == [(100_000, 1), (1, none)]

  var visits = List<AnyVisit>()
  add_events(edit visits, taps + [touch(1), reset(2), reset(3), touch(3)], 90s)
  [:stuck(stuck), next] = visits else panic("the first of two visits should be stuck")
  expect (stuck.last_tap_at.seconds(), visits[0].ended_at().seconds()) == (1, 2)
  expect stuck.tap_count == 100_001 and kept_taps(next) == [touch(3)]
}
