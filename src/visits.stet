// Splits taps into visits. A visit is one seat's run of taps with no idle gap in it.

pub type Percent = Int where 0 <= it <= 100

// `progress` says how far through a story the reader has got. `touch` is any other tap.
pub type Action = open(story_id: Int) | progress(story_id: Int, percent: Percent) | close | touch

pub data Seat { table_id: Int, number: Int }
pub data Tap { seat: Seat, at: Moment, action: Action }

pub type Visit { pub readonly taps: List<Tap> }
  claim @taps.size > 0
  // However long a seat is stuck, its taps are never kept in memory or counted as a visitor's.
  claim @taps.size <= 100_000
  // Different seats are never merged.
  claim every tap in @taps { tap.seat == @taps[0].seat }
  claim every i in 0..@taps.size, j in i..@taps.size { @taps[i].at <= @taps[j].at }

pub fn Visit.seat(self) -> Seat { @taps[0].seat }

pub fn Visit.started_at(self) -> Moment {
  claim @taps.any(tap => tap.at == result) and @taps.all(tap => tap.at >= result)

  @taps[0].at
}

// A visit ends at its last tap, and not when the idle gap has passed.
pub fn Visit.ended_at(self) -> Moment {
  claim @taps.any(tap => tap.at == result) and @taps.all(tap => tap.at <= result)

  @taps[@taps.size - 1].at
}

pub spec fn follows(before: Tap, after: Tap, idle_gap: Duration) -> Bool {
  before.seat == after.seat and before.at <= after.at and after.at - before.at < idle_gap
}

spec fn last_tap(visit: Visit) -> Tap { visit.taps[visit.taps.size - 1] }

// No visit has an idle gap in it, and no two neighbors could have been one visit.
pub spec fn is_split_at_gaps(visits: [Visit], idle_gap: Duration) -> Bool {
  (every visit in visits {
    every i in 1..visit.taps.size { follows(visit.taps[i - 1], visit.taps[i], idle_gap) }
  })
    and every i in 1..visits.size {
      not follows(last_tap(visits[i - 1]), visits[i].taps[0], idle_gap)
    }
}

pub spec fn all_taps(visits: [Visit]) -> [Tap] { visits.flat_map(visit => visit.taps) }

pub spec fn taps_of_each(visits: [Visit]) -> [[Tap]] { visits.map(visit => visit.taps[..]) }

// The taps of each visit, once these taps have been added to `earlier`.
pub spec fn split(earlier: [[Tap]], taps: [Tap], idle_gap: Duration) -> [[Tap]] {
  tap = taps.last() else return earlier
  with_tap(split(earlier, taps[..taps.size - 1], idle_gap), tap, idle_gap)
}

pub spec fn with_tap(runs: [[Tap]], tap: Tap, idle_gap: Duration) -> [[Tap]] {
  if runs.last() is some(run) and run.last() is some(latest) and follows(latest, tap, idle_gap) {
    runs[..runs.size - 1] + [run + [tap]]
  } else {
    runs + [[tap]]
  }
}

fn Visit.goes_on_with(self, tap: Tap, idle_gap: Duration) -> Bool {
  tap.seat == @seat() and @ended_at() <= tap.at and tap.at - @ended_at() < idle_gap
}

// Adds taps to the last of `visits`, and to new ones after it. Give it each seat's taps together
// and in order of time, in as many calls as you like.
pub fn add_taps(edit visits: List<Visit>, taps: [Tap], idle_gap: Duration) {
  // Every tap belongs to exactly one visit.
  claim all_taps(visits) == all_taps(old visits) + taps
  claim if is_split_at_gaps(old visits, idle_gap) { is_split_at_gaps(visits, idle_gap) }
  claim taps_of_each(visits) == split(taps_of_each(old visits), taps, idle_gap)

  for tap in taps { add_tap(edit visits, tap, idle_gap) }
}

fn add_tap(edit visits: List<Visit>, tap: Tap, idle_gap: Duration) {
  claim all_taps(visits) == all_taps(old visits) + [tap]
  claim if is_split_at_gaps(old visits, idle_gap) { is_split_at_gaps(visits, idle_gap) }
  claim taps_of_each(visits) == with_tap(taps_of_each(old visits), tap, idle_gap)

  if visits.last() is some(latest) and latest.goes_on_with(tap, idle_gap) {
    visits[visits.size - 1].taps.push(tap)
  } else {
    visits.push(Visit { taps: [tap] })
  }
}
