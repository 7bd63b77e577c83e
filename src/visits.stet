// Splits taps into visits. A visit is one seat's run of taps with no idle gap in it.

pub type Percent = Int where 0 <= it <= 100

// `progress` says how far through a story the reader has got. `touch` is any other tap.
pub type Action = open(story_id: Int) | progress(story_id: Int, percent: Percent) | close | touch

pub data Seat { table_id: Int, number: Int }
pub data Tap { seat: Seat, at: Moment, action: Action }

// A visit with more taps than this is stuck.
const max_taps = 100_000

// A visit that isn't stuck.
pub type Visit { pub readonly taps: List<Tap> }
  claim @taps.size > 0
  // However long a seat is stuck, its taps are never kept in memory or counted as a visitor's.
  claim @taps.size <= 100_000
  // Different seats are never merged.
  claim every tap in @taps { tap.seat == @taps[0].seat }
  claim every i in 0..@taps.size, j in i..@taps.size { @taps[i].at <= @taps[j].at }

pub fn Visit.seat(self) -> Seat { @taps[0].seat }

pub fn Visit.started_at(self) -> Moment {
  claim @taps.any(tap => tap.at == result) and @taps.all(tap => tap.at >= result)

  @taps[0].at
}

pub fn Visit.last_tap_at(self) -> Moment {
  claim @taps.any(tap => tap.at == result) and @taps.all(tap => tap.at <= result)

  @taps[@taps.size - 1].at
}

// All that's kept of a visit with too many taps to be a person's.
pub type StuckVisit {
  pub readonly seat: Seat,
  pub readonly started_at: Moment,
  pub readonly last_tap_at: Moment,
  pub readonly tap_count: Int,
  taps: ProofOnly<List<Tap>>,
}
  claim @taps.size > 100_000 and @tap_count == @taps.size
  claim @started_at == @taps[0].at and @last_tap_at == @taps[@taps.size - 1].at
  claim every tap in @taps { tap.seat == @seat and @started_at <= tap.at <= @last_tap_at }

pub type AnyVisit = ordinary(Visit) | stuck(StuckVisit)

pub spec fn taps_of(visit: AnyVisit) -> [Tap] {
  match visit {
    :ordinary(kept) => kept.taps[..]
    :stuck(stuck) => stuck.taps[..]
  }
}

fn AnyVisit.seat(self) -> Seat {
  match self {
    :ordinary(visit) => visit.seat()
    :stuck(visit) => visit.seat
  }
}

pub fn AnyVisit.started_at(self) -> Moment {
  match self {
    :ordinary(visit) => visit.started_at()
    :stuck(visit) => visit.started_at
  }
}

pub fn AnyVisit.last_tap_at(self) -> Moment {
  match self {
    :ordinary(visit) => visit.last_tap_at()
    :stuck(visit) => visit.last_tap_at
  }
}

fn AnyVisit.tap_count(self) -> Int {
  match self {
    :ordinary(visit) => visit.taps.size
    :stuck(visit) => visit.tap_count
  }
}

pub spec fn follows(before: Tap, after: Tap, idle_gap: Duration) -> Bool {
  before.seat == after.seat and before.at <= after.at and after.at - before.at < idle_gap
}

spec fn last_tap(visit: AnyVisit) -> Tap { taps_of(visit)[taps_of(visit).size - 1] }

// No visit has an idle gap in it, and no two neighbors could have been one visit.
pub spec fn is_split_at_gaps(visits: [AnyVisit], idle_gap: Duration) -> Bool {
  (every visit in visits {
    taps = taps_of(visit)
    every i in 1..taps.size { follows(taps[i - 1], taps[i], idle_gap) }
  })
    and every i in 1..visits.size {
      not follows(last_tap(visits[i - 1]), taps_of(visits[i])[0], idle_gap)
    }
}

pub spec fn all_taps(visits: [AnyVisit]) -> [Tap] { visits.flat_map(visit => taps_of(visit)) }

pub spec fn taps_of_each(visits: [AnyVisit]) -> [[Tap]] { visits.map(visit => taps_of(visit)) }

// The taps of each visit, once these taps have been added to `earlier`.
pub spec fn split(earlier: [[Tap]], taps: [Tap], idle_gap: Duration) -> [[Tap]] {
  tap = taps.last() else return earlier
  with_tap(split(earlier, taps[..taps.size - 1], idle_gap), tap, idle_gap)
}

pub spec fn with_tap(runs: [[Tap]], tap: Tap, idle_gap: Duration) -> [[Tap]] {
  if runs.last() is some(run) and run.last() is some(latest) and follows(latest, tap, idle_gap) {
    runs[..runs.size - 1] + [run + [tap]]
  } else {
    runs + [[tap]]
  }
}

fn AnyVisit.goes_on_with(self, tap: Tap, idle_gap: Duration) -> Bool {
  tap.seat == @seat() and @last_tap_at() <= tap.at and tap.at - @last_tap_at() < idle_gap
}

// Adds taps to the last of `visits`, and to new ones after it. Give it each seat's taps together
// and in order of time, in as many calls as you like.
pub fn add_taps(edit visits: List<AnyVisit>, taps: [Tap], idle_gap: Duration) {
  // Every tap belongs to exactly one visit.
  claim all_taps(visits) == all_taps(old visits) + taps
  claim if is_split_at_gaps(old visits, idle_gap) { is_split_at_gaps(visits, idle_gap) }
  claim taps_of_each(visits) == split(taps_of_each(old visits), taps, idle_gap)

  for tap in taps { add_tap(edit visits, tap, idle_gap) }
}

fn add_tap(edit visits: List<AnyVisit>, tap: Tap, idle_gap: Duration) {
  claim all_taps(visits) == all_taps(old visits) + [tap]
  claim if is_split_at_gaps(old visits, idle_gap) { is_split_at_gaps(visits, idle_gap) }
  claim taps_of_each(visits) == with_tap(taps_of_each(old visits), tap, idle_gap)

  if visits.last() is some(latest) and latest.goes_on_with(tap, idle_gap) {
    visits[visits.size - 1].add(tap)
  } else {
    visits.push(:ordinary(Visit { taps: [tap] }))
  }
}

fn AnyVisit.add(edit self, tap: Tap) {
  proved require tap.seat == @seat() and @last_tap_at() <= tap.at
  claim taps_of(self) == taps_of(old self) + [tap]

  if edit self is :ordinary(visit) and visit.taps.size < max_taps { return visit.taps.push(tap) }
  self = :stuck(StuckVisit {
    seat: tap.seat,
    started_at: @started_at(),
    last_tap_at: tap.at,
    tap_count: @tap_count() + 1,
    taps: proof_only(taps_of(self) + [tap]),
  })
}
