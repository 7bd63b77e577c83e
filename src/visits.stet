// Splits taps into visits. A visit is one seat's run of taps with no idle gap or reset in it.
part proofs/visits

pub type Percent = Int where 0 <= it <= 100

// `progress` says how far through a story the reader has got. `touch` is any other tap.
pub type Action = open(story_id: Int) | progress(story_id: Int, percent: Percent) | close | touch

pub data Seat { table_id: Int, number: Int }
pub data Tap { seat: Seat, at: Moment, action: Action }

// A seat went back to its welcome page. That isn't a tap, so no visit or reading has one in it.
pub data Reset { seat: Seat, at: Moment }

pub type Event = tap(Tap) | reset(Reset)

// A visit with more taps than this is stuck.
const max_visit_taps = 100_000

// A visit that isn't stuck. It has a `reset_at` if a reset ended it.
pub type Visit { pub readonly taps: List<Tap>, pub readonly reset_at: Moment? = none }
  claim @taps.size > 0
  // However long a seat is stuck, its taps are never kept in memory or counted as a visitor's.
  claim @taps.size <= 100_000
  // Different seats are never merged.
  claim every tap in @taps { tap.seat == @taps[0].seat }
  claim every i in 0..@taps.size, j in i..@taps.size { @taps[i].at <= @taps[j].at }

pub fn Visit.seat(self) -> Seat { @taps[0].seat }

pub fn Visit.started_at(self) -> Moment {
  claim @taps.any(tap => tap.at == result) and @taps.all(tap => tap.at >= result)

  @taps[0].at
}

pub fn Visit.last_tap_at(self) -> Moment {
  claim @taps.any(tap => tap.at == result) and @taps.all(tap => tap.at <= result)

  @taps[@taps.size - 1].at
}

// All that's kept of a visit with too many taps to be a person's.
pub type StuckVisit {
  pub readonly seat: Seat,
  pub readonly started_at: Moment,
  pub readonly last_tap_at: Moment,
  pub readonly reset_at: Moment? = none,
  pub readonly tap_count: Int,
  taps: ProofOnly<List<Tap>>,
}
  claim @taps.size > 100_000 and @tap_count == @taps.size
  claim @started_at == @taps[0].at and @last_tap_at == @taps[@taps.size - 1].at
  claim every tap in @taps { tap.seat == @seat and @started_at <= tap.at <= @last_tap_at }

pub type AnyVisit = ordinary(Visit) | stuck(StuckVisit)

pub spec fn taps_of(visit: AnyVisit) -> [Tap] {
  match visit {
    :ordinary(kept) => kept.taps[..]
    :stuck(stuck) => stuck.taps[..]
  }
}

pub fn AnyVisit.seat(self) -> Seat {
  match self {
    :ordinary(visit) => visit.seat()
    :stuck(visit) => visit.seat
  }
}

pub fn AnyVisit.started_at(self) -> Moment {
  match self {
    :ordinary(visit) => visit.started_at()
    :stuck(visit) => visit.started_at
  }
}

pub fn AnyVisit.last_tap_at(self) -> Moment {
  match self {
    :ordinary(visit) => visit.last_tap_at()
    :stuck(visit) => visit.last_tap_at
  }
}

pub fn AnyVisit.reset_at(self) -> Moment? {
  match self {
    :ordinary(visit) => visit.reset_at
    :stuck(visit) => visit.reset_at
  }
}

// Without a reset a visit ends at its last tap, and not when the idle gap has passed.
pub fn AnyVisit.ended_at(self) -> Moment { @reset_at() else @last_tap_at() }

pub fn AnyVisit.tap_count(self) -> Int {
  match self {
    :ordinary(visit) => visit.taps.size
    :stuck(visit) => visit.tap_count
  }
}

spec fn follows(before: Tap, after: Tap, idle_gap: Duration) -> Bool {
  before.seat == after.seat and before.at <= after.at and after.at - before.at < idle_gap
}

spec fn last_tap(visit: AnyVisit) -> Tap { taps_of(visit)[taps_of(visit).size - 1] }

// No visit has an idle gap in it, and no two neighbors could have been one visit.
pub spec fn is_split_at_gaps(visits: [AnyVisit], idle_gap: Duration) -> Bool {
  (every visit in visits {
    taps = taps_of(visit)
    every i in 1..taps.size { follows(taps[i - 1], taps[i], idle_gap) }
  })
    and every i in 1..visits.size {
      visits[i - 1].reset_at() is not none
        or not follows(last_tap(visits[i - 1]), taps_of(visits[i])[0], idle_gap)
    }
}

pub spec fn all_taps(visits: [AnyVisit]) -> [Tap] { visits.flat_map(visit => taps_of(visit)) }

pub spec fn taps_in(events: [Event]) -> [Tap] {
  events.flat_map(event => if event is :tap(tap) { [tap] } else { [] })
}

// A visit as claims see it, whether it's stuck or not.
pub spec data Run { taps: List<Tap>, reset_at: Moment? }

pub spec fn run_of(visit: AnyVisit) -> Run {
  Run { taps: taps_of(visit), reset_at: visit.reset_at() }
}

pub spec fn runs_of(visits: [AnyVisit]) -> [Run] { visits.map(visit => run_of(visit)) }

// The visits, once these events have been added to `earlier`.
pub spec fn split(earlier: [Run], events: [Event], idle_gap: Duration) -> [Run] {
  event = events.last() else return earlier
  with_event(split(earlier, events[..events.size - 1], idle_gap), event, idle_gap)
}

pub spec fn with_event(runs: [Run], event: Event, idle_gap: Duration) -> [Run] {
  if runs.last() is some(run) and reaches(run, event, idle_gap) {
    runs[..runs.size - 1] + [extended(run, event)]
  } else if event is :tap(tap) {
    runs + [Run { taps: [tap], reset_at: none }]
  } else {
    runs
  }
}

// The visit is still going on at the event's seat and time.
pub spec fn reaches(run: Run, event: Event, idle_gap: Duration) -> Bool {
  latest = run.taps.last() else return false
  run.reset_at is none and match event {
    :tap(tap) => follows(latest, tap, idle_gap)
    :reset(reset) =>
      latest.seat == reset.seat and latest.at <= reset.at and reset.at - latest.at < idle_gap
  }
}

pub spec fn extended(run: Run, event: Event) -> Run {
  match event {
    :tap(tap) => Run { taps: run.taps + [tap], reset_at: none }
    :reset(reset) => Run { taps: run.taps, reset_at: reset.at }
  }
}

fn AnyVisit.is_going_on(self, seat: Seat, at: Moment, idle_gap: Duration) -> Bool {
  @reset_at() is none
    and seat == @seat()
    and @last_tap_at() <= at
    and at - @last_tap_at() < idle_gap
}

// Carries on or ends the last of `visits`, and adds new ones after it. Give it each seat's events
// together and in order of time, in as many calls as you like.
pub fn add_events(edit visits: List<AnyVisit>, events: [Event], idle_gap: Duration) {
  // Every tap belongs to exactly one visit.
  claim all_taps(visits) == all_taps(old visits) + taps_in(events)
  claim if is_split_at_gaps(old visits, idle_gap) { is_split_at_gaps(visits, idle_gap) }
  claim runs_of(visits) == split(runs_of(old visits), events, idle_gap)

  for event in events {
    match event {
      :tap(tap) => add_tap(edit visits, tap, idle_gap)
      :reset(reset) => add_reset(edit visits, reset, idle_gap)
    }
  }
}

fn add_tap(edit visits: List<AnyVisit>, tap: Tap, idle_gap: Duration) {
  claim all_taps(visits) == all_taps(old visits) + [tap]
  claim if is_split_at_gaps(old visits, idle_gap) { is_split_at_gaps(visits, idle_gap) }
  claim runs_of(visits) == with_event(runs_of(old visits), :tap(tap), idle_gap)

  if visits.last() is some(latest) and latest.is_going_on(tap.seat, tap.at, idle_gap) {
    visits[visits.size - 1].add(tap)
  } else {
    visits.push(:ordinary(Visit { taps: [tap] }))
  }
}

fn add_reset(edit visits: List<AnyVisit>, reset: Reset, idle_gap: Duration) {
  claim all_taps(visits) == all_taps(old visits)
  claim if is_split_at_gaps(old visits, idle_gap) { is_split_at_gaps(visits, idle_gap) }
  claim runs_of(visits) == with_event(runs_of(old visits), :reset(reset), idle_gap)

  if visits.last() is some(latest) and latest.is_going_on(reset.seat, reset.at, idle_gap) {
    visits[visits.size - 1].end(reset)
  }
}

fn AnyVisit.end(edit self, reset: Reset) {
  match edit self {
    :ordinary(visit) => visit.reset_at = reset.at
    :stuck(visit) => visit.reset_at = reset.at
  }
}

fn AnyVisit.add(edit self, tap: Tap) {
  proved require tap.seat == @seat() and @last_tap_at() <= tap.at and @reset_at() is none
  claim taps_of(self) == taps_of(old self) + [tap] and @reset_at() is none

  if edit self is :ordinary(visit) and visit.taps.size < max_visit_taps {
    return visit.taps.push(tap)
  }

  self = :stuck(StuckVisit {
    seat: tap.seat,
    started_at: @started_at(),
    last_tap_at: tap.at,
    tap_count: @tap_count() + 1,
    taps: proof_only(taps_of(self) + [tap]),
  })
}
