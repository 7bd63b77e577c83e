// What a reset must never do. These are about `split`, which `add_events` is proved to follow.
part of visits

spec fn taps_of_each(runs: [Run]) -> [[Tap]] { runs.map(run => run.taps[..]) }

// Two taps with a reset of their seat between them are never in one visit, and the reset joins no
// visits: the taps on each side of it are split as if there were no others.
pub proof fn reset_parts_taps(before: [Event], reset: Reset, after: [Event], idle_gap: Duration) {
  require every tap in taps_in(before) { tap.seat == reset.seat and tap.at <= reset.at }
  require every tap in taps_in(after) { reset.at <= tap.at }
  claim taps_of_each(split([], before + [:reset(reset)] + after, idle_gap))
    == taps_of_each(split([], before, idle_gap)) + taps_of_each(split([], after, idle_gap))

  sides_stay_apart(before, reset, after, idle_gap)
}

// No tap from this moment on can carry the visit on.
spec fn is_over_at(run: Run, at: Moment, idle_gap: Duration) -> Bool {
  latest = run.taps.last() else return true
  run.reset_at is not none or at - latest.at >= idle_gap
}

// `whole` has these visits, which are over, and then those of `own`.
spec fn is_after(whole: [Run], over: [[Tap]], own: [Run], at: Moment, idle_gap: Duration) -> Bool {
  taps_of_each(whole) == over + taps_of_each(own)
    and if own.size > 0 {
      whole.last() == own.last()
    } else if whole.last() is some(run) {
      is_over_at(run, at, idle_gap)
    } else {
      true
    }
}

proof fn sides_stay_apart(before: [Event], reset: Reset, after: [Event], idle_gap: Duration) {
  require every tap in taps_in(before) { tap.seat == reset.seat and tap.at <= reset.at }
  require every tap in taps_in(after) { reset.at <= tap.at }

  spec first = before + [:reset(reset)]
  spec over = taps_of_each(split([], before, idle_gap))
  claim is_after(
    split([], first + after, idle_gap),
    over,
    split([], after, idle_gap),
    reset.at,
    idle_gap,
  )

  if after.last() is some(event) {
    rest = after[..after.size - 1]
    sides_stay_apart(before, reset, rest, idle_gap)
    (whole, own) = (split([], first + rest, idle_gap), split([], rest, idle_gap))
    stays_after(whole, over, own, reset.at, event, idle_gap)
  } else {
    ends_with_last_tap(before, idle_gap)
  }
}

proof fn stays_after(
  whole: [Run],
  over: [[Tap]],
  own: [Run],
  at: Moment,
  event: Event,
  idle_gap: Duration,
) {
  require is_after(whole, over, own, at, idle_gap)
  require if event is :tap(tap) { at <= tap.at }
  claim is_after(
    with_event(whole, event, idle_gap),
    over,
    with_event(own, event, idle_gap),
    at,
    idle_gap,
  )
}

proof fn ends_with_last_tap(events: [Event], idle_gap: Duration) {
  claim if split([], events, idle_gap).last() is some(run) {
    run.taps.last() == taps_in(events).last()
  }

  if events.size > 0 { ends_with_last_tap(events[..events.size - 1], idle_gap) }
}

spec fn is_elsewhere(run: Run, seat: Seat) -> Bool {
  run.taps.last() is some(tap) and tap.seat != seat
}

spec fn elsewhere(runs: [Run], seat: Seat) -> [Run] { runs.filter(run => is_elsewhere(run, seat)) }

// A reset never changes the visits of another seat or table, wherever it comes among their events.
pub proof fn reset_leaves_other_seats(
  before: [Event],
  reset: Reset,
  after: [Event],
  idle_gap: Duration,
) {
  spec with_reset = split([], before + [:reset(reset)] + after, idle_gap)
  spec without = split([], before + after, idle_gap)
  claim agree_elsewhere(with_reset, without, reset.seat)

  if after.last() is some(event) {
    rest = after[..after.size - 1]
    reset_leaves_other_seats(before, reset, rest, idle_gap)
    a = split([], before + [:reset(reset)] + rest, idle_gap)
    b = split([], before + rest, idle_gap)
    prove with_reset == with_event(a, event, idle_gap) and without == with_event(b, event, idle_gap)
    still_agree(a, b, reset.seat, event, idle_gap)
  } else {
    prove with_reset == with_event(without, :reset(reset), idle_gap)
  }
}

// They have the same visits on other seats, and if one of those is last in either, it's last in
// both.
spec fn agree_elsewhere(a: [Run], b: [Run], seat: Seat) -> Bool {
  elsewhere(a, seat) == elsewhere(b, seat) and last_elsewhere(a, seat) == last_elsewhere(b, seat)
}

spec fn last_elsewhere(runs: [Run], seat: Seat) -> Run? {
  if runs.last() is some(run) and is_elsewhere(run, seat) { run } else { none }
}

proof fn still_agree(a: [Run], b: [Run], seat: Seat, event: Event, idle_gap: Duration) {
  require agree_elsewhere(a, b, seat)
  claim agree_elsewhere(with_event(a, event, idle_gap), with_event(b, event, idle_gap), seat)
}
