// Why a scan can go a page at a time, and needn't read all of a seat's taps.
part of scans

proof fn split_in_two(runs: [[Tap]], first: [Tap], second: [Tap], idle_gap: Duration) {
  claim split(runs, first + second, idle_gap)
    == split(split(runs, first, idle_gap), second, idle_gap)

  if second.size > 0 {
    split_in_two(runs, first, second[..second.size - 1], idle_gap)
  }
}

proof fn finished_runs_stay(finished: [[Tap]], open: [[Tap]], taps: [Tap], idle_gap: Duration) {
  require open.size > 0 or finished.size == 0
  claim split(finished + open, taps, idle_gap) == finished + split(open, taps, idle_gap)
  claim split(open, taps, idle_gap).size >= open.size

  if taps.size > 0 {
    finished_runs_stay(finished, open, taps[..taps.size - 1], idle_gap)
  }
}

proof fn ends_with_last_tap(taps: [Tap], idle_gap: Duration) {
  claim if taps.last() is some(tap) {
    split([], taps, idle_gap).last() is some(run) and run.last() == tap and run[0].at <= tap.at
  }
}

proof fn same_visits_are_kept(span: Span, found: [AnyVisit]) {
  claim taps_of_each(found.filter(visit => span.from <= taps_of(visit)[0].at < span.until))
    == begun_in(span, taps_of_each(found))

  if found.size > 0 { same_visits_are_kept(span, found[..found.size - 1]) }
}

spec fn last_run(span: Span, taps: [Tap]) -> [Tap] { split([], taps, span.idle_gap).last() else [] }

// A tap from the span's end on adds nothing to a visit in the span, unless it carries one on.
spec fn is_beyond(span: Span, run: [Tap], tap: Tap) -> Bool {
  tap.at >= span.until
    and (not began_in(span, run) or tap.at - run[run.size - 1].at >= span.idle_gap)
}

proof fn later_taps_add_nothing(span: Span, taps: [Tap], later: [Tap]) {
  require every tap in later { is_beyond(span, last_run(span, taps), tap) }
  claim visits_in(span, taps + later) == visits_in(span, taps)
  claim if later.size > 0 { not began_in(span, last_run(span, taps + later)) }

  if later.size > 0 {
    rest = later[..later.size - 1]
    later_taps_add_nothing(span, taps, rest)
    one_more_tap(span, split([], taps + rest, span.idle_gap), later[later.size - 1])
  }
}

proof fn one_more_tap(span: Span, runs: [[Tap]], tap: Tap) {
  claim if runs.last() is some(run)
      and run.last() is some(latest)
      and visits.follows(latest, tap, span.idle_gap) {
    kept = begun_in(span, runs[..runs.size - 1])
    with_tap(runs, tap, span.idle_gap).last() == run + [tap]
      and if began_in(span, run) {
        begun_in(span, runs) == kept + [run]
          and begun_in(span, with_tap(runs, tap, span.idle_gap)) == kept + [run + [tap]]
      } else {
        begun_in(span, with_tap(runs, tap, span.idle_gap)) == begun_in(span, runs)
      }
  } else {
    with_tap(runs, tap, span.idle_gap).last() == [tap]
      and begun_in(span, with_tap(runs, tap, span.idle_gap))
        == begun_in(span, runs) + begun_in(span, [[tap]])
  }
}

proof fn earlier_taps_add_nothing(span: Span, earlier: [Tap], taps: [Tap]) {
  require span.idle_gap > 0s and are_before(earlier, span.from - span.idle_gap)
  claim visits_in(span, earlier + taps) == visits_in(span, taps)

  // Their last visits are the same, or else both began too soon.
  claim if taps.size > 0 {
    (whole, own) = (last_run(span, earlier + taps), last_run(span, taps))
    whole == own
      or (whole.size > 0 and own.size > 0 and whole[0].at < span.from and own[0].at < span.from)
  }

  if taps.size == 0 {
    none_began_in(span, earlier)
  } else {
    (rest, tap) = (taps[..taps.size - 1], taps[taps.size - 1])
    earlier_taps_add_nothing(span, earlier, rest)
    prove (earlier + taps)[..earlier.size + taps.size - 1] == earlier + rest
    ends_with_last_tap(earlier + rest, span.idle_gap)
    ends_with_last_tap(rest, span.idle_gap)
    one_more_tap(span, split([], earlier + rest, span.idle_gap), tap)
    one_more_tap(span, split([], rest, span.idle_gap), tap)
  }
}

proof fn none_began_in(span: Span, taps: [Tap]) {
  require are_before(taps, span.from)
  claim visits_in(span, taps) == []

  if taps.size > 0 { none_began_in(span, taps[..taps.size - 1]) }
}
