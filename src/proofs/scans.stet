// Why a scan can go a page at a time, and needn't read all of a seat's events.
part of scans

proof fn split_in_two(runs: [Run], first: [Event], second: [Event], idle_gap: Duration) {
  claim split(runs, first + second, idle_gap)
    == split(split(runs, first, idle_gap), second, idle_gap)

  if second.size > 0 {
    split_in_two(runs, first, second[..second.size - 1], idle_gap)
  }
}

proof fn finished_runs_stay(finished: [Run], open: [Run], events: [Event], idle_gap: Duration) {
  require open.size > 0 or finished.size == 0
  claim split(finished + open, events, idle_gap) == finished + split(open, events, idle_gap)
  claim split(open, events, idle_gap).size >= open.size

  if events.size > 0 {
    finished_runs_stay(finished, open, events[..events.size - 1], idle_gap)
  }
}

proof fn same_visits_are_kept(span: Span, found: [AnyVisit]) {
  claim runs_of(found.filter(visit => span.from <= taps_of(visit)[0].at < span.until))
    == begun_in(span, runs_of(found))

  if found.size > 0 { same_visits_are_kept(span, found[..found.size - 1]) }
}

spec fn last_run(span: Span, events: [Event]) -> Run {
  split([], events, span.idle_gap).last() else Run { taps: [], reset_at: none }
}

// An event from the span's end on changes no visit in the span, unless that's still going on.
spec fn is_beyond(span: Span, run: Run, event: Event) -> Bool {
  time_of(event) >= span.until and not (began_in(span, run) and reaches(run, event, span.idle_gap))
}

proof fn later_events_add_nothing(span: Span, events: [Event], later: [Event]) {
  require every event in later { is_beyond(span, last_run(span, events), event) }
  claim visits_in(span, events + later) == visits_in(span, events)
  claim last_run(span, events + later) == last_run(span, events)
    or not began_in(span, last_run(span, events + later))

  if later.size > 0 {
    rest = later[..later.size - 1]
    later_events_add_nothing(span, events, rest)
    one_more_event(span, events + rest, later[later.size - 1])
  }
}

proof fn one_more_event(span: Span, events: [Event], event: Event) {
  spec runs = split([], events, span.idle_gap)
  spec run = last_run(span, events)
  claim if reaches(run, event, span.idle_gap) {
    kept = begun_in(span, runs[..runs.size - 1])
    last_run(span, events + [event]) == extended(run, event)
      and if began_in(span, run) {
        visits_in(span, events) == kept + [run]
          and visits_in(span, events + [event]) == kept + [extended(run, event)]
      } else {
        visits_in(span, events + [event]) == visits_in(span, events)
      }
  } else if event is :tap(tap) {
    new = Run { taps: [tap], reset_at: none }
    last_run(span, events + [event]) == new
      and visits_in(span, events + [event]) == visits_in(span, events) + begun_in(span, [new])
  } else {
    split([], events + [event], span.idle_gap) == runs
  }

  prove split([], events + [event], span.idle_gap) == with_event(runs, event, span.idle_gap)
}

// A scan's last visit is the true one. Or else that began too soon, and the scan has only its end,
// or none of it.
spec fn is_seen_as(span: Span, whole: Run, own: Run) -> Bool {
  if whole == own { return true }
  latest = whole.taps.last() else return own.taps.size == 0
  whole.taps[0].at < span.from
    and if own.taps.size > 0 {
      own.taps[0].at < span.from and own.taps.last() == latest and own.reset_at == whole.reset_at
    } else {
      latest.at < span.from - span.idle_gap
    }
}

proof fn earlier_events_add_nothing(span: Span, earlier: [Event], events: [Event]) {
  require span.idle_gap > 0s and are_before(earlier, span.from - span.idle_gap)
  claim visits_in(span, earlier + events) == visits_in(span, events)
  claim is_seen_as(span, last_run(span, earlier + events), last_run(span, events))

  if events.size == 0 {
    none_began_in(span, earlier)
    last_run_is_before(span, earlier, span.from - span.idle_gap)
  } else {
    (rest, event) = (events[..events.size - 1], events[events.size - 1])
    earlier_events_add_nothing(span, earlier, rest)
    prove events == rest + [event] and earlier + events == earlier + rest + [event]
    one_more_event(span, earlier + rest, event)
    one_more_event(span, rest, event)
  }
}

proof fn last_run_is_before(span: Span, events: [Event], end: Moment) {
  claim if are_before(events, end) {
    every tap in last_run(span, events).taps { tap.at < end }
  }

  if events.size > 0 { last_run_is_before(span, events[..events.size - 1], end) }
}

proof fn none_began_in(span: Span, events: [Event]) {
  require are_before(events, span.from)
  claim visits_in(span, events) == []

  if events.size > 0 { none_began_in(span, events[..events.size - 1]) }
}
