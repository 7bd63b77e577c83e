// Finds the visits that began in a span of time, from one seat's events read a page at a time.
part proofs/scans

import ./galleries
import ./visits { AnyVisit, Event, Run, extended, reaches, runs_of, split, taps_of, with_event }

// How far past a visit's latest tap to look for more. No idle gap is longer.
const follow_ahead = Duration.from_seconds(galleries.max_idle_seconds)

data Span { from: Moment, until: Moment, idle_gap: Duration }

pub type Scan {
  span: Span,
  pub readonly is_done: Bool = false,

  // The last visit so far, which may go on in the next page.
  pending: List<AnyVisit> = [],

  // All the events that it's been given, their finished visits, and those of them that it returned.
  events: ProofOnly<List<Event>> = proof_only([]),
  finished: ProofOnly<List<Run>> = proof_only([]),
  returned: ProofOnly<List<Run>> = proof_only([]),
}
  claim 0s < @span.idle_gap <= follow_ahead
  claim @finished + runs_of(@pending) == split([], @events, @span.idle_gap)
  claim @returned == begun_in(@span, @finished)
  claim @is_done or @pending.size > 0 or (visits.taps_in(@events).size == 0 and @finished.size == 0)

spec fn began_in(span: Span, run: Run) -> Bool {
  run.taps.size > 0 and span.from <= run.taps[0].at < span.until
}

spec fn begun_in(span: Span, runs: [Run]) -> [Run] { runs.filter(run => began_in(span, run)) }

// The visits that began in the span, if all of a seat's events are split at once.
spec fn visits_in(span: Span, events: [Event]) -> [Run] {
  begun_in(span, split([], events, span.idle_gap))
}

pub fn Scan.new(from: Moment, until: Moment, idle_gap: Duration) -> Scan {
  require 0s < idle_gap <= follow_ahead
  claim result.span == Span { from, until, idle_gap }
  claim result.events.size == 0 and result.returned.size == 0 and not result.is_done

  Scan { span: Span { from, until, idle_gap } }
}

// Where the first page starts. The taps just before the span show whether the first ones in it
// carry on an earlier visit.
pub fn Scan.start(self) -> Moment { @span.from - @span.idle_gap }

// The next page only needs events that are earlier than this. A visit that began in time is
// followed to its end, however late that is.
pub fn Scan.horizon(self) -> Moment {
  visit = @pending.last() else return @span.until
  if visit.started_at() < @span.from { return @span.until }
  max(@span.until, visit.last_tap_at() + follow_ahead)
}

// Takes any number of the next events before the horizon, or none if there are no more. Returns the
// visits that began in the span and are now known to be over.
pub fn Scan.add_page(edit self, page: [Event]) -> List<AnyVisit> {
  require not @is_done
  claim @span == old @span and @events == old @events + page
  claim @returned == old @returned + runs_of(result)
  claim if page.is_empty() { @is_done }

  // Otherwise it only stops once it has read past the span.
  claim if @is_done and not page.is_empty() { not are_before(@events, @span.until) }

  // By the end it has returned just the span's visits, each one whole and once, whatever events the
  // seat has before the start and after the last page.
  claim every earlier: List<Event>, later: List<Event> {
    unread_from = if page.is_empty() { (old self).horizon() } else { @span.until }
    if @is_done and are_before(earlier, @start()) and are_from(later, unread_from) {
      @returned == visits_in(@span, earlier + @events + later)
    }
  }

  spec (was, horizon) = (@pending, @horizon())
  span = @span
  var found = replace(edit @pending, [])
  visits.add_events(edit found, page, span.idle_gap)
  proof split_in_two([], @events, page, span.idle_gap)
  proof finished_runs_stay(@finished, runs_of(was), page, span.idle_gap)
  prove @finished + runs_of(found) == split([], @events + page, span.idle_gap)
  proof last_run_is_before(span, @events + page, span.until)
  spec all = found

  @is_done = page.is_empty() or (found.last() is some(visit) and visit.started_at() >= span.until)

  // There's no visit yet if the pages so far have had only resets.
  if not @is_done and not found.is_empty() { @pending = found.split_off(found.size - 1) }
  prove runs_of(found) + runs_of(@pending) == runs_of(all)
  @events = proof_only(@events + page)
  @finished = proof_only(@finished + runs_of(found))

  spec over = found
  found.retain(visit => span.from <= visit.started_at() < span.until)
  proof same_visits_are_kept(span, over)
  prove runs_of(found) == begun_in(span, runs_of(over))
  @returned = proof_only(@returned + runs_of(found))

  prove every earlier: List<Event>, later: List<Event> {
    unread_from = if page.is_empty() { horizon } else { span.until }
    if @is_done
        and are_before(earlier, span.from - span.idle_gap)
        and are_from(later, unread_from) {
      @returned == visits_in(span, earlier + @events + later)
    }
  } by {
    later_events_add_nothing(span, @events, later)
    earlier_events_add_nothing(span, earlier, @events + later)
  }

  found
}

spec fn time_of(event: Event) -> Moment {
  match event {
    :tap(tap) => tap.at
    :reset(reset) => reset.at
  }
}

spec fn are_before(events: [Event], start: Moment) -> Bool {
  every event in events { time_of(event) < start }
}

// No event is at the last Moment of all, where adding to a time has no effect.
spec fn are_from(events: [Event], start: Moment) -> Bool {
  every event in events {
    start <= time_of(event) and time_of(event).micros() < 1 << 59
  }
}
