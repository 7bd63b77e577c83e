// Finds the visits that began in a span of time, from one seat's taps read a page at a time.
part proofs/scans

import ./galleries
import ./visits { AnyVisit, Tap, split, taps_of, taps_of_each, with_tap }

// How far past a visit's latest tap to look for more. No idle gap is longer.
const follow_ahead = Duration.from_seconds(galleries.max_idle_seconds)

data Span { from: Moment, until: Moment, idle_gap: Duration }

pub type Scan {
  span: Span,
  pub readonly is_done: Bool = false,

  // The last visit so far, which may go on in the next page.
  pending: List<AnyVisit> = [],

  // All the taps that it's been given, their finished visits, and those of them that it returned.
  taps: ProofOnly<List<Tap>> = proof_only([]),
  finished: ProofOnly<List<List<Tap>>> = proof_only([]),
  returned: ProofOnly<List<List<Tap>>> = proof_only([]),
}
  claim 0s < @span.idle_gap <= follow_ahead
  claim @finished + taps_of_each(@pending) == split([], @taps, @span.idle_gap)
  claim @returned == begun_in(@span, @finished)
  claim @is_done or @pending.size > 0 or (@taps.size == 0 and @finished.size == 0)

spec fn began_in(span: Span, run: [Tap]) -> Bool {
  run.size > 0 and span.from <= run[0].at < span.until
}

spec fn begun_in(span: Span, runs: [[Tap]]) -> [[Tap]] { runs.filter(run => began_in(span, run)) }

// The visits that began in the span, if all of a seat's taps are split at once.
spec fn visits_in(span: Span, taps: [Tap]) -> [[Tap]] {
  begun_in(span, split([], taps, span.idle_gap))
}

pub fn Scan.new(from: Moment, until: Moment, idle_gap: Duration) -> Scan {
  require 0s < idle_gap <= follow_ahead
  claim result.span == Span { from, until, idle_gap }
  claim result.taps.size == 0 and result.returned.size == 0 and not result.is_done

  Scan { span: Span { from, until, idle_gap } }
}

// Where the first page starts. The taps just before the span show whether the first ones in it
// carry on an earlier visit.
pub fn Scan.start(self) -> Moment { @span.from - @span.idle_gap }

// The next page only needs taps that are earlier than this. A visit that began in time is followed
// to its end, however late that is.
pub fn Scan.horizon(self) -> Moment {
  visit = @pending.last() else return @span.until
  if visit.started_at() < @span.from { return @span.until }
  max(@span.until, visit.last_tap_at() + follow_ahead)
}

// Takes any number of the next taps before the horizon, or none if there are no more. Returns the
// visits that began in the span and are now known to be over.
pub fn Scan.add_page(edit self, page: [Tap]) -> List<AnyVisit> {
  require not @is_done
  claim @span == old @span and @taps == old @taps + page
  claim @returned == old @returned + taps_of_each(result)
  claim if page.is_empty() { @is_done }

  // By the end it has returned just the span's visits, each one whole and once, whatever taps the
  // seat has before the start and after the last page.
  claim every earlier: List<Tap>, later: List<Tap> {
    unread_from = if page.last() is some(tap) { tap.at } else { (old self).horizon() }
    if @is_done and are_before(earlier, @start()) and are_from(later, unread_from) {
      @returned == visits_in(@span, earlier + @taps + later)
    }
  }

  spec (was, horizon) = (@pending, @horizon())
  span = @span
  var found = replace(edit @pending, [])
  visits.add_taps(edit found, page, span.idle_gap)
  proof split_in_two([], @taps, page, span.idle_gap)
  proof finished_runs_stay(@finished, taps_of_each(was), page, span.idle_gap)
  prove @finished + taps_of_each(found) == split([], @taps + page, span.idle_gap)
  spec all = found

  @is_done = page.is_empty() or found[found.size - 1].started_at() >= span.until
  if not @is_done { @pending = found.split_off(found.size - 1) }
  prove taps_of_each(found) + taps_of_each(@pending) == taps_of_each(all)
  @taps = proof_only(@taps + page)
  @finished = proof_only(@finished + taps_of_each(found))

  spec over = found
  found.retain(visit => span.from <= visit.started_at() < span.until)
  proof same_visits_are_kept(span, over)
  prove taps_of_each(found) == begun_in(span, taps_of_each(over))
  @returned = proof_only(@returned + taps_of_each(found))

  prove every earlier: List<Tap>, later: List<Tap> {
    unread_from = if page.last() is some(tap) { tap.at } else { horizon }
    if @is_done
        and are_before(earlier, span.from - span.idle_gap)
        and are_from(later, unread_from) {
      @returned == visits_in(span, earlier + @taps + later)
    }
  } by {
    later_taps_add_nothing(span, @taps, later)
    earlier_taps_add_nothing(span, earlier, @taps + later)
  }

  found
}

spec fn are_before(taps: [Tap], start: Moment) -> Bool {
  every tap in taps { tap.at < start }
}

// No tap is at the last Moment of all, where adding to a time has no effect.
spec fn are_from(taps: [Tap], start: Moment) -> Bool {
  every tap in taps { start <= tap.at and tap.at.micros() < 1 << 59 }
}
