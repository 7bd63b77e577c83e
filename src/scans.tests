import ./samples { kept_taps }
import ./visits { Reset, Seat, Tap }

// Times are counted in steps, and the idle gap is three of them.
type Pause = Int where 0 <= it <= 4
type Pauses = List<Pause> where it.size <= 30
type Steps = Int where 0 <= it <= 40
type PageSize = Int where 1 <= it <= 4

const seat = Seat { table_id: 1, number: 1 }

fn taps_after(pauses: [Pause], step: Duration) -> List<Event> {
  List.filled_by(pauses.size, i => {
    at = Moment.epoch() + step * pauses[..=i].sum(pause => Int(pause))
    Event.tap(Tap { seat, at, action: :open(i) })
  })
}

fn moment_of(event: Event) -> Moment {
  match event {
    :tap(tap) => tap.at
    :reset(reset) => reset.at
  }
}

// Returns a visit's taps, and then any reset that ended it.
fn events_of(found: AnyVisit) -> List<Event> {
  var events = kept_taps(found)
  if found is :ordinary(visit) and visit.reset_at is some(at) {
    events.push(:reset(Reset { seat, at }))
  }

  events
}

// Reads `stored` in pages, as a History reads the database. Also returns how many it read.
fn scanned(stored: [Event], span: Span, page_size: PageSize) -> (List<List<Event>>, Int) {
  var scan = Scan.new(span.from, span.until, span.idle_gap), found = List<List<Event>>()
  first = stored.count(event => moment_of(event) < scan.start())
  var next = first
  while not scan.is_done {
    page = stored[next..]
      .filter(event => moment_of(event) < scan.horizon())
      .first_items(page_size)
      .map(tap => tap)
    next += page.size
    found.append(scan.add_page(page).map(events_of))
  }

  (found, next - first)
}

// Returns a tap or a reset after each pause, and the visits that those should make.
fn events_and_visits(
  pauses: [Pause],
  is_reset: [Bool],
  step: Duration,
) -> (List<Event>, List<List<Event>>) {
  var stored = taps_after(pauses, step), all = List<List<Event>>()
  for i, pause in pauses {
    if is_reset[i] { stored[i] = :reset(Reset { seat, at: moment_of(stored[i]) }) }
    if i > 0 and not is_reset[i - 1] and pause < 3 {
      all[all.size - 1].push(stored[i])
    } else if not is_reset[i] {
      all.push([stored[i]])
    }
  }

  (stored, all)
}

test "spans that follow each other have every visit once, whole and with its reset, where it began" (
  pauses: Pauses,
  drawn_resets: [Bool; 30],
  days: (Steps, Steps),
  page_size: PageSize,
) {
  step = each(1us, 30s, 20m)
  edges = [0, days.0, days.0 + days.1, 200].map(steps => Moment.epoch() + step * steps)

  // Visits are much longer if there are no resets.
  for is_reset in [drawn_resets, [false; 30]] {
    (stored, all) = events_and_visits(pauses, is_reset, step)
    for i in 1..edges.size {
      span = Span { from: edges[i - 1], until: edges[i], idle_gap: step * 3 }
      expect scanned(stored, span, page_size).0
        == all.filter(events => span.from <= moment_of(events[0]) < span.until)
    }
  }
}

test "a scan reads on past pages that have only resets" {
  taps = taps_after([1], 30s)
  resets = List.filled(9, Event.reset(Reset { seat, at: Moment.epoch() }))
  span = Span { from: Moment.epoch(), until: Moment.epoch() + 1h, idle_gap: 90s }
  expect scanned(resets + taps, span, 4).0 == [taps]
}

test "a scan stops soon after its span, however many taps follow" {
  stored = taps_after(List.filled(1000, Pause(3)), 30s)
  span = Span { from: moment_of(stored[500]), until: moment_of(stored[510]), idle_gap: 90s }
  (found, taps_read) = scanned(stored, span, 4)
  expect found.size == 10 and taps_read == 12
}

test "a scan doesn't follow a visit that began before its span" {
  stored = taps_after(List.filled(1000, Pause(1)), 30s)
  span = Span { from: moment_of(stored[500]), until: moment_of(stored[510]), idle_gap: 90s }
  (found, taps_read) = scanned(stored, span, 4)
  expect found.is_empty() and taps_read == 13
}
