import ./samples { kept_taps }
import ./visits { Seat }

// Times are counted in steps, and the idle gap is three of them.
type Pause = Int where 0 <= it <= 4
type Pauses = List<Pause> where it.size <= 30
type Steps = Int where 0 <= it <= 40
type PageSize = Int where 1 <= it <= 4

fn taps_after(pauses: [Pause], step: Duration) -> List<Tap> {
  seat = Seat { table_id: 1, number: 1 }
  List.filled_by(pauses.size, i => {
    Tap {
      seat,
      at: Moment.epoch() + step * pauses[..=i].sum(pause => Int(pause)),
      action: :open(i),
    }
  })
}

// Reads `stored` in pages, as history.each_batch reads the database. Also returns how many it read.
fn scanned(stored: [Tap], span: Span, page_size: PageSize) -> (List<List<Tap>>, Int) {
  var scan = Scan.new(span.from, span.until, span.idle_gap), found = List<List<Tap>>()
  first = stored.count(tap => tap.at < scan.start())
  var next = first
  while not scan.is_done {
    page =
      stored[next..].filter(tap => tap.at < scan.horizon()).first_items(page_size).map(tap => tap)
    next += page.size
    found.append(scan.add_page(page).map(kept_taps))
  }

  (found, next - first)
}

test "spans that follow each other have every visit once, whole, in the span where it began" (
  pauses: Pauses,
  days: (Steps, Steps),
  page_size: PageSize,
) {
  step = each(1us, 30s, 20m)
  stored = taps_after(pauses, step)
  starts = List.filled_by(pauses.size, i => i).filter(i => i == 0 or pauses[i] >= 3)
  all = List.filled_by(
    starts.size,
    i => copy stored[starts[i]..(starts.get(i + 1) else stored.size)],
  )

  edges = [0, days.0, days.0 + days.1, 200].map(steps => Moment.epoch() + step * steps)
  for i in 1..edges.size {
    span = Span { from: edges[i - 1], until: edges[i], idle_gap: step * 3 }
    expect scanned(stored, span, page_size).0
      == all.filter(taps => span.from <= taps[0].at < span.until)
  }
}

test "a scan stops soon after its span, however many taps follow" {
  stored = taps_after(List.filled(1000, Pause(3)), 30s)
  span = Span { from: stored[500].at, until: stored[510].at, idle_gap: 90s }
  (found, taps_read) = scanned(stored, span, 4)
  expect found.size == 10 and taps_read == 12
}

test "a scan doesn't follow a visit that began before its span" {
  stored = taps_after(List.filled(1000, Pause(1)), 30s)
  span = Span { from: stored[500].at, until: stored[510].at, idle_gap: 90s }
  (found, taps_read) = scanned(stored, span, 4)
  expect found.is_empty() and taps_read == 13
}
