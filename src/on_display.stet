// Matches visits with their table's saved layouts, without filling memory or holding up a core.
import cores
import error
import tasks
import server/db { Tx }
import ./access { Employee }
import ./exposures { Display, Exposures }
import ./layouts
import ./taps
import ./visits { Visit }

// Calls `f` with each of one seat's visits, and the stories that were on display during it.
pub fn each_visit(edit tx: Tx, employee: Employee, batch: [Visit], f: fn(Visit, Exposures)) {
  // Layouts are loaded a page at a time, since a quiet seat's batch can span years, and a table may
  // shuffle its tiles every minute. A visit that outlasts a page gets all of its own at once.
  var rest = batch
  while rest.first() is some(first) {
    (table_id, from) = (first.seat().table_id, first.started_at())
    page_end = layouts.page_end(edit tx, employee, table_id, from)
    count = if page_end is some(end) {
      max(1, rest.partition_point(visit => visit.last_tap_at() < end))
    } else {
      rest.size
    }

    displays =
      layouts.displays_between(edit tx, employee, table_id, from, rest[count - 1].last_tap_at())
    for visit in rest[..count] { f(visit, exposures_of(visit, displays)) }
    rest = rest[count..]
  }
}

// Uploads on this core mustn't wait for a report. A short visit is quick, so it's enough to yield
// before each, but a very long one goes to a helper thread. `run_time_sliced`, which show_report
// ends with, won't do here: it can only return a response, and this comes between database reads.
fn exposures_of(visit: Visit, displays: [Display]) -> Exposures {
  if visit.taps.size > taps.page_size or displays.size > layouts.page_size {
    return cores.compute(() => exposures.of(visit, displays)) else fail error.unavailable()
  }

  if not tasks.yield_now() { fail error.unavailable() }
  exposures.of(visit, displays)
}
