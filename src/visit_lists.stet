// Lists the visits to a table that began on one day.
import json { Json }
import settings
import time
import server/db { Db, Tx }
import server/http
import server/verbs { Verbs }
import ./access { Bearer, Employee }
import ./api
import ./calendar { Day }
import ./galleries
import ./history
import ./left_out { Reason, Rules }
import ./readings { Reading }
import ./touch_tables
import ./visits { AnyVisit, Tap }

pub fn add_routes(edit router: http.Router<Bearer>) {
  // A list follows its day's visits to their ends, and a stuck one may have millions of taps.
  // It holds all of its visits and readings, and then their JSON too.
  router.with(
    http.Options { ..api.long_read(), memory: 512 << 20 },
    group => group.read("GET /tables/:id/visits", list_visits),
  )
}

// Lists take a connection only while fewer than half are in use, so they can't hold up uploads.
// They aren't long snapshots, since a few reports would then hold up every list.
pub fn database_for_lists(database: db.Database) -> db.Database {
  var for_lists = database.for_background()

  // After this a list gets 503. Otherwise it could spend all of its time in a queue, and get 504.
  for_lists.acquire_timeout = 30s
  for_lists
}

data OnDay is http.Query { day: Day }
data ReadingView is Json { story_id: Int, seconds: time.Seconds, percent: Int }

data VisitView {
  seat: Int,
  started_at: Moment,
  ended_at: Moment,
  reset: Bool,
  taps: Int,
  stuck: Bool,
  left_out: Reason?,
  readings: List<ReadingView>,
}

VisitView is Json { writes_null = true }

data VisitList is Json { visits: List<VisitView> }

fn list_visits(employee: Employee, id: Int, on: OnDay, request: http.Request) -> http.Response {
  list = with Db = settings.Given<db.Database>.get() {
    db.snapshot(tx => build_list(edit tx, employee, id, on.day))
  }

  request.run_time_sliced(() => http.json(200, json.encode(list)))
}

fn build_list(edit tx: Tx, employee: Employee, id: Int, day: Day) -> VisitList {
  touch_table = touch_tables.find(edit tx, id)
  gallery = galleries.find(edit tx, touch_table.gallery_id)
  rules = history.rules_for(edit tx, employee, gallery, day, day)

  var found = List<VisitView>()
  var unread = history.between(edit tx, gallery, [touch_table], day, day)
  while unread.next_batch(edit tx, employee) is some(batch) {
    found.append(batch.map(visit => view(visit, rules)))
  }

  // The sort is stable, so a seat's visits that began at one moment stay in order.
  found.sort_by(visit => (visit.started_at, visit.seat))
  VisitList { visits: found }
}

// A visit ends at its reset, which isn't counted as a tap, or else at its last tap.
spec fn shows_end(shown: VisitView, own: [Tap], reset_at: Moment?) -> Bool {
  shown.taps == own.size and match reset_at {
    some(at) => shown.reset and shown.ended_at == at
    none => not shown.reset and own.last() is some(tap) and shown.ended_at == tap.at
  }
}

fn view(visit: AnyVisit, rules: Rules) -> VisitView {
  claim result.left_out == rules.reason_for(visit)
  claim shows_end(result, visits.taps_of(visit), visit.reset_at())

  VisitView {
    seat: visit.seat().number,
    started_at: visit.started_at(),
    ended_at: visit.ended_at(),
    reset: visit.reset_at() is not none,
    taps: visit.tap_count(),
    stuck: visit is :stuck(_),
    left_out: rules.reason_for(visit),
    readings: match visit {
      :ordinary(ordinary) => readings.of(ordinary).map(reading_view)
      :stuck(_) => []
    },
  }
}

fn reading_view(reading: Reading) -> ReadingView {
  Reading { story_id, from, to, percent } = reading
  ReadingView { story_id, seconds: to - from, percent }
}
