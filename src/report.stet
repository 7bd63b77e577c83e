// A gallery's attention report, for a run of days and optionally one kind of day.
import json { Json }
import time { Date }
import server/db
import server/http
import server/verbs { Verbs }
import ./access { Bearer, Employee }
import ./api
import ./calendar { DayKind }
import ./findings { Findings }
import ./galleries { Gallery }
import ./left_out { ReasonCounts }
import ./ranking { StoryFigures }
import ./scopes { Scope, Wanted }
import ./scores { Verdict }
import ./stories { Story }
import ./visits { AnyVisit }

pub fn add_routes(edit router: http.Router<Bearer>) {
  // A report reads every tap of its days, which may be millions.
  router.with(api.long_read(), group => group.read("GET /galleries/:id/report", show_report))
}

data StuckEntry is Json {
  table_id: Int,
  seat: Int,
  started_at: Moment,
  ended_at: Moment,
  taps: Int,
}

data SeatToCheck is Json { table_id: Int, seat: Int, days: Int }

data Report {
  gallery: Text,
  from: Date,
  to: Date,
  day_kind: DayKind?,
  baseline_from: Date,
  visits: Int,
  left_out: ReasonCounts,
  off_display_openings: Int,
  stuck_visits: List<StuckEntry>,
  seats_to_check: List<SeatToCheck>,
  overlooked: List<Text>,
  loses_readers: List<Text>,
  stories: List<StoryFigures>,
}

Report is Json { writes_null = true }

// Long snapshots get only some of the database's connections, so reports can't hold up uploads.
fn show_report(
  employee: Employee,
  id: Int,
  wanted: Wanted,
  request: http.Request,
) -> http.Response {
  var no_output = ()
  db.long_snapshot(edit no_output, (tx, _) => {
    gallery = galleries.find(edit tx, id)
    scope = scopes.choose(edit tx, employee, gallery, wanted)
    known = stories.all(edit tx)
    found = findings.gather(edit tx, employee, gallery, scope, known)
    request.run_time_sliced(() => http.json(200, json.encode(build(gallery, scope, known, found))))
  })
}

fn build(gallery: Gallery, scope: Scope, known: Map<Int, Story>, found: Findings) -> Report {
  Findings { counted, left_out, stuck, faulty_days } = found
  ranked = ranking.rank(counted, known)
  Report {
    gallery: gallery.name,
    from: scope.from,
    to: scope.to,
    day_kind: scope.day_kind,
    baseline_from: scope.baseline_from,
    visits: counted.visits,
    left_out,
    off_display_openings: counted.off_display_openings,
    stuck_visits: stuck.map(stuck_entry)
      .sorted_by(visit => (visit.started_at, visit.table_id, visit.seat)),
    seats_to_check: faulty_days
      .map((seat, days) => SeatToCheck { table_id: seat.table_id, seat: seat.number, days })
      .sorted_by(each => (each.table_id, each.seat)),
    overlooked: titles(ranked, :overlooked),
    loses_readers: titles(ranked, :loses_readers),
    stories: ranked,
  }
}

fn titles(ranked: [StoryFigures], verdict: Verdict) -> List<Text> {
  ranked.filter(story => story.verdict == verdict).map(story => copy story.title)
}

fn stuck_entry(visit: AnyVisit) -> StuckEntry {
  StuckEntry {
    table_id: visit.seat().table_id,
    seat: visit.seat().number,
    started_at: visit.started_at(),
    ended_at: visit.ended_at(),
    taps: visit.tap_count(),
  }
}
