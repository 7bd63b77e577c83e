// A gallery's attention report, for a run of days and optionally one kind of day.
import json { Json }
import time { Date }
import server/db { Tx }
import server/http
import server/verbs { Verbs }
import ./access { Bearer, Employee }
import ./api
import ./calendar { DayKind }
import ./galleries { Gallery }
import ./history
import ./left_out { Reason, ReasonCounts, Rules, count_for }
import ./on_display
import ./ranking { StoryFigures }
import ./scopes { DayUse, Scope, Wanted }
import ./scores { Verdict }
import ./seat_days
import ./stories { Story }
import ./tally { Tally }
import ./touch_tables
import ./visits { AnyVisit, Seat, Visit }

pub fn add_routes(edit router: http.Router<Bearer>) {
  // A report reads every tap of its days, which may be millions.
  router.with(api.long_read(), group => group.read("GET /galleries/:id/report", show_report))
}

data StuckEntry is Json {
  table_id: Int,
  seat: Int,
  started_at: Moment,
  ended_at: Moment,
  taps: Int,
}

data SeatToCheck is Json { table_id: Int, seat: Int, days: Int }

data Report {
  gallery: Text,
  from: Date,
  to: Date,
  day_kind: DayKind?,
  baseline_from: Date,
  visits: Int,
  left_out: ReasonCounts,
  off_display_openings: Int,
  stuck_visits: List<StuckEntry>,
  seats_to_check: List<SeatToCheck>,
  overlooked: List<Text>,
  loses_readers: List<Text>,
  stories: List<StoryFigures>,
}

Report is Json { writes_null = true }

// Long snapshots get only some of the database's connections, so reports can't hold up uploads.
fn show_report(
  employee: Employee,
  id: Int,
  wanted: Wanted,
  request: http.Request,
) -> http.Response {
  var no_output = ()
  db.long_snapshot(edit no_output, (tx, _) => {
    gallery = galleries.find(edit tx, id)
    scope = scopes.choose(edit tx, employee, gallery, wanted)
    known = stories.all(edit tx)
    findings = count_visits(edit tx, employee, gallery, scope, known)
    request.run_time_sliced(
      () => http.json(200, json.encode(build(gallery, scope, known, findings)))
    )
  })
}

fn build(gallery: Gallery, scope: Scope, known: Map<Int, Story>, findings: Findings) -> Report {
  Findings { counted, left_out, stuck, faulty_days } = findings
  ranked = ranking.rank(counted, known)
  Report {
    gallery: gallery.name,
    from: scope.from,
    to: scope.to,
    day_kind: scope.day_kind,
    baseline_from: scope.baseline_from,
    visits: counted.visits,
    left_out,
    off_display_openings: counted.off_display_openings,
    stuck_visits: stuck.map(stuck_entry)
      .sorted_by(visit => (visit.started_at, visit.table_id, visit.seat)),
    seats_to_check: faulty_days
      .map((seat, days) => SeatToCheck { table_id: seat.table_id, seat: seat.number, days })
      .sorted_by(each => (each.table_id, each.seat)),
    overlooked: titles(ranked, :overlooked),
    loses_readers: titles(ranked, :loses_readers),
    stories: ranked,
  }
}

data Findings {
  counted: Tally,
  left_out: ReasonCounts,
  stuck: List<AnyVisit>,
  faulty_days: Map<Seat, Int>,
}

fn count_visits(
  edit tx: Tx,
  employee: Employee,
  gallery: Gallery,
  scope: Scope,
  known: Map<Int, Story>,
) -> Findings {
  (first, last) = (scope.baseline_from, scope.to)
  rules = history.rules_for(edit tx, employee, gallery, first, last)
  Rules { zone, holidays, .. } = rules

  var counted = Tally {}, left_out = ReasonCounts {}, stuck = List<AnyVisit>()
  var watch = seat_days.Watch.new(), faulty_days = Map<Seat, Int>()
  tables = touch_tables.in_gallery(edit tx, gallery.id)
  var unread = history.between(edit tx, gallery, tables, first, last)
  while unread.next_batch(edit tx, employee, page => watch.add_page(page, zone)) is some(batch) {
    for (seat, day) in watch.take_faulty_days() {
      if scope.use_of(day, holidays) is :reported { faulty_days.increment(seat) }
    }

    kept = keep_visitors(batch, rules, scope, edit left_out, edit stuck)
    on_display.each_visit(edit tx, employee, kept, (visit, seen) => {
      day = calendar.day_of(visit.started_at(), zone)
      day_use = scope.use_of(day, holidays)
      if day_use is :unused { return }
      counted.add(seen, calendar.kind_of(day, holidays), day_use is :reported, known)
    })
  }

  Findings { counted, left_out, stuck, faulty_days }
}

fn use_at(started_at: Moment, scope: Scope, rules: Rules) -> DayUse {
  scope.use_of(calendar.day_of(started_at, rules.zone), rules.holidays)
}

// Returns the visits that count, and adds the others to `left_out` if the report is about them.
// A stuck one is also pointed out, even if it's only in the baseline.
fn keep_visitors(
  take batch: List<AnyVisit>,
  rules: Rules,
  scope: Scope,
  edit left_out: ReasonCounts,
  edit stuck: List<AnyVisit>,
) -> List<Visit> {
  claim result.map(visit => AnyVisit.ordinary(visit))
    == (old batch).filter(visit => rules.reason_for(visit) is none)
  claim every reason: Reason {
    count_for(left_out, reason)
      == count_for(old left_out, reason) + (old batch).count(visit => {
        rules.reason_for(visit) == reason and use_at(visit.started_at(), scope, rules) is :reported
      })
  }

  var kept = List<Visit>()
  for visit in take batch {
    if rules.reason_for(visit) is some(reason) {
      day_use = use_at(visit.started_at(), scope, rules)
      if day_use is :reported { left_out.add(reason) }
      if reason is :stuck and day_use is not :unused { stuck.push(visit) }
    } else {
      :ordinary(ordinary) = take visit else never
      kept.push(ordinary)
    }
  }

  kept
}

fn titles(ranked: [StoryFigures], verdict: Verdict) -> List<Text> {
  ranked.filter(story => story.verdict == verdict).map(story => copy story.title)
}

fn stuck_entry(visit: AnyVisit) -> StuckEntry {
  StuckEntry {
    table_id: visit.seat().table_id,
    seat: visit.seat().number,
    started_at: visit.started_at(),
    ended_at: visit.ended_at(),
    taps: visit.tap_count(),
  }
}
