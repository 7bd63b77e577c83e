// Goes through a gallery's visits, and counts what a report needs.
import server/db { Tx }
import ./access { Employee }
import ./calendar
import ./exposures { Exposures }
import ./galleries { Gallery }
import ./history
import ./left_out { Reason, ReasonCounts, Rules, count_for }
import ./on_display
import ./scopes { DayUse, Scope }
import ./seat_days { Watch }
import ./stories { Story }
import ./tally { Tally }
import ./touch_tables
import ./visits { AnyVisit, Seat, Visit }

pub data Findings {
  counted: Tally = Tally {},
  left_out: ReasonCounts = ReasonCounts {},
  stuck: List<AnyVisit> = [],
  faulty_days: Map<Seat, Int> = Map(),
}

pub fn gather(
  edit tx: Tx,
  employee: Employee,
  gallery: Gallery,
  scope: Scope,
  known: Map<Int, Story>,
) -> Findings {
  rules = history.rules_for(edit tx, employee, gallery, scope.baseline_from, scope.to)
  tables = touch_tables.in_gallery(edit tx, gallery.id)
  var unread = history.between(edit tx, gallery, tables, scope.baseline_from, scope.to)

  var found = Findings {}, watch = Watch.new()
  loop {
    batch = unread.next_batch(edit tx, employee, page => watch.add_page(page, rules.zone))
      else return found
    found.count_faulty_days(edit watch, rules, scope)
    kept = found.keep_visitors(batch, rules, scope)
    on_display.each_visit(edit tx, employee, kept, (visit, seen) => {
      found.count_visit(visit, seen, rules, scope, known)
    })
  }
}

fn Findings.count_faulty_days(edit self, edit watch: Watch, rules: Rules, scope: Scope) {
  for (seat, day) in watch.take_faulty_days() {
    if scope.use_of(day, rules.holidays) is :reported { @faulty_days.increment(seat) }
  }
}

// Returns the visits that count, and adds the others to `left_out` if the report is about them.
// A stuck one is also pointed out, even if it's only in the baseline.
fn Findings.keep_visitors(
  edit self,
  take batch: List<AnyVisit>,
  rules: Rules,
  scope: Scope,
) -> List<Visit> {
  claim result.map(visit => AnyVisit.ordinary(visit))
    == (old batch).filter(visit => rules.reason_for(visit) is none)
  claim every reason: Reason {
    count_for(@left_out, reason)
      == count_for(old @left_out, reason) + (old batch).count(visit => {
        rules.reason_for(visit) == reason and use_of_its_day(visit, rules, scope) is :reported
      })
  }

  var kept = List<Visit>()
  for visit in take batch {
    if rules.reason_for(visit) is some(reason) {
      day_use = use_of_its_day(visit, rules, scope)
      if day_use is :reported { @left_out.add(reason) }
      if reason is :stuck and day_use is not :unused { @stuck.push(visit) }
    } else {
      :ordinary(ordinary) = take visit else never
      kept.push(ordinary)
    }
  }

  kept
}

fn use_of_its_day(visit: AnyVisit, rules: Rules, scope: Scope) -> DayUse {
  scope.use_of(calendar.day_of(visit.started_at(), rules.zone), rules.holidays)
}

fn Findings.count_visit(
  edit self,
  visit: Visit,
  seen: Exposures,
  rules: Rules,
  scope: Scope,
  known: Map<Int, Story>,
) {
  day = calendar.day_of(visit.started_at(), rules.zone)
  day_use = scope.use_of(day, rules.holidays)
  if day_use is :unused { return }
  @counted.add(seen, calendar.kind_of(day, rules.holidays), day_use is :reported, known)
}
