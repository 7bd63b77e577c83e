// Values for the tests of the pure modules. Times are in seconds.
import ./visits { Action, AnyVisit, Event, Seat, Tap, Visit }

pub fn at(second: Int) -> Moment { Moment.from_seconds(second) }

// A visit to table 1.
pub fn visit(actions: [(Int, Action)]) -> Visit {
  seat = Seat { table_id: 1, number: 1 }
  var found = List<AnyVisit>()
  visits.add_events(
    edit found,
    actions.map(((second, action)) => Event.tap(Tap { seat, at: at(second), action })),
    1h,
  )
  [:ordinary(only)] = found else panic("the taps should make one visit")
  only
}

pub fn kept_taps(found: AnyVisit) -> List<Event> {
  :ordinary(kept) = found else panic("the visit shouldn't be stuck")
  kept.taps.map(tap => Event.tap(tap))
}
