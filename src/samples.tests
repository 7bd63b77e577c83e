// Values for the tests of the pure modules. Times are in seconds.
import ./visits { Action, Seat, Tap, Visit }

pub fn at(second: Int) -> Moment { Moment.from_seconds(second) }

// A visit to table 1.
pub fn visit(actions: [(Int, Action)]) -> Visit {
  seat = Seat { table_id: 1, number: 1 }
  var found = List<Visit>()
  visits.add_taps(
    edit found,
    actions.map(((second, action)) => Tap { seat, at: at(second), action }),
    1h,
  )
  [only] = found else panic("the taps should make one visit")
  only
}
