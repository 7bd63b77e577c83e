// Finds whether any of a gallery's exclusions covers a visit, without trying each of them.
import sql { Row }
import ./visits { Seat }

// With no table it covers the whole gallery, and with no seat the whole table.
pub data Exclusion { from: Moment, until: Moment, table_id: Int?, seat: Int? }

pub Exclusion is Row {
  from as "starts_at"
  until as "ends_at"
}

data Place { table_id: Int?, seat: Int? }

fn Exclusion.place(self) -> Place { Place { table_id: @table_id, seat: @seat } }

pub type ExcludedTimes { by_place: Map<Place, List<Exclusion>> }

pub fn ExcludedTimes.new(exclusions: [Exclusion]) -> ExcludedTimes {
  var by_place = Map<Place, List<Exclusion>>()
  for each in exclusions.sorted_by(each => each.from) {
    // One that's inside another adds nothing. Without those, a place's ends are in order too.
    edit kept = by_place.get_or_insert(each.place(), [])
    if kept.last() is some(latest) and each.until <= latest.until { continue }
    kept.push(each)
  }

  ExcludedTimes { by_place }
}

// True if the seat was excluded at any moment from `first` to `last`.
pub fn ExcludedTimes.covers(self, seat: Seat, first: Moment, last: Moment) -> Bool {
  @has_any(Place { table_id: none, seat: none }, first, last)
    or @has_any(Place { table_id: seat.table_id, seat: none }, first, last)
    or @has_any(Place { table_id: seat.table_id, seat: seat.number }, first, last)
}

fn ExcludedTimes.has_any(self, place: Place, first: Moment, last: Moment) -> Bool {
  kept = @by_place.get(place) else return false
  begun = kept.partition_point(each => each.from <= last)
  begun > 0 and first < kept[begun - 1].until
}
