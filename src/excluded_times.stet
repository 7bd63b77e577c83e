// Finds whether any of a gallery's exclusions covers a visit, without trying each of them.
import sql { Row }
import ./visits { Seat }

// With no table it covers the whole gallery, and with no seat the whole table.
pub data Exclusion { from: Moment, until: Moment, table_id: Int?, seat: Int? }

pub Exclusion is Row {
  from as "starts_at"
  until as "ends_at"
}

// True if it leaves out a visit to this seat whose first and last taps were at these moments.
pub spec fn applies(exclusion: Exclusion, seat: Seat, first: Moment, last: Moment) -> Bool {
  is_here = match (exclusion.table_id, exclusion.seat) {
    (none, none) => true
    (some(table_id), none) => seat.table_id == table_id
    (some(table_id), some(number)) => seat.table_id == table_id and seat.number == number
    (none, some(_)) => false
  }

  is_here and first < exclusion.until and last >= exclusion.from
}

data Place { table_id: Int?, seat: Int? }

fn Exclusion.place(self) -> Place { Place { table_id: @table_id, seat: @seat } }

pub type ExcludedTimes {
  by_place: Map<Place, List<Exclusion>>,
  pub readonly all: ProofOnly<List<Exclusion>>,
}
  claim every place: Place { stands_for(kept_at(@by_place, place), place, @all) }

spec fn kept_at(by_place: Map<Place, List<Exclusion>>, place: Place) -> [Exclusion] {
  if by_place.get(place) is some(kept) { kept[..] } else { [] }
}

// `kept` are some of the place's exclusions, in order, and each of its others is inside one of
// them.
spec fn stands_for(kept: [Exclusion], place: Place, all: [Exclusion]) -> Bool {
  (every each in kept { each.place() == place and all.has(each) })
    and (every i in 0..kept.size, j in i..kept.size {
      kept[i].from <= kept[j].from and kept[i].until <= kept[j].until
    })
    and every each in all {
      if each.place() == place {
        any outer in kept { outer.from <= each.from and each.until <= outer.until }
      }
    }
}

pub fn ExcludedTimes.new(exclusions: [Exclusion]) -> ExcludedTimes {
  claim is_permutation(result.all, exclusions)

  sorted = exclusions.sorted_by(each => each.from)
  var by_place = Map<Place, List<Exclusion>>()
  for done, each in sorted {
    invariant every place: Place { stands_for(kept_at(by_place, place), place, sorted[..done]) }

    // One that's inside another adds nothing. Without those, a place's ends are in order too.
    edit kept = by_place.get_or_insert(each.place(), [])
    if kept.last() is some(latest) and each.until <= latest.until { continue }
    kept.push(each)
  }

  ExcludedTimes { by_place, all: proof_only(sorted) }
}

// True if the seat was excluded at any moment from `first` to `last`.
pub fn ExcludedTimes.covers(self, seat: Seat, first: Moment, last: Moment) -> Bool {
  claim result == any each in @all { applies(each, seat, first, last) }

  @has_any(Place { table_id: none, seat: none }, first, last)
    or @has_any(Place { table_id: seat.table_id, seat: none }, first, last)
    or @has_any(Place { table_id: seat.table_id, seat: seat.number }, first, last)
}

fn ExcludedTimes.has_any(self, place: Place, first: Moment, last: Moment) -> Bool {
  claim result == any each in @all {
    each.place() == place and first < each.until and each.from <= last
  }

  kept = @by_place.get(place) else return false
  begun = kept.partition_point(each => each.from <= last)
  begun > 0 and first < kept[begun - 1].until
}
