// A lemma for the claims in exposures.stet.
part of exposures

proof fn one_more_reading(visit: Visit, displays: [Display], all: [Reading], done: Int) {
  require 0 <= done < all.size
  claim every id: Int {
    readings_that_count(visit, displays, all[..done + 1], id)
      == if id == all[done].story_id and began_on_display(visit, displays, all[done]) {
        readings_that_count(visit, displays, all[..done], id) + [all[done]]
      } else {
        readings_that_count(visit, displays, all[..done], id)
      }
  }
}
