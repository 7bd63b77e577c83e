// Rebuilds visits from the stored taps, and loads the rules that they're judged by. Lists and
// reports both read them from here, so that they agree.
import time { Date }
import server/db { Tx }
import ./access { Employee }
import ./calendar
import ./exclusions
import ./galleries { Gallery }
import ./left_out { Rules }
import ./scans { Scan }
import ./schedules
import ./taps
import ./touch_tables { TouchTable }
import ./visits { AnyVisit, Event, Seat }

data UnreadSeat { cursor: taps.Cursor, scan: Scan }

// The visits that are still to be read. They come seat by seat, in the order that they happened.
pub type History { unread: Deque<UnreadSeat> }

// Starts reading the tables' visits that began from the day `first` to the day `last`, in their
// gallery's time zone.
pub fn between(
  edit tx: Tx,
  gallery: Gallery,
  tables: [TouchTable],
  first: Date,
  last: Date,
) -> History {
  zone = gallery.zone()
  idle_gap = Duration.from_seconds(gallery.idle_seconds)
  scan = Scan.new(zone.start_of_day(first), calendar.end_of_day(last, zone), idle_gap)

  var unread = Deque<UnreadSeat>()
  for touch_table in tables {
    for number in 1..=touch_table.seats {
      cursor = taps.Cursor.new(Seat { table_id: touch_table.id, number }, scan.start())
      unread.push_back(UnreadSeat { cursor, scan })
    }
  }

  taps.prefer_index_order(edit tx)
  History { unread }
}

// Reads a page of one seat's taps and resets, and returns any visits that are now known to be over.
// Returns none once every seat has been read. The pages that `on_page` sees have, between them,
// every tap and reset of the history's days.
pub fn History.next_batch(
  edit self,
  edit tx: Tx,
  employee: Employee,
  on_page: fn([Event]) = ignore_page,
) -> List<AnyVisit>? {
  edit seat = @unread.first() else return none
  page = seat.cursor.next_page(edit tx, employee, seat.scan.horizon())
  on_page(page)
  batch = seat.scan.add_page(page)
  if seat.scan.is_done { _ = @unread.pop_front() }
  batch
}

pub fn ignore_page(_: [Event]) {}

// Returns the rules for the gallery's visits that began from the day `first` to the day `last`.
pub fn rules_for(
  edit tx: Tx,
  employee: Employee,
  gallery: Gallery,
  first: Date,
  last: Date,
) -> Rules {
  zone = gallery.zone()
  Rules {
    zone,
    holidays: calendar.holidays(edit tx, employee),
    hours: schedules.between(edit tx, employee, gallery.id, first, last),
    excluded: exclusions.since(edit tx, employee, gallery.id, zone.start_of_day(first)),
  }
}
