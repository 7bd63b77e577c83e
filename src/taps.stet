// Tables upload their taps and resets. Only those are stored, and visits are rebuilt from them for
// each request, so a tap that arrives late can't leave a stale visit behind.
import error
import json { Json }
import sql { Row }
import server/db { Tx }
import server/http
import server/verbs { Verbs }
import ./access { Bearer, Employee, Uploader }
import ./calendar
import ./stories
import ./touch_tables
import ./visits { Action, Event, Percent, Reset, Seat, Tap }

pub fn add_routes(edit router: http.Router<Bearer>) { router.change("POST /taps", upload) }

// A table's clock may be this far ahead of the server's.
const clock_slack = 1h

type ActionName = open | progress | close | touch | reset
ActionName is Json
ActionName is Row

// A tap or a reset as it's sent and stored. The table gives each a different `number`.
data TapRecord is Json, Row {
  number: Int,
  seat: Int,
  at: Moment,
  action: ActionName,
  story_id: Int? = none,
  percent: Percent? = none,
}

// Returns none if the record has the wrong fields for its action.
fn TapRecord.to_event(self, table_id: Int) -> Event? {
  seat = Seat { table_id, number: @seat }
  action: Action = match (@action, @story_id, @percent) {
    (:open, some(story_id), none) => :open(story_id)
    (:progress, some(story_id), some(percent)) => :progress(story_id, percent)
    (:close, none, none) => :close
    (:touch, none, none) => :touch
    (:reset, none, none) => return :reset(Reset { seat, at: @at })
    else => return none
  }

  :tap(Tap { seat, at: @at, action })
}

type Batch = List<TapRecord> where it.size <= 2000, "can't have more than 2000 taps"

data Upload is Json { taps: Batch }
data Receipt is Json { added: Int, repeated: Int }
data TapOfTable is Row { table_id: Int, tap: TapRecord }

// Saves all of the taps or none. A tap that's sent again is counted once.
fn upload(uploader: Uploader, edit tx: Tx, sent: Upload) -> Receipt {
  // Visits are rebuilt seat by seat, so a tap in a seat that its table lacks would be in none.
  claim before access.add_own_taps<TapOfTable>(_, _, saved) {
    any touch_tables.find(_, id) returned found {
      id == uploader.table_id
        and every row in saved { row.table_id == id and 1 <= row.tap.seat <= found.seats }
    }
  }

  // No tap is dropped or altered on its way to the database.
  claim before access.add_own_taps<TapOfTable>(_, _, saved) {
    is_permutation(saved.map(row => row.tap), sent.taps)
  }

  claim if succeeds { access.add_own_taps<TapOfTable> returned _ }

  check_taps(edit tx, uploader, sent.taps)

  // Two uploads that add their rows in the same order can't deadlock.
  rows = sent.taps
    .sorted_by(tap => tap.number)
    .map(tap => TapOfTable { table_id: uploader.table_id, tap })
  added = access.add_own_taps(edit tx, uploader, rows)
  if added < rows.size { check_repeats(edit tx, uploader, sent.taps) }
  Receipt { added, repeated: rows.size - added }
}

fn check_taps(edit tx: Tx, uploader: Uploader, taps: [TapRecord]) {
  seats = touch_tables.find(edit tx, uploader.table_id).seats
  known = stories.find_all(edit tx, taps.filter_map(tap => tap.story_id))
  latest = Clock.now() + clock_slack

  for tap in taps {
    if not (1 <= tap.seat <= seats) {
      fail error.bad_request("Tap {tap.number} needs a seat from 1 to {seats}.", code: "bad_seat")
    }

    if tap.to_event(uploader.table_id) is none {
      fail error.bad_request(
        "Tap {tap.number} has the wrong fields for its action.",
        code: "bad_action",
      )
    }

    if tap.story_id is some(id) and not known.has(id) {
      fail error.bad_request("Tap {tap.number} names an unknown story.", code: "unknown_story")
    }

    if tap.at < calendar.earliest {
      fail error.bad_request("Tap {tap.number} is too early to report on.", code: "too_early")
    }

    if tap.at > latest {
      fail error.bad_request("Tap {tap.number} is in the future.", code: "in_the_future")
    }
  }
}

// A table that restarted its counter would lose its new taps if they passed as repeats.
fn check_repeats(edit tx: Tx, uploader: Uploader, taps: [TapRecord]) {
  numbers = taps.map(tap => tap.number)
  saved = Set.of(
    tx.all<TapRecord>("select * from {access.own_taps(uploader)} where number = any({numbers})")
  )

  if taps.first_where(tap => not saved.has(tap)) is some(tap) {
    fail error.conflict("A different tap has the number {tap.number}.", code: "number_reused")
  }
}

// ## Reading taps back

// This goes by when they happened, and counts one that ended no visit.
pub fn first_reset(edit tx: Tx, employee: Employee, table_id: Int) -> Moment? {
  tx.one<Moment>("""
    select at from {access.taps(employee)}
    where table_id = {table_id} and action = 'reset' order by at limit 1
    """)
}

pub const page_size = 2000

// Call this before reading pages. Otherwise Postgres may sort all of a table's taps for each page,
// until it has analyzed them. Any sort that's left then looks costly enough to set off its slow
// JIT.
pub fn prefer_index_order(edit tx: Tx) {
  _ = tx.one<Text>(
    "select set_config('enable_sort', 'off', true) || set_config('jit', 'off', true)"
  )
}

// A place in one seat's taps and resets, which are in order of time and then of number. It has the
// time and the number of the last one that was read, or at first just the time to start from.
pub type Cursor { seat: Seat, at: Moment, number: Int? }

pub fn Cursor.new(seat: Seat, from: Moment) -> Cursor { Cursor { seat, at: from, number: none } }

// Returns the next taps and resets that are earlier than `until`, and moves past them.
pub fn Cursor.next_page(edit self, edit tx: Tx, employee: Employee, until: Moment) -> List<Event> {
  var rows = access.taps(employee)
    .where("table_id = {@seat.table_id} and seat = {@seat.number} and at >= {@at} and at < {until}")
  if @number is some(number) { rows = rows.where("(at, number) > ({@at}, {number})") }

  records = tx.all<TapRecord>("select * from {rows} order by at, number limit {page_size}")
  if records.last() is some(latest) {
    @at = latest.at
    @number = latest.number
  }

  records.map(record => {
    record.to_event(@seat.table_id) else panic("the table's checks give each action its fields")
  })
}
