// Finds the local days on which a seat looks faulty. That goes by its taps, and not by its visits.
import time { Date }
import zone { Zone }
import ./calendar
import ./visits { Event, Seat }

// A seat looks faulty on a day when it has more taps than this, or never rests for this long.
const max_daily_taps = 100_000
const shortest_rest = 1h

// One seat's taps so far on one local day.
type SeatDay {
  seat: Seat,
  day: Date,
  from: Moment,
  until: Moment,
  tap_count: Int = 0,
  quiet_since: Moment,
  has_rested: Bool = false,
  times: ProofOnly<List<Moment>> = proof_only([]),
}
  claim @tap_count == @times.size and @quiet_since == (@times.last() else @from)
  claim @has_rested == has_quiet_hour([@from] + @times)

spec fn has_quiet_hour(times: [Moment]) -> Bool {
  any i in 1..times.size { times[i] - times[i - 1] >= 1h }
}

fn SeatDay.new(seat: Seat, day: Date, zone: Zone) -> SeatDay {
  from = zone.start_of_day(day)
  SeatDay { seat, day, from, until: calendar.end_of_day(day, zone), quiet_since: from }
}

fn SeatDay.add(edit self, at: Moment) {
  claim @times == old @times + [at]

  // So a day can be pointed out before it's over.
  claim if (old self).looks_faulty() and old @quiet_since <= at < @until { @looks_faulty() }

  if at - @quiet_since >= shortest_rest { @has_rested = true }
  @quiet_since = at
  @tap_count += 1
  @times = proof_only(@times + [at])
}

fn SeatDay.looks_faulty(self) -> Bool {
  claim result == (@times.size > 100_000 or not has_quiet_hour([@from] + @times + [@until]))

  @tap_count > max_daily_taps or (not @has_rested and @until - @quiet_since < shortest_rest)
}

// It keeps only the day of the latest tap, and the faulty days that haven't been taken yet.
pub type Watch { latest: SeatDay? = none, found: List<(Seat, Date)> = [] }

pub fn Watch.new() -> Watch { Watch {} }

// Give it each seat's events together and in order of time, in as many calls as you like.
pub fn Watch.add_page(edit self, page: [Event], zone: Zone) {
  for event in page {
    :tap(tap) = event else continue
    if not (@latest is some(known) and known.seat == tap.seat and tap.at < known.until) {
      @latest = SeatDay.new(tap.seat, calendar.day_of(tap.at, zone), zone)
    }

    edit latest = @latest else never
    was_found = latest.looks_faulty()
    latest.add(tap.at)
    if latest.looks_faulty() and not was_found { @found.push((latest.seat, latest.day)) }
  }
}

// Returns each seat and day that has come to look faulty since the last call.
pub fn Watch.take_faulty_days(edit self) -> List<(Seat, Date)> { replace(edit @found, []) }
