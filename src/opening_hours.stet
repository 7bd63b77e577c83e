// A gallery's opening hours, which are periods on its own clock.
import json { Json }
import time { Date, TimeOfDay }

// A time from 00:00 to 24:00, which is written as HH:MM.
pub data ClockTime { minutes: Int } where 0 <= minutes <= 24 * 60

pub ClockTime is Shown {
  fn text(self) -> Text {
    "{(@minutes / 60).zero_pad(2)}:{(@minutes % 60).zero_pad(2)}"
  }
}

pub ClockTime is FromText {
  misfit = "must be HH:MM, from 00:00 to 24:00"
  fn read(text: Str) -> ClockTime? {
    if text == "24:00" { return ClockTime { minutes: 24 * 60 } }
    if text.size != "HH:MM".size { return none }
    parsed = try TimeOfDay.parse(text)
    ClockTime { minutes: parsed.hour * 60 + parsed.minute }
  }
}

// The days of the week are numbered as `Date.weekday` numbers them.
pub table DayName | weekday: Int? {
  monday          | 1
  tuesday         | 2
  wednesday       | 3
  thursday        | 4
  friday          | 5
  saturday        | 6
  sunday          | 7
  holiday         | none
}

pub data Period { on: DayName, opens: ClockTime, closes: ClockTime }
  where opens.minutes < closes.minutes, "must open before it closes"

pub Period is Json

// It lasts from this local day until the gallery's next schedule.
pub data Schedule is Json { starts_on: Date, periods: List<Period> }

pub data OpeningHours { schedules: List<Schedule> }
  where every i in 1..schedules.size { schedules[i - 1].starts_on < schedules[i].starts_on }

spec fn is_in_force(schedule: Schedule, all: [Schedule], day: Date) -> Bool {
  schedule.starts_on <= day and not any other in all { schedule.starts_on < other.starts_on <= day }
}

spec fn is_for_day(period: Period, schedule: Schedule, day: Date, is_holiday: Bool) -> Bool {
  if is_holiday and any each in schedule.periods { each.on is :holiday } {
    return period.on is :holiday
  }

  (day.weekday(), period.on) is (1, :monday)
    | (2, :tuesday)
    | (3, :wednesday)
    | (4, :thursday)
    | (5, :friday)
    | (6, :saturday)
    | (7, :sunday)
}

// Before its first schedule none is in force, so a gallery is always open.
pub spec fn is_in_hours(
  hours: OpeningHours,
  day: Date,
  is_holiday: Bool,
  clock: TimeOfDay,
) -> Bool {
  every schedule in hours.schedules {
    if is_in_force(schedule, hours.schedules, day) {
      any period in schedule.periods {
        is_for_day(period, schedule, day, is_holiday)
          and period.opens.minutes * 60_000
            <= clock.ms_since_midnight()
            < period.closes.minutes * 60_000
      }
    }
  }
}

pub fn OpeningHours.is_open(self, day: Date, is_holiday: Bool, clock: TimeOfDay) -> Bool {
  claim result == is_in_hours(self, day, is_holiday, clock)

  begun = @schedules.partition_point(schedule => schedule.starts_on <= day)
  begun == 0 or @schedules[begun - 1].is_open(day, is_holiday, clock)
}

fn Schedule.is_open(self, day: Date, is_holiday: Bool, clock: TimeOfDay) -> Bool {
  has_holiday_hours = is_holiday and @periods.any(period => period.on is :holiday)
  weekday: Int? = if has_holiday_hours { none } else { day.weekday() }
  minute = clock.hour * 60 + clock.minute
  @periods.any(period => {
    period.on.weekday == weekday and period.opens.minutes <= minute < period.closes.minutes
  })
}
