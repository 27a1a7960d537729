// The room's days, which follow the clock in Amsterdam.
import time { Date }
import tzdata
import zone { Zone }

const amsterdam: Zone = tzdata.load("Europe/Amsterdam") else panic("tzdata has Amsterdam")

pub fn today(now: Moment) -> Date { amsterdam.to_local(now).date }

pub fn each_date(first: Date, last: Date) -> List<Date> {
  claim every date: Date { result.has(date) == (first <= date <= last) }

  var dates = List<Date>(), next = first
  while next <= last {
    invariant first <= next
      and every date: Date { dates.has(date) == (first <= date < next and date <= last) }

    dates.push(next)
    next = next.plus_days(1) else break
  }

  dates
}

// A day of the room's. Every earlier one is closed.
pub data Day { date: Date, is_closed: Bool = false }

pub const before_first_day = Day { date: Date { year: 1970, month: 1, day: 1 }, is_closed: true }

pub fn Day.has_closed(self, date: Date) -> Bool { date < @date or (date == @date and @is_closed) }

// The room's day at this moment, if this is the latest on which something was recorded. It follows
// the clock, but never back past this day.
pub fn Day.at(self, now: Moment) -> Day {
  claim result.date == max(@date, today(now))
  claim result.is_closed == (@is_closed and result.date == @date)
  claim every date: Date {
    if @has_closed(date) { result.has_closed(date) }
  }

  date = today(now)
  if @date < date { Day { date } } else { self }
}

// Whether the clock has passed this day, and its votes are still to be counted.
pub fn Day.is_overdue(self, now: Moment) -> Bool { not @is_closed and @date < today(now) }

// The room's day as far as results go, which don't show a day until its votes have been counted.
pub fn Day.counted_at(self, now: Moment) -> Day {
  if @is_overdue(now) { self } else { @at(now) }
}
