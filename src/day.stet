// The room's days, which follow the clock in Amsterdam.
import time { Date }
import tzdata
import zone { Zone }

pub const amsterdam: Zone = tzdata.load("Europe/Amsterdam") else panic("tzdata has Amsterdam")

pub fn today(now: Moment) -> Date { amsterdam.to_local(now).date }

// The latest day that the room has reached. Every earlier one is closed.
pub data Day { date: Date, is_closed: Bool = false }

pub const before_first_day = Day { date: Date { year: 1970, month: 1, day: 1 }, is_closed: true }

pub fn Day.has_closed(self, date: Date) -> Bool { date < @date or (date == @date and @is_closed) }

// The room's day at this moment. It never goes back, even if the server's clock does.
pub fn Day.at(self, now: Moment) -> Day {
  claim result.date == max(@date, today(now))
  claim result.is_closed == (@is_closed and result.date == @date)
  claim every date: Date {
    if @has_closed(date) { result.has_closed(date) }
  }

  date = today(now)
  if @date < date { Day { date } } else { self }
}
