fn date_at(moment: Str) -> Text { "{today(time.parse(moment) else panic("not a time"))}" }

test "the date changes at midnight in Amsterdam, in winter and in summer" {
  expect date_at("2027-03-01T22:59:59Z") == "2027-03-01"
  expect date_at("2027-03-01T23:00:00Z") == "2027-03-02"
  expect date_at("2027-07-01T21:59:59Z") == "2027-07-01"
  expect date_at("2027-07-01T22:00:00Z") == "2027-07-02"
}

test "a closed day stays closed until the date moves forward" {
  closed = Day { date: Date { year: 2027, month: 3, day: 2 }, is_closed: true }
  noon = closed.date.start_of_day() + 11h
  expect closed.at(noon - 24h) == closed and closed.at(noon) == closed
  expect closed.at(noon + 24h) == Day { date: Date { year: 2027, month: 3, day: 3 } }
}

// Dutch summer time runs from 01:00 UTC on the last Sunday of March to that of October.
fn last_sunday_night(year: Int, month: Int) -> Moment {
  last = Date.of(year, month, 31) else panic("March and October have 31 days")

  // Day 3 was a Sunday.
  sunday = last.plus_days(-(Int(last.day_number()) - 3).floor_mod(7)) else panic("no such date")
  sunday.start_of_day() + 1h
}

test "every date in this century begins at midnight by the Dutch rule for summer time" {
  var date = Date { year: 2027, month: 1, day: 1 }
  while date.year < 2100 {
    in_utc = date.start_of_day()
    is_summer = last_sunday_night(date.year, 3) < in_utc < last_sunday_night(date.year, 10)
    midnight = in_utc - if is_summer { 2h } else { 1h }
    expect today(midnight) == date and today(midnight - 1ms).plus_days(1) == date
    date = date.plus_days(1) else panic("no such date")
  }
}
