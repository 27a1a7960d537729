fn date_at(moment: Str) -> Text { "{today(time.parse(moment) else panic("not a time"))}" }

test "the date changes at midnight in Amsterdam, in winter and in summer" {
  expect date_at("2027-03-01T22:59:59Z") == "2027-03-01"
  expect date_at("2027-03-01T23:00:00Z") == "2027-03-02"
  expect date_at("2027-07-01T21:59:59Z") == "2027-07-01"
  expect date_at("2027-07-01T22:00:00Z") == "2027-07-02"
}

test "a closed day stays closed until the date moves forward" {
  closed = Day { date: Date { year: 2027, month: 3, day: 2 }, is_closed: true }
  noon = closed.date.start_of_day() + 11h
  expect closed.at(noon - 24h) == closed and closed.at(noon) == closed
  expect closed.at(noon + 24h) == Day { date: Date { year: 2027, month: 3, day: 3 } }
}
