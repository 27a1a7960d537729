fn date_at(moment: Str) -> Text { "{today(time.parse(moment) else panic("not a time"))}" }

test "the date changes at midnight in Amsterdam, in winter and in summer" {
  expect date_at("2027-03-01T22:59:59Z") == "2027-03-01"
  expect date_at("2027-03-01T23:00:00Z") == "2027-03-02"
  expect date_at("2027-07-01T21:59:59Z") == "2027-07-01"
  expect date_at("2027-07-01T22:00:00Z") == "2027-07-02"
}
