import ./helpers { date_of }
import ./recent { Sample, alike, vases_of }

fn issued(days: Int, batches: [Sample], on: Str = "2027-06-01") -> Certificate {
  request = Request {
    grower_id: "gerda",
    grower: Grower { name: "Gerda", email: "gerda@example.com" },
    variety: Variety { flower: :rose, name: "Avalanche" },
    days,
  }

  issue(request, vases_of(batches), date_of(on))
}

fn usual_batches() -> List<Sample> {
  [
    alike(20, 11),
    alike(20, 11),
    Sample { lives: [5, 6, 7, 7, 8] },
    Sample { lives: [4, 7, 7, 8, 9] },
  ]
}

test "a certificate counts the recent vases that reached its own days" {
  (days, reached) = each((6, 8), (5, 9), (1, 10))
  certificate = issued(days, usual_batches())
  expect (certificate.statement.reached, certificate.statement.finished) == (reached, 10)
  expect certificate.batches == [3, 4]
}

test "its days are from 1 to the lower of the promise and the recent figure" {
  expect issued(each(Int.min_value(), -1, 0, 7, Int.max_value()), usual_batches()) fails e
    and e.message.contains("from 1 to 6")
  expect issued(3, [alike(13, 8), Sample { ..alike(4, 2), standing: 1 }]) fails e
    and e.message.contains("from 1 to 2")
}

test "none is issued without a recent figure, or if either figure is 0" {
  expect issued(1, [alike(9, 8)]) fails e and e.message.contains("no recent figure")
  (older, newer) = each((0, 8), (8, 0))
  expect issued(each(0, 1), [alike(10, older), alike(10, newer)]) fails e
    and e.message.contains("at least 1 day")
}

test "each recent batch has to be at most 180 days old, and no other does" {
  var vases = vases_of([alike(10, 8), Sample { withdrawn: 1 }, alike(5, 8), alike(5, 8)])
  batch = each(1, 2, 3, 4)
  for edit vase in vases {
    if vase.batch == batch { vase.set_up_on = date_of("2027-02-28") }
  }

  expect offer_for(vases, date_of("2027-08-27")) == :up_to(8)
  expect (offer_for(vases, date_of("2027-08-28")) == :up_to(8)) == (batch <= 2)
}

test "it's valid from its date through the 90th day after, unless it has ended" {
  certificate = issued(6, usual_batches())
  days = ["2027-05-31", "2027-06-01", "2027-08-30", "2027-08-31"].map(date_of)
  expect days.map(day => certificate.is_valid_on(day)) == [false, true, true, false]
  ended = Certificate { ..certificate, ending: :revoked_by_grower }
  expect not days.any(day => ended.is_valid_on(day))
}
