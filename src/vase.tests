const new_vase = Vase { batch: 1, set_up_on: Date { year: 2027, month: 2, day: 27 } }

// Each pair is one day's keeps and discards, from day 0 on.
fn judged(days: [(u8, u8)]) -> Vase {
  var vase = copy new_vase
  for day, (keeps, discards) in days {
    vase = vase.after(Reading { day, tally: Tally { keeps, discards } })
  }

  vase
}

test "a vase ends on the first day that most of its voters would discard it" {
  vase = judged([(3, 0), (3, 0), (2, 1), (1, 2)])
  expect vase.discarded_on() == 3 and vase.finished_life() == 2
}

test "one voter is a majority if nobody else votes" {
  expect judged([(3, 0), (3, 0), (0, 1)]).finished_life() == 1
}

test "a tie or a day with no votes neither ends a vase nor adds to its life" {
  undecided: (u8, u8) = each((2, 2), (0, 0))
  standing = judged([(3, 0), (3, 0), undecided])
  expect standing.is_standing() and standing.life() == 1 and standing.finished_life() is none
  expect judged([(3, 0), (3, 0), undecided, (0, 3)]).finished_life() == 1
}

test "a later keep verdict covers the undecided days before it" {
  expect judged([(3, 0), (0, 0), (1, 1), (2, 1), (0, 3)]).finished_life() == 3
}

test "a vase that's never kept has a life of 0" {
  expect judged([(0, 0), (1, 1), (0, 1)]).finished_life() == 0
}

test "later votes don't revive a vase" {
  expect judged([(1, 0), (1, 0), (0, 1), (5, 0), (5, 0)]) == judged([(1, 0), (1, 0), (0, 1)])
}

test "days are counted across the end of a month" {
  expect new_vase.day_on(Date { year: 2027, month: 3, day: 2 }) == 3
}

test "a life is the same as that of a plain reading of SPEC.md" (days: List<(u8, u8)>) {
  end = days.find_where(((keeps, discards)) => discards > keeps)
  last_kept = days[..(end else days.size)].find_last_where(((keeps, discards)) => keeps > discards)
  vase = judged(days)
  expect vase.discarded_on() == end and vase.life() == (last_kept else 0)
}
