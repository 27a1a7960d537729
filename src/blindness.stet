// Proofs that the panel judges blind. Nothing calls these. Each asks twice for a judge's round, or
// for a link that a judge might hold, with a different secret, and claims that the replies match.
part of state

type Answer<T, E> = replied(T) | refused(E)

fn answer_to<T, E>(call: fn() -> T fails E) -> Answer<T, E> {
  :replied(call() catch failure { return :refused(failure) })
}

// Whoever grew a batch, and whatever its variety and its lot, the round is the same.
pub fn round_hides_origin(
  edit db: State,
  user: User,
  now: backend.Now,
  batch: Int,
  other: Label,
) -> ProofOnly<Bool> fails nothing {
  claim result

  var saved = db.batches.get(batch) else return proof_only(true)
  before = answer_to(() => judging.round(user, db, now))
  saved.label = Label { ..other, flower: saved.label.flower }
  db.batches.put(batch, saved)
  after = answer_to(() => judging.round(user, db, now))
  proof_only(identical(before, after))
}

// However another judge votes, the round is the same.
pub fn round_hides_other_votes(
  edit db: State,
  user: User,
  now: backend.Now,
  key: (Date, Int, Text),
  vote: Vote,
) -> ProofOnly<Bool> fails nothing {
  claim result

  if key.2 == user.id { return proof_only(true) }
  before = answer_to(() => judging.round(user, db, now))
  db.votes.put(key, vote)
  after = answer_to(() => judging.round(user, db, now))
  proof_only(identical(before, after))
}

// Nor does anything else reach the round, such as a grower's name or an earlier day's tally.
pub fn round_hides_the_rest(
  one: State,
  other: State,
  user: User,
  now: backend.Now,
) -> ProofOnly<Bool> fails nothing {
  proved require look_alike(one, other, user.id)
  claim result

  prove every judge: Judge { lists_alike(one, other, judge) } by { same_numbers(one, other, judge) }
  in_one = answer_to(() => judging.round(user, one, now))
  in_other = answer_to(() => judging.round(user, other, now))
  proof_only(identical(in_one, in_other))
}

// The rooms agree on what this person may know: the day, whether they're an insider, which vases
// are standing with which flowers, and their own votes. Everything else may differ.
spec fn look_alike(one: State, other: State, id: Text) -> Bool {
  has_same_shelves = every number: Int {
    one.is_standing(number) == other.is_standing(number)
      and if one.is_standing(number) { one.saved_flower(number) == other.saved_flower(number) }
  }

  has_same_votes = every date: Date {
    every number: Int {
      one.saved_vote(date, number, id) == other.saved_vote(date, number, id)
    }
  }

  one.day == other.day
    and one.insiders.has(id) == other.insiders.has(id)
    and has_same_shelves
    and has_same_votes
}

spec fn State.saved_flower(self, number: Int) -> Flower? {
  @label_of((try @vases.row(number)).batch)?.flower
}

spec fn lists_alike(one: State, other: State, judge: Judge) -> Bool {
  if one.standing_numbers(judge) returns in_one {
    if other.standing_numbers(judge) returns in_other { in_one == in_other }
  }
}

proof fn same_numbers(one: State, other: State, judge: Judge) {
  require every number: Int { one.is_standing(number) == other.is_standing(number) }
  claim lists_alike(one, other, judge)

  if one.standing_numbers(judge) returns in_one {
    if other.standing_numbers(judge) returns in_other {
      same_members_sorted(in_one, in_other, (a, b) => a < b)
    }
  }
}

// ## A certificate's link

// A link gives away nothing about a batch that's running, or that's of another grower or variety.
// Nor does it count again the vases that it rests on.
pub fn link_hides_the_rest(
  one: State,
  other: State,
  now: backend.Now,
  code: Text,
  issued: Certificate,
) -> ProofOnly<Bool> fails nothing {
  proved require one.day.at(now).date == other.day.at(now).date
  proved require one.saved_certificate(code) == issued and other.saved_certificate(code) == issued
  proved require every number: Int {
    one.countable_vase(issued, number) == other.countable_vase(issued, number)
  }

  claim result

  proof same_later_vases(one, other, issued)
  in_one = answer_to(() => certificates.open(one, now, code))
  in_other = answer_to(() => certificates.open(other, now, code))
  proof_only(identical(in_one, in_other))
}

// The vase with this number, unless it's one that mustn't show on this certificate's link.
spec fn State.countable_vase(self, issued: Certificate, number: Int) -> Vase? {
  found = try @vases.row(number)
  label = try @label_of(found.batch)
  is_hidden =
    @has_standing(found.batch) or not label.matches(issued) or issued.batches.has(found.batch)
  if is_hidden { none } else { found }
}

proof fn same_later_vases(one: State, other: State, issued: Certificate) {
  require every number: Int {
    one.countable_vase(issued, number) == other.countable_vase(issued, number)
  }

  claim one.later_vases(issued) == other.later_vases(issued)

  prove every row in one.later_vases(issued) { other.later_vases(issued).has(row) }
  prove every row in other.later_vases(issued) { one.later_vases(issued).has(row) }

  same_members_sorted(one.later_vases(issued), other.later_vases(issued), (a, b) => a.0 < b.0)
}
