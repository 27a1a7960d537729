// Proofs that a grower is shown nothing but their own results. Nothing calls these. Each asks the
// same question in two rooms that differ in a secret, and claims that the replies are the same.
part of state

// The rooms have the same saved day, and this grower has the same name, batches and vases in both.
// Everything else may differ: other people, their batches and vases, and every vote.
spec fn agree_about(one: State, other: State, grower_id: Text) -> Bool {
  one.day == other.day
    and one.names.row(grower_id) == other.names.row(grower_id)
    and has_rows_of(one, other, grower_id)
    and has_rows_of(other, one, grower_id)
}

// Whether `other` has each batch and each vase that's this grower's in `one`.
spec fn has_rows_of(one: State, other: State, grower_id: Text) -> Bool {
  has_batches = every number: Int {
    if one.label_of(number)?.grower_id == grower_id {
      other.batches.row(number) == one.batches.row(number)
    }
  }

  has_vases = every number: Int {
    if one.vases.row(number) is some(vase) and one.label_of(vase.batch)?.grower_id == grower_id {
      other.vases.row(number) == vase
    }
  }

  has_batches and has_vases
}

pub fn overview_hides_others(
  one: State,
  other: State,
  user: User,
  asked_id: Text?,
) -> ProofOnly<Bool> fails nothing {
  proved require user.role < Role.keeper.rank() and agree_about(one, other, user.id)
  claim result

  proof same_rows_are_found(one, other, user.id)
  in_one = answer_to(() => results.overview(user, one, asked_id))
  in_other = answer_to(() => results.overview(user, other, asked_id))
  proof_only(identical(in_one, in_other))
}

pub fn report_hides_others(
  one: State,
  other: State,
  user: User,
  now: backend.Now,
  batch: Int,
) -> ProofOnly<Bool> fails nothing {
  proved require user.role < Role.keeper.rank() and agree_about(one, other, user.id)
  claim result

  proof same_rows_are_found(one, other, user.id)
  proof results.same_groups(one, other, user.id)
  prove (one.label_of(batch)?.grower_id == user.id) == (other.label_of(batch)?.grower_id == user.id)
  prove one.day.counted_at(now) == other.day.counted_at(now)
  prove one.day.at(now) == other.day.at(now)
  in_one = answer_to(() => results.report(user, one, now, batch))
  in_other = answer_to(() => results.report(user, other, now, batch))
  proof_only(identical(in_one, in_other))
}

// Those replies read the votes only through the records that closing a day writes. So if each vase
// had the same votes in both rooms, whichever judges cast them, the rooms still agree afterward.
pub fn closing_hides_judges(edit one: State, edit other: State, grower_id: Text) -> ProofOnly<Bool>
    fails nothing {
  proved require agree_about(one, other, grower_id)
  proved require every number: Int {
    is_permutation(one.unsigned_votes(number), other.unsigned_votes(number))
  }

  claim result

  prove every number: Int {
    every vase: Vase { closes_alike(one, other, number, vase) }
  } by {
    same_verdict(one, other, number, vase)
  }

  one.count_votes()
  other.count_votes()
  proof_only(agree_about(one, other, grower_id))
}

spec fn State.unsigned_votes(self, number: Int) -> [Vote] {
  @ballots(@day.date, number).map(((_, vote)) => vote)
}

// ## The steps of those proofs

spec fn closes_alike(one: State, other: State, number: Int, vase: Vase) -> Bool {
  if one.once_closed(number, vase) returns in_one {
    if other.once_closed(number, vase) returns in_other { in_one == in_other }
  }
}

proof fn same_verdict(one: State, other: State, number: Int, judged: Vase) {
  require one.day == other.day,
    is_permutation(one.unsigned_votes(number), other.unsigned_votes(number))
  claim closes_alike(one, other, number, judged)

  if one.votes_on(one.day.date, number) returns votes {
    if other.votes_on(one.day.date, number) returns other_votes {
      vase.reading_ignores_order(judged.day_on(one.day.date), votes, other_votes)
    }
  }
}

proof fn same_rows_are_found(one: State, other: State, grower_id: Text) {
  require agree_about(one, other, grower_id)
  claim one.batches_of(grower_id) == other.batches_of(grower_id)
  claim every (number, _) in one.batches_of(grower_id) {
    one.vases_of_batch(number) == other.vases_of_batch(number)
  }

  same_members_sorted(one.batches_of(grower_id), other.batches_of(grower_id), (a, b) => a.0 < b.0)
  prove every (number, _) in one.batches_of(grower_id) {
    one.vases_of_batch(number) == other.vases_of_batch(number)
  } by {
    same_vases_are_found(one, other, number)
  }
}

proof fn same_vases_are_found(one: State, other: State, batch: Int) {
  require every number: Int {
    if one.vases.row(number)?.batch == batch or other.vases.row(number)?.batch == batch {
      one.vases.row(number) == other.vases.row(number)
    }
  }

  claim one.vases_of_batch(batch) == other.vases_of_batch(batch)

  prove every row in one.vases_of_batch(batch) { other.vases_of_batch(batch).has(row) }
  prove every row in other.vases_of_batch(batch) { one.vases_of_batch(batch).has(row) }

  same_members_sorted(one.vases_of_batch(batch), other.vases_of_batch(batch), (a, b) => a.0 < b.0)
}
