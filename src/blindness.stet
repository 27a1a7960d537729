// Proofs that the panel judges blind. Nothing calls these. Each makes a judge's round, changes a
// secret, makes the round again, and claims that the two are the same.
part of state

type Outcome<T, E> = replied(T) | refused(E)

fn outcome<T, E>(call: fn() -> T fails E) -> Outcome<T, E> {
  :replied(call() catch failure { return :refused(failure) })
}

// Whoever grew a batch, and whatever its variety and its lot, the round is the same.
pub fn round_hides_origin(
  edit db: State,
  user: User,
  now: backend.Now,
  batch: Int,
  other: Label,
) -> ProofOnly<Bool> fails nothing {
  claim result

  var saved = db.batches.get(batch) else return proof_only(true)
  before = outcome(() => judging.round(user, db, now))
  saved.label = Label { ..other, flower: saved.label.flower }
  db.batches.put(batch, saved)
  after = outcome(() => judging.round(user, db, now))
  proof_only(identical(before, after))
}

// However another judge votes, the round is the same.
pub fn round_hides_other_votes(
  edit db: State,
  user: User,
  now: backend.Now,
  key: (Date, Int, Text),
  vote: Vote,
) -> ProofOnly<Bool> fails nothing {
  claim result

  if key.2 == user.id { return proof_only(true) }
  before = outcome(() => judging.round(user, db, now))
  db.votes.put(key, vote)
  after = outcome(() => judging.round(user, db, now))
  proof_only(identical(before, after))
}
