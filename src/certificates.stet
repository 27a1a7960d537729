// The certificates that growers hand to buyers. Each is known by the code in its link, which the
// log mustn't show, so no parameter here is called `id` (routes.stet).
import calls { Seen }
import server/backend { Now, Tx, User }
import ./certificate { Statement, Variety }
import ./state { State }

// Certifies the variety that this batch is of, and returns the new code. `seen` is that variety as
// the grower saw it, since a correction may have moved the batch.
export mutation issue(
  user: User,
  edit db: State,
  edit tx: Tx,
  batch: Int,
  seen: Seen<Variety>,
  days: Int,
) -> Text {
  results = db.results_with_batch(user, batch)
  variety = db.variety_of(results, batch)
  seen.check_unchanged(
    variety,
    message: "The keeper has renamed or moved this batch. Have another look first.",
  )
  db.issue(results, edit tx, variety, days)
}

// All that a link shows.
pub data Shown { statement: Statement, is_valid: Bool }

export query open(db: State, now: Now, code: Text) -> Shown by anyone {
  found = db.certificate_at(code)
  Shown { statement: found.statement, is_valid: found.is_valid_on(db.day.at(now).date) }
}
