// The certificates that growers hand to buyers. Each is known by the code in its link, which the
// log mustn't show, so no parameter here is called `id` (routes.stet).
import calls { Seen }
import fields
import time { Date }
import server/backend { Now, Tx, User }
import ../share/flowers { Flower }
import ./certificate { Certificate, Ending, LaterResults, Statement, Variety }
import ./recent
import ./state { State }

// Certifies the variety that this batch is of, and returns the new code. `seen` is that variety as
// the grower saw it, since a correction may have moved the batch.
export mutation issue(
  user: User,
  edit db: State,
  edit tx: Tx,
  batch: Int,
  seen: Seen<Variety>,
  days: Int,
) -> Text {
  // It's for the variety that the batch is of, and the batch is the caller's own.
  claim if succeeds {
    db.saved_certificate(result) is some(issued)
      and issued.statement.days == days
      and db.label_of(batch) is some(label)
      and label.matches(issued)
      and label.grower_id == tx.user_id
  }

  results = db.results_with_batch(user, batch)
  variety = db.variety_of(results, batch)
  seen.check_unchanged(
    variety,
    message: "The keeper has renamed or moved this batch. Have another look first.",
  )
  db.issue(results, edit tx, variety, days)
}

// All that a link shows. Only a valid one has `later`.
pub data Shown { statement: Statement, is_valid: Bool, later: LaterResults? }

export query open(db: State, now: Now, code: Text) -> Shown by anyone {
  // No vote or vase has a say in what it states or whether it's valid, and it gives no reason.
  claim succeeds == (db.saved_certificate(code) is not none)
  claim if succeeds and db.saved_certificate(code) is some(saved) {
    today = db.day.at(now).date
    result.statement == saved.statement
      and result.is_valid
        == (saved.ending is none and saved.statement.date <= today <= saved.statement.last_day)
  }

  // The rest of the reply is the counts of its later tests, by its own days, if it's valid.
  claim if succeeds { (result.later is not none) == result.is_valid }
  claim if succeeds and result.later is some(later) and db.saved_certificate(code) is some(saved) {
    later.counts(recent.outcomes_of(db.later_vases(saved)), saved.statement.days)
  }

  found = db.certificate_at(code)
  Shown {
    statement: found.statement,
    is_valid: found.is_valid_on(db.day.at(now).date),
    later: db.later_results_at(code, now),
  }
}

// A certificate as its grower and the keepers see it. One that has expired may have ended too.
pub data Listed {
  code: Text,
  flower: Flower,
  variety: Text,
  days: Int,
  date: Date,
  last_day: Date,
  is_valid: Bool,
  is_expired: Bool,
  ending: Ending?,
}

pub Listed is fields.Fields

// The newest comes first. With no `grower_id`, it gives the caller's own.
export query list(user: User, db: State, now: Now, grower_id: Text?) -> List<Listed> {
  // It lists all of that grower's and no others, for just them and the keepers.
  spec owner = grower_id else user.id
  claim succeeds == state.may_see_results(user, owner)
  claim if succeeds {
    every code: Text {
      result.any(it => it.code == code) == (db.saved_certificate(code)?.grower_id == owner)
    }
  }

  results = state.results_of(user, grower_id else user.id)
  today = db.day.at(now).date
  db.issued_certificates(results).map(((code, issued)) => listed(code, issued, today)).reversed()
}

fn listed(code: Str, issued: Certificate, today: Date) -> Listed {
  stated = issued.statement
  Listed {
    code,
    flower: stated.variety.flower,
    variety: stated.variety.name,
    days: stated.days,
    date: stated.date,
    last_day: stated.last_day,
    is_valid: issued.is_valid_on(today),
    is_expired: stated.last_day < today,
    ending: issued.ending,
  }
}

// What it states can't have changed since they looked, so this takes no `Seen`.
export mutation revoke(edit db: State, edit tx: Tx, code: Text) { db.revoke(tx, code) }
