// A judge's daily round. Nothing here may say where a vase came from.
import time { Date }
import server/backend { Now, Tx, User }
import ../share/flowers { Flower }
import ./day { Day }
import ./state { State }
import ./vase { Vote }

pub data RoundVase { key number: Int, flower: Flower, my_vote: Vote? }
pub data Round { date: Date, is_closed: Bool, vases: List<RoundVase> }

export query round(user: User, db: State, now: Now) -> Round {
  // A judge is shown every standing vase and no other, each with the vote that they've cast on it.
  claim succeeds == db.is_on_panel(user.id, user.role)
  claim if succeeds {
    every number: Int {
      db.is_standing(number) == result.vases.any(vase => vase.number == number)
    }
  }

  claim if succeeds {
    every vase in result.vases {
      vase.my_vote == db.saved_vote(result.date, vase.number, user.id)
    }
  }

  claim if succeeds {
    Day { date: result.date, is_closed: result.is_closed } == db.day.at(now)
  }

  judge = db.judge(user)
  today = db.day.at(now)
  vases = db.standing_numbers(judge).map(number => RoundVase {
    number,
    flower: db.flower_in(judge, number),
    my_vote: db.own_vote(judge, today.date, number),
  })

  Round { date: today.date, is_closed: today.is_closed, vases }
}

// `date` is the day that the judge's screen showed, so a vote that arrives after midnight isn't
// counted toward the next. A vote of none takes theirs back.
export mutation vote(edit db: State, edit tx: Tx, number: Int, date: Date, vote: Vote?) {
  claim if (old db).vases_fit_day() { succeeds == (old db).may_cast(old tx, number, date) }
  claim if succeeds { db.has_only_cast(old db, (date, number, tx.user_id), vote) }

  // Nothing here discards the change.
  claim identical(tx, old tx)

  db.cast(tx, number, date, vote)
}
