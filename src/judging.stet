// A judge's daily round. Nothing here may say where a vase came from.
import time { Date }
import server/backend { Now, Tx, User }
import ../share/flowers { Flower }
import ./state { State }
import ./vase { Vote }

pub data RoundVase { key number: Int, flower: Flower, my_vote: Vote? }
pub data Round { date: Date, is_closed: Bool, vases: List<RoundVase> }

export query round(user: User, db: State, now: Now) -> Round {
  judge = db.judge(user)
  day = db.day.at(now)
  vases = db.standing_numbers(judge).map(number => RoundVase {
    number,
    flower: db.flower_in(judge, number),
    my_vote: db.own_vote(judge, day.date, number),
  })

  Round { date: day.date, is_closed: day.is_closed, vases }
}

// `date` is the day that the judge's screen showed, so a vote that arrives after midnight isn't
// counted toward the next. A vote of none takes theirs back.
export mutation vote(edit db: State, edit tx: Tx, number: Int, date: Date, vote: Vote?) {
  db.cast(tx, number, date, vote)
}
