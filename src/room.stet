// The keeper's view of today: how the votes stand, who is still to vote, and what to clear away.
import time { Date }
import extra/text_order
import server/backend { Now, Staff }
import ../share/flowers { Flower }
import ./closing { Closing }
import ./roles
import ./state { database, State }
import ./vase { Vase, Verdict }

pub data RoomVase {
  key number: Int,
  batch: Int,
  flower: Flower,
  variety: Text,
  day: Int,
  keeps: Int,
  discards: Int,
  verdict: Verdict,
}

pub data EndedVase { key number: Int, batch: Int, flower: Flower, ended_on: Date, life: Int }

pub data Room { is_closed: Bool, closing: Closing, vases: List<RoomVase>, ended: List<EndedVase> }

// An ended vase stays on the keeper's list for long enough to be cleared away after a weekend.
const days_to_clear = 3

export query today(keeper: Staff, db: State, now: Now) -> Room {
  room_day = db.day.at(now)
  Room {
    is_closed: room_day.is_closed,
    closing: closing.closing_now(keeper, db, now),
    vases: db.standing_vases(keeper)
      .map(((number, vase)) => shown(keeper, db, room_day.date, number, vase)),
    ended: recently_ended(keeper, db, room_day.date),
  }
}

fn shown(keeper: Staff, db: State, date: Date, number: Int, vase: Vase) -> RoomVase {
  (label, tally) = (db.batch(keeper, vase.batch).label, db.tally(keeper, date, number))
  RoomVase {
    number,
    batch: vase.batch,
    flower: label.flower,
    variety: label.variety,
    day: vase.day_on(date),
    keeps: tally.keeps,
    discards: tally.discards,
    verdict: tally.verdict(),
  }
}

fn recently_ended(keeper: Staff, db: State, date: Date) -> List<EndedVase> {
  earliest = date.plus_days(-days_to_clear) else panic("the room's day is never before 1970")
  ended = db.vases_ended_since(keeper, earliest).map(((number, vase)) => EndedVase {
    number,
    batch: vase.batch,
    flower: db.batch(keeper, vase.batch).label.flower,
    ended_on: vase.end_date() else panic("the index only has vases that have ended"),
    life: vase.life(),
  })

  ended.sorted_by(vase => -vase.ended_on.day_number())
}

// `judged` counts the standing vases that they've voted on today.
pub data Panelist { key id: Text, name: Text, judged: Int }

export query panel(keeper: Staff, now: Now) -> List<Panelist> {
  db = database.state()
  judges = database.members().list().items.filter(member => {
    roles.with_rank(member.role) is :judge and not member.disabled and not member.invited
  })

  var panelists = judges.map(judge => Panelist {
    id: judge.id,
    name: db.name_of(keeper, judge.id),
    judged: db.count_judged(keeper, db.day.at(now).date, judge.id),
  })

  text_order.sort_by(edit panelists, judge => judge.name)
  panelists
}
