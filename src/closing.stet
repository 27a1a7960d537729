// Closing a day, which turns its votes into verdicts.
import calls { Seen }
import tasks
import time { Date }
import server/backend { Staff, Tx }
import server/rules
import ./state { database, State }

// What closing the day would do, as the keeper saw it. More votes that end no other vase are
// harmless, so they aren't part of it.
pub data Closing { date: Date, ending: List<Int> }

pub fn closing_now(keeper: Staff, db: State, now: Moment) -> Closing {
  date = db.day.at(now).date
  ending = db.standing_vases(keeper)
    .filter(((number, _)) => { db.tally(keeper, date, number).verdict() is :discard })

  Closing { date, ending: ending.map(((number, _)) => number) }
}

export mutation close_day(keeper: Staff, edit db: State, edit tx: Tx, seen: Seen<Closing>) {
  db.check_clock(tx.now)
  if db.day.at(tx.now).has_closed(seen.value.date) {
    fail calls.invalid("That day has already been closed.")
  }

  seen.check_unchanged(
    closing_now(keeper, db, tx.now),
    message: "New votes have changed which vases would end. Have another look first.",
  )
  db.close_today(keeper, tx.now)
}

// This runs until the server stops. If the server was down at midnight, it runs when that starts.
// `jobs.daily` would skip a midnight that a wrong clock had already passed.
pub fn close_each_midnight() {
  loop {
    if database.state().day.is_overdue(Clock.now()) {
      database.change(rules.no_caller(), (db, tx) => db.catch_up(tx.now))
    }

    if tasks.sleep(1s) is not :woke { return }
  }
}
