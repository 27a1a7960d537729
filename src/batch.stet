// One batch, as the keeper sees it.
import time { Date }
import server/backend { Staff, Tx }
import ./batches { Details }
import ./history { History }
import ./state { State }
import ./vase { Reason }

pub data ShownBatch {
  number: Int,
  details: Details,
  grower: Text,
  set_up_on: Date,
  vases: List<History>,
}

export query get(keeper: Staff, db: State, number: Int) -> ShownBatch {
  batch = db.batch(keeper, number)
  ShownBatch {
    number,
    details: Details.of(batch.label),
    grower: db.name_of(keeper, batch.label.grower_id),
    set_up_on: batch.set_up_on,
    vases: db.vases_in(keeper, number)
      .map(((vase_number, vase)) => { History.of(vase_number, vase, batch.label.lot, db.day) }),
  }
}

// Takes a vase out of the test, for a reason that has nothing to do with its flowers.
export mutation withdraw(keeper: Staff, edit db: State, edit tx: Tx, vase: Int, reason: Reason) {
  db.withdraw(keeper, tx, vase, reason)
}
