// One batch, as the keeper sees it.
import calls { Edit, Seen }
import time { Date }
import server/backend { Now, Staff, Tx }
import ./batches { Details }
import ./history { History }
import ./state { State }
import ./vase { Reason }

pub data ShownBatch {
  number: Int,
  details: Details,
  grower: Text,
  set_up_on: Date,
  vases: List<History>,
  may_delete: Bool,
}

export query get(keeper: Staff, db: State, now: Now, number: Int) -> ShownBatch {
  (batch, room_day) = (db.batch(keeper, number), db.day.counted_at(now))
  ShownBatch {
    number,
    details: Details.of(batch.label),
    grower: db.name_of(keeper, batch.label.grower_id),
    set_up_on: batch.set_up_on,
    may_delete: db.may_delete(keeper, number),
    vases: db.vases_in(keeper, number)
      .map(((vase_number, vase)) => { History.of(vase_number, vase, batch.label.lot, room_day) }),
  }
}

// One grower's valid certificates that a correction would end.
pub data AtStake { grower: Text, codes: List<Text> }

export query at_stake(
  keeper: Staff,
  db: State,
  now: Now,
  number: Int,
  details: Details,
) -> List<AtStake> {
  ending = db.ended_by_relabeling(keeper, now, number, details.to_label())
  ending.group_by(((_, issued)) => issued.grower_id).map((id, theirs) => AtStake {
    grower: db.name_of(keeper, id),
    codes: theirs.map(((code, _)) => code),
  })
}

// `warned` has the codes of the certificates that the keeper has agreed to end.
export mutation correct(
  keeper: Staff,
  edit db: State,
  edit tx: Tx,
  number: Int,
  change: Edit<Details>,
  warned: List<Text> = [],
) -> Details {
  // The batch is labeled as the keeper is told, and takes its vases with it. Nothing else moves.
  claim if succeeds {
    db.label_of(number) is some(label) and Details.of(label) == result
  }

  claim if succeeds { db.has_only_relabeled(old db, number) }

  // That's the label which they entered.
  claim if succeeds {
    (old db).label_of(number) is some(was)
      and db.label_of(number) == change.over(Details.of(was)).to_label()
  }

  // No valid certificate ends without a warning.
  claim if succeeds {
    every code: Text {
      if (old db).has_valid_certificate(code, tx.now) {
        db.has_valid_certificate(code, tx.now) or warned.has(code)
      }
    }
  }

  saved = db.batch(keeper, number).label
  label = change.over(Details.of(saved)).to_label()
  if label.grower_id != saved.grower_id { batches.check_is_grower(tx, label.grower_id) }
  db.relabel(keeper, tx.now, number, label, warned)
  Details.of(label)
}

// This is for a batch that was entered by mistake. `seen` is its label, as the keeper saw it.
export mutation delete(keeper: Staff, edit db: State, number: Int, seen: Seen<Details>) {
  seen.check_unchanged(Details.of(db.batch(keeper, number).label))
  db.delete_batch(keeper, number)
}

// Takes a vase out of the test, for a reason that has nothing to do with its flowers.
export mutation withdraw(keeper: Staff, edit db: State, edit tx: Tx, vase: Int, reason: Reason) {
  db.withdraw(keeper, tx, vase, reason)
}
