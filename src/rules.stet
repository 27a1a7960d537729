// The rules that every change has to follow, whichever mutation, job or sign-up made it. If one is
// broken, nothing is saved. state.tests breaks each of them on purpose.
part of state

pub State is saved_state.Stored {
  keeps_members = true
  keeps_jobs = true
  staff_role = Role.keeper.rank()

  fn rules(before: State, after: State, edit tx: Tx) {
    // A new table won't compile until it's listed here.
    State { names, insiders, batches, vases, votes, day: room_day, last_batch: _, last_vase } =
      after
    is_keeper = tx.role >= Role.keeper.rank()

    only_own_name = names.all_changes(before.names, (id, _, _) => id == tx.user_id)
    tx.guard_rule("only a keeper can set someone else's name", only_own_name or is_keeper)

    stay_insiders = insiders.all_old_rows(before.insiders, _ => false)
    tx.guard_rule("whoever knows who grew a vase is never forgotten", stay_insiders)

    only_keeper = batches.all_changes(before.batches, (_, _, _) => is_keeper)
    tx.guard_rule("only a keeper can add, change or delete a batch", only_keeper)

    numbers_are_new = last_vase >= before.last_vase
      and vases.all_changes(before.vases, (number, old_vase, _) => {
        old_vase is not none or before.last_vase < number <= last_vase
      })

    tx.guard_rule("a vase's number is never used again", numbers_are_new)

    is_judge = tx.role == Role.judge.rank() and not insiders.has(tx.user_id)
    own_votes = votes.all_changes(before.votes, ((_, _, id), _, _) => is_judge and id == tx.user_id)
    tx.guard_rule("only a judge who doesn't know the growers votes, in their own name", own_votes)

    votes_in_time = votes.all_changes(before.votes, ((date, _, _), _, _) => {
      date == room_day.date and not room_day.is_closed and day.today(tx.now) <= date
    })

    tx.guard_rule("a vote only changes on its own day, until that's closed", votes_in_time)

    votes_on_standing = votes.all_changes(before.votes, ((_, number, _), _, _) => {
      vases.get(number) is some(vase) and vase.is_standing()
    })

    tx.guard_rule("a vote is for a standing vase", votes_on_standing)

    stays_closed = before.day.date < room_day.date
      or (before.day.date == room_day.date and (room_day.is_closed or not before.day.is_closed))
    tx.guard_rule("a closed day is never reopened", stays_closed)

    closed_on_time = room_day == before.day
      or (room_day.date == before.day.date and is_keeper)
      or (room_day.date == day.today(tx.now) and (is_keeper or not room_day.is_closed))
    tx.guard_rule("only a keeper closes a day before it's over", closed_on_time)

    stay_ended = vases.all_old_rows(before.vases, vase => vase.is_standing())
    tx.guard_rule("a vase that has left the test never changes", stay_ended)

    is_closing = not before.day.is_closed and room_day.has_closed(before.day.date)
    follow_votes = vases.all_changes(before.vases, (number, old_vase, new_vase) => {
      match (old_vase, new_vase) {
        (none, some(vase)) => vase.readings.is_empty() and vase.set_up_on == room_day.date
        (some(was), some(vase)) => {
          counted = if is_closing { before.once_closed(number, was) } else { copy was }
          vase == Vase { ..counted, withdrawal: vase.withdrawal }
        }
        (_, none) => true
      }
    })

    tx.guard_rule("a vase's record is only written by closing a day, from its votes", follow_votes)

    stay_on_record = vases.all_changes(before.vases, (number, old_vase, new_vase) => {
      was = old_vase else return true
      new_vase is not none or before.is_untouched(number, was)
    })

    tx.guard_rule("a vase that has had a vote is never deleted", stay_on_record)

    fair_withdrawals = vases.all_changes(before.vases, (_, _, new_vase) => {
      vase = new_vase else return true
      vase.withdrawal is none or (is_keeper and vase.discarded_on() is none)
    })

    tx.guard_rule("only a keeper withdraws a vase, and never one that has ended", fair_withdrawals)

    all_counted = not is_closing or before.standing().all(((number, was)) => {
      vases.get(number) is not some(vase)
        or vase.readings == before.once_closed(number, was).readings
    })

    tx.guard_rule("closing a day counts the votes on every standing vase", all_counted)
  }

  // These are also tested on all the rows that a new release starts with.
  fn invariants(before: State, after: State, edit checks: saved_state.Checks) {
    State { insiders, batches, vases, .. } = after

    growers_are_insiders =
      batches.all_new_values(before.batches, batch => batch.label.grower_id, id => insiders.has(id))
    checks.guard_rule("a batch's grower is known to be an insider", growers_are_insiders)

    has_batch = vases.all_new_values(
      before.vases,
      vase => vase.batch,
      number => batches.has(number),
    )
      and batches.all_changes(before.batches, (number, _, batch) => {
        batch is not none or vases.count_by(it => it.batch, number) == 0
      })

    checks.guard_rule("every vase belongs to a batch", has_batch)
  }
}
