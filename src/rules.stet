// The rules that every change has to follow, whichever mutation, job or sign-up made it. If one is
// broken, nothing is saved. Those with a `proved require` are also proved for every change, and
// state.tests breaks each of them on purpose.
part of state

pub State is saved_state.Stored {
  keeps_members = true
  keeps_jobs = true
  staff_role = Role.keeper.rank()

  fn rules(before: State, after: State, edit tx: Tx) {
    // A new table won't compile until it's listed here.
    State {
      names,
      insiders,
      batches,
      vases,
      votes: _,
      certificates: _,
      day: _,
      is_day_upgraded: _,
      last_batch: _,
      last_vase: _,
    } = after

    is_keeper = tx.role >= Role.keeper.rank()
    is_freeing = frees_stuck_room(before, after, tx.now)

    tx.guard_rule(
      "only a keeper can set someone else's name",
      is_keeper or names.all_changes(before.names, (id, _, _) => id == tx.user_id),
    )

    kept_insiders = tx.keeps_rule(
      "whoever knows who grew a vase is never forgotten",
      insiders.all_old_rows(before.insiders, _ => false),
    )
    proved require kept_insiders

    // A proof doesn't know that a change begins with no new roles, so main.stet has the claim.
    tx.guard_rule(
      "a new keeper is known to be an insider, and no insider is made a judge",
      roles_fit_insiders(after, tx.members.new_roles()),
    )

    tx.guard_rule(
      "nobody is made a keeper while they have a batch",
      tx.members.new_roles().all(it => it.role < Role.keeper.rank() or not after.has_batch(it.id)),
    )

    // The first admin's role isn't among `new_roles`, but the change that adds them is their own.
    tx.guard_rule(
      "whoever acts as a keeper is known to be an insider",
      not is_keeper or insiders.has(tx.user_id),
    )

    kept_batches = tx.keeps_rule(
      "only a keeper can add, change or delete a batch",
      batches.all_changes(before.batches, (_, _, _) => is_keeper),
    )
    proved require kept_batches

    kept_unjudged = tx.keeps_rule(
      "nobody is given a batch that they voted on",
      new_growers_have_not_voted(before, after),
    )
    proved require kept_unjudged

    kept_shelves = tx.keeps_rule(
      "only a keeper can add or delete a vase",
      vases.all_changes(before.vases, (_, was, now) => is_keeper or (was is none) == (now is none)),
    )
    proved require kept_shelves

    kept_own_votes = tx.keeps_rule(
      "only a judge who doesn't know the growers votes, in their own name",
      votes_are_own(before, after, tx.user_id, tx.role),
    )
    proved require kept_own_votes

    kept_in_time = tx.keeps_rule(
      "a vote only changes on its own day, until that's closed",
      votes_are_in_time(before, after, tx.now),
    )
    proved require kept_in_time

    kept_standing =
      tx.keeps_rule("a vote is for a standing vase", votes_are_for_standing_vases(before, after))
    proved require kept_standing

    kept_closed = tx.keeps_rule(
      "a closed day with a record is never reopened, nor any earlier one",
      stays_closed(before.day, after.day) or is_freeing,
    )
    proved require kept_closed

    kept_upgraded = tx.keeps_rule(
      "a room's day is only upgraded once",
      after.is_day_upgraded or not before.is_day_upgraded,
    )
    proved require kept_upgraded

    kept_open = tx.keeps_rule(
      "only a keeper closes a day before it's over",
      closes_on_time(before.day, after.day, tx.now, is_keeper) or is_freeing,
    )
    proved require kept_open

    kept_present = tx.keeps_rule(
      "nothing is recorded for a day that hasn't come",
      waits_for_the_clock(before, after, tx.now),
    )
    proved require kept_present

    kept_latest = tx.keeps_rule(
      "the saved day is the latest on which something was recorded",
      day_follows_records(before, after, tx.now),
    )
    proved require kept_latest

    kept_ended = tx.keeps_rule(
      "a vase that has left the test never changes",
      vases.all_old_rows(before.vases, vase => vase.is_standing()),
    )
    proved require kept_ended

    kept_records = tx.keeps_rule(
      "a vase's record is only written by closing a day, from its votes",
      records_follow_votes(before, after),
    )
    proved require kept_records

    kept_counted = tx.keeps_rule(
      "closing a day counts the votes on every standing vase",
      all_votes_are_counted(before, after),
    )
    proved require kept_counted

    kept_judged =
      tx.keeps_rule("a vase that has had a vote is never deleted", judged_vases_stay(before, after))
    proved require kept_judged

    kept_withdrawals = tx.keeps_rule(
      "only a keeper withdraws a vase, and never one that has ended",
      withdrawals_are_fair(before, after, is_keeper),
    )
    proved require kept_withdrawals

    kept_discards = tx.keeps_rule(
      "a vase that most of today's voters would discard is never withdrawn",
      discards_stand(before, after),
    )
    proved require kept_discards

    kept_numbers =
      tx.keeps_rule("a vase's number is never used again", numbers_are_new(before, after))
    proved require kept_numbers

    kept_issuers = tx.keeps_rule(
      "only its grower issues a certificate, and it has the room's date",
      certificates_are_own(before, after, tx.user_id, tx.now),
    )
    proved require kept_issuers

    kept_limit = tx.keeps_rule(
      "a grower issues at most 50 certificates with the same date",
      certificates_are_few(before, after),
    )
    proved require kept_limit

    // `State.issue` proves this of its own certificates.
    tx.guard_rule(
      "four in five of the finished vases behind a certificate reached its days",
      certificates_are_true(before, after),
    )

    kept_statements = tx.keeps_rule(
      "what a certificate states never changes, and one that has ended stays so",
      certificates_stand(before, after),
    )
    proved require kept_statements

    kept_revocations = tx.keeps_rule(
      "only its grower or a keeper revokes a certificate",
      revocations_are_fair(before, after, tx.user_id, is_keeper),
    )
    proved require kept_revocations

    // Closing, withdrawing and correcting each prove their own part of these two (changes.stet).
    tx.guard_rule(
      "a certificate ends once the recent figure is below its days, or one of its batches is moved",
      certificates_have_grounds(before, after),
    )

    tx.guard_rule(
      "unless it's revoked, a certificate only ends when a batch is completed or corrected",
      endings_wait_for_batches(before, after),
    )
  }

  // These are also tested on all the rows that a new release starts with.
  fn invariants(before: State, after: State, edit checks: saved_state.Checks) {
    kept_growers = checks.keeps_rule(
      "a batch's grower is known to be an insider",
      growers_are_insiders(before, after),
    )
    proved require kept_growers
    kept_vases =
      checks.keeps_rule("every vase belongs to a batch", vases_have_batches(before, after))
    proved require kept_vases

    kept_days = checks.keeps_rule(
      "no vase's record runs ahead of the room's day",
      records_are_of_closed_days(before, after),
    )
    proved require kept_days

    proof vases_still_fit(before, after)
    proved require if before.vases_fit_day() and checks.have_passed() { after.vases_fit_day() }
  }
}

// ## People

fn roles_fit_insiders(after: State, given: [members.NewRole]) -> Bool {
  given.all(it => {
    if after.insiders.has(it.id) {
      it.role != Role.judge.rank()
    } else {
      it.role < Role.keeper.rank()
    }
  })
}

// A new batch has new vases, which nobody can have voted on.
fn new_growers_have_not_voted(before: State, after: State) -> Bool {
  after.batches.all_changes(before.batches, (number, old_batch, new_batch) => {
    (some(was), some(batch)) = (old_batch, new_batch) else return true
    id = batch.label.grower_id
    id == was.label.grower_id or not after.has_voted_on(number, id)
  })
}

// ## Votes

fn votes_are_own(before: State, after: State, user_id: Str, rank: Int) -> Bool {
  is_judge = rank == Role.judge.rank() and not after.insiders.has(user_id)
  after.votes.all_changes(before.votes, ((_, _, id), _, _) => is_judge and id == user_id)
}

fn votes_are_in_time(before: State, after: State, now: Moment) -> Bool {
  after.votes.all_changes(before.votes, ((date, _, _), _, _) => {
    date == after.day.date and not after.day.is_closed and day.today(now) <= date
  })
}

fn votes_are_for_standing_vases(before: State, after: State) -> Bool {
  after.votes.all_changes(before.votes, ((_, number, _), _, _) => {
    after.vases.get(number) is some(vase) and vase.is_standing()
  })
}

// ## Days

fn stays_closed(before: Day, after: Day) -> Bool {
  before.date < after.date
    or (before.date == after.date and (after.is_closed or not before.is_closed))
}

fn closes_on_time(before: Day, after: Day, now: Moment, is_keeper: Bool) -> Bool {
  after == before
    or (after.date == before.date and (is_keeper or before.date < day.today(now)))
    or (after.date == day.today(now) and (is_keeper or not after.is_closed))
}

// The saved day is ahead of the clock if that has been put back. A vase can still be deleted then.
fn waits_for_the_clock(before: State, after: State, now: Moment) -> Bool {
  after.day.date <= day.today(now)
    or (after.day == before.day
      and after.votes.all_changes(before.votes, (_, _, _) => false)
      and after.vases.all_changes(before.vases, (_, _, new_vase) => new_vase is none))
}

// The saved day never goes back, so if the clock alone could move it, a wrong one would stop the
// room.
fn day_follows_records(before: State, after: State, now: Moment) -> Bool {
  if records_something(before, after) { return after.day.date == day.today(now) }

  // All that's left to move it is a keeper's closing.
  after.day.date == before.day.date or after.day.is_closed
}

// Whether this change casts or takes back a vote, or sets up or withdraws a vase.
fn records_something(before: State, after: State) -> Bool {
  after.last_vase > before.last_vase
    or not after.votes.all_changes(before.votes, (_, _, _) => false)
    or not after.vases.all_changes(before.vases, (_, _, vase) => vase?.withdrawal is none)
}

fn is_closing(before: State, after: State) -> Bool {
  not before.day.is_closed and after.day.has_closed(before.day.date)
}

// ## Vases

fn records_follow_votes(before: State, after: State) -> Bool {
  after.vases.all_changes(before.vases, (number, old_vase, new_vase) => {
    vase = new_vase else return true
    was = old_vase else return vase.readings.is_empty() and vase.set_up_on == after.day.date
    counted = if is_closing(before, after) { before.once_closed(number, was) } else { copy was }
    vase == Vase { ..counted, withdrawal: vase.withdrawal }
  })
}

fn all_votes_are_counted(before: State, after: State) -> Bool {
  not is_closing(before, after) or before.standing().all(((number, was)) => {
    after.vases.get(number) is not some(vase)
      or vase.readings == before.once_closed(number, was).readings
  })
}

fn judged_vases_stay(before: State, after: State) -> Bool {
  after.vases.all_changes(before.vases, (number, old_vase, new_vase) => {
    was = old_vase else return true
    new_vase is not none
      or (was.readings.is_empty() and before.votes.count_under((before.day.date, number)) == 0)
  })
}

fn withdrawals_are_fair(before: State, after: State, is_keeper: Bool) -> Bool {
  after.vases.all_changes(before.vases, (_, _, new_vase) => {
    vase = new_vase else return true
    vase.withdrawal is none or (is_keeper and vase.discarded_on() is none)
  })
}

// A withdrawn vase counts toward no promise, so a short life would go missing from its grower's.
fn discards_stand(before: State, after: State) -> Bool {
  after.vases.all_changes(before.vases, (number, _, new_vase) => {
    vase = new_vase else return true
    vase.withdrawal is none
      or Tally.of(after.votes_on(after.day.date, number)).verdict() is not :discard
  })
}

fn numbers_are_new(before: State, after: State) -> Bool {
  after.last_vase >= before.last_vase
    and after.vases.all_changes(before.vases, (number, old_vase, _) => {
      old_vase is not none or before.last_vase < number <= after.last_vase
    })
}

// ## Certificates

fn certificates_are_own(before: State, after: State, user_id: Str, now: Moment) -> Bool {
  after.certificates.all_changes(before.certificates, (_, was, new) => {
    (none, some(issued)) = (was, new) else return true
    date = issued.statement.date
    issued.grower_id == user_id and date == day.today(now) and after.day.date <= date
  })
}

// This only looks at new ones, since a room that was saved before the daily limit may hold more.
fn certificates_are_few(before: State, after: State) -> Bool {
  after.certificates.all_changes(before.certificates, (_, was, new) => {
    (none, some(issued)) = (was, new) else return true
    after.count_issued(issued.grower_id, issued.statement.date) <= 50
  })
}

fn certificates_are_true(before: State, after: State) -> Bool {
  after.certificates.all_changes(before.certificates, (_, was, new) => {
    (none, some(issued)) = (was, new) else return true
    vases = issued.batches.flat_map(it => after.vases.all_with_key(by => by.batch, it).values())
    (stated, lives) = (issued.statement, vases.filter_map(vase => vase.finished_life()))
    issued.batches.all(
      it => after.batches.get(it) is some(batch) and batch.label.crop() == issued.crop()
    )
      and not vases.any(vase => vase.is_standing())
      and stated.finished == lives.size
      and stated.reached == lives.count(life => life >= stated.days)
      and 5 * stated.reached >= 4 * stated.finished
  })
}

fn certificates_stand(before: State, after: State) -> Bool {
  after.certificates.all_changes(before.certificates, (_, old_one, new_one) => {
    was = old_one else return true
    was.ending is none and new_one is some(now) and now == Certificate { ..was, ending: now.ending }
  })
}

fn revocations_are_fair(before: State, after: State, user_id: Str, is_keeper: Bool) -> Bool {
  after.certificates.all_changes(before.certificates, (_, _, new) => {
    issued = new else return true
    match issued.ending {
      some(:revoked_by_grower) => user_id == issued.grower_id
      some(:revoked_by_keeper) => is_keeper
      else => true
    }
  })
}

// The crops that have a batch which this change completes.
fn newly_completed_crops(before: State, after: State) -> Set<Crop> {
  if after.vases.all_changes(before.vases, (_, _, _) => false) { return Set() }
  completed = before.running_batches().filter(number => not after.is_running(number))
  Set.of(completed.filter_map(number => after.batches.get(number)?.label.crop()))
}

fn certificates_have_grounds(before: State, after: State) -> Bool {
  newly_completed_crops(before, after).keys().all(crop => after.has_grounds_for(crop))
    and after.batches.all_changes(before.batches, (_, old_batch, new_batch) => {
      (some(was), some(batch)) = (old_batch, new_batch) else return true
      after.has_grounds_for(was.label.crop()) and after.has_grounds_for(batch.label.crop())
    })
}

fn State.has_grounds_for(self, crop: Crop) -> Bool {
  unended = @unended_for(crop)
  if unended.is_empty() { return true }
  days = @recent_days(crop) else return false
  batches = @batch_numbers(crop)
  unended.all(
    ((_, issued)) => issued.statement.days <= days and issued.batches.all(it => batches.has(it))
  )
}

// A judge who saw a link change sooner would know whose standing vases they were.
fn endings_wait_for_batches(before: State, after: State) -> Bool {
  is_corrected =
    not after.batches.all_changes(before.batches, (_, was, now) => was is none or now is none)
  crops = newly_completed_crops(before, after)
  is_corrected or after.certificates.all_changes(before.certificates, (_, was, new) => {
    (some(_), some(ended)) = (was, new) else return true
    ended.ending is some(:revoked_by_grower | :revoked_by_keeper) or crops.has(ended.crop())
  })
}

// ## How the tables agree

fn growers_are_insiders(before: State, after: State) -> Bool {
  after.batches.all_new_values(
    before.batches,
    batch => batch.label.grower_id,
    id => after.insiders.has(id),
  )
}

fn vases_have_batches(before: State, after: State) -> Bool {
  after.vases.all_new_values(before.vases, vase => vase.batch, number => after.batches.has(number))
    and after.batches.all_changes(before.batches, (number, _, batch) => {
      batch is not none or after.vases.count_by(it => it.batch, number) == 0
    })
}

// ## The vases and the room's day

// A vase that had a reading for a day that's still open would have that day's votes ignored.
pub spec fn State.vases_fit_day(self) -> Bool {
  every number: Int {
    if @vases.row(number) is some(vase) { fits_day(vase, @day) }
  }
}

pub proof fn new_state_fits_day() { claim State {}.vases_fit_day() }

fn fits_day(vase: Vase, room_day: Day) -> Bool {
  today = vase.day_on(room_day.date)
  vase.set_up_on <= room_day.date
    and vase.readings.all(
      reading => reading.day < today or (reading.day == today and room_day.is_closed)
    )
}

// Whether every set-up, reading and withdrawal would fit a room whose saved day is this one.
fn State.has_no_vase_record_after(self, last: Day) -> Bool {
  @vases.all().to_list().all(((_, vase)) => {
    fits_day(vase, last) and (vase.withdrawal?.day else 0) <= vase.day_on(last.date)
  })
}

fn records_are_of_closed_days(before: State, after: State) -> Bool {
  (stays_closed(before.day, after.day) or after.has_no_vase_record_after(after.day))
    and after.vases.all_changes(before.vases, (_, old_vase, new_vase) => {
      vase = new_vase else return true

      // A proof starts from any rows at all, so a change isn't blamed for one that never fitted.
      fits_day(vase, after.day) or (old_vase is some(was) and not fits_day(was, before.day))
    })
}

proof fn vases_still_fit(before: State, after: State) {
  claim if after.vases.has_same_origin(before.vases)
      and before.vases_fit_day()
      and records_are_of_closed_days(before, after) {
    after.vases_fit_day()
  }

  // A vase that wasn't changed still fits, since the room's day only moves forward.
  prove every vase: Vase {
    if fits_day(vase, before.day) and stays_closed(before.day, after.day) {
      fits_day(vase, after.day)
    }
  }
}
