// Every change to the tables is made here. Each refuses in words that the person will understand,
// and rules.stet stands behind it.
part of state

// ## People

pub fn State.set_name(edit self, id: Str, name: UserName) { @names.put(id, name) }

pub fn State.add_insider(edit self, id: Str) { @insiders.put(id, ()) }

// Apart from the first admin, nobody gets a role in any other way (main.stet).
pub fn State.give_role(edit self, staff: Staff, edit tx: Tx, id: Str, role: Role) {
  // Whoever is made a keeper is remembered as an insider, and no insider is made a judge.
  claim if succeeds and role is :keeper | :admin { @insiders.has(id) }
  claim if succeeds and role is :judge { not @insiders.has(id) }

  // Nobody is put in charge of their own vases.
  claim if succeeds and role is :keeper | :admin {
    every number: Int { @label_of(number)?.grower_id != id }
  }

  // No role is set but the one that those claims are about.
  claim before members.set_role(_, member, rank, _, _) { member == id and rank == role.rank() }

  members.set_role(edit tx, id, role.rank(), members.as_staff(staff), database)
  if role is :judge and @insiders.has(id) {
    fail calls.invalid("They can't be a judge, since they know who grew some of the room's vases.")
  }

  if not role.keeps_room() { return }
  if @has_batch(id) {
    fail calls.invalid("They can't be a keeper or an admin, since they have a batch in the room.")
  }

  @add_insider(id)
}

pub fn State.forget(edit self, id: Str) {
  if @has_batch(id) {
    fail calls.invalid("They have batches in the room, so their invitation has to stay.")
  }

  @names.remove(id)
}

// ## Batches

// Returns the new batch's number.
pub fn State.set_up(edit self, _keeper: Staff, tx: Tx, label: Label, count: VaseCount) -> Int {
  // If this closes an overdue day, the new vases leave its verdicts as they are.
  claim if succeeds and is_closing(old self, self) { @has_counted(old self) }

  @begin_record(tx.now)
  set_up_on = @day.date
  @add_insider(label.grower_id)
  @last_batch += 1
  @batches.insert(@last_batch, Batch { label, set_up_on })
  add_copies(edit @vases, @last_vase + 1, count, Vase { batch: @last_batch, set_up_on })
  @last_vase += count
  @last_batch
}

fn add_copies(edit vases: Vases, first: Int, count: VaseCount, vase: Vase) {
  claim every number: Int {
    identical(vases.row(number), (old vases).row(number))
      or (first <= number < first + count
        and (old vases).row(number) is none
        and vases.row(number) == vase)
  }

  for next in first..first + count { vases.insert(next, copy vase) }
}

// It only ends a valid certificate if the keeper was `warned` of its code.
pub fn State.relabel(
  edit self,
  keeper: Staff,
  now: Moment,
  number: Int,
  label: Label,
  warned: [Text],
) {
  claim if succeeds { @has_reviewed_move(old self, number) }

  saved = @batch(keeper, number)
  if label.grower_id != saved.label.grower_id and @has_voted_on(number, label.grower_id) {
    fail calls.invalid("They can't be given this batch, since they voted on one of its vases.")
  }

  @add_insider(label.grower_id)
  @batches.put(number, Batch { ..saved, label })
  (crops, expected) = ([saved.label.crop(), label.crop()], Set.of(warned))
  if not @valid_at_stake(crops, now).all(((code, _)) => expected.has(code)) {
    fail calls.invalid("This would end a valid certificate that you haven't been warned of.")
      .with_code("unwarned")
  }

  @certificates = @certificates_once_reviewed(crops)
}

// The valid certificates that `relabel` would end, with their codes.
pub fn State.ended_by_relabeling(
  self,
  keeper: Staff,
  now: Moment,
  number: Int,
  label: Label,
) -> List<(Text, Certificate)> {
  saved = @batch(keeper, number)
  var trial = copy self

  // allow(lost-edit): it's a dry run.
  trial.batches.put(number, Batch { ..saved, label })
  trial.valid_at_stake([saved.label.crop(), label.crop()], now)
}

pub fn State.delete_batch(edit self, keeper: Staff, number: Int) {
  vases = @vases_in(keeper, number)
  if not vases.all(((vase_number, vase)) => @is_untouched(vase_number, vase)) {
    fail calls.invalid(
      "The test of this batch has begun, so it can't be deleted. You can withdraw its vases."
    )
  }

  for (vase_number, _) in vases { @vases.remove(vase_number) }
  if @vases.count_by(it => it.batch, number) > 0 { panic("all of its vases were just removed") }
  @batches.remove(number)
}

pub fn State.withdraw(edit self, keeper: Staff, tx: Tx, number: Int, reason: Reason) {
  claim if succeeds { not @is_standing(number) }

  // An overdue day is closed first, which has a review of its own.
  claim if succeeds and not (old @day).is_overdue(tx.now) { @has_reviewed_complete(old self) }

  @begin_record(tx.now)
  var vase = @standing_vase(number)
  if @tally(keeper, @day.date, number).verdict() is :discard {
    fail calls.invalid(
      "Most of today's voters would discard vase {number}, so it will count as finished. If an accident spoiled it, ask them to take back their votes first."
    )
  }

  vase.withdrawal = Withdrawal { day: vase.day_on(@day.date), reason }
  spec earlier = self
  @vases.put(number, vase)

  // This vase's batch is the only one that can have been completed.
  prove earlier.has_standing(vase.batch)
  prove every batch: Int {
    if earlier.has_standing(batch) and batch != vase.batch { @has_standing(batch) }
  }

  crops = @crops_to_review([vase.batch])
  prove every crop: Crop {
    crops.has(crop) == any batch: Int {
      earlier.has_standing(batch) and not @has_standing(batch) and @is_of_crop(batch, crop)
    }
  }

  @certificates = @certificates_once_reviewed(crops)
  prove @has_reviewed_complete(earlier)
}

// ## Certificates

// Returns the code for its link.
pub fn State.issue(edit self, results: Results, edit tx: Tx, variety: Variety, days: Int) -> Text {
  // It's theirs, for the days that they chose, and its counts are those of their recent batches.
  claim if succeeds {
    (old @certificates).row(result) is none
      and @certificates.row(result) is some(issued)
      and issued.grower_id == results.grower_id
      and issued.statement.variety == variety
      and issued.statement.days == days
      and issued.ending is none
      and issued.statement.date == @day.at(tx.now).date
      and time.epoch_day(issued.statement.last_day) == time.epoch_day(issued.statement.date) + 90
      and every crop: Crop {
        if issued.is_for(crop) { issued.counts(@outcomes_of(crop)) }
      }
  }

  // It's refused for just the reasons that NOTES.md gives.
  claim every crop: Crop {
    others_today = @count_issued(results.grower_id, day.today(tx.now)) - Int(succeeds)
    if crop.is_named(results.grower_id, variety.flower, variety.name) {
      succeeds
        == (results.may_certify(old tx.user_id, old tx.role)
          and @names.has(results.grower_id)
          and old @day.date <= day.today(tx.now)
          and others_today < 50
          and certificate.may_state(@outcomes_of(crop), days, day.today(tx.now)))
    }
  }

  // It's no record, so a wrong clock can't hold the room by it.
  claim @day.date == old @day.date

  // If this closes an overdue day, that day's verdicts stand.
  claim if succeeds { all_votes_are_counted(old self, self) }

  if not results.may_certify(tx.user_id, tx.role) {
    fail calls.forbidden("Only the grower can issue a certificate.")
  }

  @check_clock(tx.now)
  @catch_up(tx.now)
  today = day.today(tx.now)
  if @count_issued(results.grower_id, today) >= certificate.daily_limit {
    fail calls.invalid(
      "You've issued {certificate.daily_limit} certificates today, which is the limit for one day. You can issue more tomorrow."
    )
  }

  grower = certificate.Grower {
    name: @grower_name(results),
    email: tx.members.get(results.grower_id)?.name else panic("the caller has an account"),
  }

  request = certificate.Request { grower_id: results.grower_id, grower, variety, days }
  crop = Crop.of(results.grower_id, variety.flower, variety.name)
  vases = @outcomes(crop)
  proof certificate.ignores_order(vases, @outcomes_of(crop))
  issued = certificate.issue(request, vases, today)
  code = tx.new_id()
  @certificates.insert(code, issued)
  code
}

// This isn't a record either. One that has already ended keeps its reason.
pub fn State.revoke(edit self, tx: Tx, code: Text) {
  claim succeeds
    == ((old @certificates).row(code) is some(issued)
      and (issued.grower_id == tx.user_id or tx.role >= Role.keeper.rank()))
  claim if succeeds { @certificates.row(code)?.ending is not none }
  claim @certificates.differs_only_at(old @certificates, code) and @day == old @day

  issued = @certificate_at(code)
  ending = revocation_by(tx.user_id, tx.role, issued)
  if issued.ending is none { @certificates.put(code, Certificate { ..issued, ending }) }
}

// ## Votes and days

pub fn State.cast(edit self, tx: Tx, number: Int, date: Date, vote: Vote?) {
  claim if (old self).vases_fit_day() { succeeds == (old self).may_cast(tx, number, date) }
  claim if succeeds { @has_only_cast(old self, (date, number, tx.user_id), vote) }
  claim (old @day).is_overdue(tx.now) or identical(@certificates, old @certificates)

  @check_judge(tx.user_id, tx.role)
  @check_clock(tx.now)
  @catch_up(tx.now)
  today = @day.at(tx.now)
  check_open(today, date)
  _ = @standing_vase(number)

  // Taking back a vote that was never cast mustn't count as a record.
  if @votes.get((date, number, tx.user_id)) == vote { return }
  @day = today
  match vote {
    some(choice) => @votes.put((date, number, tx.user_id), choice)
    none => @votes.remove((date, number, tx.user_id))
  }
}

fn check_open(today: Day, date: Date) {
  claim succeeds == (date == today.date and not today.is_closed)

  if today.has_closed(date) {
    fail calls.invalid("That day has been closed, so its votes are final.")
  }

  if date != today.date { fail calls.invalid("That day hasn't begun yet.") }
}

// The room never goes back past its latest record, so if the server's clock does, the room waits.
pub fn State.check_clock(self, now: Moment) {
  claim succeeds == (@day.date <= day.today(now))

  today = day.today(now)
  if today < @day.date {
    fail calls.invalid(
      "The room has reached {@day.date}, but the server's clock says {today}, which has been closed. Nothing can be recorded until they agree."
    )
  }
}

fn State.standing_vase(self, number: Int) -> Vase {
  if @vases.get(number) is some(vase) and vase.is_standing() { return vase }
  fail calls.invalid("Vase {number} is no longer in the test.")
}

// If the saved day is an earlier one, that's the one with votes to count, and today has none.
pub fn State.close_today(edit self, _keeper: Staff, now: Moment) {
  @check_clock(now)
  @count_votes()
  @day = Day { date: @day.at(now).date, is_closed: true }
}

// Makes today the saved day, for a change that goes on to record something on it.
fn State.begin_record(edit self, now: Moment) {
  claim if succeeds { @day.date == day.today(now) }

  // Moving on keeps the rule that no vase's record runs ahead of the room.
  claim if succeeds {
    every number: Int {
      if @vases.row(number) is some(vase) {
        (old @vases).row(number) is some(was)
          and if fits_day(was, old @day) { fits_day(vase, @day) }
      }
    }
  }

  @check_clock(now)
  @catch_up(now)
  @day = @day.at(now)
}

// Closes the saved day if the clock has passed it. The midnight job may be late, so a change that
// depends on the date does this first.
pub fn State.catch_up(edit self, now: Moment) {
  if @day.is_overdue(now) { @count_votes() }
}

fn State.count_votes(edit self) {
  claim if (old self).vases_fit_day() and not old @day.is_closed {
    every number: Int {
      if (old @vases).row(number) is some(vase) and vase.is_standing() {
        @vases.row(number) is some(closed) and (old self).is_verdict_on(number, vase, closed)
      }
    }
  }

  claim @has_reviewed_complete(old self)

  if @day.is_closed { return }
  running = @running_batches()
  @vases = @vases_once_closed()
  @day.is_closed = true
  @certificates = @certificates_once_reviewed(@crops_to_review(running))
}

fn State.vases_once_closed(self) -> Vases {
  claim result.has_same_origin(@vases)
  claim every number: Int {
    if @vases.row(number) is some(vase) {
      result.row(number) is some(counted)
        and counted == Vase { ..vase, readings: counted.readings }
        and (vase.is_standing() or counted == vase)
        and (not vase.is_standing() or @once_closed(number, vase) returns _)
        and if @once_closed(number, vase) returns closed { counted == closed }
    } else {
      result.row(number) is none
    }
  }

  claim every number: Int {
    if @vases.row(number) is some(vase)
        and vase.is_standing()
        and fits_day(vase, @day)
        and not @day.is_closed {
      result.row(number) is some(counted)
        and @is_verdict_on(number, vase, counted)
        and fits_day(counted, Day { ..@day, is_closed: true })
    }
  }

  var vases = copy @vases
  standing = @standing()
  for done, (number, vase) in standing {
    invariant every other: Int {
      if @vases.row(other) is some(was) {
        vases.row(other) is some(now)
          and now == Vase { ..was, readings: now.readings }
          and if standing[..done].has((other, was)) {
            (@once_closed(other, was) returns _)
              and if @once_closed(other, was) returns closed { now == closed }
          } else {
            now == was
          }
      } else {
        vases.row(other) is none
      }
    }

    // Each vase so far has the verdict that SPEC.md gives it.
    invariant every (other, was) in standing[..done] {
      if fits_day(was, @day) and not @day.is_closed {
        vases.row(other) is some(counted)
          and @is_verdict_on(other, was, counted)
          and fits_day(counted, Day { ..@day, is_closed: true })
      }
    }

    counted = @once_closed(number, vase)
    prove every (other, _) in standing[..done] { other != number }
    prove if fits_day(vase, @day) and not @day.is_closed {
      @is_verdict_on(number, vase, counted) and fits_day(counted, Day { ..@day, is_closed: true })
    }

    vases.put(number, counted)
  }

  vases
}
