// Every change to the tables is made here. Each refuses in words that the person will understand,
// and rules.stet stands behind it.
part of state

// ## People

pub fn State.set_name(edit self, id: Str, name: UserName) { @names.put(id, name) }

pub fn State.add_insider(edit self, id: Str) { @insiders.put(id, ()) }

// This has to be called whenever someone is given a role.
pub fn State.admit_as(edit self, id: Str, role: Role) {
  if role is :judge and @insiders.has(id) {
    fail calls.invalid("They can't be a judge, since they know who grew some of the room's vases.")
  }

  if role.keeps_room() { @add_insider(id) }
}

pub fn State.forget(edit self, id: Str) {
  if @batches.count_by(it => it.grower, id) > 0 {
    fail calls.invalid("They have batches in the room, so their invitation has to stay.")
  }

  @names.remove(id)
}

// ## Batches

// Returns the new batch's number.
pub fn State.set_up(edit self, _keeper: Staff, tx: Tx, label: Label, count: VaseCount) -> Int {
  @catch_up(tx.now)
  set_up_on = @day.date
  @add_insider(label.grower_id)
  @last_batch += 1
  @batches.insert(@last_batch, Batch { label, set_up_on })
  for _ in 0..count {
    @last_vase += 1
    @vases.insert(@last_vase, Vase { batch: @last_batch, set_up_on })
  }

  @last_batch
}

pub fn State.relabel(edit self, keeper: Staff, number: Int, label: Label) {
  batch = Batch { ..@batch(keeper, number), label }
  @add_insider(label.grower_id)
  @batches.put(number, batch)
}

pub fn State.delete_batch(edit self, keeper: Staff, number: Int) {
  if not @may_delete(keeper, number) {
    fail calls.invalid(
      "The test of this batch has begun, so it can't be deleted. You can withdraw its vases."
    )
  }

  for vase_number in @vase_numbers(keeper, number) { @vases.remove(vase_number) }
  @batches.remove(number)
}

pub fn State.withdraw(edit self, _keeper: Staff, tx: Tx, number: Int, reason: Reason) {
  @catch_up(tx.now)
  var vase = @standing_vase(number)
  vase.withdrawal = Withdrawal { day: vase.day_on(@day.date), reason }
  @vases.put(number, vase)
}

// ## Votes and days

pub fn State.cast(edit self, tx: Tx, number: Int, date: Date, vote: Vote?) {
  @check_judge(tx.user_id, tx.role)
  @catch_up(tx.now)
  @check_open(date)
  _ = @standing_vase(number)
  match vote {
    some(choice) => @votes.put((date, number, tx.user_id), choice)
    none => @votes.remove((date, number, tx.user_id))
  }
}

fn State.check_open(self, date: Date) {
  claim succeeds == (date == @day.date and not @day.is_closed)

  if @day.has_closed(date) {
    fail calls.invalid("That day has been closed, so its votes are final.")
  }

  if date != @day.date { fail calls.invalid("That day hasn't begun yet.") }
}

fn State.standing_vase(self, number: Int) -> Vase {
  if @vases.get(number) is some(vase) and vase.is_standing() { return vase }
  fail calls.invalid("Vase {number} is no longer in the test.")
}

pub fn State.close_day(edit self, _keeper: Staff) { @count_votes() }

// Moves the room on to today, and closes the day that it was in if nobody has. The midnight job may
// be late, so every change that depends on the date begins with this.
pub fn State.catch_up(edit self, now: Moment) {
  current = @day.at(now)
  if current == @day { return }
  @count_votes()
  @day = current
}

fn State.count_votes(edit self) {
  if @day.is_closed { return }
  for (number, vase) in @standing() { @vases.put(number, @once_closed(number, vase)) }
  @day.is_closed = true
}
