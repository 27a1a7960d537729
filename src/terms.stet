// The brief's terms, in which the claims are written. These read the tables row by row, and not by
// the code's indexes and walks. None of them runs, so no route can read a table through one.
part of state

// ## Votes

pub spec fn State.is_on_panel(self, id: Str, rank: Int) -> Bool {
  rank == Role.judge.rank() and not @insiders.has(id)
}

pub spec fn State.is_standing(self, number: Int) -> Bool {
  @vases.row(number) is some(vase) and vase.is_standing()
}

pub spec fn State.saved_vote(self, date: Date, number: Int, judge_id: Text) -> Vote? {
  @votes.row((date, number, judge_id))
}

// A valid vote is a judge's, for today while that's open, on a vase that's still in the test.
pub spec fn State.may_cast(self, tx: Tx, number: Int, date: Date) -> Bool {
  // If the midnight job is late, yesterday's votes may have ended a vase that's saved as standing.
  is_overdue = @day.date < day.today(tx.now) and not @day.is_closed
  @is_on_panel(tx.user_id, tx.role)
    and date == day.today(tx.now)
    and @day.at(tx.now) == Day { date, is_closed: false }
    and @is_standing(number)
    and not (is_overdue and @is_voted_out(number))
}

// Whether this vote is saved as it was cast, and every other is as it was before.
pub spec fn State.has_only_cast(self, before: State, key: (Date, Int, Text), vote: Vote?) -> Bool {
  every other: (Date, Int, Text) {
    @votes.row(other) == if other == key { vote } else { before.votes.row(other) }
  }
}

// ## Verdicts

// The saved rows that are about this vase on this date, one for each judge who voted.
spec fn State.ballots(self, date: Date, number: Int) -> [((Date, Int, Text), Vote)] {
  @votes.entries().filter(((key, _)) => key.0 == date and key.1 == number)
}

// Whether most of those who have voted on this vase on the saved day would discard it.
spec fn State.is_voted_out(self, number: Int) -> Bool {
  ballots = @ballots(@day.date, number)
  2 * ballots.count(((_, vote)) => vote is :discard(_)) > ballots.size
}

spec fn State.is_voted_in(self, number: Int) -> Bool {
  ballots = @ballots(@day.date, number)
  2 * ballots.count(((_, vote)) => vote is :keep) > ballots.size
}

// What the brief says that closing the saved day does to a standing vase.
spec fn State.is_verdict_on(self, number: Int, was: Vase, closed: Vase) -> Bool {
  opaque
  closed.is_standing() == not @is_voted_out(number)
    and closed.life() == if @is_voted_in(number) { was.day_on(@day.date) } else { was.life() }
}

// Whether each vase that was standing has the record that closing that day gives it.
spec fn State.has_counted(self, before: State) -> Bool {
  every number: Int {
    if before.vases.row(number) is some(was) and was.is_standing() {
      (before.once_closed(number, was) returns _)
        and if before.once_closed(number, was) returns closed { @vases.row(number) == closed }
    }
  }
}

// ## A grower's results

pub spec fn may_see_results(user: User, grower_id: Str) -> Bool {
  user.role >= Role.keeper.rank() or (user.role != Role.judge.rank() and user.id == grower_id)
}

pub spec fn State.saved_name(self, id: Text) -> Text? { @names.row(id) }

pub spec fn State.batches_of(self, grower_id: Str) -> [(Int, Batch)] {
  claim result.all_distinct(((number, _)) => number)
  claim every (number, batch) in result {
    @label_of(number) == batch.label and batch.label.grower_id == grower_id
  }

  claim every number: Int {
    if @label_of(number)?.grower_id == grower_id {
      any pair in result { pair.0 == number }
    }
  }

  @batches.entries().filter(((_, batch)) => batch.label.grower_id == grower_id)
}

pub spec fn State.all_vases(self) -> [(Int, Vase)] { @vases.entries() }

pub spec fn State.vases_of_batch(self, number: Int) -> [(Int, Vase)] {
  @all_vases().filter(((_, vase)) => vase.batch == number)
}

pub spec fn State.label_of(self, batch: Int) -> Label? { @batches.row(batch)?.label }

// A variety is a flower and a name, however that was typed. state.tests says which names match.
pub spec fn Label.is_of(self, key: (Flower, Text)) -> Bool {
  opaque
  (plain_name(@variety) returns _) and key == (@flower, plain_name(@variety))
}

// Every vase whose batch is labeled as this grower's and as of this variety, in order of number.
pub spec fn State.vases_of_variety(self, grower_id: Str, key: (Flower, Text)) -> [(Int, Vase)] {
  @all_vases().filter(((_, vase)) => {
    @label_of(vase.batch) is some(label) and label.grower_id == grower_id and label.is_of(key)
  })
}

pub spec fn State.is_of_variety(self, batch: Int, key: (Flower, Text)) -> Bool {
  @label_of(batch) is some(label) and label.is_of(key)
}

pub spec fn State.are_of_same_variety(self, batch: Int, other: Int) -> Bool {
  any key: (Flower, Text) { @is_of_variety(batch, key) and @is_of_variety(other, key) }
}

// ## Batches

// Whether this batch's label is all that differs between the batches, and no vase or vote does.
pub spec fn State.has_only_relabeled(self, before: State, batch: Int) -> Bool {
  identical(@vases, before.vases)
    and identical(@votes, before.votes)
    and @day == before.day
    and @batches.row(batch)?.set_up_on == before.batches.row(batch)?.set_up_on
    and every other: Int {
      other == batch or @batches.row(other) == before.batches.row(other)
    }
}

// Whether this batch is running.
spec fn State.has_standing(self, batch: Int) -> Bool {
  any number: Int {
    @vases.row(number) is some(vase) and vase.batch == batch and vase.is_standing()
  }
}

// ## Certificates

pub spec fn State.saved_certificate(self, code: Text) -> Certificate? { @certificates.row(code) }

spec fn State.certificates_dated(self, grower_id: Str, date: Date) -> SpecMap<Text, Certificate> {
  @certificates.contents()
    .filter((_, it) => it.grower_id == grower_id and it.statement.date == date)
}

pub spec fn State.is_valid_at(self, code: Text, now: Moment) -> Bool {
  @certificates.row(code) is some(issued) and issued.is_valid_on(@day.at(now).date)
}

pub spec fn is_key_of(variety: Variety, key: (Flower, Text)) -> Bool {
  opaque
  (plain_name(variety.name) returns _) and key == (variety.flower, plain_name(variety.name))
}

// Whether this certificate is for the same grower and variety.
pub spec fn Label.matches(self, issued: Certificate) -> Bool {
  @grower_id == issued.grower_id
    and any key: (Flower, Text) { @is_of(key) and is_key_of(issued.statement.variety, key) }
}

pub spec fn State.outcomes_of(self, grower_id: Str, key: (Flower, Text)) -> [recent.Outcome] {
  recent.outcomes_of(@vases_of_variety(grower_id, key))
}

// Whether this grower has a recent figure for this variety, of at least these days.
spec fn State.recently_reached(self, grower_id: Str, key: (Flower, Text), days: Int) -> Bool {
  opaque
  recent.four_in_five_reach(recent.recent_among(@outcomes_of(grower_id, key)), days)
}

spec fn State.has_batches_of(self, issued: Certificate) -> Bool {
  every batch in issued.batches { @label_of(batch) is some(label) and label.matches(issued) }
}

// None of its batches has been moved, and the recent figure isn't below its days.
spec fn State.upholds(self, issued: Certificate) -> Bool {
  @has_batches_of(issued) and every key: (Flower, Text) {
    if is_key_of(issued.statement.variety, key) {
      @recently_reached(issued.grower_id, key, issued.statement.days)
    }
  }
}

// Whether this certificate is for the label's grower and variety, and has outlasted its grounds.
pub spec fn State.is_due_to_end(self, code: Text, label: Label) -> Bool {
  @certificates.row(code) is some(issued)
    and issued.ending is none
    and label.matches(issued)
    and not @upholds(issued)
}

// Whether this row is the saved certificate, ended for the loss of its grounds.
spec fn State.is_ending_of(self, code: Text, row: Certificate?) -> Bool {
  (some(issued), some(ended)) = (@certificates.row(code), row) else return false
  ended == Certificate { ..issued, ending: ended.ending }
    and ended.ending is some(:moved(_) | :figure_fell(_))
}

// Whether the certificates that have changed are just those that the completing of a batch of their
// variety has left without grounds, and they've ended.
spec fn State.has_reviewed_complete(self, before: State) -> Bool {
  unreviewed = State { ..self, certificates: before.certificates }
  every code: Text {
    is_due = any batch: Int {
      before.has_standing(batch)
        and not @has_standing(batch)
        and @label_of(batch) is some(label)
        and unreviewed.is_due_to_end(code, label)
    }

    if is_due {
      before.is_ending_of(code, @certificates.row(code))
    } else {
      @certificates.row(code) == before.certificates.row(code)
    }
  }
}

// The same for the varieties that this batch has left and joined.
pub spec fn State.has_reviewed_move(self, before: State, batch: Int) -> Bool {
  (some(was), some(now)) = (before.label_of(batch), @label_of(batch)) else return false
  unreviewed = State { ..self, certificates: before.certificates }
  every code: Text {
    if unreviewed.is_due_to_end(code, was) or unreviewed.is_due_to_end(code, now) {
      before.is_ending_of(code, @certificates.row(code))
    } else {
      @certificates.row(code) == before.certificates.row(code)
    }
  }
}

// ## Later tests

// Whether this batch is complete, is of the certificate's grower and variety, and has a higher
// number than every batch that it rests on.
spec fn State.is_later_test(self, issued: Certificate, batch: Int) -> Bool {
  @label_of(batch) is some(label)
    and label.matches(issued)
    and not @has_standing(batch)
    and every own in issued.batches { batch > own }
}

pub spec fn State.later_vases(self, issued: Certificate) -> [(Int, Vase)] {
  @all_vases().filter(((_, vase)) => @is_later_test(issued, vase.batch))
}
