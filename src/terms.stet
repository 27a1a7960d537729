// The terms of SPEC.md and NOTES.md, in which the claims are written. These read the tables row by
// row, and not by the code's indexes and walks. None of them runs, so no route can read a table
// through one.
part of state

// ## Votes

pub spec fn State.is_on_panel(self, id: Str, rank: Int) -> Bool {
  rank == Role.judge.rank() and not @insiders.has(id)
}

pub spec fn State.is_standing(self, number: Int) -> Bool {
  @vases.row(number) is some(vase) and vase.is_standing()
}

pub spec fn State.saved_vote(self, date: Date, number: Int, judge_id: Text) -> Vote? {
  @votes.row((date, number, judge_id))
}

// A valid vote is a judge's, for today while that's open, on a vase that's still in the test.
pub spec fn State.may_cast(self, tx: Tx, number: Int, date: Date) -> Bool {
  // If the midnight job is late, yesterday's votes may have ended a vase that's saved as standing.
  is_overdue = @day.date < day.today(tx.now) and not @day.is_closed
  @is_on_panel(tx.user_id, tx.role)
    and date == day.today(tx.now)
    and @day.at(tx.now) == Day { date, is_closed: false }
    and @is_standing(number)
    and not (is_overdue and @is_voted_out(number))
}

// Whether this vote is saved as it was cast, and every other is as it was before.
pub spec fn State.has_only_cast(self, before: State, key: (Date, Int, Text), vote: Vote?) -> Bool {
  every other: (Date, Int, Text) {
    @votes.row(other) == if other == key { vote } else { before.votes.row(other) }
  }
}

// ## Verdicts

// The saved rows that are about this vase on this date, one for each judge who voted.
spec fn State.ballots(self, date: Date, number: Int) -> [((Date, Int, Text), Vote)] {
  @votes.entries().filter(((key, _)) => key.0 == date and key.1 == number)
}

// Whether most of those who have voted on this vase on the saved day would discard it.
spec fn State.is_voted_out(self, number: Int) -> Bool {
  ballots = @ballots(@day.date, number)
  2 * ballots.count(((_, vote)) => vote is :discard(_)) > ballots.size
}

spec fn State.is_voted_in(self, number: Int) -> Bool {
  ballots = @ballots(@day.date, number)
  2 * ballots.count(((_, vote)) => vote is :keep) > ballots.size
}

// What SPEC.md says that closing the saved day does to a standing vase.
spec fn State.is_verdict_on(self, number: Int, was: Vase, closed: Vase) -> Bool {
  opaque
  closed.is_standing() == not @is_voted_out(number)
    and closed.life() == if @is_voted_in(number) { was.day_on(@day.date) } else { was.life() }
}

// Whether each vase that was standing has the record that closing that day gives it.
spec fn State.has_counted(self, before: State) -> Bool {
  every number: Int {
    if before.vases.row(number) is some(was) and was.is_standing() {
      (before.once_closed(number, was) returns _)
        and if before.once_closed(number, was) returns closed { @vases.row(number) == closed }
    }
  }
}

// ## A grower's results

pub spec fn may_see_results(user: User, grower_id: Str) -> Bool {
  user.role >= Role.keeper.rank() or (user.role != Role.judge.rank() and user.id == grower_id)
}

pub spec fn State.saved_name(self, id: Text) -> Text? { @names.row(id) }

pub spec fn State.batches_of(self, grower_id: Str) -> [(Int, Batch)] {
  claim result.all_distinct(((number, _)) => number)
  claim every (number, batch) in result {
    @label_of(number) == batch.label and batch.label.grower_id == grower_id
  }

  claim every number: Int {
    if @label_of(number)?.grower_id == grower_id {
      any pair in result { pair.0 == number }
    }
  }

  @batches.entries().filter(((_, batch)) => batch.label.grower_id == grower_id)
}

pub spec fn State.all_vases(self) -> [(Int, Vase)] { @vases.entries() }

pub spec fn State.vases_of_batch(self, number: Int) -> [(Int, Vase)] {
  @all_vases().filter(((_, vase)) => vase.batch == number)
}

pub spec fn State.label_of(self, batch: Int) -> Label? { @batches.row(batch)?.label }

pub spec fn Label.is_of(self, crop: Crop) -> Bool { crop.is_named(@grower_id, @flower, @variety) }

pub spec fn State.is_of_crop(self, batch: Int, crop: Crop) -> Bool {
  @label_of(batch) is some(label) and label.is_of(crop)
}

pub spec fn State.are_of_same_crop(self, batch: Int, other: Int) -> Bool {
  any crop: Crop { @is_of_crop(batch, crop) and @is_of_crop(other, crop) }
}

// Every vase whose batch is labeled as of this crop, in order of number.
pub spec fn State.vases_of_crop(self, crop: Crop) -> [(Int, Vase)] {
  @all_vases().filter(((_, vase)) => @is_of_crop(vase.batch, crop))
}

// ## Batches

// Whether this batch's label is all that differs between the batches, and no vase or vote does.
pub spec fn State.has_only_relabeled(self, before: State, batch: Int) -> Bool {
  identical(@vases, before.vases)
    and identical(@votes, before.votes)
    and @day == before.day
    and @batches.row(batch)?.set_up_on == before.batches.row(batch)?.set_up_on
    and every other: Int {
      other == batch or @batches.row(other) == before.batches.row(other)
    }
}

// Whether this batch is running.
spec fn State.has_standing(self, batch: Int) -> Bool {
  any number: Int {
    @vases.row(number) is some(vase) and vase.batch == batch and vase.is_standing()
  }
}

// ## Certificates

pub spec fn State.saved_certificate(self, code: Text) -> Certificate? { @certificates.row(code) }

spec fn State.certificates_dated(self, grower_id: Str, date: Date) -> SpecMap<Text, Certificate> {
  @certificates.contents()
    .filter((_, it) => it.grower_id == grower_id and it.statement.date == date)
}

pub spec fn State.has_valid_certificate(self, code: Text, now: Moment) -> Bool {
  @certificates.row(code) is some(issued) and issued.is_valid_on(@day.at(now).date)
}

// Whether this certificate is for the same grower and variety.
pub spec fn Label.matches(self, issued: Certificate) -> Bool {
  any crop: Crop { @is_of(crop) and issued.is_for(crop) }
}

pub spec fn State.outcomes_of(self, crop: Crop) -> [recent.Outcome] {
  recent.outcomes_of(@vases_of_crop(crop))
}

// Whether this crop has a recent figure, of at least these days.
spec fn State.recently_reached(self, crop: Crop, days: Int) -> Bool {
  opaque
  recent.four_in_five_reach(recent.recent_among(@outcomes_of(crop)), days)
}

// None of its batches has been moved from this crop, and the recent figure isn't below its days.
spec fn State.upholds(self, issued: Certificate, crop: Crop) -> Bool {
  @recently_reached(crop, issued.statement.days)
    and every batch in issued.batches { @is_of_crop(batch, crop) }
}

// Whether this certificate is for this crop, and has outlasted its grounds.
pub spec fn State.is_due_to_end(self, code: Text, crop: Crop) -> Bool {
  @certificates.row(code) is some(issued)
    and issued.ending is none
    and issued.is_for(crop)
    and not @upholds(issued, crop)
}

// Whether this row is the saved certificate, ended for the loss of its grounds.
spec fn State.is_ending_of(self, code: Text, row: Certificate?) -> Bool {
  (some(issued), some(ended)) = (@certificates.row(code), row) else return false
  ended == Certificate { ..issued, ending: ended.ending }
    and ended.ending is some(:moved(_) | :figure_fell(_))
}

// Whether the certificates that have changed are just those that the completing of a batch of their
// crop has left without grounds, and they've ended.
spec fn State.has_reviewed_complete(self, before: State) -> Bool {
  unreviewed = State { ..self, certificates: before.certificates }
  every code: Text {
    is_due = any batch: Int {
      before.has_standing(batch) and not @has_standing(batch) and any crop: Crop {
        @is_of_crop(batch, crop) and unreviewed.is_due_to_end(code, crop)
      }
    }

    if is_due {
      before.is_ending_of(code, @certificates.row(code))
    } else {
      @certificates.row(code) == before.certificates.row(code)
    }
  }
}

// The same for the crops that this batch has left and joined.
pub spec fn State.has_reviewed_move(self, before: State, batch: Int) -> Bool {
  (some(was), some(now)) = (before.label_of(batch), @label_of(batch)) else return false
  unreviewed = State { ..self, certificates: before.certificates }
  every code: Text {
    is_due = any crop: Crop {
      (was.is_of(crop) or now.is_of(crop)) and unreviewed.is_due_to_end(code, crop)
    }

    if is_due {
      before.is_ending_of(code, @certificates.row(code))
    } else {
      @certificates.row(code) == before.certificates.row(code)
    }
  }
}

// ## Later tests

// Whether this batch is complete, is of the certificate's grower and variety, and has a higher
// number than every batch that it rests on.
spec fn State.is_later_test(self, issued: Certificate, batch: Int) -> Bool {
  @label_of(batch) is some(label)
    and label.matches(issued)
    and not @has_standing(batch)
    and every own in issued.batches { batch > own }
}

pub spec fn State.later_vases(self, issued: Certificate) -> [(Int, Vase)] {
  @all_vases().filter(((_, vase)) => @is_later_test(issued, vase.batch))
}
