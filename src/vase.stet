// One vase's record, and the life that follows from it.
import time { Date }
import ../share/flowers { Flaw }

pub type Vote = keep | discard(flaw: Flaw?)

// A tie is undecided, and so is a day with no votes.
pub type Verdict = keep | undecided | discard

pub data Tally { keeps: Size = 0, discards: Size = 0 }

pub fn Tally.of(votes: [Vote]) -> Tally {
  claim result.keeps == votes.count(vote => vote is :keep)
  claim result.discards == votes.count(vote => vote is :discard(_))

  keeps = votes.count(vote => vote is :keep)
  Tally { keeps, discards: votes.size - keeps }
}

pub fn Tally.verdict(self) -> Verdict {
  spec voters = @keeps + @discards
  claim (result is :discard) == (2 * @discards > voters)
  claim (result is :keep) == (2 * @keeps > voters)

  if @discards > @keeps { return :discard }
  if @keeps > @discards { :keep } else { :undecided }
}

// How the panel voted on one closed day. The vase was set up on day 0.
pub data Reading { day: Size, tally: Tally, flaws: List<Flaw> = [] }

pub fn Reading.of(day: Size, votes: [Vote]) -> Reading {
  claim result.day == day and result.tally == Tally.of(votes)
  claim every flaw: Flaw {
    result.flaws.count(named => named == flaw) == votes.count(vote => vote == :discard(flaw))
  }

  claim result.flaws.sorted((a, b) => Int(a) < Int(b))

  flaws = votes.filter_map(vote => if vote is :discard(flaw) { flaw } else { none })

  // In the votes' order, the flaws would hint at which judge named each.
  Reading { day, tally: Tally.of(votes), flaws: flaws.sorted_by(flaw => Int(flaw)) }
}

// Votes are saved in the order of their judges' ids, and a reading has no trace of that order.
pub proof fn reading_ignores_order(day: Size, one: [Vote], other: [Vote]) {
  require is_permutation(one, other)
  claim Reading.of(day, one) == Reading.of(day, other)

  (flaws, other_flaws) = (Reading.of(day, one).flaws, Reading.of(day, other).flaws)
  prove is_permutation(flaws, other_flaws)

  // Both lists are sorted, so having the same flaws makes them equal.
  permutation_sorted(flaws, other_flaws, (a, b) => Int(a) < Int(b))
}

pub type Reason = Text
  where not it.is_blank() and it.char_count() <= 200, "Say why, in up to 200 characters."

pub data Withdrawal { day: Size, reason: Reason }

// A day with no votes has no reading.
pub data Vase {
  batch: Int,
  set_up_on: Date,
  readings: List<Reading> = [],
  withdrawal: Withdrawal? = none,
} where is_in_order(readings)

// Each day is later than those before it, and none follows a discard.
fn is_in_order(readings: [Reading]) -> Bool {
  every later in 0..readings.size {
    every earlier in 0..later {
      readings[earlier].day < readings[later].day
        and readings[earlier].tally.verdict() is not :discard
    }
  }
}

// How many days this date is after the one on which the vase was set up.
pub fn Vase.day_on(self, date: Date) -> Size {
  claim if date >= @set_up_on { @set_up_on.plus_days(result) == date } else { result == 0 }
  claim result == max(0, time.epoch_day(date) - time.epoch_day(@set_up_on))

  max(0, date.day_number() - @set_up_on.day_number())
}

// The day on which most of its voters would discard it, if that has come.
pub fn Vase.discarded_on(self) -> Size? {
  claim (result is none) == every reading in @readings { reading.tally.verdict() is not :discard }
  claim every reading in @readings {
    if reading.tally.verdict() is :discard { result == reading.day }
  }

  last = try @readings.last()
  if last.tally.verdict() is :discard { last.day } else { none }
}

pub fn Vase.end_date(self) -> Date? { @set_up_on.plus_days(try @discarded_on()) }

pub fn Vase.is_standing(self) -> Bool {
  spec was_discarded = any reading in @readings { reading.tally.discards > reading.tally.keeps }
  claim result == not (was_discarded or @withdrawal is not none)

  @discarded_on() is none and @withdrawal is none
}

// The days that the vase is credited with so far.
pub fn Vase.life(self) -> Size {
  // It runs through the last day with a keep verdict, and no further.
  claim every reading in @readings {
    if reading.tally.verdict() is :keep { result >= reading.day }
  }

  claim result == 0
    or any reading in @readings { reading.tally.verdict() is :keep and reading.day == result }

  // No vase is credited with the day on which the panel threw it out.
  claim if @discarded_on() is some(last_day) { result < last_day or result == 0 }

  @readings.last_where(reading => reading.tally.verdict() is :keep)?.day else 0
}

// Only a vase that the panel has discarded has a life that counts toward a promise.
pub fn Vase.finished_life(self) -> Size? {
  claim result == if @discarded_on() is none { none } else { some(@life()) }

  _ = try @discarded_on()
  @life()
}

// Returns the vase as it is once the day of this reading is closed. A reading comes too late if the
// vase has left the test, or already has one for that day or a later one.
pub fn Vase.after(self, reading: Reading) -> Vase {
  spec verdict = reading.tally.verdict()
  spec counts = @is_standing() and every earlier in @readings { earlier.day < reading.day }
  claim if not counts { result == self }
  claim if counts { result.is_standing() == (verdict is not :discard) }
  claim if counts {
    result.life() == if verdict is :keep { reading.day } else { @life() }
  }

  // The reading is added as it is, and the earlier ones stay.
  claim if counts and reading.tally != Tally {} {
    result == Vase { ..self, readings: result.readings }
      and result.readings == @readings + [reading]
  }

  is_late = not @is_standing() or @readings.any(earlier => earlier.day >= reading.day)
  if is_late or reading.tally == Tally {} { return self }
  Vase { ..self, readings: @readings + [reading] }
}
