// A certificate for a buyer: what it may state, when it's valid, and how later tests have gone.
import calls
import time { Date }
import ../share/flowers { Flower }
import ./crop { Crop }
import ./promise
import ./recent { Outcome }

const days_valid = 90

// A grower may issue this many with the same date, since one closing may have to end them all.
pub const daily_limit = 50

// No certificate rests on a batch that was set up more days ago than this.
const oldest_batch_age = 180

pub data Grower { name: Text, email: Text }

// `name` is spelled as it is on the grower's report.
pub data Variety { flower: Flower, name: Text }

// Anyone who has the link is sent all of this, so nothing in it may point to a vase or a batch.
pub data Statement {
  grower: Grower,
  variety: Variety,
  days: Int,
  reached: Int,
  finished: Int,
  withdrawn: Int,
  date: Date,
  last_day: Date,
}

pub type Ending = revoked_by_grower | revoked_by_keeper | figure_fell(to: Int) | moved(batch: Int)

// `batches` are those that it rests on, which were the recent ones when it was issued.
pub data Certificate {
  grower_id: Text,
  statement: Statement,
  batches: List<Int>,
  ending: Ending? = none,
}

pub fn Certificate.crop(self) -> Crop {
  claim every crop: Crop { @is_for(crop) == (crop == result) }

  Crop.of(@grower_id, @statement.variety.flower, @statement.variety.name)
}

// Running out isn't an ending, since a clock that was wrong may be put right.
pub fn Certificate.is_valid_on(self, today: Date) -> Bool { @ending is none and @is_in_date(today) }

pub fn Certificate.is_in_date(self, today: Date) -> Bool {
  @statement.date <= today <= @statement.last_day
}

pub fn Certificate.comes_before(self, batch: Int) -> Bool { @batches.all(own => own < batch) }

// Anyone who has a valid certificate's link is sent this too. `reached` is how many of the later
// tests' finished vases lasted as long as its days.
pub data LaterResults { reached: Int, finished: Int, withdrawn: Int }

pub fn LaterResults.of(vases: [Outcome], days: Int) -> LaterResults {
  claim result.counts(vases, days)

  lives = recent.lives_of(vases)
  LaterResults {
    reached: promise.count_reaching(lives, days),
    finished: lives.size,
    withdrawn: vases.count(vase => vase.is_withdrawn),
  }
}

pub type Offer = up_to(days: Int) | refused(why: Text)

// What a grower may certify today, given all their vases of a variety.
pub fn offer_for(vases: [Outcome], today: Date) -> Offer {
  claim every days: Int {
    may_state(vases, days, today) == (result is :up_to(longest) and 1 <= days <= longest)
  }

  figure = recent.figure_for(vases)
    else return :refused("There's no recent figure to base a certificate on.")

  if recent.recent_vases(vases).any(vase => is_too_old(vase, today)) {
    return :refused(
      "One of the recent batches was set up more than {oldest_batch_age} days ago. A certificate needs newer ones."
    )
  }

  promised = promise.days_for(recent.lives_of(vases)) else panic("the recent vases have finished")
  longest = min(promised, figure.days)
  if longest >= 1 { return :up_to(longest) }
  :refused("A certificate needs both the promise and the recent figure to be at least 1 day.")
}

fn is_too_old(vase: Outcome, today: Date) -> Bool {
  claim result == (days_between(vase.set_up_on, today) > 180)

  today.day_number() - vase.set_up_on.day_number() > oldest_batch_age
}

// What a grower asks to have certified.
pub data Request { grower_id: Text, grower: Grower, variety: Variety, days: Int }

pub fn issue(request: Request, vases: [Outcome], today: Date) -> Certificate {
  claim succeeds == may_state(vases, request.days, today)
  claim if succeeds { result.answers(request, today) and result.counts(vases) }

  // A buyer is let down by at most one bouquet in five, out of a fair number.
  claim if succeeds {
    result.statement.finished >= 10
      and 5 * (result.statement.finished - result.statement.reached) <= result.statement.finished
  }

  check_days(request.days, offer_for(vases, today))
  behind = recent.recent_vases(vases)
  lives = recent.lives_of(behind)
  Certificate {
    grower_id: request.grower_id,
    batches: Set.of(behind.map(vase => vase.batch)).keys(),
    statement: Statement {
      grower: request.grower,
      variety: request.variety,
      days: request.days,
      reached: promise.count_reaching(lives, request.days),
      finished: lives.size,
      withdrawn: behind.count(vase => vase.is_withdrawn),
      date: today,
      last_day: today.plus_days(days_valid) else panic("the calendar has ended"),
    },
  }
}

fn check_days(days: Int, offer: Offer) {
  match offer {
    :refused(why) => fail calls.invalid(why)
    :up_to(longest) => if not (1 <= days <= longest) {
      fail calls.invalid(
        "The days have to be from 1 to {longest}, which is the lower of the promise and the recent figure.",
        field: "days",
      )
    }
  }
}

// ## What the claims mean

pub spec fn Certificate.is_for(self, crop: Crop) -> Bool {
  crop.is_named(@grower_id, @statement.variety.flower, @statement.variety.name)
}

spec fn days_between(first: Date, last: Date) -> Int {
  time.epoch_day(last) - time.epoch_day(first)
}

// Four in five reach these days just when they're no more than the promise and the recent figure.
pub spec fn may_state(vases: [Outcome], days: Int, today: Date) -> Bool {
  behind = recent.recent_among(vases)
  days >= 1
    and recent.four_in_five_reach(vases, days)
    and recent.four_in_five_reach(behind, days)
    and every vase in behind { days_between(vase.set_up_on, today) <= 180 }
}

pub spec fn Certificate.answers(self, request: Request, today: Date) -> Bool {
  @grower_id == request.grower_id
    and @ending is none
    and @statement.grower == request.grower
    and @statement.variety == request.variety
    and @statement.days == request.days
    and @statement.date == today
    and days_between(today, @statement.last_day) == 90
}

// Whether it rests on just the recent batches among these vases, and its counts are theirs.
pub spec fn Certificate.counts(self, vases: [Outcome]) -> Bool {
  behind = recent.recent_among(vases)
  @statement.finished == recent.reaching(behind, 0)
    and @statement.reached == recent.reaching(behind, @statement.days)
    and @statement.withdrawn == behind.count(vase => vase.is_withdrawn)
    and every batch: Int {
      @batches.has(batch) == any vase in behind { vase.batch == batch }
    }
}

pub spec fn LaterResults.counts(self, vases: [Outcome], days: Int) -> Bool {
  @finished == recent.reaching(vases, 0)
    and @reached == recent.reaching(vases, days)
    and @withdrawn == vases.count(vase => vase.is_withdrawn)
}

// The order in which the vases are gathered makes no difference.
pub proof fn ignores_order(one: [Outcome], other: [Outcome]) {
  require is_permutation(one, other)
  claim every days: Int {
    every today: Date { may_state(one, days, today) == may_state(other, days, today) }
  }

  claim every issued: Certificate { issued.counts(one) == issued.counts(other) }

  recent.ignores_order(one, other)
}
