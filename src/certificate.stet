// A certificate for a buyer: what it may state, and when it's valid.
import calls
import time { Date }
import ../share/flowers { Flower }
import ./promise
import ./recent { Outcome }

const days_valid = 90

// No certificate rests on a batch that was set up more days ago than this.
const oldest_batch_age = 180

pub data Grower { name: Text, email: Text }

// `name` is spelled as it is on the grower's report.
pub data Variety { flower: Flower, name: Text }

// Anyone who has the link is sent all of this, so nothing in it may point to a vase or a batch.
pub data Statement {
  grower: Grower,
  variety: Variety,
  days: Int,
  reached: Int,
  finished: Int,
  withdrawn: Int,
  date: Date,
  last_day: Date,
}

pub type Ending = revoked_by_grower | revoked_by_keeper | figure_fell(to: Int) | moved(batch: Int)

// `batches` are those that it rests on, which were the recent ones when it was issued.
pub data Certificate {
  grower_id: Text,
  statement: Statement,
  batches: List<Int>,
  ending: Ending? = none,
}

// Running out isn't an ending, since a clock that was wrong may be put right.
pub fn Certificate.is_valid_on(self, today: Date) -> Bool {
  @ending is none and @statement.date <= today <= @statement.last_day
}

pub type Offer = up_to(days: Int) | refused(why: Text)

// What a grower may certify today, given all their vases of a variety.
pub fn offer_for(vases: [Outcome], today: Date) -> Offer {
  figure = recent.figure_for(vases)
    else return :refused("There's no recent figure to base a certificate on.")

  if recent.recent_vases(vases).any(vase => is_too_old(vase, today)) {
    return :refused(
      "One of the recent batches was set up more than {oldest_batch_age} days ago. A certificate needs newer ones."
    )
  }

  promised = promise.days_for(recent.lives_of(vases)) else panic("the recent vases have finished")
  longest = min(promised, figure.days)
  if longest >= 1 { return :up_to(longest) }
  :refused("A certificate needs both the promise and the recent figure to be at least 1 day.")
}

fn is_too_old(vase: Outcome, today: Date) -> Bool {
  today.day_number() - vase.set_up_on.day_number() > oldest_batch_age
}

// What a grower asks to have certified.
pub data Request { grower_id: Text, grower: Grower, variety: Variety, days: Int }

pub fn issue(request: Request, vases: [Outcome], today: Date) -> Certificate {
  check_days(request.days, offer_for(vases, today))
  behind = recent.recent_vases(vases)
  lives = recent.lives_of(behind)
  Certificate {
    grower_id: request.grower_id,
    batches: Set.of(behind.map(vase => vase.batch)).keys(),
    statement: Statement {
      grower: request.grower,
      variety: request.variety,
      days: request.days,
      reached: promise.count_reaching(lives, request.days),
      finished: lives.size,
      withdrawn: behind.count(vase => vase.is_withdrawn),
      date: today,
      last_day: today.plus_days(days_valid) else panic("the calendar has ended"),
    },
  }
}

fn check_days(days: Int, offer: Offer) {
  match offer {
    :refused(why) => fail calls.invalid(why)
    :up_to(longest) => if not (1 <= days <= longest) {
      fail calls.invalid(
        "The days have to be from 1 to {longest}, which is the lower of the promise and the recent figure.",
        field: "days",
      )
    }
  }
}
