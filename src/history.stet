// A vase's closed days, as its grower and the keeper see them. No judge is named.
import fields
import time { Date }
import ../share/flowers { Flaw }
import ./day { Day }
import ./vase { Tally, Vase, Verdict }

pub type Status = standing | finished | withdrawn

pub data DayMark { key day: Int, keeps: Int, discards: Int, verdict: Verdict }

pub data History {
  number: Int,
  lot: Text,
  set_up_on: Date,
  status: Status,
  life: Int,  // For a standing vase, this is its life so far.
  days: List<DayMark>,
  flaws: List<Flaw>,  // These were named on the day that it ended.
  reason: Text,       // Why it was withdrawn, if it was.
}

pub History is fields.Fields

pub fn History.of(number: Int, vase: Vase, lot: Str, room_day: Day) -> History {
  status = status_of(vase)
  History {
    number,
    lot,
    set_up_on: vase.set_up_on,
    status,
    life: vase.life(),
    days: List.filled_by(closed_days(vase, room_day), day => mark(vase, day)),
    flaws: if status is :finished {
      Set.of(vase.readings.last()?.flaws else []).keys()
    } else {
      []
    },
    reason: vase.withdrawal?.reason else "",
  }
}

fn status_of(vase: Vase) -> Status {
  if vase.discarded_on() is not none { return :finished }
  if vase.withdrawal is none { :standing } else { :withdrawn }
}

// How many of its days have been closed, counting day 0.
fn closed_days(vase: Vase, room_day: Day) -> Int {
  if vase.discarded_on() is some(last_day) { return last_day + 1 }
  if vase.withdrawal is some(withdrawal) {
    was_judged_first = vase.readings.last()?.day == withdrawal.day
    return withdrawal.day + if was_judged_first { 1 } else { 0 }
  }

  vase.day_on(room_day.date) + if room_day.is_closed { 1 } else { 0 }
}

fn mark(vase: Vase, day: Int) -> DayMark {
  tally = vase.readings.first_where(reading => reading.day == day)?.tally else Tally {}
  DayMark { day, keeps: tally.keeps, discards: tally.discards, verdict: tally.verdict() }
}
