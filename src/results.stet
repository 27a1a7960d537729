// What a grower can promise for each of their varieties. A keeper may look at any grower's.
part results_proofs

import fields
import time { Date }
import extra/text_order
import server/backend { Now, User }
import ../share/flowers { Flaw, Flower }
import ./certificate { Offer }
import ./day { Day }
import ./history { History }
import ./promise
import ./recent { Figure, Outcome }
import ./state { Label, Results, State }
import ./vase { Vase }

// `reached` is how many of the finished vases lasted as long as the promise.
pub data Summary {
  key first_batch: Int,  // A variety has no id of its own, so it goes by one of its batches.
  flower: Flower,
  name: Text,
  promise: Int?,
  reached: Int,
  finished: Int,
  standing: Int,
  withdrawn: Int,
  recent: Figure?,
  is_falling: Bool,
}

// A grower is warned once the recent figure is this many days below the promise.
const worrying_fall = 2

pub data Overview { grower: Text, varieties: List<Summary> }

// With no `grower_id`, it gives the caller's own.
export query overview(user: User, db: State, grower_id: Text?) -> Overview {
  spec owner = grower_id else user.id
  claim succeeds == (state.may_see_results(user, owner) and db.saved_name(owner) is not none)

  // Each figure comes from all of this grower's vases of that variety, and from no others.
  claim if succeeds {
    every summary in result.varieties { is_true_summary(db, owner, summary) }
  }

  // Each of their varieties is listed, and only once.
  claim if succeeds {
    every (number, _) in db.batches_of(owner) { count_listings(db, result.varieties, number) == 1 }
  }

  results = state.results_of(user, grower_id else user.id)
  var varieties = summaries_of(db, results)
  spec unsorted = varieties
  text_order.sort_by(edit varieties, variety => variety.name)
  prove every number: Int {
    count_listings(db, varieties, number) == count_listings(db, unsorted, number)
  }

  Overview { grower: db.grower_name(results), varieties }
}

fn summaries_of(db: State, results: Results) -> List<Summary> {
  claim every summary in result { is_true_summary(db, results.grower_id, summary) }
  claim every (number, _) in db.batches_of(results.grower_id) {
    count_listings(db, result, number) == 1
  }

  varieties = varieties_of(db, results)
  summaries = varieties.map(variety => variety.summary())
  prove every i, variety in varieties { is_true_summary(db, results.grower_id, summaries[i]) } by {
    summary_is_true(db, results.grower_id, variety)
  }

  prove every (number, _) in db.batches_of(results.grower_id) {
    count_listings(db, summaries, number) == 1
  } by {
    listed_once(db, varieties, summaries, number)
  }

  summaries
}

// `count` is how many finished vases lived at least this many days.
pub data Reach { key days: Int, count: Int }

// `count` is how many finished vases had this flaw named on the day that they ended.
pub data FlawCount { key flaw: Flaw, count: Int }

// `life` is the batch's own four-in-five life, once it's complete.
pub data BatchResult {
  number: Int,
  set_up_on: Date,
  lot: Text,
  finished: Int,
  standing: Int,
  withdrawn: Int,
  life: Int?,
  is_recent: Bool,
}

pub BatchResult is fields.Fields

pub data Report {
  grower: Text,
  summary: Summary,
  batches: List<BatchResult>,
  reach: List<Reach>,
  flaws: List<FlawCount>,
  vases: List<History>,
  offer: Offer? = none,  // What the caller may certify, if they're its grower.
}

// Everything behind the promise for the variety that this batch is of.
export query report(user: User, db: State, now: Now, batch: Int) -> Report {
  spec owner = db.label_of(batch)?.grower_id
  claim succeeds
    == (owner is some(id) and state.may_see_results(user, id) and db.saved_name(id) is not none)

  // The figure is the one for this batch's grower and variety.
  claim if succeeds {
    owner is some(id) and is_true_summary(db, id, result.summary)
  }

  claim if succeeds { db.are_of_same_variety(result.summary.first_batch, batch) }

  // It lists just those vases, each once and with its own life.
  claim if succeeds and owner is some(id) {
    every key: (Flower, Text) {
      if db.is_of_variety(batch, key) { shows_lives(result.vases, db.vases_of_variety(id, key)) }
    }
  }

  results = db.results_with_batch(user, batch)
  variety = variety_with(varieties_of(db, results), batch)
  proof summary_is_true(db, results.grower_id, variety)
  proof permutation_map(
    numbered(variety.entries),
    db.vases_of_variety(results.grower_id, variety.key),
    life_line,
  )
  prove every key: (Flower, Text) {
    if db.is_of_variety(batch, key) { key == variety.key }
  }

  var shown = variety.report(db.grower_name(results), db.day.counted_at(now))
  if results.may_certify(user.id, user.role) {
    shown.offer = certificate.offer_for(variety.outcomes(), db.day.at(now).date)
  }

  shown
}

fn Variety.report(self, grower: Text, room_day: Day) -> Report {
  claim result.summary == @summary()
  claim result.vases.map(shown_line) == numbered(@entries).map(life_line)

  vases = @entries.map(entry => History.of(entry.number, entry.vase, entry.lot, room_day))
  Report {
    grower,
    summary: @summary(),
    batches: @batch_results(),
    reach: reach_of(@lives()),
    flaws: commonest_flaws(vases),
    vases,
  }
}

// The newest comes first.
fn Variety.batch_results(self) -> List<BatchResult> {
  outcomes = @outcomes()
  lots = Map.of(@entries, entry => (entry.vase.batch, entry.lot))
  recent_batches = Set.of(recent.recent_vases(outcomes).map(vase => vase.batch))
  batches = outcomes.group_by(vase => vase.batch).map((number, vases) => {
    (lives, standing) = (recent.lives_of(vases), vases.count(vase => vase.is_standing))
    BatchResult {
      number,
      set_up_on: vases[0].set_up_on,
      lot: lots.get(number) else panic("each batch has an entry"),
      finished: lives.size,
      standing,
      withdrawn: vases.count(vase => vase.is_withdrawn),
      life: if standing == 0 { promise.days_for(lives) } else { none },
      is_recent: recent_batches.has(number),
    }
  })

  batches.sorted_by(batch => -batch.number)
}

// It runs from day 0 to the first day that none of them reached.
fn reach_of(lives: [Size]) -> List<Reach> {
  longest = lives.max() else return []
  List.filled_by(longest + 2, days => Reach { days, count: promise.count_reaching(lives, days) })
}

fn commonest_flaws(vases: [History]) -> List<FlawCount> {
  counts =
    Flaw.all.map(flaw => FlawCount { flaw, count: vases.count(vase => vase.flaws.has(flaw)) })
  counts.filter(it => it.count > 0).sorted_by(it => -it.count)
}

data Entry { number: Int, vase: Vase, lot: Text }

// One grower's vases of one variety, oldest first. `label` is that of the first batch.
data Variety { key: (Flower, Text), first_batch: Int, label: Label, entries: List<Entry> = [] }

fn varieties_of(db: State, results: Results) -> List<Variety> {
  claim every variety in result { is_variety_of(db, results.grower_id, variety) }
  claim every (_, batch) in db.batches_of(results.grower_id) {
    any variety in result { batch.label.is_of(variety.key) }
  }

  claim result.all_distinct(variety => variety.key)

  parts = each_batch(db, results)
  spec unmerged = parts
  varieties = merged(parts)
  prove every variety in varieties { is_variety_of(db, results.grower_id, variety) } by {
    batches_hold_all_vases(db, results.grower_id, unmerged, variety.key)
  }

  varieties
}

// Each of the grower's batches, as if it were a variety of its own.
fn each_batch(db: State, results: Results) -> List<Variety> {
  claim are_batches_of(db, results.grower_id, result)

  db.grown_batches(results).map(((number, batch)) => Variety {
    key: batch.label.variety_key(),
    first_batch: number,
    label: batch.label,
    entries: entries_of(db.grown_vases(results, number), batch.label.lot),
  })
}

// This moves each vase, where `map` would copy its readings.
fn entries_of(take vases: List<(Int, Vase)>, lot: Str) -> List<Entry> {
  claim result == (old vases).map(((number, vase)) => Entry { number, vase, lot })

  var entries = List<Entry>()
  for (number, vase) in take vases { entries.push(Entry { number, vase, lot }) }
  entries
}

// Joins the parts that are of the same variety.
fn merged(take parts: List<Variety>) -> List<Variety> {
  claim every variety in result { variety.entries == entries_with(old parts, variety.key) }
  claim every variety in result {
    any part in old parts {
      part.key == variety.key
        and part.first_batch == variety.first_batch
        and part.label == variety.label
    }
  }

  claim every part in old parts {
    any variety in result { part.key == variety.key }
  }

  claim result.all_distinct(variety => variety.key)

  var varieties = Map<(Flower, Text), Variety>()
  for done, part in take parts {
    invariant every key, variety in varieties {
      variety.key == key and variety.entries == entries_with((old parts)[..done], key)
    }

    invariant every _, variety in varieties {
      any first in old parts {
        first.key == variety.key
          and first.first_batch == variety.first_batch
          and first.label == variety.label
      }
    }

    invariant every earlier in (old parts)[..done] { varieties.has(earlier.key) }

    first = Variety { key: part.key, first_batch: part.first_batch, label: part.label }
    varieties.get_or_insert(part.key, first).entries.append(take part.entries)
  }

  varieties.values()
}

fn variety_with(take varieties: List<Variety>, batch: Int) -> Variety {
  claim (old varieties).has(result) and any entry in result.entries { entry.vase.batch == batch }

  at = varieties.find_where(it => it.entries.any(entry => entry.vase.batch == batch))
    else panic("a batch has vases, and is among its grower's")
  varieties.swap_remove(at)
}

fn Variety.lives(self) -> List<Size> {
  claim every days: Int {
    result.count(life => life >= days) == count_finished(numbered(@entries), days)
  }

  @entries.filter_map(entry => entry.vase.finished_life())
}

fn Variety.outcomes(self) -> List<Outcome> {
  claim result == recent.outcomes_of(numbered(@entries))

  @entries.map(entry => Outcome.of(entry.vase))
}

fn Variety.summary(self) -> Summary {
  claim result.first_batch == @first_batch
    and result.flower == @label.flower
    and result.name == @label.variety
  claim sums_up(result, numbered(@entries))

  lives = @lives()
  days = promise.days_for(lives)
  figure = recent.figure_for(@outcomes())
  Summary {
    first_batch: @first_batch,
    flower: @label.flower,
    name: @label.variety,
    promise: days,
    reached: promise.count_reaching(lives, days else 0),
    finished: lives.size,
    standing: @entries.count(entry => entry.vase.is_standing()),
    withdrawn: @entries.count(entry => entry.vase.withdrawal is not none),
    recent: figure,
    is_falling: (days, figure) is (some(promised), some(lately))
      and promised - lately.days >= worrying_fall,
  }
}
