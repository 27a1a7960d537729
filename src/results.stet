// What a grower can promise for each of their varieties. A keeper may look at any grower's.
part results_proofs

import fields
import time { Date }
import extra/text_order
import server/backend { Now, User }
import ../share/flowers { Flaw, Flower }
import ./certificate { Offer, Variety }
import ./crop { Crop }
import ./day { Day }
import ./history { History }
import ./promise
import ./recent { Figure, Outcome }
import ./state { Results, State }
import ./vase { Vase }

// `reached` is how many of the finished vases lasted as long as the promise.
pub data Summary {
  key first_batch: Int,  // A variety has no id of its own, so it goes by one of its batches.
  flower: Flower,
  name: Text,
  promise: Int?,
  reached: Int,
  finished: Int,
  standing: Int,
  withdrawn: Int,
  recent: Figure?,
  is_falling: Bool,
}

// A grower is warned once the recent figure is this many days below the promise.
const worrying_fall = 2

pub data Overview { grower: Text, varieties: List<Summary> }

// With no `grower_id`, it gives the caller's own.
export query overview(user: User, db: State, grower_id: Text?) -> Overview {
  spec owner = grower_id else user.id
  claim succeeds == (state.may_see_results(user, owner) and db.saved_name(owner) is not none)

  // Each figure comes from all of this grower's vases of that variety, and from no others.
  claim if succeeds {
    every summary in result.varieties { is_true_summary(db, owner, summary) }
  }

  // Each of their varieties is listed, and only once.
  claim if succeeds {
    every (number, _) in db.batches_of(owner) { count_listings(db, result.varieties, number) == 1 }
  }

  results = state.results_of(user, grower_id else user.id)
  var varieties = summaries_of(db, results)
  spec unsorted = varieties
  text_order.sort_by(edit varieties, variety => variety.name)
  prove every number: Int {
    count_listings(db, varieties, number) == count_listings(db, unsorted, number)
  }

  Overview { grower: db.grower_name(results), varieties }
}

fn summaries_of(db: State, results: Results) -> List<Summary> {
  claim every summary in result { is_true_summary(db, results.grower_id, summary) }
  claim every (number, _) in db.batches_of(results.grower_id) {
    count_listings(db, result, number) == 1
  }

  groups = groups_of(db, results)
  summaries = groups.map(group => group.summary())
  prove every i, group in groups { is_true_summary(db, results.grower_id, summaries[i]) } by {
    summary_is_true(db, results.grower_id, group)
  }

  prove every (number, _) in db.batches_of(results.grower_id) {
    count_listings(db, summaries, number) == 1
  } by {
    listed_once(db, groups, summaries, number)
  }

  summaries
}

// `count` is how many finished vases lived at least this many days.
pub data Reach { key days: Int, count: Int }

// `count` is how many finished vases had this flaw named on the day that they ended.
pub data FlawCount { key flaw: Flaw, count: Int }

// `life` is the batch's own four-in-five life, once it's complete.
pub data BatchResult {
  number: Int,
  set_up_on: Date,
  lot: Text,
  finished: Int,
  standing: Int,
  withdrawn: Int,
  life: Int?,
  is_recent: Bool,
}

pub BatchResult is fields.Fields

pub data Report {
  grower: Text,
  summary: Summary,
  batches: List<BatchResult>,
  reach: List<Reach>,
  flaws: List<FlawCount>,
  vases: List<History>,
  offer: Offer? = none,  // What the caller may certify, if they're its grower.
}

// Everything behind the promise for the variety that this batch is of.
export query report(user: User, db: State, now: Now, batch: Int) -> Report {
  spec owner = db.label_of(batch)?.grower_id
  claim succeeds
    == (owner is some(id) and state.may_see_results(user, id) and db.saved_name(id) is not none)

  // The figure is the one for this batch's grower and variety.
  claim if succeeds {
    owner is some(id) and is_true_summary(db, id, result.summary)
  }

  claim if succeeds { db.are_of_same_crop(result.summary.first_batch, batch) }

  // It lists just those vases, each once and with its own life.
  claim if succeeds {
    every crop: Crop {
      if db.is_of_crop(batch, crop) { shows_lives(result.vases, db.vases_of_crop(crop)) }
    }
  }

  results = db.results_with_batch(user, batch)
  group = group_with(groups_of(db, results), batch)
  proof summary_is_true(db, results.grower_id, group)
  proof permutation_map(numbered(group.entries), db.vases_of_crop(group.crop), life_line)
  prove db.is_of_crop(batch, group.crop)
  prove every crop: Crop {
    if db.is_of_crop(batch, crop) { crop == group.crop }
  }

  var shown = group.report(db.grower_name(results), db.day.counted_at(now))
  if results.may_certify(user.id, user.role) {
    shown.offer = certificate.offer_for(group.outcomes(), db.day.at(now).date)
  }

  shown
}

fn VaseGroup.report(self, grower: Text, room_day: Day) -> Report {
  claim result.summary == @summary()
  claim result.vases.map(shown_line) == numbered(@entries).map(life_line)

  vases = @entries.map(entry => History.of(entry.number, entry.vase, entry.lot, room_day))
  Report {
    grower,
    summary: @summary(),
    batches: @batch_results(),
    reach: reach_of(@lives()),
    flaws: commonest_flaws(vases),
    vases,
  }
}

// The newest comes first.
fn VaseGroup.batch_results(self) -> List<BatchResult> {
  outcomes = @outcomes()
  lots = Map.of(@entries, entry => (entry.vase.batch, entry.lot))
  recent_batches = Set.of(recent.recent_vases(outcomes).map(vase => vase.batch))
  batches = outcomes.group_by(vase => vase.batch).map((number, vases) => {
    (lives, standing) = (recent.lives_of(vases), vases.count(vase => vase.is_standing))
    BatchResult {
      number,
      set_up_on: vases[0].set_up_on,
      lot: lots.get(number) else panic("each batch has an entry"),
      finished: lives.size,
      standing,
      withdrawn: vases.count(vase => vase.is_withdrawn),
      life: if standing == 0 { promise.days_for(lives) } else { none },
      is_recent: recent_batches.has(number),
    }
  })

  batches.sorted_by(batch => -batch.number)
}

// It runs from day 0 to the first day that none of them reached.
fn reach_of(lives: [Size]) -> List<Reach> {
  longest = lives.max() else return []
  List.filled_by(longest + 2, days => Reach { days, count: promise.count_reaching(lives, days) })
}

fn commonest_flaws(vases: [History]) -> List<FlawCount> {
  counts =
    Flaw.all.map(flaw => FlawCount { flaw, count: vases.count(vase => vase.flaws.has(flaw)) })
  counts.filter(it => it.count > 0).sorted_by(it => -it.count)
}

data Entry { number: Int, vase: Vase, lot: Text }

// One crop's vases, oldest first. `variety` is spelled as the first batch's label has it.
data VaseGroup { crop: Crop, first_batch: Int, variety: Variety, entries: List<Entry> = [] }

fn groups_of(db: State, results: Results) -> List<VaseGroup> {
  claim every group in result { is_group_of(db, results.grower_id, group) }
  claim every (_, batch) in db.batches_of(results.grower_id) {
    any group in result { batch.label.is_of(group.crop) }
  }

  claim result.all_distinct(group => group.crop)

  parts = each_batch(db, results)
  spec unmerged = parts
  groups = merged(parts)
  prove every group in groups { is_group_of(db, results.grower_id, group) } by {
    batches_hold_all_vases(db, unmerged, group.crop)
  }

  groups
}

// Each of the grower's batches, as a group of its own.
fn each_batch(db: State, results: Results) -> List<VaseGroup> {
  claim are_batches_of(db, results.grower_id, result)

  db.grown_batches(results).map(((number, batch)) => VaseGroup {
    crop: batch.label.crop(),
    first_batch: number,
    variety: Variety { flower: batch.label.flower, name: batch.label.variety },
    entries: entries_of(db.grown_vases(results, number), batch.label.lot),
  })
}

// This moves each vase, where `map` would copy its readings.
fn entries_of(take vases: List<(Int, Vase)>, lot: Str) -> List<Entry> {
  claim result == (old vases).map(((number, vase)) => Entry { number, vase, lot })

  var entries = List<Entry>()
  for (number, vase) in take vases { entries.push(Entry { number, vase, lot }) }
  entries
}

// Joins the parts that are of the same crop.
fn merged(take parts: List<VaseGroup>) -> List<VaseGroup> {
  claim every group in result { group.entries == entries_with(old parts, group.crop) }
  claim every group in result {
    any part in old parts {
      part.crop == group.crop
        and part.first_batch == group.first_batch
        and part.variety == group.variety
    }
  }

  claim every part in old parts {
    any group in result { part.crop == group.crop }
  }

  claim result.all_distinct(group => group.crop)

  var groups = Map<Crop, VaseGroup>()
  for done, part in take parts {
    invariant every crop, group in groups {
      group.crop == crop and group.entries == entries_with((old parts)[..done], crop)
    }

    invariant every _, group in groups {
      any first in old parts {
        first.crop == group.crop
          and first.first_batch == group.first_batch
          and first.variety == group.variety
      }
    }

    invariant every earlier in (old parts)[..done] { groups.has(earlier.crop) }

    first = VaseGroup { crop: part.crop, first_batch: part.first_batch, variety: part.variety }
    groups.get_or_insert(part.crop, first).entries.append(take part.entries)
  }

  groups.values()
}

fn group_with(take groups: List<VaseGroup>, batch: Int) -> VaseGroup {
  claim (old groups).has(result) and any entry in result.entries { entry.vase.batch == batch }

  at = groups.find_where(it => it.entries.any(entry => entry.vase.batch == batch))
    else panic("a batch has vases, and is among its grower's")
  groups.swap_remove(at)
}

fn VaseGroup.lives(self) -> List<Size> {
  claim every days: Int {
    result.count(life => life >= days) == count_finished(numbered(@entries), days)
  }

  @entries.filter_map(entry => entry.vase.finished_life())
}

fn VaseGroup.outcomes(self) -> List<Outcome> {
  claim result == recent.outcomes_of(numbered(@entries))

  @entries.map(entry => Outcome.of(entry.vase))
}

fn VaseGroup.summary(self) -> Summary {
  claim result.first_batch == @first_batch
    and result.flower == @variety.flower
    and result.name == @variety.name
  claim sums_up(result, numbered(@entries))

  lives = @lives()
  days = promise.days_for(lives)
  figure = recent.figure_for(@outcomes())
  Summary {
    first_batch: @first_batch,
    flower: @variety.flower,
    name: @variety.name,
    promise: days,
    reached: promise.count_reaching(lives, days else 0),
    finished: lives.size,
    standing: @entries.count(entry => entry.vase.is_standing()),
    withdrawn: @entries.count(entry => entry.vase.withdrawal is not none),
    recent: figure,
    is_falling: (days, figure) is (some(promised), some(lately))
      and promised - lately.days >= worrying_fall,
  }
}
