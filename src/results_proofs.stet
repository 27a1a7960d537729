// What the claims in results.stet mean, and the lemmas that prove them.
part of results

// ## What the replies claim

// Whether this is a variety of this grower's, with the figures of just their vases of it.
spec fn is_true_summary(db: State, grower_id: Str, summary: Summary) -> Bool {
  label = db.label_of(summary.first_batch) else return false
  label.grower_id == grower_id
    and label.flower == summary.flower
    and label.variety == summary.name
    and any crop: Crop {
      label.is_of(crop) and sums_up(summary, db.vases_of_crop(crop))
    }
}

// The promise is the longest life that at least four in five of the finished vases reached.
spec fn sums_up(summary: Summary, vases: [(Int, Vase)]) -> Bool {
  finished = count_finished(vases, 0)
  summary.finished == finished
    and summary.standing == vases.count(((_, vase)) => vase.is_standing())
    and summary.withdrawn == vases.count(((_, vase)) => vase.withdrawal is not none)
    and summary.reached == count_finished(vases, summary.promise else 0)
    and recent.is_figure_of(summary.recent, recent.outcomes_of(vases))
    and summary.is_falling
      == (summary.promise is some(days) and summary.recent is some(it) and it.days <= days - 2)
    and (summary.promise is none) == (finished == 0)
    and if summary.promise is some(days) {
      5 * count_finished(vases, days) >= 4 * finished and every longer: Size {
        if longer > days { 5 * count_finished(vases, longer) < 4 * finished }
      }
    }
}

// How many of these vases the panel has discarded after a life of at least this many days.
spec fn count_finished(vases: [(Int, Vase)], days: Int) -> Int {
  vases.count(((_, vase)) => vase.discarded_on() is not none and vase.life() >= days)
}

// How many of these summaries are for the variety that this batch is of.
spec fn count_listings(db: State, summaries: [Summary], batch: Int) -> Int {
  summaries.count(summary => db.are_of_same_crop(summary.first_batch, batch))
}

spec fn shows_lives(shown: [History], vases: [(Int, Vase)]) -> Bool {
  is_permutation(shown.map(shown_line), vases.map(life_line))
}

spec fn shown_line(vase: History) -> (Int, Int, Bool) {
  (vase.number, vase.life, vase.status is :finished)
}

spec fn life_line(row: (Int, Vase)) -> (Int, Int, Bool) {
  (row.0, Int(row.1.life()), row.1.discarded_on() is not none)
}

// ## How the vases are gathered

// Whether there's one part for each of the grower's batches, which has just that batch's vases.
spec fn are_batches_of(db: State, grower_id: Str, parts: [VaseGroup]) -> Bool {
  batches = db.batches_of(grower_id)
  parts.size == batches.size and every i, (number, batch) in batches {
    batch.label.is_of(parts[i].crop)
      and parts[i].first_batch == number
      and spells(batch.label, parts[i].variety)
      and parts[i].entries == db.vases_of_batch(number)
        .map(((vase_number, vase)) => Entry { number: vase_number, vase, lot: batch.label.lot })
  }
}

spec fn spells(label: state.Label, variety: Variety) -> Bool {
  label.flower == variety.flower and label.variety == variety.name
}

spec fn entries_with(parts: [VaseGroup], crop: Crop) -> [Entry] {
  parts.filter(part => part.crop == crop).flat_map(part => part.entries)
}

spec fn numbered(entries: [Entry]) -> [(Int, Vase)] {
  entries.map(entry => (entry.number, entry.vase))
}

spec fn is_group_of(db: State, grower_id: Str, group: VaseGroup) -> Bool {
  group.crop.grower_id == grower_id
    and db.label_of(group.first_batch) is some(label)
    and label.is_of(group.crop)
    and spells(label, group.variety)
    and is_permutation(numbered(group.entries), db.vases_of_crop(group.crop))
}

// Going batch by batch finds the same vases as going through all of the room's.
proof fn batches_hold_all_vases(db: State, parts: [VaseGroup], crop: Crop) {
  require are_batches_of(db, crop.grower_id, parts)
  claim is_permutation(numbered(entries_with(parts, crop)), db.vases_of_crop(crop))

  prove every batch: Int {
    db.is_of_crop(batch, crop)
      == any part in parts { part.first_batch == batch and part.crop == crop }
  }

  prove every pair: (Int, Vase) {
    numbered(entries_with(parts, crop)).count_of(pair) == db.vases_of_crop(crop).count_of(pair)
  } by {
    counted_once(db, parts, crop, pair)
  }
}

proof fn counted_once(db: State, parts: [VaseGroup], crop: Crop, pair: (Int, Vase)) {
  require parts.all_distinct(part => part.first_batch)
  require every part in parts {
    numbered(part.entries) == db.vases_of_batch(part.first_batch)
  }

  claim numbered(entries_with(parts, crop)).count_of(pair)
    == if (any part in parts { part.first_batch == pair.1.batch and part.crop == crop }) {
      db.all_vases().count_of(pair)
    } else {
      0
    }

  if parts.size > 0 { counted_once(db, parts[..parts.size - 1], crop, pair) }
}

proof fn summary_is_true(db: State, grower_id: Str, group: VaseGroup) {
  require is_group_of(db, grower_id, group)
  claim if group.summary() returns summary { is_true_summary(db, grower_id, summary) }

  (gathered, saved) = (numbered(group.entries), db.vases_of_crop(group.crop))
  permutation_map(gathered, saved, ((_, vase)) => Outcome.of(vase))
  recent.ignores_order(recent.outcomes_of(gathered), recent.outcomes_of(saved))
  prove if group.summary() returns summary { sums_up(summary, db.vases_of_crop(group.crop)) }
}

proof fn listed_once(db: State, groups: [VaseGroup], summaries: [Summary], batch: Int) {
  require groups.all_distinct(group => group.crop), summaries.size == groups.size
  require every i, group in groups {
    summaries[i].first_batch == group.first_batch and db.is_of_crop(group.first_batch, group.crop)
  }

  require any group in groups { db.is_of_crop(batch, group.crop) }
  claim count_listings(db, summaries, batch) == 1

  if groups.find_where(group => db.is_of_crop(batch, group.crop)) is some(at) {
    prove every i, summary in summaries {
      db.are_of_same_crop(summary.first_batch, batch) == (i == at)
    }
  }
}

// The groups depend on nothing but what's fetched for their grower.
pub proof fn same_groups(one: State, other: State, grower_id: Text) {
  require one.batches_of(grower_id) == other.batches_of(grower_id)
  require every (number, _) in one.batches_of(grower_id) {
    one.vases_of_batch(number) == other.vases_of_batch(number)
  }

  claim every results: Results {
    if results.grower_id == grower_id and groups_of(one, results) returns in_one {
      if groups_of(other, results) returns in_other { identical(in_one, in_other) }
    }
  }
}
