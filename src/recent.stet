// The recent figure: the four-in-five life of a grower's latest complete batches of one variety.
part recent_proofs

import time { Date }
import ./promise
import ./vase { Vase }

// The recent batches hold at least this many finished vases.
pub const vases_for_a_figure = 10

// As much of a vase as the figure depends on. Only one that has finished has a `life`.
pub data Outcome { batch: Int, set_up_on: Date, life: Size?, is_standing: Bool, is_withdrawn: Bool }

pub fn Outcome.of(vase: Vase) -> Outcome {
  // The claims about the tables call this too, so only this one would notice a mistake in it.
  claim result.batch == vase.batch and result.set_up_on == vase.set_up_on
  claim result.life == if vase.discarded_on() is none { none } else { some(vase.life()) }
  claim result.is_standing == (vase.discarded_on() is none and vase.withdrawal is none)
  claim result.is_withdrawn == (vase.withdrawal is not none)

  Outcome {
    batch: vase.batch,
    set_up_on: vase.set_up_on,
    life: vase.finished_life(),
    is_standing: vase.is_standing(),
    is_withdrawn: vase.withdrawal is not none,
  }
}

pub fn lives_of(vases: [Outcome]) -> List<Size> {
  claim every days: Int { result.count(life => life >= days) == reaching(vases, days) }
  claim result.size == reaching(vases, 0)

  vases.filter_map(vase => vase.life)
}

// Returns the vases of the batches in which none is standing.
fn complete_vases(vases: [Outcome]) -> List<Outcome> {
  claim result == complete_among(vases)

  running = Set.of(vases.filter(vase => vase.is_standing).map(vase => vase.batch))
  prove every vase in vases {
    running.has(vase.batch) == not is_complete(vases, vase.batch)
  }

  vases.filter(vase => not running.has(vase.batch))
}

// Returns the vases of the recent batches. There are none until enough have finished.
pub fn recent_vases(vases: [Outcome]) -> List<Outcome> {
  claim result == recent_among(vases)

  // No figure rests on a batch that's still running, or on just a handful of vases.
  claim every vase in result { is_complete(vases, vase.batch) }
  claim result.is_empty() or reaching(result, 0) >= 10

  complete = complete_vases(vases)
  batches = complete.filter(vase => vase.life is not none).map(vase => vase.batch).sorted()
  prove batches.size == reaching(complete, 0)
  if batches.size < vases_for_a_figure { return [] }

  // Counting back from the newest, this is the batch that the tenth finished vase is in.
  oldest = batches[batches.size - vases_for_a_figure]
  prove every batch: Int {
    finished_after(complete, batch) == batches.count(it => it > batch)
  }

  prove every batch: Int { (finished_after(complete, batch) < 10) == (batch >= oldest) } by {
    tenth_from_last(batches, batch)
  }

  proof filter_same(
    complete,
    vase => vase.batch >= oldest,
    vase => finished_after(complete, vase.batch) < 10,
  )
  prove finished_after(complete, oldest - 1) >= 10
  prove reaching(complete.filter(vase => vase.batch >= oldest), 0)
    == finished_after(complete, oldest - 1)
  complete.filter(vase => vase.batch >= oldest)
}

// `reached` is how many of the recent batches' finished vases lasted as long as `days`.
pub data Figure { days: Int, reached: Int, finished: Int, withdrawn: Int }

pub fn figure_for(vases: [Outcome]) -> Figure? {
  claim is_figure_of(result, vases)

  recent = recent_vases(vases)
  lives = lives_of(recent)
  days = try promise.days_for(lives)
  Figure {
    days,
    reached: promise.count_reaching(lives, days),
    finished: lives.size,
    withdrawn: recent.count(vase => vase.is_withdrawn),
  }
}
