// The recent figure: the four-in-five life of a grower's latest complete batches of one variety.
import time { Date }
import ./promise
import ./vase { Vase }

// The recent batches hold at least this many finished vases.
pub const enough_vases = 10

// As much of a vase as the figure depends on. Only one that has finished has a `life`.
pub data Outcome { batch: Int, set_up_on: Date, life: Size?, is_standing: Bool, is_withdrawn: Bool }

pub fn Outcome.of(vase: Vase) -> Outcome {
  Outcome {
    batch: vase.batch,
    set_up_on: vase.set_up_on,
    life: vase.finished_life(),
    is_standing: vase.is_standing(),
    is_withdrawn: vase.withdrawal is not none,
  }
}

pub fn lives_of(vases: [Outcome]) -> List<Size> { vases.filter_map(vase => vase.life) }

// Returns the vases of the batches in which none is standing.
pub fn complete_vases(vases: [Outcome]) -> List<Outcome> {
  running = Set.of(vases.filter(vase => vase.is_standing).map(vase => vase.batch))
  vases.filter(vase => not running.has(vase.batch))
}

// Returns the vases of the recent batches. There are none until enough have finished.
pub fn recent_vases(vases: [Outcome]) -> List<Outcome> {
  complete = complete_vases(vases)
  batches = complete.filter(vase => vase.life is not none).map(vase => vase.batch).sorted()
  if batches.size < enough_vases { return [] }

  // Counting back from the newest, this is the batch that the tenth finished vase is in.
  oldest = batches[batches.size - enough_vases]
  complete.filter(vase => vase.batch >= oldest)
}

// `reached` is how many of the recent batches' finished vases lasted as long as `days`.
pub data Figure { days: Int, reached: Int, finished: Int, withdrawn: Int }

pub fn figure_for(vases: [Outcome]) -> Figure? {
  recent = recent_vases(vases)
  lives = lives_of(recent)
  days = try promise.days_for(lives)
  Figure {
    days,
    reached: promise.count_reaching(lives, days),
    finished: lives.size,
    withdrawn: recent.count(vase => vase.is_withdrawn),
  }
}
