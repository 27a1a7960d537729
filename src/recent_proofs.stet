// The terms of NOTES.md for recent batches, in which the claims are written, and their lemmas.
part of recent

pub spec fn outcomes_of(vases: [(Int, Vase)]) -> [Outcome] {
  vases.map(((_, vase)) => Outcome.of(vase))
}

pub spec fn is_complete(vases: [Outcome], batch: Int) -> Bool {
  every vase in vases { vase.batch != batch or not vase.is_standing }
}

spec fn complete_among(vases: [Outcome]) -> [Outcome] {
  vases.filter(vase => is_complete(vases, vase.batch))
}

// How many of these vases have finished with a life of at least this many days.
pub spec fn reaching(vases: [Outcome], days: Int) -> Int {
  vases.count(vase => vase.life is some(life) and life >= days)
}

spec fn finished_after(vases: [Outcome], batch: Int) -> Int {
  vases.count(vase => vase.life is not none and vase.batch > batch)
}

// A complete batch is taken unless the complete ones after it already hold ten finished vases.
pub spec fn recent_among(vases: [Outcome]) -> [Outcome] {
  complete = complete_among(vases)
  if reaching(complete, 0) < 10 { return [] }
  complete.filter(vase => finished_after(complete, vase.batch) < 10)
}

pub spec fn four_in_five_reach(vases: [Outcome], days: Int) -> Bool {
  reaching(vases, 0) > 0 and 5 * reaching(vases, days) >= 4 * reaching(vases, 0)
}

pub spec fn is_figure_of(figure: Figure?, vases: [Outcome]) -> Bool {
  recent = recent_among(vases)
  found = figure else return recent.is_empty()
  found.finished == reaching(recent, 0)
    and found.reached == reaching(recent, found.days)
    and found.withdrawn == recent.count(vase => vase.is_withdrawn)
    and every days: Int { four_in_five_reach(recent, days) == (days <= found.days) }
}

// The order in which the vases are gathered makes no difference.
pub proof fn ignores_order(one: [Outcome], other: [Outcome]) {
  require is_permutation(one, other)
  claim is_permutation(recent_among(one), recent_among(other))
  claim every figure: Figure? { is_figure_of(figure, one) == is_figure_of(figure, other) }

  prove every batch: Int { is_complete(one, batch) == is_complete(other, batch) }

  filter_same(one, vase => is_complete(one, vase.batch), vase => is_complete(other, vase.batch))
  permutation_filter(one, other, vase => is_complete(other, vase.batch))
  (a, b) = (complete_among(one), complete_among(other))
  prove every batch: Int { finished_after(a, batch) == finished_after(b, batch) }
  prove is_permutation(recent_among(one), recent_among(other))
  prove every days: Int {
    reaching(recent_among(one), days) == reaching(recent_among(other), days)
  }
}

proof fn tenth_from_last(sorted: [Int], batch: Int) {
  require sorted.size >= 10, sorted.sorted((a, b) => a < b)
  claim (sorted.count(it => it > batch) < 10) == (batch >= sorted[sorted.size - 10])

  at = if batch >= sorted[sorted.size - 10] { sorted.size - 9 } else { sorted.size - 10 }

  // The two sides of that point are counted apart.
  count_join(sorted[..at], sorted[at..], it => it > batch)
  if batch >= sorted[sorted.size - 10] {
    // Only the last nine can be higher.
    prove sorted[..at].count(it => it > batch) == 0
  } else {
    prove sorted[at..].count(it => it > batch) == 10
  }
}
