// The lifespan that a grower can promise, from the lives of their finished vases of one variety.

pub fn count_reaching(lives: [Size], days: Int) -> Size { lives.count(life => life >= days) }

spec fn four_in_five_reach(lives: [Size], days: Int) -> Bool {
  5 * lives.count(life => life >= days) >= 4 * lives.size
}

// The longest life that at least four in five of the vases reached.
pub fn days_for(lives: [Size]) -> Size? {
  claim (result is none) == lives.is_empty()
  claim if result is some(days) {
    four_in_five_reach(lives, days) and every longer: Size {
      if longer > days { not four_in_five_reach(lives, longer) }
    }
  }

  // A buyer is let down by at most one bouquet in five.
  claim if result is some(days) { 5 * lives.count(life => life < days) <= lives.size }

  if lives.is_empty() { return none }
  var days: Size = 0
  while 5 * count_reaching(lives, days + 1) >= 4 * lives.size { days += 1 }
  days
}
