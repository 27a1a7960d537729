// What a grower can promise for each of their varieties. A keeper may look at any grower's.
import extra/text_order
import server/backend { User }
import ../share/flowers { Flaw, Flower }
import ./history { History }
import ./promise
import ./state { Results, State }
import ./vase { Vase }

// `reached` is how many of the finished vases lasted as long as the promise.
pub data Summary {
  key first_batch: Int,  // A variety has no id of its own, so it goes by one of its batches.
  flower: Flower,
  name: Text,
  promise: Int?,
  reached: Int,
  finished: Int,
  standing: Int,
}

pub data Overview { grower: Text, varieties: List<Summary> }

// With no `grower_id`, it gives the caller's own.
export query overview(user: User, db: State, grower_id: Text?) -> Overview {
  results = state.results_of(user, grower_id else user.id)
  var varieties = varieties_of(db, results).map(variety => variety.summary())
  text_order.sort_by(edit varieties, variety => variety.name)
  Overview { grower: db.grower_name(results), varieties }
}

// `count` is how many finished vases lived at least this many days.
pub data Reach { key days: Int, count: Int }

// `count` is how many finished vases had this flaw named on the day that they ended.
pub data FlawCount { key flaw: Flaw, count: Int }

pub data Report {
  grower: Text,
  summary: Summary,
  reach: List<Reach>,
  flaws: List<FlawCount>,
  vases: List<History>,
}

// Everything behind the promise for the variety that this batch is of.
export query report(user: User, db: State, batch: Int) -> Report {
  results = db.results_with_batch(user, batch)
  variety = varieties_of(db, results).first_where(it => it.has_batch(batch))
    else panic("a batch has vases, and is among its grower's")
  vases = variety.entries.map(entry => History.of(entry.number, entry.vase, entry.lot, db.day))
  Report {
    grower: db.grower_name(results),
    summary: variety.summary(),
    reach: reach_of(variety.lives()),
    flaws: commonest_flaws(vases),
    vases,
  }
}

// It runs from day 0 to the first day that none of them reached.
fn reach_of(lives: [Size]) -> List<Reach> {
  longest = lives.max() else return []
  List.filled_by(longest + 2, days => Reach { days, count: promise.count_reaching(lives, days) })
}

fn commonest_flaws(vases: [History]) -> List<FlawCount> {
  counts =
    Flaw.all.map(flaw => FlawCount { flaw, count: vases.count(vase => vase.flaws.has(flaw)) })
  counts.filter(it => it.count > 0).sorted_by(it => -it.count)
}

data Entry { number: Int, vase: Vase, lot: Text }

// All of one grower's vases of one variety, oldest first.
data Variety { first_batch: Int, flower: Flower, name: Text, entries: List<Entry> = [] }

fn varieties_of(db: State, results: Results) -> List<Variety> {
  var varieties = Map<(Flower, Text), Variety>()
  for (number, batch) in db.grown_batches(results) {
    label = batch.label
    first = Variety { first_batch: number, flower: label.flower, name: label.variety }
    edit variety = varieties.get_or_insert(label.variety_key(), first)
    for (vase_number, vase) in db.grown_vases(results, number) {
      variety.entries.push(Entry { number: vase_number, vase, lot: label.lot })
    }
  }

  varieties.values()
}

fn Variety.has_batch(self, batch: Int) -> Bool { @entries.any(entry => entry.vase.batch == batch) }

fn Variety.lives(self) -> List<Size> { @entries.filter_map(entry => entry.vase.finished_life()) }

fn Variety.summary(self) -> Summary {
  lives = @lives()
  days = promise.days_for(lives)
  Summary {
    first_batch: @first_batch,
    flower: @flower,
    name: @name,
    promise: days,
    reached: promise.count_reaching(lives, days else 0),
    finished: lives.size,
    standing: @entries.count(entry => entry.vase.is_standing()),
  }
}
