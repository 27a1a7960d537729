// What a grower can promise for each of their varieties. A keeper may look at any grower's.
import extra/text_order
import server/backend { User }
import ../share/flowers { Flower }
import ./promise
import ./state { Results, State }
import ./vase { Vase }

// `reached` is how many of the finished vases lasted as long as the promise.
pub data Summary {
  key first_batch: Int,  // A variety has no id of its own, so it goes by one of its batches.
  flower: Flower,
  name: Text,
  promise: Int?,
  reached: Int,
  finished: Int,
  standing: Int,
}

pub data Overview { grower: Text, varieties: List<Summary> }

// With no `grower_id`, it gives the caller's own.
export query overview(user: User, db: State, grower_id: Text?) -> Overview {
  results = state.results_of(user, grower_id else user.id)
  var varieties = varieties_of(db, results).map(variety => variety.summary())
  text_order.sort_by(edit varieties, variety => variety.name)
  Overview { grower: db.grower_name(results), varieties }
}

data Entry { number: Int, vase: Vase, lot: Text }

// All of one grower's vases of one variety, oldest first.
data Variety { first_batch: Int, flower: Flower, name: Text, entries: List<Entry> = [] }

fn varieties_of(db: State, results: Results) -> List<Variety> {
  var varieties = Map<(Flower, Text), Variety>()
  for (number, batch) in db.grown_batches(results) {
    label = batch.label
    first = Variety { first_batch: number, flower: label.flower, name: label.variety }
    edit variety = varieties.get_or_insert(label.variety_key(), first)
    for (vase_number, vase) in db.grown_vases(results, number) {
      variety.entries.push(Entry { number: vase_number, vase, lot: label.lot })
    }
  }

  varieties.values()
}

fn Variety.lives(self) -> List<Size> { @entries.filter_map(entry => entry.vase.finished_life()) }

fn Variety.summary(self) -> Summary {
  lives = @lives()
  days = promise.days_for(lives)
  Summary {
    first_batch: @first_batch,
    flower: @flower,
    name: @name,
    promise: days,
    reached: promise.count_reaching(lives, days else 0),
    finished: lives.size,
    standing: @entries.count(entry => entry.vase.is_standing()),
  }
}
