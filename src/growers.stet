// The keeper's list of everyone who has a batch or a certificate.
import fields
import time { Date }
import server/backend { Staff }
import ./crop { Crop }
import ./state { State }

pub data Grower { id: Text, name: Text, varieties: Int, batches: Int, latest: Date? }

pub Grower is fields.Fields

// What one grower has had tested.
data Tested { crops: Set<Crop> = Set(), batches: Int = 0, latest: Date? = none }

export query list(keeper: Staff, db: State) -> List<Grower> {
  var by_grower = Map<Text, Tested>()
  for (_, batch) in db.all_batches(keeper) {
    edit tested = by_grower.get_or_insert(batch.label.grower_id, Tested {})
    tested.crops.add(batch.label.crop())
    tested.batches += 1
    tested.latest = batch.set_up_on
  }

  // Corrections may have taken all of their batches, and their certificates still have to be found.
  for id in db.certifiers(keeper) { _ = by_grower.get_or_insert(id, Tested {}) }
  by_grower.map((id, tested) => Grower {
    id,
    name: db.name_of(keeper, id),
    varieties: tested.crops.size,
    batches: tested.batches,
    latest: tested.latest,
  })
}
