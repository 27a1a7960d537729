// The keeper's list of everyone who has a batch or a certificate.
import fields
import time { Date }
import server/backend { Staff }
import ./state { Batch, State }

pub data Grower { id: Text, name: Text, varieties: Int, batches: Int, latest: Date? }

pub Grower is fields.Fields

export query list(keeper: Staff, db: State) -> List<Grower> {
  var by_grower = Map<Text, List<Batch>>()
  for (_, batch) in db.all_batches(keeper) {
    by_grower.get_or_insert(batch.label.grower_id, []).push(batch)
  }

  // Corrections may have taken all of their batches, and their certificates still have to be found.
  for id in db.certifiers(keeper) { _ = by_grower.get_or_insert(id, []) }
  by_grower.map((id, batches) => Grower {
    id,
    name: db.name_of(keeper, id),
    varieties: Set.of(batches.map(batch => batch.label.crop())).size,
    batches: batches.size,
    latest: batches.last()?.set_up_on,
  })
}
