// The keeper's register of batches.
import fields
import text_search
import time { Date }
import extra/data_table { Query, ServerPage }
import extra/text_order
import server/backend { Staff }
import ../share/flowers { Flower }
import ./state { Batch, State }

pub data ListedBatch {
  number: Int,
  flower: Flower,
  variety: Text,
  grower: Text,
  lot: Text,
  set_up_on: Date,
}

pub ListedBatch is fields.Fields

export query list(keeper: Staff, db: State, query: Query) -> ServerPage<ListedBatch> {
  words = query.search_words()
  var found = db.all_batches(keeper).map(((number, batch)) => listed(keeper, db, number, batch))
  found.retain(batch => words.all(word => text_search.contains(batch.searched_text(), word)))
  sort(edit found, query.order("-set_up_on"))
  query.page_of(found)
}

fn listed(keeper: Staff, db: State, number: Int, batch: Batch) -> ListedBatch {
  ListedBatch {
    number,
    flower: batch.label.flower,
    variety: batch.label.variety,
    grower: db.name_of(keeper, batch.label.grower_id),
    lot: batch.label.lot,
    set_up_on: batch.set_up_on,
  }
}

fn ListedBatch.searched_text(self) -> Text { "{@flower.label} {@variety} {@grower} {@lot}" }

// The batches arrive in the order that they were set up.
fn sort(edit batches: List<ListedBatch>, order: data_table.Sort) {
  match order.field {
    "variety" => text_order.sort_by(edit batches, batch => batch.variety)
    "grower" => text_order.sort_by(edit batches, batch => batch.grower)
    else => {}
  }

  if order.is_descending { batches.reverse() }
}
