// The keeper's register of batches.
import calls
import fields
import text_search
import time { Date }
import unicode
import extra/data_table { Query, ServerPage }
import extra/text_order
import server/backend { Staff, Tx }
import server/members { Member }
import ../share/flowers { Flower }
import ./roles
import ./state { database, Batch, Label, Lot, State, VarietyName, VaseCount }

pub data ListedBatch {
  number: Int,
  flower: Flower,
  variety: Text,
  grower: Text,
  lot: Text,
  set_up_on: Date,
  vases: List<Int>,
  standing: Int,
}

pub ListedBatch is fields.Fields

export query list(keeper: Staff, db: State, query: Query) -> ServerPage<ListedBatch> {
  words = query.search_words()
  var found = db.all_batches(keeper).map(((number, batch)) => listed(keeper, db, number, batch))
  found.retain(batch => words.all(word => batch.matches(word)))
  sort(edit found, query.order("-set_up_on"))
  query.page_of(found)
}

fn listed(keeper: Staff, db: State, number: Int, batch: Batch) -> ListedBatch {
  ListedBatch {
    number,
    flower: batch.label.flower,
    variety: batch.label.variety,
    grower: db.name_of(keeper, batch.label.grower_id),
    lot: batch.label.lot,
    set_up_on: batch.set_up_on,
    vases: db.vase_numbers(keeper, number),
    standing: db.count_standing(keeper, number),
  }
}

// A vase's number finds its batch too.
fn ListedBatch.matches(self, word: Str) -> Bool {
  text_search.contains("{@flower.label} {@variety} {@grower} {@lot}", word)
    or (word.to_int() is some(number) and @vases.has(number))
}

// The batches arrive in the order that they were set up.
fn sort(edit batches: List<ListedBatch>, order: data_table.Sort) {
  match order.field {
    "variety" => text_order.sort_by(edit batches, batch => batch.variety)
    "grower" => text_order.sort_by(edit batches, batch => batch.grower)
    else => {}
  }

  if order.is_descending { batches.reverse() }
}

// A batch's label as the keeper fills it in.
pub data Details { grower_id: Text?, flower: Flower, variety: VarietyName, lot: Lot }

pub data GrowerChoice { id: Text, name: Text, email: Text }
pub data VarietyChoice { flower: Flower, name: Text }

// What the keeper picks from when filling in a label.
pub data Choices { growers: List<GrowerChoice>, varieties: List<VarietyChoice> }

export query choices(keeper: Staff) -> Choices {
  db = database.state()
  var growers = database.members().list().items.filter(is_grower).map(member => {
    GrowerChoice { id: member.id, name: db.name_of(keeper, member.id), email: member.name }
  })

  text_order.sort_by(edit growers, grower => grower.email)
  Choices { growers, varieties: known_varieties(keeper, db) }
}

// A variety is listed once, however many growers have it, and as it was last typed.
fn known_varieties(keeper: Staff, db: State) -> List<VarietyChoice> {
  var by_name = Map<(Text, Text), VarietyChoice>()
  for (_, batch) in db.all_batches(keeper) {
    (label, crop) = (batch.label, batch.label.crop())
    by_name[(crop.flower_name, crop.plain_name)] = VarietyChoice {
      flower: label.flower,
      name: label.variety,
    }
  }

  var varieties = by_name.values()
  text_order.sort_by(edit varieties, variety => variety.name)
  varieties
}

// Returns the new batch's number.
export mutation set_up(
  keeper: Staff,
  edit db: State,
  edit tx: Tx,
  details: Details,
  count: VaseCount,
) -> Int {
  // The batch is new, has the label that the keeper entered, and takes no other batch's label.
  claim if succeeds {
    (old db).label_of(result) is none and db.label_of(result) == details.to_label()
  }

  claim if succeeds {
    every other: Int {
      other == result or db.label_of(other) == (old db).label_of(other)
    }
  }

  label = details.to_label()
  check_is_grower(tx, label.grower_id)
  db.set_up(keeper, tx, label, count)
}

pub fn Details.of(label: Label) -> Details {
  Details {
    grower_id: label.grower_id,
    flower: label.flower,
    variety: label.variety,
    lot: label.lot,
  }
}

pub fn Details.to_label(self) -> Label {
  claim if succeeds {
    result.grower_id == @grower_id
      and result.flower == @flower
      and result.lot == @lot
      and result.variety == unicode.trim(@variety)
  }

  Label {
    grower_id: @grower_id else fail calls.invalid("Choose the grower."),
    flower: @flower,
    variety: VarietyName.of(unicode.trim(@variety)) else fail calls.invalid("Enter the variety."),
    lot: @lot,
  }
}

fn is_grower(member: Member) -> Bool {
  roles.with_rank(member.role) is :grower and not member.disabled
}

pub fn check_is_grower(tx: Tx, id: Str) {
  if tx.members.get(id) is some(member) and is_grower(member) { return }
  fail calls.invalid("That person isn't one of the room's growers.")
}
