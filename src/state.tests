// These tests break each rule in rules.stet on purpose. The mutations never do, so nothing else
// would notice if a rule were weakened or removed.

const monday = Date { year: 2027, month: 3, day: 1 }

const new_vase = Vase { batch: 1, set_up_on: monday }

fn roses() -> Batch {
  Batch {
    label: Label { grower_id: "gerda", flower: :rose, variety: "Avalanche", lot: "" },
    set_up_on: monday,
  }
}

// Returns whether the rules let someone make this edit. Their id is their role's name.
fn is_allowed(role: Role, make_edit: fn(edit State)) -> Bool {
  var before = State {}
  before.insiders.insert("gerda", ())
  before.batches.insert(1, roses())
  before.vases.insert(1, new_vase)
  (before.last_batch, before.last_vase) = (1, 2)
  var after = copy before, tx = saved_state.fake_tx(role.name, Moment.epoch(), role.rank())
  make_edit(edit after)
  saved_state.run_rules(before, after, edit tx)
  tx.broken_rule is none
}

test "only a keeper can set someone else's name" {
  expect is_allowed(:judge, db => db.names.put("judge", "Jan"))
  expect not is_allowed(:judge, db => db.names.put("gerda", "Jan"))
  expect is_allowed(:keeper, db => db.names.put("gerda", "Jan"))
}

test "only a keeper can add, change or delete a batch" (role: Role) {
  expect is_allowed(role, db => db.batches.put(2, roses())) == role.keeps_room()
  expect is_allowed(role, db => {
    db.vases.remove(1)
    db.batches.remove(1)
  }) == role.keeps_room()
}

fn State.add_vase(edit self, take vase: Vase) {
  @last_vase += 1
  @vases.put(@last_vase, vase)
}

test "a vase's number is never used again" {
  expect is_allowed(:keeper, db => db.add_vase(new_vase))
  expect not is_allowed(:keeper, db => db.vases.put(each(2, 3), new_vase))
  expect not is_allowed(:keeper, db => { db.last_vase = 1 })
}

test "every vase belongs to a batch" {
  expect not is_allowed(:keeper, db => db.add_vase(Vase { ..new_vase, batch: 2 }))
  expect not is_allowed(:keeper, db => db.batches.remove(1))
}

test "whoever knows who grew a vase is never forgotten" {
  expect not is_allowed(:admin, db => db.insiders.remove("gerda"))
}

test "a batch's grower is known to be an insider" {
  var aarts = roses()
  aarts.label.grower_id = "aart"
  expect not is_allowed(:keeper, db => db.batches.put(each(1, 2), aarts))
}
