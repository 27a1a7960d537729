// Every change to the tables is made here. Each refuses in words that the person will understand,
// and rules.stet stands behind it.
part of state

pub fn State.set_name(edit self, id: Str, name: UserName) { @names.put(id, name) }
pub fn State.remove_name(edit self, id: Str) { @names.remove(id) }

// ## Batches

// Returns the new batch's number.
pub fn State.set_up(edit self, _keeper: Staff, tx: Tx, label: Label, count: VaseCount) -> Int {
  set_up_on = day.today(tx.now)
  @last_batch += 1
  @batches.insert(@last_batch, Batch { label, set_up_on })
  for _ in 0..count {
    @last_vase += 1
    @vases.insert(@last_vase, Vase { batch: @last_batch, set_up_on })
  }

  @last_batch
}
