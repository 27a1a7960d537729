// Who may see and do what. State's tables are private, so queries get their rows from these
// functions. Each takes a caller that only the server's own checks can supply, such as a `Staff`.
part of state

pub fn check_admin(staff: Staff) {
  if staff.role < Role.admin.rank() { fail calls.forbidden("Only an admin can do that.") }
}

pub fn State.own_name(self, user: backend.User) -> Text { @names.get(user.id) else "" }

// ## What a keeper sees

pub fn State.name_of(self, _keeper: Staff, id: Str) -> Text { @names.get(id) else "" }

pub fn State.is_insider(self, _keeper: Staff, id: Str) -> Bool { @insiders.has(id) }

pub fn State.all_batches(self, _keeper: Staff) -> List<(Int, Batch)> { @batches.all().to_list() }

pub fn State.vase_numbers(self, _keeper: Staff, batch: Int) -> List<Int> {
  @vases.all_with_key(it => it.batch, batch).keys()
}
