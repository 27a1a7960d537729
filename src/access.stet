// Who may see and do what. State's tables are private, so queries get their rows from these
// functions. Each takes a caller that only the server's own checks can supply, such as a `Staff`.
part of state

pub fn check_admin(staff: Staff) {
  if staff.role < Role.admin.rank() { fail calls.forbidden("Only an admin can do that.") }
}

pub fn State.own_name(self, user: User) -> Text { @names.get(user.id) else "" }

// ## What a judge sees

pub check Judge { id: Text }

pub fn State.judge(self, user: User) -> Judge {
  @check_judge(user.id, user.role)
  Judge { id: user.id }
}

fn State.check_judge(self, id: Str, rank: Int) {
  claim succeeds == (rank == Role.judge.rank() and not @insiders.has(id))

  if roles.with_rank(rank) is not :judge or @insiders.has(id) {
    fail calls.forbidden("Only the panel's judges can see the round and vote.")
  }
}

pub fn State.standing_numbers(self, _judge: Judge) -> List<Int> {
  claim every number: Int { result.has(number) == @is_standing(number) }
  claim every j in 0..result.size {
    every i in 0..j { result[i] < result[j] }
  }

  @vases.all_with_key(it => it.is_standing, true).keys()
}

// This is the only part of a batch's label that a judge may see.
pub fn State.flower_in(self, _judge: Judge, number: Int) -> Flower {
  vase = @vases.get(number) else panic("the round only has vases that exist")
  @batches.get(vase.batch)?.label.flower else panic("every vase belongs to a batch")
}

pub fn State.own_vote(self, judge: Judge, date: Date, number: Int) -> Vote? {
  @votes.get((date, number, judge.id))
}

// ## What a grower sees

// The right to see one grower's results.
pub check Results { pub readonly grower_id: Text }

pub fn results_of(user: User, grower_id: Str) -> Results {
  spec role = roles.with_rank(user.role)
  claim succeeds == (role is :keeper | :admin or (role is :grower and grower_id == user.id))
  claim if succeeds { result.grower_id == grower_id }

  match roles.with_rank(user.role) {
    :judge => fail calls.forbidden("Judges don't see growers' results.")
    :grower if grower_id != user.id => fail no_such_results()
    else => Results { grower_id }
  }
}

pub fn State.results_with_batch(self, user: User, number: Int) -> Results {
  claim if succeeds { @batches.row(number)?.label.grower_id == result.grower_id }
  claim if succeeds and user.role < Role.keeper.rank() {
    user.role != Role.judge.rank() and result.grower_id == user.id
  }

  // This comes first, so that a judge gets the same refusal whether or not the batch exists.
  _ = results_of(user, user.id)
  batch = @batches.get(number) else fail no_such_results()
  results_of(user, batch.label.grower_id)
}

// A stranger can't tell someone else's results from ones that don't exist.
fn no_such_results() -> calls.CallError { calls.not_found("There are no such results.") }

pub fn State.grower_name(self, results: Results) -> Text {
  @names.get(results.grower_id) else fail no_such_results()
}

pub fn State.grown_batches(self, results: Results) -> List<(Int, Batch)> {
  claim every pair in result { pair.1.label.grower_id == results.grower_id }
  claim result == @batches_of(results.grower_id)

  rows = @batches.all_with_key(it => it.grower, results.grower_id).to_list()
  proof same_members_sorted(rows, @batches_of(results.grower_id), (a, b) => a.0 < b.0)
  rows
}

pub fn State.grown_vases(self, results: Results, batch: Int) -> List<(Int, Vase)> {
  claim every pair in result {
    @batches.row(pair.1.batch)?.label.grower_id == results.grower_id
  }

  claim if @label_of(batch)?.grower_id == results.grower_id { result == @vases_of_batch(batch) }

  if @batches.get(batch)?.label.grower_id != results.grower_id { return [] }
  rows = @vases.all_with_key(it => it.batch, batch).to_list()
  prove every row in rows { @vases_of_batch(batch).has(row) }
  prove every number: Int {
    if @vases.row(number) is some(vase) and vase.batch == batch { rows.has((number, vase)) }
  }

  prove every row in @vases_of_batch(batch) { rows.has(row) }
  proof same_members_sorted(rows, @vases_of_batch(batch), (a, b) => a.0 < b.0)
  rows
}

// This and `outcomes` are private to State's parts, since a Crop is no right to see anything.
fn State.crop_batches(self, crop: Crop) -> List<(Int, Batch)> {
  claim result == @batches_of(crop.grower_id).filter(((_, batch)) => batch.label.is_of(crop))

  results = Results { grower_id: crop.grower_id }
  @grown_batches(results).filter(((_, batch)) => batch.label.crop() == crop)
}

// The variety that this batch is of, spelled as the grower's first batch of it is.
pub fn State.variety_of(self, results: Results, batch: Int) -> Variety {
  label = (@batches.get(batch) else fail no_such_results()).label
  batches = @crop_batches(Crop.of(results.grower_id, label.flower, label.variety))
  (_, first) = batches.first() else fail no_such_results()
  Variety { flower: first.label.flower, name: first.label.variety }
}

// How each of this crop's vases has fared.
fn State.outcomes(self, crop: Crop) -> List<recent.Outcome> {
  claim is_permutation(result, @outcomes_of(crop))

  (results, batches) = (Results { grower_id: crop.grower_id }, @crop_batches(crop))
  vases = batches.flat_map(((number, _)) => @grown_vases(results, number))
  prove vases == batches.flat_map(((number, _)) => @vases_of_batch(number))
  prove every pair: (Int, Vase) { vases.count_of(pair) == @vases_of_crop(crop).count_of(pair) } by {
    gathered_once(self, batches, pair)
  }

  proof permutation_map(vases, @vases_of_crop(crop), ((_, vase)) => recent.Outcome.of(vase))
  vases.map(((_, vase)) => recent.Outcome.of(vase))
}

proof fn gathered_once(db: State, batches: [(Int, Batch)], pair: (Int, Vase)) {
  require batches.all_distinct(((number, _)) => number)
  claim batches.flat_map(((number, _)) => db.vases_of_batch(number)).count_of(pair)
    == if batches.any(((number, _)) => number == pair.1.batch) {
      db.all_vases().count_of(pair)
    } else {
      0
    }

  if batches.size > 0 { gathered_once(db, batches[..batches.size - 1], pair) }
}

// The oldest comes first. Each has the code for its link.
pub fn State.issued_certificates(self, results: Results) -> List<(Text, Certificate)> {
  @certificates.all_with_key(it => it.grower, results.grower_id).to_list()
}

// A keeper sees a grower's results, but doesn't speak for them.
pub fn Results.may_certify(self, id: Str, rank: Int) -> Bool {
  id == @grower_id and roles.with_rank(rank) is :grower
}

// Returns how it would end if this person revoked it. A link gives no right to.
fn revocation_by(id: Str, rank: Int, issued: Certificate) -> certificate.Ending {
  if id == issued.grower_id { return :revoked_by_grower }
  if roles.with_rank(rank).keeps_room() { return :revoked_by_keeper }
  fail no_such_certificate()
}

// ## What anyone with a link sees

// Knowing the code is the right to read it.
pub fn State.certificate_at(self, code: Str) -> Certificate {
  @certificates.get(code) else fail no_such_certificate()
}

// Only a valid certificate has any.
pub fn State.later_results_at(self, code: Str, now: Moment) -> LaterResults? {
  issued = @certificate_at(code)
  if not issued.is_valid_on(@day.at(now).date) { return none }
  LaterResults.of(@later_outcomes(issued), issued.statement.days)
}

// A batch only counts once it's complete, since a judge who saw a count move as a vase left the
// round would know who grew the rest of its batch.
fn State.later_outcomes(self, issued: Certificate) -> List<recent.Outcome> {
  claim is_permutation(result, recent.outcomes_of(@later_vases(issued)))

  (results, crop) = (Results { grower_id: issued.grower_id }, issued.crop())
  batches = @grown_batches(results).filter(((number, batch)) => {
    issued.comes_before(number) and not @is_running(number) and batch.label.crop() == crop
  })

  prove every batch: Int {
    batches.any(((number, _)) => number == batch) == @is_later_test(issued, batch)
  }

  vases = batches.flat_map(((number, _)) => @grown_vases(results, number))
  prove vases == batches.flat_map(((number, _)) => @vases_of_batch(number))
  prove every pair: (Int, Vase) { vases.count_of(pair) == @later_vases(issued).count_of(pair) } by {
    gathered_once(self, batches, pair)
  }

  proof permutation_map(vases, @later_vases(issued), ((_, vase)) => recent.Outcome.of(vase))
  vases.map(((_, vase)) => recent.Outcome.of(vase))
}

fn no_such_certificate() -> calls.CallError { calls.not_found("There's no such certificate.") }

// ## What a keeper sees

pub fn State.name_of(self, _keeper: Staff, id: Str) -> Text { @names.get(id) else "" }

pub fn State.is_insider(self, _keeper: Staff, id: Str) -> Bool { @insiders.has(id) }

pub fn State.is_grower_of_any(self, _keeper: Staff, id: Str) -> Bool { @has_batch(id) }

pub fn State.all_batches(self, _keeper: Staff) -> List<(Int, Batch)> { @batches.all().to_list() }

// The ids of everyone who has issued a certificate.
pub fn State.certifiers(self, _keeper: Staff) -> List<Text> {
  @insiders.all().keys().filter(id => @certificates.count_by(it => it.grower, id) > 0)
}

pub fn State.batch(self, _keeper: Staff, number: Int) -> Batch {
  @batches.get(number) else fail calls.not_found("There's no such batch.")
}

pub fn State.vase_numbers(self, _keeper: Staff, batch: Int) -> List<Int> {
  @vases.all_with_key(it => it.batch, batch).keys()
}

pub fn State.count_standing(self, _keeper: Staff, batch: Int) -> Int {
  @vases.count_by(it => it.standing_in, batch)
}

pub fn State.vases_in(self, _keeper: Staff, batch: Int) -> List<(Int, Vase)> {
  @vases.all_with_key(it => it.batch, batch).to_list()
}

pub fn State.may_delete(self, keeper: Staff, batch: Int) -> Bool {
  @vases_in(keeper, batch).all(((number, vase)) => @is_untouched(number, vase))
}

pub fn State.standing_vases(self, _keeper: Staff) -> List<(Int, Vase)> { @standing() }

// Unlike a vase's readings, this may be for a day that's still open.
pub fn State.tally(self, _keeper: Staff, date: Date, number: Int) -> Tally {
  Tally.of(@votes_on(date, number))
}

pub fn State.count_judged(self, _keeper: Staff, date: Date, judge_id: Str) -> Int {
  @standing().count(((number, _)) => @votes.has((date, number, judge_id)))
}

// The earliest to end come first.
pub fn State.vases_ended_since(self, _keeper: Staff, date: Date) -> List<(Int, Vase)> {
  @vases.all_by(it => it.ended_on).from(date).to_list()
}
