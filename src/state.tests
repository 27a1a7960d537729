// These tests break each rule in rules.stet on purpose. The mutations never do, so nothing else
// would notice if a rule were weakened or removed.

import tasks

const monday = Date { year: 2027, month: 3, day: 1 }

const tuesday = Date { year: 2027, month: 3, day: 2 }
const friday = Date { year: 2027, month: 3, day: 5 }
const new_vase = Vase { batch: 1, set_up_on: monday }

fn roses() -> Batch {
  Batch {
    label: Label { grower_id: "gerda", flower: :rose, variety: "Avalanche", lot: "" },
    set_up_on: monday,
  }
}

// It's Monday morning, and there's one vase, which Jan has voted to keep.
fn room() -> State {
  var db = State { day: Day { date: monday }, last_batch: 1, last_vase: 2 }
  for id in ["gerda", "keeper", "admin"] { db.insiders.insert(id, ()) }
  db.batches.insert(1, roses())
  db.vases.insert(1, new_vase)
  db.votes.insert((monday, 1, "jan"), :keep)
  db
}

fn unjudged_room() -> State { State { ..room(), votes: store.Table() } }

// Returns whether the rules let someone make this edit. Their id is their role's name, unless
// another is given.
fn is_allowed(
  role: Role,
  id: Str = "",
  before: State = room(),
  date: Date = monday,
  make_edit: fn(edit State),
) -> Bool {
  user_id = if id.is_empty() { role.name } else { id }
  var after = copy before, tx = saved_state.fake_tx(user_id, date.start_of_day() + 9h, role.rank())
  make_edit(edit after)
  saved_state.run_rules(before, after, edit tx)
  tx.broken_rule is none
}

test "only a keeper can set someone else's name" {
  expect is_allowed(:judge, db => db.names.put("judge", "Jan"))
  expect not is_allowed(:judge, db => db.names.put("gerda", "Jan"))
  expect is_allowed(:keeper, db => db.names.put("gerda", "Jan"))
}

test "only a keeper can add, change or delete a batch" (role: Role) {
  expect is_allowed(role, db => db.batches.put(2, roses())) == role.keeps_room()
  expect is_allowed(role, before: unjudged_room(), db => {
    db.vases.remove(1)
    db.batches.remove(1)
  }) == role.keeps_room()
}

fn State.add_vase(edit self, take vase: Vase) {
  @last_vase += 1
  @vases.put(@last_vase, vase)
}

test "only a keeper can add or delete a vase" (role: Role) {
  expect is_allowed(role, db => db.add_vase(new_vase)) == role.keeps_room()
  expect is_allowed(role, before: unjudged_room(), db => db.vases.remove(1)) == role.keeps_room()
}

test "a vase's number is never used again" {
  expect is_allowed(:keeper, db => db.add_vase(new_vase))
  expect not is_allowed(:keeper, db => db.vases.put(each(2, 3), new_vase))
  expect not is_allowed(:keeper, db => { db.last_vase = 1 })
}

test "every vase belongs to a batch" {
  expect not is_allowed(:keeper, db => db.add_vase(Vase { ..new_vase, batch: 2 }))
  expect not is_allowed(:keeper, db => db.batches.remove(1))
}

test "whoever knows who grew a vase is never forgotten" {
  expect not is_allowed(:admin, db => db.insiders.remove("gerda"))
}

// Returns whether the rules let an admin's change give a member this role, without `give_role`.
fn may_give(role: Role, is_insider: Bool, has_batch: Bool = false) -> Bool {
  var tx = saved_state.fake_tx("admin", monday.start_of_day() + 9h, Role.admin.rank())
  member = members.add_account(edit tx, "kees@example.com", members.no_password(), database)
  members.set_role(edit tx, member.id, role.rank(), members.allowed_by_app(), database)
  before = room()
  var after = copy before
  if is_insider { after.add_insider(member.id) }
  if has_batch {
    after.batches.put(2, Batch {
      ..roses(),
      label: Label { ..roses().label, grower_id: member.id },
    })
  }

  saved_state.run_rules(before, after, edit tx)
  tx.broken_rule is none
}

test "a new keeper is known to be an insider, and no insider is made a judge" (role: Role) {
  expect may_give(role, false) == (role is :grower | :judge)
  expect may_give(role, true) == (role is not :judge)
}

test "nobody is made a keeper while they have a batch" (role: Role) {
  expect may_give(role, true, has_batch: true) == (role is :grower)
}

test "whoever acts as a keeper is known to be an insider" (role: Role) {
  expect is_allowed(role, id: "kees", db => db.set_name("kees", "Kees")) == not role.keeps_room()
  expect is_allowed(role, id: "kees", db => db.add_insider("kees"))
}

test "a batch's grower is known to be an insider" {
  var aarts = roses()
  aarts.label.grower_id = "aart"
  expect not is_allowed(:keeper, db => db.batches.put(each(1, 2), aarts))
}

type Voter = jan | joke

data Ballot { day: Int where 1 <= it <= 4, vase: Int where 1 <= it <= 4, voter: Voter }

test "nobody is given a batch that they voted on" (ballots: List<Ballot>) {
  var before = State { ..unjudged_room(), day: Day { date: friday } }
  before.batches.insert(2, roses())
  for number in 2..=4 {
    before.vases.insert(number, Vase { ..new_vase, batch: 1 + number / 3 })
  }

  for ballot in ballots {
    date = monday.plus_days(ballot.day) else panic("no such date")
    before.votes.put((date, ballot.vase, ballot.voter.name), :keep)
  }

  var jans = roses()
  jans.label.grower_id = "jan"
  before.add_insider("jan")
  expect is_allowed(:keeper, before: before, date: friday, db => db.batches.put(1, jans))
    == not ballots.any(ballot => ballot.voter is :jan and ballot.vase <= 2)
}

test "only a judge who doesn't know the growers votes, in their own name" (role: Role) {
  expect is_allowed(role, db => db.votes.put((monday, 1, role.name), :keep)) == (role is :judge)
  expect not is_allowed(role, db => db.votes.remove((monday, 1, "jan")))
  expect not is_allowed(:judge, id: "gerda", db => db.votes.put((monday, 1, "gerda"), :keep))
}

test "a vote only changes on its own day, until that's closed" {
  closed = State { ..room(), day: Day { date: monday, is_closed: true } }
  key = (monday, 1, "jan")
  expect is_allowed(:judge, id: "jan", db => db.votes.remove(key))
  expect not is_allowed(:judge, id: "jan", before: closed, db => db.votes.remove(key))
  expect not is_allowed(:judge, id: "jan", date: tuesday, db => db.votes.remove(key))
  expect not is_allowed(:judge, db => db.votes.put((tuesday, 1, "judge"), :keep))
}

test "a vote is for a standing vase" {
  expect not is_allowed(:judge, db => db.votes.put((monday, 2, "judge"), :keep))
}

test "a closed day with a record is never reopened, nor any earlier one" {
  closed = State { ..room(), day: Day { date: tuesday, is_closed: true } }
  date = each(monday, tuesday)
  expect not is_allowed(:admin, before: closed, date: date, db => { db.day = Day { date } })
}

// A room from before the wrong-clock fix (upgrade.stet). It saved Friday, though its last record is
// on Monday.
fn stuck_room() -> State { State { ..room(), day: Day { date: friday } } }

type Trace = vote | batch | withdrawal | closing

test "an upgrade frees a stuck room once, and only if it has no record after today" (
  trace: Trace?,
) {
  var before = stuck_room()
  before.is_day_upgraded = each(false, true)
  withdrawal = Withdrawal { day: 2, reason: "Knocked over" }
  match trace {
    some(:vote) => before.votes.put((friday, 1, "jan"), :keep)
    some(:batch) => before.add_vase(Vase { ..new_vase, set_up_on: friday })
    some(:withdrawal) => before.vases.put(1, Vase { ..new_vase, withdrawal })
    some(:closing) => before.day.is_closed = true
    none => {}
  }

  (freed, may_free) =
    (Day { date: tuesday, is_closed: true }, trace is none and not before.is_day_upgraded)
  var upgraded = copy before
  upgraded.upgrade_day(tuesday.start_of_day())
  expect upgraded.day == if may_free { freed } else { before.day }
  expect is_allowed(:admin, before: before, date: tuesday, db => {
    (db.day, db.is_day_upgraded) = (freed, true)
  }) == may_free
}

test "a room's day is only upgraded once" {
  upgraded = State { ..stuck_room(), is_day_upgraded: true }
  expect not is_allowed(:admin, before: upgraded, db => { db.is_day_upgraded = false })
}

test "only a keeper closes a day before it's over" (role: Role) {
  expect is_allowed(role, db => db.count_votes()) == role.keeps_room()
  expect is_allowed(role, date: tuesday, db => db.count_votes())
  expect is_allowed(role, date: tuesday, db => {
    db.count_votes()
    db.day.date = tuesday
  }) == role.keeps_room()
}

test "the saved day is the latest on which something was recorded" {
  closed = State { ..unjudged_room(), day: Day { date: monday, is_closed: true } }
  withdrawn = Vase { ..new_vase, withdrawal: Withdrawal { day: 1, reason: "Knocked over" } }
  (moves_day, withdraws) = (each(false, true), each(false, true))
  expect is_allowed(:keeper, before: closed, date: tuesday, db => {
    if moves_day { db.day = Day { date: tuesday } }
    if withdraws { db.vases.put(1, withdrawn) }
  }) == (moves_day == withdraws)

  expect not is_allowed(:keeper, before: closed, date: tuesday, db => db.add_vase(new_vase))
}

test "nothing is recorded for a day that hasn't come" {
  date = each(Date { year: 2027, month: 2, day: 28 }, monday)
  has_come = date == monday
  withdrawn = Vase { ..new_vase, withdrawal: Withdrawal { day: 0, reason: "Knocked over" } }
  expect is_allowed(:judge, date: date, db => db.votes.put((monday, 1, "judge"), :keep)) == has_come
  expect is_allowed(:keeper, date: date, db => db.add_vase(new_vase)) == has_come
  expect is_allowed(:keeper, date: date, db => db.vases.put(1, withdrawn)) == has_come
  expect is_allowed(:keeper, before: unjudged_room(), date: date, db => db.count_votes())
    == has_come
}

fn judged(votes: [Vote]) -> Vase { new_vase.after(Reading.of(0, votes)) }

test "a vase that has left the test never changes" {
  var ended = room()
  ended.vases.put(1, judged([:discard(none)]))
  expect not is_allowed(:admin, before: ended, db => db.vases.put(1, each(new_vase, judged([
    :keep,
  ]))))
  expect not is_allowed(:admin, before: ended, db => db.vases.remove(1))
}

test "a vase's record is only written by closing a day, from its votes" {
  expect not is_allowed(:admin, db => db.vases.put(1, judged([:keep])))
  expect not is_allowed(:admin, db => db.add_vase(judged([:keep])))
  expect not is_allowed(:admin, date: tuesday, db => db.add_vase(Vase {
    batch: 1,
    set_up_on: tuesday,
  }))

  expect not is_allowed(:admin, db => {
    db.count_votes()
    db.vases.put(1, judged([:discard(none)]))
  })
}

test "closing a day counts the votes on every standing vase" {
  expect not is_allowed(:admin, db => { db.day.is_closed = true })
}

test "only a keeper withdraws a vase, and never one that has ended" (role: Role) {
  withdrawal = Withdrawal { day: 0, reason: "Knocked over" }
  expect is_allowed(role, db => db.vases.put(1, Vase { ..new_vase, withdrawal }))
    == role.keeps_room()

  var doomed = room()
  doomed.votes.put((monday, 1, "jan"), :discard(none))
  expect not is_allowed(role, before: doomed, db => {
    db.count_votes()
    db.vases.put(1, Vase { ..judged([:discard(none)]), withdrawal })
  })
}

test "a vase that most of today's voters would discard is never withdrawn" (votes: List<Vote>) {
  var before = unjudged_room()
  for judge, vote in votes { before.votes.put((monday, 1, "judge {judge}"), vote) }
  withdrawn = Vase { ..new_vase, withdrawal: Withdrawal { day: 0, reason: "Knocked over" } }
  expect is_allowed(:keeper, before: before, db => db.vases.put(1, withdrawn))
    == (2 * votes.count(vote => vote is :discard(_)) <= votes.size)
}

test "a vase that has had a vote is never deleted" {
  var judged_earlier = unjudged_room()
  judged_earlier.vases.put(1, judged([:keep]))
  expect not is_allowed(:admin, before: each(room(), judged_earlier), db => db.vases.remove(1))
}

test "if the midnight job is late, the first vote of the day closes the one before" {
  var db = room()
  tx = saved_state.fake_tx("jan", tuesday.start_of_day(), Role.judge.rank())
  db.cast(tx, 1, tuesday, :discard(none))
  expect db.day == Day { date: tuesday } and db.vases.get(1) == judged([:keep])
}

test "if the midnight job is late, a vase that yesterday's votes ended takes no vote today" {
  var db = room()
  db.votes.put((monday, 1, "jan"), :discard(none))
  tx = saved_state.fake_tx("joke", tuesday.start_of_day(), Role.judge.rank())
  expect db.cast(tx, 1, tuesday, :keep) fails e and e.message == "Vase 1 is no longer in the test."
}

test "a vase's votes for a day don't include its neighbors', or another day's" {
  var db = room()
  db.votes.insert((monday, 1, "joke"), :discard(:wilting))
  for key in [(monday, 0), (monday, 2), (monday, 11), (tuesday, 1)] {
    db.votes.insert((key.0, key.1, "jan"), :discard(none))
  }

  expect db.votes_on(monday, 1) == [:keep, :discard(:wilting)]
  expect db.votes_on(tuesday, 2).is_empty()
}

test "no vase's record runs ahead of the room's day" {
  // Other rules stop a change from saving these, so this asks as a start does, from an empty room.
  (open, closed) = (Day { date: monday }, Day { date: monday, is_closed: true })
  expect is_in_step(open, new_vase) and is_in_step(closed, judged([:keep]))
  expect is_in_step(Day { date: tuesday }, judged([:keep]))
  expect not is_in_step(open, judged([:keep]))
  expect not is_in_step(closed, new_vase.after(Reading.of(1, [:keep])))
  expect not is_in_step(closed, Vase { ..new_vase, set_up_on: tuesday })
}

fn is_in_step(room_day: Day, vase: Vase) -> Bool {
  before = State {}
  var after = copy before
  after.day = room_day
  after.vases.put(1, vase)
  records_are_of_closed_days(before, after)
}

// ## Certificates

// It's Friday, and in Gerda's batch 1, eight vases lived 2 days and two lived 1.
fn finished_room() -> State {
  var db = State { ..unjudged_room(), day: Day { date: friday }, last_vase: 10 }
  for number in 1..=10 {
    kept = new_vase.after(Reading.of(if number <= 8 { 2 } else { 1 }, [:keep]))
    db.vases.put(number, kept.after(Reading.of(3, [:discard(none)])))
  }

  db
}

// The best certificate that she can issue there.
fn two_days() -> Certificate {
  Certificate {
    grower_id: "gerda",
    batches: [1],
    statement: certificate.Statement {
      grower: certificate.Grower { name: "Gerda", email: "gerda@example.com" },
      variety: Variety { flower: :rose, name: "Avalanche" },
      days: 2,
      reached: 8,
      finished: 10,
      withdrawn: 0,
      date: friday,
      last_day: Date { year: 2027, month: 6, day: 3 },
    },
  }
}

fn may_issue(issued: Certificate, id: Str = "gerda", before: State = finished_room()) -> Bool {
  is_allowed(
    :grower,
    id: id,
    before: before,
    date: friday,
    db => db.certificates.put("code", issued),
  )
}

test "only its grower issues a certificate, and it has the room's date" {
  expect may_issue(two_days()) and not may_issue(two_days(), id: each("aart", "keeper"))
  var backdated = two_days()
  backdated.statement.date = tuesday
  expect not may_issue(backdated)
  waiting = State { ..finished_room(), day: Day { date: Date { ..friday, day: 6 } } }
  expect not may_issue(two_days(), before: waiting)
}

test "a grower issues at most 50 certificates with the same date" {
  (earlier, is_same_day, is_hers) = (each(49, 50, 60), each(false, true), each(false, true))
  var before = finished_room(), other = Certificate { ..two_days(), ending: :revoked_by_grower }
  if not is_same_day { other.statement.date = tuesday }
  if not is_hers { other.grower_id = "aart" }
  for code in 0..earlier { before.certificates.put("{code}", other) }
  expect may_issue(two_days(), before: before) == (earlier < 50 or not is_same_day or not is_hers)
}

type Lie = longer | more_reached | fewer_finished | other_variety | running_batch

test "four in five of the finished vases behind a certificate reached its days" (lie: Lie) {
  var issued = two_days(), before = finished_room()
  match lie {
    :longer => (issued.statement.days, issued.statement.reached) = (3, 0)
    :more_reached => issued.statement.reached = 9
    :fewer_finished => issued.statement.finished = 8
    :other_variety => issued.statement.variety.flower = :tulip
    :running_batch => before.add_vase(new_vase)
  }

  expect not may_issue(issued, before: before)
}

// Returns whether the rules let someone replace Gerda's certificate, or remove it.
fn may_replace(role: Role, id: Str, was: Certificate, now: Certificate?) -> Bool {
  var before = finished_room()
  before.certificates.put("code", was)
  is_allowed(role, id: id, before: before, date: friday, db => match now {
    some(issued) => db.certificates.put("code", issued)
    none => db.certificates.remove("code")
  })
}

test "what a certificate states never changes, and one that has ended stays so" {
  revoked = Certificate { ..two_days(), ending: :revoked_by_keeper }
  var renamed = copy revoked
  renamed.statement.grower.name = "Aart"
  expect may_replace(:admin, "admin", two_days(), revoked)
  expect not may_replace(:admin, "admin", two_days(), renamed)
  expect not may_replace(:admin, "admin", two_days(), none)
  expect not may_replace(:admin, "admin", revoked, two_days())
}

test "only its grower or a keeper revokes a certificate" (role: Role) {
  by_keeper = Certificate { ..two_days(), ending: :revoked_by_keeper }
  by_grower = Certificate { ..two_days(), ending: :revoked_by_grower }
  expect may_replace(role, role.name, two_days(), by_keeper) == role.keeps_room()
  expect not may_replace(role, role.name, two_days(), by_grower)
  expect may_replace(:grower, "gerda", two_days(), by_grower)
}

// That room, with her certificate, and with two standing vases in her batch 2. They've had no keep
// verdict, so if one is discarded, her recent figure will be 1 once the batch is complete.
fn certified_room() -> State {
  var db = State { ..finished_room(), last_batch: 2 }
  db.certificates.put("code", two_days())
  db.batches.put(2, roses())
  for _ in 0..2 { db.add_vase(Vase { ..new_vase, batch: 2 }) }
  db.votes.put((friday, 11, "jan"), :discard(none))
  db
}

test "a certificate ends once the recent figure is below its days, or one of its batches is moved" {
  var before = certified_room()
  before.votes.put((friday, 12, "jan"), :discard(none))
  (moves, ends) = (each(false, true), each(false, true))
  expect is_allowed(:keeper, before: before, date: friday, db => {
    if moves {
      db.batches.put(1, Batch { ..roses(), label: Label { ..roses().label, flower: :tulip } })
      db.certificates = db.certificates_once_reviewed([roses().label.crop()])
    } else {
      db.count_votes()
    }

    if not ends { db.certificates = copy before.certificates }
  }) == ends
}

test "unless it's revoked, a certificate only ends when a batch is completed or corrected" {
  expect is_allowed(:keeper, before: certified_room(), date: friday, db => db.count_votes())
  expect not is_allowed(:keeper, before: certified_room(), date: friday, db => {
    db.count_votes()
    db.certificates.put("code", Certificate { ..two_days(), ending: :figure_fell(1) })
  })
}

// ## The work of reviewing many certificates

type Many = Int where 1 <= it <= 100

// The ways in which a room can be large, apart from its number of certificates.
data Crowd {
  basis: Int where 1 <= it <= 10,  // How many batches each certificate rests on.
  completing: Many,                // How many of Gerda's batches today's votes will complete.
  are_one_variety: Bool,
  standing: Many,  // How many vases Aart has standing.
  is_falling: Bool,
}

fn State.add_batch(edit self, label: Label, vases: [Vase]) {
  @last_batch += 1
  @batches.put(@last_batch, Batch { label, set_up_on: monday })
  for vase in vases { @add_vase(Vase { ..vase, batch: @last_batch }) }
}

fn crowded_room(crowd: Crowd, certificates: Int) -> State {
  var db = finished_room()
  withdrawn = Vase { ..new_vase, withdrawal: Withdrawal { day: 0, reason: "Knocked over" } }
  for _ in 1..crowd.basis { db.add_batch(roses().label, [withdrawn]) }
  issued = Certificate { ..two_days(), batches: List.filled_by(crowd.basis, index => index + 1) }
  for code in 0..certificates { db.certificates.put("{code}", issued) }

  kept = new_vase.after(Reading.of(if crowd.is_falling { 1 } else { 2 }, [:keep]))
  for index in 0..crowd.completing {
    variety: VarietyName = if crowd.are_one_variety or index == 0 { "Avalanche" } else { "{index}" }
    db.add_batch(Label { ..roses().label, variety }, [kept])
    db.votes.put((friday, db.last_vase, "jan"), :discard(none))
  }

  db.add_insider("aart")
  db.add_batch(Label { ..roses().label, grower_id: "aart" }, List.filled(crowd.standing, new_vase))
  db
}

// At this rate, 99,000 certificates take half of a request's 10 s. A test's CPU time is a count of
// calls and loop passes, so it's the same on any machine.
test "each certificate adds little to a closing and its rules, however large the rest of the room" (
  crowd: Crowd,
) {
  before = crowded_room(crowd, 500)
  expect tasks.isolated(
    limits: tasks.Limits { cpu: :total(25ms) },
    () => is_allowed(:keeper, before: before, date: friday, db => db.count_votes()),
  )
}
