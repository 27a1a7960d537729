// Runs the built server on very large rooms, since only it shows
// whether a change fits a request's limits. The rooms are written here, where no rule applies.
//
// Don't run `stet accept` on this file, though check suggests it. With a record of their own types,
// the server would refuse these rooms as another release's.
import error
import exec
import json { Json }
import settings
import tasks
import time { Date }
import web
import server/members
import server/rules
import server/saved_state { Tx }
import server/store
import /src/certificate { Certificate, Grower, Statement, Variety }
import /src/day { Day }
import /src/roles { Role }
import /src/state { Batch, Label, UserName, VarietyName }
import /src/vase { Reading, Vase, Vote }

// The server's State, with its tables in the open.
type Room {
  names: store.Table<Text, UserName> = store.Table(),
  insiders: store.Table<Text, ()> = store.Table(),
  batches: store.Table<Int, Batch> = store.Table(),
  vases: store.Table<Int, Vase> = store.Table(),
  votes: store.Table<(Date, Int, Text), Vote> = store.Table(),
  certificates: store.Table<Text, Certificate> = store.Table(),
  day: Day = day.before_first_day,
  is_day_upgraded: Bool = false,
  last_batch: Int = 0,
  last_vase: Int = 0,
}

Room is store.Tables

Room is saved_state.Stored {
  keeps_members = true
  keeps_jobs = true

  fn rules(_before: Room, _after: Room, edit _tx: Tx) {}
}

const database = saved_state.Database<Room>.new()

fn main() {
  // No room here is meant to see the date change under it.
  if day.today(Clock.now()) != day.today(Clock.now() + 3m) { _ = tasks.sleep(3m) }
  today = day.today(Clock.now())

  close_by_keeper("by-keeper", today, "Avalanche")
  close_at_midnight("at-midnight", today)

  // The longest names make each certificate several times as large.
  close_by_keeper("long-names", today, "𠮷".repeat(60), gerdas_name: "𠮷".repeat(100))

  correct_batch("correction", today)
  remove_admin("invitations")
}

fn close_by_keeper(
  folder: Setting,
  today: Date,
  variety: VarietyName,
  gerdas_name: UserName = "Gerda",
) {
  code = write_room("{folder}", today, variety, gerdas_name)
  with_server(folder, () => {
    closing =
      json.fill(`{"seen": {"date": ?, "ending": ?}}`, today, List.filled_by(10, i => 11 + i))
    _ = call(sign_in("keeper"), "closing", "close_day", closing)
    check_all_ended(code)
  })
}

fn close_at_midnight(folder: Setting, today: Date) {
  code = write_room("{folder}", days_before(today, 1), "Avalanche", "Gerda")
  with_server(folder, () => {
    wait_until("the day is closed", () => not is_valid(code))
    check_all_ended(code)
    vote = json.fill(`{"number": 21, "date": ?, "vote": "keep"}`, today)
    _ = call(sign_in("jan"), "judging", "vote", vote)
  })
}

data Details is Json { grower_id: Text, flower: Text, variety: Text, lot: Text }
data Labeled is Json { details: Details }
data AtStake is Json { codes: List<Text> }

fn correct_batch(folder: Setting, today: Date) {
  code = write_room("{folder}", today, "Avalanche", "Gerda")
  with_server(folder, () => {
    keeper = sign_in("keeper")
    was = copy call(keeper, "batch", "get", `{"number": 1}`).parse_json<Labeled>().details
    now = Details { ..was, variety: "Avalanchee" }
    asking = json.fill(`{"number": 1, "details": ?}`, now)
    at_stake = call(keeper, "batch", "at_stake", asking).parse_json<List<AtStake>>()
    correction = json.fill(
      `{"number": 1, "change": {"was": ?, "now": ?}, "warned": ?}`,
      was,
      now,
      at_stake[0].codes,
    )
    _ = call(keeper, "batch", "correct", correction)
    check_all_ended(code)
  })
}

fn remove_admin(folder: Setting) {
  removal = json.fill(`{"id": ?, "is_disabled": true}`, write_invitations("{folder}"))
  with_server(folder, () => {
    admin = sign_in("admin")
    _ = call(admin, "people", "set_disabled", removal)
    if call(admin, "people", "list", "\{}").lossy_text().contains("guest") {
      fail error.other("every invitation should have been withdrawn")
    }
  })
}

fn check_all_ended(code: Str) {
  listed = call(sign_in("gerda"), "certificates", "list", "\{}").parse_json<List<Status>>()
  if is_valid(code) or listed.size != 99_000 or listed.any(it => it.is_valid) {
    fail error.other("Gerda should have 99,000 certificates, and none should be valid")
  }
}

// ## Writing a room

// Gerda's batch 1 has ten roses that lived 6 days, and she has 99,000 certificates for 6 days. Her
// batch 2 has ten that were last kept on day 2, and which Jan has voted to discard on this day.
// Aart has 960 vases standing. Returns the code of one of the certificates.
fn write_room(folder: Path, date: Date, variety: VarietyName, gerdas_name: UserName) -> Text {
  with saved_state.Store = database.open_in(folder, state.store_options) {
    password = members.hash_password("a-password", database)
    database.change(rules.no_caller(), (room, tx) => {
      (room.day, room.is_day_upgraded) = (Day { date }, true)
      _ = room.add_person(edit tx, "keeper", :admin, password)
      jan = room.add_person(edit tx, "jan", :judge, password)
      gerda = room.add_person(edit tx, "gerda", :grower, password)
      aart = room.add_person(edit tx, "aart", :grower, password)
      room.add_batch(gerda, variety, 10, [Reading.of(6, [:keep]), Reading.of(7, [:discard(none)])])
      room.add_batch(gerda, variety, 10, [Reading.of(2, [:keep])])
      for _ in 0..40 { room.add_batch(aart, variety, 24, []) }
      for number in 11..=20 { room.votes.put((date, number, jan), :discard(none)) }
      issued = six_days(gerda, gerdas_name, variety, date)
      codes = List.filled_by(99_000, _ => tx.new_id())
      for code in codes { room.certificates.insert(code, issued) }
      copy codes[0]
    })
  }
}

// Kees has invited 100,000 admins. Returns his id.
fn write_invitations(folder: Path) -> Text {
  with saved_state.Store = database.open_in(folder, state.store_options) {
    password = members.hash_password("a-password", database)
    database.change(rules.no_caller(), (room, tx) => {
      _ = room.add_person(edit tx, "admin", :admin, password)
      for index in 0..100_000 {
        _ = room.add_person(edit tx, "guest{index}", :admin, members.no_password())
      }

      room.add_person(edit tx, "kees", :admin, password)
    })
  }
}

fn Room.add_person(
  edit self,
  edit tx: Tx,
  name: UserName,
  role: Role,
  password: members.PasswordHash,
) -> Text {
  address: Text = "{name}@example.com"
  id = copy members.add_account(edit tx, address, password, database).id
  members.confirm_address(edit tx, id, address, members.allowed_by_app(), database)
  members.set_role(edit tx, id, role.rank(), members.allowed_by_app(), database)
  @names.put(id, name)
  if role is not :judge { @insiders.put(id, ()) }
  id
}

fn Room.add_batch(
  edit self,
  grower_id: Str,
  variety: VarietyName,
  count: Int,
  readings: List<Reading>,
) {
  set_up_on = days_before(@day.date, 8)
  label = Label { grower_id, flower: :rose, variety, lot: "" }
  @last_batch += 1
  @batches.insert(@last_batch, Batch { label, set_up_on })
  for _ in 0..count {
    @last_vase += 1
    @vases.insert(@last_vase, Vase { batch: @last_batch, set_up_on, readings })
  }
}

fn six_days(grower_id: Str, name: Str, variety: Str, date: Date) -> Certificate {
  Certificate {
    grower_id,
    batches: [1],
    statement: Statement {
      grower: Grower { name, email: "gerda@example.com" },
      variety: Variety { flower: :rose, name: variety },
      days: 6,
      reached: 10,
      finished: 10,
      withdrawn: 0,
      date,
      last_day: days_before(date, -90),
    },
  }
}

fn days_before(date: Date, days: Int) -> Date { date.plus_days(-days) else panic("no such date") }

// ## Calling the server

fn with_server<E>(folder: Setting, scene: fn() fails E) {
  program = settings.path("PROGRAM") else fail error.other("PROGRAM isn't set")
  options = exec.Start { settings: [exec.EnvVar { name: "DATA", value: folder }], error: :inherit }
  :started(server) = exec.start("{program}", options) else fail error.other("it didn't start")
  wait_until("the server is ready", () => web.send("{site()}/healthz") is :response(_))
  scene()
  _ = exec.stop(server, :term, 10s)
}

fn site() -> Url { settings.url("URL") else fail error.other("URL isn't set") }

fn wait_until<E>(what: Literal, condition: fn() -> Bool fails E) {
  deadline = Clock.now() + 30s
  while not condition() {
    if Clock.now() > deadline { fail error.other("gave up waiting until {what}") }
    _ = tasks.sleep(100ms)
  }
}

// Returns the session's cookie.
fn sign_in(name: Str) -> Text {
  login = json.fill(`{"email": ?, "password": "a-password"}`, "{name}@example.com")
  reply = call("", "account", "sign_in", login)
  cookie = reply.header("set-cookie") else fail error.other("there's no cookie")
  Text(cookie.cut(';').0)
}

// Fails unless the call succeeds.
fn call(cookie: Str, file: Str, name: Str, arguments: Str) -> web.Response {
  request = web.Request {
    method: "POST",
    body: :json(arguments),
    headers: [("cookie", cookie)],
    credential_headers: web.allow_credential_headers(),
    timeout: 60s,
  }

  :response(reply) =
    web.send("{site()}/_calls/{file}/{name}", request) else fail error.other("{name} got no reply")
  if not reply.ok() {
    fail error.other("{name} got {reply.status}: {reply.lossy_text()}")
  }

  reply
}

data Status is Json { is_valid: Bool }

fn is_valid(code: Str) -> Bool {
  call("", "certificates", "open", json.fill(`{"code": ?}`, code)).parse_json<Status>().is_valid
}
