// Helpers for the scenes that need a room with people and vases in it.
import calls { Edit, ExportCall, Seen }
import time { Date }
import server/scenarios { Reply, TestClient, move_clock, wait }
import ../share/flowers { Flower }
import ./account_helpers { invited, signed_in }
import ./batch
import ./batches { Details }
import ./closing { Closing }
import ./judging
import ./state { VarietyName, VaseCount }
import ./vase { Vote }

// Whether a call was saved or refused. A crash or a broken rule gives 500, and fails the test.
pub fn is_saved(reply: Reply) -> Bool {
  expect reply.status() < 500
  reply.status() == 200
}

// ## Batches

pub fn details(grower_id: Str, variety: VarietyName, flower: Flower = :rose) -> Details {
  Details { grower_id, flower, variety, lot: "" }
}

// Returns the new batch's number.
pub fn set_up(
  keeper: TestClient,
  grower_id: Str,
  variety: VarietyName,
  count: VaseCount,
  flower: Flower = :rose,
) -> Int {
  keeper.send(Server.batches.set_up(details(grower_id, variety, flower: flower), count))
}

pub fn label_of(keeper: TestClient, batch: Int) -> Details {
  copy keeper.send(Server.batch.get(batch)).details
}

// The call that a form would make, if it were opened now, or when the label `was` another. `warned`
// has the codes of the certificates that the keeper has agreed to end.
pub fn correction(
  keeper: TestClient,
  batch: Int,
  label: Details,
  warned: List<Text> = [],
  was: Details? = none,
) -> ExportCall<Details> {
  Server.batch.correct(batch, Edit.of(was else label_of(keeper, batch), label), warned)
}

pub fn correct(
  keeper: TestClient,
  batch: Int,
  label: Details,
  warned: List<Text> = [],
  was: Details? = none,
) {
  _ = keeper.send(correction(keeper, batch, label, warned: warned, was: was))
}

// The codes of the valid certificates that this correction would end.
pub fn warning_for(keeper: TestClient, batch: Int, label: Details) -> List<Text> {
  keeper.send(Server.batch.at_stake(batch, label)).flat_map(it => copy it.codes)
}

// The keeper agrees to end whatever they're warned of.
pub fn correct_anyway(keeper: TestClient, batch: Int, label: Details) {
  correct(keeper, batch, label, warned: warning_for(keeper, batch, label))
}

// ## Dates

pub fn date_of(text: Str) -> Date { Date.parse(text) else panic("no such date") }

// A scene starts on the morning of March 1.
pub fn march(day: Int) -> Date { Date.of(2027, 3, day) else panic("March has no such day") }

pub fn jump(days: Int) {
  move_clock(24h * days)
  wait(5s)
}

pub fn next_day() { jump(1) }

// ## Rooms

// A room's people, each signed in.
pub data TestRoom {
  keeper: TestClient,
  gerda: TestClient,
  gerda_id: Text,
  judges: List<TestClient>,
}

// Returns a room with three judges, and with Gerda as its grower.
pub fn empty_room() -> TestRoom {
  (keeper, (gerda, gerda_id)) = (signed_in("admin"), invited("gerda"))
  judges = ["jan", "joke", "joris"].map(name => invited(name, :judge).0)
  TestRoom { keeper, gerda, gerda_id, judges }
}

// Gerda has `count` vases of the rose Avalanche.
pub fn room_with(count: VaseCount) -> TestRoom {
  room = empty_room()
  _ = set_up(room.keeper, room.gerda_id, "Avalanche", count)
  room
}

// A session only lasts 30 days by the clock.
pub fn signed_in_again(room: TestRoom) -> TestRoom {
  judges = ["jan", "joke", "joris"].map(name => signed_in(name))
  TestRoom { ..room, keeper: signed_in("admin"), gerda: signed_in("gerda"), judges }
}

// ## Votes and lives

// `votes` has a word for each vase from number 1 on, with a letter for each judge: k keeps it, d
// discards it, w discards it as wilting, and - is no vote.
pub fn TestRoom.vote(self, votes: Str) {
  date = @judges[0].send(Server.judging.round()).date
  for index, word in votes.words().list() {
    for position, letter in word.bytes {
      vote: Vote = match letter {
        'k' => :keep
        'd' => :discard(none)
        'w' => :discard(:wilting)
        else => continue
      }

      @judges[position].send(Server.judging.vote(index + 1, date, vote))
    }
  }
}

// Has the first judge vote today.
pub fn TestRoom.vote_on(self, number: Int, vote: Vote) {
  date = @judges[0].send(Server.judging.round()).date
  @judges[0].send(Server.judging.vote(number, date, vote))
}

pub fn TestRoom.close(self, day: Int, ending: List<Int>) {
  @keeper.send(Server.closing.close_day(Seen.of(Closing { date: march(day), ending })))
}

pub fn TestRoom.standing(self) -> List<Int> {
  @judges[0].send(Server.judging.round()).vases.map(vase => vase.number)
}

// Has a judge keep each of these new vases on the last day of its life, or on every day of it, and
// discard it on the next. `lives` is by vase number. It returns on the day after the last has
// ended.
pub fn live_out(judge: TestClient, lives: Map<Int, Int>, is_kept_daily: Bool = false) {
  for day in 0..=(lives.values().max() else 0) + 1 {
    date = judge.send(Server.judging.round()).date
    for number, life in lives {
      is_kept = day == life or (is_kept_daily and day < life)
      if is_kept { judge.send(Server.judging.vote(number, date, :keep)) }
      if day == life + 1 {
        judge.send(Server.judging.vote(number, date, :discard(:wilting)))
      }
    }

    next_day()
  }
}

// Gives these lives to the vases from number 1 on, and leaves any others standing.
pub fn TestRoom.test_vases(self, lives: [Int]) {
  var by_number = Map<Int, Int>()
  for index, life in lives { by_number[index + 1] = life }
  live_out(@judges[0], by_number, is_kept_daily: true)
}

// Sets up a batch of Avalanche roses for each list of lives, and gives its vases those lives. Each
// batch has `standing` more vases, which get no votes.
pub fn TestRoom.test_batches(
  self,
  batches: [List<Int>],
  standing: Size = 0,
  grower_id: Text? = none,
) {
  var lives = Map<Int, Int>()
  for batch in batches {
    number = set_up(@keeper, grower_id else @gerda_id, "Avalanche", batch.size + standing)
    vases = copy @keeper.send(Server.batch.get(number)).vases
    for index, life in batch { lives[vases[index].number] = life }
  }

  live_out(@judges[0], lives)
}

pub fn alike(count: Size, life: Int) -> List<Int> { List.filled(count, life) }

// Gerda's promise is 11 days, and her recent figure is 6. The batches have vases 1 to 50.
pub fn usual_room() -> TestRoom {
  room = empty_room()
  room.test_batches([alike(20, 11), alike(20, 11), [5, 6, 7, 7, 8], [4, 7, 7, 8, 9]])
  room
}
