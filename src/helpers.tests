// Helpers for the scenes that need a room with people and vases in it.
import calls { Seen }
import time { Date }
import server/scenarios { TestClient, move_clock, wait }
import ../share/flowers { Flower }
import ./account { signed_in }
import ./batches { Details }
import ./closing { Closing }
import ./people { invited }
import ./state { VarietyName, VaseCount }
import ./vase { Vote }
import ./judging

pub fn details(grower_id: Str, variety: VarietyName, flower: Flower = :rose) -> Details {
  Details { grower_id, flower, variety, lot: "" }
}

// Returns the new batch's number.
pub fn set_up(
  keeper: TestClient,
  grower_id: Str,
  variety: VarietyName,
  count: VaseCount,
  flower: Flower = :rose,
) -> Int {
  keeper.send(Server.batches.set_up(details(grower_id, variety, flower: flower), count))
}

// A scene starts on the morning of March 1.
pub fn march(day: Int) -> Date { Date.of(2027, 3, day) else panic("March has no such day") }

pub fn next_day() {
  move_clock(24h)
  wait(5s)
}

pub data Cast { keeper: TestClient, gerda: TestClient, gerda_id: Text, judges: List<TestClient> }

// Returns a room with three judges, in which Gerda has `count` vases of the rose Avalanche.
pub fn room_with(count: VaseCount) -> Cast {
  (keeper, (gerda, gerda_id)) = (signed_in("admin"), invited("gerda"))
  judges = ["jan", "joke", "joris"].map(name => invited(name, :judge).0)
  _ = set_up(keeper, gerda_id, "Avalanche", count)
  Cast { keeper, gerda, gerda_id, judges }
}

// `votes` has a word for each vase from number 1 on, with a letter for each judge: k keeps it, d
// discards it, w discards it as wilting, and - is no vote.
pub fn Cast.vote(self, votes: Str) {
  date = @judges[0].send(Server.judging.round()).date
  for index, word in votes.words().list() {
    for position, letter in word.bytes {
      vote: Vote = match letter {
        'k' => :keep
        'd' => :discard(none)
        'w' => :discard(:wilting)
        else => continue
      }

      @judges[position].send(Server.judging.vote(index + 1, date, vote))
    }
  }
}

pub fn Cast.close(self, day: Int, ending: List<Int>) {
  @keeper.send(Server.closing.close_day(Seen.of(Closing { date: march(day), ending })))
}

pub fn Cast.standing(self) -> List<Int> {
  @judges[0].send(Server.judging.round()).vases.map(vase => vase.number)
}
