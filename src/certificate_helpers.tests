// Helpers for the scenes in which certificates are issued.
import calls { Seen }
import server/scenarios { TestClient, anonymous }
import ./certificate { Ending, Variety }
import ./certificates { Shown }
import ./day
import ./helpers { TestRoom, date_of, jump, signed_in_again, usual_room }

pub const avalanche = Variety { flower: :rose, name: "Avalanche" }

pub fn set_clock(date: Str) {
  jump(date_of(date).day_number() - day.today(Clock.now()).day_number())
}

// Sets the clock, and signs everyone in again.
pub fn on_date(room: TestRoom, date: Str) -> TestRoom {
  set_clock(date)
  signed_in_again(room)
}

pub fn certify(grower: TestClient, days: Int, batch: Int = 1) -> Text {
  grower.send(Server.certificates.issue(batch, Seen.of(avalanche), days))
}

pub fn shown_at(code: Str) -> Shown { anonymous().send(Server.certificates.open(code)) }

pub fn are_valid(codes: [Text]) -> List<Bool> { codes.map(code => shown_at(code).is_valid) }

// Its days, and how many vases reached them, finished and were withdrawn.
pub fn figures_at(code: Str) -> (Int, Int, Int, Int) {
  stated = copy shown_at(code).statement
  (stated.days, stated.reached, stated.finished, stated.withdrawn)
}

pub fn once_ended(shown: Shown) -> Shown { Shown { ..shown, is_valid: false, later: none } }

// Why each of Gerda's certificates has ended, oldest first. She and the keeper are told the same.
pub fn endings(room: TestRoom) -> List<Ending?> {
  hers = room.gerda.send(Server.certificates.list(none))
  expect room.keeper.send(Server.certificates.list(room.gerda_id)) == hers
  hers.map(it => it.ending).reversed()
}

// The usual room on June 1, with the codes of Gerda's certificates for 6 days and for 5.
pub fn certified_room() -> (TestRoom, List<Text>) {
  room = on_date(usual_room(), "2027-06-01")
  codes = [6, 5].map(days => certify(room.gerda, days))
  (room, codes)
}

// Batch 5 has had ten of its twelve vases reach 6 days.
pub fn retested_room() -> (TestRoom, List<Text>) {
  (room, codes) = certified_room()
  room.test_batches([[5, 5, 6, 7, 7, 8, 8, 9, 9, 10, 10, 11]])
  (room, codes)
}
