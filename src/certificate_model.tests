// Draws the room's history, and compares every certificate with a slow reading of NOTES.md.
import calls { Seen }
import tasks
import server/scenarios { anonymous, kill, start, wait }
import ./account_helpers { invited }
import ./batch { AtStake }
import ./batches { Details }
import ./certificate { LaterResults, Variety }
import ./certificate_helpers { avalanche }
import ./certificates { Shown }
import ./helpers { TestRoom, alike, correct, details, empty_room, next_day }
import ./main { play }
import ./recent { Sample, recent_by_hand }

// Where a correction may put a batch. Only the first two are Gerda's Avalanche.
type Place = gerdas | respelled | renamed | aarts

type Pick = Int where 0 <= it < 6
type Life = Int where 1 <= it <= 3

type Step =
  | complete_by_withdrawal(batch: Pick)
  | complete_by_closing(batch: Pick)
  | move(batch: Pick, to: Place)
  | revoke(certificate: Pick)
  | restart

data Issued { code: Text, shown: Shown, batches: List<Int> }

// A batch's last vase is standing until a step completes it.
data Model { batches: List<Sample>, places: List<Place>, issued: List<Issued> = [] }

fn Model.is_gerdas(self, index: Int) -> Bool { @places[index] is :gerdas | :respelled }

// Her Avalanche batches under their own numbers. Any other is left empty, and running.
fn Model.own(self) -> List<Sample> {
  List.filled_by(@batches.size, index => {
    if @is_gerdas(index) { copy @batches[index] } else { Sample { standing: 1 } }
  })
}

fn Model.end_unfounded(edit self) {
  days = recent_by_hand(@own()).1?.days
  for index in 0..@issued.size {
    has_moved = @issued[index].batches.any(number => not @is_gerdas(number - 1))
    if has_moved or (days else 0) < @issued[index].shown.statement.days {
      @issued[index].shown.is_valid = false
    }
  }
}

// What a link should show now. Later tests are her complete Avalanche batches after its own.
fn Model.shown(self, issued: Issued) -> Shown {
  if not issued.shown.is_valid { return Shown { ..issued.shown, later: none } }
  var later = LaterResults { reached: 0, finished: 0, withdrawn: 0 }
  for index, batch in @own() {
    if batch.standing > 0 or issued.batches.any(number => number >= index + 1) { continue }
    later.reached += batch.lives.count(life => life >= issued.shown.statement.days)
    later.finished += batch.lives.size
    later.withdrawn += batch.withdrawn
  }

  Shown { ..issued.shown, later }
}

fn Model.issue(edit self, room: TestRoom, days: Int) {
  first = @places.find_where(place => place is :gerdas | :respelled) else return
  name = if @places[first] is :respelled { "AVALANCHE" } else { "Avalanche" }
  issuing = Server.certificates.issue(first + 1, Seen.of(Variety { flower: :rose, name }), days)
  (numbers, figure) = recent_by_hand(@own())
  all_lives = @own().flat_map(batch => copy batch.lives).sorted()
  if figure is none or days > min(figure?.days else 0, all_lives[all_lives.size / 5]) {
    expect room.gerda.send(issuing) fails e and e.kind is :invalid
    return
  }

  code = room.gerda.send(issuing)
  shown = anonymous().send(Server.certificates.open(code))
  (stated, behind) = (shown.statement, numbers.map(number => copy @batches[number - 1]))
  lives = behind.flat_map(batch => copy batch.lives)
  expect shown.is_valid and stated.days == days and stated.variety.name == name
  expect (stated.reached, stated.finished) == (lives.count(life => life >= days), lives.size)
  expect stated.withdrawn == behind.sum(batch => batch.withdrawn)
  @issued.push(Issued { code, shown, batches: numbers })
}

fn Model.valid_codes(self) -> List<Text> {
  @issued.filter(it => it.shown.is_valid).map(it => copy it.code)
}

// `ending` has the valid certificates that this correction should end. It's refused until the
// keeper has been warned of them all.
fn expect_warning(room: TestRoom, batch: Int, now: Details, ending: List<Text>) {
  at_stake = room.keeper.send(Server.batch.at_stake(batch, now))
  expect at_stake
    == if ending.is_empty() { [] } else { [AtStake { grower: "gerda", codes: ending }] }
  for unwarned in ending {
    others = ending.filter(code => code != unwarned)
    expect correct(room.keeper, batch, now, warned: others) fails e and e.code == "unwarned"
  }
}

fn Model.follow(edit self, room: TestRoom, aart_id: Text, step: Step) {
  match step {
    :complete_by_withdrawal(index) if @batches[index].standing > 0 => {
      room.keeper.send(Server.batch.withdraw(6 * (index + 1), "Knocked over"))
      @batches[index] = Sample { lives: @batches[index].lives, withdrawn: 1 }
    }
    :complete_by_closing(index) if @batches[index].standing > 0 => {
      room.vote_on(6 * (index + 1), :discard(none))
      next_day()
      @batches[index] = Sample { lives: @batches[index].lives + [0] }
    }
    :move(index, place) => {
      now = match place {
        :gerdas => details(room.gerda_id, "Avalanche")
        :respelled => details(room.gerda_id, "AVALANCHE")
        :renamed => details(room.gerda_id, "Red Naomi")
        :aarts => details(aart_id, "Avalanche")
      }

      were_valid = @valid_codes()
      @places[index] = place
      @end_unfounded()
      ending = were_valid.filter(code => not @valid_codes().has(code))
      expect_warning(room, index + 1, now, ending)
      correct(room.keeper, index + 1, now, warned: ending)
    }
    :revoke(index) if index < @issued.size => {
      room.keeper.send(Server.certificates.revoke(@issued[index].code))
      @issued[index].shown.is_valid = false
    }
    :restart => {
      kill()
      start([])
    }
    else => {}
  }

  @end_unfounded()
}

test "whatever happens to the batches, each link shows what NOTES.md says" (
  lives: [Life; 6],
  steps: [(Step, Life); 12],
) with scenarios {
  set_time_limit(5m)
  play(() => {
    (room, (_, aart_id)) = (empty_room(), invited("aart"))
    room.test_batches(lives.map(life => alike(5, life)), standing: 1)
    var model = Model {
      batches: lives.map(life => Sample { ..recent.alike(5, life), standing: 1 }),
      places: List.filled(6, Place.gerdas),
    }

    for index in [1, 2] { model.follow(room, aart_id, :complete_by_withdrawal(index)) }
    for (step, days) in steps {
      model.issue(room, days)
      model.follow(room, aart_id, step)
      for issued in model.issued {
        expect anonymous().send(Server.certificates.open(issued.code)) == model.shown(issued)
      }
    }
  })
}

test "a certificate that races the fall of its figure is refused, or else ends" with scenarios {
  play(() => {
    room = empty_room()
    room.test_batches([alike(20, 2), alike(10, 2)])
    room.test_batches([alike(3, 1)], standing: 1)
    delay = each(0ms, 1s)
    issuing = Server.certificates.issue(1, Seen.of(avalanche), 2)
    (statuses, _) = simulate(
      only: [],
      () => tasks.all(
        () => tasks.map_index(2, _ => room.gerda.post_call(issuing).status()),
        () => {
          wait(delay)
          room.keeper.send(Server.batch.withdraw(34, "Knocked over"))
        },
      ),
    )

    listed = room.gerda.send(Server.certificates.list(none))
    expect statuses.all(status => status == 200 or status == 400)
    expect listed.size == statuses.count(status => status == 200)
    for issued in listed { expect issued.ending == :figure_fell(1) }
  })
}
