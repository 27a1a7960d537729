// What the room does when the server's clock jumps, and is put right.
import calls { Seen }
import tasks
import time { Date }
import server/scenarios { Reply, TestClient, kill, move_clock, start, wait }
import ./batch
import ./batches
import ./closing { Closing }
import ./helpers {
  TestRoom, details, is_saved, jump, march, next_day, room_with, set_up, signed_in_again,
}
import ./judging
import ./main { play }
import ./results
import ./room
import ./vase { Vote }

const april_1 = Date { year: 2027, month: 4, day: 1 }

fn round_day(room: TestRoom) -> (Date, Bool) {
  round = room.judges[0].send(Server.judging.round())
  (round.date, round.is_closed)
}

test "five seconds of a wrong clock close the day that has votes, and no later one" with scenarios {
  play(() => {
    var room = room_with(2)
    next_day()
    room.vote("k k")
    move_clock(24h * 30)
    if each(false, true) {
      kill()
      start([])
    }

    wait(5s)
    jump(-30)
    room = signed_in_again(room)
    expect round_day(room) == (march(2), true)
    expect room.judges[1].send(Server.judging.vote(1, march(2), :keep)) fails e
      and e.message == "That day has been closed, so its votes are final."

    next_day()
    expect round_day(room) == (march(3), false)
    expect room.keeper.send(Server.room.today()).vases.map(vase => vase.day) == [2, 2]
    room.vote("kkk kkk")
    new_batch = set_up(room.keeper, room.gerda_id, "Red Naomi", 1)
    expect room.keeper.send(Server.batch.get(new_batch)).set_up_on == march(3)

    next_day()
    room.vote("ddd ddd")
    room.close(4, [1, 2])
    vases = room.gerda.send(Server.results.report(1)).vases
    expect vases.map(vase => vase.life) == [2, 2]
    for vase in vases { expect vase.days.map(mark => mark.day) == [0, 1, 2, 3] }
  })
}

test "a day with nothing recorded is still open after a wrong clock, and closes at midnight"
    with scenarios {
  play(() => {
    var room = room_with(2)
    room.vote("kkk kkk")
    next_day()
    jump(30)
    jump(-30)
    room = signed_in_again(room)
    expect round_day(room) == (march(2), false)
    room.vote("ddd kkk")
    move_clock(13h + 57m)
    wait(1m)
    expect room.standing() == [1, 2]
    wait(2m)
    expect room.standing() == [2]
  })
}

test "a day closes at midnight even if a wrong clock has passed that midnight before"
    with scenarios {
  play(() => {
    room = room_with(2)
    next_day()
    jump(1)
    jump(-1)
    room.vote("ddd kkk")
    next_day()
    expect room.standing() == [2]
  })
}

test "after a vote under a wrong clock, the room waits, and gives both dates" with scenarios {
  play(() => {
    var room = room_with(2)
    next_day()
    room.vote("k k")
    jump(30)
    room = signed_in_again(room)
    room.vote("k -")
    if each(false, true) { room.judges[0].send(Server.judging.vote(1, april_1, none)) }
    jump(-30)
    next_day()

    (jan, keeper, date) = (room.judges[0], room.keeper, each(march(3), april_1))
    refusals = [
      jan.post_call(Server.judging.vote(2, date, :keep)),
      keeper.post_call(Server.batches.set_up(details(room.gerda_id, "Red Naomi"), 1)),
      keeper.post_call(Server.batch.withdraw(2, "Knocked over")),
      keeper.post_call(Server.closing.close_day(Seen.of(Closing { date, ending: [] }))),
    ]

    for refusal in refusals {
      expect refusal.status() == 400
      expect refusal.contains("has reached 2027-04-01, but the server's clock says 2027-03-03")
    }
  })
}

test "a day that the keeper has closed stays closed, wherever the clock goes" with scenarios {
  play(() => {
    var room = room_with(2)
    next_day()
    room.vote("ddd ---")
    room.close(2, [1])
    for days in [30, -31, 1] {
      jump(days)
      room = signed_in_again(room)
      for date in [march(1), march(2)] {
        for vase in [1, 2] {
          expect room.judges[0].send(Server.judging.vote(vase, date, :keep)) fails e
            and e.message.contains("has been closed")
        }
      }

      expect room.keeper.send(Server.batch.get(1)).vases[0].status is :finished
    }

    next_day()
    expect round_day(room) == (march(3), false) and room.standing() == [2]
    room.vote("--- kkk")
  })
}

test "votes that race a jump of the clock are each either counted or refused" with scenarios {
  play(() => {
    room = room_with(1)
    delay = each(0ms, 1ms, 1s)
    (is_accepted, _) = simulate(
      only: [],
      () => tasks.all(
        () => tasks.map_index(3, i => {
          wait(2s * i)
          is_saved(room.judges[i].post_call(Server.judging.vote(1, march(1), :keep)))
        }),
        () => {
          wait(delay)
          jump(7)
          jump(-7)
        },
      ),
    )

    expect round_day(room) == (march(1), true)
    mark = room.keeper.send(Server.batch.get(1)).vases[0].days[0]
    expect mark.keeps == is_accepted.count(it => it)
  })
}

// ## Whatever the clock does

type MarchDay = Int where 1 <= it <= 5

type Step =
  | clock_shows(MarchDay)
  | restart_on(MarchDay)
  | keep_today
  | keep_on(MarchDay)
  | take_back
  | set_up
  | withdraw
  | close

// The room as NOTES.md describes it, in days of March. `kept` has the days on which Jan has a vote
// on vase 1.
data Calendar {
  clock: Int = 1,
  recorded: List<Int> = [1],
  closed: List<Int> = [],
  kept: Set<Int> = Set(),
}

fn Calendar.latest(self) -> Int { @recorded.max() else panic("a batch was set up on March 1") }

fn Calendar.today(self) -> Int { max(@clock, @latest()) }

fn Calendar.is_open(self, day: Int) -> Bool { day == @today() and not @closed.has(day) }

fn Calendar.set_clock(edit self, day: Int) {
  @clock = day
  @closed.append(@recorded.filter(recorded => recorded < day))
}

// Takes the step both on the server and in the model, and expects them to agree on whether it's
// allowed.
fn Calendar.follow(edit self, room: TestRoom, step: Step, spare_vase: Int) {
  (jan, keeper, is_on_time) = (room.judges[0], room.keeper, @clock >= @latest())
  match step {
    :clock_shows(day) => {
      jump(day - @clock)
      @set_clock(day)
    }
    :restart_on(day) => {
      kill()
      move_clock(24h * (day - @clock))
      start([])
      wait(5s)
      @set_clock(day)
    }
    :keep_today => @vote(jan, @clock, :keep)
    :keep_on(day) => @vote(jan, day, :keep)
    :take_back => @vote(jan, @clock, none)
    :set_up => {
      setting_up = Server.batches.set_up(details(room.gerda_id, "Red Naomi"), 1)
      @record(keeper.post_call(setting_up), is_on_time)
    }
    :withdraw => @record(keeper.post_call(Server.batch.withdraw(spare_vase, "Fell")), is_on_time)
    :close => {
      seen = Seen.of(Closing { date: march(@today()), ending: [] })
      is_allowed = @is_open(@clock)
      @record(keeper.post_call(Server.closing.close_day(seen)), is_allowed)
      if is_allowed { @closed.push(@clock) }
    }
  }
}

fn Calendar.record(edit self, reply: Reply, is_allowed: Bool) {
  expect reply.status() == if is_allowed { 200 } else { 400 }
  if is_allowed { @recorded.push(@clock) }
}

fn Calendar.vote(edit self, jan: TestClient, day: Int, vote: Vote?) {
  is_allowed = day == @clock and @is_open(day)
  reply = jan.post_call(Server.judging.vote(1, march(day), vote))
  expect reply.status() == if is_allowed { 200 } else { 400 }
  if not is_allowed { return }

  // Taking back a vote that was never cast records nothing.
  if vote is none {
    _ = @kept.swap_remove(day)
  } else {
    @kept.add(day)
    @recorded.push(day)
  }
}

test "whatever the clock does, the room follows it as far back as its latest record" (
  steps: [Step; 20],
) with scenarios {
  set_time_limit(5m)
  play(() => {
    room = room_with(21)
    var calendar = Calendar {}
    for index, step in steps {
      calendar.follow(room, step, index + 2)
      today = calendar.today()
      expect round_day(room) == (march(today), not calendar.is_open(today))

      // The strip has every closed day, with just the votes that it had as it closed.
      closed_days = if calendar.is_open(today) { today - 1 } else { today }
      keeps = List.filled_by(closed_days, day => Int(calendar.kept.has(day + 1)))
      days = copy room.gerda.send(Server.results.report(1)).vases[0].days
      expect days.map(mark => mark.keeps) == keeps
      expect room.keeper.send(Server.batch.get(1)).vases[0].days == days
    }
  })
}
