import tasks
import server/scenarios { kill, move_clock, power_loss, start, wait }
import ./account_helpers { id_of }
import ./batch
import ./helpers { is_saved, march, next_day, room_with }
import ./judging
import ./main { play }
import ./people
import ./results
import ./room
import ./vase { Vote }

test "closing ends the vases that most of their voters would discard, and no others"
    with scenarios {
  play(() => {
    room = room_with(5)
    room.vote("kdd kkd kd- --- --d")
    room.close(1, [1, 5])
    expect room.standing() == [2, 3, 4]
  })
}

test "once a day is closed, no vote changes and no vase comes back" with scenarios {
  play(() => {
    room = room_with(2)
    jan = room.judges[0]
    room.vote("d-- k--")
    room.close(1, [1])
    power_loss()
    start([])
    expect jan.send(Server.judging.vote(each(1, 2), march(1), each(none, some(:keep)))) fails e
      and e.message == "That day has been closed, so its votes are final."
    expect room.close(1, []) fails e and e.message == "That day has already been closed."
    next_day()
    expect jan.send(Server.judging.vote(1, march(2), :keep)) fails e
      and e.message == "Vase 1 is no longer in the test."
    expect room.standing() == [2]
  })
}

test "the day isn't closed if it would end a vase that the keeper didn't see" with scenarios {
  play(() => {
    room = room_with(2)
    room.vote("d-- d--")
    expect room.close(1, [1]) fails e and e.message.contains("changed which vases would end")
    expect room.standing() == [1, 2]
  })
}

test "yesterday's screen can't close today" with scenarios {
  play(() => {
    room = room_with(1)
    next_day()
    expect room.close(1, []) fails e and e.message == "That day has already been closed."
    room.vote("k--")
  })
}

test "a day closes by itself at midnight in Amsterdam" with scenarios {
  play(() => {
    room = room_with(2)
    room.vote("dd- kk-")
    move_clock(13h + 58m)
    wait(1m)
    expect room.standing() == [1, 2]
    wait(2m)
    expect room.standing() == [2]
  })
}

test "a judge's vote counts at midnight, though they've been made a keeper since" with scenarios {
  play(() => {
    room = room_with(1)
    next_day()
    room.vote("kkk")
    next_day()
    room.vote("ddk")
    _ = room.keeper.send(Server.people.set_role(id_of(room.keeper, "jan"), :keeper))
    next_day()
    vase = room.gerda.send(Server.results.report(1)).vases[0]
    expect vase.status is :finished and vase.life == 1
    expect (vase.days[2].keeps, vase.days[2].discards) == (1, 2)
  })
}

test "a day that passes while the server is down is closed when it starts" with scenarios {
  play(() => {
    room = room_with(2)
    room.vote("dd- kk-")
    kill()
    move_clock(72h)
    start([])
    wait(5s)
    expect room.standing() == [2]
  })
}

test "a vote that races the closing is either counted or refused" with scenarios {
  play(() => {
    room = room_with(1)
    room.vote("d--")
    delay = each(0ms, 1ms, 50ms)
    closing = Server.closing.close_day(Seen.of(Closing { date: march(1), ending: [1] }))
    (is_counted, is_closed) = simulate(
      only: [],
      () => tasks.all(
        () => {
          wait(1ms)
          is_saved(room.judges[1].post_call(Server.judging.vote(1, march(1), :keep)))
        },
        () => {
          wait(delay)
          is_saved(room.keeper.post_call(closing))
        },
      ),
    )

    expect is_counted != is_closed
    next_day()
    expect room.standing() == if is_counted { [1] } else { [] }
  })
}

test "judges who vote at once are each counted once, whatever fails meanwhile" with scenarios {
  set_time_limit(5m)
  play(() => {
    room = room_with(1)
    votes: [Vote] = [:keep, :discard(none), :keep]
    simulate(() => {
      _ = tasks.map_index(
        3,
        i => room.judges[i].post_call(Server.judging.vote(1, march(1), votes[i])),
      )
    })

    // Some of those calls were cut off, so each judge presses again.
    room.vote("kdk")
    room.close(1, [])
    mark = room.keeper.send(Server.batch.get(1)).vases[0].days[0]
    expect mark.keeps == 2 and mark.discards == 1
  })
}

test "a clock that was once a week fast doesn't add a week to a life" with scenarios {
  play(() => {
    room = room_with(1)
    move_clock(168h)
    wait(5s)
    move_clock(-168h)

    (jan, keeper) = (room.judges[0], room.keeper)
    vote = jan.post_call(Server.judging.vote(1, jan.send(Server.judging.round()).date, :keep))
    _ = keeper.post_call(
      Server.closing.close_day(Seen.of(keeper.send(Server.room.today()).closing))
    )
    expect keeper.send(Server.batch.get(1)).vases[0].life == 0
    expect vote.contains("That day has been closed")
  })
}
