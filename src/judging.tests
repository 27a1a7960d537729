import server/scenarios { TestClient, anonymous, move_clock }
import ./helpers { march, next_day, room_with }
import ./main { play }

fn votes_of(judge: TestClient) -> List<Vote?> {
  judge.send(Server.judging.round()).vases.map(vase => vase.my_vote)
}

test "a judge sees only their own votes, and can change them or take them back" with scenarios {
  play(() => {
    room = room_with(2)
    (jan, joke) = (room.judges[0], room.judges[1])
    room.vote("kd- k--")
    jan.send(Server.judging.vote(1, march(1), :discard(:bent_neck)))
    jan.send(Server.judging.vote(2, march(1), none))
    expect votes_of(jan) == [some(:discard(:bent_neck)), none]
    expect votes_of(joke) == [some(:discard(none)), none]
  })
}

test "nobody but a judge can vote or see the round" with scenarios {
  play(() => {
    room = room_with(1)
    for person in [copy room.keeper, copy room.gerda] {
      expect person.send(Server.judging.round()) fails e and e.kind is :forbidden
      expect person.send(Server.judging.vote(1, march(1), :keep)) fails e and e.kind is :forbidden
    }

    expect anonymous().send(Server.judging.vote(1, march(1), :keep)) fails e
      and e.kind is :signed_out
  })
}

test "a vote for yesterday, for tomorrow or for no vase is refused" with scenarios {
  play(() => {
    room = room_with(1)
    jan = room.judges[0]
    room.vote("k--")
    next_day()
    expect jan.send(Server.judging.vote(1, march(1), :keep)) fails e
      and e.message == "That day has been closed, so its votes are final."
    expect jan.send(Server.judging.vote(1, march(3), :keep)) fails e
      and e.message == "That day hasn't begun yet."
    expect jan.send(Server.judging.vote(2, march(2), :keep)) fails e
      and e.message == "Vase 2 is no longer in the test."
    expect votes_of(jan) == [none]
  })
}

test "a clock that's put back doesn't reopen yesterday" with scenarios {
  play(() => {
    room = room_with(1)
    next_day()
    room.vote("k--")
    move_clock(-24h)
    expect room.judges[0].send(Server.judging.vote(1, march(1), :keep)) fails e
      and e.message.contains("has been closed")
  })
}
