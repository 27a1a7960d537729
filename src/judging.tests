import test_tabs { css, wait }
import server/scenarios { TestClient, anonymous, move_clock }
import ./helpers { march, next_day, room_with, set_up }
import ./main { play }

fn votes_of(judge: TestClient) -> List<Vote?> {
  judge.send(Server.judging.round()).vases.map(vase => vase.my_vote)
}

test "a judge sees only their own votes, and can change them or take them back" with scenarios {
  play(() => {
    room = room_with(2)
    (jan, joke) = (room.judges[0], room.judges[1])
    room.vote("kd- k--")
    jan.send(Server.judging.vote(1, march(1), :discard(:bent_neck)))
    jan.send(Server.judging.vote(2, march(1), none))
    expect votes_of(jan) == [some(:discard(:bent_neck)), none]
    expect votes_of(joke) == [some(:discard(none)), none]
  })
}

test "nobody but a judge can vote or see the round" with scenarios {
  play(() => {
    room = room_with(1)
    for person in [copy room.keeper, copy room.gerda] {
      expect person.send(Server.judging.round()) fails e and e.kind is :forbidden
      expect person.send(Server.judging.vote(1, march(1), :keep)) fails e and e.kind is :forbidden
    }

    expect anonymous().send(Server.judging.vote(1, march(1), :keep)) fails e
      and e.kind is :signed_out
  })
}

test "a vote for yesterday, for tomorrow or for no vase is refused" with scenarios {
  play(() => {
    room = room_with(1)
    jan = room.judges[0]
    room.vote("k--")
    next_day()
    expect jan.send(Server.judging.vote(1, march(1), :keep)) fails e
      and e.message == "That day has been closed, so its votes are final."
    expect jan.send(Server.judging.vote(1, march(3), :keep)) fails e
      and e.message == "That day hasn't begun yet."
    expect jan.send(Server.judging.vote(2, march(2), :keep)) fails e
      and e.message == "Vase 2 is no longer in the test."
    expect votes_of(jan) == [none]
  })
}

test "a clock that's put back doesn't reopen yesterday" with scenarios {
  play(() => {
    room = room_with(1)
    next_day()
    room.vote("k--")
    move_clock(-24h)
    expect room.judges[0].send(Server.judging.vote(1, march(1), :keep)) fails e
      and e.message.contains("has been closed")
  })
}

// ## Through the page

test "a judge goes along the shelves, and the page keeps count" with scenarios, test_tabs {
  play(() => {
    room = room_with(2)
    _ = set_up(room.keeper, room.gerda_id, "Strong Gold", 1, flower: :tulip)
    room.vote("-kk -kk -kk")
    tab = room.judges[0].open_tab("/")
    expect tab.texts(css(".ballot h2")) == ["Vase 1", "Vase 2", "Vase 3"]
    expect tab.texts(css(".ballot hgroup p")) == ["Rose", "Rose", "Tulip"]
    expect tab.is_visible("0 of 3 judged")

    tab.click("Keep vase 1")
    tab.click("Discard vase 3")
    tab.type("Main flaw of vase 3", "Petal drop")
    tab.click("Discard vase 3")
    expect tab.is_visible("2 of 3 judged") and tab.is_visible("Next: vase 2")
    expect tab.attribute(css("progress"), "value") == "2"
    expect votes_of(room.judges[0]) == [some(:keep), none, some(:discard(:petal_drop))]

    tab.click("Take back your vote on vase 1")
    expect tab.is_visible("1 of 3 judged") and tab.is_visible("Next: vase 1")
    for secret in ["gerda", room.gerda_id, "Avalanche", "Strong Gold"] {
      expect not tab.received_text().contains(secret)
    }
  })
}

test "a judge's last press stands, even if the first one is slow or its reply is lost"
    with scenarios, test_tabs {
  play(() => {
    room = room_with(1)
    tab = room.judges[0].open_tab("/round")
    tab.set_network(each(:lost_reply(1), :late_request(5s), :offline))
    tab.click("Keep vase 1")
    tab.set_network(:ok)
    tab.click("Discard vase 1")
    expect tab.attribute("Discard vase 1", "aria-pressed") == "true"
    wait(30s)
    expect votes_of(room.judges[0]) == [some(:discard(none))]
  })
}

test "a vote from a screen that missed the closing is taken back, with the reason"
    with scenarios, test_tabs {
  play(() => {
    room = room_with(1)
    tab = room.judges[0].open_tab("/round")
    tab.set_network(:late_request(5s))
    tab.click("Keep vase 1")
    room.close(1, [])
    tab.set_network(:ok)
    wait(8s)
    expect tab.has_text(css("body"), "That day has been closed, so its votes are final.")
    expect tab.attribute("Keep vase 1", "aria-pressed") == "false"
    expect tab.is_disabled("Keep vase 1") and tab.is_disabled("Discard vase 1")
  })
}

test "a screen that's left open overnight moves on to the new day" with scenarios, test_tabs {
  play(() => {
    room = room_with(1)
    room.vote("d--")
    tab = room.judges[0].open_tab("/round")
    next_day()
    wait(1m)
    expect tab.is_visible("Tuesday, March 2, 2027")
    expect tab.is_visible("There are no vases in the room right now.")
  })
}
