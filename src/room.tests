import test_tabs { BrowserTab, css, wait }
import server/scenarios { move_clock }
import ./account_helpers { id_of, signed_in }
import ./helpers { next_day, room_with, set_up }
import ./main { play }
import ./people

fn figures(tab: BrowserTab) -> List<Text> { tab.texts(css(".stats dd")) }

test "an empty room says what to do first" with scenarios, test_tabs {
  play(() => {
    tab = signed_in("admin").open_tab("/")
    expect tab.has_text(css("main"), "The shelves are empty.")
    expect tab.has_text(css("main"), "There are no judges yet.")
    expect not tab.is_visible("Close the day")
  })
}

test "the keeper watches the votes come in, and closes the day" with scenarios, test_tabs {
  play(() => {
    room = room_with(3)
    next_day()
    room.vote("kkk kkk kkk")
    next_day()
    _ = set_up(room.keeper, room.gerda_id, "Red Naomi", 2)
    tab = room.keeper.open_tab("/")
    expect figures(tab) == ["5", "0 of 3", "0", "5"]

    room.vote("kkd kdd kd- k-- k--")
    wait(5s)
    expect figures(tab) == ["5", "1 of 3", "1", "1"]
    expect tab.texts(css(".about small")) == ["Day 2", "Day 2", "Day 2", "Day 0", "Day 0"]
    expect tab.texts(css(".tally"))[..3]
      == ["2 keep, 1 discard", "1 keep, 2 discard", "Tied, 1 each"]
    expect tab.texts(css(".panel .number")) == ["5 of 5", "3 of 5", "2 of 5"]

    tab.click("Close the day")
    expect tab.has_text(css("dialog"), "Vase 2 will end. 1 vase will get no verdict.")
    expect tab.has_text(css("dialog"), "Still judging: joke and joris.")
    tab.click("Close it")
    expect tab.is_visible("Today is closed, and its verdicts are final.")
    expect tab.texts(css(".tile h3")) == ["Vase 1", "Vase 3", "Vase 4", "Vase 5"]
    expect tab.texts(css(".ended a")) == ["Vase 2"]
      and tab.texts(css(".ended .number")) == ["1 day"]
  })
}

test "an ended vase is listed for clearing away for three more days" with scenarios, test_tabs {
  play(() => {
    room = room_with(4)
    for votes in ["d k k k", "- d k d", "- - d -", ""] {
      room.vote(votes)
      next_day()
    }

    tab = room.keeper.open_tab("/room")
    expect tab.texts(css(".ended a")) == ["Vase 3", "Vase 2", "Vase 4"]
    expect tab.texts(css(".ended small")) == ["Ended on Mar 3", "Ended on Mar 2", "Ended on Mar 2"]
  })
}

test "those are calendar days, even when the clocks change" with scenarios {
  play(() => {
    room = room_with(1)
    move_clock(24h * 24)
    room.vote("d")
    room.close(25, [1])

    // Summer time begins on March 28, and this is half past eleven that night.
    move_clock(24h * 3 + 12h + 30m)
    expect room.keeper.send(Server.room.today()).ended.size == 1
    move_clock(1h)
    expect room.keeper.send(Server.room.today()).ended.is_empty()
  })
}

test "a vote that arrives during the question stops the closing if it ends another vase"
    with scenarios, test_tabs {
  play(() => {
    room = room_with(2)
    tab = room.keeper.open_tab("/room")
    tab.click("Close the day")
    expect tab.has_text(css("dialog"), "No vase will end.")
    room.vote("d k")
    wait(5s)
    tab.click("Close it")
    expect tab.has_text(css("body"), "New votes have changed which vases would end.")
    expect room.standing() == [1, 2]

    tab.click("Close the day")
    tab.click("Close it")
    expect room.standing() == [2]
  })
}

test "a judge who has left isn't waited for, but their votes still count"
    with scenarios, test_tabs {
  play(() => {
    room = room_with(1)
    room.vote("kdd")
    _ = room.keeper.send(Server.people.set_disabled(id_of(room.keeper, "joris"), true))
    _ = room.keeper.send(Server.people.invite("Newcomer", "new@example.com", :judge))
    tab = room.keeper.open_tab("/room")
    expect figures(tab) == ["1", "2 of 2", "1", "0"]
    expect tab.attribute(css(".keeps"), "style") == "flex-grow: 1;"
    expect tab.attribute(css(".discards"), "style") == "flex-grow: 2;"
  })
}
