import test_tabs { css }
import server/scenarios
import ./helpers { march, next_day, room_with }
import ./main { play }
import ./judging

test "a batch shows each vase's closed days and its life" with scenarios, test_tabs {
  play(() => {
    room = room_with(3)
    for votes in ["kkk kkk kkk", "kkw kkk ---", "kd- --- kkd"] {
      room.vote(votes)
      next_day()
    }

    room.vote("wwk ddk kkk")
    tab = room.keeper.open_tab("/batches")
    tab.click("Rose Avalanche")
    expect tab.texts(css(".life")) == ["1 so far", "1 so far", "2 so far"]
    expect tab.count(css("tbody .mark")) == 9

    room.close(4, [1, 2])
    tab.reload()
    expect tab.texts(css(".life")) == ["1 day", "1 day", "3 so far"]
    expect tab.texts(css(".outcome")) == ["Wilting", "Discarded", "Standing"]
    first = "tbody tr:first-child .mark"
    expect tab.texts(css("{first}.keep")) == ["0", "1"]
    expect tab.attribute(css("{first}.undecided"), "aria-label") == "Day 2: Tied, 1 each"
    expect tab.attribute(css("{first}.discard"), "aria-label") == "Day 3: 1 keep, 2 discard"
    expect tab.texts(css("tbody .unjudged")) == ["2", "1"]
  })
}

test "a batch that doesn't exist says so" with scenarios, test_tabs {
  play(() => {
    expect room_with(1).keeper.open_tab("/batches/2").is_visible("There's no such batch.")
  })
}

test "a withdrawn vase leaves the round, and today's votes on it aren't counted"
    with scenarios, test_tabs {
  play(() => {
    room = room_with(2)
    room.vote("kkk kkk")
    next_day()
    room.vote("ddd kkk")
    tab = room.keeper.open_tab("/batches/1")
    tab.click("Withdraw vase 1")
    tab.type("Reason", " ")
    tab.click("Withdraw it")
    expect tab.is_visible("Say why, in up to 200 characters.")
    tab.type("Reason", "Knocked over")
    tab.click("Withdraw it")
    expect room.standing() == [2]
    expect room.judges[0].send(Server.judging.vote(1, march(2), :keep)) fails e
      and e.message == "Vase 1 is no longer in the test."

    room.close(2, [])
    tab.reload()
    expect tab.texts(css(".outcome")) == ["Withdrawn: Knocked over", "Standing"]
    expect tab.texts(css(".life")) == ["Not counted", "1 so far"]
    expect tab.texts(css("tbody tr:first-child .mark")) == ["0"]
    expect not tab.is_visible("Withdraw vase 1")
  })
}

test "a vase that has ended or been withdrawn can't be withdrawn" with scenarios {
  play(() => {
    room = room_with(2)
    room.vote("d k")
    room.close(1, [1])
    room.keeper.send(Server.batch.withdraw(2, "Knocked over"))
    expect room.keeper.send(Server.batch.withdraw(each(1, 2), "Bad result")) fails e
      and e.message.contains("no longer in the test")
    expect room.keeper.send(Server.batch.get(1)).vases.map(vase => vase.days.size) == [1, 1]
  })
}
