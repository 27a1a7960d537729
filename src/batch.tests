import test_tabs { css }
import server/scenarios
import ./helpers { next_day, room_with }
import ./main { play }

test "a batch shows each vase's closed days and its life" with scenarios, test_tabs {
  play(() => {
    room = room_with(3)
    for votes in ["kkk kkk kkk", "kkw kkk ---", "kd- --- kkd"] {
      room.vote(votes)
      next_day()
    }

    room.vote("wwk ddk kkk")
    tab = room.keeper.open_tab("/batches")
    tab.click("Rose Avalanche")
    expect tab.texts(css(".life")) == ["1 so far", "1 so far", "2 so far"]
    expect tab.count(css("tbody .mark")) == 9

    room.close(4, [1, 2])
    tab.reload()
    expect tab.texts(css(".life")) == ["1 day", "1 day", "3 so far"]
    expect tab.texts(css(".outcome")) == ["Wilting", "Discarded", "Standing"]
    first = "tbody tr:first-child .mark"
    expect tab.texts(css("{first}.keep")) == ["0", "1"]
    expect tab.attribute(css("{first}.undecided"), "aria-label") == "Day 2: Tied, 1 each"
    expect tab.attribute(css("{first}.discard"), "aria-label") == "Day 3: 1 keep, 2 discard"
    expect tab.texts(css("tbody .unjudged")) == ["2", "1"]
  })
}

test "a batch that doesn't exist says so" with scenarios, test_tabs {
  play(() => {
    expect room_with(1).keeper.open_tab("/batches/2").is_visible("There's no such batch.")
  })
}
