// A variety's report: who gets it, its flaws and its table of batches.
import test_tabs { BrowserTab, css }
import server/scenarios
import ../share/flowers { Flaw }
import ./account_helpers { invited }
import ./batch
import ./batches { Details }
import ./helpers { alike, correct, details, march, next_day, room_with, set_up, usual_room }
import ./judging
import ./main { play }
import ./results

test "a flaw is counted once for each vase that ended with it" with scenarios, test_tabs {
  play(() => {
    room = room_with(4)
    room.vote("www wd- dd- wkk")
    room.judges[2].send(Server.judging.vote(3, march(1), :discard(:bent_neck)))
    next_day()
    tab = room.gerda.open_tab("/results/1")
    expect tab.texts(css(".flaws .name")) == ["Wilting", "Bent neck"]
    expect tab.texts(css(".flaws .number")) == ["2 of 3", "1 of 3"]
    expect tab.attribute(css(".flaws li:last-child .track span"), "style")?.contains("33.3") == true
    for judge in ["jan", "joke", "joris"] { expect not tab.received_text().contains(judge) }
  })
}

test "a report is refused in the same way whether the batch is another's or doesn't exist"
    with scenarios {
  play(() => {
    (room, aart) = (room_with(1), invited("aart").0)
    report = Server.results.report(each(1, 2))
    expect aart.send(report) fails e and e.message == "There are no such results."
    expect room.judges[0].send(report) fails e and e.message == "Judges don't see growers' results."
  })
}

test "a report is the same whichever judge named which flaw" with scenarios {
  play(() => {
    room = room_with(2)
    flaws: [Flaw] = [:botrytis, :wilting, :faded]
    for index, judge in room.judges {
      judge.send(Server.judging.vote(1, march(1), :discard(flaws[index])))
      judge.send(Server.judging.vote(2, march(1), :discard(flaws[2 - index])))
    }

    room.close(1, [1, 2])
    for vase in room.gerda.send(Server.results.report(1)).vases {
      expect vase.flaws == [:wilting, :faded, :botrytis]
    }
  })
}

// Each row of the report's table of batches.
fn batch_rows(tab: BrowserTab) -> List<Text> {
  tab.texts(css(".batches tbody td")).chunks(8).map(cells => cells.join("|"))
}

test "a report lists its batches, newest first, and marks the recent ones"
    with scenarios, test_tabs {
  play(() => {
    room = usual_room()
    correct(room.keeper, 3, Details { ..details(room.gerda_id, "Avalanche"), lot: "W09" })
    _ = set_up(room.keeper, room.gerda_id, "Red Naomi", 1)
    tab = room.gerda.open_tab("/results/1")
    expect tab.count(css(".no-recent")) == 0
    expect batch_rows(tab) == [
      "Batch 4|Recent|Mar 1, 2027||5|0|0|7 days",
      "Batch 3|Recent|Mar 1, 2027|W09|5|0|0|6 days",
      "Batch 2||Mar 1, 2027||20|0|0|11 days",
      "Batch 1||Mar 1, 2027||20|0|0|11 days",
    ]
  })
}

test "a report says why there's no recent figure, and a running batch has no figure of its own"
    with scenarios, test_tabs {
  play(() => {
    room = room_with(1)
    room.keeper.send(Server.batch.withdraw(1, "Knocked over"))
    room.test_batches([alike(6, 9)])
    room.test_batches([alike(7, 8)], standing: 1)
    tab = room.gerda.open_tab("/results/1")
    expect tab.count(css(".recent")) == 0
    expect tab.texts(css(".no-recent"))
      == ["No recent figure yet. It takes ten finished vases in complete batches, and there are 6."]
    expect batch_rows(tab) == [
      "Batch 3||Mar 12, 2027||7|1|0|Running",
      "Batch 2||Mar 1, 2027||6|0|0|9 days",
      "Batch 1||Mar 1, 2027||0|0|1|None finished",
    ]
  })
}
