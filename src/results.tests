// A grower's promises and recent figures, and who may see them.
import tasks
import test_tabs { BrowserTab, css }
import server/scenarios
import ./account_helpers { invited }
import ./batch
import ./helpers {
  TestRoom, alike, correct, correction, details, empty_room, is_saved, next_day, room_with, set_up,
  usual_room,
}
import ./main { play }

// Gerda's card and her report, and the keeper's view of each.
fn wherever_promised(room: TestRoom) -> List<BrowserTab> {
  [
    room.gerda.open_tab("/results"),
    room.gerda.open_tab("/results/1"),
    room.keeper.open_tab("/growers/{room.gerda_id}"),
    room.keeper.open_tab("/results/1"),
  ]
}

test "a grower's promise counts just their own finished vases of that variety"
    with scenarios, test_tabs {
  play(() => {
    (room, (aart, aart_id)) = (room_with(3), invited("aart"))
    _ = set_up(room.keeper, aart_id, "Avalanche", 2)
    _ = set_up(room.keeper, room.gerda_id, "Avalanche", 1, flower: :tulip)
    _ = set_up(room.keeper, room.gerda_id, "avalanche ", 4)
    _ = set_up(room.keeper, room.gerda_id, "Red Naomi", 1)
    room.keeper.send(Server.batch.withdraw(10, "Knocked over"))
    room.test_vases([1, 5, 3, 0, 2, 1, 4, 4])

    tab = room.gerda.open_tab("/")
    expect tab.texts(css(".variety h2")) == ["Avalanche", "Avalanche", "Red Naomi"]
    expect tab.texts(css(".days")) == ["3 days", "1 day", "No promise yet"]
    expect tab.texts(css(".basis"))[..2]
      == ["Reached by 4 of 5 finished vases", "Reached by 1 of 1 finished vase"]
    expect tab.texts(css(".badge")) == ["1 still standing", "Early figure", "1 still standing"]
    expect tab.texts(css(".withdrawn")) == ["1 withdrawn, which doesn't count"]
    aarts = aart.open_tab("/")
    expect aarts.texts(css(".days")) == ["0 days"] and aarts.count(css(".withdrawn")) == 0
  })
}

test "a stray space doesn't give a variety a second, longer promise" with scenarios, test_tabs {
  play(() => {
    room = room_with(1)
    _ = set_up(room.keeper, room.gerda_id, "Red Naomi", 1)
    _ = set_up(room.keeper, room.gerda_id, "Red  Naomi", 1)
    room.test_vases([0, 1, 4])
    tab = room.gerda.open_tab("/")
    expect tab.texts(css(".variety h2")) == ["Avalanche", "Red Naomi"]
    expect tab.texts(css(".days")) == ["0 days", "1 day"]
  })
}

test "a vase that's discarded on its first day gives an early promise of 0 days"
    with scenarios, test_tabs {
  play(() => {
    room = room_with(5)
    room.vote("d k k k k")
    room.close(1, [1])
    expect room.gerda.open_tab("/").texts(css(".promise p, .promise .badge"))
      == ["0 days", "Reached by 1 of 1 finished vase", "Early figure", "4 still standing"]
  })
}

test "votes on an open day don't move a promise" with scenarios {
  play(() => {
    room = room_with(1)
    room.vote("ddd")
    expect room.gerda.send(Server.results.overview(none)).varieties[0].promise is none
    room.close(1, [1])
    expect room.gerda.send(Server.results.overview(none)).varieties[0].promise == 0
  })
}

test "a vase that's been voted out can't be withdrawn to lengthen a promise" with scenarios {
  play(() => {
    room = room_with(2)
    next_day()
    room.vote("kkk kkk")
    next_day()
    room.vote("ddk kkk")
    withdrawal = room.keeper.post_call(Server.batch.withdraw(1, "Thrown away"))
    next_day()
    room.vote("--- ddd")
    next_day()
    expect room.gerda.send(Server.results.overview(none)).varieties[0].promise == 1
    expect withdrawal.contains("Most of today's voters would discard vase 1")
  })
}

test "wherever a promise is shown, so are the vases that were withdrawn from it"
    with scenarios, test_tabs {
  play(() => {
    room = room_with(5)
    _ = set_up(room.keeper, room.gerda_id, "Red Naomi", 1)
    for vase in [4, 5] { room.keeper.send(Server.batch.withdraw(vase, "Drooping")) }
    room.test_vases([7, 7, 7])

    for tab in wherever_promised(room) {
      expect tab.texts(css(".promise p, .promise .badge"))[..4] == [
        "7 days",
        "Reached by 3 of 3 finished vases",
        "2 withdrawn, which don't count",
        "Early figure",
      ]

      expect tab.count(css(".withdrawn")) == 1
    }

    expect room.gerda.open_tab("/results/2").count(css(".withdrawn")) == 0
  })
}

test "a variety whose vases were all withdrawn has no promise, and says so"
    with scenarios, test_tabs {
  play(() => {
    room = room_with(3)
    _ = set_up(room.keeper, room.gerda_id, "AVALANCHE", 2)
    for vase in 1..=5 {
      room.keeper.send(Server.batch.withdraw(vase, "The shelf fell"))
    }

    expect room.gerda.open_tab(each("/results", "/results/1")).texts(css(".promise p"))
      == ["No promise yet", "No vase has finished", "5 withdrawn, which don't count"]
  })
}

test "a grower's results are for them and the keeper, and not for a judge or another grower"
    with scenarios {
  play(() => {
    (room, aart) = (room_with(1), invited("aart").0)
    theirs = Server.results.overview(room.gerda_id)
    expect room.keeper.send(theirs) == room.gerda.send(theirs)
    expect aart.send(theirs) fails e and e.kind is :not_found
    expect room.judges[0].send(theirs) fails e and e.kind is :forbidden
  })
}

test "a corrected label takes its results to the right grower" with scenarios {
  play(() => {
    (room, (aart, aart_id)) = (room_with(1), invited("aart"))
    room.test_vases([2])
    correct(room.keeper, 1, details(aart_id, "Avalanche"))
    expect room.gerda.send(Server.results.overview(none)).varieties.is_empty()
    expect aart.send(Server.results.overview(none)).varieties[0].promise == 2
  })
}

test "if two keepers move a batch at once, it goes to just one grower" with scenarios {
  play(() => {
    (room, (kees, _)) = (room_with(1), invited("kees", :keeper))
    (keepers, growers) = ([copy room.keeper, kees], [invited("aart"), invited("bo")])
    moves = growers.map(((_, id)) => correction(room.keeper, 1, details(id, "Avalanche")))
    has_won =
      simulate(only: [], () => tasks.map_index(2, i => is_saved(keepers[i].post_call(moves[i]))))

    expect has_won[0] != has_won[1]
    expect room.gerda.send(Server.results.overview(none)).varieties.is_empty()
    for i, (grower, _) in growers {
      expect grower.send(Server.results.overview(none)).varieties.size == Int(has_won[i])
    }
  })
}

test "a new grower is told how to begin" with scenarios, test_tabs {
  play(() => {
    expect invited("aart").0.open_tab("/").has_text(css("main"), "Bring a batch to the test room")
  })
}

test "an early promise is drawn smaller than a settled one" with scenarios, test_tabs {
  set_time_limit(2m)
  play(() => {
    room = room_with(5)
    _ = set_up(room.keeper, room.gerda_id, "Red Naomi", 5)
    room.test_vases([0, 0, 0, 0, 0, 0])
    tab = room.gerda.open_tab("/results")
    expect tab.texts(css(".days")) == ["0 days", "0 days"]
    expect tab.count(css(".variety:last-child .early")) == 1 and tab.count(css(".early")) == 1
    boxes = tab.bounding_boxes(css(".days"))
    expect boxes[1].height < 0.75 * boxes[0].height
  })
}

// ## The recent figure

test "wherever a promise is shown, so is the recent figure, with a warning of its fall"
    with scenarios, test_tabs {
  play(() => {
    for tab in wherever_promised(usual_room()) {
      expect tab.texts(css(".promise p, .recent p")) == [
        "11 days",
        "Reached by 40 of 50 finished vases",
        "Recent batches: 6 days",
        "Reached by 8 of 10 finished vases",
        "Recent batches fall 5 days short of the promise",
      ]
    }
  })
}

test "a fall of two days gets a warning, and a fall of one doesn't" with scenarios, test_tabs {
  play(() => {
    (room, life) = (empty_room(), each(10, 9))
    room.test_batches([alike(20, 11), alike(20, 11), alike(10, life)])
    tab = room.gerda.open_tab("/results")
    expect tab.texts(css(".days, .recent strong")) == ["11 days", "{life} days"]
    expect tab.count(css(".fall")) == Int(life == 9)
  })
}

test "the recent figure counts its own batches' withdrawals, and nothing from a running batch"
    with scenarios, test_tabs {
  play(() => {
    room = empty_room()
    room.test_batches([alike(1, 9), alike(6, 9), alike(7, 8), alike(4, 2)], standing: 1)
    for vase in [2, 9, 17] {
      room.keeper.send(Server.batch.withdraw(vase, "Knocked over"))
    }

    for tab in wherever_promised(room) {
      expect tab.texts(css(".promise p, .recent p")) == [
        "2 days",
        "Reached by 18 of 18 finished vases",
        "3 withdrawn, which don't count",
        "Recent batches: 8 days",
        "Reached by 13 of 13 finished vases",
        "2 withdrawn, which don't count",
      ]
    }
  })
}
