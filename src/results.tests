import calls { Edit }
import test_tabs { css }
import server/scenarios
import ./account { joined }
import ./helpers { Cast, details, next_day, room_with, set_up }
import ./main { play }
import ./people { invited }
import ./batch

// Has a judge keep each vase through the day that's given for it, and discard it on the next.
// `lives` starts at vase 1, and any vase that it doesn't reach is left standing.
fn run_test(room: Cast, lives: [Int]) {
  for day in 0..=(lives.max() else 0) + 1 {
    words = lives.map(life => if day <= life { "k" } else if day == life + 1 { "d" } else { "-" })
    room.vote(words.join(" "))
    next_day()
  }
}

test "a grower's promise counts just their own finished vases of that variety"
    with scenarios, test_tabs {
  play(() => {
    (room, (aart, aart_id)) = (room_with(3), invited("aart"))
    _ = set_up(room.keeper, aart_id, "Avalanche", 2)
    _ = set_up(room.keeper, room.gerda_id, "Avalanche", 1, flower: :tulip)
    _ = set_up(room.keeper, room.gerda_id, "avalanche ", 4)
    _ = set_up(room.keeper, room.gerda_id, "Red Naomi", 1)
    room.keeper.send(Server.batch.withdraw(10, "Knocked over"))
    run_test(room, [1, 5, 3, 0, 2, 1, 4, 4])

    tab = room.gerda.open_tab("/")
    expect tab.texts(css(".variety h2")) == ["Avalanche", "Avalanche", "Red Naomi"]
    expect tab.texts(css(".days")) == ["3 days", "1 day", "No promise yet"]
    expect tab.texts(css(".basis"))[..2]
      == ["Reached by 4 of 5 finished vases", "Reached by 1 of 1 finished vase"]
    expect tab.texts(css(".badge")) == ["1 still standing", "Early figure", "1 still standing"]
    expect aart.open_tab("/").texts(css(".days")) == ["0 days"]
  })
}

test "votes on an open day don't move a promise" with scenarios {
  play(() => {
    room = room_with(1)
    room.vote("ddd")
    expect room.gerda.send(Server.results.overview(none)).varieties[0].promise is none
    room.close(1, [1])
    expect room.gerda.send(Server.results.overview(none)).varieties[0].promise == 0
  })
}

test "a grower's results are for them and the keeper, and not for a judge or another grower"
    with scenarios {
  play(() => {
    (room, aart) = (room_with(1), joined("aart"))
    theirs = Server.results.overview(room.gerda_id)
    expect room.keeper.send(theirs) == room.gerda.send(theirs)
    expect aart.send(theirs) fails e and e.kind is :not_found
    expect room.judges[0].send(theirs) fails e and e.kind is :forbidden
  })
}

test "a corrected label takes its results to the right grower" with scenarios {
  play(() => {
    (room, (aart, aart_id)) = (room_with(1), invited("aart"))
    run_test(room, [2])
    change = Edit.of(details(room.gerda_id, "Avalanche"), details(aart_id, "Avalanche"))
    _ = room.keeper.send(Server.batch.correct(1, change))
    expect room.gerda.send(Server.results.overview(none)).varieties.is_empty()
    expect aart.send(Server.results.overview(none)).varieties[0].promise == 2
  })
}

test "a new grower is told how to begin" with scenarios, test_tabs {
  play(() => {
    expect joined("aart").open_tab("/").has_text(css("main"), "Bring a batch to the test room")
  })
}
