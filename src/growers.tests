import test_tabs { css }
import server/scenarios
import ./account_helpers { invited }
import ./helpers { next_day, room_with, set_up }
import ./main { play }

test "a keeper lists the growers, and opens one's promises" with scenarios, test_tabs {
  play(() => {
    (room, (_, aart), _) = (room_with(1), invited("aart"), invited("untested"))
    _ = set_up(room.keeper, aart, "Strong Gold", 1, flower: :tulip)
    room.vote("d k")
    next_day()
    _ = set_up(room.keeper, room.gerda_id, "AVALANCHE", 2)
    _ = set_up(room.keeper, room.gerda_id, "Red Naomi", 2)

    tab = room.keeper.open_tab("/")
    tab.click("Growers")
    expect tab.texts(css("tbody td"))
      == ["aart", "1", "1", "Mar 1, 2027", "gerda", "2", "3", "Mar 2, 2027"]
    tab.click("gerda")
    expect tab.texts(css(".days")) == ["0 days", "No promise yet"]
  })
}
