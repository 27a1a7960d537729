// Shrinks the list under each table that's open, and pages through what's left.
import calls { Seen }
import test_tabs { BrowserTab, css }
import server/scenarios { wait }
import ./batch
import ./helpers { correct, details, empty_room, set_up }
import ./main { play }
import ./people

// Returns these cells of a table's rows, going through its pages from first to last. `place` is a
// selector for what the table and its page buttons are in.
fn rows_in_reach(tab: BrowserTab, place: Str, cells: Str) -> List<Text> {
  previous = css("{place} [aria-label='Previous page']")
  next = css("{place} [aria-label='Next page']")
  while tab.count(previous) > 0 and tab.is_enabled(previous) { tab.click(previous) }
  var rows = tab.texts(css("{place} tbody {cells}"))
  while tab.count(next) > 0 and tab.is_enabled(next) {
    tab.click(next)
    rows.append(tab.texts(css("{place} tbody {cells}")))
  }

  rows
}

test "a grower can still reach every vase after a correction shortens her open report"
    with scenarios, test_tabs {
  play(() => {
    room = empty_room()
    for _ in 0..3 { _ = set_up(room.keeper, room.gerda_id, "Avalanche", 10) }
    tab = room.gerda.open_tab("/results/1")
    tab.type("Rows per page", "10")
    if each(false, true) { tab.click("Page 3") }
    correct(room.keeper, 3, details(room.gerda_id, "Red Naomi"))
    wait(5s)
    expect rows_in_reach(tab, "section:last-of-type", ".vase-number strong")
      == List.filled_by(20, index => Text("Vase {20 - index}"))
    expect tab.is_visible("11–20 of 20")
  })
}

// The list stops on both sides of each size of page, and loses the last page while that's shown.
test "every row of every table stays within reach as its list shrinks" with scenarios, test_tabs {
  set_time_limit(5m)
  play(() => {
    room = empty_room()
    keeper = copy room.keeper
    var guests = List<Text>()
    for index in 0..52 {
      id = keeper.send(Server.people.invite("Guest {index}", "guest{index}@example.com", :grower))
      _ = set_up(keeper, room.gerda_id, "Avalanche", 1)
      _ = set_up(keeper, id, "Red Naomi", 1)
      guests.push(id)
    }

    // Each has its tab, what it's in, its rows for each guest, and its other rows.
    report = room.gerda.open_tab("/results/1")
    tables: List<(BrowserTab, Text, Int, Int)> = [
      (report, "section.batches", 1, 0),
      (report, "section:last-of-type", 1, 0),
      (keeper.open_tab("/batches"), "main", 2, 0),
      (keeper.open_tab("/growers"), "main", 1, 1),
      (keeper.open_tab("/people"), "main", 1, 5),
    ]

    rows_per_page = each(10, 25, 50)
    for (tab, place, _, _) in tables {
      tab.type(css("{place} select:has(option[value='100'])"), "{rows_per_page}")
    }

    for left in [51, 50, 26, 25, 11, 10, 1] {
      while guests.size > left and guests.pop() is some(id) {
        hers = 2 * guests.size + 1
        keeper.send(Server.batch.delete(hers, Seen.of(details(room.gerda_id, "Avalanche"))))
        keeper.send(Server.batch.delete(hers + 1, Seen.of(details(id, "Red Naomi"))))
        keeper.send(Server.people.withdraw(id))
      }

      wait(5s)
      for (tab, place, each_guest, others) in tables {
        rows = rows_in_reach(tab, place, "tr")
        expect rows.size == each_guest * left + others and Set.of(rows).size == rows.size
      }
    }
  })
}
