// The page that a certificate's link opens, on the screen and in print.
import calls { Seen }
import test_tabs { BrowserTab, css, open_tab }
import server/scenarios { TestClient, becomes_true }
import ./account_helpers { invited }
import ./batch
import ./batches { Details }
import ./certificate { Variety }
import ./certificate_helpers { certify, retested_room }
import ./certificates
import ./helpers { alike, correct_anyway, details, empty_room, jump, usual_room }
import ./main { play }

test "a visitor reads all that a certificate states, and then sees it end, with no reason"
    with scenarios, test_tabs {
  play(() => {
    room = empty_room()
    room.test_batches([[5, 6, 7, 7, 8, 4, 7, 7, 8, 9]], standing: 1)
    room.keeper.send(Server.batch.withdraw(11, "Knocked over"))
    correct_anyway(room.keeper, 1, Details { ..details(room.gerda_id, "Avalanche"), lot: "W09" })
    code = certify(room.gerda, 5)
    tab = open_tab("/certificates/{code}")
    stated = css(".subject > *, .finding p, .dates dt, .dates dd")
    lines: List<Text> = [
      "Rose",
      "Avalanche",
      "Grown by gerda",
      "gerda@example.com",
      "5 days",
      "Reached by 9 of 10 finished vases in the grower's recent batches",
      "1 withdrawn, which doesn't count",
      "Issued on",
      "March 12, 2027",
      "Last valid day",
      "June 10, 2027",
    ]

    expect tab.texts(css(".stamp")) == ["Valid"] and tab.texts(stated) == lines
    address = copy tab.texts(css(".address"))[0]
    expect address.starts_with("http") and address.ends_with("/certificates/{code}")

    room.keeper.send(Server.certificates.revoke(code))
    expect becomes_true(5s, () => tab.texts(css(".stamp")) == ["Not valid"])
    expect tab.texts(stated) == lines
    for hidden in ["revoked", "W09", "2027-03-01", "wilting", "Knocked", "batch", room.gerda_id] {
      expect not tab.received_text().contains(hidden)
    }

    tab.visit("/certificates/{code}0")
    expect tab.texts(css("h1")) == ["There's no such certificate."]
  })
}

test "the line on later tests is left off the printed sheet" with scenarios, test_tabs {
  set_time_limit(2m)
  play(() => {
    code = copy retested_room().1[each(0, 1)]
    tab = open_tab("/certificates/{code}")
    expect tab.is_visible(css(".later"))
    expect_one_sheet(tab)
    expect tab.is_visible("Valid") and not tab.is_visible(css(".later"))
  })
}

test "a link opens for someone whose session has run out" with scenarios, test_tabs {
  play(() => {
    room = usual_room()
    code = certify(room.gerda, 6)
    tab = room.gerda.open_tab("/certificates/{code}")
    jump(40)
    if each(false, true) { tab.reload() }
    expect tab.is_visible("Valid") and tab.count(css("dialog")) == 0
  })
}

test "a certificate prints on one A4 sheet with its link and its stamp, even with the longest names"
    with scenarios, test_tabs {
  set_time_limit(2m)
  play(() => {
    room = empty_room()
    (is_grower_long, is_variety_long) = each((false, false), (false, true), (true, true))
    (grower, id) = if is_grower_long {
      longest_named()
    } else {
      (copy room.gerda, copy room.gerda_id)
    }

    room.test_batches([alike(10, 1)], standing: 1, grower_id: id)
    room.keeper.send(Server.batch.withdraw(11, "Knocked over"))
    name = if is_variety_long { "W".repeat(60) } else { "Avalanche" }
    correct_anyway(room.keeper, 1, details(id, name))
    code = grower.send(Server.certificates.issue(1, Seen.of(Variety { flower: :rose, name }), 1))
    if is_variety_long { grower.send(Server.certificates.revoke(code)) }

    tab = open_tab("/certificates/{code}")
    expect_one_sheet(tab)
    expect tab.is_visible(if is_variety_long { "Not valid" } else { "Valid" })
    expect tab.is_visible(css(".address")) and not tab.is_visible("Print")
  })
}

// Leaves the tab as it would be printed. Inside its margins, an A4 sheet is 180 by 267 mm.
fn expect_one_sheet(tab: BrowserTab) {
  tab.resize(680, 1009)
  tab.set_printing(true)
  page = tab.bounding_box(css("main"))
  expect page.y + page.height <= 1009.0 and not tab.overflows_horizontally(css("main"))
}

// A grower whose name and address are as long as they can be.
fn longest_named() -> (TestClient, Text) {
  email = "{"w".repeat(64)}@{"w".repeat(62)}.{"w".repeat(61)}.{"w".repeat(60)}.com"
  invited("W".repeat(100), email: email)
}
