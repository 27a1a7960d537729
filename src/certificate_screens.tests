// The screens on which a grower and the keepers issue, find and revoke certificates.
import test_tabs { css, open_tab }
import server/scenarios { becomes_true, wait }
import ./account_helpers { invited }
import ./certificate_helpers { certified_room, certify, on_date, set_clock, shown_at }
import ./certificates
import ./helpers { alike, correct_anyway, details, empty_room, set_up, usual_room }
import ./main { play }
import ./people

test "a grower and the keeper each find her certificates, with their links and reasons"
    with scenarios, test_tabs {
  play(() => {
    ((at_first, codes), (_, aart_id)) = (certified_room(), invited("aart"))
    at_first.test_batches([alike(10, 5)])
    correct_anyway(at_first.keeper, 3, details(aart_id, "Avalanche"))
    valid = certify(at_first.gerda, 4)
    set_clock("2027-06-20")
    early = certify(at_first.gerda, 3)
    room = on_date(at_first, "2027-06-10")
    tabs = [room.gerda.open_tab("/"), room.keeper.open_tab("/growers")]
    tabs[0].click("Certificates")
    tabs[1].click("gerda")
    for tab in tabs {
      expect tab.texts(css("tbody td")).chunks(6).map(cells => cells[..5].join("|")) == [
        "Avalanche Rose|3 days|Jun 20, 2027|Sep 18, 2027|Not valid The room hasn't reached its date.",
        "Avalanche Rose|4 days|Jun 8, 2027|Sep 6, 2027|Valid",
        "Avalanche Rose|5 days|Jun 1, 2027|Aug 30, 2027|Not valid Batch 3, which it rested on, was moved to another grower or variety.",
        "Avalanche Rose|6 days|Jun 1, 2027|Aug 30, 2027|Not valid The recent figure fell to 5 days.",
      ]

      for index, code in [early, valid, codes[1], codes[0]] {
        link = css("tbody tr:nth-child({index + 1}) a")
        expect tab.attribute(link, "href") == "/certificates/{code}"
      }

      tab.click("Copy link to the 4-day certificate for Avalanche of Jun 8, 2027")
      expect tab.copied()?.ends_with(".test/certificates/{valid}") == true
    }

    later = on_date(room, "2027-09-07").gerda.open_tab("/certificates")
    expect later.texts(css("tbody tr:nth-child(2) .reason")) == ["Its last valid day has passed."]
  })
}

test "the keeper and the grower each revoke one, after confirming" with scenarios, test_tabs {
  play(() => {
    (room, codes) = certified_room()
    tabs = [room.keeper.open_tab("/growers/{room.gerda_id}"), room.gerda.open_tab("/certificates")]
    for index, tab in tabs {
      button = "Revoke the {6 - index}-day certificate for Avalanche of Jun 1, 2027"
      wait(5s)
      tab.click(button)
      tab.click("Cancel")
      expect shown_at(codes[index]).is_valid
      tab.click(button)
      tab.click("Revoke it")
      expect not shown_at(codes[index]).is_valid and not tab.is_visible(button)
    }

    expect tabs[1].texts(css(".reason")) == ["The grower revoked it.", "A keeper revoked it."]
  })
}

test "a disabled grower's certificate is valid until the keeper revokes it"
    with scenarios, test_tabs {
  play(() => {
    room = empty_room()
    room.test_batches([alike(10, 6)])
    code = certify(room.gerda, 6)
    _ = room.keeper.send(Server.people.set_disabled(room.gerda_id, true))
    expect open_tab("/certificates/{code}").texts(css(".stamp")) == ["Valid"]

    office = room.keeper.open_tab("/growers")
    office.click("gerda")
    office.click("Revoke the 6-day certificate for Avalanche of Mar 9, 2027")
    office.click("Revoke it")
    expect open_tab("/certificates/{code}").texts(css(".stamp")) == ["Not valid"]
  })
}

test "a grower with no certificate is told how to issue one" with scenarios, test_tabs {
  play(() => {
    expect invited("aart").0.open_tab("/certificates").has_text(css("main"), "open a variety")
  })
}

test "a grower issues a certificate from her report, once, even if the reply is lost"
    with scenarios, test_tabs {
  play(() => {
    room = usual_room()
    tab = room.gerda.open_tab("/results/3")
    expect tab.value("Days to certify") == "6"
    expect tab.has_text(css(".certify"), "Choosing fewer leaves room for a weaker batch.")
    for days in ["0", "7"] {
      tab.type("Days to certify", days)
      tab.click("Issue a certificate")
      expect tab.has_text(css(".certify"), "The days have to be from 1 to 6")
    }

    tab.type("Days to certify", "5")
    tab.set_network(:lost_reply(1), only: "/_calls/certificates/issue")
    tab.click("Issue a certificate")
    expect becomes_true(30s, () => tab.texts(css(".stamp, .certified")) == ["Valid", "5 days"])
    expect room.gerda.send(Server.certificates.list(none)).map(it => "/certificates/{it.code}")
      == [tab.address()]
  })
}

test "a report says why no certificate can be issued, and offers the keeper none"
    with scenarios, test_tabs {
  play(() => {
    room = usual_room()
    expect room.keeper.open_tab("/results/1").count(css(".certify")) == 0
    _ = set_up(room.keeper, room.gerda_id, "Red Naomi", 1)
    tab = on_date(room, "2027-08-29").gerda.open_tab("/results/1")
    expect tab.has_text(css(".certify"), "set up more than 180 days ago")
    expect tab.count(css(".certify form")) == 0
    tab.visit("/results/5")
    expect tab.has_text(css(".certify"), "There's no recent figure")
  })
}
