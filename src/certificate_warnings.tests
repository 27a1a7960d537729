// The warning that a keeper gets before a correction ends valid certificates.
import calls { Seen }
import tasks
import test_tabs { BrowserTab, css }
import server/scenarios { wait }
import ./account_helpers { invited, signed_in }
import ./batch
import ./certificate_helpers { are_valid, avalanche, certified_room, certify, endings, on_date }
import ./certificates
import ./helpers {
  TestRoom, alike, correct, correct_anyway, correction, details, is_saved, warning_for,
}
import ./main { play }

// Gerda has a valid certificate for 6 days and one for 5. Aart's batch 5 has ten that lived 5 days.
fn room_with_aart() -> (TestRoom, List<Text>) {
  ((room, codes), (_, aart_id)) = (certified_room(), invited("aart"))
  room.test_batches([alike(10, 5)], grower_id: aart_id)
  (room, codes)
}

fn pick_grower(tab: BrowserTab, name: Str) {
  tab.type("Grower", name)
  tab.click(css("[role=option]", text: "{name}@example.com ({name})"))
}

fn is_warned(tab: BrowserTab, whose: Str) -> Bool {
  tab.has_text(css("dialog"), "This correction would end {whose}.")
    and tab.has_text(css("dialog"), "Correcting it back won't restore")
}

test "a keeper is warned before a correction ends certificates, and can cancel or confirm"
    with scenarios, test_tabs {
  set_time_limit(2m)
  play(() => {
    (room, codes) = room_with_aart()
    tab = room.keeper.open_tab("/batches/4/label")
    tab.type("Variety", "AVALANCHE")
    tab.type("Lot (optional)", "7")
    tab.click("Save")
    expect tab.address() == "/batches/4"
    tab.visit("/batches/1/label")
    pick_grower(tab, "aart")
    tab.click("Save")
    expect tab.address() == "/batches/1" and are_valid(codes) == [true, true]

    saved = room.keeper.send(Server.batch.get(4))
    tab.visit("/batches/4/label")
    tab.type("Variety", "Avalanchee")
    tab.press_in("Lot (optional)", "enter")
    expect is_warned(tab, "2 of gerda's certificates")
    tab.click(css("dialog button", text: "Cancel"))
    expect room.keeper.send(Server.batch.get(4)) == saved and are_valid(codes) == [true, true]
    expect tab.value("Variety") == "Avalanchee"

    tab.click("Save")
    tab.click("Save anyway")
    expect tab.address() == "/batches/4" and tab.texts(css("h1")) == ["Avalanchee"]
    expect are_valid(codes) == [false, false]
  })
}

test "a keeper is asked again if a certificate is issued while the question is open"
    with scenarios, test_tabs {
  set_time_limit(2m)
  play(() => {
    (room, earlier) = room_with_aart()
    tab = room.keeper.open_tab("/batches/5/label")
    pick_grower(tab, "gerda")
    tab.click("Save")
    expect is_warned(tab, "1 of gerda's certificates")
    codes = earlier + [certify(room.gerda, 6)]
    tab.click("Save anyway")
    expect is_warned(tab, "2 of gerda's certificates")
    expect room.keeper.send(Server.batch.get(5)).grower == "aart"
    expect are_valid(codes) == [true, true, true]

    tab.click("Save anyway")
    expect room.keeper.send(Server.batch.get(5)).grower == "gerda"
    expect are_valid(codes) == [false, true, false]
  })
}

test "a warning names each grower whose certificates would end" with scenarios, test_tabs {
  set_time_limit(2m)
  play(() => {
    (room, _) = room_with_aart()
    _ = certify(signed_in("aart"), 5, batch: 5)
    tab = room.keeper.open_tab("/batches/5/label")
    pick_grower(tab, "gerda")
    tab.click("Save")
    expect tab.has_text(css("dialog"), "End 2 valid certificates?")
    expect is_warned(tab, "1 of aart's certificates and 1 of gerda's certificates")
  })
}

test "a warning covers the certificates that it counted, and not just that many" with scenarios {
  play(() => {
    (room, codes) = certified_room()
    renamed = details(room.gerda_id, "Avalanchee")
    warned = warning_for(room.keeper, 4, renamed)
    room.gerda.send(Server.certificates.revoke(codes[0]))
    if each(false, true) {
      replacement = certify(room.gerda, 6)
      expect correct(room.keeper, 4, renamed, warned: warned) fails e and e.code == "unwarned"
      expect are_valid([replacement, codes[1]]) == [true, true]
    } else {
      correct(room.keeper, 4, renamed, warned: warned)
      expect are_valid(codes) == [false, false]
    }
  })
}

test "a certificate is only warned of while it's valid, though it ends either way" with scenarios {
  play(() => {
    (at_first, _) = certified_room()
    (date, count) = each(("2027-05-31", 0), ("2027-06-01", 2), ("2027-08-30", 2), ("2027-08-31", 0))
    (room, renamed) = (on_date(at_first, date), details(at_first.gerda_id, "Avalanchee"))
    expect warning_for(room.keeper, 4, renamed).size == count
    correct_anyway(room.keeper, 4, renamed)
    expect endings(room) == [some(:moved(4)), some(:moved(4))]
  })
}

test "if a certificate is issued as a correction is confirmed, just one of them is saved"
    with scenarios {
  play(() => {
    (room, _) = certified_room()
    renamed = details(room.gerda_id, "Avalanchee")
    correcting = correction(room.keeper, 4, renamed, warned: warning_for(room.keeper, 4, renamed))
    (issue_delay, correction_delay) = each((0ms, 0ms), (0ms, 1ms), (1ms, 0ms))
    (is_issued, is_corrected) = tasks.all(
      () => {
        wait(issue_delay)
        is_saved(room.gerda.post_call(Server.certificates.issue(4, Seen.of(avalanche), 6)))
      },
      () => {
        wait(correction_delay)
        is_saved(room.keeper.post_call(correcting))
      },
    )

    expect is_issued != is_corrected
  })
}
