import tasks
import test_tabs { BrowserTab, css, open_tab }
import server/scenarios { TestClient, anonymous, becomes_true, kill, move_clock, start, wait }
import ./account_helpers { invited, signed_in }
import ./batch
import ./batches { Details }
import ./certificate { Grower }
import ./closing
import ./day
import ./growers
import ./helpers {
  TestRoom, alike, correct, correct_anyway, correction, date_of, details, empty_room, is_saved,
  jump, next_day, set_up, signed_in_again, usual_room, warning_for,
}
import ./judging
import ./main { play }
import ./people
import ./recent { Figure }
import ./results
import ./room
import ./vase { Vote }

pub const avalanche = Variety { flower: :rose, name: "Avalanche" }

fn set_clock(date: Str) {
  jump(date_of(date).day_number() - day.today(Clock.now()).day_number())
}

// Sets the clock, and signs everyone in again.
fn on_date(room: TestRoom, date: Str) -> TestRoom {
  set_clock(date)
  signed_in_again(room)
}

pub fn certify(grower: TestClient, days: Int, batch: Int = 1) -> Text {
  grower.send(Server.certificates.issue(batch, Seen.of(avalanche), days))
}

fn shown_at(code: Str) -> Shown { anonymous().send(Server.certificates.open(code)) }

fn are_valid(codes: [Text]) -> List<Bool> { codes.map(code => shown_at(code).is_valid) }

// Its days, and how many vases reached them, finished and were withdrawn.
fn figures_at(code: Str) -> (Int, Int, Int, Int) {
  stated = copy shown_at(code).statement
  (stated.days, stated.reached, stated.finished, stated.withdrawn)
}

// How many vases of each one's later tests reached its days, finished and were withdrawn.
fn later_at(codes: [Text]) -> List<(Int, Int, Int)?> {
  codes.map(code => shown_at(code).later.map(it => (it.reached, it.finished, it.withdrawn)))
}

fn once_ended(shown: Shown) -> Shown { Shown { ..shown, is_valid: false, later: none } }

// Why each of Gerda's certificates has ended, oldest first. She and the keeper are told the same.
fn endings(room: TestRoom) -> List<Ending?> {
  hers = room.gerda.send(Server.certificates.list(none))
  expect room.keeper.send(Server.certificates.list(room.gerda_id)) == hers
  hers.map(it => it.ending).reversed()
}

// The usual room on June 1, with the codes of Gerda's certificates for 6 days and for 5.
fn certified_room() -> (TestRoom, List<Text>) {
  room = on_date(usual_room(), "2027-06-01")
  codes = [6, 5].map(days => certify(room.gerda, days))
  (room, codes)
}

test "a grower certifies up to her recent figure, and anyone with the link can read it"
    with scenarios {
  play(() => {
    (room, codes) = certified_room()
    for days in [0, 7] {
      expect certify(room.gerda, days) fails e and e.message.contains("from 1 to 6")
    }

    kill()
    start([])
    expect codes[0] != codes[1]
    for index, (days, reached) in [(6, 8), (5, 9)] {
      expect shown_at(codes[index]) == Shown {
        is_valid: true,
        statement: Statement {
          grower: Grower { name: "gerda", email: "gerda@example.com" },
          variety: avalanche,
          days,
          reached,
          finished: 10,
          withdrawn: 0,
          date: date_of("2027-06-01"),
          last_day: date_of("2027-08-30"),
        },
        later: LaterResults { reached: 0, finished: 0, withdrawn: 0 },
      }
    }

    // Changing any one character finds nothing.
    code = codes[0]
    for at in 0..code.size {
      other = "{code[..at]}{if code[at] == '0' { "1" } else { "0" }}{code[at + 1..]}"
      expect shown_at(other) fails e and e.kind is :not_found
    }
  })
}

test "a certificate outlasts a jump of the clock, and runs out after its last day" with scenarios {
  play(() => {
    (at_first, codes) = certified_room()
    set_clock("2027-12-01")
    expect are_valid(codes) == [false, false]
    set_clock("2027-06-02")
    expect are_valid(codes) == [true, true]

    room = on_date(at_first, "2027-08-28")
    expect shown_at(certify(room.gerda, 6)).is_valid
    set_clock("2027-08-29")
    expect certify(room.gerda, 6) fails e and e.message.contains("more than 180 days ago")
    set_clock("2027-08-30")
    expect are_valid(codes) == [true, true]
    set_clock("2027-08-31")
    expect are_valid(codes) == [false, false]
  })
}

test "issuing under a wrong clock doesn't hold the room, and the certificate waits for its date"
    with scenarios {
  play(() => {
    room = usual_room()
    set_clock("2027-03-20")
    code = certify(room.gerda, 6)
    set_clock("2027-03-14")
    expect room.judges[0].send(Server.judging.round()).date == date_of("2027-03-14")
    expect are_valid([code, certify(room.gerda, 6)]) == [false, true]
    set_clock("2027-03-20")
    expect shown_at(code).is_valid
  })
}

test "none is issued while the room waits for its clock" with scenarios {
  play(() => {
    room = usual_room()
    set_clock("2027-03-12")
    expect certify(room.gerda, 6) fails e
      and e.message.contains("has reached 2027-03-13, but the server's clock says 2027-03-12")
  })
}

test "nobody else can issue a grower's certificate" with scenarios {
  play(() => {
    (room, (aart, _)) = (usual_room(), invited("aart"))
    expect certify(aart, 6) fails e and e.kind is :not_found
    expect certify(room.judges[0], 6) fails e and e.kind is :forbidden
    expect certify(room.keeper, 6) fails e
      and e.message == "Only the grower can issue a certificate."
    expect certify(anonymous(), 6) fails e and e.kind is :signed_out
  })
}

test "a certificate isn't issued for another variety than the one that the grower saw"
    with scenarios {
  play(() => {
    room = usual_room()
    correct_anyway(room.keeper, 1, details(room.gerda_id, "Red Naomi"))
    expect certify(room.gerda, 6) fails e and e.message.contains("moved this batch")
    expect figures_at(certify(room.gerda, 6, batch: 2)) == (6, 8, 10, 0)
  })
}

test "a certificate rests on complete batches, but can't go past a promise that has fallen"
    with scenarios {
  play(() => {
    room = empty_room()
    room.test_batches([alike(6, 9)])
    room.test_batches([alike(7, 8)], standing: 1)
    expect certify(room.gerda, 8) fails e and e.message.contains("no recent figure")
    room.keeper.send(Server.batch.withdraw(14, "Knocked over"))
    expect room.gerda.send(Server.results.report(1)).summary.recent
      == Figure { days: 8, reached: 13, finished: 13, withdrawn: 1 }
    eight_days = certify(room.gerda, 8)
    expect figures_at(eight_days) == (8, 13, 13, 1)

    room.test_batches([alike(4, 2)], standing: 1)
    report = room.gerda.send(Server.results.report(1))
    summary = report.summary
    expect summary.promise == 2 and (summary.reached, summary.finished) == (17, 17)
    expect summary.recent?.days == 8 and not summary.is_falling
    expect report.batches.map(batch => batch.life) == [none, 8, 9]
    expect shown_at(eight_days).is_valid
    expect certify(room.gerda, 3) fails e and e.message.contains("from 1 to 2")
    expect figures_at(certify(room.gerda, 2)) == (2, 13, 13, 1)
  })
}

const too_many = "You've issued 50 certificates today, which is the limit for one day. You can issue more tomorrow."

test "a grower issues at most 50 certificates a day, counting those that have ended"
    with scenarios {
  play(() => {
    (room, (aart, aart_id)) = (usual_room(), invited("aart"))
    room.test_batches([alike(10, 5)], grower_id: aart_id)
    codes = List.filled_by(50, _ => certify(room.gerda, 6))
    room.gerda.send(Server.certificates.revoke(codes[0]))
    expect certify(room.gerda, 6) fails e and e.kind is :invalid and e.message == too_many
    kill()
    start([])
    expect certify(room.gerda, 5) fails e and e.message == too_many
    expect are_valid(codes) == [false] + List.filled(49, true)
    expect shown_at(certify(aart, 5, batch: 5)).is_valid
    next_day()
    expect shown_at(certify(room.gerda, 6)).is_valid
  })
}

test "the daily limit is for all of a grower's varieties, and a refusal doesn't use it up"
    with scenarios, test_tabs {
  play(() => {
    room = empty_room()
    room.test_batches([alike(10, 6), alike(10, 6)])
    correct_anyway(room.keeper, 2, details(room.gerda_id, "Red Naomi"))
    for _ in 0..49 { _ = certify(room.gerda, 6) }
    expect certify(room.gerda, 7) fails e and e.message.contains("from 1 to 6")

    tab = room.gerda.open_tab("/results/2")
    tab.click("Issue a certificate")
    expect tab.texts(css(".stamp")) == ["Valid"] and tab.is_visible("Red Naomi")
    tab.visit("/results/2")
    tab.click("Issue a certificate")
    expect tab.has_text(css(".certify"), too_many)
    expect room.gerda.send(Server.certificates.list(none)).size == 50
  })
}

test "a certificate keeps the spelling that the report had when it was issued"
    with scenarios, test_tabs {
  play(() => {
    room = empty_room()
    room.test_batches([alike(10, 6)])
    _ = certify(room.gerda, 6)
    correct_anyway(room.keeper, 1, details(room.gerda_id, "AVALANCHE"))
    room.gerda.open_tab("/results/1").click("Issue a certificate")
    codes = room.gerda.send(Server.certificates.list(none)).map(it => it.code).reversed()
    expect are_valid(codes) == [true, true]
    expect codes.map(code => shown_at(code).statement.variety.name) == ["Avalanche", "AVALANCHE"]
  })
}

// ## Endings

type LastVase = withdrawn | discarded_at_midnight | discarded_by_closing

test "a weak batch ends a certificate once it's complete, and a strong one doesn't revive it" (
  last_vase: LastVase,
) with scenarios {
  play(() => {
    (room, codes) = certified_room()
    at_first = codes.map(shown_at)
    _ = set_up(room.keeper, room.gerda_id, "Avalanche", 10)
    jump(5)
    for vase in 51..=60 { room.vote_on(vase, :keep) }
    next_day()
    for vase in 51..=59 { room.vote_on(vase, :discard(none)) }
    next_day()
    if last_vase is not :withdrawn { room.vote_on(60, :discard(none)) }
    expect codes.map(shown_at) == at_first

    match last_vase {
      :withdrawn => room.keeper.send(Server.batch.withdraw(60, "Knocked over"))
      :discarded_at_midnight => next_day()
      :discarded_by_closing => {
        closing = copy room.keeper.send(Server.room.today()).closing
        room.keeper.send(Server.closing.close_day(Seen.of(closing)))
      }
    }

    report = room.gerda.send(Server.results.report(1))
    recent_batches = report.batches.filter(it => it.is_recent).map(it => it.number)
    if last_vase is :withdrawn {
      expect recent_batches == [5, 4]
      expect report.summary.recent == Figure { days: 5, reached: 13, finished: 14, withdrawn: 1 }
    } else {
      expect recent_batches == [5]
      expect report.summary.recent == Figure { days: 5, reached: 10, finished: 10, withdrawn: 0 }
    }

    withdrawn = Int(last_vase is :withdrawn)
    weak = LaterResults { reached: 10 - withdrawn, finished: 10 - withdrawn, withdrawn }
    expect codes.map(shown_at) == [once_ended(at_first[0]), Shown { ..at_first[1], later: weak }]
    expect endings(room) == [some(:figure_fell(5)), none]
    room.test_batches([alike(10, 12)])
    expect room.gerda.send(Server.results.report(1)).summary.recent?.days == 12
    both = LaterResults { reached: 20 - withdrawn, finished: 20 - withdrawn, withdrawn }
    expect codes.map(shown_at) == [once_ended(at_first[0]), Shown { ..at_first[1], later: both }]
  })
}

test "a correction ends a certificate if it moves one of its batches, and moving it back is too late"
    with scenarios {
  play(() => {
    ((room, codes), (aart, aart_id)) = (certified_room(), invited("aart"))
    (at_first, gerdas) = (codes.map(shown_at), details(room.gerda_id, "Avalanche"))
    correct_anyway(room.keeper, 4, Details { ..gerdas, lot: "W09" })
    correct_anyway(room.keeper, 4, Details { ..gerdas, variety: "AVALANCHE" })
    correct_anyway(room.keeper, 1, details(aart_id, "Avalanche"))
    expect codes.map(shown_at) == at_first

    elsewhere = each(
      details(aart_id, "Avalanche"),
      details(room.gerda_id, "Red Naomi"),
      details(room.gerda_id, "Avalanche", flower: :tulip),
    )

    for label in [elsewhere, gerdas] {
      correct_anyway(room.keeper, 4, label)
      expect codes.map(shown_at) == at_first.map(once_ended)
      expect endings(room) == [some(:moved(4)), some(:moved(4))]
      expect aart.send(Server.certificates.list(none)).is_empty()
    }
  })
}

test "a correction ends a certificate if it brings in a weak batch" with scenarios {
  play(() => {
    ((room, codes), (_, aart_id)) = (certified_room(), invited("aart"))
    room.test_batches([alike(10, 3)], grower_id: aart_id)
    expect are_valid(codes) == [true, true]
    correct_anyway(room.keeper, 5, details(room.gerda_id, "Avalanche"))
    expect are_valid(codes) == [false, false]
  })
}

test "a correction ends a certificate if it takes away the strong batch that hid a weak one"
    with scenarios {
  play(() => {
    (room, codes) = certified_room()
    room.test_batches([alike(9, 5)], standing: 1)
    room.test_batches([alike(10, 12)])
    room.keeper.send(Server.batch.withdraw(60, "Knocked over"))
    expect are_valid(codes) == [true, true]
    correct_anyway(room.keeper, 6, details(room.gerda_id, "Red Naomi"))
    expect are_valid(codes) == [false, true]
  })
}

test "a fall ends a certificate even while a wrong clock has it looking expired" with scenarios {
  play(() => {
    (room, codes) = certified_room()
    _ = set_up(room.keeper, room.gerda_id, "Avalanche", 3)
    for vase in 51..=53 { room.vote_on(vase, :discard(none)) }
    set_clock("2027-12-01")
    set_clock("2027-06-01")
    expect are_valid(codes) == [false, false]
  })
}

// The day's votes will complete a weak batch 5, and batch 6 is strong but for one standing vase.
fn about_to_fall() -> (TestRoom, List<Text>) {
  (room, codes) = certified_room()
  _ = set_up(room.keeper, room.gerda_id, "Avalanche", 3)
  room.test_batches([alike(10, 12)], standing: 1)
  for vase in 51..=53 { room.vote_on(vase, :discard(none)) }
  (room, codes)
}

test "if the midnight job is late, a fall counts though the withdrawal that closes the day undoes it"
    with scenarios {
  play(() => {
    (room, codes) = about_to_fall()
    move_clock(24h)
    room.keeper.send(Server.batch.withdraw(64, "Knocked over"))
    expect room.gerda.send(Server.results.report(1)).summary.recent?.days == 12
    expect are_valid(codes) == [false, false]
  })
}

test "if the midnight job is late, a new certificate still goes by yesterday's votes"
    with scenarios {
  play(() => {
    (room, _) = about_to_fall()
    move_clock(24h)
    expect certify(room.gerda, 5) fails e and e.message.contains("at least 1 day")
  })
}

// ## The warning before a correction

// Gerda has a valid certificate for 6 days and one for 5. Aart's batch 5 has ten that lived 5 days.
fn room_with_aart() -> (TestRoom, List<Text>) {
  ((room, codes), (_, aart_id)) = (certified_room(), invited("aart"))
  room.test_batches([alike(10, 5)], grower_id: aart_id)
  (room, codes)
}

fn pick_grower(tab: BrowserTab, name: Str) {
  tab.type("Grower", name)
  tab.click(css("[role=option]", text: "{name}@example.com ({name})"))
}

fn is_warned(tab: BrowserTab, whose: Str) -> Bool {
  tab.has_text(css("dialog"), "This correction would end {whose}.")
    and tab.has_text(css("dialog"), "Correcting it back won't restore")
}

test "a keeper is warned before a correction ends certificates, and can cancel or confirm"
    with scenarios, test_tabs {
  set_time_limit(2m)
  play(() => {
    (room, codes) = room_with_aart()
    tab = room.keeper.open_tab("/batches/4/label")
    tab.type("Variety", "AVALANCHE")
    tab.type("Lot (optional)", "7")
    tab.click("Save")
    expect tab.address() == "/batches/4"
    tab.visit("/batches/1/label")
    pick_grower(tab, "aart")
    tab.click("Save")
    expect tab.address() == "/batches/1" and are_valid(codes) == [true, true]

    saved = room.keeper.send(Server.batch.get(4))
    tab.visit("/batches/4/label")
    tab.type("Variety", "Avalanchee")
    tab.press_in("Lot (optional)", "enter")
    expect is_warned(tab, "2 of gerda's certificates")
    tab.click(css("dialog button", text: "Cancel"))
    expect room.keeper.send(Server.batch.get(4)) == saved and are_valid(codes) == [true, true]
    expect tab.value("Variety") == "Avalanchee"

    tab.click("Save")
    tab.click("Save anyway")
    expect tab.address() == "/batches/4" and tab.texts(css("h1")) == ["Avalanchee"]
    expect are_valid(codes) == [false, false]
  })
}

test "a keeper is asked again if a certificate is issued while the question is open"
    with scenarios, test_tabs {
  set_time_limit(2m)
  play(() => {
    (room, earlier) = room_with_aart()
    tab = room.keeper.open_tab("/batches/5/label")
    pick_grower(tab, "gerda")
    tab.click("Save")
    expect is_warned(tab, "1 of gerda's certificates")
    codes = earlier + [certify(room.gerda, 6)]
    tab.click("Save anyway")
    expect is_warned(tab, "2 of gerda's certificates")
    expect room.keeper.send(Server.batch.get(5)).grower == "aart"
    expect are_valid(codes) == [true, true, true]

    tab.click("Save anyway")
    expect room.keeper.send(Server.batch.get(5)).grower == "gerda"
    expect are_valid(codes) == [false, true, false]
  })
}

test "a warning names each grower whose certificates would end" with scenarios, test_tabs {
  set_time_limit(2m)
  play(() => {
    (room, _) = room_with_aart()
    _ = certify(signed_in("aart"), 5, batch: 5)
    tab = room.keeper.open_tab("/batches/5/label")
    pick_grower(tab, "gerda")
    tab.click("Save")
    expect tab.has_text(css("dialog"), "End 2 valid certificates?")
    expect is_warned(tab, "1 of aart's certificates and 1 of gerda's certificates")
  })
}

test "a warning covers the certificates that it counted, and not just that many" with scenarios {
  play(() => {
    (room, codes) = certified_room()
    renamed = details(room.gerda_id, "Avalanchee")
    warned = warning_for(room.keeper, 4, renamed)
    room.gerda.send(Server.certificates.revoke(codes[0]))
    if each(false, true) {
      replacement = certify(room.gerda, 6)
      expect correct(room.keeper, 4, renamed, warned: warned) fails e and e.code == "unwarned"
      expect are_valid([replacement, codes[1]]) == [true, true]
    } else {
      correct(room.keeper, 4, renamed, warned: warned)
      expect are_valid(codes) == [false, false]
    }
  })
}

test "a certificate is only warned of while it's valid, though it ends either way" with scenarios {
  play(() => {
    (at_first, _) = certified_room()
    (date, count) = each(("2027-05-31", 0), ("2027-06-01", 2), ("2027-08-30", 2), ("2027-08-31", 0))
    (room, renamed) = (on_date(at_first, date), details(at_first.gerda_id, "Avalanchee"))
    expect warning_for(room.keeper, 4, renamed).size == count
    correct_anyway(room.keeper, 4, renamed)
    expect endings(room) == [some(:moved(4)), some(:moved(4))]
  })
}

test "if a certificate is issued as a correction is confirmed, just one of them is saved"
    with scenarios {
  play(() => {
    (room, _) = certified_room()
    renamed = details(room.gerda_id, "Avalanchee")
    correcting = correction(room.keeper, 4, renamed, warned: warning_for(room.keeper, 4, renamed))
    (issue_delay, correction_delay) = each((0ms, 0ms), (0ms, 1ms), (1ms, 0ms))
    (is_issued, is_corrected) = tasks.all(
      () => {
        wait(issue_delay)
        is_saved(room.gerda.post_call(Server.certificates.issue(4, Seen.of(avalanche), 6)))
      },
      () => {
        wait(correction_delay)
        is_saved(room.keeper.post_call(correcting))
      },
    )

    expect is_issued != is_corrected
  })
}

// ## Later tests

// Batch 5 has had ten of its twelve vases reach 6 days.
fn retested_room() -> (TestRoom, List<Text>) {
  (room, codes) = certified_room()
  room.test_batches([[5, 5, 6, 7, 7, 8, 8, 9, 9, 10, 10, 11]])
  (room, codes)
}

test "later tests leave out other growers, other varieties and other flowers" with scenarios {
  play(() => {
    ((room, codes), (_, aart_id)) = (certified_room(), invited("aart"))
    expect later_at(codes) == [some((0, 0, 0)), some((0, 0, 0))]
    _ = set_up(room.keeper, aart_id, "Avalanche", 10)
    _ = set_up(room.keeper, room.gerda_id, "Red Naomi", 10)
    _ = set_up(room.keeper, room.gerda_id, "Avalanche", 10, flower: :tulip)
    jump(12)
    for vote in [Vote.keep, :discard(none)] {
      for vase in 51..=80 { room.vote_on(vase, vote) }
      next_day()
    }

    expect room.standing().is_empty()
    expect later_at(codes) == [some((0, 0, 0)), some((0, 0, 0))]
  })
}

test "later tests go by each certificate's own days, and don't change what it states"
    with scenarios {
  play(() => {
    (_, codes) = retested_room()
    if each(false, true) {
      kill()
      start([])
    }

    expect later_at(codes) == [some((10, 12, 0)), some((12, 12, 0))]
    expect codes.map(figures_at) == [(6, 8, 10, 0), (5, 9, 10, 0)]
  })
}

test "later tests add up, start afresh for a new certificate, and follow corrections"
    with scenarios {
  play(() => {
    ((room, earlier), (_, aart_id)) = (retested_room(), invited("aart"))
    room.test_batches([alike(9, 8)], standing: 1)
    room.keeper.send(Server.batch.withdraw(72, "Knocked over"))
    codes = earlier + [certify(room.gerda, 6)]
    expect figures_at(codes[2]) == (6, 19, 21, 1)
    expect later_at(codes) == [some((19, 21, 1)), some((21, 21, 1)), some((0, 0, 0))]

    correct_anyway(room.keeper, 6, details(aart_id, "Avalanche"))
    expect later_at(codes) == [some((10, 12, 0)), some((12, 12, 0)), none]
    expect are_valid(codes) == [true, true, false]
    correct_anyway(room.keeper, 6, details(room.gerda_id, "AVALANCHE"))
    expect later_at(codes) == [some((19, 21, 1)), some((21, 21, 1)), none]
  })
}

test "a running batch shows nothing on a link, which a judge might hold" with scenarios {
  play(() => {
    (room, earlier) = retested_room()
    room.test_batches([[6]], standing: 3)
    codes = earlier + [certify(room.gerda, 6)]
    expect later_at(codes) == [some((10, 12, 0)), some((12, 12, 0)), some((0, 0, 0))]

    at_first = codes.map(shown_at)
    room.keeper.send(Server.batch.withdraw(64, "Knocked over"))
    expect codes.map(shown_at) == at_first
    for vote in [Vote.keep, :discard(none)] {
      room.vote_on(65, vote)
      next_day()
      expect codes.map(shown_at) == at_first
    }

    room.keeper.send(Server.batch.withdraw(66, "Knocked over"))
    expect later_at(codes) == [some((12, 14, 2)), some((14, 14, 2)), some((2, 2, 2))]
  })
}

test "a batch that ends after a certificate is issued is no later test if its number is lower"
    with scenarios {
  play(() => {
    room = empty_room()
    room.test_batches([alike(5, 2)])
    room.test_batches([alike(5, 2)], standing: 1)
    room.test_batches([alike(5, 2)])
    code = certify(room.gerda, 2)
    room.keeper.send(Server.batch.withdraw(11, "Knocked over"))
    expect later_at([code]) == [some((0, 0, 0))]
  })
}

// ## Listing and revoking

test "a link lets nobody list or revoke a grower's certificates" with scenarios {
  play(() => {
    ((room, codes), (aart, _)) = (certified_room(), invited("aart"))
    for outsider in [aart, copy room.judges[0], anonymous()] {
      expect outsider.send(Server.certificates.open(codes[0])).is_valid
      expect outsider.send(Server.certificates.list(room.gerda_id)) fails e
        and e.kind is :not_found | :forbidden | :signed_out
      expect outsider.send(Server.certificates.revoke(codes[0])) fails e
        and e.kind is :not_found | :signed_out
    }

    expect are_valid(codes) == [true, true]
  })
}

test "the keeper or the grower revokes one certificate, which keeps its first reason"
    with scenarios {
  play(() => {
    (room, codes) = certified_room()
    at_first = codes.map(shown_at)
    room.keeper.send(Server.certificates.revoke(codes[0]))
    expect codes.map(shown_at) == [once_ended(at_first[0]), copy at_first[1]]
    for code in codes { room.gerda.send(Server.certificates.revoke(code)) }
    expect are_valid(codes) == [false, false]
    expect endings(room) == [some(:revoked_by_keeper), some(:revoked_by_grower)]
  })
}

test "revoking works whichever way the clock is wrong, and doesn't hold the room" with scenarios {
  play(() => {
    room = usual_room()
    code = certify(room.gerda, 6)
    set_clock(each("2027-03-10", "2027-03-20"))
    room.gerda.send(Server.certificates.revoke(code))
    set_clock("2027-03-14")
    expect room.judges[0].send(Server.judging.round()).date == date_of("2027-03-14")
    expect not shown_at(code).is_valid
  })
}

test "a keeper can still find the certificates of a grower who has no batch left" with scenarios {
  play(() => {
    ((room, codes), (_, aart_id)) = (certified_room(), invited("aart"))
    for batch in 1..=4 {
      correct_anyway(room.keeper, batch, details(aart_id, "Avalanche"))
    }

    everyone = room.keeper.send(Server.growers.list())
    expect everyone.map(it => (copy it.id, it.batches)) == [(aart_id, 4), (copy room.gerda_id, 0)]
    expect room.keeper.send(Server.certificates.list(room.gerda_id)).map(it => it.code)
      == codes.reversed()
  })
}

// ## The link's page

test "a visitor reads all that a certificate states, and then sees it end, with no reason"
    with scenarios, test_tabs {
  play(() => {
    room = empty_room()
    room.test_batches([[5, 6, 7, 7, 8, 4, 7, 7, 8, 9]], standing: 1)
    room.keeper.send(Server.batch.withdraw(11, "Knocked over"))
    correct_anyway(room.keeper, 1, Details { ..details(room.gerda_id, "Avalanche"), lot: "W09" })
    code = certify(room.gerda, 5)
    tab = open_tab("/certificates/{code}")
    stated = css(".subject > *, .finding p, .dates dt, .dates dd")
    lines: List<Text> = [
      "Rose",
      "Avalanche",
      "Grown by gerda",
      "gerda@example.com",
      "5 days",
      "Reached by 9 of 10 finished vases in the grower's recent batches",
      "1 withdrawn, which doesn't count",
      "Issued on",
      "March 12, 2027",
      "Last valid day",
      "June 10, 2027",
    ]

    expect tab.texts(css(".stamp")) == ["Valid"] and tab.texts(stated) == lines
    address = copy tab.texts(css(".address"))[0]
    expect address.starts_with("http") and address.ends_with("/certificates/{code}")

    room.keeper.send(Server.certificates.revoke(code))
    expect becomes_true(5s, () => tab.texts(css(".stamp")) == ["Not valid"])
    expect tab.texts(stated) == lines
    for hidden in ["revoked", "W09", "2027-03-01", "wilting", "Knocked", "batch", room.gerda_id] {
      expect not tab.received_text().contains(hidden)
    }

    tab.visit("/certificates/{code}0")
    expect tab.texts(css("h1")) == ["There's no such certificate."]
  })
}

fn later_lines(codes: [Text]) -> List<List<Text>> {
  codes.map(code => open_tab("/certificates/{code}").texts(css(".later p")))
}

test "a page that's left open keeps its line on later tests up to date, until the certificate ends"
    with scenarios, test_tabs {
  play(() => {
    (room, codes) = certified_room()
    tab = open_tab("/certificates/{codes[0]}")
    sheet = tab.texts(css(".sheet"))
    expect tab.texts(css(".later p")) == ["No later results yet."]

    room.test_batches([[5, 5, 6, 7, 7, 8, 8, 9, 9, 10, 10, 11]])
    expect tab.texts(css(".later p")) == ["In later tests, 10 of 12 finished vases reached 6 days."]
    expect later_lines(codes[1..]) == [["In later tests, 12 of 12 finished vases reached 5 days."]]

    room.test_batches([alike(9, 8)], standing: 1)
    room.keeper.send(Server.batch.withdraw(72, "Knocked over"))
    lines: List<Text> = [
      "In later tests, 19 of 21 finished vases reached 6 days.",
      "1 withdrawn, which doesn't count",
    ]

    expect becomes_true(5s, () => tab.texts(css(".later p")) == lines)
    expect tab.texts(css(".sheet")) == sheet

    room.gerda.send(Server.certificates.revoke(codes[0]))
    expect becomes_true(5s, () => tab.is_visible("Not valid"))
    expect tab.count(css(".later")) == 0
  })
}

test "a poor later test shows on a certificate that outlasts it, and not on one that it ends"
    with scenarios, test_tabs {
  play(() => {
    (room, codes) = certified_room()
    room.test_batches([[3]])
    expect are_valid(codes) == [false, true] and later_at(codes) == [none, some((0, 1, 0))]
    expect later_lines(codes) == [[], ["In later tests, 0 of 1 finished vase reached 5 days."]]
  })
}

test "later vases that were all withdrawn give no result, but are mentioned"
    with scenarios, test_tabs {
  play(() => {
    (room, codes) = certified_room()
    _ = set_up(room.keeper, room.gerda_id, "Avalanche", 2)
    for vase in [51, 52] {
      room.keeper.send(Server.batch.withdraw(vase, "Knocked over"))
    }

    expect are_valid(codes) == [true, true]
    for lines in later_lines(codes) {
      expect lines == ["No later results yet.", "2 withdrawn, which don't count"]
    }
  })
}

test "the line on later tests lasts through a certificate's last valid day"
    with scenarios, test_tabs {
  play(() => {
    (_, codes) = retested_room()
    set_clock("2027-08-30")
    expect later_lines(codes).map(lines => lines.size) == [1, 1]
    set_clock("2027-08-31")
    expect later_lines(codes) == [[], []] and later_at(codes) == [none, none]
  })
}

test "the line on later tests is left off the printed sheet" with scenarios, test_tabs {
  set_time_limit(2m)
  play(() => {
    code = copy retested_room().1[each(0, 1)]
    tab = open_tab("/certificates/{code}")
    expect tab.is_visible(css(".later"))
    expect_one_sheet(tab)
    expect tab.is_visible("Valid") and not tab.is_visible(css(".later"))
  })
}

test "a link opens for someone whose session has run out" with scenarios, test_tabs {
  play(() => {
    room = usual_room()
    code = certify(room.gerda, 6)
    tab = room.gerda.open_tab("/certificates/{code}")
    jump(40)
    if each(false, true) { tab.reload() }
    expect tab.is_visible("Valid") and tab.count(css("dialog")) == 0
  })
}

test "a certificate prints on one A4 sheet with its link and its stamp, even with the longest names"
    with scenarios, test_tabs {
  set_time_limit(2m)
  play(() => {
    room = empty_room()
    (is_grower_long, is_variety_long) = each((false, false), (false, true), (true, true))
    (grower, id) = if is_grower_long {
      longest_named()
    } else {
      (copy room.gerda, copy room.gerda_id)
    }

    room.test_batches([alike(10, 1)], standing: 1, grower_id: id)
    room.keeper.send(Server.batch.withdraw(11, "Knocked over"))
    name = if is_variety_long { "W".repeat(60) } else { "Avalanche" }
    correct_anyway(room.keeper, 1, details(id, name))
    code = grower.send(Server.certificates.issue(1, Seen.of(Variety { flower: :rose, name }), 1))
    if is_variety_long { grower.send(Server.certificates.revoke(code)) }

    tab = open_tab("/certificates/{code}")
    expect_one_sheet(tab)
    expect tab.is_visible(if is_variety_long { "Not valid" } else { "Valid" })
    expect tab.is_visible(css(".address")) and not tab.is_visible("Print")
  })
}

// Leaves the tab as it would be printed. Inside its margins, an A4 sheet is 180 by 267 mm.
fn expect_one_sheet(tab: BrowserTab) {
  tab.resize(680, 1009)
  tab.set_printing(true)
  page = tab.bounding_box(css("main"))
  expect page.y + page.height <= 1009.0 and not tab.overflows_horizontally(css("main"))
}

// A grower whose name and address are as long as they can be.
fn longest_named() -> (TestClient, Text) {
  email = "{"w".repeat(64)}@{"w".repeat(62)}.{"w".repeat(61)}.{"w".repeat(60)}.com"
  invited("W".repeat(100), email: email)
}

// ## The screens of the grower and the keeper

test "a grower and the keeper each find her certificates, with their links and reasons"
    with scenarios, test_tabs {
  play(() => {
    ((at_first, codes), (_, aart_id)) = (certified_room(), invited("aart"))
    at_first.test_batches([alike(10, 5)])
    correct_anyway(at_first.keeper, 3, details(aart_id, "Avalanche"))
    valid = certify(at_first.gerda, 4)
    set_clock("2027-06-20")
    early = certify(at_first.gerda, 3)
    room = on_date(at_first, "2027-06-10")
    tabs = [room.gerda.open_tab("/"), room.keeper.open_tab("/growers")]
    tabs[0].click("Certificates")
    tabs[1].click("gerda")
    for tab in tabs {
      expect tab.texts(css("tbody td")).chunks(6).map(cells => cells[..5].join("|")) == [
        "Avalanche Rose|3 days|Jun 20, 2027|Sep 18, 2027|Not valid The room hasn't reached its date.",
        "Avalanche Rose|4 days|Jun 8, 2027|Sep 6, 2027|Valid",
        "Avalanche Rose|5 days|Jun 1, 2027|Aug 30, 2027|Not valid Batch 3, which it rested on, was moved to another grower or variety.",
        "Avalanche Rose|6 days|Jun 1, 2027|Aug 30, 2027|Not valid The recent figure fell to 5 days.",
      ]

      for index, code in [early, valid, codes[1], codes[0]] {
        link = css("tbody tr:nth-child({index + 1}) a")
        expect tab.attribute(link, "href") == "/certificates/{code}"
      }

      tab.click("Copy link to the 4-day certificate for Avalanche of Jun 8, 2027")
      expect tab.copied()?.ends_with(".test/certificates/{valid}") == true
    }

    later = on_date(room, "2027-09-07").gerda.open_tab("/certificates")
    expect later.texts(css("tbody tr:nth-child(2) .reason")) == ["Its last valid day has passed."]
  })
}

test "the keeper and the grower each revoke one, after confirming" with scenarios, test_tabs {
  play(() => {
    (room, codes) = certified_room()
    tabs = [room.keeper.open_tab("/growers/{room.gerda_id}"), room.gerda.open_tab("/certificates")]
    for index, tab in tabs {
      button = "Revoke the {6 - index}-day certificate for Avalanche of Jun 1, 2027"
      wait(5s)
      tab.click(button)
      tab.click("Cancel")
      expect shown_at(codes[index]).is_valid
      tab.click(button)
      tab.click("Revoke it")
      expect not shown_at(codes[index]).is_valid and not tab.is_visible(button)
    }

    expect tabs[1].texts(css(".reason")) == ["The grower revoked it.", "A keeper revoked it."]
  })
}

test "a disabled grower's certificate is valid until the keeper revokes it"
    with scenarios, test_tabs {
  play(() => {
    room = empty_room()
    room.test_batches([alike(10, 6)])
    code = certify(room.gerda, 6)
    _ = room.keeper.send(Server.people.set_disabled(room.gerda_id, true))
    expect open_tab("/certificates/{code}").texts(css(".stamp")) == ["Valid"]

    office = room.keeper.open_tab("/growers")
    office.click("gerda")
    office.click("Revoke the 6-day certificate for Avalanche of Mar 9, 2027")
    office.click("Revoke it")
    expect open_tab("/certificates/{code}").texts(css(".stamp")) == ["Not valid"]
  })
}

test "a grower with no certificate is told how to issue one" with scenarios, test_tabs {
  play(() => {
    expect invited("aart").0.open_tab("/certificates").has_text(css("main"), "open a variety")
  })
}

test "a grower issues a certificate from her report, once, even if the reply is lost"
    with scenarios, test_tabs {
  play(() => {
    room = usual_room()
    tab = room.gerda.open_tab("/results/3")
    expect tab.value("Days to certify") == "6"
    expect tab.has_text(css(".certify"), "Choosing fewer leaves room for a weaker batch.")
    for days in ["0", "7"] {
      tab.type("Days to certify", days)
      tab.click("Issue a certificate")
      expect tab.has_text(css(".certify"), "The days have to be from 1 to 6")
    }

    tab.type("Days to certify", "5")
    tab.set_network(:lost_reply(1), only: "/_calls/certificates/issue")
    tab.click("Issue a certificate")
    expect becomes_true(30s, () => tab.texts(css(".stamp, .certified")) == ["Valid", "5 days"])
    expect room.gerda.send(Server.certificates.list(none)).map(it => "/certificates/{it.code}")
      == [tab.address()]
  })
}

test "a report says why no certificate can be issued, and offers the keeper none"
    with scenarios, test_tabs {
  play(() => {
    room = usual_room()
    expect room.keeper.open_tab("/results/1").count(css(".certify")) == 0
    _ = set_up(room.keeper, room.gerda_id, "Red Naomi", 1)
    tab = on_date(room, "2027-08-29").gerda.open_tab("/results/1")
    expect tab.has_text(css(".certify"), "set up more than 180 days ago")
    expect tab.count(css(".certify form")) == 0
    tab.visit("/results/5")
    expect tab.has_text(css(".certify"), "There's no recent figure")
  })
}
