// Issuing, listing and revoking certificates. The other certificate_*.tests have the rest.
import test_tabs { css }
import server/scenarios { anonymous, kill, start }
import ./account_helpers { invited }
import ./batch
import ./certificate { Grower }
import ./certificate_helpers {
  are_valid, avalanche, certified_room, certify, endings, figures_at, on_date, once_ended,
  set_clock, shown_at,
}
import ./growers
import ./helpers { alike, correct_anyway, date_of, details, empty_room, next_day, usual_room }
import ./judging
import ./main { play }
import ./recent { Figure }
import ./results

test "a grower certifies up to her recent figure, and anyone with the link can read it"
    with scenarios {
  play(() => {
    (room, codes) = certified_room()
    for days in [0, 7] {
      expect certify(room.gerda, days) fails e and e.message.contains("from 1 to 6")
    }

    kill()
    start([])
    expect codes[0] != codes[1]
    for index, (days, reached) in [(6, 8), (5, 9)] {
      expect shown_at(codes[index]) == Shown {
        is_valid: true,
        statement: Statement {
          grower: Grower { name: "gerda", email: "gerda@example.com" },
          variety: avalanche,
          days,
          reached,
          finished: 10,
          withdrawn: 0,
          date: date_of("2027-06-01"),
          last_day: date_of("2027-08-30"),
        },
        later: LaterResults { reached: 0, finished: 0, withdrawn: 0 },
      }
    }

    // Changing any one character finds nothing.
    code = codes[0]
    for at in 0..code.size {
      other = "{code[..at]}{if code[at] == '0' { "1" } else { "0" }}{code[at + 1..]}"
      expect shown_at(other) fails e and e.kind is :not_found
    }
  })
}

test "a certificate outlasts a jump of the clock, and runs out after its last day" with scenarios {
  play(() => {
    (at_first, codes) = certified_room()
    set_clock("2027-12-01")
    expect are_valid(codes) == [false, false]
    set_clock("2027-06-02")
    expect are_valid(codes) == [true, true]

    room = on_date(at_first, "2027-08-28")
    expect shown_at(certify(room.gerda, 6)).is_valid
    set_clock("2027-08-29")
    expect certify(room.gerda, 6) fails e and e.message.contains("more than 180 days ago")
    set_clock("2027-08-30")
    expect are_valid(codes) == [true, true]
    set_clock("2027-08-31")
    expect are_valid(codes) == [false, false]
  })
}

test "issuing under a wrong clock doesn't hold the room, and the certificate waits for its date"
    with scenarios {
  play(() => {
    room = usual_room()
    set_clock("2027-03-20")
    code = certify(room.gerda, 6)
    set_clock("2027-03-14")
    expect room.judges[0].send(Server.judging.round()).date == date_of("2027-03-14")
    expect are_valid([code, certify(room.gerda, 6)]) == [false, true]
    set_clock("2027-03-20")
    expect shown_at(code).is_valid
  })
}

test "none is issued while the room waits for its clock" with scenarios {
  play(() => {
    room = usual_room()
    set_clock("2027-03-12")
    expect certify(room.gerda, 6) fails e
      and e.message.contains("has reached 2027-03-13, but the server's clock says 2027-03-12")
  })
}

test "nobody else can issue a grower's certificate" with scenarios {
  play(() => {
    (room, (aart, _)) = (usual_room(), invited("aart"))
    expect certify(aart, 6) fails e and e.kind is :not_found
    expect certify(room.judges[0], 6) fails e and e.kind is :forbidden
    expect certify(room.keeper, 6) fails e
      and e.message == "Only the grower can issue a certificate."
    expect certify(anonymous(), 6) fails e and e.kind is :signed_out
  })
}

test "a certificate isn't issued for another variety than the one that the grower saw"
    with scenarios {
  play(() => {
    room = usual_room()
    correct_anyway(room.keeper, 1, details(room.gerda_id, "Red Naomi"))
    expect certify(room.gerda, 6) fails e and e.message.contains("moved this batch")
    expect figures_at(certify(room.gerda, 6, batch: 2)) == (6, 8, 10, 0)
  })
}

test "a certificate rests on complete batches, but can't go past a promise that has fallen"
    with scenarios {
  play(() => {
    room = empty_room()
    room.test_batches([alike(6, 9)])
    room.test_batches([alike(7, 8)], standing: 1)
    expect certify(room.gerda, 8) fails e and e.message.contains("no recent figure")
    room.keeper.send(Server.batch.withdraw(14, "Knocked over"))
    expect room.gerda.send(Server.results.report(1)).summary.recent
      == Figure { days: 8, reached: 13, finished: 13, withdrawn: 1 }
    eight_days = certify(room.gerda, 8)
    expect figures_at(eight_days) == (8, 13, 13, 1)

    room.test_batches([alike(4, 2)], standing: 1)
    report = room.gerda.send(Server.results.report(1))
    summary = report.summary
    expect summary.promise == 2 and (summary.reached, summary.finished) == (17, 17)
    expect summary.recent?.days == 8 and not summary.is_falling
    expect report.batches.map(batch => batch.life) == [none, 8, 9]
    expect shown_at(eight_days).is_valid
    expect certify(room.gerda, 3) fails e and e.message.contains("from 1 to 2")
    expect figures_at(certify(room.gerda, 2)) == (2, 13, 13, 1)
  })
}

const too_many = "You've issued 50 certificates today, which is the limit for one day. You can issue more tomorrow."

test "a grower issues at most 50 certificates a day, counting those that have ended"
    with scenarios {
  play(() => {
    (room, (aart, aart_id)) = (usual_room(), invited("aart"))
    room.test_batches([alike(10, 5)], grower_id: aart_id)
    codes = List.filled_by(50, _ => certify(room.gerda, 6))
    room.gerda.send(Server.certificates.revoke(codes[0]))
    expect certify(room.gerda, 6) fails e and e.kind is :invalid and e.message == too_many
    kill()
    start([])
    expect certify(room.gerda, 5) fails e and e.message == too_many
    expect are_valid(codes) == [false] + List.filled(49, true)
    expect shown_at(certify(aart, 5, batch: 5)).is_valid
    next_day()
    expect shown_at(certify(room.gerda, 6)).is_valid
  })
}

test "the daily limit is for all of a grower's varieties, and a refusal doesn't use it up"
    with scenarios, test_tabs {
  play(() => {
    room = empty_room()
    room.test_batches([alike(10, 6), alike(10, 6)])
    correct_anyway(room.keeper, 2, details(room.gerda_id, "Red Naomi"))
    for _ in 0..49 { _ = certify(room.gerda, 6) }
    expect certify(room.gerda, 7) fails e and e.message.contains("from 1 to 6")

    tab = room.gerda.open_tab("/results/2")
    tab.click("Issue a certificate")
    expect tab.texts(css(".stamp")) == ["Valid"] and tab.is_visible("Red Naomi")
    tab.visit("/results/2")
    tab.click("Issue a certificate")
    expect tab.has_text(css(".certify"), too_many)
    expect room.gerda.send(Server.certificates.list(none)).size == 50
  })
}

test "a certificate keeps the spelling that the report had when it was issued"
    with scenarios, test_tabs {
  play(() => {
    room = empty_room()
    room.test_batches([alike(10, 6)])
    _ = certify(room.gerda, 6)
    correct_anyway(room.keeper, 1, details(room.gerda_id, "AVALANCHE"))
    room.gerda.open_tab("/results/1").click("Issue a certificate")
    codes = room.gerda.send(Server.certificates.list(none)).map(it => it.code).reversed()
    expect are_valid(codes) == [true, true]
    expect codes.map(code => shown_at(code).statement.variety.name) == ["Avalanche", "AVALANCHE"]
  })
}

// ## Listing and revoking

test "a link lets nobody list or revoke a grower's certificates" with scenarios {
  play(() => {
    ((room, codes), (aart, _)) = (certified_room(), invited("aart"))
    for outsider in [aart, copy room.judges[0], anonymous()] {
      expect outsider.send(Server.certificates.open(codes[0])).is_valid
      expect outsider.send(Server.certificates.list(room.gerda_id)) fails e
        and e.kind is :not_found | :forbidden | :signed_out
      expect outsider.send(Server.certificates.revoke(codes[0])) fails e
        and e.kind is :not_found | :signed_out
    }

    expect are_valid(codes) == [true, true]
  })
}

test "the keeper or the grower revokes one certificate, which keeps its first reason"
    with scenarios {
  play(() => {
    (room, codes) = certified_room()
    at_first = codes.map(shown_at)
    room.keeper.send(Server.certificates.revoke(codes[0]))
    expect codes.map(shown_at) == [once_ended(at_first[0]), copy at_first[1]]
    for code in codes { room.gerda.send(Server.certificates.revoke(code)) }
    expect are_valid(codes) == [false, false]
    expect endings(room) == [some(:revoked_by_keeper), some(:revoked_by_grower)]
  })
}

test "revoking works whichever way the clock is wrong, and doesn't hold the room" with scenarios {
  play(() => {
    room = usual_room()
    code = certify(room.gerda, 6)
    set_clock(each("2027-03-10", "2027-03-20"))
    room.gerda.send(Server.certificates.revoke(code))
    set_clock("2027-03-14")
    expect room.judges[0].send(Server.judging.round()).date == date_of("2027-03-14")
    expect not shown_at(code).is_valid
  })
}

test "a keeper can still find the certificates of a grower who has no batch left" with scenarios {
  play(() => {
    ((room, codes), (_, aart_id)) = (certified_room(), invited("aart"))
    for batch in 1..=4 {
      correct_anyway(room.keeper, batch, details(aart_id, "Avalanche"))
    }

    everyone = room.keeper.send(Server.growers.list())
    expect everyone.map(it => (copy it.id, it.batches)) == [(aart_id, 4), (copy room.gerda_id, 0)]
    expect room.keeper.send(Server.certificates.list(room.gerda_id)).map(it => it.code)
      == codes.reversed()
  })
}
