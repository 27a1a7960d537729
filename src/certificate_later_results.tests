// What a certificate's link says about the batches that were tested after its own.
import test_tabs { css, open_tab }
import server/scenarios { becomes_true, kill, start }
import ./account_helpers { invited }
import ./batch
import ./certificate_helpers {
  are_valid, certified_room, certify, figures_at, retested_room, set_clock, shown_at,
}
import ./certificates
import ./helpers { alike, correct_anyway, details, empty_room, jump, next_day, set_up }
import ./main { play }
import ./vase { Vote }

// How many vases of each one's later tests reached its days, finished and were withdrawn.
fn later_at(codes: [Text]) -> List<(Int, Int, Int)?> {
  codes.map(code => shown_at(code).later.map(it => (it.reached, it.finished, it.withdrawn)))
}

test "later tests leave out other growers, other varieties and other flowers" with scenarios {
  play(() => {
    ((room, codes), (_, aart_id)) = (certified_room(), invited("aart"))
    expect later_at(codes) == [some((0, 0, 0)), some((0, 0, 0))]
    _ = set_up(room.keeper, aart_id, "Avalanche", 10)
    _ = set_up(room.keeper, room.gerda_id, "Red Naomi", 10)
    _ = set_up(room.keeper, room.gerda_id, "Avalanche", 10, flower: :tulip)
    jump(12)
    for vote in [Vote.keep, :discard(none)] {
      for vase in 51..=80 { room.vote_on(vase, vote) }
      next_day()
    }

    expect room.standing().is_empty()
    expect later_at(codes) == [some((0, 0, 0)), some((0, 0, 0))]
  })
}

test "later tests go by each certificate's own days, and don't change what it states"
    with scenarios {
  play(() => {
    (_, codes) = retested_room()
    if each(false, true) {
      kill()
      start([])
    }

    expect later_at(codes) == [some((10, 12, 0)), some((12, 12, 0))]
    expect codes.map(figures_at) == [(6, 8, 10, 0), (5, 9, 10, 0)]
  })
}

test "later tests add up, start afresh for a new certificate, and follow corrections"
    with scenarios {
  play(() => {
    ((room, earlier), (_, aart_id)) = (retested_room(), invited("aart"))
    room.test_batches([alike(9, 8)], standing: 1)
    room.keeper.send(Server.batch.withdraw(72, "Knocked over"))
    codes = earlier + [certify(room.gerda, 6)]
    expect figures_at(codes[2]) == (6, 19, 21, 1)
    expect later_at(codes) == [some((19, 21, 1)), some((21, 21, 1)), some((0, 0, 0))]

    correct_anyway(room.keeper, 6, details(aart_id, "Avalanche"))
    expect later_at(codes) == [some((10, 12, 0)), some((12, 12, 0)), none]
    expect are_valid(codes) == [true, true, false]
    correct_anyway(room.keeper, 6, details(room.gerda_id, "AVALANCHE"))
    expect later_at(codes) == [some((19, 21, 1)), some((21, 21, 1)), none]
  })
}

test "a running batch shows nothing on a link, which a judge might hold" with scenarios {
  play(() => {
    (room, earlier) = retested_room()
    room.test_batches([[6]], standing: 3)
    codes = earlier + [certify(room.gerda, 6)]
    expect later_at(codes) == [some((10, 12, 0)), some((12, 12, 0)), some((0, 0, 0))]

    at_first = codes.map(shown_at)
    room.keeper.send(Server.batch.withdraw(64, "Knocked over"))
    expect codes.map(shown_at) == at_first
    for vote in [Vote.keep, :discard(none)] {
      room.vote_on(65, vote)
      next_day()
      expect codes.map(shown_at) == at_first
    }

    room.keeper.send(Server.batch.withdraw(66, "Knocked over"))
    expect later_at(codes) == [some((12, 14, 2)), some((14, 14, 2)), some((2, 2, 2))]
  })
}

test "a batch that ends after a certificate is issued is no later test if its number is lower"
    with scenarios {
  play(() => {
    room = empty_room()
    room.test_batches([alike(5, 2)])
    room.test_batches([alike(5, 2)], standing: 1)
    room.test_batches([alike(5, 2)])
    code = certify(room.gerda, 2)
    room.keeper.send(Server.batch.withdraw(11, "Knocked over"))
    expect later_at([code]) == [some((0, 0, 0))]
  })
}

// ## The line on the link's page

fn later_lines(codes: [Text]) -> List<List<Text>> {
  codes.map(code => open_tab("/certificates/{code}").texts(css(".later p")))
}

test "a page that's left open keeps its line on later tests up to date, until the certificate ends"
    with scenarios, test_tabs {
  play(() => {
    (room, codes) = certified_room()
    tab = open_tab("/certificates/{codes[0]}")
    sheet = tab.texts(css(".sheet"))
    expect tab.texts(css(".later p")) == ["No later results yet."]

    room.test_batches([[5, 5, 6, 7, 7, 8, 8, 9, 9, 10, 10, 11]])
    expect tab.texts(css(".later p")) == ["In later tests, 10 of 12 finished vases reached 6 days."]
    expect later_lines(codes[1..]) == [["In later tests, 12 of 12 finished vases reached 5 days."]]

    room.test_batches([alike(9, 8)], standing: 1)
    room.keeper.send(Server.batch.withdraw(72, "Knocked over"))
    lines: List<Text> = [
      "In later tests, 19 of 21 finished vases reached 6 days.",
      "1 withdrawn, which doesn't count",
    ]

    expect becomes_true(5s, () => tab.texts(css(".later p")) == lines)
    expect tab.texts(css(".sheet")) == sheet

    room.gerda.send(Server.certificates.revoke(codes[0]))
    expect becomes_true(5s, () => tab.is_visible("Not valid"))
    expect tab.count(css(".later")) == 0
  })
}

test "a poor later test shows on a certificate that outlasts it, and not on one that it ends"
    with scenarios, test_tabs {
  play(() => {
    (room, codes) = certified_room()
    room.test_batches([[3]])
    expect are_valid(codes) == [false, true] and later_at(codes) == [none, some((0, 1, 0))]
    expect later_lines(codes) == [[], ["In later tests, 0 of 1 finished vase reached 5 days."]]
  })
}

test "later vases that were all withdrawn give no result, but are mentioned"
    with scenarios, test_tabs {
  play(() => {
    (room, codes) = certified_room()
    _ = set_up(room.keeper, room.gerda_id, "Avalanche", 2)
    for vase in [51, 52] {
      room.keeper.send(Server.batch.withdraw(vase, "Knocked over"))
    }

    expect are_valid(codes) == [true, true]
    for lines in later_lines(codes) {
      expect lines == ["No later results yet.", "2 withdrawn, which don't count"]
    }
  })
}

test "the line on later tests lasts through a certificate's last valid day"
    with scenarios, test_tabs {
  play(() => {
    (_, codes) = retested_room()
    set_clock("2027-08-30")
    expect later_lines(codes).map(lines => lines.size) == [1, 1]
    set_clock("2027-08-31")
    expect later_lines(codes) == [[], []] and later_at(codes) == [none, none]
  })
}
