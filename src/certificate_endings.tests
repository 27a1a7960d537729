// Which closings, withdrawals and corrections end a certificate.
import calls { Seen }
import server/scenarios { move_clock }
import ./account_helpers { invited }
import ./batch
import ./batches { Details }
import ./certificate { LaterResults }
import ./certificate_helpers {
  are_valid, certified_room, certify, endings, once_ended, set_clock, shown_at,
}
import ./certificates { Shown }
import ./closing
import ./helpers { TestRoom, alike, correct_anyway, details, jump, next_day, set_up }
import ./main { play }
import ./recent { Figure }
import ./results
import ./room

type LastVase = withdrawn | discarded_at_midnight | discarded_by_closing

test "a weak batch ends a certificate once it's complete, and a strong one doesn't revive it" (
  last_vase: LastVase,
) with scenarios {
  play(() => {
    (room, codes) = certified_room()
    at_first = codes.map(shown_at)
    _ = set_up(room.keeper, room.gerda_id, "Avalanche", 10)
    jump(5)
    for vase in 51..=60 { room.vote_on(vase, :keep) }
    next_day()
    for vase in 51..=59 { room.vote_on(vase, :discard(none)) }
    next_day()
    if last_vase is not :withdrawn { room.vote_on(60, :discard(none)) }
    expect codes.map(shown_at) == at_first

    match last_vase {
      :withdrawn => room.keeper.send(Server.batch.withdraw(60, "Knocked over"))
      :discarded_at_midnight => next_day()
      :discarded_by_closing => {
        closing = copy room.keeper.send(Server.room.today()).closing
        room.keeper.send(Server.closing.close_day(Seen.of(closing)))
      }
    }

    report = room.gerda.send(Server.results.report(1))
    recent_batches = report.batches.filter(it => it.is_recent).map(it => it.number)
    if last_vase is :withdrawn {
      expect recent_batches == [5, 4]
      expect report.summary.recent == Figure { days: 5, reached: 13, finished: 14, withdrawn: 1 }
    } else {
      expect recent_batches == [5]
      expect report.summary.recent == Figure { days: 5, reached: 10, finished: 10, withdrawn: 0 }
    }

    withdrawn = Int(last_vase is :withdrawn)
    weak = LaterResults { reached: 10 - withdrawn, finished: 10 - withdrawn, withdrawn }
    expect codes.map(shown_at) == [once_ended(at_first[0]), Shown { ..at_first[1], later: weak }]
    expect endings(room) == [some(:figure_fell(5)), none]
    room.test_batches([alike(10, 12)])
    expect room.gerda.send(Server.results.report(1)).summary.recent?.days == 12
    both = LaterResults { reached: 20 - withdrawn, finished: 20 - withdrawn, withdrawn }
    expect codes.map(shown_at) == [once_ended(at_first[0]), Shown { ..at_first[1], later: both }]
  })
}

test "a correction ends a certificate if it moves one of its batches, and moving it back is too late"
    with scenarios {
  play(() => {
    ((room, codes), (aart, aart_id)) = (certified_room(), invited("aart"))
    (at_first, gerdas) = (codes.map(shown_at), details(room.gerda_id, "Avalanche"))
    correct_anyway(room.keeper, 4, Details { ..gerdas, lot: "W09" })
    correct_anyway(room.keeper, 4, Details { ..gerdas, variety: "AVALANCHE" })
    correct_anyway(room.keeper, 1, details(aart_id, "Avalanche"))
    expect codes.map(shown_at) == at_first

    elsewhere = each(
      details(aart_id, "Avalanche"),
      details(room.gerda_id, "Red Naomi"),
      details(room.gerda_id, "Avalanche", flower: :tulip),
    )

    for label in [elsewhere, gerdas] {
      correct_anyway(room.keeper, 4, label)
      expect codes.map(shown_at) == at_first.map(once_ended)
      expect endings(room) == [some(:moved(4)), some(:moved(4))]
      expect aart.send(Server.certificates.list(none)).is_empty()
    }
  })
}

test "a correction ends a certificate if it brings in a weak batch" with scenarios {
  play(() => {
    ((room, codes), (_, aart_id)) = (certified_room(), invited("aart"))
    room.test_batches([alike(10, 3)], grower_id: aart_id)
    expect are_valid(codes) == [true, true]
    correct_anyway(room.keeper, 5, details(room.gerda_id, "Avalanche"))
    expect are_valid(codes) == [false, false]
  })
}

test "a correction ends a certificate if it takes away the strong batch that hid a weak one"
    with scenarios {
  play(() => {
    (room, codes) = certified_room()
    room.test_batches([alike(9, 5)], standing: 1)
    room.test_batches([alike(10, 12)])
    room.keeper.send(Server.batch.withdraw(60, "Knocked over"))
    expect are_valid(codes) == [true, true]
    correct_anyway(room.keeper, 6, details(room.gerda_id, "Red Naomi"))
    expect are_valid(codes) == [false, true]
  })
}

test "a fall ends a certificate even while a wrong clock has it looking expired" with scenarios {
  play(() => {
    (room, codes) = certified_room()
    _ = set_up(room.keeper, room.gerda_id, "Avalanche", 3)
    for vase in 51..=53 { room.vote_on(vase, :discard(none)) }
    set_clock("2027-12-01")
    set_clock("2027-06-01")
    expect are_valid(codes) == [false, false]
  })
}

// The day's votes will complete a weak batch 5, and batch 6 is strong but for one standing vase.
fn about_to_fall() -> (TestRoom, List<Text>) {
  (room, codes) = certified_room()
  _ = set_up(room.keeper, room.gerda_id, "Avalanche", 3)
  room.test_batches([alike(10, 12)], standing: 1)
  for vase in 51..=53 { room.vote_on(vase, :discard(none)) }
  (room, codes)
}

test "if the midnight job is late, a fall counts though the withdrawal that closes the day undoes it"
    with scenarios {
  play(() => {
    (room, codes) = about_to_fall()
    move_clock(24h)
    room.keeper.send(Server.batch.withdraw(64, "Knocked over"))
    expect room.gerda.send(Server.results.report(1)).summary.recent?.days == 12
    expect are_valid(codes) == [false, false]
  })
}

test "if the midnight job is late, a new certificate still goes by yesterday's votes"
    with scenarios {
  play(() => {
    (room, _) = about_to_fall()
    move_clock(24h)
    expect certify(room.gerda, 5) fails e and e.message.contains("at least 1 day")
  })
}
