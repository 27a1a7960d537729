import tasks
import test_tabs { css }
import server/scenarios { wait }
import ./account_helpers { id_of, invited }
import ./helpers {
  correct, correction, details, is_saved, label_of, march, next_day, room_with, set_up,
}
import ./judging
import ./main { play }
import ./people

test "a batch shows each vase's closed days and its life" with scenarios, test_tabs {
  play(() => {
    room = room_with(3)
    for votes in ["kkk kkk kkk", "kkw kkk ---", "kd- --- kkd"] {
      room.vote(votes)
      next_day()
    }

    room.vote("wwk ddk kkk")
    tab = room.keeper.open_tab("/batches")
    tab.click("Rose Avalanche")
    expect tab.texts(css(".life")) == ["1 so far", "1 so far", "2 so far"]
    expect tab.count(css("tbody .mark")) == 9

    room.close(4, [1, 2])
    tab.reload()
    expect tab.texts(css(".life")) == ["1 day", "1 day", "3 so far"]
    expect tab.texts(css(".outcome")) == ["Discarded: wilting", "Discarded", "Standing"]
    first = "tbody tr:first-child .mark"
    expect tab.texts(css("{first}.keep")) == ["0", "1"]
    expect tab.attribute(css("{first}.undecided"), "aria-label") == "Day 2: Tied, 1 each"
    expect tab.attribute(css("{first}.discard"), "aria-label") == "Day 3: 1 keep, 2 discard"
    expect tab.texts(css("tbody .unjudged")) == ["2", "1"]
  })
}

test "a batch that doesn't exist says so" with scenarios, test_tabs {
  play(() => {
    expect room_with(1).keeper.open_tab("/batches/2").is_visible("There's no such batch.")
  })
}

test "a withdrawn vase leaves the round, and today's votes on it aren't counted"
    with scenarios, test_tabs {
  play(() => {
    room = room_with(2)
    room.vote("kkk kkk")
    next_day()
    room.vote("ddd kkk")
    tab = room.keeper.open_tab("/batches/1")
    tab.click("Withdraw vase 1")
    tab.type("Reason", " ")
    tab.click("Withdraw it")
    expect tab.is_visible("Say why, in up to 200 characters.")
    tab.type("Reason", "Knocked over")
    tab.click("Withdraw it")
    expect tab.has_text(css("dialog"), "ask them to take back their votes first")

    // That leaves a tie.
    room.judges[0].send(Server.judging.vote(1, march(2), none))
    room.vote("-k-")
    tab.click("Withdraw it")
    expect room.standing() == [2]
    expect room.judges[0].send(Server.judging.vote(1, march(2), :keep)) fails e
      and e.message == "Vase 1 is no longer in the test."

    room.close(2, [])
    tab.reload()
    expect tab.texts(css(".outcome")) == ["Withdrawn: Knocked over", "Standing"]
    expect tab.texts(css(".life")) == ["Not counted", "1 so far"]
    expect tab.texts(css("tbody tr:first-child .mark")) == ["0"]
    expect not tab.is_visible("Withdraw vase 1")
  })
}

test "a vase that has ended or been withdrawn can't be withdrawn" with scenarios {
  play(() => {
    room = room_with(2)
    room.vote("d k")
    room.close(1, [1])
    room.keeper.send(Server.batch.withdraw(2, "Knocked over"))
    expect room.keeper.send(Server.batch.withdraw(each(1, 2), "Bad result")) fails e
      and e.message.contains("no longer in the test")
    expect room.keeper.send(Server.batch.get(1)).vases.map(vase => vase.days.size) == [1, 1]
  })
}

test "if a withdrawal races a vote to discard, just one of them is saved" with scenarios {
  play(() => {
    room = room_with(1)
    (vote_delay, withdrawal_delay) = each((0ms, 0ms), (0ms, 1ms), (1ms, 0ms))
    (is_voted_out, is_withdrawn) = tasks.all(
      () => {
        wait(vote_delay)
        is_saved(room.judges[0].post_call(Server.judging.vote(1, march(1), :discard(none))))
      },
      () => {
        wait(withdrawal_delay)
        is_saved(room.keeper.post_call(Server.batch.withdraw(1, "Knocked over")))
      },
    )

    expect is_voted_out != is_withdrawn
    next_day()
    expect room.keeper.send(Server.batch.get(1)).vases[0].status
      == if is_withdrawn { :withdrawn } else { :finished }
  })
}

test "a keeper corrects a label, even if its grower has left" with scenarios, test_tabs {
  set_time_limit(2m)
  play(() => {
    room = room_with(1)
    _ = room.keeper.send(Server.people.set_disabled(room.gerda_id, true))
    tab = room.keeper.open_tab("/batches/1")
    tab.click("Correct the label")
    expect tab.value("Grower") == "gerda"
    tab.type("Lot (optional)", "W09")
    tab.click("Save")
    expect tab.is_visible("Rose from gerda, set up on Mar 1, 2027 · Lot W09")
  })
}

test "a correction can't undo another keeper's, or give the batch to a judge" with scenarios {
  play(() => {
    (room, (_, aart)) = (room_with(1), invited("aart"))
    first = details(room.gerda_id, "Avalanche")
    expect correct(room.keeper, 1, details(id_of(room.keeper, "jan"), "Avalanche")) fails e
      and e.message == "That person isn't one of the room's growers."

    stale = correction(room.keeper, 1, details(room.gerda_id, "Red Naomi"))
    correct(room.keeper, 1, details(aart, "Avalanche"))
    expect room.keeper.send(stale) fails _
    expect room.keeper.send(Server.batch.delete(1, Seen.of(first))) fails _
    expect label_of(room.keeper, 1) == details(aart, "Avalanche")
  })
}

// Nothing on this label is as it is on one of Gerda's batches of Avalanche.
fn tulips_of(grower_id: Str) -> Details {
  Details { ..details(grower_id, "Strong Gold", flower: :tulip), lot: "W09" }
}

const has_voted = "They can't be given this batch, since they voted on one of its vases."

test "a former judge can't be given a batch that they voted on, unless they took that back"
    with scenarios {
  play(() => {
    room = room_with(2)
    _ = set_up(room.keeper, room.gerda_id, "Avalanche", 1)
    next_day()
    room.vote("- k kk")
    room.judges[0].send(Server.judging.vote(3, march(2), none))
    jan = id_of(room.keeper, "jan")
    _ = room.keeper.send(Server.people.set_role(jan, :grower))
    for _ in 0..each(0, 7) { next_day() }

    expect correct(room.keeper, 1, tulips_of(jan)) fails e and e.message == has_voted
    expect label_of(room.keeper, 1) == details(room.gerda_id, "Avalanche")
    expect room.keeper.send(Server.people.list()).any(it => it.id == jan and it.may_judge)
    correct(room.keeper, 2, tulips_of(jan))
    expect room.keeper.send(Server.batch.get(2)).grower == "jan"
  })
}

test "a vote bars its judge from a batch even if a withdrawal kept it from being counted"
    with scenarios {
  play(() => {
    room = room_with(1)
    room.vote("k")
    room.keeper.send(Server.batch.withdraw(1, "Knocked over"))
    next_day()
    _ = set_up(room.keeper, room.gerda_id, "Red Naomi", 1)
    jan = id_of(room.keeper, "jan")
    _ = room.keeper.send(Server.people.set_role(jan, :grower))
    expect correct(room.keeper, 1, tulips_of(jan)) fails e and e.message == has_voted
  })
}

test "a mistaken batch can be deleted, and its numbers aren't used again"
    with scenarios, test_tabs {
  play(() => {
    room = room_with(2)
    tab = room.keeper.open_tab("/batches/1")
    tab.click("Delete")
    tab.click("Delete it")
    expect tab.address() == "/batches" and tab.has_text(css("main"), "No batches have been set up")
    _ = set_up(room.keeper, room.gerda_id, "Avalanche", 1)
    expect room.standing() == [3]
  })
}

test "a batch can't be deleted once one of its vases has a vote" with scenarios {
  play(() => {
    room = room_with(2)
    room.vote("- k")
    if each(false, true) { next_day() }
    shown = room.keeper.send(Server.batch.get(1))
    expect not shown.may_delete
    expect room.keeper.send(Server.batch.delete(1, Seen.of(shown.details))) fails e
      and e.message.contains("can't be deleted")
  })
}

test "there's a card for each standing vase, which doesn't say where it came from"
    with scenarios, test_tabs {
  play(() => {
    room = room_with(3)
    room.keeper.send(Server.batch.withdraw(2, "Knocked over"))
    tab = room.keeper.open_tab("/batches/1")
    tab.click("Vase cards")
    expect tab.texts(css(".vase-cards strong")) == ["1", "3"]
    for secret in ["gerda", "Avalanche"] {
      expect not tab.screen().contains(secret) and not tab.title().contains(secret)
    }
  })
}
