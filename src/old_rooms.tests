// Opens two stores that the server wrote in scenes, before it began refusing to make anyone a
// keeper while they have a batch.
import calls { Seen }
import test_tabs { css, open_tab }
import server/scenarios { anonymous, checkpoint, kill, start, write_file }
import ./account
import ./account_helpers { accept, id_of, mailed_code, sign_in_by_form, signed_in }
import ./batch
import ./batches { Details }
import ./certificate { Variety }
import ./certificates
import ./helpers { correct, label_of, march, next_day }
import ./judging
import ./main { play }
import ./people
import ./reset
import ./results

// This one is also from before the wrong-clock fix (upgrade.stet), and before invitations were the
// only way in. Gerda created her own account, and batch 1 (vases 1 and 2) is hers. All four vases
// were kept on March 1, and on March 2 the votes were "kk- dd- --k ---". Then the clock jumped to
// April 1 for five seconds. Before that, Joris was made a grower and given batch 2, which he had
// voted on, and Kees, who has batch 3, was made a keeper.
const stuck_room: [u8] = embed "stuck_room.journal"

// Kees is an admin. Piet was invited as a grower, given batch 1, and made a keeper, and he hasn't
// accepted.
const with_invited_keeper: [u8] = embed "invited_keeper.journal"

// Restarts the server on one of those stores, on March 2.
fn start_on_old_store(saved: [u8] = stuck_room) {
  kill()
  next_day()
  write_file("earlier/state.1", saved)
  start(["DATA=earlier"])
}

test "a room that was stuck on an empty day before the wrong-clock fix works again at midnight"
    with scenarios {
  play(() => {
    start_on_old_store()
    jan = signed_in("jan")
    expect jan.send(Server.judging.vote(1, march(2), none)) fails e
      and e.message == "That day has been closed, so its votes are final."
    next_day()
    round = jan.send(Server.judging.round())
    expect round.date == march(3) and round.vases.map(vase => vase.number) == [1, 3, 4]
    jan.send(Server.judging.vote(1, march(3), :keep))
  })
}

test "someone who was given a batch that they voted on keeps it, and its label can be corrected"
    with scenarios {
  play(() => {
    start_on_old_store()
    keeper = signed_in("admin")
    correct(keeper, 2, Details { ..label_of(keeper, 2), lot: "W09" })
    expect signed_in("joris").send(Server.results.report(2)).vases[0].lot == "W09"
  })
}

test "a keeper who already has a batch stays one, but can't be made an admin" with scenarios {
  play(() => {
    start_on_old_store()
    (admin, kees) = (signed_in("admin"), signed_in("kees"))
    expect admin.send(Server.people.set_role(id_of(admin, "kees"), :admin)) fails e
      and e.message.contains("since they have a batch")
    expect kees.send(Server.account.me()).role is :keeper
    expect kees.send(Server.batch.get(3)).grower == "kees"
  })
}

test "an invited keeper who has a batch doesn't block an admin's removal, and accepts as a grower"
    with scenarios, test_tabs {
  set_time_limit(2m)
  play(() => {
    start_on_old_store(saved: with_invited_keeper)
    office = signed_in("admin").open_tab("/people")
    office.click("Change kees@example.com")
    office.click(each("Disable", "Make keeper"))
    expect office.texts(css(".withdrawn :is(p, li)")) == [
      "These people have a batch, so they're now invited as growers:",
      "piet@example.com (Piet, keeper)",
    ]

    since = checkpoint()
    anonymous().send(Server.reset.send_link("piet@example.com"))
    expect accept(mailed_code("piet@example.com", since))
    piet = signed_in("piet")
    expect piet.send(Server.account.me()).role is :grower
    expect piet.send(Server.results.report(1)).grower == "Piet"
  })
}

test "a keeper who already has a batch can't certify it" with scenarios {
  play(() => {
    start_on_old_store()
    kees = signed_in("kees")
    report = kees.send(Server.results.report(3))
    seen = Seen.of(Variety { flower: report.summary.flower, name: report.summary.name })
    expect report.offer is none
    expect kees.send(Server.certificates.issue(3, seen, 1)) fails e and e.kind is :forbidden
  })
}

test "a grower who joined by herself still signs in, and sees her results"
    with scenarios, test_tabs {
  play(() => {
    start_on_old_store()
    tab = open_tab("/")
    sign_in_by_form(tab, "gerda", "a-password")
    expect tab.texts(css(".variety h2")) == ["Avalanche"]
    expect tab.texts(css(".basis")) == ["Reached by 1 of 1 finished vase"]
  })
}
