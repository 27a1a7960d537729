import tasks
import test_tabs { css, wait }
import server/scenarios { kill, start }
import ./account { UserName }
import ./account_helpers { invited, signed_in }
import ./batch
import ./helpers { set_up }
import ./main { play }
import ./people

test "a new room has no batches, and only a keeper may look" with scenarios, test_tabs {
  play(() => {
    tab = signed_in("admin").open_tab("/batches")
    expect tab.has_text(css("main"), "No batches have been set up yet.")
    expect invited("ann").0.send(Server.batches.list(Query {})) fails e and e.kind is :forbidden
  })
}

test "the register lists the newest batch first, and can be searched and sorted"
    with scenarios, test_tabs {
  play(() => {
    (keeper, (_, gerda), (_, aart)) = (signed_in("admin"), invited("gerda"), invited("aart"))
    _ = set_up(keeper, aart, "Strong Gold", 3, flower: :tulip)
    _ = set_up(keeper, gerda, " Avalanche ", 1)
    for vase in [2, 4] { keeper.send(Server.batch.withdraw(vase, "Knocked over")) }
    tab = keeper.open_tab("/batches")
    expect tab.texts(css("tbody td:nth-child(6)")) == ["Finished", "2 standing"]
    expect tab.texts(css("tbody td:nth-child(1)")) == ["Rose Avalanche", "Tulip Strong Gold"]
    expect tab.texts(css("tbody td:nth-child(4)")) == ["4", "1–3"]
    tab.visit("/batches?sort=grower")
    expect tab.texts(css("tbody td:nth-child(2)")) == ["aart", "gerda"]
    tab.visit("/batches?search={each("2", "tulip", "AART")}")
    expect tab.texts(css("tbody td:nth-child(2)")) == ["aart"]
  })
}

test "a batch can only be set up for a grower who hasn't left" with scenarios {
  play(() => {
    (keeper, (_, judge), (_, left)) = (signed_in("admin"), invited("jan", :judge), invited("lu"))
    _ = keeper.send(Server.people.set_disabled(left, true))
    for id in [judge, left, "nobody"] {
      expect set_up(keeper, id, "Avalanche", 1) fails e
        and e.message == "That person isn't one of the room's growers."
    }
  })
}

test "a batch is set up once, even if it's sent again after a crash" with scenarios {
  play(() => {
    (keeper, (_, gerda)) = (signed_in("admin"), invited("gerda"))
    same_call = keeper.with_header("idempotency-key", "k1")
    _ = set_up(same_call, gerda, "Avalanche", 2)
    kill()
    start([])
    _ = set_up(same_call, gerda, "Avalanche", 2)
    expect keeper.send(Server.batches.list(Query {})).rows.map(batch => batch.vases) == [[1, 2]]
  })
}

test "batches that are set up at the same time get different vases" with scenarios {
  play(() => {
    (keeper, (_, gerda)) = (signed_in("admin"), invited("gerda"))
    _ = tasks.map_index(3, _ => set_up(keeper, gerda, "Avalanche", 2))
    listed = keeper.send(Server.batches.list(Query {})).rows
    expect listed.map(batch => batch.vases) == [[5, 6], [3, 4], [1, 2]]
  })
}

test "a keeper fills in the form, and is told about each mistake" with scenarios, test_tabs {
  set_time_limit(2m)
  play(() => {
    (keeper, (_, gerda), _) = (signed_in("admin"), invited("gerda"), invited("jan", :judge))
    _ = set_up(keeper, gerda, "Strong Gold", 2, flower: :tulip)
    _ = set_up(keeper, gerda, "Red Naomi", 1)
    tab = keeper.open_tab("/batches")
    tab.click("Set up a batch")
    tab.type("Grower", "jan@example.com (jan)")
    tab.type("Flower", "Tulip")
    tab.type("Variety", "o")
    expect tab.texts(css("[role=option]")) == ["Strong Gold"]
    tab.click(css("[role=option]"))
    tab.type("Number of vases", "25")
    tab.click("Set up vases")
    expect tab.is_visible("Choose a grower from the list.")
    expect tab.is_visible("Choose from 1 to 24 vases.")

    tab.type("Grower", "gerda@example.com (gerda)")
    tab.type("Number of vases", "4")
    tab.type("Lot (optional)", "W09")
    tab.set_network(each(:ok, :lost_reply(1)))
    tab.click("Set up vases")
    wait(20s)
    tab.visit("/batches")
    expect tab.count(css("tbody tr")) == 3
    expect tab.texts(css("tbody tr:first-child td"))[..4]
      == ["Tulip Strong Gold", "gerda", "W09", "4–7"]
  })
}

test "a stranger's name can't pass for another grower's address" with scenarios, test_tabs {
  set_time_limit(2m)
  play(() => {
    // The wide spaces push whatever follows the name out of sight.
    name = UserName.of("Gerda (gerda@example.com){"\u{2003}".repeat(75)}") else panic("too long")
    _ = signed_in("admin").send(Server.people.invite(name, "rival@example.com", :grower))

    tab = signed_in("admin").open_tab("/batches/new")
    tab.type("Grower", "gerda@example.com")
    expect tab.texts(css("[role=option]"))[0].starts_with("rival@example.com ")
  })
}
