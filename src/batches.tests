import test_tabs { css }
import server/scenarios
import ./account { joined, signed_in }
import ./main { play }

test "a new room has no batches, and only a keeper may look" with scenarios, test_tabs {
  play(() => {
    tab = signed_in("admin").open_tab("/batches")
    expect tab.has_text(css("main"), "No batches have been set up yet.")
    expect joined("ann").send(Server.batches.list(Query {})) fails e and e.kind is :forbidden
  })
}
