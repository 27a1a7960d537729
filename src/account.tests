import test_tabs { open_tab }
import server/scenarios { anonymous, checkpoint }
import ./account_helpers { invited, sign_in_by_form, signed_in }
import ./main { play }
import ./people
import ./reset

test "signing in takes the right password, which its owner can change" with scenarios, test_tabs {
  play(() => {
    (_, tab) = (invited("ann"), open_tab("/"))
    sign_in_by_form(tab, "ann", "a-wrong-one")
    expect tab.is_visible("Those details don't match an account.")
    sign_in_by_form(tab, "ann", "a-password")
    tab.visit("/account")
    tab.type("Current password", "a-password")
    tab.type("New password", "another-password")
    tab.click("Change password")
    expect tab.is_visible("Your password has been changed.")
  })
}

test "an invited grower signs in to their promises, and signing out clears every tab"
    with scenarios, test_tabs {
  play(() => {
    (tab, _) = (open_tab("/"), invited("ann"))
    sign_in_by_form(tab, "ann", "a-password")
    expect tab.is_visible("What you can promise")
    open_tab("/").click("Sign out")
    expect tab.is_visible("Sign in") and not tab.is_visible("What you can promise")
  })
}

test "a direct request to join is refused, and leaves no account to sign in to" with scenarios {
  play(() => {
    // This is written out, since a typed call would follow a change to the fields' names.
    code = each("null", `""`)
    joining =
      `{"name": "bo", "email": "bo@example.com", "password": "a-password", "code": ` + code + "}"
    reply = anonymous().post("/_calls/account/join", joining)
    expect reply.status() == 403 and reply.contains("You need an invitation to join.")
    expect anonymous().send(Server.account.sign_in("bo@example.com", "a-password")) fails _
  })
}

test "a stranger is told to ask for an invitation, and gets no account and no mail"
    with scenarios, test_tabs {
  play(() => {
    (tab, since) = (open_tab("/"), checkpoint())
    expect tab.is_visible("No account yet? Ask the keeper for an invitation.")
    expect not tab.is_visible("Create an account")
    joining =
      Server.account.join("Ann", "ann@example.com", "a-password", each(none, some("123456")))
    expect anonymous().send(joining) fails e
      and e.kind is :forbidden
      and e.message == "You need an invitation to join."
    anonymous().send(Server.reset.send_link("ann@example.com"))

    // Gerda's invitation shows that mail is getting through.
    expect invited("gerda").0.send(Server.account.me()).role is :grower
    expect since.outgoing_calls("MAIL ann@example.com").is_empty()
    expect signed_in("admin").send(Server.people.list()).size == 2
  })
}
