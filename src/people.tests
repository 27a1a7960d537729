import test_tabs { becomes_true, css }
import server/scenarios { TestClient, anonymous, checkpoint }
import ./account { mailed_code, signed_in }
import ./helpers { set_up }
import ./main { play }
import ./people
import ./reset
import ./roles { Role }

// Returns someone whom the admin has invited, and their account's id.
pub fn invited(name: Str, role: Role = :grower) -> (TestClient, Text) {
  (admin, since) = (signed_in("admin"), checkpoint())
  id = admin.send(Server.people.invite(name, "{name}@example.com", role))
  anonymous().send(Server.reset.set_password(mailed_code(name, since), "a-password"))
  (signed_in(name), id)
}

pub fn id_of(staff: TestClient, name: Str) -> Text {
  everyone = staff.send(Server.people.list())
  copy (everyone.first_where(it => it.email == "{name}@example.com") else panic("not listed")).id
}

test "an admin invites someone as a keeper, demotes them, and disables them"
    with scenarios, test_tabs {
  play(() => {
    (office, since) = (signed_in("admin").open_tab("/people"), checkpoint())
    office.click("Invite someone")
    office.type("Their name", "ann")
    office.type("Their email", "ann@example.com")
    office.type("Their role", "Keeper")
    office.click("Send invitation")
    anonymous().send(Server.reset.set_password(mailed_code("ann", since), "a-password"))

    ann = signed_in("ann")
    expect ann.send(Server.people.list()).size == 2
    expect becomes_true(5s, () => not office.is_visible("Invited"))
    office.click("Change ann@example.com")
    expect office.texts(css("[role=menuitem]")) == ["Make grower", "Make admin", "Disable"]
    office.click("Make grower")
    expect ann.send(Server.people.list()) fails e and e.kind is :forbidden
    office.click("Change ann@example.com")
    office.click("Disable")
    expect ann.send(Server.people.list()) fails e and e.kind is :signed_out
  })
}

test "a keeper can't invite a keeper, or change their equals or an admin" with scenarios {
  play(() => {
    ((ann, _), _) = (invited("ann", :keeper), invited("bo", :keeper))
    inviting = Server.people.invite("cy", "cy@example.com", :keeper)
    expect ann.send(inviting) fails e and e.kind is :forbidden
    for person in ann.send(Server.people.list()) {
      expect ann.send(Server.people.set_disabled(person.id, true)) fails e and e.kind is :forbidden
    }
  })
}

test "an admin can disable another, even the first, but not themselves" with scenarios {
  play(() => {
    ((ann, ann_id), first) = (invited("ann", :admin), signed_in("admin"))
    ann.send(Server.people.set_disabled(id_of(ann, "admin"), true))
    expect first.send(Server.people.list()) fails e and e.kind is :signed_out
    expect ann.send(Server.people.set_disabled(ann_id, true)) fails e and e.kind is :forbidden
  })
}

test "a keeper can invite a judge, but can't change anyone's role" with scenarios {
  play(() => {
    ((kees, _), (_, gerda)) = (invited("kees", :keeper), invited("gerda"))
    _ = kees.send(Server.people.invite("Jan", "jan@example.com", :judge))
    expect kees.send(Server.people.list()).last()?.role == :judge
    expect kees.send(Server.people.set_role(gerda, :judge)) fails e and e.kind is :forbidden
  })
}

test "nobody who has kept the room or had a batch in it can become a judge" with scenarios {
  play(() => {
    admin = signed_in("admin")
    ((_, kees), (_, gerda), (_, bo)) = (invited("kees", :keeper), invited("gerda"), invited("bo"))
    _ = set_up(admin, gerda, "Avalanche", 1)
    admin.send(Server.people.set_role(kees, :grower))
    for id in [kees, gerda] {
      expect admin.send(Server.people.set_role(id, :judge)) fails e
        and e.message.contains("they know who grew")
    }

    admin.send(Server.people.set_role(bo, :judge))
    roles_now = admin.send(Server.people.list()).map(person => person.role)
    expect roles_now == [:admin, :grower, :grower, :judge]
  })
}

test "the first admin can't become a judge either, nor a judge who was once made a keeper"
    with scenarios {
  play(() => {
    ((ann, _), (_, jan)) = (invited("ann", :admin), invited("jan", :judge))
    ann.send(Server.people.set_role(jan, :keeper))
    for id in [id_of(ann, "admin"), jan] {
      ann.send(Server.people.set_role(id, :grower))
      expect ann.send(Server.people.set_role(id, :judge)) fails e
        and e.message.contains("they know who grew")
    }
  })
}

test "an invited grower who has a batch can't be removed, or invited again as a judge"
    with scenarios {
  play(() => {
    admin = signed_in("admin")
    gerda = admin.send(Server.people.invite("Gerda", "gerda@example.com", :grower))
    _ = set_up(admin, gerda, "Avalanche", 1)
    expect admin.send(Server.people.withdraw(gerda)) fails e and e.message.contains("have batches")
    expect admin.send(Server.people.invite("Gerda", "gerda@example.com", :judge)) fails e
      and e.message.contains("they know who grew")
  })
}

test "an admin is warned before a judge is shown the growers" with scenarios, test_tabs {
  set_time_limit(2m)
  play(() => {
    (jan, _) = invited("jan", :judge)
    office = signed_in("admin").open_tab("/people")
    for (answer, role) in [("Cancel", Role.judge), ("Change role", Role.keeper)] {
      office.click("Change jan@example.com")
      office.click("Make keeper")
      expect office.has_text(css("dialog"), "they can never be a judge afterward")
      office.click(answer)
      expect jan.send(Server.account.me()).role == role
    }
  })
}
