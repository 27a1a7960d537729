import tasks
import test_tabs { becomes_true, css }
import server/scenarios { TestClient, anonymous, checkpoint, wait }
import ./account
import ./account_helpers { accept, id_of, invite, invited, mailed_code, signed_in }
import ./batches
import ./helpers { correct, correction, details, is_saved, room_with, set_up }
import ./judging
import ./main { play }
import ./people
import ./reset
import ./results
import ./roles { Role }

test "an admin invites someone as a keeper, demotes them, and disables them"
    with scenarios, test_tabs {
  play(() => {
    (office, since) = (signed_in("admin").open_tab("/people"), checkpoint())
    office.click("Invite someone")
    office.type("Their name", "ann")
    office.type("Their email", "ann@example.com")
    office.type("Their role", "Keeper")
    office.click("Send invitation")
    expect accept(mailed_code("ann@example.com", since))

    ann = signed_in("ann")
    expect ann.send(Server.people.list()).size == 2
    expect becomes_true(5s, () => not office.is_visible("Invited"))
    office.click("Change ann@example.com")
    expect office.texts(css("[role=menuitem]")) == ["Make grower", "Make admin", "Disable"]
    office.click("Make grower")
    expect ann.send(Server.people.list()) fails e and e.kind is :forbidden
    office.click("Change ann@example.com")
    office.click("Disable")
    expect ann.send(Server.people.list()) fails e and e.kind is :signed_out
  })
}

test "a keeper can't invite a keeper, or change their equals or an admin" with scenarios {
  play(() => {
    ((ann, _), _) = (invited("ann", :keeper), invited("bo", :keeper))
    inviting = Server.people.invite("cy", "cy@example.com", :keeper)
    expect ann.send(inviting) fails e and e.kind is :forbidden
    for person in ann.send(Server.people.list()) {
      expect ann.send(Server.people.set_disabled(person.id, true)) fails e and e.kind is :forbidden
    }
  })
}

test "an admin can disable another, even the first, but not themselves" with scenarios {
  play(() => {
    ((ann, ann_id), first) = (invited("ann", :admin), signed_in("admin"))
    _ = ann.send(Server.people.set_disabled(id_of(ann, "admin"), true))
    expect first.send(Server.people.list()) fails e and e.kind is :signed_out
    expect ann.send(Server.people.set_disabled(ann_id, true)) fails e and e.kind is :forbidden
  })
}

test "a keeper can invite a judge, but can't change anyone's role" with scenarios {
  play(() => {
    ((kees, _), (_, gerda)) = (invited("kees", :keeper), invited("gerda"))
    _ = kees.send(Server.people.invite("Jan", "jan@example.com", :judge))
    expect kees.send(Server.people.list()).last()?.role == :judge
    expect kees.send(Server.people.set_role(gerda, :judge)) fails e and e.kind is :forbidden
  })
}

test "nobody who has kept the room or had a batch in it can become a judge" with scenarios {
  play(() => {
    admin = signed_in("admin")
    ((_, kees), (_, gerda), (_, bo)) = (invited("kees", :keeper), invited("gerda"), invited("bo"))
    _ = set_up(admin, gerda, "Avalanche", 1)
    _ = admin.send(Server.people.set_role(kees, :grower))
    for id in [kees, gerda] {
      expect admin.send(Server.people.set_role(id, :judge)) fails e
        and e.message.contains("they know who grew")
    }

    _ = admin.send(Server.people.set_role(bo, :judge))
    roles_now = admin.send(Server.people.list()).map(person => person.role)
    expect roles_now == [:admin, :grower, :grower, :judge]
  })
}

test "the first admin can't become a judge either, nor a judge who was once made a keeper"
    with scenarios {
  play(() => {
    ((ann, _), (_, jan)) = (invited("ann", :admin), invited("jan", :judge))
    _ = ann.send(Server.people.set_role(jan, :keeper))
    for id in [id_of(ann, "admin"), jan] {
      _ = ann.send(Server.people.set_role(id, :grower))
      expect ann.send(Server.people.set_role(id, :judge)) fails e
        and e.message.contains("they know who grew")
    }
  })
}

test "an invited grower who has a batch can't be removed, or invited again as a judge"
    with scenarios {
  play(() => {
    admin = signed_in("admin")
    gerda = admin.send(Server.people.invite("Gerda", "gerda@example.com", :grower))
    _ = set_up(admin, gerda, "Avalanche", 1)
    expect admin.send(Server.people.withdraw(gerda)) fails e and e.message.contains("have batches")
    address: Text = each("gerda@example.com", "Gerda@EXAMPLE.com")
    expect admin.send(Server.people.invite("Gerda", address, :judge)) fails e
      and e.message.contains("they know who grew")
  })
}

const has_batch = "They can't be a keeper or an admin, since they have a batch in the room."

test "a grower can't be made a keeper or an admin while they have a batch, even a finished one"
    with scenarios {
  play(() => {
    (room, (bo, bo_id), role) = (room_with(1), invited("bo"), each(Role.keeper, Role.admin))
    if each(false, true) {
      room.vote("ddd")
      room.close(1, [1])
    }

    expect room.keeper.send(Server.people.set_role(room.gerda_id, role)) fails e
      and e.message == has_batch
    expect room.gerda.send(Server.account.me()).role is :grower
    _ = room.keeper.send(Server.people.set_role(bo_id, role))
    expect bo.send(Server.account.me()).role == role
  })
}

test "the People screen says why a grower can't be made a keeper" with scenarios, test_tabs {
  play(() => {
    office = room_with(1).keeper.open_tab("/people")
    office.click("Change gerda@example.com")
    office.click("Make keeper")
    expect office.has_text(css("body"), has_batch)
  })
}

test "inviting a grower who has a batch again as a keeper is refused, and changes nothing"
    with scenarios {
  play(() => {
    (admin, since) = (signed_in("admin"), checkpoint())
    piet = invite(admin, "Piet", :grower)
    _ = set_up(admin, piet.id, "Avalanche", 1)
    everyone = admin.send(Server.people.list())

    again = Server.people.invite("Pieter", "Piet@example.com", each(Role.keeper, Role.admin))
    expect admin.send(again) fails e and e.message == has_batch
    wait(1m)
    expect admin.send(Server.people.list()) == everyone and since.outgoing_calls("MAIL").size == 1
    expect accept(piet.code)
    expect signed_in("piet").send(Server.account.me()).role is :grower
  })
}

test "an admin is warned before a judge is shown the growers" with scenarios, test_tabs {
  set_time_limit(2m)
  play(() => {
    (jan, _) = invited("jan", :judge)
    office = signed_in("admin").open_tab("/people")
    for (answer, role) in [("Cancel", Role.judge), ("Change role", Role.keeper)] {
      office.click("Change jan@example.com")
      office.click("Make keeper")
      expect office.has_text(css("dialog"), "they can never be a judge afterward")
      office.click(answer)
      expect jan.send(Server.account.me()).role == role
    }
  })
}

test "a withdrawn invitation ends its link, and frees its address" with scenarios, test_tabs {
  play(() => {
    admin = signed_in("admin")
    first = invite(admin, "Ann", :keeper)
    office = admin.open_tab("/people")
    office.click("Change ann@example.com")
    office.click("Withdraw invitation")
    expect admin.send(Server.people.list()).map(person => person.email) == ["admin@example.com"]
    expect not accept(first.code)
    expect admin.send(Server.results.overview(first.id)) fails e and e.kind is :not_found

    // She never signed in as a keeper, so she has seen no grower.
    (ann, id) = invited("ann", :judge)
    expect id != first.id and ann.send(Server.judging.round()).vases.is_empty()
  })
}

test "an invitation that's accepted as it's withdrawn ends in just one way" with scenarios {
  play(() => {
    admin = signed_in("admin")
    (ann, delay) = (invite(admin, "Ann", :keeper), each(0ms, 1ms, 1s))
    (is_accepted, is_withdrawn) = tasks.all(
      () => accept(ann.code),
      () => {
        wait(delay)
        is_saved(admin.post_call(Server.people.withdraw(ann.id)))
      },
    )

    expect is_accepted != is_withdrawn
    expect is_saved(anonymous().post_call(Server.account.sign_in("ann@example.com", "a-password")))
      == is_accepted
  })
}

test "a grower who's given a batch as they're made a keeper gets just one of the two"
    with scenarios {
  play(() => {
    (admin, (_, bo)) = (signed_in("admin"), invited("bo"))
    (batch_delay, role_delay) = each((0ms, 0ms), (0ms, 1ms), (1ms, 0ms))
    (is_set_up, is_keeper) = tasks.all(
      () => {
        wait(batch_delay)
        is_saved(admin.post_call(Server.batches.set_up(details(bo, "Avalanche"), 1)))
      },
      () => {
        wait(role_delay)
        is_saved(admin.post_call(Server.people.set_role(bo, :keeper)))
      },
    )

    expect is_set_up != is_keeper
  })
}

test "if two admins demote each other at once, one is left" with scenarios {
  play(() => {
    admins = [signed_in("admin"), invited("ann", :admin).0]
    rivals = [id_of(admins[0], "ann"), id_of(admins[0], "admin")]
    has_won = tasks.map_index(
      2,
      i => is_saved(admins[i].post_call(Server.people.set_role(rivals[i], :grower))),
    )
    expect has_won[0] != has_won[1]
    for i, admin in admins {
      expect (admin.send(Server.account.me()).role is :admin) == has_won[i]
    }
  })
}

// ## Removing an admin

test "removing an admin withdraws the invitations of keepers and admins, and says whose"
    with scenarios, test_tabs {
  set_time_limit(2m)
  play(() => {
    (admin, (kees, kees_id)) = (signed_in("admin"), invited("kees", :admin))
    withdrawn = [invite(kees, "kees2", :admin).code, invite(admin, "Ann", :keeper).code]
    kept = [invite(admin, "Piet", :grower).code, invite(admin, "Jan", :judge).code]
    office = admin.open_tab("/people")

    // Once he's a keeper, this search hides the row whose menu was used.
    office.type(css("input[type=search]"), "admin")
    wait(1s)
    office.click("Change kees@example.com")
    office.click(each("Disable", "Make keeper"))
    wait(1m)
    expect office.texts(css(".withdrawn :is(p, li)")) == [
      "These invitations were withdrawn, and can be sent again:",
      "kees2@example.com (kees2, admin)",
      "ann@example.com (Ann, keeper)",
    ]

    office.click("Dismiss")
    expect office.count(css(".withdrawn")) == 0

    expect admin.send(Server.people.set_disabled(kees_id, false)).is_empty()
    since = checkpoint()
    for name in ["kees2", "ann"] {
      anonymous().send(Server.reset.send_link("{name}@example.com"))
    }

    wait(1m)
    expect since.outgoing_calls("MAIL").is_empty()
    expect withdrawn.map(accept) == [false, false] and kept.map(accept) == [true, true]
    expect invited("ann", :keeper).0.send(Server.account.me()).role is :keeper
  })
}

test "an invitation goes by the role that it has now, and only an admin's removal withdraws it"
    with scenarios {
  play(() => {
    (admin, (kees, kees_id)) = (signed_in("admin"), invited("kees", :admin))
    kees2 = invite(kees, "kees2", :grower)
    _ = kees.send(Server.people.set_role(kees2.id, :admin))
    others = [invited("bo", :keeper).1, invited("jan", :judge).1, invite(admin, "cy", :admin).id]
    for id in others {
      expect is_saved(admin.post_call(Server.people.set_disabled(id, true)))
    }

    expect id_of(admin, "kees2") == kees2.id

    expect is_saved(admin.post_call(Server.people.set_disabled(kees_id, true)))
    expect not accept(kees2.code)
    expect admin.send(Server.people.list()).map(it => it.name) == ["Admin", "kees", "bo", "jan"]
  })
}

test "demoting an admin who is already disabled withdraws the invitations sent since"
    with scenarios, test_tabs {
  set_time_limit(2m)
  play(() => {
    (admin, (_, kees_id)) = (signed_in("admin"), invited("kees", :admin))
    _ = admin.send(Server.people.set_disabled(kees_id, true))
    codes = [invite(admin, "Ann", :keeper).code, invite(admin, "Piet", :grower).code]
    office = admin.open_tab("/people")
    office.click("Change kees@example.com")
    office.click("Make grower")
    expect office.texts(css(".withdrawn li")) == ["ann@example.com (Ann, keeper)"]
    expect codes.map(accept) == [false, true]
  })
}

type Colleague = kees | ann | bo | cy
type Action = invite(Role) | accept | set_role(Role) | disable | enable

// `codes` has the latest link that was mailed to each address. Returns whether it was saved.
fn act(admin: TestClient, name: Str, action: Action, edit codes: Map<Text, Text>) -> Bool {
  (email, since) = (Text("{name}@example.com"), checkpoint())
  id = admin.send(Server.people.list()).first_where(it => it.email == email)?.id else ""
  match action {
    :invite(role) => {
      is_sent = is_saved(admin.post_call(Server.people.invite(name, email, role)))
      if is_sent { codes[email] = mailed_code(email, since) }
      is_sent
    }
    :accept => accept(codes.get(email) else "")
    :set_role(role) => is_saved(admin.post_call(Server.people.set_role(id, role)))
    :disable | :enable =>
      is_saved(admin.post_call(Server.people.set_disabled(id, action is :disable)))
  }
}

test "only an admin's removal touches others, and no link that waited then makes a keeper or admin" (
  first_roles: [Role; 3],
  steps: [(Colleague, Action); 10],
) with scenarios {
  set_time_limit(5m)
  play(() => {
    (admin, (kees, _)) = (signed_in("admin"), invited("kees", :admin))
    var codes = Map<Text, Text>()
    for index, role in first_roles {
      expect act(kees, Colleague.all[index + 1].name, :invite(role), edit codes)
    }

    for (who, action) in steps[..] + [(Colleague.kees, Action.disable)] {
      before = admin.send(Server.people.list())
      is_removal = act(admin, who.name, action, edit codes)
        and action is :disable | :set_role(:grower | :judge | :keeper)
        and before.any(it => it.name == who.name and it.role is :admin and not it.is_invited)

      after = admin.send(Server.people.list())
      for person in before.filter(it => it.name != who.name) {
        if is_removal and person.is_invited and person.role is :keeper | :admin {
          expect not after.any(it => it.id == person.id)
          expect not accept(codes.get(person.email) else panic("they were invited"))
        } else {
          expect after.has(person)
        }
      }
    }
  })
}

test "an admin who invites and accepts as he's removed leaves no link that works" with scenarios {
  play(() => {
    (admin, (kees, kees_id)) = (signed_in("admin"), invited("kees", :admin))
    (code, delay) = (invite(kees, "kees2", :admin).code, each(0ms, 1ms, 1s))
    removal = each(Action.disable, :set_role(:keeper))
    (is_accepted, _, is_removed) = simulate(
      only: [],
      () => tasks.all(
        () => accept(code),
        () => is_saved(kees.post_call(Server.people.invite("kees3", "kees3@example.com", :admin))),
        () => {
          wait(delay)
          is_saved(match removal {
            :set_role(role) => admin.post_call(Server.people.set_role(kees_id, role))
            else => admin.post_call(Server.people.set_disabled(kees_id, true))
          })
        },
      ),
    )

    everyone = admin.send(Server.people.list())
    expect is_removed and not everyone.any(it => it.is_invited)
    expect everyone.any(it => it.name == "kees2") == is_accepted
  })
}

// ## Any order of changes to one person's account

// The request search can't read a code out of a mail, so it never sets a password. This does.
type Step =
  | invite(Role)
  | use_link
  | ask_for_link
  | withdraw
  | set_role(Role)
  | gets_batch
  | loses_batch

type Steps = List<Step> where it.size <= 14

// Ann's account, as NOTES.md describes it.
data Account {
  id: Text,
  role: Role,
  has_password: Bool = false,
  knows_growers: Bool = false,
  batches: List<Int> = [],
}

fn Account.takes(edit self, role: Role) -> Bool {
  if role is :judge and @knows_growers { return false }
  if role is :keeper | :admin and not @batches.is_empty() { return false }
  @role = role
  @knows_growers = @knows_growers or role is :keeper | :admin
  true
}

// `code` is from the newest mail to her, and `is_code_live` says whether it should still work.
data Office {
  admin: TestClient,
  bo_id: Text,
  ann: Account? = none,
  code: Text = "",
  is_code_live: Bool = false,
}

// Takes the step both on the server and in the model, and expects them to agree on whether it's
// allowed.
fn Office.follow(edit self, step: Step) {
  (admin, since) = (copy @admin, checkpoint())
  if step is :invite(role) { return @invite(role) }
  if step is :use_link {
    reply = anonymous().post_call(Server.reset.set_password(@code, "a-password"))
    expect reply.status() == if @is_code_live { 200 } else { 400 }
    if @is_code_live and edit @ann is some(ann) { ann.has_password = true }
    @is_code_live = false
    return
  }

  var ann = copy @ann else return
  match step {
    :ask_for_link => {
      wait(1h)  // so that she isn't asking too often
      anonymous().send(Server.reset.send_link("ann@example.com"))
      (@code, @is_code_live) = (mailed_code("ann@example.com", since), true)
    }
    :withdraw => {
      is_allowed = not ann.has_password and ann.batches.is_empty()
      expect is_saved(admin.post_call(Server.people.withdraw(ann.id))) == is_allowed
      if is_allowed {
        (@ann, @is_code_live) = (none, false)
        return
      }
    }
    :set_role(role) =>
      expect is_saved(admin.post_call(Server.people.set_role(ann.id, role))) == ann.takes(role)
    :gets_batch => {
      batch = set_up(admin, @bo_id, "Avalanche", 1)
      giving = correction(admin, batch, details(ann.id, "Avalanche"))
      expect is_saved(admin.post_call(giving)) == (ann.role is :grower)
      if ann.role is :grower {
        ann.batches.push(batch)
        ann.knows_growers = true
      }
    }
    :loses_batch => if ann.batches.pop() is some(batch) {
      correct(admin, batch, details(@bo_id, "Avalanche"), was: details(ann.id, "Avalanche"))
    }
    else => {}
  }

  @ann = ann
}

fn Office.invite(edit self, role: Role) {
  since = checkpoint()
  var ann = copy @ann else Account { id: "", role: :grower }
  is_allowed = not ann.has_password and ann.takes(role)
  expect is_saved(@admin.post_call(Server.people.invite("Ann", "ann@example.com", role)))
    == is_allowed
  if not is_allowed { return }
  ann.id = id_of(@admin, "ann")
  (@ann, @code, @is_code_live) = (some(ann), mailed_code("ann@example.com", since), true)
}

test "whatever is done to an account, nobody who knows the growers gets onto the panel" (
  first_role: Role,
  steps: Steps,
) with scenarios {
  set_time_limit(5m)
  play(() => {
    var office = Office { admin: signed_in("admin"), bo_id: invited("bo").1 }
    office.invite(first_role)
    for step in steps {
      office.follow(step)
      listed = office.admin.send(Server.people.list()).first_where(it => it.name == "Ann")
      expect listed?.role == office.ann?.role
      ann = office.ann else continue
      expect listed?.may_judge == not ann.knows_growers
      if ann.has_password {
        expect is_saved(signed_in("ann").post_call(Server.judging.round())) == (ann.role is :judge)
      }
    }
  })
}
