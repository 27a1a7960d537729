import calls { Seen }
import server/access_test { Customer }
import server/request_search
import server/scenarios { TestClient, anonymous }
import server/two_worlds
import ../share/flowers { Flower }
import ./account_helpers { id_of, invited, signed_in }
import ./batch
import ./batches { Details }
import ./certificate { Variety }
import ./certificate_helpers { avalanche, certify }
import ./certificates
import ./growers
import ./helpers {
  alike, correct, details, empty_room, label_of, live_out, march, next_day, room_with, set_up,
}
import ./judging
import ./main { play }
import ./people
import ./results

// This fails if a grower can see or change what's another's, or use what's only for keepers. It
// finds each export by itself.
test "each route keeps users apart" with scenarios {
  set_time_limit(5m)
  access_test.run(play, set_up_with_every_flower, [
    :shared("/_calls/account/join"),
    :shared("/_calls/reset/*"),
    :shared("/_calls/certificates/open"),  // A link works for whoever has it.
  ])
}

// This plays a scene twice, changing only a secret, and fails if any route then sends an outsider
// something different.
test "only a keeper can tell what a member's email address is" with scenarios {
  set_time_limit(5m)
  two_worlds.run(play, worlds => {
    (admin, (bo, _)) = (signed_in("admin"), invited("bo"))
    _ = worlds.secretly_either(
      owner: admin,
      outsiders: [bo, anonymous()],
      () => admin.post_call(Server.people.invite("Ann", "ann@example.com", :grower)),
      () => admin.post_call(Server.people.invite("Ann", "amy@example.com", :grower)),
    )
  })
}

test "a judge can't tell who grew a vase, or what its variety is" with scenarios {
  set_time_limit(5m)
  two_worlds.run(play, worlds => {
    (room, (_, aart), (bo, _)) = (room_with(1), invited("aart"), invited("bo"))
    _ = worlds.secretly_either(
      owner: room.keeper,
      outsiders: [room.judges[0], bo, anonymous()],
      () => room.keeper.post_call(Server.batches.set_up(details(room.gerda_id, "Red Naomi"), 2)),
      () => room.keeper.post_call(Server.batches.set_up(details(aart, "Avalanche"), 2)),
    )
    room.vote("kkk kkd ddk")
    room.close(1, [3])
    try_repeating([room.judges[0], bo, anonymous()], 2, details(room.gerda_id, "Red Naomi"))
  })
}

test "a grower can't tell how another's vase did" with scenarios {
  set_time_limit(5m)
  two_worlds.run(play, worlds => {
    (room, (aart, aart_id)) = (room_with(1), invited("aart"))
    _ = set_up(room.keeper, aart_id, "Avalanche", 1)
    room.vote("k k")
    next_day()
    room.vote("- d")
    _ = worlds.secretly_either(
      owner: room.keeper,
      outsiders: [aart, anonymous()],
      () => room.judges[0].post_call(Server.judging.vote(1, march(2), :keep)),
      () => room.judges[0].post_call(Server.judging.vote(1, march(2), :discard(:wilting))),
    )
    next_day()
    try_repeating([aart, anonymous()], 1, details(room.gerda_id, "Avalanche"))
  })
}

test "neither a grower nor another judge can tell which judge cast a vote" with scenarios {
  set_time_limit(5m)
  two_worlds.run(play, worlds => {
    room = room_with(1)
    keep = Server.judging.vote(1, march(1), :keep)
    _ = worlds.secretly_either(
      owner: room.keeper,
      outsiders: [room.gerda, room.judges[2]],
      () => room.judges[0].post_call(keep),
      () => room.judges[1].post_call(keep),
    )
    room.close(1, [])
    try_repeating([room.gerda, room.judges[2]], 1, details(room.gerda_id, "Avalanche"))
  })
}

// two_worlds would hand every outsider the code, which is to give them the link.
test "without its link, nobody but its grower and the keepers can tell that a certificate exists"
    with scenarios {
  play(() => {
    (room, (aart, aart_id)) = (empty_room(), invited("aart"))
    room.test_batches([alike(10, 1)])
    room.test_batches([alike(10, 1)], grower_id: aart_id)
    _ = certify(aart, 1, batch: 2)
    outsiders = [aart, copy room.judges[0], anonymous()]
    at_first = outsiders.map(outsider => snoop(outsider, room.gerda_id, "0".repeat(32)))
    code = certify(room.gerda, 1)
    expect outsiders.map(outsider => snoop(outsider, room.gerda_id, code)) == at_first
  })
}

// The replies to all that an outsider could ask about a grower, short of opening a link.
fn snoop(outsider: TestClient, grower_id: Text, code: Text) -> List<Text> {
  replies = [
    outsider.post_call(Server.certificates.list(none)),
    outsider.post_call(Server.certificates.list(grower_id)),
    outsider.post_call(Server.certificates.issue(1, Seen.of(avalanche), 1)),
    outsider.post_call(Server.certificates.revoke(code)),
    outsider.post_call(Server.certificates.open(code[..31])),
    outsider.post_call(Server.certificates.open("")),
    outsider.post_call(Server.results.overview(none)),
    outsider.post_call(Server.results.report(1)),
    outsider.post_call(Server.results.report(2)),
    outsider.post_call(Server.growers.list()),
    outsider.post_call(Server.judging.round()),
  ]

  replies.map(reply => "{reply.status()} {reply.body}")
}

// two_worlds can't make up these calls, since they have to repeat the batch's label.
fn try_repeating(outsiders: [TestClient], batch: Int, label: Details) {
  variety = Variety { flower: label.flower, name: label.variety }
  for outsider in outsiders {
    expect outsider.send(Server.certificates.issue(batch, Seen.of(variety), 1)) fails _
    expect outsider.send(Server.batch.delete(batch, Seen.of(label))) fails e
      and e.kind is :forbidden | :signed_out
  }
}

test "no request breaks a rule or crashes" (seed: request_search.Seed) with scenarios {
  set_time_limit(10m)
  request_search.run(play, seed, set_up_users)
}

// List what a lower role may use after `except`, so that a route that's added later is refused too.
const only_for_admins = """
  /_calls/people/* except /_calls/people/list /_calls/people/invite /_calls/people/withdraw
  /_calls/people/set_disabled
  """

const not_for_judges = """
  /_calls/* except /_calls/judging/* /_calls/account/* /_calls/reset/* /_calls/session
  /_calls/sign_out /_calls/certificates/open
  """

// This is called for each of two users, on one server. If the test can't make an export work, it
// prints a line to add here, and a release waits for that. The set-up's corrections give `was`,
// since if they read the label first, the test says that it can no longer try them as outsiders.
fn set_up_users(name: Str) -> Customer {
  (user, signed_out, admin) = (invited(name).0, invited("old-{name}").0, signed_in("admin"))
  expect signed_out.post("/_calls/sign_out", "").status() == 204
  ((clerk, _), (leaver, leaver_id)) =
    (invited("clerk-{name}", :keeper), invited("left-{name}", :keeper))
  (judge, _) = invited("judge-{name}", :judge)
  _ = set_up(admin, id_of(admin, name), "{name}'s rose", 2)
  _ = user.send(Server.results.overview(id_of(admin, name)))
  mistake = set_up(admin, id_of(admin, name), "{name}'s tulip", 1, flower: :tulip)
  admin.send(Server.batch.delete(mistake, Seen.of(label_of(admin, mistake))))
  _ = admin.send(Server.people.set_role(invited("new-{name}").1, :judge))

  move_a_batch(admin, name)
  certify_a_batch(admin, judge, user, name)
  judge.send(Server.judging.vote(1, judge.send(Server.judging.round()).date, :keep))
  Customer {
    people: [user],
    staff: [copy admin, copy clerk, copy judge],  // They may see every user's data.
    staff_only: [
      "/_calls/people/*", "/_calls/batch/*", "/_calls/batches/*", "/_calls/closing/*",
      "/_calls/growers/*", "/_calls/room/*", "/_calls/judging/*",
    ],
    refused: [
      (signed_out, "/_calls/account/me"),
      (clerk, only_for_admins),
      (clerk, "/_calls/judging/*"),
      (judge, not_for_judges),
    ],
    leavers: [(leaver, admin.new_call(Server.people.set_disabled(leaver_id, true)))],
  }
}

// Ten vases last a day. The grower issues two certificates for them, and revokes one.
fn certify_a_batch(keeper: TestClient, judge: TestClient, grower: TestClient, name: Str) {
  variety = Variety { flower: :lily, name: "{name}'s lily" }
  batch = set_up(keeper, id_of(keeper, name), variety.name, 10, flower: :lily)
  vases = copy keeper.send(Server.batch.get(batch)).vases
  live_out(judge, Map.of(vases, vase => (vase.number, 1)))
  codes = [1, 1].map(days => grower.send(Server.certificates.issue(batch, Seen.of(variety), days)))
  _ = grower.send(Server.certificates.open(codes[0]))
  grower.send(Server.certificates.revoke(codes[1]))
}

// The access test only tries a flower that the set-up has sent.
fn set_up_with_every_flower(name: Str) -> Customer {
  admin = signed_in("admin")
  grower_id = admin.send(Server.people.invite("Florist", "florist-{name}@example.com", :grower))
  for flower in Flower.all {
    batch = set_up(admin, grower_id, "Mistake", 1, flower: flower)
    was = details(grower_id, "Mistake", flower: flower)
    correct(admin, batch, Details { ..was, lot: "W09" }, warned: ["one", "other"], was: was)
  }

  set_up_users(name)
}

// A batch goes to the wrong grower and back, and they're removed. The search can only replay an id
// that a mutation has returned, so these come from invitations.
fn move_a_batch(keeper: TestClient, name: Str) {
  wrong_id = keeper.send(Server.people.invite("wrong-{name}", "wrong-{name}@example.com", :grower))
  right_id = keeper.send(Server.people.invite("right-{name}", "right-{name}@example.com", :grower))
  (right, wrong) = (details(right_id, "Avalanche"), details(wrong_id, "Avalanche"))
  batch = set_up(keeper, right_id, "Avalanche", 1)
  correct(keeper, batch, wrong, was: right)
  correct(keeper, batch, right, was: wrong)
  keeper.send(
    Server.people.withdraw(
      keeper.send(Server.people.invite("late-{name}", "late-{name}@example.com", :grower))
    )
  )
}
