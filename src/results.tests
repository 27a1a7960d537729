import calls { Edit }
import tasks
import test_tabs { BrowserTab, css }
import server/scenarios
import ./account_helpers { invited, signed_in }
import ./batch
import ./batches { Details }
import ./helpers {
  TestRoom, alike, correct, correction, details, empty_room, is_saved, jump, march, next_day,
  room_with, set_up, signed_in_again, usual_room,
}
import ./judging
import ./main { play }
import ./room
import ./state { VarietyName }
import ./vase { Vote }

test "a grower's promise counts just their own finished vases of that variety"
    with scenarios, test_tabs {
  play(() => {
    (room, (aart, aart_id)) = (room_with(3), invited("aart"))
    _ = set_up(room.keeper, aart_id, "Avalanche", 2)
    _ = set_up(room.keeper, room.gerda_id, "Avalanche", 1, flower: :tulip)
    _ = set_up(room.keeper, room.gerda_id, "avalanche ", 4)
    _ = set_up(room.keeper, room.gerda_id, "Red Naomi", 1)
    room.keeper.send(Server.batch.withdraw(10, "Knocked over"))
    room.test_vases([1, 5, 3, 0, 2, 1, 4, 4])

    tab = room.gerda.open_tab("/")
    expect tab.texts(css(".variety h2")) == ["Avalanche", "Avalanche", "Red Naomi"]
    expect tab.texts(css(".days")) == ["3 days", "1 day", "No promise yet"]
    expect tab.texts(css(".basis"))[..2]
      == ["Reached by 4 of 5 finished vases", "Reached by 1 of 1 finished vase"]
    expect tab.texts(css(".badge")) == ["1 still standing", "Early figure", "1 still standing"]
    expect tab.texts(css(".withdrawn")) == ["1 withdrawn, which doesn't count"]
    aarts = aart.open_tab("/")
    expect aarts.texts(css(".days")) == ["0 days"] and aarts.count(css(".withdrawn")) == 0
  })
}

test "a stray space doesn't give a variety a second, longer promise" with scenarios, test_tabs {
  play(() => {
    room = room_with(1)
    _ = set_up(room.keeper, room.gerda_id, "Red Naomi", 1)
    _ = set_up(room.keeper, room.gerda_id, "Red  Naomi", 1)
    room.test_vases([0, 1, 4])
    tab = room.gerda.open_tab("/")
    expect tab.texts(css(".variety h2")) == ["Avalanche", "Red Naomi"]
    expect tab.texts(css(".days")) == ["0 days", "1 day"]
  })
}

test "a vase that's discarded on its first day gives an early promise of 0 days"
    with scenarios, test_tabs {
  play(() => {
    room = room_with(5)
    room.vote("d k k k k")
    room.close(1, [1])
    expect room.gerda.open_tab("/").texts(css(".promise p, .promise .badge"))
      == ["0 days", "Reached by 1 of 1 finished vase", "Early figure", "4 still standing"]
  })
}

test "votes on an open day don't move a promise" with scenarios {
  play(() => {
    room = room_with(1)
    room.vote("ddd")
    expect room.gerda.send(Server.results.overview(none)).varieties[0].promise is none
    room.close(1, [1])
    expect room.gerda.send(Server.results.overview(none)).varieties[0].promise == 0
  })
}

test "a vase that's been voted out can't be withdrawn to lengthen a promise" with scenarios {
  play(() => {
    room = room_with(2)
    next_day()
    room.vote("kkk kkk")
    next_day()
    room.vote("ddk kkk")
    withdrawal = room.keeper.post_call(Server.batch.withdraw(1, "Thrown away"))
    next_day()
    room.vote("--- ddd")
    next_day()
    expect room.gerda.send(Server.results.overview(none)).varieties[0].promise == 1
    expect withdrawal.contains("Most of today's voters would discard vase 1")
  })
}

test "wherever a promise is shown, so are the vases that were withdrawn from it"
    with scenarios, test_tabs {
  play(() => {
    room = room_with(5)
    _ = set_up(room.keeper, room.gerda_id, "Red Naomi", 1)
    for vase in [4, 5] { room.keeper.send(Server.batch.withdraw(vase, "Drooping")) }
    room.test_vases([7, 7, 7])

    for tab in wherever_promised(room) {
      expect tab.texts(css(".promise p, .promise .badge"))[..4] == [
        "7 days",
        "Reached by 3 of 3 finished vases",
        "2 withdrawn, which don't count",
        "Early figure",
      ]

      expect tab.count(css(".withdrawn")) == 1
    }

    expect room.gerda.open_tab("/results/2").count(css(".withdrawn")) == 0
  })
}

test "a variety whose vases were all withdrawn has no promise, and says so"
    with scenarios, test_tabs {
  play(() => {
    room = room_with(3)
    _ = set_up(room.keeper, room.gerda_id, "AVALANCHE", 2)
    for vase in 1..=5 {
      room.keeper.send(Server.batch.withdraw(vase, "The shelf fell"))
    }

    expect room.gerda.open_tab(each("/results", "/results/1")).texts(css(".promise p"))
      == ["No promise yet", "No vase has finished", "5 withdrawn, which don't count"]
  })
}

test "a grower's results are for them and the keeper, and not for a judge or another grower"
    with scenarios {
  play(() => {
    (room, aart) = (room_with(1), invited("aart").0)
    theirs = Server.results.overview(room.gerda_id)
    expect room.keeper.send(theirs) == room.gerda.send(theirs)
    expect aart.send(theirs) fails e and e.kind is :not_found
    expect room.judges[0].send(theirs) fails e and e.kind is :forbidden
  })
}

test "a corrected label takes its results to the right grower" with scenarios {
  play(() => {
    (room, (aart, aart_id)) = (room_with(1), invited("aart"))
    room.test_vases([2])
    correct(room.keeper, 1, details(aart_id, "Avalanche"))
    expect room.gerda.send(Server.results.overview(none)).varieties.is_empty()
    expect aart.send(Server.results.overview(none)).varieties[0].promise == 2
  })
}

type Owner = gerda | aart

// The first two are the same variety, and the others differ from it in name or in flower.
table Naming | flower: Flower | typed: VarietyName | variety: Int {
  plain      | :rose          | "Avalanche"        | 0
  shouted    | :rose          | " AVALANCHE "      | 0
  renamed    | :rose          | "Red Naomi"        | 1
  as_tulip   | :tulip         | "Avalanche"        | 2
}

data Correction { batch: Int where 1 <= it <= 3, owner: Owner, naming: Naming }
type Corrections = List<Correction> where it.size <= 6

// Each variety's first batch, promise and number of finished vases. Batch n has `lives[n - 1]`.
fn promises_by_hand(
  labels: [Correction],
  lives: [List<Int>],
  owner: Owner,
) -> List<(Int, Int?, Int)> {
  own = labels.filter(label => label.owner == owner)
  own.group_by(label => label.naming.variety).map((_, batches) => {
    sorted = batches.flat_map(label => copy lives[label.batch - 1]).sorted()
    (Int(batches[0].batch), sorted.get(sorted.size / 5), Int(sorted.size))
  })
}

test "after any corrections, each grower has the results of just the batches that are theirs" (
  corrections: Corrections,
) with scenarios {
  set_time_limit(5m)
  play(() => {
    (room, (aart, aart_id)) = (room_with(2), invited("aart"))
    for _ in 0..2 { _ = set_up(room.keeper, room.gerda_id, "Avalanche", 2) }
    room.test_vases([0, 2, 1, 3, 2])
    lives: [List<Int>] = [[0, 2], [1, 3], [2]]
    (growers, ids) = ([copy room.gerda, aart], [copy room.gerda_id, aart_id])
    var labels = [1, 2, 3].map(batch => Correction { batch, owner: :gerda, naming: :plain })
    for step in corrections {
      (batch, naming) = (step.batch, step.naming)
      label = details(ids[Int(step.owner)], naming.typed, flower: naming.flower)
      correct(room.keeper, batch, label)
      labels[batch - 1] = step

      for owner in Owner.all {
        grower = growers[Int(owner)]
        shown = grower.send(Server.results.overview(none)).varieties
        expect shown.map(it => (it.first_batch, it.promise, it.finished)).sorted_by(it => it.0)
          == promises_by_hand(labels, lives, owner)
        expect grower.post_call(Server.results.report(batch)).status()
          == if owner == step.owner { 200 } else { 404 }
      }
    }
  })
}

test "if two keepers move a batch at once, it goes to just one grower" with scenarios {
  play(() => {
    (room, (kees, _)) = (room_with(1), invited("kees", :keeper))
    (keepers, growers) = ([copy room.keeper, kees], [invited("aart"), invited("bo")])
    moves = growers.map(((_, id)) => correction(room.keeper, 1, details(id, "Avalanche")))
    has_won =
      simulate(only: [], () => tasks.map_index(2, i => is_saved(keepers[i].post_call(moves[i]))))

    expect has_won[0] != has_won[1]
    expect room.gerda.send(Server.results.overview(none)).varieties.is_empty()
    for i, (grower, _) in growers {
      expect grower.send(Server.results.overview(none)).varieties.size == Int(has_won[i])
    }
  })
}

test "a new grower is told how to begin" with scenarios, test_tabs {
  play(() => {
    expect invited("aart").0.open_tab("/").has_text(css("main"), "Bring a batch to the test room")
  })
}

test "a variety's report shows how many vases reached each day" with scenarios, test_tabs {
  set_time_limit(2m)
  play(() => {
    room = room_with(2)
    _ = set_up(room.keeper, room.gerda_id, "Red Naomi", 1)
    _ = set_up(room.keeper, room.gerda_id, "Avalanche", 4)
    room.test_vases([0, 4, 1, 2, 2, 3])
    tab = room.gerda.open_tab("/")
    tab.click("Avalanche")
    expect tab.texts(css(".days")) == ["2 days"]
    expect tab.texts(css(".vase-number strong")) == [7, 6, 5, 4, 2, 1].map(n => Text("Vase {n}"))
    expect tab.texts(css(".life")) == ["0 so far", "3 days", "2 days", "2 days", "4 days", "0 days"]
    expect tab.texts(css(".day .count")) == ["5", "4", "4", "2", "1", "0"]
    expect tab.texts(css(".day.promised .label")) == ["0", "1", "2"]

    // Four vases in five reach day 2, so its bar just touches the line.
    (bars, line) = (tab.bounding_boxes(css(".bar")), tab.bounding_box(css(".threshold")))
    expect (bars[2].y - line.y).abs() < 2.0
    expect (bars[3].height / bars[0].height - 0.4).abs() < 0.01
  })
}

test "the chart's label is in view and clear of every count, even on a phone"
    with scenarios, test_tabs {
  set_time_limit(2m)
  play(() => {
    room = usual_room()

    // With a long life, the chart is wider than a phone.
    if each(false, true) { signed_in_again(room).test_batches([alike(1, 25)]) }
    tab = signed_in_again(room).gerda.open_tab("/results/1")
    for width in [320, 390, 1280] {
      tab.resize(width, 800)
      label = tab.bounding_box(css(".threshold span", text: "4 in 5"))
      (chart, counts) = (tab.bounding_box(css(".chart")), tab.bounding_boxes(css(".count")))
      expect counts.size >= 13 and not counts.any(count => count.overlaps(label))
      expect chart.x <= label.x and label.x + label.width <= chart.x + chart.width
    }
  })
}

// Each of the chart's numbers has to be at least this many pixels from the next.
const clear_gap = 8.0

fn expect_readable_chart(tab: BrowserTab) {
  label = tab.bounding_box(css(".threshold span", text: "4 in 5"))
  for row in [css(".day .count"), css(".day .label")] {
    numbers = tab.bounding_boxes(row)
    expect not numbers.any(number => number.overlaps(label))
    for index in 1..numbers.size {
      expect numbers[index].x - (numbers[index - 1].x + numbers[index - 1].width) >= clear_gap
    }
  }

  expect not tab.overflows_horizontally(css("html"))
}

test "on a phone, the counts of 100 vases stand apart, and the page doesn't scroll sideways"
    with scenarios, test_tabs {
  set_time_limit(2m)
  play(() => {
    room = empty_room()
    room.test_batches(List.filled(5, alike(20, 11)))
    tab = room.gerda.open_tab("/results/1")
    tab.resize(390, 800)
    expect tab.texts(css(".day .count")) == List.filled(12, Text("100")) + ["0"]
    expect_readable_chart(tab)
  })
}

test "the chart's numbers stand apart, for any number of digits and any width of screen"
    with scenarios, test_tabs {
  set_time_limit(5m)
  play(() => {
    room = empty_room()
    (count, life) = each((8, 3), (8, 120), (88, 20), (104, 20), (1008, 20))
    for _ in 0..count / 8 { _ = set_up(room.keeper, room.gerda_id, "Avalanche", 8) }
    for (days, vote) in [(life, Vote.keep), (1, :discard(none))] {
      jump(days)
      jan = signed_in("jan")
      date = jan.send(Server.judging.round()).date
      for number in 1..=count { jan.send(Server.judging.vote(number, date, vote)) }
    }

    next_day()
    tab = signed_in("gerda").open_tab("/results/1")
    expect tab.texts(css(".day .count")) == List.filled(life + 1, Text("{count}")) + ["0"]
    for width in [320, 390, 800, 1280] {
      tab.resize(width, 800)
      expect_readable_chart(tab)
    }
  })
}

test "a flaw is counted once for each vase that ended with it" with scenarios, test_tabs {
  play(() => {
    room = room_with(4)
    room.vote("www wd- dd- wkk")
    room.judges[2].send(Server.judging.vote(3, march(1), :discard(:bent_neck)))
    next_day()
    tab = room.gerda.open_tab("/results/1")
    expect tab.texts(css(".flaws .name")) == ["Wilting", "Bent neck"]
    expect tab.texts(css(".flaws .number")) == ["2 of 3", "1 of 3"]
    expect tab.attribute(css(".flaws li:last-child .track span"), "style")?.contains("33.3") == true
    for judge in ["jan", "joke", "joris"] { expect not tab.received_text().contains(judge) }
  })
}

test "a grower can read a day's votes, and why a figure is early, with only a keyboard"
    with scenarios, test_tabs {
  set_time_limit(2m)
  play(() => {
    room = room_with(1)
    room.vote("kdd")
    next_day()
    tab = room.gerda.open_tab("/results/1")
    var seen = List<Text>()
    for _ in 0..30 {
      tab.press("tab")
      if tab.count(css("summary:focus")) > 0 { tab.press("enter") }
      seen.append(tab.texts(css("[role=tooltip], details[open] li")))
    }

    expect seen.has("Day 0: 1 keep, 2 discard")
    expect seen.has("It rests on fewer than five finished vases.")
  })
}

test "no screen has a tooltip that's only for a mouse" with scenarios, test_tabs {
  set_time_limit(2m)
  play(() => {
    room = room_with(2)
    room.vote("kdw kkd")
    next_day()

    // A summary opens to show what its tooltips say, and the chart prints its figures.
    mouse_only = css("[data-tip]:not(a, button, [tabindex='0'], summary *, .plot *)")
    expect room.judges[0].open_tab("/round").count(mouse_only) == 0
    expect room.gerda.open_tab("/results").count(mouse_only) == 0
    tab = room.keeper.open_tab("/")
    paths: List<Text> = [
      "/room", "/batches", "/batches/new", "/batches/1", "/batches/1/label", "/batches/1/cards",
      "/growers", "/growers/{room.gerda_id}", "/results/1", "/people", "/account",
    ]

    var at_fault = List<Text>()
    for path in paths {
      tab.visit(path)
      if tab.count(mouse_only) > 0 { at_fault.push(path) }
    }

    expect at_fault.is_empty()
  })
}

test "a report is refused in the same way whether the batch is another's or doesn't exist"
    with scenarios {
  play(() => {
    (room, aart) = (room_with(1), invited("aart").0)
    report = Server.results.report(each(1, 2))
    expect aart.send(report) fails e and e.message == "There are no such results."
    expect room.judges[0].send(report) fails e and e.message == "Judges don't see growers' results."
  })
}

// Keeping is drawn twice as often, so that some vases last.
type Mark = keeps | also_keeps | discards | is_away

// One vase's votes, by day and then by judge.
type Plan = [[Mark; 2]; 5]

// A slow reading of the brief. It's none if the vase is still standing.
fn life_by_hand(plan: Plan) -> Int? {
  var last_kept = 0
  for day, marks in plan {
    discards = marks.count(mark => mark is :discards)
    voters = marks.count(mark => mark is not :is_away)
    if 2 * discards > voters { return last_kept }
    if 2 * (voters - discards) > voters { last_kept = day }
  }

  none
}

test "any week of votes gives the lives and the promise that the brief says" (
  plans: [Plan; 7],
  closes_early: [Bool; 5],
) with scenarios {
  set_time_limit(5m)
  play(() => {
    room = room_with(7)
    for day in 0..5 {
      for index, plan in plans {
        for judge, mark in plan[day] {
          if mark is :is_away { continue }

          // Judges also try to vote on vases that have ended, which mustn't change them.
          vote: Vote = if mark is :discards { :discard(none) } else { :keep }
          _ = room.judges[judge].post_call(Server.judging.vote(index + 1, march(day + 1), vote))
        }
      }

      if closes_early[day] {
        room.close(day + 1, room.keeper.send(Server.room.today()).closing.ending)
      }

      next_day()
    }

    lives = plans.filter_map(life_by_hand)
    report = room.gerda.send(Server.results.report(1))
    expect report.vases.filter(vase => vase.status is :finished).map(vase => vase.life) == lives
    expect report.summary.promise == lives.sorted().get(lives.size / 5)
  })
}

test "a report is the same whichever judge named which flaw" with scenarios {
  play(() => {
    room = room_with(2)
    flaws: [Flaw] = [:botrytis, :wilting, :faded]
    for index, judge in room.judges {
      judge.send(Server.judging.vote(1, march(1), :discard(flaws[index])))
      judge.send(Server.judging.vote(2, march(1), :discard(flaws[2 - index])))
    }

    room.close(1, [1, 2])
    for vase in room.gerda.send(Server.results.report(1)).vases {
      expect vase.flaws == [:wilting, :faded, :botrytis]
    }
  })
}

// ## Recent batches

// Gerda's card and her report, and the keeper's view of each.
fn wherever_promised(room: TestRoom) -> List<BrowserTab> {
  [
    room.gerda.open_tab("/results"),
    room.gerda.open_tab("/results/1"),
    room.keeper.open_tab("/growers/{room.gerda_id}"),
    room.keeper.open_tab("/results/1"),
  ]
}

test "wherever a promise is shown, so is the recent figure, with a warning of its fall"
    with scenarios, test_tabs {
  play(() => {
    for tab in wherever_promised(usual_room()) {
      expect tab.texts(css(".promise p, .recent p")) == [
        "11 days",
        "Reached by 40 of 50 finished vases",
        "Recent batches: 6 days",
        "Reached by 8 of 10 finished vases",
        "Recent batches fall 5 days short of the promise",
      ]
    }
  })
}

test "a fall of two days gets a warning, and a fall of one doesn't" with scenarios, test_tabs {
  play(() => {
    (room, life) = (empty_room(), each(10, 9))
    room.test_batches([alike(20, 11), alike(20, 11), alike(10, life)])
    tab = room.gerda.open_tab("/results")
    expect tab.texts(css(".days, .recent strong")) == ["11 days", "{life} days"]
    expect tab.count(css(".fall")) == Int(life == 9)
  })
}

test "the recent figure counts its own batches' withdrawals, and nothing from a running batch"
    with scenarios, test_tabs {
  play(() => {
    room = empty_room()
    room.test_batches([alike(1, 9), alike(6, 9), alike(7, 8), alike(4, 2)], standing: 1)
    for vase in [2, 9, 17] {
      room.keeper.send(Server.batch.withdraw(vase, "Knocked over"))
    }

    for tab in wherever_promised(room) {
      expect tab.texts(css(".promise p, .recent p")) == [
        "2 days",
        "Reached by 18 of 18 finished vases",
        "3 withdrawn, which don't count",
        "Recent batches: 8 days",
        "Reached by 13 of 13 finished vases",
        "2 withdrawn, which don't count",
      ]
    }
  })
}

test "an early promise is drawn smaller than a settled one" with scenarios, test_tabs {
  set_time_limit(2m)
  play(() => {
    room = room_with(5)
    _ = set_up(room.keeper, room.gerda_id, "Red Naomi", 5)
    room.test_vases([0, 0, 0, 0, 0, 0])
    tab = room.gerda.open_tab("/results")
    expect tab.texts(css(".days")) == ["0 days", "0 days"]
    expect tab.count(css(".variety:last-child .early")) == 1 and tab.count(css(".early")) == 1
    boxes = tab.bounding_boxes(css(".days"))
    expect boxes[1].height < 0.75 * boxes[0].height
  })
}

// Each row of the report's table of batches.
fn batch_rows(tab: BrowserTab) -> List<Text> {
  tab.texts(css(".batches tbody td")).chunks(8).map(cells => cells.join("|"))
}

test "a report lists its batches, newest first, and marks the recent ones"
    with scenarios, test_tabs {
  play(() => {
    room = usual_room()
    correct(room.keeper, 3, Details { ..details(room.gerda_id, "Avalanche"), lot: "W09" })
    _ = set_up(room.keeper, room.gerda_id, "Red Naomi", 1)
    tab = room.gerda.open_tab("/results/1")
    expect tab.count(css(".no-recent")) == 0
    expect batch_rows(tab) == [
      "Batch 4|Recent|Mar 1, 2027||5|0|0|7 days",
      "Batch 3|Recent|Mar 1, 2027|W09|5|0|0|6 days",
      "Batch 2||Mar 1, 2027||20|0|0|11 days",
      "Batch 1||Mar 1, 2027||20|0|0|11 days",
    ]
  })
}

test "a report says why there's no recent figure, and a running batch has no figure of its own"
    with scenarios, test_tabs {
  play(() => {
    room = room_with(1)
    room.keeper.send(Server.batch.withdraw(1, "Knocked over"))
    room.test_batches([alike(6, 9)])
    room.test_batches([alike(7, 8)], standing: 1)
    tab = room.gerda.open_tab("/results/1")
    expect tab.count(css(".recent")) == 0
    expect tab.texts(css(".no-recent"))
      == ["No recent figure yet. It takes ten finished vases in complete batches, and there are 6."]
    expect batch_rows(tab) == [
      "Batch 3||Mar 12, 2027||7|1|0|Running",
      "Batch 2||Mar 1, 2027||6|0|0|9 days",
      "Batch 1||Mar 1, 2027||0|0|1|None finished",
    ]
  })
}
