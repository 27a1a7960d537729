// Draws corrections and weeks of votes, and compares the growers' results with two slow models.
import server/scenarios
import ../share/flowers { Flower }
import ./account_helpers { invited }
import ./helpers { correct, details, march, next_day, room_with, set_up }
import ./judging
import ./main { play }
import ./results
import ./room
import ./state { VarietyName }
import ./vase { Vote }

// ## Corrections

type Owner = gerda | aart

// The first two are the same variety, and the others differ from it in name or in flower.
table Naming | flower: Flower | typed: VarietyName | variety: Int {
  plain      | :rose          | "Avalanche"        | 0
  shouted    | :rose          | " AVALANCHE "      | 0
  renamed    | :rose          | "Red Naomi"        | 1
  as_tulip   | :tulip         | "Avalanche"        | 2
}

data Correction { batch: Int where 1 <= it <= 3, owner: Owner, naming: Naming }
type Corrections = List<Correction> where it.size <= 6

// Each variety's first batch, promise and number of finished vases. Batch n has `lives[n - 1]`.
fn promises_by_hand(
  labels: [Correction],
  lives: [List<Int>],
  owner: Owner,
) -> List<(Int, Int?, Int)> {
  own = labels.filter(label => label.owner == owner)
  own.group_by(label => label.naming.variety).map((_, batches) => {
    sorted = batches.flat_map(label => copy lives[label.batch - 1]).sorted()
    (Int(batches[0].batch), sorted.get(sorted.size / 5), Int(sorted.size))
  })
}

test "after any corrections, each grower has the results of just the batches that are theirs" (
  corrections: Corrections,
) with scenarios {
  set_time_limit(5m)
  play(() => {
    (room, (aart, aart_id)) = (room_with(2), invited("aart"))
    for _ in 0..2 { _ = set_up(room.keeper, room.gerda_id, "Avalanche", 2) }
    room.test_vases([0, 2, 1, 3, 2])
    lives: [List<Int>] = [[0, 2], [1, 3], [2]]
    (growers, ids) = ([copy room.gerda, aart], [copy room.gerda_id, aart_id])
    var labels = [1, 2, 3].map(batch => Correction { batch, owner: :gerda, naming: :plain })
    for step in corrections {
      (batch, naming) = (step.batch, step.naming)
      label = details(ids[Int(step.owner)], naming.typed, flower: naming.flower)
      correct(room.keeper, batch, label)
      labels[batch - 1] = step

      for owner in Owner.all {
        grower = growers[Int(owner)]
        shown = grower.send(Server.results.overview(none)).varieties
        expect shown.map(it => (it.first_batch, it.promise, it.finished)).sorted_by(it => it.0)
          == promises_by_hand(labels, lives, owner)
        expect grower.post_call(Server.results.report(batch)).status()
          == if owner == step.owner { 200 } else { 404 }
      }
    }
  })
}

// ## Votes

// Keeping is drawn twice as often, so that some vases last.
type Mark = keeps | also_keeps | discards | is_away

// One vase's votes, by day and then by judge.
type Plan = [[Mark; 2]; 5]

// A slow reading of SPEC.md. It's none if the vase is still standing.
fn life_by_hand(plan: Plan) -> Int? {
  var last_kept = 0
  for day, marks in plan {
    discards = marks.count(mark => mark is :discards)
    voters = marks.count(mark => mark is not :is_away)
    if 2 * discards > voters { return last_kept }
    if 2 * (voters - discards) > voters { last_kept = day }
  }

  none
}

test "any week of votes gives the lives and the promise that SPEC.md says" (
  plans: [Plan; 7],
  closes_early: [Bool; 5],
) with scenarios {
  set_time_limit(5m)
  play(() => {
    room = room_with(7)
    for day in 0..5 {
      for index, plan in plans {
        for judge, mark in plan[day] {
          if mark is :is_away { continue }

          // Judges also try to vote on vases that have ended, which mustn't change them.
          vote: Vote = if mark is :discards { :discard(none) } else { :keep }
          _ = room.judges[judge].post_call(Server.judging.vote(index + 1, march(day + 1), vote))
        }
      }

      if closes_early[day] {
        room.close(day + 1, room.keeper.send(Server.room.today()).closing.ending)
      }

      next_day()
    }

    lives = plans.filter_map(life_by_hand)
    report = room.gerda.send(Server.results.report(1))
    expect report.vases.filter(vase => vase.status is :finished).map(vase => vase.life) == lives
    expect report.summary.promise == lives.sorted().get(lives.size / 5)
  })
}
