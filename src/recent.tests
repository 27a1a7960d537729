// One batch. Its finished vases are given by their lives.
pub data Sample { lives: List<Size> = [], standing: Size = 0, withdrawn: Size = 0 }

// The batches are numbered from 1, and were all set up on March 1.
pub fn vases_of(batches: [Sample]) -> List<Outcome> {
  var vases = List<Outcome>()
  for index, batch in batches {
    blank = Outcome {
      batch: index + 1,
      set_up_on: Date { year: 2027, month: 3, day: 1 },
      life: none,
      is_standing: false,
      is_withdrawn: false,
    }

    for life in batch.lives { vases.push(Outcome { ..blank, life }) }
    vases.grow_by(batch.standing, Outcome { ..blank, is_standing: true })
    vases.grow_by(batch.withdrawn, Outcome { ..blank, is_withdrawn: true })
  }

  vases
}

pub fn alike(count: Size, life: Size) -> Sample { Sample { lives: List.filled(count, life) } }

fn numbers_of(vases: [Outcome]) -> List<Int> { Set.of(vases.map(it => it.batch)).keys().sorted() }

expect figure_for([]) is none

test "nine finished vases give no figure, and ten do" {
  expect figure_for(vases_of([Sample { ..alike(9, 7), withdrawn: 3 }])) is none
  expect figure_for(vases_of([alike(9, 7), alike(1, 2)]))
    == Figure { days: 7, reached: 9, finished: 10, withdrawn: 0 }
}

test "the last batch that's needed is taken whole" {
  expect figure_for(vases_of([alike(5, 1), alike(20, 11), alike(9, 3)]))
    == Figure { days: 3, reached: 29, finished: 29, withdrawn: 0 }
}

test "a running batch is passed over, wherever it comes" {
  running = Sample { ..alike(12, 1), standing: 1, withdrawn: 1 }
  vases = vases_of([alike(5, 8), copy running, alike(5, 8), running])
  expect numbers_of(recent_vases(vases)) == [1, 3]
  expect figure_for(vases) == Figure { days: 8, reached: 10, finished: 10, withdrawn: 0 }
}

test "a batch that was all withdrawn is recent, unless enough have finished after it" {
  vases = vases_of([Sample { withdrawn: 1 }, alike(10, 8), Sample { withdrawn: 2 }])
  expect numbers_of(recent_vases(vases)) == [2, 3]
  expect figure_for(vases)?.withdrawn == 2
}

// A slow reading of NOTES.md, which returns the recent batches' numbers and their figure.
pub fn recent_by_hand(batches: [Sample]) -> (List<Int>, Figure?) {
  var numbers = List<Int>(), lives = List<Size>(), withdrawn = 0
  for index, batch in reverse batches {
    if batch.standing > 0 or lives.size >= 10 { continue }
    numbers.push(index + 1)
    lives.extend(batch.lives)
    withdrawn += batch.withdrawn
  }

  if lives.size < 10 { return ([], none) }
  days = lives.sorted()[lives.size / 5]
  reached = lives.count(life => life >= days)
  (numbers.reversed(), Figure { days, reached, finished: lives.size, withdrawn })
}

type Few = Int where 0 <= it <= 2
type Lives = List<u8> where 1 <= it.size <= 12

data Drawn { lives: Lives, is_running: Bool, withdrawn: Few }

test "any batches give the figure that NOTES.md says, in whatever order their vases come" (
  drawn: List<Drawn>,
) {
  batches = drawn.map(it => Sample {
    lives: it.lives.map(life => Size(life)),
    standing: Size(it.is_running),
    withdrawn: it.withdrawn,
  })

  vases = vases_of(batches).sorted_by(vase => vase.life else 0)
  expect (numbers_of(recent_vases(vases)), figure_for(vases)) == recent_by_hand(batches)
}
