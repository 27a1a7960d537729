expect days_for([]) is none
expect days_for([0]) == 0
expect days_for([7]) == 7

test "one vase in five may fall short, but not one in four" {
  expect days_for([9, 2, 8, 10]) == 2
  expect days_for([9, 2, 8, 10, 11]) == 8
}

test "two may fall short once there are ten" {
  expect days_for([1, 2, 7, 7, 7, 8, 8, 8, 9]) == 2
  expect days_for([1, 2, 7, 7, 7, 8, 8, 8, 9, 30]) == 7
}

test "it's the shortest life once the worst fifth are set aside" (drawn: List<u8>) {
  lives: List<Size> = drawn.map(life => Size(life))
  expect days_for(lives) == lives.sorted().get(lives.size / 5)
}
