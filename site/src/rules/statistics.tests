import ./samples { rally_of }

test "each figure goes to the side that earned it" {
  // In the first, the computer runs 0, 1 and 3 lanes, and the person 2 and 3.
  first = rally_of("shark share stare spare pears")
  second = rally_of("stare start", server: :computer)
  third = rally_of("stare share shore store")
  totals = Statistics([first, second, third, second])
  expect totals.points == Tally { human: 3, computer: 1 }
  expect totals.lanes_run == Tally { human: 6, computer: 8 }
  expect totals.tweeners == Tally { human: 1, computer: 0 }
}
