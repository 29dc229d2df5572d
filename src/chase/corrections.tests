// Unless a test steers the dog, it sits on the mat, at (9, 12).
import ../pursuer { number_at, sign_at }

test "a lone number gets a twin, and a minus if there's none" {
  var chase = Chase {
    pursuers: [number_at(5, 7, 4), number_at(5, 11, 4)],
    floor: [sign_at(:times, 8, 4)],
  }

  chase.wait(22)
  expect chase.lines() == ["5 × 5 = 25", "Correction: another 25", "Correction: another −"]
  expect chase.numbers() == ["25", "25"] and chase.floor == [sign_at(:minus, 9, 12)]
}

test "a minus that's already there isn't doubled" {
  var chase = Chase {
    pursuers: [number_at(5, 7, 4), number_at(5, 11, 4)],
    floor: [sign_at(:plus, 8, 4), sign_at(:minus, 0, 18)],
  }

  chase.wait(22)
  expect chase.lines() == ["5 + 5 = 10", "Correction: another 10"]
}

test "numbers that have used up their signs get a minus" {
  var chase = Chase {
    pursuers: [number_at(5, 7, 4), number_at(5, 11, 4), number_at(9, 0, 18)],
    floor: [sign_at(:plus, 8, 4)],
  }

  chase.wait(22)
  expect chase.lines() == ["5 + 5 = 10", "Correction: another −"]
}

test "a twin comes in at the far side, and waits for 1.6 s before it sets off" {
  var chase = Chase { pursuers: [number_at(9, 0, 18)], floor: [] }
  chase.steer(:left)
  chase.tick()
  entrance = Tile { x: 18, y: 4 }
  expect chase.pursuers[1].middle == entrance

  chase.wait(39)
  expect chase.pursuers[1].is_dazed()
  chase.wait(1)
  expect not chase.pursuers[1].is_dazed()

  chase.wait(14)  // A 9 takes a step every 15 ticks.
  expect chase.pursuers[1].middle == entrance
  chase.wait(1)
  expect chase.pursuers[1].middle != entrance
}

test "a gentle twin waits for 1.6 s, and then steps at the gentle pace" {
  var chase = Chase { pace: :gentle, pursuers: [number_at(2, 0, 18, :gentle)], floor: [] }
  chase.tick()
  expect chase.lines()[0] == "Correction: another 2" and chase.pursuers[1].daze * 40 == 1600
  expect chase.step_times(1) == [1600 + 520, 1600 + 2 * 520, 1600 + 3 * 520]
}
