// Unless a test steers the dog, it sits on the mat, at (9, 12).
import ../pursuer { number_at, sign_at }

test "a carrier that's run into from behind is still written first" {
  var chase = Chase {
    pursuers: [number_at(1, 0, 12), number_at(9, 4, 12)],
    floor: [sign_at(:minus, 5, 12)],
  }

  chase.wait(27)
  expect chase.sums().is_empty()
  chase.wait(1)
  expect chase.sums() == ["9 − 1 = 8"]
}

test "when both carry a sign, the unused one goes back" {
  var chase = Chase {
    pursuers: [number_at(1, 0, 12), number_at(9, 4, 12)],
    floor: [sign_at(:minus, 1, 12), sign_at(:plus, 5, 12)],
  }

  chase.wait(28)
  expect chase.sums() == ["9 + 1 = 10"] and chase.floor == [sign_at(:minus, 1, 12)]
}

test "zero vanishes, and clears the page" {
  var chase = Chase {
    pursuers: [number_at(5, 7, 4), number_at(5, 11, 4)],
    floor: [sign_at(:minus, 8, 4)],
  }

  chase.wait(22)
  expect chase.sums() == ["5 − 5 = 0"] and chase.is_cleared()
  expect chase.bursts.map(each => each.place) == [Tile { x: 9, y: 4 }]
}

test "an answer that grows onto a carrier merges with it at once" {
  var chase = Chase {
    pursuers: [number_at(1, 0, 12), number_at(3, 3, 12), number_at(99, 6, 12)],
    floor: [sign_at(:plus, 1, 12), sign_at(:times, 4, 12)],
  }

  chase.wait(17)
  expect chase.sums().is_empty()
  chase.wait(1)
  expect chase.sums() == ["3 × 99 = 297", "1 + 297 = 298"]
}

test "an answer that would grow onto a number with no sign appears beside it" {
  var chase = Chase {
    pursuers: [number_at(21, 6, 3), number_at(21, 9, 2), number_at(50, 11, 3)],
    floor: [sign_at(:times, 9, 3)],
  }

  chase.wait(17)
  expect chase.sums() == ["21 × 21 = 441"] and chase.numbers() == ["50", "441"]
  expect chase.pursuers.map(each => each.middle) == [Tile { x: 11, y: 3 }, Tile { x: 8, y: 3 }]
}

test "a huge answer waits and steps as usual in a gentle chase" {
  pace = each(Pace.all)
  var chase = Chase {
    pace,
    pursuers: [
      number_at(1000, 3, 1, pace),
      number_at(100, 10, 1, pace),
      number_at(999, 18, 18, pace),
    ],
    floor: [sign_at(:plus, 7, 1), sign_at(:minus, 0, 18)],
  }

  while chase.working.is_empty() { chase.tick() }
  expect chase.numbers() == ["999", "1100"]
  expect chase.step_times(1) == [800 + 1080, 800 + 2 * 1080, 800 + 3 * 1080]
}
