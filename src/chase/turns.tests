// Unless a test steers the dog, it sits on the mat, at (9, 12).
import ../pursuer { number_at, sign_at }

test "small numbers outrun large ones" {
  var chase = Chase { pursuers: [number_at(1, 0, 12), number_at(9, 18, 12)], floor: [] }
  chase.wait(30)
  expect chase.pursuers.map(each => Int(each.middle.x)) == [4, 16]
}

test "a huge number heads for the nearest tile that it can reach to a dog at a wall" {
  var chase = Chase {
    pursuers: [number_at(101, 2, 5), number_at(1000, 15, 1)],
    floor: [sign_at(:plus, 18, 18)],
  }

  way_to_wall = [Direction.up] + List.filled(9, Direction.left)
  for direction in way_to_wall {
    chase.dog.steer(direction)
    for _ in 0..2 { chase.dog.tick() }
  }

  expect chase.dog.tile == Tile { x: 0, y: 11 }
  for turn in 1..=5 {
    expect chase.lives == 3
    chase.wait(23)
    expect chase.pursuers[0].body()
      == kitchen.Area { left: 0, top: 4 + turn, right: 4, bottom: 6 + turn }
  }

  expect chase.lives == 2
}

test "numbers with no sign queue" {
  var chase = Chase {
    pursuers: [number_at(1, 0, 12), number_at(9, 1, 12)],
    floor: [sign_at(:plus, 0, 18)],
  }

  chase.wait(65)
  expect chase.working.is_empty() and chase.pursuers.map(each => Int(each.middle.x)) == [4, 5]
}

test "a number carries the first sign that it runs over into its next collision" {
  var chase = Chase {
    pursuers: [number_at(9, 4, 12), number_at(1, 0, 12), number_at(8, 18, 0)],
    floor: [sign_at(:times, 2, 12), sign_at(:minus, 1, 12)],
  }

  chase.wait(35)
  expect chase.sums() == ["1 − 9 = -8"] and chase.numbers() == ["8", "-8"]
  expect chase.floor == [sign_at(:times, 2, 12)] and chase.pursuers[1].carried is none
}

test "a huge number that steps onto two signs takes − before ×, × before +, and then the upper" {
  (taken, left) = each(
    (sign_at(:minus, 6, 5), sign_at(:times, 3, 7)),
    (sign_at(:minus, 3, 7), sign_at(:times, 6, 5)),
    (sign_at(:times, 3, 7), sign_at(:plus, 6, 5)),
    (sign_at(:minus, 6, 5), sign_at(:minus, 3, 7)),
  )
  var chase = Chase {
    pursuers: [number_at(126, 3, 5), number_at(9, 18, 18)],
    floor: each<List<Token>>([taken, left], [left, taken]),
  }

  chase.wait(23)
  expect chase.pursuers[0].middle == Tile { x: 4, y: 6 }
  expect chase.pursuers[0].carried == taken and chase.floor == [left]
}
