fn route_of(number: Int) -> List<(Int, Int)> {
  rule = rule_for(Integer.from_int(number))
  rule.route(Tile { x: 0, y: 0 }, Tile { x: 4, y: 2 }).map(tile => (Int(tile.x), Int(tile.y)))
}

test "odd numbers go the short way first, even ones diagonally, and negative ones the long way" {
  expect route_of(each(1, 7, 101)) == [(0, 1), (0, 2), (1, 2), (2, 2), (3, 2), (4, 2)]
  expect route_of(each(2, 64)) == [(1, 1), (2, 2), (3, 2), (4, 2)]
  expect route_of(each(-1, -8)) == [(1, 0), (2, 0), (3, 0), (3, 1), (4, 1), (4, 2)]
}

test "a route is a shortest way to its goal" (rule: Rule, from: Tile, goal: Tile) {
  route = rule.route(from, goal)
  (across, upright) = ((from.x - goal.x).abs(), (from.y - goal.y).abs())
  expect route.size == if rule is :diagonal { max(across, upright) } else { across + upright }
  expect (route.last() else from) == goal
}

test "speed depends on size, and not on which side of zero a number is" {
  ticks = [1, -1, 9, 10, 99, -100, 1000].map(n => ticks_per_step(Integer.from_int(n), :usual))
  expect ticks == [7, 7, 15, 16, 20, 23, 27]
  expect ticks_per_step(Integer.from_int(-7).pow(99), each(Pace.all)) == 27
}

fn ms_per_step(numbers: [Int], pace: Pace) -> List<Int> {
  numbers.map(n => 40 * ticks_per_step(Integer.from_int(n), pace))
}

test "a gentle one-digit number takes 200 ms longer, and a huge one no longer" {
  expect ms_per_step([1, -1, 2, -3, 4, 9], :gentle) == [480, 480, 520, 560, 600, 800]
  expect ms_per_step([1, -1, 2, -3, 4, 9], :usual) == [280, 280, 320, 360, 400, 600]
  expect ms_per_step([100, 1000, 1100], each(Pace.all)) == [920, 1080, 1080]
}

test "a gentle two-digit number keeps pace with a 9" {
  expect ms_per_step([10, -10, 56, 79, 80, 99], :gentle) == List.filled(6, 800)
}

test "large numbers are huge, and stay inside the walls" {
  middle = Tile { x: 9, y: 9 }
  expect body(Integer.from_int(-9), middle) == Area { left: 9, top: 9, right: 9, bottom: 9 }
  expect body(Integer.from_int(10), middle) == Area { left: 9, top: 9, right: 10, bottom: 9 }
  expect body(Integer.from_int(100), middle) == Area { left: 7, top: 8, right: 11, bottom: 10 }
  expect body(Integer.from_int(7).pow(99), Tile { x: 18, y: 0 })
    == Area { left: 10, top: 0, right: 18, bottom: 2 }
}

test "a number grows at 10, 100, 1,000 and 10,000, on both sides of zero" {
  side = each(1, -1)
  sizes = [9, 10, 99, 100, 999, 1000, 9999, 10_000].map(n => {
    area = body(Integer.from_int(side * n), Tile { x: 9, y: 9 })
    "{area.right - area.left + 1}×{area.bottom - area.top + 1}"
  })

  expect sizes == ["1×1", "2×1", "2×1", "5×3", "5×3", "7×3", "7×3", "9×3"]
}
