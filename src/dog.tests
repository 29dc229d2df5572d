fn after_holding(direction: Direction, ticks: Int) -> Tile {
  var dog = Dog.new()
  for _ in 0..ticks {
    dog.steer(direction)
    dog.tick()
  }

  dog.tile
}

test "one key press is one step" {
  var dog = Dog.new()
  dog.steer(:left)
  for _ in 0..10 { dog.tick() }
  expect dog.tile == Tile { x: 8, y: 12 }
}

test "a held key runs at the dog's top speed" {
  expect after_holding(:right, 8) == Tile { x: 13, y: 12 }
}

test "a key that comes early isn't lost" {
  var dog = Dog.new()
  dog.steer(:left)
  dog.tick()
  dog.steer(:down)
  dog.tick()
  dog.tick()
  expect dog.tile == Tile { x: 8, y: 13 }
}

test "of two keys before the dog is ready, the later one counts" {
  var dog = Dog.new()
  dog.steer(:left)
  dog.steer(:right)
  dog.tick()
  expect dog.tile == Tile { x: 10, y: 12 }
}

test "walls and furniture stop the dog" {
  expect after_holding(:down, 100) == Tile { x: 9, y: 18 }
  expect after_holding(:up, 100) == Tile { x: 9, y: 10 }
}
