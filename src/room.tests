import ./pursuer { number_at }

test "an answer always finds room among three others, however huge" (
  wanted: Tile,
  taken: [Tile; 3],
) {
  others = taken.map(tile => number_at(1_000_000, tile.x, tile.y))
  answer = Integer.from_int(1_000_000)
  body = chasing.body(answer, place_for_answer(answer, wanted, others, kitchen.mat))
  expect not others.any(other => other.body().overlaps(body))
}

test "a twin arrives clear of the dog and of the other number, wherever they are" {
  for tile in kitchen.tiles() {
    lone = number_at(1_000_000, tile.x, tile.y)
    for dog in kitchen.tiles() {
      arrival = chasing.body(lone.number, entrance_for_twin(lone, dog))
      expect not arrival.covers(dog) and not arrival.touches(lone.body())
    }
  }
}
