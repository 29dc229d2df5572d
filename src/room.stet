// Finds room in the kitchen for a number that comes in during a chase: an answer, or a twin.
import big { Integer }
import ./chasing
import ./kitchen { Tile }
import ./pursuer { Pursuer }
import ./room_spec { is_nearest_with_room }

// An answer may grow onto a carrier, since those two then merge, but not onto any other number.
fn has_room(answer: Integer, tile: Tile, others: [Pursuer]) -> Bool {
  body = chasing.body(answer, tile)
  others.all(other => other.carried is not none or not body.overlaps(other.body()))
}

// Chooses the nearest tile to `wanted` that has room, and of those, the farthest from the dog.
// A page leaves at most three other numbers, and they can't block every row.
pub fn tile_for_answer(answer: Integer, wanted: Tile, others: [Pursuer], dog: Tile) -> Tile {
  claim is_nearest_with_room(answer, result, wanted, others)

  if has_room(answer, wanted, others) { return wanted }
  kitchen.tiles()
      .filter(tile => has_room(answer, tile, others))
      .min_by(tile => (chasing.distance(tile, wanted), -chasing.distance(tile, dog)))
    else panic("the kitchen has room for an answer")
}

// Chooses an entrance that has room for the twin, and of those, the farthest from the dog.
pub fn entrance_for_twin(lone: Pursuer, dog: Tile) -> Tile {
  claim chasing.distance(result, dog) >= 12
  claim not chasing.body(lone.number, result).covers(dog)
  claim not chasing.body(lone.number, result).touches(lone.body())

  kitchen.entrances.max_by(tile => {
    body = chasing.body(lone.number, tile)
    (not body.touches(lone.body()) and not body.covers(dog), chasing.distance(tile, dog))
  }) else panic("the kitchen has entrances")
}
