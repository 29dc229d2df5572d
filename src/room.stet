// Finds room in the kitchen for a number that comes in during a chase: an answer, or a twin.
import big { Integer }
import ./chasing
import ./kitchen { Tile }
import ./pursuer { Pursuer }
import ./room_spec { is_nearest_with_room }

// An answer may grow onto a carrier, since those two then merge, but not onto any other number.
fn has_room(answer: Integer, place: Tile, others: [Pursuer]) -> Bool {
  body = chasing.body(answer, place)
  others.all(other => other.carried is not none or not body.overlaps(other.body()))
}

// Chooses the nearest place to `wanted` that has room, and of those, the farthest from the dog.
// A page leaves at most three other numbers, and they can't block every row.
pub fn place_for_answer(answer: Integer, wanted: Tile, others: [Pursuer], dog: Tile) -> Tile {
  claim is_nearest_with_room(answer, result, wanted, others)

  if has_room(answer, wanted, others) { return wanted }
  kitchen.tiles()
      .filter(place => has_room(answer, place, others))
      .min_by(place => (chasing.distance(place, wanted), -chasing.distance(place, dog)))
    else panic("the kitchen has room for an answer")
}

// Chooses an entrance that has room for the twin, and of those, the farthest from the dog.
pub fn entrance_for_twin(lone: Pursuer, dog: Tile) -> Tile {
  claim chasing.distance(result, dog) >= 12
  claim not chasing.body(lone.number, result).covers(dog)
  claim not chasing.body(lone.number, result).touches(lone.body())

  kitchen.entrances.max_by(entrance => {
    body = chasing.body(lone.number, entrance)
    (not body.touches(lone.body()) and not body.covers(dog), chasing.distance(entrance, dog))
  }) else panic("the kitchen has entrances")
}
