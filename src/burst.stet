// A moment's fuss on the screen where something has just happened. It has no effect on the chase.
import ./arithmetic { Sum }
import ./kitchen { Tile }

const lifetime = 30  // ticks

pub type Cause = merger(Sum) | bite

// `place` is the dog's tile for a bite, and the place that was chosen for the answer of a merger.
pub data Burst { cause: Cause, place: Tile, age: Size = 0 }

pub fn fade(edit bursts: List<Burst>) {
  bursts.retain(burst => burst.age < lifetime)
  for edit burst in bursts { burst.age += 1 }
}
