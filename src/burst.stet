// A moment's fuss on the screen where something has just happened. It has no effect on the chase.
import ./arithmetic { Sum }
import ./kitchen { Tile }

const lifetime = 30  // ticks

pub type Cause = merger(Sum) | bite

pub data Burst { cause: Cause, tile: Tile, age: Size = 0 }

pub fn fade(edit bursts: List<Burst>) {
  bursts.retain(burst => burst.age < lifetime)
  for edit burst in bursts { burst.age += 1 }
}
