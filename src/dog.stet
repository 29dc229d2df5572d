// The dog, who takes one step for each key press.
import ./kitchen { Direction, Tile }

// The dog's top speed, so that a keyboard that repeats quickly gives no advantage.
pub const ticks_per_step = 2

pub type Dog {
  pub readonly tile: Tile = kitchen.mat,
  // A key that comes before the dog is ready is kept, so that a quick turn isn't lost.
  wanted: Direction? = none,
  rest: Size = 0,
}
  // The dog is never inside the furniture.
  claim @tile.is_floor()

pub fn Dog.new() -> Dog { Dog {} }

pub fn Dog.steer(edit self, direction: Direction) { @wanted = direction }

pub fn Dog.tick(edit self) {
  if @rest > 0 { @rest -= 1 }
  if @rest == 0 and @wanted.take() is some(direction) {
    if @tile.neighbor(direction) is some(next) and next.is_floor() {
      @tile = next
      @rest = ticks_per_step
    }
  }
}
