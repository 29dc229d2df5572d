// A player who runs the dog about at random.
import random { Rng }
import ./chase { Chase }
import ./kitchen { Direction }

pub data RandomDog { rng: Rng, held: Direction? = none }

// The key that's held for the next tick, if any. It changes about every ten ticks.
pub fn RandomDog.next_key(edit self) -> Direction? {
  if @rng.chance(0.1) { @held = Direction.all.get(@rng.below(6)) }
  @held
}

pub fn RandomDog.run(edit self, edit chase: Chase, ticks: Int) {
  for _ in 0..ticks {
    if @next_key() is some(direction) { chase.steer(direction) }
    chase.tick()
  }
}
