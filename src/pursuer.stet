// One number that's loose in the kitchen.
import big { Integer }
import ./arithmetic { Operand, Sign }
import ./chasing { Pace, Rule }
import ./kitchen { Area, Tile }
import ./movement_spec

// A sign, and the tile that it lies on whenever nobody is carrying it.
pub data Token { sign: Sign, home: Tile }

// Only this module can move a pursuer, and `step_toward` is the only way that it does.
pub type Pursuer {
  pub readonly number: Integer,
  // The tile that it chases from. Unlike a place, it's never too near a wall for the block.
  pub readonly middle: Tile,
  pub readonly carried: Token? = none,
  // Ticks for which it neither moves nor bites.
  pub readonly daze: Size = 0,
  // Ticks until its next step, once it's awake.
  pub readonly rest: Size,
}
  // A zero vanishes, and never chases.
  claim @number.value() != 0
  // It chases from the middle of the block that's seen, or from the left tile of two.
  claim movement_spec.is_middle_of(@body(), @middle)
  // A pursuer keeps its number, and the first sign that it picks up, until it merges.
  claim every method {
    @number == old @number and (old @carried is none or @carried == old @carried)
  }
  claim every method except [step_toward] { @middle == old @middle }

// Returns none for zero. If a wall is in the way, its middle ends up farther in than `place`.
pub fn Pursuer.of(number: Integer, place: Tile, pace: Pace, daze: Size = 0) -> Pursuer? {
  claim (result is none) == (number.value() == 0)
  claim if result is some(pursuer) { pursuer.number == number }

  if number.is_zero() { return none }
  middle = chasing.nearest_in_reach(number, place)
  Pursuer { number, middle, daze, rest: chasing.ticks_per_step(number, pace) }
}

pub fn Pursuer.rule(self) -> Rule { chasing.rule_for(@number) }

pub fn Pursuer.body(self) -> Area { chasing.body(@number, @middle) }

pub fn Pursuer.operand(self) -> Operand { Operand { number: @number, sign: @carried?.sign } }

pub fn Pursuer.touches(self, other: Pursuer) -> Bool { @body().touches(other.body()) }

pub fn Pursuer.overlaps(self, other: Pursuer) -> Bool { @body().overlaps(other.body()) }

// Where it's heading. That's the dog's tile, unless a wall would stop its block short of that.
pub fn Pursuer.goal(self, dog: Tile) -> Tile { chasing.nearest_in_reach(@number, dog) }

pub fn Pursuer.next_middle(self, dog: Tile) -> Tile { @rule().step(@middle, @goal(dog)) }

// The tiles that its middle will step onto if the dog stays still.
pub fn Pursuer.route(self, dog: Tile) -> List<Tile> { @rule().route(@middle, @goal(dog)) }

pub fn Pursuer.is_heading_over(self, spot: Tile, dog: Tile) -> Bool {
  @route(dog).any(tile => chasing.body(@number, tile).covers(spot))
}

pub fn Pursuer.is_dazed(self) -> Bool { @daze > 0 }

pub fn Pursuer.is_ready_to_step(self) -> Bool { @daze == 0 and @rest == 0 }

pub fn Pursuer.count_down(edit self) {
  if @daze > 0 { @daze -= 1 } else if @rest > 0 { @rest -= 1 }
}

pub fn Pursuer.stun(edit self, ticks: Size) { @daze = max(@daze, ticks) }

pub fn Pursuer.can_bite(self, dog: Tile) -> Bool { @daze == 0 and @body().covers(dog) }

pub fn Pursuer.skip_turn(edit self, pace: Pace) { @rest = chasing.ticks_per_step(@number, pace) }

pub fn Pursuer.step_toward(edit self, dog: Tile, pace: Pace) {
  claim @middle == movement_spec.next_middle(old self, dog)

  // The whole block takes the step, and it only stands still once it has reached the dog.
  claim movement_spec.has_shifted(
    (old self).body(),
    @body(),
    @middle.x - old @middle.x,
    @middle.y - old @middle.y,
  )
  claim @body() != (old self).body() or @body().covers(dog)

  @middle = @next_middle(dog)
  @rest = chasing.ticks_per_step(@number, pace)
}

// Returns which of the signs on the floor it would pick up where it's standing. Of several, that's
// the highest in rank, and then the upper one.
pub fn Pursuer.sign_underfoot(self, floor: [Token]) -> Size? {
  claim if result is some(at) { at < floor.size }

  if @carried is not none { return none }
  body = @body()
  best = try floor.find_max_by(token => (body.covers(token.home), token.sign.rank, -token.home.y))
  if body.covers(floor[best].home) { best } else { none }
}

pub fn Pursuer.pick_up(edit self, edit floor: List<Token>) {
  if @sign_underfoot(floor) is some(at) { @carried = floor.remove(at) }
}
