// A slow, plain chase, written from README.md and NOTES.md. It shares no rule with the real one:
// its numbers are Ints, its bodies are lists of tiles, and its times are milliseconds on a clock.
import ./arithmetic { Sign }

pub const ms_per_tick = 40

pub data Spot { x: Int, y: Int }

pub data Loose { sign: Sign, home: Spot }

// `spot` is the middle of its block, or the left tile of two.
pub data Number { value: Int, spot: Spot, sign: Loose? = none, wakes_at: Int = 0, steps_at: Int }

pub data Model {
  // In the order that they came into the kitchen.
  numbers: List<Number>,
  floor: List<Loose>,
  working: List<Text> = [],
  lives: Int = 3,
  now: Int = 0,
  is_gentle: Bool,
}

// A wall that's in the way pushes it into the kitchen.
pub fn Number.new(value: Int, place: Spot, is_gentle: Bool, wakes_at: Int = 0) -> Number {
  (left, right, up) = margins(value)
  spot = Spot { x: place.x.clamp(left, 18 - right), y: place.y.clamp(up, 18 - up) }
  Number { value, spot, wakes_at, steps_at: wakes_at + pace(value, is_gentle) }
}

// A gentle one-digit number takes 200 ms longer, and a larger one is still never quicker.
fn pace(value: Int, is_gentle: Bool) -> Int {
  if not is_gentle { return usual_pace(value) }
  if value.abs() <= 9 { return usual_pace(value) + 200 }
  max(usual_pace(value), usual_pace(9) + 200)
}

fn usual_pace(value: Int) -> Int {
  match value.abs() {
    0..=9 => 240 + 40 * value.abs()
    10..=19 => 640
    20..=39 => 680
    40..=59 => 720
    60..=79 => 760
    80..=99 => 800
    100..=999 => 920
    else => 1080
  }
}

// How many tiles its block has to the left of its spot, to the right, and both above and below.
fn margins(value: Int) -> (Int, Int, Int) {
  digits = min("{value.abs()}".size, 5)
  [(0, 0, 0), (0, 1, 0), (2, 2, 1), (3, 3, 1), (4, 4, 1)][digits - 1]
}

const spots: List<Spot> = List.filled_by(19 * 19, at => Spot { x: at % 19, y: at / 19 })

fn Number.tiles(self) -> List<Spot> {
  (left, right, up) = margins(@value)
  var tiles = List<Spot>()
  for dx in -left..=right {
    for dy in -up..=up { tiles.push(Spot { x: @spot.x + dx, y: @spot.y + dy }) }
  }

  tiles
}

// Whether any of its tiles is within `reach` of one of the other's.
fn Number.is_within(self, reach: Int, other: Number) -> Bool {
  theirs = other.tiles()
  @tiles().any(a => theirs.any(b => (a.x - b.x).abs() <= reach and (a.y - b.y).abs() <= reach))
}

// Of the spots where its whole block is in the kitchen, the nearest to the dog.
fn Number.goal(self, dog: Spot) -> Spot {
  (left, right, up) = margins(@value)
  inside = spots.filter(spot => left <= spot.x <= 18 - right and up <= spot.y <= 18 - up)
  inside.min_by(spot => steps_between(spot, dog)) else panic("every number fits in the kitchen")
}

fn Number.stepped(self, dog: Spot) -> Number {
  goal = @goal(dog)
  (across, upright) = ((goal.x - @spot.x).abs(), (goal.y - @spot.y).abs())
  (goes_across, goes_upright) = if across == 0 or upright == 0 or (@value > 0 and @value % 2 == 0) {
    (true, true)
  } else if @value > 0 {
    (across <= upright, across > upright)
  } else {
    (across >= upright, across < upright)
  }

  var moved = copy self
  if goes_across { moved.spot.x += (goal.x - @spot.x).sign() }
  if goes_upright { moved.spot.y += (goal.y - @spot.y).sign() }
  moved
}

// `dog` is where the dog is once it has had its own step.
pub fn Model.tick(edit self, dog: Spot) {
  if @lives == 0 { return }
  @now += ms_per_tick
  while @numbers.find_where(number => number.steps_at == @now) is some(at) {
    @step(at, dog)
    while @touching_pair() is some((older, newer)) { @merge(older, newer, dog) }
  }

  @correct(dog)
  if @numbers.any(number => number.wakes_at <= @now and number.tiles().has(dog)) {
    @lives -= 1
    for edit number in @numbers {
      number.steps_at += @now + 1800 - max(number.wakes_at, @now)
      number.wakes_at = @now + 1800
    }
  }
}

fn Model.step(edit self, at: Int, dog: Spot) {
  @numbers[at].steps_at += pace(@numbers[at].value, @is_gentle)
  was = copy @numbers[at]
  var moved = was.stepped(dog)
  if moved.sign is none and @sign_to_take(moved.tiles()) is some(found) {
    moved.sign = @floor.remove(found)
  }

  must_queue = moved.sign is none
    and @numbers.any(
      other => other.sign is none and moved.is_within(0, other) and not was.is_within(0, other)
    )

  if not must_queue { @numbers[at] = moved }
}

// Looks for each sign in turn, from the top row down.
fn Model.sign_to_take(self, tiles: [Spot]) -> Size? {
  for sign in [Sign.minus, :times, :plus] {
    for y in 0..19 {
      found = @floor.find_where(
        loose => loose.sign == sign and loose.home.y == y and tiles.has(loose.home)
      )
      if found is not none { return found }
    }
  }

  none
}

fn Model.touching_pair(self) -> (Int, Int)? {
  for newer, b in @numbers {
    for older, a in @numbers[..newer] {
      if (a.sign is not none or b.sign is not none) and a.is_within(1, b) { return (older, newer) }
    }
  }

  none
}

// The greatest of these is written first.
fn Number.precedence(self) -> (Bool, Int, Int) {
  strength = [Sign.plus, :times, :minus].find_where(sign => @sign?.sign == sign) else 0
  (@sign is not none, @value, strength)
}

fn Model.merge(edit self, older: Int, newer: Int, dog: Spot) {
  (b, a) = (@numbers.remove(newer), @numbers.remove(older))
  (first, second) = if a.precedence() >= b.precedence() { (a, b) } else { (b, a) }
  (symbol, answer) = match first.sign?.sign else panic("the first is a carrier") {
    :plus => ("+", first.value + second.value)
    :minus => ("−", first.value - second.value)
    :times => ("×", first.value * second.value)
  }

  right = if second.value < 0 { "({second.value})" } else { "{second.value}" }
  @working.push("{first.value} {symbol} {right} = {answer}")
  if second.sign is some(unused) { @floor.push(unused) }
  if answer != 0 {
    spot = @spot_for(answer, first.spot, dog)
    @numbers.push(Number.new(answer, spot, @is_gentle, wakes_at: @now + 800))
  }
}

fn steps_between(a: Spot, b: Spot) -> Int { (a.x - b.x).abs() + (a.y - b.y).abs() }

// Looks one step farther from `wanted` each time, until the answer is on no number without a sign.
fn Model.spot_for(self, answer: Int, wanted: Spot, dog: Spot) -> Spot {
  for reach in 0..=36 {
    clear = spots.filter(spot => {
      steps_between(spot, wanted) == reach
        and not @numbers.any(
          other => other.sign is none and Number.new(answer, spot, @is_gentle).is_within(0, other)
        )
    })

    if clear.max_by(spot => steps_between(spot, dog)) is some(spot) { return spot }
  }

  panic("some spot is always clear")
}

const entrances = [(0, 4), (5, 0), (13, 0), (18, 4), (0, 9), (18, 9), (0, 18), (18, 18)]

fn Model.correct(edit self, dog: Spot) {
  signs = (@floor + @numbers.filter_map(number => number.sign)).map(loose => loose.sign)
  if @numbers.is_empty() or (@numbers.size > 1 and not signs.is_empty()) { return }
  if @numbers.size == 1 {
    lone = copy @numbers[0]
    clear = entrances.map(((x, y)) => Spot { x, y }).filter(entrance => {
      twin = Number.new(lone.value, entrance, @is_gentle)
      not twin.is_within(1, lone) and not twin.tiles().has(dog)
    })

    farthest = clear.max_by(spot => steps_between(spot, dog)) else panic("one is always clear")
    @numbers.push(Number.new(lone.value, farthest, @is_gentle, wakes_at: @now + 1600))
    @working.push("Correction: another {lone.value}")
  }

  if not signs.has(:minus) {
    @floor.push(Loose { sign: :minus, home: Spot { x: 9, y: 12 } })
    @working.push("Correction: another −")
  }
}
