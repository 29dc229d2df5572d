// Tests of a whole tick, and helpers for the tests of each part in chase/.
import ./model { Loose, Model, Spot }
import ./pages { PageNumber }
import ./pursuer { number_at, sign_at }
import ./random_dog { RandomDog }

fn Chase.wait(edit self, ticks: Int) {
  for _ in 0..ticks { @tick() }
}

// The times, in ms from now, of this number's next three steps.
fn Chase.step_times(edit self, at: Size) -> List<Int> {
  var times = List<Int>()
  for ticks in 1..=200 {
    was = copy @pursuers[at].middle
    @tick()
    if @pursuers[at].middle != was { times.push(40 * ticks) }
    if times.size == 3 { break }
  }

  times
}

fn Chase.lines(self) -> List<Text> { @working.map(line => line.text()) }

fn Chase.sums(self) -> List<Text> {
  @working.filter(line => line is :merger(_)).map(line => line.text())
}

fn Chase.numbers(self) -> List<Text> { @pursuers.map(each => "{each.number}") }

pub fn with_working(start: Chase, working: List<WorkingLine>) -> Chase {
  Chase { ..start, working }
}

fn any_tile(edit rng: Rng) -> Tile { Tile { x: rng.below(19), y: rng.below(19) } }

// Real pages seldom reach a three-way touch, a tie between carriers or a pile of huge numbers.
pub fn crowded_kitchen(edit rng: Rng, pace: Pace = :usual) -> Chase {
  values = [1, 2, 5, 5, 5, -5, -8, 9, 12, -37, 99, 100, -999, 1000, 12_345]
  var pursuers = List<Pursuer>(), floor = List<Token>()
  for _ in 0..8 {
    tile = any_tile(edit rng)
    pursuers.push(number_at(values[rng.below(values.size)], tile.x, tile.y, pace))
  }

  // With only two times signs, every answer fits in the model's Ints.
  for sign in [Sign.plus, :minus, :times, :plus, :minus, :times, :plus, :minus, :minus, :minus] {
    floor.push(Token { sign, home: any_tile(edit rng) })
  }

  Chase { pace, pursuers, floor }
}

// Bites. The dog starts on the mat, at (9, 12).

test "a bite costs one life, and gives the dog time to get away" {
  var chase = Chase {
    pursuers: [number_at(1, 8, 12), number_at(1, 12, 12)],
    floor: [sign_at(:plus, 0, 18)],
  }

  chase.wait(6)
  expect chase.lives == 3
  chase.wait(1)
  expect chase.lives == 2
  chase.wait(daze_after_bite - 1)
  expect chase.lives == 2 and chase.pursuers[1].middle.x == 11
}

test "the dog can't run through a number" {
  var chase = Chase {
    pursuers: [number_at(9, 8, 12), number_at(1, 0, 4)],
    floor: [sign_at(:plus, 0, 18)],
  }

  chase.steer(:left)
  chase.tick()
  expect chase.lives == 2 and chase.bursts == [Burst { cause: :bite, place: Tile { x: 8, y: 12 } }]
}

test "an answer that grows on top of the dog doesn't bite until it wakes" {
  var chase = Chase {
    pursuers: [number_at(21, 7, 11), number_at(21, 9, 10)],
    floor: [sign_at(:times, 9, 11)],
  }

  chase.wait(17)
  expect chase.sums() == ["21 × 21 = 441"] and chase.pursuers[0].body().covers(chase.dog.tile)
  chase.wait(daze_after_merger - 1)
  expect chase.lives == 3
  chase.wait(1)
  expect chase.lives == 2
}

test "the third bite ends the chase" {
  var chase = Chase {
    pursuers: [number_at(1, 8, 12), number_at(9, 0, 4)],
    floor: [sign_at(:plus, 0, 18)],
  }

  chase.wait(100)
  expect chase.is_lost()
  pursuers = copy chase.pursuers
  chase.wait(100)
  expect chase.pursuers == pursuers
}

// Rules that hold throughout random play.

// Runs about at random for a minute, and calls `check` with the chase before and after each tick.
fn watch(number: PageNumber, seed: Int, check: fn(Chase, Chase)) {
  var rng = random.new(seed)
  var chase = Chase.new(pages.write(number, edit rng), edit rng)
  var player = RandomDog { rng }
  for _ in 0..1500 {
    chase.lives = max_lives  // Otherwise most runs would end before their first merger.
    before = copy chase
    player.run(edit chase, ticks: 1)
    check(before, chase)
  }
}

fn cross_out<T: Equal>(edit items: List<T>, item: T) {
  _ = items.remove(items.find(item) else panic("the working uses something that wasn't there"))
}

test "the working accounts for every number and sign" (number: PageNumber, seed: Int) {
  watch(number, seed, (before, after) => {
    var numbers = before.numbers(), signs = before.signs()
    expect after.working[..before.working.size] == before.working
    for line in after.working[before.working.size..] {
      match line {
        :merger(sum) => {
          cross_out(edit numbers, "{sum.left}")
          cross_out(edit numbers, "{sum.right}")
          cross_out(edit signs, sum.sign)
          if "{sum.answer}" != "0" { numbers.push("{sum.answer}") }
        }
        :extra_twin(twin) => {
          expect numbers == ["{twin}"]
          numbers.push("{twin}")
        }
        :extra_minus => signs.push(:minus)
      }
    }

    expect numbers.sorted() == after.numbers().sorted()
    expect signs.sorted_by(sign => sign.rank) == after.signs().sorted_by(sign => sign.rank)
  })
}

test "numbers keep to their routes and their speeds" (number: PageNumber, seed: Int) {
  var still_for = List.filled(kitchen.entrances.size, 0)
  watch(number, seed, (before, after) => {
    if after.working.size > before.working.size {
      still_for = List.filled(kitchen.entrances.size, 99)  // A merger renumbers them.
      return
    }

    for at, now in after.pursuers {
      was = before.pursuers[at]
      still_for[at] += 1
      if now.middle != was.middle {
        expect now.middle == was.route(after.dog.tile)[0]
        expect still_for[at] >= chasing.ticks_per_step(now.number, after.pace)
        still_for[at] = 0
      }
    }
  })
}

test "a carrier never touches a number, nor a sign another" (number: PageNumber, seed: Int) {
  watch(number, seed, (_, after) => {
    for carrier in after.pursuers {
      if carrier.carried is not none {
        expect after.pursuers.count(other => other.touches(carrier)) == 1
      }
    }

    expect Set.of(after.floor.map(token => token.home)).size == after.floor.size
  })
}

// Random play beside the model.

fn spot(tile: Tile) -> Spot { Spot { x: tile.x, y: tile.y } }

fn loose(token: Token) -> Loose { Loose { sign: token.sign, home: spot(token.home) } }

fn value(each: Pursuer) -> Int { each.number.to_int() else panic("it fits in an Int") }

// Runs about at random, with the model alongside, and compares the two after each tick.
fn expect_to_match_model(take start: Chase, ticks: Int, take rng: Rng) {
  var chase = start, player = RandomDog { rng }
  is_gentle = chase.pace is :gentle
  var plain = Model {
    is_gentle,
    numbers: chase.pursuers.map(
      each => model.Number.new(value(each), spot(each.middle), is_gentle)
    ),
    floor: chase.floor.map(token => loose(token)),
  }

  for _ in 0..ticks {
    player.run(edit chase, ticks: 1)
    plain.tick(spot(chase.dog.tile))

    expect chase.lines() == plain.working and chase.lives == plain.lives
    expect chase.floor.map(token => loose(token)) == plain.floor
    expect chase.pursuers.map(
      each => (
        value(each),
        spot(each.middle),
        each.carried.map(token => loose(token)),
        each.is_dazed(),
      )
    ) == plain.numbers.map(each => (each.value, each.spot, each.sign, each.wakes_at > plain.now))

    (chase.lives, plain.lives) = (max_lives, 3)  // Otherwise few runs would get far.
  }
}

test "a page goes just as the model does" (number: PageNumber, seed: Int) {
  var rng = random.new(seed)
  chase = Chase.new(pages.write(number, edit rng), edit rng, each(Pace.all))
  expect_to_match_model(chase, 1000, rng)
}

test "a crowded kitchen goes just as the model does" (seed: Int) {
  var rng = random.new(seed)
  chase = crowded_kitchen(edit rng, each(Pace.all))
  expect_to_match_model(chase, 400, rng)
}
