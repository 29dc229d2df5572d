import ./model { Loose, Model, Spot }
import ./pages { PageNumber }
import ./pursuer { number_at, sign_at }
import ./random_dog { RandomDog }

fn Chase.wait(edit self, ticks: Int) {
  for _ in 0..ticks { @tick() }
}

fn Chase.lines(self) -> List<Text> { @working.map(line => line.text()) }

fn Chase.sums(self) -> List<Text> {
  @working.filter(line => line is :merger(_)).map(line => line.text())
}

fn Chase.numbers(self) -> List<Text> { @pursuers.map(each => "{each.number}") }

pub fn with_working(start: Chase, working: List<WorkingLine>) -> Chase {
  Chase { ..start, working }
}

test "small numbers outrun large ones" {
  var chase = Chase { pursuers: [number_at(1, 0, 12), number_at(9, 18, 12)], floor: [] }
  chase.wait(30)
  expect chase.pursuers.map(each => Int(each.middle.x)) == [4, 16]
}

test "a number carries the first sign that it runs over into its next collision" {
  var chase = Chase {
    pursuers: [number_at(9, 4, 12), number_at(1, 0, 12), number_at(8, 18, 0)],
    floor: [sign_at(:times, 2, 12), sign_at(:minus, 1, 12)],
  }

  chase.wait(35)
  expect chase.sums() == ["1 − 9 = -8"] and chase.numbers() == ["8", "-8"]
  expect chase.floor == [sign_at(:times, 2, 12)] and chase.pursuers[1].carried is none
}

test "a huge number that steps onto two signs takes − before ×, × before +, and then the upper" {
  (taken, left) = each(
    (sign_at(:minus, 6, 5), sign_at(:times, 3, 7)),
    (sign_at(:minus, 3, 7), sign_at(:times, 6, 5)),
    (sign_at(:times, 3, 7), sign_at(:plus, 6, 5)),
    (sign_at(:minus, 6, 5), sign_at(:minus, 3, 7)),
  )
  var chase = Chase {
    pursuers: [number_at(126, 3, 5), number_at(9, 18, 18)],
    floor: each<List<Token>>([taken, left], [left, taken]),
  }

  chase.wait(23)
  expect chase.pursuers[0].middle == Tile { x: 4, y: 6 }
  expect chase.pursuers[0].carried == taken and chase.floor == [left]
}

test "a carrier that's run into from behind is still written first" {
  var chase = Chase {
    pursuers: [number_at(1, 0, 12), number_at(9, 4, 12)],
    floor: [sign_at(:minus, 5, 12)],
  }

  chase.wait(27)
  expect chase.sums().is_empty()
  chase.wait(1)
  expect chase.sums() == ["9 − 1 = 8"]
}

test "when both carry a sign, the unused one goes back" {
  var chase = Chase {
    pursuers: [number_at(1, 0, 12), number_at(9, 4, 12)],
    floor: [sign_at(:minus, 1, 12), sign_at(:plus, 5, 12)],
  }

  chase.wait(28)
  expect chase.sums() == ["9 + 1 = 10"] and chase.floor == [sign_at(:minus, 1, 12)]
}

test "zero vanishes, and clears the page" {
  var chase = Chase {
    pursuers: [number_at(5, 7, 4), number_at(5, 11, 4)],
    floor: [sign_at(:minus, 8, 4)],
  }

  chase.wait(22)
  expect chase.sums() == ["5 − 5 = 0"] and chase.is_cleared()
  expect chase.bursts.map(each => each.place) == [Tile { x: 9, y: 4 }]
}

test "numbers with no sign queue" {
  var chase = Chase {
    pursuers: [number_at(1, 0, 12), number_at(9, 1, 12)],
    floor: [sign_at(:plus, 0, 18)],
  }

  chase.wait(65)
  expect chase.working.is_empty() and chase.pursuers.map(each => Int(each.middle.x)) == [4, 5]
}

test "an answer that grows onto a carrier merges with it at once" {
  var chase = Chase {
    pursuers: [number_at(1, 0, 12), number_at(3, 3, 12), number_at(99, 6, 12)],
    floor: [sign_at(:plus, 1, 12), sign_at(:times, 4, 12)],
  }

  chase.wait(17)
  expect chase.sums().is_empty()
  chase.wait(1)
  expect chase.sums() == ["3 × 99 = 297", "1 + 297 = 298"]
}

test "an answer that would grow onto a number with no sign appears beside it" {
  var chase = Chase {
    pursuers: [number_at(21, 6, 3), number_at(21, 9, 2), number_at(50, 11, 3)],
    floor: [sign_at(:times, 9, 3)],
  }

  chase.wait(17)
  expect chase.sums() == ["21 × 21 = 441"] and chase.numbers() == ["50", "441"]
  expect chase.pursuers.map(each => each.middle) == [Tile { x: 11, y: 3 }, Tile { x: 8, y: 3 }]
}

test "a bite costs one life, and gives the dog time to get away" {
  var chase = Chase {
    pursuers: [number_at(1, 8, 12), number_at(1, 12, 12)],
    floor: [sign_at(:plus, 0, 18)],
  }

  chase.wait(6)
  expect chase.lives == 3
  chase.wait(1)
  expect chase.lives == 2
  chase.wait(daze_after_bite - 1)
  expect chase.lives == 2 and chase.pursuers[1].middle.x == 11
}

test "the dog can't run through a number" {
  var chase = Chase {
    pursuers: [number_at(9, 8, 12), number_at(1, 0, 4)],
    floor: [sign_at(:plus, 0, 18)],
  }

  chase.steer(:left)
  chase.tick()
  expect chase.lives == 2 and chase.bursts == [Burst { cause: :bite, place: Tile { x: 8, y: 12 } }]
}

test "an answer that grows on top of the dog doesn't bite until it wakes" {
  var chase = Chase {
    pursuers: [number_at(21, 7, 11), number_at(21, 9, 10)],
    floor: [sign_at(:times, 9, 11)],
  }

  chase.wait(17)
  expect chase.sums() == ["21 × 21 = 441"] and chase.pursuers[0].body().covers(chase.dog.tile)
  chase.wait(daze_after_merger - 1)
  expect chase.lives == 3
  chase.wait(1)
  expect chase.lives == 2
}

test "the third bite ends the chase" {
  var chase = Chase {
    pursuers: [number_at(1, 8, 12), number_at(9, 0, 4)],
    floor: [sign_at(:plus, 0, 18)],
  }

  chase.wait(100)
  expect chase.is_lost()
  pursuers = copy chase.pursuers
  chase.wait(100)
  expect chase.pursuers == pursuers
}

test "a lone number gets a twin, and a minus if there's none" {
  var chase = Chase {
    pursuers: [number_at(5, 7, 4), number_at(5, 11, 4)],
    floor: [sign_at(:times, 8, 4)],
  }

  chase.wait(22)
  expect chase.lines() == ["5 × 5 = 25", "Correction: another 25", "Correction: another −"]
  expect chase.numbers() == ["25", "25"] and chase.floor == [sign_at(:minus, 9, 12)]
}

test "a minus that's already there isn't doubled" {
  var chase = Chase {
    pursuers: [number_at(5, 7, 4), number_at(5, 11, 4)],
    floor: [sign_at(:plus, 8, 4), sign_at(:minus, 0, 18)],
  }

  chase.wait(22)
  expect chase.lines() == ["5 + 5 = 10", "Correction: another 10"]
}

test "numbers that have used up their signs get a minus" {
  var chase = Chase {
    pursuers: [number_at(5, 7, 4), number_at(5, 11, 4), number_at(9, 0, 18)],
    floor: [sign_at(:plus, 8, 4)],
  }

  chase.wait(22)
  expect chase.lines() == ["5 + 5 = 10", "Correction: another −"]
}

test "a twin comes in at the far side, and waits for 1.6 s before it sets off" {
  var chase = Chase { pursuers: [number_at(9, 0, 18)], floor: [] }
  chase.steer(:left)
  chase.tick()
  entrance = Tile { x: 18, y: 4 }
  expect chase.pursuers[1].middle == entrance

  chase.wait(39)
  expect chase.pursuers[1].is_dazed()
  chase.wait(1)
  expect not chase.pursuers[1].is_dazed()

  chase.wait(14)  // A 9 takes a step every 15 ticks.
  expect chase.pursuers[1].middle == entrance
  chase.wait(1)
  expect chase.pursuers[1].middle != entrance
}

test "a huge number heads for the nearest tile that it can reach to a dog at a wall" {
  var chase = Chase {
    pursuers: [number_at(101, 2, 5), number_at(1000, 15, 1)],
    floor: [sign_at(:plus, 18, 18)],
  }

  way_to_wall = [Direction.up] + List.filled(9, Direction.left)
  for direction in way_to_wall {
    chase.dog.steer(direction)
    for _ in 0..2 { chase.dog.tick() }
  }

  expect chase.dog.tile == Tile { x: 0, y: 11 }
  for turn in 1..=5 {
    expect chase.lives == 3
    chase.wait(23)
    expect chase.pursuers[0].body()
      == kitchen.Area { left: 0, top: 4 + turn, right: 4, bottom: 6 + turn }
  }

  expect chase.lives == 2
}

// The times, in ms from now, of this number's next three steps.
fn Chase.step_times(edit self, at: Size) -> List<Int> {
  var times = List<Int>()
  for ticks in 1..=200 {
    was = copy @pursuers[at].middle
    @tick()
    if @pursuers[at].middle != was { times.push(40 * ticks) }
    if times.size == 3 { break }
  }

  times
}

test "a gentle twin waits for 1.6 s too, and then steps at the gentle pace" {
  var chase = Chase { pace: :gentle, pursuers: [number_at(2, 0, 18, :gentle)], floor: [] }
  chase.tick()
  expect chase.lines()[0] == "Correction: another 2" and chase.pursuers[1].daze * 40 == 1600
  expect chase.step_times(1) == [1600 + 520, 1600 + 2 * 520, 1600 + 3 * 520]
}

test "a huge answer waits and steps as usual in a gentle chase" {
  pace = each(Pace.all)
  var chase = Chase {
    pace,
    pursuers: [
      number_at(1000, 3, 1, pace),
      number_at(100, 10, 1, pace),
      number_at(999, 18, 18, pace),
    ],
    floor: [sign_at(:plus, 7, 1), sign_at(:minus, 0, 18)],
  }

  while chase.working.is_empty() { chase.tick() }
  expect chase.numbers() == ["999", "1100"]
  expect chase.step_times(1) == [800 + 1080, 800 + 2 * 1080, 800 + 3 * 1080]
}

// Runs about at random for a minute, and calls `check` with the chase before and after each tick.
fn watch(number: PageNumber, seed: Int, check: fn(Chase, Chase)) {
  var rng = random.new(seed)
  var chase = Chase.new(pages.write(number, edit rng), edit rng)
  var player = RandomDog { rng }
  for _ in 0..1500 {
    chase.lives = max_lives  // Otherwise most runs would end before their first merger.
    before = copy chase
    player.run(edit chase, ticks: 1)
    check(before, chase)
  }
}

fn cross_out<T: Equal>(edit items: List<T>, item: T) {
  _ = items.remove(items.find(item) else panic("the working uses something that wasn't there"))
}

test "the working accounts for every number and sign" (number: PageNumber, seed: Int) {
  watch(number, seed, (before, after) => {
    var numbers = before.numbers(), signs = before.signs()
    expect after.working[..before.working.size] == before.working
    for line in after.working[before.working.size..] {
      match line {
        :merger(sum) => {
          cross_out(edit numbers, "{sum.left}")
          cross_out(edit numbers, "{sum.right}")
          cross_out(edit signs, sum.sign)
          if "{sum.answer}" != "0" { numbers.push("{sum.answer}") }
        }
        :extra_twin(twin) => {
          expect numbers == ["{twin}"]
          numbers.push("{twin}")
        }
        :extra_minus => signs.push(:minus)
      }
    }

    expect numbers.sorted() == after.numbers().sorted()
    expect signs.sorted_by(sign => sign.rank) == after.signs().sorted_by(sign => sign.rank)
  })
}

test "numbers keep to their routes and their speeds" (number: PageNumber, seed: Int) {
  var still_for = List.filled(kitchen.entrances.size, 0)
  watch(number, seed, (before, after) => {
    if after.working.size > before.working.size {
      still_for = List.filled(kitchen.entrances.size, 99)  // A merger renumbers them.
      return
    }

    for at, now in after.pursuers {
      was = before.pursuers[at]
      still_for[at] += 1
      if now.middle != was.middle {
        expect now.middle == was.route(after.dog.tile)[0]
        expect still_for[at] >= chasing.ticks_per_step(now.number, after.pace)
        still_for[at] = 0
      }
    }
  })
}

test "a carrier never touches a number, nor a sign another" (number: PageNumber, seed: Int) {
  watch(number, seed, (_, after) => {
    for carrier in after.pursuers {
      if carrier.carried is not none {
        expect after.pursuers.count(other => other.touches(carrier)) == 1
      }
    }

    expect Set.of(after.floor.map(token => token.home)).size == after.floor.size
  })
}

fn spot(tile: Tile) -> Spot { Spot { x: tile.x, y: tile.y } }

fn loose(token: Token) -> Loose { Loose { sign: token.sign, home: spot(token.home) } }

fn value(each: Pursuer) -> Int { each.number.to_int() else panic("it fits in an Int") }

// Runs about at random, with the model alongside, and compares the two after each tick.
fn expect_to_match_model(take start: Chase, ticks: Int, take rng: Rng) {
  var chase = start, player = RandomDog { rng }
  is_gentle = chase.pace is :gentle
  var plain = Model {
    is_gentle,
    numbers: chase.pursuers.map(
      each => model.Number.new(value(each), spot(each.middle), is_gentle)
    ),
    floor: chase.floor.map(token => loose(token)),
  }

  for _ in 0..ticks {
    player.run(edit chase, ticks: 1)
    plain.tick(spot(chase.dog.tile))

    expect chase.lines() == plain.working and chase.lives == plain.lives
    expect chase.floor.map(token => loose(token)) == plain.floor
    expect chase.pursuers.map(
      each => (
        value(each),
        spot(each.middle),
        each.carried.map(token => loose(token)),
        each.is_dazed(),
      )
    ) == plain.numbers.map(each => (each.value, each.spot, each.sign, each.wakes_at > plain.now))

    (chase.lives, plain.lives) = (max_lives, 3)  // Otherwise few runs would get far.
  }
}

test "a page goes just as the model does" (number: PageNumber, seed: Int) {
  var rng = random.new(seed)
  chase = Chase.new(pages.write(number, edit rng), edit rng, each(Pace.all))
  expect_to_match_model(chase, 1000, rng)
}

fn any_tile(edit rng: Rng) -> Tile { Tile { x: rng.below(19), y: rng.below(19) } }

// Real pages seldom reach a three-way touch, a tie between carriers or a pile of huge numbers.
pub fn crowded_kitchen(edit rng: Rng, pace: Pace = :usual) -> Chase {
  values = [1, 2, 5, 5, 5, -5, -8, 9, 12, -37, 99, 100, -999, 1000, 12_345]
  var pursuers = List<Pursuer>(), floor = List<Token>()
  for _ in 0..8 {
    tile = any_tile(edit rng)
    pursuers.push(number_at(values[rng.below(values.size)], tile.x, tile.y, pace))
  }

  // With only two times signs, every answer fits in the model's Ints.
  for sign in [Sign.plus, :minus, :times, :plus, :minus, :times, :plus, :minus, :minus, :minus] {
    floor.push(Token { sign, home: any_tile(edit rng) })
  }

  Chase { pace, pursuers, floor }
}

test "a crowded kitchen goes just as the model does" (seed: Int) {
  var rng = random.new(seed)
  chase = crowded_kitchen(edit rng, each(Pace.all))
  expect_to_match_model(chase, 400, rng)
}
