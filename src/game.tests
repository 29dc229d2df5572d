import ./kitchen { Tile }
import ./pages { PageNumber }
import ./player
import ./written

// With this seed, one step up clears the first page with full marks, so no other key needs timing.
pub const one_step_seed = 84

pub fn one_step_game(pace: Pace = :usual) -> Game { Game.new(one_step_seed, 1, pace: pace) }

pub fn set_at_home(lines: [Str], seed: Int = 5, number: Int = 1, pace: Pace = :usual) -> Game {
  Game.new(seed, number, :set_at_home(lines.map(line => written.read_page(line))), pace)
}

// For tests of the screen, since real play seldom fills the margin.
pub fn with_working(start: Game, working: List<WorkingLine>) -> Game {
  Game { ..start, chase: chase.with_working(start.chase, working) }
}

fn Game.wait(edit self, ticks: Int) {
  for _ in 0..ticks { @tick() }
}

fn Game.clear_page(edit self) {
  for key in player.find_keys(@chase, @page) else panic("the search didn't clear it") {
    if key is some(direction) { @steer(direction) }
    @wait(player.ticks_per_key)
  }
}

// Returns how many ms pass until `is_done`.
fn Game.time_until(edit self, is_done: fn(Game) -> Bool) -> Int {
  for ticks in 1..=1000 {
    @tick()
    if is_done(self) { return 40 * ticks }
  }

  panic("it never happened")
}

// The middle of this number's block, or the left tile of two.
fn Game.middle_of(self, number: Str) -> (Int, Int) {
  found = @chase.pursuers.first_where(each => "{each.number}" == number)
  block = found?.body() else panic("it's in the kitchen")
  ((block.left + block.right) / 2, (block.top + block.bottom) / 2)
}

// Waits for this number's block to move. Returns how many ms that took, and where it then is.
fn Game.next_move(edit self, number: Str) -> (Int, (Int, Int)) {
  was = @middle_of(number)
  ms = @time_until(now => now.middle_of(number) != was)
  (ms, @middle_of(number))
}

// Waiting and pausing.

test "nothing moves before the first key, or in a pause" {
  var game = Game.new(1, 1)
  start = copy game.chase
  game.wait(100)
  expect game.chase == start

  game.steer(:left)
  game.wait(30)
  game.toggle_pause()
  paused = copy game.chase
  game.wait(100)
  expect game.chase == paused and paused != start

  game.toggle_pause()
  game.wait(1)
  expect game.chase != paused
}

test "a move carries on from a pause, and only a chase that's running can be paused" {
  var game = Game.new(1, 1)
  game.toggle_pause()
  expect game.phase is :waiting
  game.steer(:left)
  game.pause()
  game.steer(:right)
  expect game.phase is :running
}

// Turning the pages.

test "a dog that sits still is eaten, and gets the same page again" {
  var game = Game.new(1, 1)
  game.steer(:left)
  game.wait(1000)
  expect game.phase is :eaten and game.marked.is_empty()
  game.go_on()
  expect game == Game.new(1, 1)
}

test "a page can't be skipped" {
  var game = Game.new(1, 1)
  game.go_on()
  game.steer(:left)
  game.go_on()
  expect game.number == 1 and game.phase is :running
}

test "ten perfect pages finish the homework with every star" {
  var game = Game.new(1, 1)
  for number in 1..=pages.count {
    expect game.number == number and game.phase is :waiting
    game.clear_page()
    expect game.phase is :cleared(marked) and marked.working == game.chase.working
    game.go_on()
  }

  expect game.phase is :finished and game.stars() == 30 and game.marked.size == 10
}

test "finished homework stays finished" {
  var game = Game.new(1, 10)
  game.clear_page()
  game.go_on()
  finished = copy game
  game.restart_page()
  game.toggle_pause()
  game.steer(:left)
  game.go_on()
  expect game.phase is :finished and game == finished
}

test "pages that were set at home are played in order, and the last one finishes the homework" {
  lines: List<Str> = ["7 x 8", "2 + 3 * 4", "3+4-7"]
  var game = set_at_home(lines)
  for at, line in lines {
    expect game.page.tip == line and game.chase == set_at_home(lines, number: at + 1).chase
    game.clear_page()
    game.go_on()
  }

  expect game.phase is :finished and game.stars() == 9
}

test "a page that was set at home starts again as it was, and another seed moves it about" {
  start = set_at_home(["7 x 8", "2 + 3 * 4"], number: 2)
  var game = copy start
  game.steer(:left)
  game.wait(50)
  game.restart_page()
  expect game == start
  expect set_at_home(["7 x 8", "2 + 3 * 4"], seed: 6, number: 2).chase != start.chase
}

test "every digit of the seed counts" {
  other = 7 + 10.pow(each(0..=18))
  expect List
    .filled_by(pages.count, at => at + 1)
    .any(number => { Game.new(7, number).chase != Game.new(other, number).chase })
}

// Stars.

test "corrections and bites each cost a star, and a page's best attempt counts" {
  perfect = Marked { number: 1, title: "", working: [], was_bitten: false }
  corrected = Marked { ..perfect, working: [:extra_minus, :extra_minus] }
  both = Marked { ..corrected, was_bitten: true }
  expect [perfect, corrected, both].map(page => page.stars()) == [3, 2, 1]
  expect Game { ..Game.new(1, 1), marked: [both, corrected, both] }.stars() == 2
}

test "even one bite costs a star" {
  (bites, stars) = each((0, 3), (1, 2), (2, 2))
  var game = Game.new(1, 1)
  if bites > 0 { game.steer(:left) }
  while game.chase.lives > 3 - bites { game.tick() }
  game.clear_page()
  expect game.phase is :cleared(_) and game.chase.lives == 3 - bites
  expect game.stars() == stars
}

test "doing a page again keeps both attempts, and the better one's stars" {
  var game = Game.new(1, 1)
  game.clear_page()
  game.restart_page()
  game.steer(:left)
  while game.chase.lives == 3 { game.tick() }
  game.clear_page()
  expect game.marked.map(page => page.stars()) == [3, 2] and game.stars() == 3
}

// The gentle pace.

test "a gentle page takes longer to clear, earns the same stars, and takes as long again" {
  (pace, ms) = each((Pace.gentle, 3600), (Pace.usual, 2400))
  var game = one_step_game(pace)
  for _ in 0..2 {
    game.steer(:up)
    expect game.time_until(now => now.phase is not :running) == ms
    expect game.phase is :cleared(page) and page.stars() == 3
    expect game.chase.working.map(line => line.text()) == ["4 − 4 = 0"]
    game.restart_page()
  }
}

test "a gentle game is still gentle after a lost page" {
  start = Game.new(1, 1, pace: :gentle)
  var game = copy start
  game.steer(:left)
  _ = game.time_until(now => now.phase is :eaten)
  game.go_on()
  expect game == start
}

test "a gentle answer on the dog's tile still bites after 0.8 s" {
  var game = set_at_home(["1-4"], seed: 4, pace: :gentle)
  game.steer(:up)
  expect game.time_until(now => not now.chase.working.is_empty()) == 5280
  expect game.chase.working.map(line => line.text()) == ["1 − 4 = -3"]
  expect game.chase.pursuers.last()?.middle == game.chase.dog.tile and game.chase.lives == 3
  expect game.time_until(now => now.chase.lives < 3) == 800
}

test "the same seed gives the same page and layout at either pace" (number: PageNumber, seed: Int) {
  var rng = random.new(seed)
  homework =
    each(Homework.ten_pages, Homework.set_at_home(List.filled(10, written.any_page(edit rng))))
  (usual, gentle) = (Game.new(seed, number, homework), Game.new(seed, number, homework, :gentle))
  expect gentle.page == usual.page
  expect gentle.chase.dog == usual.chase.dog and gentle.chase.floor == usual.chase.floor
  expect gentle.chase.pursuers.map(each => (each.number, each.middle))
    == usual.chase.pursuers.map(each => (each.number, each.middle))
}

// Mergers and queues in real games.

test "an answer with no room at its first number takes the nearest tile that has it" {
  var game = Game.new(3020, 5)
  game.steer(:up)
  while game.chase.working.is_empty() { game.tick() }
  expect game.chase.working.map(line => line.text()) == ["45 × 5 = 225"]

  // The 45 was in column 10, where 225 would cover the 9.
  expect game.chase.pursuers.first_items(2)
      .map(each => ("{each.number}", Int(each.middle.x), Int(each.middle.y)))
    == [("9", 8, 11), ("225", 11, 11)]
}

test "a carrier that touches two numbers merges with the one that's first in the page's answer" {
  var game = Game.new(227, 9)
  game.steer(:up)
  game.wait(5000 / 40)
  expect game.chase.working.is_empty()
  expect game.chase.pursuers.any(each => "{each.number}" == "8" and each.carried?.sign == :minus)

  game.wait(1)
  expect game.chase.working.map(line => line.text()) == ["8 − 18 = -10"]
  expect game.chase.pursuers.map(each => "{each.number}") == ["144", "-10"]
  expect game.middle_of("-10") == (9, 11) and game.chase.lives == 3
}

test "numbers with no sign may block one another for as long as the dog stays still" {
  var game = Game.new(154, 9)
  game.steer(:down)
  game.wait(1920 / 40)
  for _ in 0..=60_000 / 40 {
    expect ["8", "136", "17"].map(number => game.middle_of(number)) == [(8, 3), (11, 3), (14, 4)]
    game.tick()
  }

  expect game.phase is :running and game.chase.working.is_empty() and game.chase.lives == 3
}

// Wide numbers at the walls.

test "a huge even number leaves the left wall diagonally" {
  var game = Game.new(6, 9)
  game.steer(:down)
  expect game.middle_of("152") == (2, 4)
  expect game.next_move("152") == (920, (3, 5))
  expect game.next_move("152") == (920, (4, 6))
}

test "a two-digit number leaves the right wall on its first turn" {
  (seed, page, number, ms, down) = each((6, 9, "19", 640, 0), (1, 5, "28", 680, 1))
  var game = Game.new(seed, page)
  game.steer(:down)
  (x, y) = game.middle_of(number)
  expect x == 17 and game.next_move(number) == (ms, (16, y + down))
}

test "a huge number at a wall doesn't stand idle beside the dog" {
  var game = set_at_home(["999 x 999"], seed: 5)
  game.steer(:up)
  (x, y) = game.middle_of("998001")
  expect game.next_move("998001") == (1080, (x, y + 1))
  expect game.next_move("998001") == (1080, (x, y + 2)) and game.chase.lives == 3
  expect game.next_move("998001") == (1080, (x + 1, y + 2)) and game.chase.lives == 2
}

test "a huge twin is pushed in by the wall, and chases from there" {
  var game = set_at_home(["50+50"], seed: 28)
  game.steer(:up)
  expect game.time_until(now => not now.chase.working.is_empty()) == 4320
  expect game.chase.working.map(line => line.text())
    == ["50 − 50 = 0", "Correction: another 100", "Correction: another −"]
  expect game.chase.floor.any(token => token.sign == :minus and token.home == Tile { x: 9, y: 12 })

  entrance = Tile { x: 2, y: 4 }
  expect game.chase.pursuers[1].middle == entrance
  expect game.time_until(now => now.chase.pursuers[1].middle != entrance) == 6840 - 4320
  expect game.chase.pursuers[1].middle == Tile { x: 3, y: 5 }
}
