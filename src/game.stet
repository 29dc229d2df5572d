// The whole homework: which page is out, and how the earlier ones went.
import random
import ./chase { Chase }
import ./chasing { Pace }
import ./homework { Homework }
import ./kitchen { Direction }
import ./movement_spec { differs_only_in_bursts }
import ./pages { Page }
import ./working_line { WorkingLine }

pub const stars_per_page = 3

// A page that was cleared.
pub data Marked { number: Int, title: Text, working: List<WorkingLine>, was_bitten: Bool }

pub fn Marked.was_corrected(self) -> Bool { @working.any(line => line is not :merger(_)) }

// One star for clearing the page, one for no corrections, and one for no bites.
pub fn Marked.stars(self) -> Size {
  claim result
    == 1
      + (if every line in @working { line is :merger(_) } { 1 } else { 0 })
      + (if @was_bitten { 0 } else { 1 })

  1 + [@was_corrected(), @was_bitten].count(fault => not fault)
}

pub type Phase =
  | waiting  // for the first move, so that the player can think
  | running
  | paused
  | eaten
  | cleared(Marked)
  | finished

pub type Game {
  pub readonly seed: Int,
  pub readonly homework: Homework,
  pub readonly number: Int,
  pub readonly page: Page,
  pub readonly chase: Chase,
  pub readonly phase: Phase = :waiting,
  pub readonly shows_answer: Bool = false,
  // Whether the player has yet to confirm a `q`. Each of the player's other actions withdraws it.
  pub readonly is_asking_to_quit: Bool = false,
  // Every clearing, in order. A page that's done again is here twice.
  pub readonly marked: List<Marked> = [],
}
  // The chase never runs behind the question.
  claim if @is_asking_to_quit { @phase is not :running }
  // A page only ends when its chase has.
  claim if @phase is :eaten | :cleared(_) | :finished { @chase.is_lost() or @chase.is_cleared() }
  // The pace lasts for the whole game.
  claim every method { @chase.pace == old @chase.pace }
  // Only a tick marks a page, and turning or restarting one never loses an earlier page's working.
  claim every method except [tick] { @marked == old @marked }
  // A page that has ended stays ended, so it can't be marked twice or played on with no lives.
  claim every method except [turn_to, restart_page, go_on] {
    if old @phase is :eaten | :cleared(_) | :finished { @phase == old @phase }
  }
  // Apart from a tick, only a fresh start changes the numbers, the working or the lives.
  claim every method except [tick, turn_to, restart_page, go_on] {
    @chase.pursuers == old @chase.pursuers
      and @chase.working == old @chase.working
      and @chase.lives == old @chase.lives
  }

// The same seed, page and homework always give the same layout, at either pace.
pub fn Game.new(
  seed: Int,
  number: Int,
  take homework: Homework = :ten_pages,
  pace: Pace = :usual,
) -> Game {
  require homework.has_page(number)
  claim result.chase.pace == pace

  var rng = random.stream(seed, number)
  page = homework.page(number, edit rng)
  Game { seed, homework, number, page, chase: Chase.new(page, edit rng, pace) }
}

fn Game.turn_to(edit self, number: Int) {
  self = Game { ..Game.new(@seed, number, @homework, @chase.pace), marked: @marked }
}

pub fn Game.steer(edit self, direction: Direction) {
  @stay()
  if @phase is :waiting | :paused { @phase = :running }
  if @phase is :running { @chase.steer(direction) }
}

pub fn Game.pause(edit self) {
  if @phase is :running { @phase = :paused }
}

pub fn Game.toggle_pause(edit self) {
  @stay()
  if @phase is :paused { @phase = :running } else { @pause() }
}

pub fn Game.ask_to_quit(edit self) {
  // It pauses a running chase, and changes nothing else. So asking again changes nothing at all.
  claim self == Game {
    ..old self,
    is_asking_to_quit: true,
    phase: if old @phase is :running { :paused } else { old @phase },
  }

  @pause()
  @is_asking_to_quit = true
}

pub fn Game.stay(edit self) {
  claim self == Game { ..old self, is_asking_to_quit: false }

  @is_asking_to_quit = false
}

pub fn Game.toggle_answer(edit self) {
  @stay()
  @shows_answer = not @shows_answer
}

pub fn Game.restart_page(edit self) {
  @stay()
  if @phase is not :finished { @turn_to(@number) }
}

// Goes on from a page that has ended.
pub fn Game.go_on(edit self) {
  @stay()
  match @phase {
    :eaten => @turn_to(@number)
    :cleared(_) => if @homework.has_page(@number + 1) {
      @turn_to(@number + 1)
    } else {
      @phase = :finished
    }
    :waiting | :running | :paused | :finished => {}
  }
}

pub fn Game.tick(edit self) {
  // A page is marked on the tick that clears it, with the chase's own working. Any bite counts.
  claim if old @phase is :running and @chase.pursuers.is_empty() and @chase.lives > 0 {
    @phase is :cleared(page)
      and @marked == old @marked + [page]
      and page.number == @number
      and page.working == @chase.working
      and page.was_bitten == (@chase.lives != 3)
  } else {
    @marked == old @marked
  }

  // The question stays, and meanwhile nothing moves and nothing is lost. Only bursts may fade.
  claim if old @is_asking_to_quit {
    self == Game { ..old self, chase: @chase } and differs_only_in_bursts(old @chase, @chase)
  }

  if @phase is :waiting | :paused { return }
  @chase.tick()  // Once the page has ended, this only lets its last bursts fade.
  if @phase is not :running { return }
  if @chase.is_lost() {
    @phase = :eaten
  } else if @chase.is_cleared() {
    was_bitten = @chase.lives < chase.max_lives
    marked = Marked { number: @number, title: @page.title, working: @chase.working, was_bitten }
    @marked.push(marked)
    @phase = :cleared(marked)
  }
}

// A page's best attempt is the one that counts.
pub fn Game.stars_for(self, number: Int) -> Size {
  @marked.filter(page => page.number == number).map(page => page.stars()).max() else 0
}

pub fn Game.stars(self) -> Int {
  var total = 0
  for number in 1..=@homework.page_count() { total += @stars_for(number) }
  total
}
