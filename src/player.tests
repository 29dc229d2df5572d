// A page that works on paper might still be impossible to play. So this searches for key presses,
// at a person's pace, that give each page's own answer with no bite and no correction.
import random
import ./arithmetic { Sum }
import ./chase { Chase }
import ./chasing { Pace, distance }
import ./kitchen { Direction }
import ./pages { Page }

// Five key presses a second.
pub const ticks_per_key = 5
const max_seconds = 120

const choices: List<Direction?> = [none, :up, :down, :left, :right]

fn is_on_track(state: Chase, lives: Int, answer: [Sum]) -> Bool {
  state.lives == lives
    and state.working.all(line => line is :merger(sum) and answer.has(sum))
    and state.pursuers.all(each => {
      token = each.carried else return true
      answer.any(sum => sum.left == each.number and sum.sign == token.sign)
    })
}

// Roughly how far this sum is from happening, or none if its numbers aren't both there.
fn distance_to(state: Chase, sum: Sum) -> Int? {
  first =
    try state.pursuers.find_max_by(each => (each.number == sum.left, each.carried is not none))
  carrier = state.pursuers[first]
  other = try state.pursuers.first_where(each => each.number == sum.right and each != carrier)
  if carrier.number != sum.left { return none }
  if carrier.carried is not none { return distance(carrier.middle, other.middle) }
  40
    + try state.floor
      .filter(token => token.sign == sum.sign)
      .map(token => distance(carrier.middle, token.home))
      .min()
}

fn work_left(state: Chase, answer: [Sum]) -> Int {
  100 * (answer.size - state.working.size)
    + (answer.filter_map(sum => distance_to(state, sum)).min() else 99)
}

data Attempt { state: Chase, keys: List<Direction?>, score: Int }

// A beam search, which keeps the most promising chase for each patch that the dog could be in.
pub fn find_keys(start: Chase, page: Page) -> List<Direction?>? {
  answer = page.answer()
  var rng = random.new(0)
  var beam: List<Attempt> = [Attempt { state: start, keys: [], score: 0 }]
  for _ in 0..max_seconds * 5 {
    var best = Map<(Int, Int), Attempt>()
    for attempt in beam {
      for key in choices {
        if key is none and attempt.keys.is_empty() { continue }  // The first key starts the chase.
        var next = copy attempt.state
        if key is some(direction) { next.steer(direction) }
        for _ in 0..ticks_per_key { next.tick() }
        if not is_on_track(next, start.lives, answer) { continue }
        if next.is_cleared() { return attempt.keys + [key] }

        score = work_left(next, answer) + rng.below(6)
        patch = (next.dog.tile.x / 2, next.dog.tile.y / 2)
        if best.get(patch) is some(known) and known.score <= score { continue }
        best[patch] = Attempt { state: next, keys: attempt.keys + [key], score }
      }
    }

    beam = best.values()
  }

  none
}

test "every page can be played perfectly" {
  var rng = random.new(each(0..3))
  page = pages.write(each(1..=pages.count), edit rng)
  start = Chase.new(page, edit rng, each(Pace.all))
  expect find_keys(start, page) is not none
}
