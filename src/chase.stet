// The chase on one page. Time passes only in `tick`, and nothing in it is random.
import big { Integer }
import random { Rng }
import ./arithmetic { Sign, Sum }
import ./burst { Burst }
import ./chasing { Pace }
import ./dog { Dog }
import ./kitchen { Direction, Tile }
import ./merging_spec { has_something_to_merge, is_merger, is_settled, must_merge }
import ./movement_spec { all_kept_their_rules, differs_only_in_bursts, none_dawdled, turns_left }
import ./pages { Page }
import ./pursuer { Pursuer, Token }
import ./room
import ./room_spec { are_apart, only_carriers_overlap }
import ./working_line { WorkingLine }
import ./working_spec

// A merger's answer needs a moment to gather itself, and so does the player.
const daze_after_merger = 20

// After a bite, every number stops for long enough that the dog can get clear of the largest.
const daze_after_bite = 45

// A twin waits at its entrance, so that the player sees it arrive.
const daze_on_arrival = 40

pub const max_lives = 3

type Lives = Int where 0 <= it <= max_lives

pub type Chase {
  pub readonly pace: Pace = :usual,
  pub readonly dog: Dog = Dog.new(),
  pub readonly pursuers: List<Pursuer>,
  // The signs that nobody is carrying.
  pub readonly floor: List<Token>,
  pub readonly working: List<WorkingLine> = [],
  pub readonly lives: Lives = max_lives,
  pub readonly bursts: List<Burst> = [],
}
  // The working is what really happened.
  claim every method { working_spec.explains(old self, self) }
  claim every method { @pace == old @pace }
  // Nothing takes a life but a tick, and nothing gives one back.
  claim every method except [tick] { @lives == old @lives }
  // Other modules can only move a number by a tick.
  claim every pub method except [tick] { @pursuers == old @pursuers }

// Scatters a page's numbers and signs around the kitchen.
pub fn Chase.new(page: Page, edit rng: Rng, pace: Pace = :usual) -> Chase {
  claim result.lives == 3 and result.working.is_empty()

  // It has the pace that was asked for, from each number's very first step.
  claim result.pace == pace
  claim every each in result.pursuers { each.rest == chasing.ticks_per_step(each.number, pace) }

  // It has just the page's numbers and signs, and nobody starts with one.
  claim result.pursuers.map(each => each.number.value()) == page.numbers()
  claim result.floor.map(token => token.sign) == page.signs()
  claim every each in result.pursuers { each.carried is none }

  // No number starts on top of another, on a sign or on the dog.
  claim are_apart(result.pursuers)
  claim every each in result.pursuers {
    not each.body().covers(result.dog.tile)
      and every token in result.floor { not each.body().covers(token.home) }
  }

  var entrances = copy kitchen.entrances, spots = copy kitchen.sign_spots
  rng.shuffle(edit entrances)
  rng.shuffle(edit spots)

  var pursuers = List<Pursuer>(), floor = List<Token>()
  for value in page.numbers() {
    invariant are_apart(pursuers)
    invariant every each in pursuers { not each.body().covers(kitchen.mat) }

    number = Integer.from_int(value)
    tile = entrances.first_where(entrance => {
      pursuers.all(other => not other.body().touches(chasing.body(number, entrance)))
    }) else panic("there's an entrance with room for each number")

    pursuers.push(Pursuer.of(number, tile, pace) else panic("no page has a zero"))
  }

  spots.retain(spot => pursuers.all(each => not each.body().covers(spot)))

  // A sign that's already on a number's trail might be picked up before the dog could do anything.
  spots.sort_by(spot => pursuers.any(each => each.is_heading_over(spot, kitchen.mat)))

  for at, sign in page.signs() {
    floor.push(Token { sign, home: spots.get(at) else panic("there's a spot for each sign") })
  }

  Chase { pace, pursuers, floor }
}

pub fn Chase.is_cleared(self) -> Bool { @pursuers.is_empty() }

pub fn Chase.is_lost(self) -> Bool { @lives == 0 }

pub fn Chase.steer(edit self, direction: Direction) { @dog.steer(direction) }

pub fn Chase.tick(edit self) {
  // The game never freezes in a tick.
  claim terminates

  // Play never reaches a dead end.
  claim old @lives == 0 or @pursuers.is_empty() or has_something_to_merge(self)

  // The dog loses one life at a time, and only to a number that's touching it.
  claim @lives == old @lives
    or (@lives == old @lives - 1 and @pursuers.any(each => each.body().covers(@dog.tile)))

  // A number that's still dazed never bites, and one that's awake on top of the dog always does.
  claim if @lives < old @lives {
    any was in old @pursuers {
      was.daze <= 1 and any now in @pursuers {
        movement_spec.kept_its_rule(was, now, @dog.tile, @pace, stun: 45)
          and now.body().covers(@dog.tile)
      }
    }
  } else {
    @lives == 0 or every each in @pursuers { each.daze > 0 or not each.body().covers(@dog.tile) }
  }

  // A carrier that touches a number merges before the tick ends.
  claim if is_settled(old @pursuers) { is_settled(@pursuers) }

  // No number is ever hidden under another, where it could bite unseen.
  claim if is_settled(old @pursuers) and are_apart(old @pursuers) { are_apart(@pursuers) }

  // Every number chases the dog's tile by its own rule, and at its own pace. A bite stops them all
  // for 45 ticks, which is 1.8 s.
  claim if old @lives > 0 {
    all_kept_their_rules(old self, self, stun: if @lives < old @lives { 45 } else { 0 })
  }

  // A number does move when its turn comes, unless another is in its way.
  claim if old @lives > 0 and @working.size == old @working.size {
    none_dawdled(old self, self, stun: if @lives < old @lives { 45 } else { 0 })
  }

  // Once the dog has been eaten or the page is cleared, nothing moves.
  claim if old @lives == 0 or old @pursuers.is_empty() { differs_only_in_bursts(old self, self) }

  burst.fade(edit @bursts)
  if @is_lost() or @is_cleared() { return }
  @dog.tick()
  @move_numbers()
  @correct()
  prove all_kept_their_rules(old self, self, stun: 0)
  prove if @working.size == old @working.size { none_dawdled(old self, self, stun: 0) }
  spec unbitten = self
  if @pursuers.any(each => each.can_bite(@dog.tile)) {
    @lives -= 1
    @bursts.push(Burst { cause: :bite, tile: @dog.tile })
    for edit each in @pursuers { each.stun(daze_after_bite) }
    proof movement_spec.a_bite_only_dazes(old self, unbitten, self, daze_after_bite)
  }
}

fn Chase.move_numbers(edit self) {
  claim @dog == old @dog
  claim if is_settled(old @pursuers) { is_settled(@pursuers) }
  claim if only_carriers_overlap(old @pursuers) { only_carriers_overlap(@pursuers) }
  claim all_kept_their_rules(old self, self, stun: 0)
  claim if @working.size == old @working.size { none_dawdled(old self, self, stun: 0) }

  for edit each in @pursuers { each.count_down() }
  prove every at, was in old @pursuers {
    if movement_spec.is_due(was) {
      movement_spec.awaits_its_turn(was, @pursuers[at])
    } else {
      movement_spec.kept_its_rule(was, @pursuers[at], @dog.tile, @pace, stun: 0)
    }
  }

  // Mergers reorder the list, so each turn looks afresh for a number that hasn't had its own.
  while @pursuers.find_where(each => each.is_ready_to_step()) is some(mover) {
    decreases turns_left(@pursuers)
    invariant movement_spec.all_kept_their_rules_so_far(old self, self)
    invariant if @working.size == old @working.size {
      movement_spec.none_dawdled_so_far(old self, self)
    }

    @take_turn(mover)
    spec turns = turns_left(@pursuers)
    while find_collision(@pursuers) is some((a, b)) {
      decreases @pursuers.size
      invariant turns_left(@pursuers) <= turns
      invariant @dog == old @dog and working_spec.explains(old self, self)
      invariant movement_spec.all_kept_their_rules_so_far(old self, self)
      invariant if @working.size == old @working.size {
        movement_spec.none_dawdled_so_far(old self, self)
      }

      @collide(a, b)
    }
  }
}

fn Chase.take_turn(edit self, mover: Size) {
  require mover < @pursuers.size
  claim @dog == old @dog and @working == old @working
  claim @pursuers == (old @pursuers).with_item_at(mover, @pursuers[mover])
  claim movement_spec.took_its_turn(old @pursuers[mover], @pursuers[mover], old self)
  claim movement_spec.carries_what_it_ran_over(old @pursuers[mover], @pursuers[mover], old self)
  claim if only_carriers_overlap(old @pursuers) { only_carriers_overlap(@pursuers) }

  var moved = copy @pursuers[mover]  // The step is only kept if nothing is in the way.
  moved.step_toward(@dog.tile, @pace)
  has_sign = moved.carried is not none or moved.sign_underfoot(@floor) is not none
  if not has_sign and is_blocked(@pursuers, mover, moved) {
    return @pursuers[mover].skip_turn(@pace)
  }

  moved.pick_up(edit @floor)
  @pursuers[mover] = moved
}

// Two numbers with no sign have no sum to do, so one waits for the other. The mover is in the
// list too, and is left out by being under itself already.
fn is_blocked(pursuers: [Pursuer], mover: Size, moved: Pursuer) -> Bool {
  require mover < pursuers.size

  before = pursuers[mover]
  pursuers.any(
    other => other.carried is none and moved.overlaps(other) and not before.overlaps(other)
  )
}

// Finds two numbers that touch, of which at least one carries a sign.
fn find_collision(pursuers: [Pursuer]) -> (Size, Size)? {
  claim if result is some((a, b)) {
    a < b < pursuers.size and must_merge(pursuers[a], pursuers[b])
  } else {
    is_settled(pursuers)
  }

  for b, later in pursuers {
    for a, earlier in pursuers[..b] {
      has_sign = earlier.carried is not none or later.carried is not none
      if has_sign and earlier.touches(later) { return (a, b) }
    }
  }

  none
}

fn Chase.collide(edit self, a: Size, b: Size) {
  require a < b < @pursuers.size
  proved require must_merge(@pursuers[a], @pursuers[b])

  // The line is these two numbers' own sum, and its answer appears on the nearest tile to the first
  // of them that has room.
  claim @working.last() is some(:merger(sum))
    and (is_merger(sum, old @pursuers[a], old @pursuers[b], @pursuers)
      or is_merger(sum, old @pursuers[b], old @pursuers[a], @pursuers))

  claim if only_carriers_overlap(old @pursuers) { only_carriers_overlap(@pursuers) }
  claim @dog == old @dog and @working.size == old @working.size + 1
  claim @pursuers.size < old @pursuers.size and turns_left(@pursuers) <= turns_left(old @pursuers)
  claim every now in @pursuers {
    (old @pursuers).has(now) or movement_spec.has_just_arrived(now, old self, self)
  }

  later = @pursuers.remove(b)
  earlier = @pursuers.remove(a)
  (first, second) = if arithmetic.goes_first(earlier.operand(), later.operand()) {
    (earlier, later)
  } else {
    (later, earlier)
  }

  sum = arithmetic.merge(first.operand(), second.operand()) else panic("one of them carries a sign")
  if second.carried is some(unused) { @floor.push(unused) }
  tile = room.tile_for_answer(sum.answer, first.tile, @pursuers, @dog.tile)
  if Pursuer.of(sum.answer, tile, @pace, daze_after_merger) is some(answer) {
    @pursuers.push(answer)
  }

  @bursts.push(Burst { cause: :merger(sum), tile })
  @working.push(:merger(sum))
  spec line = @working[@working.size - 1]
  prove every item: working_spec.Item {
    working_spec.in_kitchen(self, item)
      == working_spec.in_kitchen(old self, item)
        + working_spec.brought(line, item)
        - working_spec.used(line, item)
  }
}

// Once wrong sums have left nothing that can merge, the homework sends in what's missing. Every
// merger uses up a sign, and only minus signs are ever added, so the page does come to an end.
fn Chase.correct(edit self) {
  // A correction costs a star, so it never comes while the player has a merger left to try.
  claim if old @pursuers.is_empty() or has_something_to_merge(old self) { self == old self }

  claim @pursuers.is_empty() or has_something_to_merge(self)
  claim @dog == old @dog
  claim if is_settled(old @pursuers) { is_settled(@pursuers) }
  claim if are_apart(old @pursuers) { are_apart(@pursuers) }
  claim if @working.size == old @working.size { @pursuers == old @pursuers }
  claim every now in @pursuers {
    (old @pursuers).has(now) or movement_spec.has_just_arrived(now, old self, self)
  }

  // A lone number is sent all that it needs to cancel: its equal, and a minus somewhere.
  claim if old @pursuers.size == 1 {
    @pursuers.size == 2
      and @pursuers[0].number == @pursuers[1].number
      and working_spec.in_kitchen(self, :sign(:minus)) > 0
  }

  // A twin is never an ambush. It comes in far away, and waits for 40 ticks, which is 1.6 s.
  claim if old @pursuers.size == 1 {
    @pursuers.size == 2
      and @pursuers[1].daze == 40
      and (any entrance: Tile {
        @pursuers[1].body() == chasing.body(@pursuers[1].number, entrance)
          and chasing.distance(entrance, @dog.tile) >= 12
      })
      and not @pursuers[1].body().covers(@dog.tile)
      and not @pursuers[1].touches(@pursuers[0])
  }

  if @is_cleared() { return }
  if @pursuers.size == 1 {
    lone = @pursuers[0]
    entrance = room.entrance_for_twin(lone, @dog.tile)
    twin =
      Pursuer.of(lone.number, entrance, @pace, daze_on_arrival) else panic("no pursuer is zero")
    @working.push(:extra_twin(twin.number))
    @pursuers.push(twin)
    if not @signs().has(:minus) { @add_minus() }
  } else if @floor.is_empty() and @pursuers.all(each => each.carried is none) {
    @add_minus()
  }
}

// The signs that are still in play, whether on the floor or carried.
fn Chase.signs(self) -> List<Sign> {
  @floor.map(token => token.sign) + @pursuers.filter_map(each => each.carried?.sign)
}

// No other sign lies on the mat, since a minus is only added when there's none.
fn Chase.add_minus(edit self) {
  @floor.push(Token { sign: :minus, home: kitchen.mat })
  @working.push(:extra_minus)
}
