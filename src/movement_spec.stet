// What it means for the numbers to follow their rules through one tick. Only claims use this.
import ./chase { Chase }
import ./chasing { Pace }
import ./kitchen { Area, Tile }
import ./pursuer { Pursuer, Token }
import ./working_spec

// Of two tiles in the middle, the left one counts.
pub spec fn is_middle_of(block: Area, tile: Tile) -> Bool {
  tile.x == (block.left + block.right) / 2 and tile.y == (block.top + block.bottom) / 2
}

pub spec fn has_shifted(was: Area, now: Area, dx: Int, dy: Int) -> Bool {
  now.left == was.left + dx
    and now.right == was.right + dx
    and now.top == was.top + dy
    and now.bottom == was.bottom + dy
}

// Whether its wait runs out in the coming tick.
pub spec fn is_due(was: Pursuer) -> Bool { was.daze + was.rest <= 1 }

// The first tile of its route.
pub spec fn next_middle(was: Pursuer, dog: Tile) -> Tile {
  chasing.rule_for(was.number).step(was.middle, chasing.nearest_in_reach(was.number, dog))
}

// Whether `now` is `was`, one tick later. `stun` is the daze from that tick's bite, or else 0.
pub spec fn kept_its_rule(was: Pursuer, now: Pursuer, dog: Tile, pace: Pace, stun: Int) -> Bool {
  now.number == was.number
    and now.daze == max(was.daze - 1, stun)
    and if is_due(was) {
      // It steps, unless it has no sign and waits. Either way, its next turn is a full pace away.
      now.rest == chasing.ticks_per_step(was.number, pace)
        and (now.middle == next_middle(was, dog)
          or (now.middle == was.middle and now.carried is none))
    } else {
      now.middle == was.middle and now.rest == if was.daze > 0 { was.rest } else { was.rest - 1 }
    }
}

// Whether a step would take `mover` onto `other`, who has no sign and isn't under it already.
pub spec fn is_in_the_way(other: Pursuer, mover: Pursuer, dog: Tile) -> Bool {
  other.carried is none
    and chasing.body(mover.number, next_middle(mover, dog)).overlaps(other.body())
    and not mover.overlaps(other)
}

// A number steps on its turn, unless it would have no sign there and another is in its way.
pub spec fn took_its_turn(was: Pursuer, now: Pursuer, chase: Chase) -> Bool {
  dog = chase.dog.tile
  ahead = chasing.body(was.number, next_middle(was, dog))
  must_wait = was.carried is none
    and (every token in chase.floor { not ahead.covers(token.home) })
    and any other in chase.pursuers { is_in_the_way(other, was, dog) }

  now.number == was.number
    and now.daze == was.daze
    and now.rest == chasing.ticks_per_step(was.number, chase.pace)
    and if must_wait {
      now.middle == was.middle and now.carried is none
    } else {
      now.middle == next_middle(was, dog)
    }
}

// − is taken before ×, and × before +. Of two alike, the upper one is.
spec fn is_taken_before(one: Token, other: Token) -> Bool {
  if one.sign == other.sign { return one.home.y < other.home.y }
  one.sign == :minus or other.sign == :plus
}

// A carrier keeps its sign. Any other number picks one up just if its step takes it onto one, and
// leaves none there that it should have taken first.
pub spec fn carries_what_it_ran_over(was: Pursuer, now: Pursuer, chase: Chase) -> Bool {
  if was.carried is not none { return now.carried == was.carried }
  ahead = chasing.body(was.number, next_middle(was, chase.dog.tile))
  if now.carried is some(token) {
    chase.floor.has(token) and ahead.covers(token.home) and every other in chase.floor {
      not (ahead.covers(other.home) and is_taken_before(other, token))
    }
  } else {
    every token in chase.floor { not ahead.covers(token.home) }
  }
}

// Whether it was due to step, and didn't.
pub spec fn missed_its_step(was: Pursuer, now: Pursuer, dog: Tile) -> Bool {
  is_due(was) and now.middle != next_middle(was, dog)
}

// An answer is dazed for 0.8 s, and a twin for longer. This doesn't use the chase's own constants,
// so that a slip in one of those is caught.
const least_daze_on_arrival = 20  // ticks

// Whether a line that was written since `before` brought it in, and it has yet to wake.
pub spec fn has_just_arrived(now: Pursuer, before: Chase, after: Chase) -> Bool {
  now.daze >= least_daze_on_arrival
    and now.rest == chasing.ticks_per_step(now.number, before.pace)
    and any at in before.working.size..after.working.size {
      working_spec.brought(after.working[at], :number(now.number.value())) > 0
    }
}

// Every number has kept its rule and its pace, or is new.
pub spec fn all_kept_their_rules(before: Chase, after: Chase, stun: Int) -> Bool {
  every now in after.pursuers {
    has_just_arrived(now, before, after)
      or any was in before.pursuers { kept_its_rule(was, now, after.dog.tile, before.pace, stun) }
  }
}

// For a tick that wrote no line, so that the numbers are still in the same order. Each has kept
// its rule, and any that missed its step had another in its way as the tick began or ended.
pub spec fn none_dawdled(before: Chase, after: Chase, stun: Int) -> Bool {
  dog = after.dog.tile
  after.pursuers.size == before.pursuers.size and every at, was in before.pursuers {
    kept_its_rule(was, after.pursuers[at], dog, before.pace, stun)
      and if missed_its_step(was, after.pursuers[at], dog) {
        (any other in before.pursuers { is_in_the_way(other, was, dog) })
          or any other in after.pursuers { is_in_the_way(other, was, dog) }
      }
  }
}

// Whether nothing has moved or been lost. The bursts may have faded.
pub spec fn differs_only_in_bursts(before: Chase, after: Chase) -> Bool {
  after.dog == before.dog
    and after.pursuers == before.pursuers
    and after.floor == before.floor
    and after.working == before.working
    and after.lives == before.lives
}

// How many numbers have yet to take their turn in this tick.
pub spec fn turns_left(pursuers: [Pursuer]) -> Int {
  pursuers.count(each => each.is_ready_to_step())
}

// Part of the way through a tick, a number whose turn hasn't come is as it was, but for its wait.
pub spec fn awaits_its_turn(was: Pursuer, now: Pursuer) -> Bool {
  is_due(was)
    and now.daze == 0
    and now.rest == 0
    and now.number == was.number
    and now.middle == was.middle
    and now.carried == was.carried
}

// The loop invariant behind `all_kept_their_rules`.
pub spec fn all_kept_their_rules_so_far(before: Chase, after: Chase) -> Bool {
  every now in after.pursuers {
    has_just_arrived(now, before, after) or any was in before.pursuers {
      awaits_its_turn(was, now) or kept_its_rule(was, now, after.dog.tile, before.pace, stun: 0)
    }
  }
}

// The loop invariant behind `none_dawdled`.
pub spec fn none_dawdled_so_far(before: Chase, after: Chase) -> Bool {
  dog = after.dog.tile
  after.pursuers.size == before.pursuers.size and every at, was in before.pursuers {
    awaits_its_turn(was, after.pursuers[at])
      or (kept_its_rule(was, after.pursuers[at], dog, before.pace, stun: 0)
        and if missed_its_step(was, after.pursuers[at], dog) {
          (any other in before.pursuers { is_in_the_way(other, was, dog) })
            or any other in after.pursuers {
              not other.is_ready_to_step() and is_in_the_way(other, was, dog)
            }
        })
  }
}

// Dazing every number at the end of a tick changes nothing else about how they moved.
pub proof fn a_bite_only_dazes(before: Chase, unbitten: Chase, after: Chase, stun: Size) {
  require after.dog == unbitten.dog and after.working == unbitten.working
  require after.pursuers.size == unbitten.pursuers.size
  require every at, now in after.pursuers {
    was = unbitten.pursuers[at]
    now.number == was.number
      and now.middle == was.middle
      and now.carried == was.carried
      and now.rest == was.rest
      and now.daze == max(was.daze, stun)
  }

  claim if all_kept_their_rules(before, unbitten, 0) { all_kept_their_rules(before, after, stun) }
  claim if none_dawdled(before, unbitten, 0) { none_dawdled(before, after, stun) }
}
