// The chase on one page. Time passes only in `tick`, and nothing in it is random.
part chase/layout, chase/turns, chase/mergers, chase/corrections

import big { Integer }
import random { Rng }
import ./arithmetic { Sign, Sum }
import ./burst { Burst }
import ./chasing { Pace }
import ./dog { Dog }
import ./kitchen { Direction, Tile }
import ./merging_spec { has_something_to_merge, is_merger, is_settled, must_merge }
import ./movement_spec { all_kept_their_rules, differs_only_in_bursts, none_dawdled, turns_left }
import ./pages { Page }
import ./pursuer { Pursuer, Token }
import ./room
import ./room_spec { are_apart, only_carriers_overlap }
import ./working_line { WorkingLine }
import ./working_spec

// After a bite, every number stops for long enough that the dog can get clear of the largest.
const daze_after_bite = 45

pub const max_lives = 3

type Lives = Int where 0 <= it <= max_lives

pub type Chase {
  pub readonly pace: Pace = :usual,
  pub readonly dog: Dog = Dog.new(),
  pub readonly pursuers: List<Pursuer>,
  // The signs that nobody is carrying.
  pub readonly floor: List<Token>,
  pub readonly working: List<WorkingLine> = [],
  pub readonly lives: Lives = max_lives,
  pub readonly bursts: List<Burst> = [],
}
  // The working is what really happened.
  claim every method { working_spec.explains(old self, self) }
  claim every method { @pace == old @pace }
  // Nothing takes a life but a tick, and nothing gives one back.
  claim every method except [tick] { @lives == old @lives }
  // Other modules can only move a number by a tick.
  claim every pub method except [tick] { @pursuers == old @pursuers }

pub fn Chase.is_cleared(self) -> Bool { @pursuers.is_empty() }

pub fn Chase.is_lost(self) -> Bool { @lives == 0 }

pub fn Chase.steer(edit self, direction: Direction) { @dog.steer(direction) }

// The dog takes its step. Then each number whose turn has come takes its own, and merges if it has
// to. Then the homework sends in any correction, and last, a number that's on the dog bites it.
pub fn Chase.tick(edit self) {
  // The game never freezes in a tick.
  claim terminates

  // Play never reaches a dead end.
  claim old @lives == 0 or @pursuers.is_empty() or has_something_to_merge(self)

  // The dog loses one life at a time, and only to a number that's touching it.
  claim @lives == old @lives
    or (@lives == old @lives - 1 and @pursuers.any(each => each.body().covers(@dog.tile)))

  // A number that's still dazed never bites, and one that's awake on top of the dog always does.
  claim if @lives < old @lives {
    any was in old @pursuers {
      was.daze <= 1 and any now in @pursuers {
        movement_spec.kept_its_rule(was, now, @dog.tile, @pace, stun: 45)
          and now.body().covers(@dog.tile)
      }
    }
  } else {
    @lives == 0 or every each in @pursuers { each.daze > 0 or not each.body().covers(@dog.tile) }
  }

  // A carrier that touches a number merges before the tick ends.
  claim if is_settled(old @pursuers) { is_settled(@pursuers) }

  // No number is ever hidden under another, where it could bite unseen.
  claim if is_settled(old @pursuers) and are_apart(old @pursuers) { are_apart(@pursuers) }

  // Every number chases the dog's tile by its own rule, and at its own pace. A bite stops them all
  // for 45 ticks, which is 1.8 s.
  claim if old @lives > 0 {
    all_kept_their_rules(old self, self, stun: if @lives < old @lives { 45 } else { 0 })
  }

  // A number does move when its turn comes, unless another is in its way.
  claim if old @lives > 0 and @working.size == old @working.size {
    none_dawdled(old self, self, stun: if @lives < old @lives { 45 } else { 0 })
  }

  // Once the dog has been eaten or the page is cleared, nothing moves.
  claim if old @lives == 0 or old @pursuers.is_empty() { differs_only_in_bursts(old self, self) }

  burst.fade(edit @bursts)
  if @is_lost() or @is_cleared() { return }
  @dog.tick()
  @move_numbers()
  @correct()
  prove all_kept_their_rules(old self, self, stun: 0)
  prove if @working.size == old @working.size { none_dawdled(old self, self, stun: 0) }
  spec unbitten = self
  if @pursuers.any(each => each.can_bite(@dog.tile)) {
    @lives -= 1
    @bursts.push(Burst { cause: :bite, place: @dog.tile })
    for edit each in @pursuers { each.stun(daze_after_bite) }
    proof movement_spec.a_bite_only_dazes(old self, unbitten, self, daze_after_bite)
  }
}
