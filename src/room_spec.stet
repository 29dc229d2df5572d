// What it means for numbers to be clear of one another. Only claims use this.
import big { Integer }
import ./chasing
import ./kitchen { Tile }
import ./pursuer { Pursuer }

// Whether no number is on top of another.
pub spec fn are_apart(pursuers: [Pursuer]) -> Bool {
  every b in 0..pursuers.size {
    every a in 0..b { not pursuers[a].overlaps(pursuers[b]) }
  }
}

// Part of the way through a tick, a carrier may be on top of a number that it's about to merge
// with.
pub spec fn only_carriers_overlap(pursuers: [Pursuer]) -> Bool {
  every b in 0..pursuers.size {
    every a in 0..b {
      if pursuers[a].overlaps(pursuers[b]) {
        pursuers[a].carried is not none or pursuers[b].carried is not none
      }
    }
  }
}

// These two say what `has_room` and `chasing.distance` should, so that a slip in either is caught.
spec fn fits(answer: Integer, place: Tile, others: [Pursuer]) -> Bool {
  every other in others {
    if other.carried is none { not chasing.body(answer, place).overlaps(other.body()) }
  }
}

spec fn steps_between(a: Tile, b: Tile) -> Int {
  max(a.x - b.x, b.x - a.x) + max(a.y - b.y, b.y - a.y)
}

// Whether the answer has room at `place`, and at no place that's nearer to `wanted`.
pub spec fn is_nearest_with_room(
  answer: Integer,
  place: Tile,
  wanted: Tile,
  others: [Pursuer],
) -> Bool {
  fits(answer, place, others) and every rival: Tile {
    if fits(answer, rival, others) { steps_between(place, wanted) <= steps_between(rival, wanted) }
  }
}
