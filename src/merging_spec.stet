// When numbers have to merge, and what a merger leaves behind. Only claims use this.
import ./arithmetic { Sum }
import ./chase { Chase }
import ./chasing
import ./kitchen { Tile }
import ./pursuer { Pursuer }
import ./room_spec { is_nearest_with_room }

pub spec fn has_something_to_merge(chase: Chase) -> Bool {
  chase.pursuers.size >= 2
    and (chase.floor.size > 0 or any each in chase.pursuers { each.carried is not none })
}

pub spec fn must_merge(a: Pursuer, b: Pursuer) -> Bool {
  (a.carried is not none or b.carried is not none) and a.touches(b)
}

// Whether no carrier is touching another number.
pub spec fn is_settled(pursuers: [Pursuer]) -> Bool {
  every b in 0..pursuers.size {
    every a in 0..b { not must_merge(pursuers[a], pursuers[b]) }
  }
}

// Whether `first` carried its sign into `second`, and any answer is the last of those `remaining`.
pub spec fn is_merger(sum: Sum, first: Pursuer, second: Pursuer, remaining: [Pursuer]) -> Bool {
  arithmetic.merge(first.operand(), second.operand()) == sum
    and sum.left == first.number
    and first.carried?.sign == sum.sign
    and (sum.answer.value() == 0
      or (remaining.last() is some(answer)
        and answer.number == sum.answer
        and answer.carried is none
        and any place: Tile {
          others = remaining[..remaining.size - 1]
          answer.body() == chasing.body(sum.answer, place)
            and is_nearest_with_room(sum.answer, place, first.middle, others)
        }))
}
