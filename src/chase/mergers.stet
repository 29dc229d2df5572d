// Two numbers that touch become their sum's answer.
part of chase

// A merger's answer needs a moment to gather itself, and so does the player.
const daze_after_merger = 20

// Finds two numbers that touch, of which at least one carries a sign.
fn find_collision(pursuers: [Pursuer]) -> (Size, Size)? {
  claim if result is some((a, b)) {
    a < b < pursuers.size and must_merge(pursuers[a], pursuers[b])
  } else {
    is_settled(pursuers)
  }

  for b, later in pursuers {
    for a, earlier in pursuers[..b] {
      has_sign = earlier.carried is not none or later.carried is not none
      if has_sign and earlier.touches(later) { return (a, b) }
    }
  }

  none
}

fn Chase.collide(edit self, a: Size, b: Size) {
  require a < b < @pursuers.size
  proved require must_merge(@pursuers[a], @pursuers[b])

  // The line is these two numbers' own sum, and its answer appears at the nearest place to the
  // first of them that has room.
  claim @working.last() is some(:merger(sum))
    and (is_merger(sum, old @pursuers[a], old @pursuers[b], @pursuers)
      or is_merger(sum, old @pursuers[b], old @pursuers[a], @pursuers))

  claim if only_carriers_overlap(old @pursuers) { only_carriers_overlap(@pursuers) }
  claim @dog == old @dog and @working.size == old @working.size + 1
  claim @pursuers.size < old @pursuers.size and turns_left(@pursuers) <= turns_left(old @pursuers)
  claim every now in @pursuers {
    (old @pursuers).has(now) or movement_spec.has_just_arrived(now, old self, self)
  }

  later = @pursuers.remove(b)
  earlier = @pursuers.remove(a)
  (first, second) = if arithmetic.goes_first(earlier.operand(), later.operand()) {
    (earlier, later)
  } else {
    (later, earlier)
  }

  sum = arithmetic.merge(first.operand(), second.operand()) else panic("one of them carries a sign")
  if second.carried is some(unused) { @floor.push(unused) }
  place = room.place_for_answer(sum.answer, first.middle, @pursuers, @dog.tile)
  if Pursuer.of(sum.answer, place, @pace, daze_after_merger) is some(answer) {
    @pursuers.push(answer)
  }

  @bursts.push(Burst { cause: :merger(sum), place })
  @working.push(:merger(sum))
  spec line = @working[@working.size - 1]
  prove every item: working_spec.Item {
    working_spec.in_kitchen(self, item)
      == working_spec.in_kitchen(old self, item)
        + working_spec.brought(line, item)
        - working_spec.used(line, item)
  }
}
