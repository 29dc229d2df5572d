// Each number's turn: it steps, picks up a sign, or waits for another number.
part of chase

fn Chase.move_numbers(edit self) {
  claim @dog == old @dog
  claim if is_settled(old @pursuers) { is_settled(@pursuers) }
  claim if only_carriers_overlap(old @pursuers) { only_carriers_overlap(@pursuers) }
  claim all_kept_their_rules(old self, self, stun: 0)
  claim if @working.size == old @working.size { none_dawdled(old self, self, stun: 0) }

  for edit each in @pursuers { each.count_down() }
  prove every at, was in old @pursuers {
    if movement_spec.is_due(was) {
      movement_spec.awaits_its_turn(was, @pursuers[at])
    } else {
      movement_spec.kept_its_rule(was, @pursuers[at], @dog.tile, @pace, stun: 0)
    }
  }

  // Mergers reorder the list, so each turn looks afresh for a number that hasn't had its own.
  while @pursuers.find_where(each => each.is_ready_to_step()) is some(mover) {
    decreases turns_left(@pursuers)
    invariant movement_spec.all_kept_their_rules_so_far(old self, self)
    invariant if @working.size == old @working.size {
      movement_spec.none_dawdled_so_far(old self, self)
    }

    @take_turn(mover)
    spec turns = turns_left(@pursuers)
    while find_collision(@pursuers) is some((a, b)) {
      decreases @pursuers.size
      invariant turns_left(@pursuers) <= turns
      invariant @dog == old @dog and working_spec.explains(old self, self)
      invariant movement_spec.all_kept_their_rules_so_far(old self, self)
      invariant if @working.size == old @working.size {
        movement_spec.none_dawdled_so_far(old self, self)
      }

      @collide(a, b)
    }
  }
}

fn Chase.take_turn(edit self, mover: Size) {
  require mover < @pursuers.size
  claim @dog == old @dog and @working == old @working
  claim @pursuers == (old @pursuers).with_item_at(mover, @pursuers[mover])
  claim movement_spec.took_its_turn(old @pursuers[mover], @pursuers[mover], old self)
  claim movement_spec.carries_what_it_ran_over(old @pursuers[mover], @pursuers[mover], old self)
  claim if only_carriers_overlap(old @pursuers) { only_carriers_overlap(@pursuers) }

  var moved = copy @pursuers[mover]  // The step is only kept if nothing is in the way.
  moved.step_toward(@dog.tile, @pace)
  has_sign = moved.carried is not none or moved.sign_underfoot(@floor) is not none
  if not has_sign and is_blocked(@pursuers, mover, moved) {
    return @pursuers[mover].skip_turn(@pace)
  }

  moved.pick_up(edit @floor)
  @pursuers[mover] = moved
}

// Two numbers with no sign have no sum to do, so one waits for the other. The mover is in the
// list too, and is left out by being under itself already.
fn is_blocked(pursuers: [Pursuer], mover: Size, moved: Pursuer) -> Bool {
  require mover < pursuers.size

  before = pursuers[mover]
  pursuers.any(
    other => other.carried is none and moved.overlaps(other) and not before.overlaps(other)
  )
}
