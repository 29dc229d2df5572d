// What the homework sends in when nothing can merge.
part of chase

// A twin waits at its entrance, so that the player sees it arrive.
const daze_on_arrival = 40

// Once wrong sums have left nothing that can merge, the homework sends in what's missing. Every
// merger uses up a sign, and only minus signs are ever added, so the page does come to an end.
fn Chase.correct(edit self) {
  // A correction costs a star, so it never comes while the player has a merger left to try.
  claim if old @pursuers.is_empty() or has_something_to_merge(old self) { self == old self }

  claim @pursuers.is_empty() or has_something_to_merge(self)
  claim @dog == old @dog
  claim if is_settled(old @pursuers) { is_settled(@pursuers) }
  claim if are_apart(old @pursuers) { are_apart(@pursuers) }
  claim if @working.size == old @working.size { @pursuers == old @pursuers }
  claim every now in @pursuers {
    (old @pursuers).has(now) or movement_spec.has_just_arrived(now, old self, self)
  }

  // A lone number is sent all that it needs to cancel: its equal, and a minus somewhere.
  claim if old @pursuers.size == 1 {
    @pursuers.size == 2
      and @pursuers[0].number == @pursuers[1].number
      and working_spec.in_kitchen(self, :sign(:minus)) > 0
  }

  // A twin is never an ambush. It comes in far away, and waits for 40 ticks, which is 1.6 s.
  claim if old @pursuers.size == 1 {
    @pursuers.size == 2
      and @pursuers[1].daze == 40
      and (any entrance: Tile {
        @pursuers[1].body() == chasing.body(@pursuers[1].number, entrance)
          and chasing.distance(entrance, @dog.tile) >= 12
      })
      and not @pursuers[1].body().covers(@dog.tile)
      and not @pursuers[1].touches(@pursuers[0])
  }

  if @is_cleared() { return }
  if @pursuers.size == 1 {
    lone = @pursuers[0]
    entrance = room.entrance_for_twin(lone, @dog.tile)
    twin =
      Pursuer.of(lone.number, entrance, @pace, daze_on_arrival) else panic("no pursuer is zero")
    @working.push(:extra_twin(twin.number))
    @pursuers.push(twin)
    if not @signs().has(:minus) { @add_minus() }
  } else if @floor.is_empty() and @pursuers.all(each => each.carried is none) {
    @add_minus()
  }
}

// The signs that are still in play, whether on the floor or carried.
fn Chase.signs(self) -> List<Sign> {
  @floor.map(token => token.sign) + @pursuers.filter_map(each => each.carried?.sign)
}

// No other sign lies on the mat, since a minus is only added when there's none.
fn Chase.add_minus(edit self) {
  @floor.push(Token { sign: :minus, home: kitchen.mat })
  @working.push(:extra_minus)
}
