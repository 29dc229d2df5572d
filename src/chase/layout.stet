// Where everything starts.
part of chase

// Scatters a page's numbers and signs around the kitchen.
pub fn Chase.new(page: Page, edit rng: Rng, pace: Pace = :usual) -> Chase {
  claim result.lives == 3 and result.working.is_empty()

  // It has the pace that was asked for, from each number's very first step.
  claim result.pace == pace
  claim every each in result.pursuers { each.rest == chasing.ticks_per_step(each.number, pace) }

  // It has just the page's numbers and signs, and nobody starts with one.
  claim result.pursuers.map(each => each.number.value()) == page.numbers()
  claim result.floor.map(token => token.sign) == page.signs()
  claim every each in result.pursuers { each.carried is none }

  // No number starts on top of another, on a sign or on the dog.
  claim are_apart(result.pursuers)
  claim every each in result.pursuers {
    not each.body().covers(result.dog.tile)
      and every token in result.floor { not each.body().covers(token.home) }
  }

  var entrances = copy kitchen.entrances, spots = copy kitchen.sign_spots
  rng.shuffle(edit entrances)
  rng.shuffle(edit spots)

  var pursuers = List<Pursuer>(), floor = List<Token>()
  for value in page.numbers() {
    invariant are_apart(pursuers)
    invariant every each in pursuers { not each.body().covers(kitchen.mat) }

    number = Integer.from_int(value)
    place = entrances.first_where(entrance => {
      pursuers.all(other => not other.body().touches(chasing.body(number, entrance)))
    }) else panic("there's an entrance with room for each number")

    pursuers.push(Pursuer.of(number, place, pace) else panic("no page has a zero"))
  }

  spots.retain(spot => pursuers.all(each => not each.body().covers(spot)))

  // A sign that's already on a number's route might be picked up before the dog could do anything.
  spots.sort_by(spot => pursuers.any(each => each.is_heading_over(spot, kitchen.mat)))

  for at, sign in page.signs() {
    floor.push(Token { sign, home: spots.get(at) else panic("there's a spot for each sign") })
  }

  Chase { pace, pursuers, floor }
}
