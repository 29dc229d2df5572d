import ../pages { PageNumber }
import ../written

// Lays out a page, checks that everything is there and starts in the clear, and returns the chase.
fn checked_layout(page: Page, edit rng: Rng) -> Chase {
  chase = Chase.new(page, edit rng)
  expect chase.numbers() == page.numbers().map(n => "{n}")
  expect chase.floor.map(token => token.sign) == page.signs()
  for each in chase.pursuers {
    body = each.body()
    expect chase.pursuers.count(other => other.touches(each)) == 1
      and not body.covers(chase.dog.tile)
    expect not chase.floor.any(token => body.covers(token.home))
    expect each.sign_underfoot(chase.floor) is none
  }

  for token in chase.floor {
    expect token.home.is_floor()
    expect chase.floor.count(other => other.home.x == token.home.x or other.home.y == token.home.y)
      == 1
  }

  // A sign only starts on a route once the other signs have taken every better spot.
  good_spots = kitchen.sign_spots.filter(spot => {
    chase.pursuers.all(
      each => not (each.body().covers(spot) or each.is_heading_over(spot, chase.dog.tile))
    )
  })

  expect chase.floor.count(token => good_spots.has(token.home))
    == min(good_spots.size, chase.floor.size)
  chase
}

test "each of the ten pages starts in the clear, with no sign on a route" (
  number: PageNumber,
  seed: Int,
) {
  var rng = random.new(seed)
  chase = checked_layout(pages.write(number, edit rng), edit rng)
  for token in chase.floor {
    expect not chase.pursuers.any(each => each.is_heading_over(token.home, chase.dog.tile))
  }
}

test "any page that's set at home starts in the clear" (seed: Int) {
  var rng = random.new(seed)
  _ = checked_layout(written.any_page(edit rng), edit rng)
}

test "a page of the hugest numbers starts in the clear" {
  page = written.read_page(
    each("-9999 x 99 + -9999 - 99", "9999 + 9998 + 9999 + 9998", "9999 - 1000 + 9999 - 100")
  )
  expect page.numbers().size == 5
  var rng = random.new(0)
  for _ in 0..2000 { _ = checked_layout(page, edit rng) }
}
