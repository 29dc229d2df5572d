import big { Integer }
import random
import ./arithmetic { Sign }
import ./chase { crowded_kitchen }
import ./pursuer { number_at, pursuer_at, with_sign }
import ./random_dog { RandomDog }

// The rows of a kitchen that has only this number, on the tile (5, 4).
fn picture(number: Integer, sign: Sign? = none) -> List<Text> {
  var pursuer = pursuer_at(number, Tile { x: 5, y: 4 })
  if sign is some(carried) { pursuer = with_sign(pursuer, carried) }

  var frame = Frame.new((columns, rows))
  draw_trail(edit frame, pursuer, Tile { x: 8, y: 6 })
  draw_pursuer(edit frame, pursuer)
  frame.text().lines().map(line => "{line.trim()}")
}

test "a number is shown with its sign and its trail" {
  expect picture(Integer.from_int(7), :times)[4..7] == ["7×", "↓", "·  ·  ·  ·"]
  expect picture(Integer.from_int(-7), :minus)[4].starts_with("-7−")
  expect picture(Integer.from_int(-42), :plus)[4].starts_with("-42+")
}

// The marks of this number's trail that its block doesn't hide, row by row.
fn marks(number: Int, place: Tile, dog: Tile) -> List<Text> {
  pursuer = number_at(number, place.x, place.y)
  var frame = Frame.new((columns, rows)), found = List<Text>()
  draw_trail(edit frame, pursuer, dog)
  for y, line in frame.text().lines() {
    for column, mark in line.char_list() {
      x = column / tile_columns
      if mark != ' ' and not pursuer.body().covers(Tile { x, y }) { found.push("{mark} {x},{y}") }
    }
  }

  found
}

test "a huge number's dots follow its route to a dog at a wall, and go on to the dog" {
  expect marks(101, Tile { x: 2, y: 5 }, dog: Tile { x: 0, y: 11 })
    == ["↓ 2,7", "· 2,8", "· 2,9", "· 2,10", "· 0,11", "· 1,11", "· 2,11"]
}

test "an arrow past the end of a number's route shows its next step, and not the dots' way" {
  expect marks(10_000, Tile { x: 4, y: 16 }, dog: Tile { x: 0, y: 18 })
    == ["· 0,18", "· 1,18", "· 2,18", "↓ 3,18"]
}

test "a huge number has huge digits" {
  lines = picture(Integer.from_int(-108), :minus)
  expect lines[3].starts_with("╺┓  ┏━┓ ┏━┓")
  expect lines[4].starts_with("━  ┃  ┃ ┃ ┣━┫ −")
}

test "a number with too many digits to draw huge is still shown in full" {
  number = Integer.from_int(7).pow(each(9, 30, 60))
  expect picture(number).join("").replace(" ", "").contains("{number}")
}

test "a merger's sum is written beside it in full, even in a corner" {
  sum = arithmetic.Sum.new(Integer.from_int(each(0, 12)), :times, Integer.from_int(12))
  var frame = Frame.new((columns, rows)), taken = List<Area>()
  draw_caption(
    edit frame,
    Burst { cause: :merger(sum), place: Tile { x: each(0, 18), y: each(0, 18) } },
    edit taken,
  )

  expect frame.text().contains(sum.text())
}

// Part of a sum can read as a wrong one, as 8 = -5 does.
test "whatever is nearby, a caption is shown whole or not at all" (seed: Int) {
  var rng = random.new(seed)
  var crowd = crowded_kitchen(edit rng), player = RandomDog { rng }
  for _ in 0..30 {
    player.run(edit crowd, ticks: 4)
    captions = crowd.working.map(line => " {line.text()} ") + [" CHOMP! "]
    for row in draw(crowd).runs() {
      for run in row {
        if run.style.background != :numbered(16) or run.style.reverse { continue }
        var leftover = copy run.text
        for caption in captions { leftover = leftover.replace(caption, "") }
        expect leftover == ""
      }
    }
  }
}

test "each huge digit looks like itself" {
  expect number_lines("-1234567890", 50, is_tall: true) == [
    "  ╺┓  ╺━┓ ╺━┓ ╻ ╻ ┏━╸ ┏━╸ ╺━┓ ┏━┓ ┏━┓ ┏━┓ ",
    "━  ┃  ┏━┛  ━┫ ┗━┫ ┗━┓ ┣━┓   ┃ ┣━┫ ┗━┫ ┃ ┃ ",
    "  ╺┻╸ ┗━╸ ╺━┛   ╹ ╺━┛ ┗━┛   ╹ ┗━┛ ╺━┛ ┗━┛ ",
  ]
}

test "a huge number and its sign stay on the tiles that it fills" {
  number = Integer.from_int(each(1, -1)).mul(Integer.from_int(10).pow(each(2..30)))
  pursuer = with_sign(pursuer_at(number, Tile { x: 9, y: 9 }), :times)

  var frame = Frame.new((columns, rows))
  draw_pursuer(edit frame, pursuer)
  body = pursuer.body()
  expect frame.text().contains("×")
  for row, line in frame.text().lines() {
    if line.is_blank() { continue }
    expect body.top <= row <= body.bottom
    expect line.starts_with(" ".repeat(3 * body.left)) and line.char_count() <= 3 * (body.right + 1)
  }
}
