import big { Integer }
import random
import ./arithmetic { Sign }
import ./chase { crowded_kitchen }
import ./kitchen { Direction }
import ./pursuer { Token }

// The rows of a kitchen that has only this number, on the tile (5, 4).
fn picture(number: Integer, sign: Sign? = none) -> List<Text> {
  tile = Tile { x: 5, y: 4 }
  var pursuer = Pursuer.of(number, tile, :usual) else panic("it isn't zero")
  if sign is some(carried) {
    var floor: List<Token> = [Token { sign: carried, home: tile }]
    pursuer.pick_up(edit floor)
  }

  var frame = Frame.new((columns, rows))
  draw_trail(edit frame, pursuer, Tile { x: 8, y: 6 })
  draw_pursuer(edit frame, pursuer)
  frame.text().lines().map(line => "{line.trim()}")
}

test "a number is shown with its sign and its trail" {
  expect picture(Integer.from_int(7), :times)[4..7] == ["7×", "↓", "·  ·  ·  ·"]
  expect picture(Integer.from_int(-7), :minus)[4].starts_with("-7−")
  expect picture(Integer.from_int(-42), :plus)[4].starts_with("-42+")
}

test "a huge number has huge digits" {
  lines = picture(Integer.from_int(-108), :minus)
  expect lines[3].starts_with("╺┓  ┏━┓ ┏━┓")
  expect lines[4].starts_with("━  ┃  ┃ ┃ ┣━┫ −")
}

test "a number with too many digits for that is still shown in full" {
  number = Integer.from_int(7).pow(each(9, 30, 60))
  expect picture(number).join("").replace(" ", "").contains("{number}")
}

test "a merger's sum is written beside it in full, even in a corner" {
  sum = arithmetic.Sum.new(Integer.from_int(each(0, 12)), :times, Integer.from_int(12))
  var frame = Frame.new((columns, rows)), taken = List<Area>()
  draw_caption(
    edit frame,
    Burst { cause: :merger(sum), tile: Tile { x: each(0, 18), y: each(0, 18) } },
    edit taken,
  )

  expect frame.text().contains(sum.text())
}

// Part of a sum can read as a wrong one, as 8 = -5 does.
test "whatever is nearby, a caption is shown whole or not at all" (seed: Int) {
  var rng = random.new(seed)
  var crowd = crowded_kitchen(edit rng)
  for _ in 0..30 {
    crowd.steer(Direction.all[rng.below(4)])
    for _ in 0..4 { crowd.tick() }

    captions = crowd.working.map(line => " {line.text()} ") + [" CHOMP! "]
    for row in draw(crowd).runs() {
      for run in row {
        if run.style.background != :numbered(16) or run.style.reverse { continue }
        var leftover = copy run.text
        for caption in captions { leftover = leftover.replace(caption, "") }
        expect leftover == ""
      }
    }
  }
}

test "each huge digit looks like itself" {
  expect number_lines("-1234567890", 50, is_tall: true) == [
    "  ╺┓  ╺━┓ ╺━┓ ╻ ╻ ┏━╸ ┏━╸ ╺━┓ ┏━┓ ┏━┓ ┏━┓ ",
    "━  ┃  ┏━┛  ━┫ ┗━┫ ┗━┓ ┣━┓   ┃ ┣━┫ ┗━┫ ┃ ┃ ",
    "  ╺┻╸ ┗━╸ ╺━┛   ╹ ╺━┛ ┗━┛   ╹ ┗━┛ ╺━┛ ┗━┛ ",
  ]
}

test "a huge number and its sign stay on the tiles that it fills" {
  number = Integer.from_int(each(1, -1)).mul(Integer.from_int(10).pow(each(2..30)))
  var pursuer = Pursuer.of(number, Tile { x: 9, y: 9 }, :usual) else panic("it isn't zero")
  var floor: List<Token> = [Token { sign: :times, home: pursuer.tile }]
  pursuer.pick_up(edit floor)

  var frame = Frame.new((columns, rows))
  draw_pursuer(edit frame, pursuer)
  body = pursuer.body()
  expect frame.text().contains("×")
  for row, line in frame.text().lines() {
    if line.is_blank() { continue }
    expect body.top <= row <= body.bottom
    expect line.starts_with(" ".repeat(3 * body.left)) and line.char_count() <= 3 * (body.right + 1)
  }
}
