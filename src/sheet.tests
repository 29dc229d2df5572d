import big { Integer }
import ./arithmetic { Sign, Sum }
import ./chase { Line }

fn merger(left: Int, sign: Sign, right: Int) -> Line {
  :merger(Sum.new(Integer.from_int(left), sign, Integer.from_int(right)))
}

test "the working is written in the order that it happened" {
  lines: List<Line> = [
    merger(3, :minus, 8),
    :extra_twin(Integer.from_int(-5)),
    :extra_minus,
    merger(-5, :minus, -5),
  ]
  page = Marked { number: 4, title: "Who goes first?", working: lines, was_bitten: false }
  expect working(page).text() == """
    Page 4: Who goes first?
      3 − 8 = -5
      Correction: another -5
      Correction: another −
      -5 − (-5) = 0
      ★★☆  Neat, but it needed correcting.

    """
}

// The longest working has 14 lines: four sums and three extra signs to get five numbers down to
// one, and then three twins, their three sums and one more sign.
test "a long working fits on the paper" {
  lines = List.filled_by(each(7, 8, 14), n => merger(n, :plus, 100))
  sheet = working(Marked { number: 10, title: "The exam", working: lines, was_bitten: true })
  drawn = sheet.draw().text()
  expect (sheet.lines + sheet.remarks).all(line => drawn.contains(line))
}

test "the remark says what cost a star" {
  (lines, was_bitten, expected) = each(
    (List<Line>(), false, "★★★  Full marks. Good dog!"),
    (List<Line>(), true, "★★☆  Right, but why the tooth marks?"),
    (List.filled(1, Line.extra_minus), false, "★★☆  Neat, but it needed correcting."),
    (List.filled(1, Line.extra_minus), true, "★☆☆  Corrected and chewed. See me."),
  )
  expect working(Marked { number: 1, title: "", working: lines, was_bitten }).remarks == [expected]
}

test "the report gives each page its own stars" {
  var played = Game.new(84, 1)
  played.steer(:up)  // With this seed, that clears the page.
  for _ in 0..600 { played.tick() }
  sheet = report(played)
  expect sheet.lines.size == 10 and sheet.lines[0] == "Page  1  ★★★"
  expect sheet.lines[1..].all(line => line.ends_with("☆☆☆"))
    and sheet.remarks[0] == "3 of 30 stars."

  drawn = sheet.draw().text()
  expect (sheet.lines + sheet.remarks).all(line => drawn.contains(line))
}

test "the report shows every page that was set at home" {
  count = each(1..=30)
  sheet = report(game.set_at_home(List.filled(count, "4 - 4")))
  expect sheet.lines.size == count and sheet.remarks[0] == "0 of {3 * count} stars."

  drawn = sheet.draw().text()
  expect (sheet.lines + sheet.remarks).all(line => drawn.contains(line))
}
