import big { Integer }
import ./arithmetic { Sign, Sum }
import ./working_line { WorkingLine }
import ./written

fn merger(left: Int, sign: Sign, right: Int) -> WorkingLine {
  :merger(Sum.new(Integer.from_int(left), sign, Integer.from_int(right)))
}

test "the working is written in the order that it happened" {
  lines: List<WorkingLine> = [
    merger(3, :minus, 8),
    :extra_twin(Integer.from_int(-5)),
    :extra_minus,
    merger(-5, :minus, -5),
  ]
  page = Marked { number: 4, title: "Who goes first?", working: lines, was_bitten: false }
  expect working(page).text() == """
    Page 4: Who goes first?
      3 − 8 = -5
      Correction: another -5
      Correction: another −
      -5 − (-5) = 0
      ★★☆  Neat, but it needed correcting.

    """
}

// The longest working has 14 lines: four sums and three extra signs to get five numbers down to
// one, and then three twins, their three sums and one more sign.
test "a long working fits on the paper" {
  lines = List.filled_by(each(7, 8, 14), n => merger(n, :plus, 100))
  sheet = working(Marked { number: 10, title: "The exam", working: lines, was_bitten: true })
  drawn = sheet.draw().text()
  expect (sheet.lines + sheet.remarks).all(line => drawn.contains(line))
}

test "the remark says what cost a star" {
  (lines, was_bitten, expected) = each(
    (List<WorkingLine>(), false, "★★★  Full marks. Good dog!"),
    (List<WorkingLine>(), true, "★★☆  Right, but why the tooth marks?"),
    (List.filled(1, WorkingLine.extra_minus), false, "★★☆  Neat, but it needed correcting."),
    (List.filled(1, WorkingLine.extra_minus), true, "★☆☆  Corrected and chewed. See me."),
  )
  expect working(Marked { number: 1, title: "", working: lines, was_bitten }).remarks == [expected]
}

test "the report gives each page its own stars" {
  var played = game.one_step_game()
  played.steer(:up)
  for _ in 0..600 { played.tick() }
  sheet = report(played)
  expect sheet.lines.size == 10 and sheet.lines[0] == "Page  1  ★★★"
  expect sheet.lines[1..].all(line => line.ends_with("☆☆☆"))
    and sheet.remarks[0] == "3 of 30 stars."

  drawn = sheet.draw().text()
  expect (sheet.lines + sheet.remarks).all(line => drawn.contains(line))
}

test "the report shows every page that was set at home" {
  count = each(1..=30)
  sheet = report(game.set_at_home(List.filled(count, "4 - 4")))
  expect sheet.lines.size == count and sheet.remarks[0] == "0 of {3 * count} stars."

  drawn = sheet.draw().text()
  expect (sheet.lines + sheet.remarks).all(line => drawn.contains(line))
}

test "the paper widens for a page that was cleared the long way" {
  (huge, minus) = (Integer.from_int(979_903_989_801), WorkingLine.extra_minus)
  square = Sum.new(huge, :times, huge)
  lines: List<WorkingLine> = [
    merger(1, :minus, 1),
    merger(9999, :times, 99),
    merger(989_901, :times, 989_901),
    :extra_twin(huge),
    minus,
    :merger(square),
    :extra_twin(square.answer),
    :merger(Sum.new(square.answer, :minus, square.answer)),
  ]
  drawn =
    working(Marked { number: 1, title: "Set at home", working: lines, was_bitten: false }).draw()
  expect drawn.columns <= 80
  expect drawn.text().lines()[3..11].map(row => "{row.cut_text("│ ").1?.trim() else ""}") == [
    "1 − 1 = 0",
    "9999 × 99 = 989901",
    "989901 × 989901 = 979903989801",
    "Correction: another 979903989801",
    "Correction: another −",
    "979903989801 × 979903989801 = 960211829227918312019601",
    "Correction: another 960211829227918312019601",
    "960211829227918312019601 − 960211829227918312019601 = 0",
  ]
}

// Calls `check` with the working of every way that these could be cleared, on paper.
fn each_clearing(
  numbers: [Integer],
  signs: [Sign],
  lines: [WorkingLine],
  check: fn([WorkingLine]),
) {
  if numbers.is_empty() { return check(lines) }
  if numbers.size == 1 {
    (twins, noted) = (numbers + numbers, lines + [WorkingLine.extra_twin(numbers[0])])
    if signs.has(:minus) { return each_clearing(twins, signs, noted, check) }
    return each_clearing(twins, signs + [Sign.minus], noted + [WorkingLine.extra_minus], check)
  }

  if signs.is_empty() {
    return each_clearing(numbers, [Sign.minus], lines + [WorkingLine.extra_minus], check)
  }

  for carrier, left in numbers {
    others = numbers[..carrier] + numbers[carrier + 1..]
    for other, right in others {
      for used, sign in signs {
        if signs[..used].has(sign) { continue }
        sum = Sum.new(left, sign, right)
        var rest = others[..other] + others[other + 1..]
        if not sum.answer.is_zero() { rest.push(sum.answer) }
        each_clearing(
          rest,
          signs[..used] + signs[used + 1..],
          lines + [WorkingLine.merger(sum)],
          check,
        )
      }
    }
  }
}

test "the worst workings of the worst pages fit in 80 columns" {
  page = written.read_page(
    each(
      "-999 x 1001 x 1 x 1",
      "999 x -1001 x (2 + -1)",
      "9999 x -99 + 1 x -1",
      "-999 x 1001 + 9999 - 9999",
    )
  )
  var widest = List<WorkingLine>(), longest = List<WorkingLine>(), width = 0
  each_clearing(page.numbers().map(n => Integer.from_int(n)), page.signs(), [], lines => {
    if lines.size > longest.size { longest = copy lines }
    for line in lines {
      if line.text().char_count() > width {
        (widest, width) = (copy lines, line.text().char_count())
      }
    }
  })

  for lines in [widest, longest] {
    sheet = working(Marked { number: 1, title: page.title, working: lines, was_bitten: true })
    drawn = sheet.draw()
    expect drawn.columns <= 80 and lines.size <= lines_per_column
    expect (sheet.lines + sheet.remarks).all(line => drawn.text().contains(line))
  }
}
