import random { Rng }

fn answer(line: Str) -> Text { read_page(line).answer().map(sum => sum.text()).join(", ") }

fn mistake(line: Str) -> Text? {
  _ = read_page(line) catch e { return e.message }
  none
}

test "a page has the sum's numbers and signs, and a twin and a minus unless it comes to zero" {
  (line, tip, numbers, signs) = each<(Str, Str, List<Int>, List<Sign>)>(
    ("7 x 8 =", "7 x 8", [7, 8, 56], [:times, :minus]),
    ("\t2 +  3\t* 4 = 14 ", "2 +  3 * 4", [3, 4, 2, 14], [:times, :plus, :minus]),
    ("3+4-7", "3+4-7", [3, 4, 7], [:plus, :minus]),
  )
  page = read_page(line)
  expect page.title == "Set at home" and page.tip == tip
  expect page.numbers() == numbers and page.signs() == signs
}

expect answer("7 x 8 =") == "7 × 8 = 56, 56 − 56 = 0"
expect answer("2 + 3 * 4 = 14") == "3 × 4 = 12, 2 + 12 = 14, 14 − 14 = 0"
expect answer("3+4-7") == "3 + 4 = 7, 7 − 7 = 0"
expect answer("(2 + 3) × 4") == "2 + 3 = 5, 5 × 4 = 20, 20 − 20 = 0"
expect answer("10-4-3") == "10 − 4 = 6, 6 − 3 = 3, 3 − 3 = 0"
expect answer("2 x 3 - 4 x 5") == "2 × 3 = 6, 4 × 5 = 20, 6 − 20 = -14, -14 − (-14) = 0"
expect answer("4 × (-2) − -3 = -5") == "4 × (-2) = -8, -8 − (-3) = -5, -5 − (-5) = 0"
expect answer("2x3+(4+5)") == "2 × 3 = 6, 4 + 5 = 9, 6 + 9 = 15, 15 − 15 = 0"
expect answer("−007 + 7 = 0") == "-7 + 7 = 0"
expect answer("999 x 1001") == "999 × 1001 = 999999, 999999 − 999999 = 0"

test "a bullet or a label is the mistake that's named, whatever else is wrong with the line" {
  start = each("- ", " −\t", "(1)", "( 007\t) ", "(0) ", "(10000) ")
  rest = each("7 x 8", "007 + 7 = 0", "-3 + 5", "x 4", "(2 + 3)", "12 / 4", "1 + ".repeat(20))
  expect mistake(start + rest)
    == "it looks like a bullet or a label: remove that, or write a negative number as -7"
}

test "a line that's only a little like a bullet or a label is still played" {
  (line, total) = each(
    ("-7 x 8", -56),
    ("(-7) x 8", -56),
    ("(− 7) x 8", -56),
    ("5 - - 3", 8),
    ("(1 + 2) x 3", 9),
    ("((1) + 2) x 3", 9),
    ("2 x (3)", 6),
    ("2027-01-09", 2017),
  )
  expect read_page(line).numbers().last() == total
}

test "a mistake is put in plain words" {
  only = "can't be used: only whole numbers, +, −, × and brackets can"
  (line, message) = each<(Str, Text)>(
    ("7 x 8 = 54", "the total is 56, not 54"),
    ("7 x 8 = −56", "the total is 56, not −56"),
    ("1 - 2 = 1", "the total is -1, not 1"),
    ("1 - 1 = 99999999999999999999", "the total is 0, not 99999999999999999999"),
    ("7 x 8 = 56 = 56", "only the total, which is 56, can come after the ="),
    ("7 x 8 = -", "only the total, which is 56, can come after the ="),
    ("5 - 5 + 3", "5 − 5 = 0 vanishes, so only the last step may come to 0"),
    ("1000 x 1000 - 1", "1000 × 1000 = 1000000 is more than 999999 from zero"),
    ("-999 x 1001 - 1", "-999999 − 1 = -1000000 is more than 999999 from zero"),
    ("12 / 4", "\"/\" {only}"),
    ("1.5 + 2", "\".\" {only}"),
    ("12 ÷ 4", "\"÷\" (U+00F7) {only}"),
    ("1 + 1\r- 2", "U+000D {only}"),
    ("6 x 0", "no number can be 0, since a zero vanishes"),
    ("6 + -0", "no number can be 0, since a zero vanishes"),
    ("10000 - 1", "numbers go from -9999 to 9999, so 10000 is too large"),
    (
      "1 + 99999999999999999999",
      "numbers go from -9999 to 9999, so 99999999999999999999 is too large",
    ),
    ("7", "a sum needs 2 to 4 numbers, and this has 1"),
    ("1+2+3+4+5", "a sum needs 2 to 4 numbers, and this has 5"),
    ("9999x9999x9999x9999x9999x9999", "a sum needs 2 to 4 numbers, and this has 6"),
    ("(2 + 3", "a bracket is never closed"),
    ("2 + 3)", "a bracket is closed that was never opened"),
    ("-(2 + 3)", "a minus can make a number negative, but not a bracket"),
    ("4 x - (2 + 3)", "a minus can make a number negative, but not a bracket"),
    ("2(3 + 4)", "a sign is missing before \"(3 + 4)\""),
    ("(1 2) + 3", "a sign is missing before \"2) + 3\""),
    ("--3 + 1", "a number is missing before \"-3 + 1\""),
    ("+3 + 1", "a number is missing before \"+3 + 1\""),
    ("2 + = 2", "a number is missing at the end of the sum"),
    ("=", "a number is missing at the end of the sum"),
  )
  expect mistake(line) == message
}

test "a line may have 60 characters, apart from the spaces at its ends" {
  expect mistake("  1{" ".repeat(56)}×−2  ") is none
  expect mistake("{"(".repeat(28)}1+11{")".repeat(28)}") is none
  expect mistake("1{" ".repeat(57)}×−2") == "the line has more than 60 characters"
  expect mistake("(".repeat(100_000)) == "the line has more than 60 characters"
}

test "no line makes the reader of sums panic" (text: Text, choices: List<u8>) {
  pieces = ["9999", "1", "0", "+", "-", "−", "×", "x", "(", ")", "=", " "]
  _ = mistake(text)
  _ = mistake(choices.first_items(20).map(choice => pieces[choice % 12]).join(""))
}

// The model goes the other way: it makes up a sum with its working, and then writes it down with
// just the brackets that school asks for, and now and then some spare ones.
data MadeUp {
  text: Text,
  total: Int,
  working: List<Text> = [],
  answers: List<Int> = [],
  // 1 for a sum or a difference, 2 for a product, and 3 for a number or a bracket.
  tightness: Int = 3,
}

fn pick(options: [Str], edit rng: Rng) -> Text { options[rng.below(options.size)] }

fn MadeUp.bracketed_below(self, tightness: Int, edit rng: Rng) -> Text {
  if @tightness < tightness or rng.chance(0.1) { "({@text})" } else { @text }
}

fn make_up(count: Int, edit rng: Rng) -> MadeUp {
  if count == 1 {
    size = rng.between(1, [3, 9, 99, 999, 9999][rng.below(5)])
    if rng.chance(0.7) { return MadeUp { text: "{size}", total: size } }
    return MadeUp { text: "{pick(["-", "−"], edit rng)}{size}", total: -size }
  }

  split = rng.between(1, count - 1)
  left = make_up(split, edit rng)
  right = make_up(count - split, edit rng)
  (symbol, spelling, total, tightness) = match rng.below(3) {
    0 => ("+", pick(["+", " + "], edit rng), left.total + right.total, 1)
    1 => ("−", pick(["-", " - ", "− "], edit rng), left.total - right.total, 1)
    else => ("×", pick(["x", " * ", " ×"], edit rng), left.total * right.total, 2)
  }

  before = left.bracketed_below(tightness, edit rng)
  after = right.bracketed_below(tightness + 1, edit rng)
  MadeUp {
    text: before + spelling + after,
    total,
    working: left.working + right.working + [line_of(left.total, symbol, right.total, total)],
    answers: left.answers + right.answers + [total],
    tightness,
  }
}

fn line_of(left: Int, symbol: Str, right: Int, total: Int) -> Text {
  "{left} {symbol} {if right < 0 { "({right})" } else { "{right}" }} = {total}"
}

test "a sum means what it means at school" (seed: Int) {
  var rng = random.new(seed)
  for _ in 0..50 {
    sum = make_up(rng.between(2, 4), edit rng)
    line = sum.text + pick(["", "=", " = {sum.total}"], edit rng)
    has_label =
      line.strip_prefix("(") is some(rest) and rest.cut(')').0.parse_digits(10) is not none
    is_allowed = line.char_count() <= 60
      and not has_label
      and sum.answers.all(each => each.abs() <= 999_999)
      and not sum.answers[..sum.answers.size - 1].has(0)
    expect (mistake(line) is none) == is_allowed
    if not is_allowed { continue }

    var expected = copy sum.working
    if sum.total != 0 { expected.push(line_of(sum.total, "−", sum.total, 0)) }
    expect answer(line) == expected.join(", ") and read_page(line).tip == sum.text
    expect mistake("{sum.text}={sum.total + 1}") is not none
  }
}

test "no list's bullet or label turns a sum into another one" (seed: Int) {
  var rng = random.new(seed)
  sum = any_page(edit rng).tip
  n = rng.between(0, [9, 30, 99_999][rng.below(3)])
  bullets: List<Text> = ["-", "−", "–", "+", "*", "x", "•"]
  labels: List<Text> = [
    "({n})",
    "( {n}\t)",
    "(0{n})",
    "{n})",
    "{n}.",
    "{n}:",
    "[{n}]",
    "(a)",
    "(x)",
  ]
  for mark in bullets + labels {
    for gap in [" ", "\t", "  "] {
      line = "{pick(["", " ", "\t"], edit rng)}{mark}{gap}{sum}"
      expect mistake(line) is not none or answer(line) == answer(sum)
    }
  }
}

// For other modules' tests.
pub fn any_page(edit rng: Rng) -> Page {
  loop {
    return read_page(make_up(rng.between(2, 4), edit rng).text) catch _ { continue }
  }
}
