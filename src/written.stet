// Turns a sum that was written at home, such as "2 + 3 x 4 = 14", into a page.
import scan { Scanner }
import ./arithmetic { Sign }
import ./cancelling_spec
import ./exercise { Exercise }
import ./pages { Page }
import ./term { Term }

pub const max_characters = 60
const max_numbers = 4
const max_number = 9999
const max_step = 999_999

const digits = ascii_set("0123456789")

// What's wrong with a line, in plain words.
pub data Mistake { message: Text }

pub fn read_page(line: Str) -> Page {
  claim terminates

  // The answer that the player is shown uses up just what's put in the kitchen.
  claim if succeeds {
    cancelling_spec.cancels(result.numbers(), result.signs(), result.answer())
  }

  trimmed = line.trim().replace("\t", " ")
  if starts_like_list_item(trimmed) {
    fail Mistake {
      message: "it looks like a bullet or a label: remove that, or write a negative number as -7",
    }
  }

  check_characters(trimmed)
  (written, stated_total) = trimmed.cut('=')
  sum = read_whole_sum(written)
  check_size(sum)
  if stated_total is some(stated) { check_total(stated, sum.total()) }

  exercise = Exercise.of(sum)
    else Exercise.ending_in_zero(sum, :subtract_twin)
    else panic("a sum with an early zero was refused")
  Page { title: "Set at home", tip: written.trim(), exercises: [exercise] }
}

// A bullet such as "- " or a label such as "(1)" could otherwise be read as part of the sum.
fn starts_like_list_item(line: Str) -> Bool {
  if line.starts_with("- ") or line.starts_with("− ") { return true }
  var input = scan.new(line)
  input.eat_token("(") and not input.eat_word(digits).is_empty() and input.eat_token(")")
}

fn check_characters(line: Str) {
  // This also limits how deep the brackets can go.
  if line.char_count() > max_characters {
    fail Mistake { message: "the line has more than {max_characters} characters" }
  }

  for symbol in line.chars {
    if symbol is '0'..='9' | ' ' | '+' | '-' | '−' | 'x' | '*' | '×' | '(' | ')' | '=' { continue }
    fail Mistake {
      message: "{name_of(symbol)} can't be used: only whole numbers, +, −, × and brackets can",
    }
  }
}

// Outside ASCII, a character may be invisible, or look just like one that's allowed.
fn name_of(symbol: Char) -> Text {
  if symbol is '!'..='~' { return "\"{symbol}\"" }
  code = "U+{Int(symbol).hex(4).upper_ascii()}"
  if symbol.is_unsafe_to_print() { code } else { "\"{symbol}\" ({code})" }
}

fn read_whole_sum(written: Str) -> Term {
  var input = scan.new(written)
  sum = read_sum(edit input)
  if input.eat_token(")") {
    fail Mistake { message: "a bracket is closed that was never opened" }
  }

  if input.skip_to_token() is not none { fail missing("a sign", input) }
  sum
}

fn read_sum(edit input: Scanner) -> Term {
  decreases (input.remaining(), 2)
  claim input.remaining() <= (old input).remaining()

  var sum = read_product(edit input)
  while eat_plus_or_minus(edit input) is some(sign) {
    sum = :step(sum, sign, read_product(edit input))
  }

  sum
}

fn read_product(edit input: Scanner) -> Term {
  decreases (input.remaining(), 1)
  claim input.remaining() <= (old input).remaining()

  var product = read_operand(edit input)
  while input.eat_token("x") or input.eat_token("*") or input.eat_token("×") {
    product = :step(product, :times, read_operand(edit input))
  }

  product
}

// Reads a number, or a sum in brackets.
fn read_operand(edit input: Scanner) -> Term {
  decreases (input.remaining(), 0)
  claim input.remaining() <= (old input).remaining()

  if not input.eat_token("(") { return :number(read_number(edit input)) }
  inner = read_sum(edit input)
  if input.skip_to_token() is none { fail Mistake { message: "a bracket is never closed" } }
  if not input.eat_token(")") { fail missing("a sign", input) }
  inner
}

fn read_number(edit input: Scanner) -> Int {
  is_negative = eat_minus(edit input)
  if is_negative and input.eat_token("(") {
    fail Mistake { message: "a minus can make a number negative, but not a bracket" }
  }

  word = input.eat_word(digits)
  if word.is_empty() { fail missing("a number", input) }
  size = word.parse_digits_max(10, max_number) else fail Mistake {
    message: "numbers go from -{max_number} to {max_number}, so {word} is too large",
  }

  if size == 0 {
    fail Mistake { message: "no number can be 0, since a zero vanishes" }
  }

  if is_negative { -size } else { size }
}

fn eat_minus(edit input: Scanner) -> Bool { input.eat_token("-") or input.eat_token("−") }

fn eat_plus_or_minus(edit input: Scanner) -> Sign? {
  if input.eat_token("+") { :plus } else if eat_minus(edit input) { :minus } else { none }
}

fn missing(what: Str, input: Scanner) -> Mistake {
  rest = input.rest.trim()
  place = if rest.is_empty() { "at the end of the sum" } else { "before \"{rest}\"" }
  Mistake { message: "{what} is missing {place}" }
}

fn check_size(sum: Term) {
  // The count comes first, since a product of more numbers might not fit in an Int.
  count = sum.numbers().size
  if not (2 <= count <= max_numbers) {
    fail Mistake { message: "a sum needs 2 to {max_numbers} numbers, and this has {count}" }
  }

  steps = sum.steps()
  for at, step in steps {
    if not (step.answer.to_int() is some(answer) and answer.abs() <= max_step) {
      fail Mistake { message: "{step.text()} is more than {max_step} from zero" }
    }

    if step.answer.is_zero() and at < steps.size - 1 {
      fail Mistake { message: "{step.text()} vanishes, so only the last step may come to 0" }
    }
  }
}

// `stated` is all that follows the equals sign, which may be nothing.
fn check_total(stated: Str, total: Int) {
  if stated.is_blank() { return }
  var input = scan.new(stated)
  sign = if eat_minus(edit input) { -1 } else { 1 }
  word = input.eat_word(digits)
  if word.is_empty() or input.skip_to_token() is not none {
    fail Mistake { message: "only the total, which is {total}, can come after the =" }
  }

  if word.parse_digits(10) != sign * total {
    fail Mistake { message: "the total is {total}, not {stated.trim()}" }
  }
}
