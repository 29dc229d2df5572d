import big { Integer }
import ./arithmetic { Operand }

// Tries every merger that the game allows, and doesn't look at the page's own answer.
fn can_make_zero(numbers: [Integer], signs: [Sign]) -> Bool {
  if numbers.is_empty() { return true }
  for carrier in 0..numbers.size {
    for other in 0..numbers.size {
      if other == carrier { continue }
      for used, sign in signs {
        sum = arithmetic.merge(
          Operand { number: numbers[carrier], sign },
          Operand { number: numbers[other] },
        ) else panic("one has a sign")

        var rest = copy numbers
        _ = rest.remove(max(carrier, other))
        _ = rest.remove(min(carrier, other))
        if not sum.answer.is_zero() { rest.push(sum.answer) }
        if can_make_zero(rest, signs[..used] + signs[used + 1..]) { return true }
      }
    }
  }

  false
}

test "the search for a zero finds none in 3, 4 and 8" {
  numbers = [3, 4, 8].map(n => Integer.from_int(n))
  expect not can_make_zero(numbers, [:plus, :minus])
}

test "every page can make zero" (number: PageNumber, seed: Int) {
  var rng = random.new(seed)
  page = write(number, edit rng)
  expect page.numbers().size >= 2 and not page.numbers().has(0)
  expect can_make_zero(page.numbers().map(n => Integer.from_int(n)), page.signs())
}
