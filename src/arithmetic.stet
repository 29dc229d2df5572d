// What happens to two numbers when they collide. Numbers have no limit, so nothing overflows.
import big { Integer }

// `rank` settles whose sign is used when two equal numbers both carry one, and which of two signs a
// number picks up. Minus is highest, so that twins cancel whenever one of them carries it.
pub table Sign | symbol: Str | rank: Int {
  plus         | "+"         | 1
  times        | "×"         | 2
  minus        | "−"         | 3
}

// What the signs mean, in unbounded arithmetic.
pub spec fn exact(left: Int, sign: Sign, right: Int) -> Int {
  match sign {
    :plus => left + right
    :minus => left - right
    :times => left * right
  }
}

// One line of working, such as 3 + 4 = 7.
pub type Sum {
  pub readonly left: Integer,
  pub readonly sign: Sign,
  pub readonly right: Integer,
  pub readonly answer: Integer,
}
  // No sum is ever wrong.
  claim @answer.value() == exact(@left.value(), @sign, @right.value())

pub fn Sum.new(left: Integer, sign: Sign, right: Integer) -> Sum {
  claim result.left == left and result.sign == sign and result.right == right

  answer = match sign {
    :plus => left.add(right)
    :minus => left.sub(right)
    :times => left.mul(right)
  }

  Sum { left, sign, right, answer }
}

pub fn Sum.text(self) -> Text {
  right = if @right.negative { "({@right})" } else { "{@right}" }
  "{@left} {@sign.symbol} {right} = {@answer}"
}

// A number as it goes into a collision, with the sign that it carries.
pub data Operand { number: Integer, sign: Sign? = none }

// Says whether `a` is written before `b`, and so whether its sign is the one that's used.
pub fn goes_first(a: Operand, b: Operand) -> Bool {
  own = a.sign else return false
  other = b.sign else return true
  order = a.number.compare(b.number)
  order > 0 or (order == 0 and own.rank >= other.rank)
}

spec fn is_written(sum: Sum?, first: Operand, second: Operand) -> Bool {
  sum is some(line)
    and line.left == first.number
    and first.sign == line.sign
    and line.right == second.number
}

// Returns the sum that a collision makes, or none if neither number carries a sign.
pub fn merge(a: Operand, b: Operand) -> Sum? {
  claim (result is none) == (a.sign is none and b.sign is none)

  // A lone carrier is written first.
  claim if a.sign is not none and b.sign is none { is_written(result, a, b) }
  claim if a.sign is none and b.sign is not none { is_written(result, b, a) }

  // Of two carriers, the greater is. Between equals, minus beats times, and times beats plus.
  claim if a.sign is not none and b.sign is not none {
    if a.number.value() > b.number.value() {
      is_written(result, a, b)
    } else if a.number.value() < b.number.value() {
      is_written(result, b, a)
    } else if a.sign == :minus or b.sign == :plus or a.sign == b.sign {
      is_written(result, a, b)
    } else {
      is_written(result, b, a)
    }
  }

  if goes_first(a, b) { return Sum.new(a.number, try a.sign, b.number) }
  Sum.new(b.number, try b.sign, a.number)
}

// A player can't see which of two numbers moved last, so that must never change the answer.
pub proof fn order_of_arrival_is_ignored(a: Operand, b: Operand) {
  claim (merge(a, b) is none) == (merge(b, a) is none)
  claim if merge(a, b) is some(one) and merge(b, a) is some(other) {
    one.sign == other.sign and one.answer.value() == other.answer.value()
  }
}
