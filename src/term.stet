// A sum as a tree, such as 2 + 3 × 4. Each sign is a step, which is worked after both of its sides.
import big { Integer }
import ./arithmetic { Sign, Sum, exact }
import ./cancelling_spec

pub type Term = number(Int) | step(left: Term, sign: Sign, right: Term)

// What it comes to, in unbounded arithmetic.
pub spec fn Term.value(self) -> Int {
  match self {
    :number(number) => number
    :step(left, sign, right) => exact(left.value(), sign, right.value())
  }
}

pub spec fn Term.is_never_zero(self) -> Bool {
  match self {
    :number(number) => number != 0
    :step(left, _, right) => @value() != 0 and left.is_never_zero() and right.is_never_zero()
  }
}

pub spec fn Term.has_no_early_zero(self) -> Bool {
  :step(left, _, right) = self else return true
  left.is_never_zero() and right.is_never_zero()
}

pub spec fn Term.in_order_of_use(self) -> [Int] {
  match self {
    :number(number) => [number]
    :step(:number(first), _, right) if right is not :number(_) => right.in_order_of_use() + [first]
    :step(left, _, right) => left.in_order_of_use() + right.in_order_of_use()
  }
}

pub fn Term.total(self) -> Int {
  claim result == @value()

  match self {
    :number(number) => number
    :step(left, :plus, right) => left.total() + right.total()
    :step(left, :minus, right) => left.total() - right.total()
    :step(left, :times, right) => left.total() * right.total()
  }
}

// Whether any of its numbers is zero, or any of its steps comes to zero.
pub fn Term.has_zero(self) -> Bool {
  claim result == not @is_never_zero()

  @total() == 0 or (self is :step(left, _, right) and (left.has_zero() or right.has_zero()))
}

// In the order that they're worked, which is left side first.
pub fn Term.steps(self) -> List<Sum> {
  claim cancelling_spec.can_be_worked(@in_order_of_use(), result)
  claim cancelling_spec.leaves_only(@value(), @in_order_of_use(), result)
  claim if @has_no_early_zero() {
    every sum in result { cancelling_spec.uses(sum, 0) == 0 }
  }

  :step(left, sign, right) = self else return []
  last = Sum.new(Integer.from_int(left.total()), sign, Integer.from_int(right.total()))
  (left_steps, right_steps) = (left.steps(), right.steps())
  proof cancelling_spec.sides_join(
    left.in_order_of_use(),
    left_steps,
    right.in_order_of_use(),
    right_steps,
    last,
    @in_order_of_use(),
  )
  left_steps + right_steps + [last]
}

// In the order that the steps use them, which is what settles a three-way touch in the kitchen.
pub fn Term.numbers(self) -> List<Int> {
  claim result == @in_order_of_use()

  match self {
    :number(number) => [number]
    :step(left, _, right) => if left is :number(_) and right is not :number(_) {
      right.numbers() + left.numbers()
    } else {
      left.numbers() + right.numbers()
    }
  }
}
