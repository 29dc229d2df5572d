// An exercise is a sum that comes to zero, such as 3 + 4 − 7. A page scatters its exercises'
// numbers and signs around the kitchen, so it always has an answer.
import ./arithmetic { Sign, Sum }
import ./cancelling_spec
import ./term { Term }

pub type Exercise { term: Term }
  // Its numbers and signs make zero, using each exactly once.
  claim @term.value() == 0
  // No number is a zero, or becomes one early, which would vanish and leave the rest behind.
  claim @term is :step(left, _, right) and left.is_never_zero() and right.is_never_zero()

// Returns none unless the last step comes to zero, and nothing before it does.
pub fn Exercise.of(term: Term) -> Exercise? {
  :step(left, _, right) = term else return none
  if term.total() != 0 or left.has_zero() or right.has_zero() { return none }
  Exercise { term }
}

// Whether an exercise's last number is the total of the rest, or that total's opposite.
pub type Ending = subtract_twin | add_opposite

// Adds a last step, which cancels the rest. Returns none if there's a zero before that.
pub fn Exercise.ending_in_zero(start: Term, ending: Ending) -> Exercise? {
  Exercise.of(match ending {
    :subtract_twin => :step(start, :minus, :number(start.total()))
    :add_opposite => :step(start, :plus, :number(-start.total()))
  })
}

pub fn Exercise.numbers(self) -> List<Int> { @term.numbers() }

pub fn Exercise.signs(self) -> List<Sign> { @answer().map(sum => sum.sign) }

// The mergers that solve it, in order.
pub fn Exercise.answer(self) -> List<Sum> { @term.steps() }

pub proof fn answer_cancels(exercise: Exercise) {
  claim cancelling_spec.cancels(exercise.numbers(), exercise.signs(), exercise.answer())
}
