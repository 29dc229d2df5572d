fn answer_text(start: Term, ending: Ending) -> Text? {
  exercise = try Exercise.ending_in_zero(start, ending)
  exercise.answer().map(sum => sum.text()).join(", ")
}

fn step(left: Int, sign: Sign, right: Int) -> Term { :step(:number(left), sign, :number(right)) }

test "the last number cancels the rest" {
  start = Term.step(step(3, :times, 4), :minus, :number(5))
  expect answer_text(start, :subtract_twin) == "3 × 4 = 12, 12 − 5 = 7, 7 − 7 = 0"
  expect answer_text(:number(3), :add_opposite) == "3 + (-3) = 0"
}

test "an exercise can't have a zero before its end" {
  expect answer_text(:number(0), :subtract_twin) is none
  expect answer_text(step(3, :plus, 0), :subtract_twin) is none
  expect answer_text(step(3, :minus, 3), :add_opposite) is none
  expect answer_text(:step(:number(2), :plus, step(3, :minus, 3)), :subtract_twin) is none
}

test "an exercise has to end in zero" {
  expect Exercise.of(step(4, :minus, 4)) is not none
  expect Exercise.of(each(step(4, :plus, 4), Term.number(0))) is none
}

test "a step is worked after both of its sides, left side first" {
  expect answer_text(:step(step(2, :times, 3), :minus, step(4, :times, 5)), :subtract_twin)
    == "2 × 3 = 6, 4 × 5 = 20, 6 − 20 = -14, -14 − (-14) = 0"
}

test "the numbers and signs are listed as the answer comes to them" {
  exercise = Exercise.ending_in_zero(:step(:number(2), :plus, step(3, :times, 4)), :subtract_twin)
  expect exercise?.numbers() == [3, 4, 2, 14] and exercise?.signs() == [:times, :plus, :minus]
}
