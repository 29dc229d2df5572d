fn answer_text(first: Int, links: [Link], ending: Ending) -> Text? {
  exercise = try Exercise.ending_in_zero(first, links, ending)
  exercise.answer().map(sum => sum.text()).join(", ")
}

test "the last number cancels the rest" {
  links = [Link { sign: :times, number: 4 }, Link { sign: :minus, number: 5 }]
  expect answer_text(3, links, :subtract_twin) == "3 × 4 = 12, 12 − 5 = 7, 7 − 7 = 0"
  expect answer_text(3, [], :add_opposite) == "3 + (-3) = 0"
}

test "an exercise can't have a zero before its end" {
  expect answer_text(0, [], :subtract_twin) is none
  expect answer_text(3, [Link { sign: :plus, number: 0 }], :subtract_twin) is none
  expect answer_text(3, [Link { sign: :minus, number: 3 }], :add_opposite) is none
}
