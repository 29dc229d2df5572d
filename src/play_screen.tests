import big { Integer }
import ./arithmetic { Sum }

// The rows under the heading "Working", without the blank ones at the end.
fn margin(working: [Line]) -> List<Text> {
  var frame = Frame.new((columns, rows))
  draw_working(edit frame, working)
  (_, some(below)) = frame.text().cut_text("Working") else panic("it has no heading")
  below.trim().lines().map(line => "{line.trim()}")
}

fn adding_ten(number: Int) -> Line {
  :merger(Sum.new(Integer.from_int(number), :plus, Integer.from_int(10)))
}

test "the margin shows the latest eight lines of the working, in order" {
  count = each(1, 8, 9, 14)
  expected = List.filled_by(count, n => "{n} + 10 = {n + 10}")
  expect margin(List.filled_by(count, n => adding_ten(n))) == expected.last_items(8)
}

test "a line that's too wide for the margin is wrapped, and the latest is still shown" {
  twin: Line = :extra_twin(Integer.from_int(-29241))
  shown = margin(List.filled(5, twin) + [:extra_minus, adding_ten(1)])
  expect shown.size == 8
  expect shown.join(" ").ends_with("Correction: another -29241 Correction: another − 1 + 10 = 11")
}
