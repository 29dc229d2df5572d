// The screen during a chase: the kitchen, with the rules and the working beside it.
import extra/tui { Frame, Run, Style }
import ./arithmetic { Sum }
import ./chase
import ./chasing { Pace, Rule }
import ./game { Game, Phase }
import ./scene
import ./screen { BottomRow, Screen, columns, rows }
import ./working_line { WorkingLine }

const tip_row = rows - 2

const margin_top = 2
const margin_left = scene.columns + 3
const margin_width = columns - margin_left

const heading = Style { bold: true, underline: true }
const faint = Style { dim: true }

const keys = BottomRow {
  text: "arrows or WASD move · space pause · ? answer · r restart page · q quit",
  style: faint,
}

pub fn draw(game: Game) -> Screen {
  var frame = Frame.new((columns, rows))
  draw_header(edit frame, game)
  draw_walls(edit frame, game.chase.pace)
  frame.put_frame(1, 2, scene.draw(game.chase))
  if banner(game.phase) is some(text) {
    frame.put(1 + (scene.columns - text.char_count()) / 2, scene.rows + 2, text, Style {
      reverse: true,
      bold: true,
    })
  }

  draw_margin(edit frame, game.chase.working)
  bottom_row = if game.shows_answer {
    draw_answer(edit frame, game.page.answer()) else keys
  } else {
    frame.put(0, tip_row, game.page.tip, Style {})
    keys
  }

  Screen { frame, bottom_row }
}

// Draws the sums that fit in the tip's row, and returns any others. Any two fit in a row.
fn draw_answer(edit frame: Frame, answer: [Sum]) -> BottomRow? {
  (label, ink) = ("Answer: ", Style { color: :cyan })
  var upper = answer.map(sum => sum.text()), lower = List<Text>()
  while label.size + upper.join(",  ").char_count() > columns {
    lower.insert(0, upper.pop() else panic("the label fits by itself"))
  }

  frame.put(0, tip_row, label + upper.join(",  "), ink)
  if lower.is_empty() { return none }
  frame.append(",", ink)
  BottomRow { text: lower.join(",  "), style: ink, indent: label.size }
}

table banner(phase: Phase) -> Str? {
  :waiting              => " Have a think. The chase starts when you move. "
  :paused               => " Paused. Move to carry on. "
  :eaten                => " The homework ate the dog! Enter tries again. "
  :cleared(_)           => " All gone! "
  :running or :finished => none
}

fn draw_header(edit frame: Frame, game: Game) {
  frame.put(0, 0, "The Homework Is Hungry", Style { bold: true })
  frame.append("   Page {game.number} of {game.homework.page_count()}: {game.page.title}", Style {})
  frame.put(margin_left + 1, 0, "♥ ".repeat(game.chase.lives), Style { color: :red })
  frame.append("· ".repeat(chase.max_lives - game.chase.lives), faint)
  frame.append("  ★ {game.stars()}", Style { color: :yellow })
}

fn draw_walls(edit frame: Frame, pace: Pace) {
  frame.put(0, 1, "╭{"─".repeat(scene.columns)}╮", faint)
  for y in 0..scene.rows { frame.put(0, 2 + y, "│{" ".repeat(scene.columns)}│", faint) }
  frame.put(0, scene.rows + 2, "╰{"─".repeat(scene.columns)}╯", faint)
  if pace is :gentle {
    label = "Gentle"
    frame.put(1 + (scene.columns - label.size) / 2, 1, label, Style {})
  }
}

// The rules come first, and the working has the rows that they leave.
fn draw_margin(edit frame: Frame, working: [WorkingLine]) {
  working_top = margin_top + rules.size
  draw_rows(edit frame, margin_top, rules)
  draw_rows(edit frame, working_top, working_rows(working, height: tip_row - working_top))
}

fn draw_rows(edit frame: Frame, top: Int, shown: [Row]) {
  for at, row in shown { frame.put_row(margin_left, top + at, row) }
}

type Row = List<Run>

fn row_of(text: Str, style: Style = Style {}) -> Row { [Run { text, style }] }

fn wrapped(paragraphs: [Run]) -> List<Row> {
  paragraphs.flat_map(paragraph => tui.wrap([paragraph], margin_width))
}

const rules: List<Row> = rule_rows()

fn rule_rows() -> List<Row> {
  var shown: List<Row> = [row_of("How they chase", heading)]
  for rule in Rule.all {
    shown.push(row_of(rule.who.pad_end(4), scene.number_style(rule)) + row_of(" {rule.how}"))
  }

  shown.push(row_of("Larger is slower."))
  shown.push(row_of("When two touch", heading))
  merger = "The sign's carrier goes first. If both carry, the greater."
  tie = "If equal, − beats ×, and × beats +."
  shown + wrapped([Run { text: merger }, Run { text: tie }])
}

// If the working doesn't all fit under its heading, the latest of it is shown.
fn working_rows(working: [WorkingLine], height: Size) -> List<Row> {
  goal = "Lure the numbers over signs and into each other, until they all cancel to zero. Don't get bitten!"
  paragraphs = if working.is_empty() {
    [Run { text: goal, style: faint }]
  } else {
    working.map(line => Run { text: line.text(), style: line_style(line) })
  }

  [row_of("Working", heading)] + wrapped(paragraphs).last_items(height - 1)
}

fn line_style(line: WorkingLine) -> Style {
  match line {
    :merger(sum) => Style { color: if sum.answer.is_zero() { :green } else { :usual } }
    :extra_twin(_) | :extra_minus => Style { color: :red }
  }
}
