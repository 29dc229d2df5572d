// The exercise book: a cleared page's working, and the report at the end.
import extra/tui { Frame, Style }
import ./game { Game, Marked, stars_per_page }

// `remarks` are the teacher's, in red.
pub data Sheet { title: Text, lines: List<Text>, remarks: List<Text> }

pub fn working(page: Marked) -> Sheet {
  Sheet {
    title: "Page {page.number}: {page.title}",
    lines: page.working.map(line => line.text()),
    remarks: ["{star_marks(page.stars())}  {remark(page.was_corrected(), page.was_bitten)}"],
  }
}

table remark(was_corrected: Bool, was_bitten: Bool) -> Str {
  false | false => "Full marks. Good dog!"
  false | true  => "Right, but why the tooth marks?"
  true  | false => "Neat, but it needed correcting."
  true  | true  => "Corrected and chewed. See me."
}

pub fn report(finished: Game) -> Sheet {
  page_count = finished.homework.page_count()
  var lines = List<Text>()
  for number in 1..=page_count {
    lines.push("Page {"{number}".pad_start(2)}  {star_marks(finished.stars_for(number))}")
  }

  Sheet {
    title: "School report",
    lines,
    remarks: [
      "{finished.stars()} of {page_count * stars_per_page} stars.",
      "The dog ate the homework.",
    ],
  }
}

fn star_marks(stars: Size) -> Text { "★".repeat(stars) + "☆".repeat(stars_per_page - stars) }

pub fn Sheet.text(self) -> Text {
  @title + "\n" + (@lines + @remarks).map(line => "  {line}\n").join("")
}

const usual_columns = 60
const rows = 22
const margin = 6

// Only a long report needs a second column, since no working has this many lines.
const lines_per_column = 15
const column_width = 24

const paper = Style { color: :numbered(18), background: :numbered(230) }
const red_ink = Style { ..paper, color: :numbered(160) }

pub fn Sheet.draw(self) -> Frame {
  // Wrong sums can make a line too long for the usual paper.
  longest = @lines.map(line => line.char_count()).max() else 0
  columns = max(usual_columns, margin + longest + 1)
  var frame = Frame.new((columns, rows))
  for row in 0..rows {
    frame.put(0, row, " ".repeat(columns), paper)
    frame.put(margin - 2, row, "│", red_ink)
    if row % 7 == 3 { frame.put(1, row, "o", paper) }
  }

  frame.put(margin, 1, @title, Style { ..paper, bold: true, underline: true })

  // A short working is double-spaced, as it should be.
  spacing = if @lines.size <= 7 { 2 } else { 1 }
  for at, line in @lines {
    left = margin + at / lines_per_column * column_width
    frame.put(left, 3 + at % lines_per_column * spacing, line, paper)
  }

  for at, line in @remarks {
    frame.put(margin, rows - 1 - @remarks.size + at, line, Style { ..red_ink, bold: true })
  }

  frame
}
