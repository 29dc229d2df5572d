// Reads a file of sums, which has a page on each line.
import io
import ./pages { Page }
import ./written

const max_pages = 30

// Why a file was refused, as lines for standard error.
pub data Refusal { complaints: List<Text> }

// `name` is the file as the player named it.
pub fn read_pages(path: Path, name: Str) -> List<Page> {
  lines = read_page_lines(path) catch e {
    problem = match e {
      Problem(problem) => problem.message
      io.Error(error) => "it can't be read: {error.reason}"
    }

    fail Refusal { complaints: ["{name}: {problem}"] }
  }

  var own = List<Page>(), complaints = List<Text>()
  for line in lines {
    page = written.read_page(line.text) catch mistake {
      complaints.push("{name}:{line.number}: {mistake.message}")
      continue
    }

    own.push(page)
  }

  if not complaints.is_empty() { fail Refusal { complaints } }
  own
}

// What can be wrong with a file as a whole.
table Problem | message: Text {
  not_a_file  | "it can't be read, since it isn't an ordinary file"
  not_utf8    | "it isn't UTF-8 text"
  no_pages    | "it has no sums, and needs 1 to {max_pages}"
  too_many    | "it has more than {max_pages} sums"
}

data FileLine { number: Int, text: Text = "" }

// The file is read a chunk at a time, and little of it is kept, so that its size doesn't matter.
fn read_page_lines(path: Path) -> List<FileLine> {
  file = io.open(path)
  if file.stat().kind is not :file { fail Problem.not_a_file }  // A pipe or a device may never end.

  var splitter = Splitter {}
  file.read_with(chunk => splitter.add(chunk))
  splitter.finish()
}

type Splitter {
  // The lines so far that are neither blank nor comments.
  page_lines: List<FileLine> = [],
  current: FileLine = FileLine { number: 1 },
  // The start of a character that was cut in two by a chunk's end.
  partial: List<u8> = [],
}

fn Splitter.add(edit self, chunk: [u8]) {
  bytes = @partial + chunk
  text = bytes.trim_partial_char().utf8() else fail Problem.not_utf8
  @partial = bytes[text.size..]

  for at, piece in text.split('\n') {
    if at > 0 { @end_line() }
    @current.text = shortened(@current.text + piece)
  }
}

fn Splitter.end_line(edit self) {
  text = @current.text.trim()
  if not (text.is_empty() or text.starts_with("#")) {
    if @page_lines.size == max_pages { fail Problem.too_many }
    @page_lines.push(FileLine { number: @current.number, text })
  }

  @current = FileLine { number: @current.number + 1 }
}

fn Splitter.finish(edit self) -> List<FileLine> {
  if not @partial.is_empty() { fail Problem.not_utf8 }
  @end_line()
  if @page_lines.is_empty() { fail Problem.no_pages }
  @page_lines
}

// Well over what a page's line can take, at four bytes to a character.
const max_kept_bytes = 8 * written.max_characters

// Drops what can't change the verdict on a line that starts this way. If anything but spaces is cut
// off the end, an ellipsis stands in for it, so that the line is still too long.
fn shortened(start: Str) -> Text {
  text = start.trim_prefix("\u{feff}").trim_start()
  kept = text.first_bytes(max_kept_bytes)
  if text[kept.size..].trim().is_empty() { kept } else { "{kept}…" }
}
