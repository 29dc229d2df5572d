import system { FakeDisk }

with Fs, Disk, FileInfo, FileControl = FakeDisk.new()

// Returns each page's sum, or else the complaints.
fn verdict(contents: [u8]) -> List<Text> {
  Fs.files["sums.txt"] = contents
  own = read_pages("sums.txt", "sums.txt") catch refusal { return refusal.complaints }
  own.map(page => page.tip)
}

test "blank lines and comments are skipped, whatever the line ends" {
  end = each("\n", "\r\n")
  lines = ["# Tuesday", "7 x 8 =", "", " \t", "  # 1 + 1", "2 + 3 * 4 = 14 ", "3+4-7"]
  expect verdict(each("", "\u{feff}") + lines.join(end) + each("", end.bytes))
    == ["7 x 8", "2 + 3 * 4", "3+4-7"]
}

test "every bad line gets a complaint, and skipped lines are counted" {
  expect verdict("# Oops\n\n7 x 8 = 54\n1 + 1\n7\n") == [
    "sums.txt:3: the total is 56, not 54",
    "sums.txt:5: a sum needs 2 to 4 numbers, and this has 1",
  ]
}

test "a file has 1 to 30 pages" {
  expect verdict("# One more\n1 + 1\n".repeat(30)).size == 30
  expect verdict("1 + 1\n".repeat(30) + each("1 + 1", "oops\n"))
    == ["sums.txt: it has more than 30 sums"]
  expect verdict(each("", "\u{feff}", "\n\n", "# 1 + 1\n"))
    == ["sums.txt: it has no sums, and needs 1 to 30"]
}

test "a file that isn't UTF-8 gets one complaint, even if only a comment is at fault" {
  tail: List<u8> = each<List<u8>>([0xd7, '\n'], [0xe2, 0x88], [0xff])
  expect verdict(concat(["oops\n1 + 1\n# ", tail])) == ["sums.txt: it isn't UTF-8 text"]
}

test "a file that can't be read gets one complaint" {
  Fs.files["folder/sums.txt"] = "1 + 1".bytes
  Fs.denied = ["folder/sums.txt"]
  expect read_pages("missing", "it") fails Refusal {
    complaints: ["it: it can't be read: no such file or folder"],
  }

  expect read_pages("folder/sums.txt", "it") fails Refusal {
    complaints: ["it: it can't be read: access is denied"],
  }

  expect read_pages("folder", "it") fails Refusal {
    complaints: ["it: it can't be read, since it isn't an ordinary file"],
  }
}

test "comments and the spaces at a line's ends may be as long as they like, but not a sum" {
  gap = " ".repeat(each(470, 475, 480, 200_000))
  expect verdict("{gap}#{"−".repeat(100_000)}\n{gap}1 + 1{gap}\r\n") == ["1 + 1"]
  expect verdict("1 + 1{gap}1{gap}\n") == ["sums.txt:1: the line has more than 60 characters"]
}

test "a file has the same lines wherever its chunks end" (choices: List<u8>, chunk_size: u8) {
  pieces = ["1 × 2", "−", "#", " ", " ".repeat(250), "🐶".repeat(70), "\n", "\r\n"]
  text = "1 + 1\n" + choices.first_items(29).map(choice => pieces[choice % 8]).join("")
  var splitter = Splitter {}
  for chunk in text.bytes.chunks(1 + Int(chunk_size)) { splitter.add(chunk) }

  var expected = List<FileLine>()
  for at, line in text.lines() {
    if line.is_blank() or line.trim().starts_with("#") { continue }
    expected.push(FileLine { number: at + 1, text: line.trim() })
  }

  expect splitter.finish().map(line => gist(line)) == expected.map(line => gist(line))
}

// All that matters about a line that's too long is its number.
fn gist(line: FileLine) -> FileLine {
  if line.text.char_count() > 60 { FileLine { number: line.number } } else { line }
}
