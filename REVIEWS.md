# Reviews

Each review is of the commit that it names. The bug at a wall has since been fixed, and README.md and
NOTES.md say what holds today.

## 2027-01-09, at a12f3a2

One bug, which is a mild one. No wrong sum, lost working, panic or hang was found.

### Bug: a huge number that starts at a wall doesn't move as its rule and its trail show

It slides straight down where it should go diagonally, or stands still for several turns with nothing in
its way. In each case, press the one key and then wait. The times are from the built program.

| Input | The right answer | What it did |
|-|-|-|
| `--page 9 --seed 6`, down | The 152 is even and its arrow is ↘, so it goes diagonally. | It went straight down at 0.9 s and at 1.8 s, still showing ↘. Its first diagonal step was at 2.8 s. |
| A file of `100 x 100`, `--seed 4`, down | The same, for the 10000. | It went straight down four times. Its first diagonal step was at 5.4 s. |
| A file of `999 x 999`, `--seed 5`, up | The 998001 steps every 1.08 s. It's in line with the dog and right beside it at 2.2 s, so it charges and bites at 3.2 s. | It stood beside the dog for 5.4 s, awake and unblocked, with no arrow or dots in sight. It moved at 7.6 s. |

SPEC.md says "Pursuers follow their visible chasing rules", and rule 4 of NOTES.md says that a number only
moves the way that its rule and its trail show. README.md says that an even one goes diagonally, and that
an odd one charges once it's in line. Neither makes an exception for walls, and these numbers are all
heading away from theirs. Every entrance is at a wall, so the huge number on page 9 always starts at one.

### For the owner to decide

These are known gaps, and not counted as bugs.

- **`--gentle` also slows 10 to 79,** which its ticket didn't ask for. It's the open question in NOTES.md.
- **The last printed line can't be pasted if the file's name has a space.** NOTES.md says that it has no
  quotes. `--sums my sums.txt --seed 1` is refused with "it doesn't take any operands".
- **Three stars may be out of reach on some pages that are set at home.** For `1000 + 100`, a search at
  five keys a second found no way without a bite or a correction for seeds 1, 4, 13, 15 and 18, of 0 to
  19. The search isn't exhaustive. It found one in all 20 for `7 x 8`, `12 x 12` and `999 x 999`. You've
  already said that the dog needn't manage the page's own answer, so this is only a measure of how often.

### What was tried

- **Reading sums.** 45,000 made-up lines, some of them damaged, went through the built program. Its totals
  and refusals all matched a separate Python reader's.
- **Files.** Links, odd names, standard input, a byte-order mark, CRLF, bare CR, UTF-16, Latin-1,
  look-alike signs, a file cut in mid-character, and 100 MB of spaces. Each was read, or refused with a
  message. The slowest, 50 million blank lines, took 0.6 s.
- **Options.** Negative and extreme seeds, pages out of range, and repeated options.
- **The terminal.** Floods of keys, `qy`, `yq`, `qqqq`, a paste, Ctrl-Z and `fg`, Ctrl-C, SIGHUP,
  shrinking to 1 by 1 during the question, and clearing a page twice. Seed 84 took 2.4 s, and 3.6 s with
  `--gentle`, with or without a held key. The working was printed at every exit after a cleared page.
- **Play.** About 5,500 random games at both paces, mostly on made-up pages with huge and negative
  numbers, were played and drawn with no panic. A search cleared all 627 layouts that it was given, when
  it was allowed bites and corrections.

## 2027-01-09, a second look, at 923771e

No new bug. The one above is still there, and it reaches further than was reported.

### More on the bug at a wall: two-digit numbers have it too

| Input | The right answer | What it did |
|-|-|-|
| `--page 5 --seed 1`, down | The 28 starts at the right wall. It's even and its arrow is ↙, so it goes diagonally. | Its first step was straight down, still showing ↙. Its second was diagonal. |

So a fix, or a line in NOTES.md, has to cover every number that's wider than one tile.

### For the owner to decide

These aren't counted as bugs.

- **A bullet, a label or a date in a file of sums can be read as arithmetic, with no warning.** `- 7 x 8`
  is played as -7 × 8, `(1) -3 + 5` as 1 − 3 + 5, and the heading `2027-01-09` as 2027 − 1 − 9. Each
  follows the written rules. The labels `1.` and `2)` are refused.
- **No written rule says which of two signs a huge number takes,** if it steps onto both at once. It's
  rare: 3 of 5,631 pick-ups in random play on page 9. It took the × each time, and left the −.
- **On a link that stalls in the middle of an arrow key, the dog can go the wrong way.** With 200 ms
  between its bytes, the left arrow's last byte is read as the letter D, and the dog steps right. With
  40 ms it steps left.

### What was tried

- **What's drawn.** 26,756 screens from random play, mostly with huge and negative numbers, were read
  back by a separate script. Every number that the dog wasn't standing on showed its own value and sign,
  in huge digits or plain ones. All 2,165 sums in captions were whole and right.
- **The ticket.** Cases 4 and 5 kept their times in the built program. Without `--gentle`, 23 one-key
  games ended with the same screen and last printed lines as a build from before the ticket. In 100,000
  layouts, both paces started alike, no two numbers touched, and no sign was on a trail.
- **The ten pages.** The tests' search found a three-star play in 996 of 1,000 layouts, for seeds 0 to
  99. It missed page 6 with seed 87, page 8 with 70 and 98, and page 10 with 20. It isn't exhaustive.
- **Terminals.** tmux, `NO_COLOR`, 16 colors, `TERM=dumb`, sizes of 0 by 0 and 1000 by 300, Ctrl-S,
  function keys, arrows with Shift or Ctrl, output that isn't read for 8 s, and a pipe for a keyboard.
  The working was printed after SIGINT, SIGQUIT, and a quit while the sheet was coming up.
- **Files.** One removed during play, two joined with their byte-order marks, answers written first or
  left as `?`, and a line slid across each power of two from 4 KB to 256 KB.
