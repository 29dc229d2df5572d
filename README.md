# The Homework Is Hungry

This is a game for the terminal that turns practice at arithmetic into a chase. The homework has crawled
off the page and is chasing the dog around the kitchen, and you're the dog. You dodge so that the numbers
run over signs and into one another, until they all cancel to zero. There are ten pages, or you can play
your own sums. Each page that you clear shows its working, which is printed again when you quit.

## A first game

You need the Stet toolchain, and a UTF-8 terminal of at least 80 columns by 24 rows. Build the game and
start it from this folder:

    stet build
    tmp/main --seed 84

1. The first page has two 4s and a −. Nothing moves until you do.
2. Press the up arrow once, and wait. One 4 runs over the − and carries it into the other. They cancel
   after 2.4 seconds, and then the page's working comes up.
3. Press `q`, and then `y` to quit.

The game leaves this in the terminal:

    Page 1: Taking away
      4 − 4 = 0
      ★★★  Full marks. Good dog!

    To get the same homework again, use --seed 84

Most pages take more than one step. With no options, `tmp/main` makes up new homework each time.

- `--seed 84` gives the same homework every time, and so does any other whole number.
- `--page 9` starts at page 9.
- `--gentle` slows the small numbers down, for small paws.
- `--sums tonight.txt` plays the sums in that file, in place of the ten pages.

## Playing

The arrows or WASD take a step, and run if held. Space pauses, `?` shows the page's answer, `r`
starts the page again, and Enter turns it once it's cleared. `q` pauses the chase and asks whether to
quit: `y` quits, `n` stays, and a move carries on. Ctrl-C quits at once.

If a slow link splits up an arrow key, it still counts as that arrow. Only plain arrows are put back
together, so one with Shift, Ctrl or Alt may be read as a letter there.

- **Dots show where each number will go** if you stay still. An odd number closes the shorter gap to
  you first, across or up and down, and then charges. An even one goes diagonally until it's in line
  with you. A negative one always closes the longer gap. Furniture stops only you.
- **Larger numbers are slower,** and from 100 up they're huge. A number chases from the middle of its
  block, or from the left tile of two. If you're too near a wall for that tile to reach you, it heads
  for the nearest tile that it can reach, and its dots go on from there to you.
- **A number that runs over +, − or × carries it** into the next number that it touches, even at a
  corner, and is written first: a 3 that carries − into an 8 makes -5. If both carry a sign, the
  greater goes first. Between equal numbers, − beats ×, and × beats +. Numbers with no sign just
  queue. Zero vanishes.
- **A huge number that steps onto two signs at once** takes − before ×, and × before +. Of two alike, it
  takes the upper one. The other stays where it lies.
- **A wrong sum isn't the end.** When nothing can merge, the homework sends in a correction. A lone
  number gets a twin, and a minus sign comes if the kitchen has none.
- **You have three lives a page.** A page earns a star for being cleared, one for no corrections and
  one for no bites.

## A gentler chase

`--gentle` suits a player who's slow on the keys. A one-digit number, on either side of zero, takes
200 ms longer over every step, so a 1 takes 480 ms and not 280. A larger number is still never quicker,
so a two-digit one keeps pace with a 9, at 800 ms. The huge numbers, the dog, the waits and the stars
are as usual.

It lasts for the whole game, and "Gentle" shows in the kitchen's top wall. It works with `--sums`,
`--page` and `--seed`, and a seed gives the same pages, laid out the same way, with or without it.

## Your own homework

`--sums FILE` plays the sums in a UTF-8 text file. tonight.txt is one to try:

    # Tuesday
    7 x 8 =

    2 + 3 * 4 = 14
    3+4-7

Each line is a page, and there are 1 to 30. Blank lines and lines that start with `#` are skipped.
Spaces are optional, and a page's line has at most 60 characters.

- A sum has two to four whole numbers from -9999 to 9999, and none of them is 0.
- The signs are `+`, `-` or `−`, and `x`, `*` or `×`. A minus where a number is due makes that number
  negative. It can't stand there before a bracket.
- Brackets go first, then ×, and the rest goes left to right. No step may come to more than 999999
  either side of zero, and only the last may come to 0.
- A sum may end in `=`, or in `=` and its total, which must be right.
- A line that starts like a bullet or a label is refused. That's a minus and then a space or a tab, as in
  `- 7 x 8`, or a number with no minus that's alone in brackets, as in `(1) 3 + 5`. Write a negative
  number as `-7`.
- A date such as `2027-01-09` can't be told from a sum, and is played as one. So put `#` before a heading.

The page has the sum's numbers and signs. Unless the total is 0, it also has a twin of the total and one
more −, so `7 x 8` is cleared by 7 × 8 = 56 and 56 − 56 = 0. Any other way of clearing it counts too.
`--page` and the school report go by the file's pages.

A bad file is refused before the game starts, with status 2 and a line for each mistake, such as
`bad.txt:2: the total is 56, not 54`. The game never writes the file, and reads no other.

The last line that's printed has the options for the same homework, ready to paste into sh or bash, as in
`--sums 'my sums.txt' --seed 61`.

## What's proved

`stet prove` checks that these rules hold for every input. They cover only what doesn't panic, since
overflow and indexes are checked as the game runs.

The chase runs in ticks, 25 to a second. A number is dazed, and neither moves nor bites, just after it
arrives as an answer or a twin, and after any bite. Distances count tiles across plus up or down. A new
number is put on a tile that's called its place. Its block covers that tile, but a wall may push the
block's middle off it.

- **Sums.** Every sum is exact, however large its numbers. The sign's carrier is written first, two
  carriers follow the fixed rule, and the answer doesn't depend on which ran into which. Only numbers
  that touch merge, and a carrier that touches one merges in that tick.
- **Pages.** On paper, the sums that a page is made from all cancel to zero, and reach no zero on the
  way. A chase starts with just its page's numbers and signs.
- **Your own pages.** For every line that's accepted, the page's answer uses each of its numbers and
  signs exactly once, in an order that works, and leaves nothing but a zero. Reading a line always ends.
- **Chasing.** A tick always ends. A number chases from the middle of its block, or the left tile of two,
  and moves only by its rule and on its turn. In a tick with no merger or correction, each number's turn
  comes exactly at its pace, not counting the time that it's dazed. Its whole block then takes one step,
  by the rule for its value, toward the nearest tile to the dog that it can reach. It only stays put if
  it's there already, on top of the dog, or if it has no sign and another with none is in its way.
- **Carrying.** On its turn, a number with no sign picks one up if it steps onto one, and not
  otherwise. Of several, it takes − before ×, × before +, and then the upper one. A carrier keeps its own.
- **Size.** A number that's farther from zero is never quicker, at either pace, and never smaller.
- **Gentle.** At the gentle pace, a one-digit number takes exactly five ticks longer over a step. No
  number is quicker than usual, and from 80 up none is slower. A game keeps its pace on every page.
- **Room.** No number starts on another, on a sign or on the dog, and no tick leaves one on another. An
  answer's place is as near to its first number as it can be without the answer covering a number that
  has no sign. The game checks each place as it chooses it, and would panic if none were free.
- **The working.** No number or sign appears, changes or vanishes without a line that says so. Each
  line only uses what the lines above it had left, and no line is ever changed.
- **Corrections.** Until a page is cleared or lost, every tick leaves at least two numbers and a sign. A
  lone number gets an equal twin, and a minus if there's none. The twin is clear of the dog and of the
  other number, and is dazed for 40 ticks. Its place is at least 12 tiles from the dog, though a huge
  twin's nearest edge can be as little as 7. The code for corrections sends none while there are two
  numbers and a sign.
- **Bites.** The dog never leaves the floor. It loses one life at a time, and only to a number that
  covers its tile and isn't dazed. Such a number always bites.
- **Stars.** A cleared page is marked with the working that its chase produced. Being bitten costs one
  star, however often, and being corrected costs another. Turning or restarting a page never loses what
  was marked.
- **Quitting.** Asking pauses a running chase and changes nothing else, and staying only takes the
  question away. While the question waits, nothing moves and you lose no life, star or working. In a
  window that's large enough, no key but Ctrl-C ends an unfinished game, except `y` in answer to the
  question.

## What's only tested

Nothing in this list is proved. `stet test --scripts` tries it on examples and on random inputs.

- **The helpers that the proofs rely on.** These say which tiles the furniture and the numbers cover,
  whether two numbers overlap or touch, and which letter was typed. A mistake in one could make a proved
  rule say the wrong thing.
- **That the game doesn't panic.** Random keys, window sizes and lines of sums cause no panic, and a new
  number always finds a free place.
- **That the dog can lure the numbers together.** A search finds key presses, at five a second, that
  clear each of the ten pages with no bite and no correction, for a few seeds and both paces. It does so
  for tonight.txt's three sums too.
- **Pages.** Tests check that a page's numbers and signs are gathered from its sums, and how they're
  scattered.
- **Your own pages.** Tests check that the answer is the sum you wrote, which lines are refused, and how
  the file is read. Made-up sums, written with school's brackets, are read back with the same steps and
  total, or refused if they break a limit. No common bullet or label turns a sum into another one.
  test/sums.py gives the built program a pipe, a device and a file of 200 MB.
- **The rest of the chase.** In random play, on real pages and in crowded kitchens, every tick matches a
  plain model of the rules (src/model.tests), at both paces. That covers what the proofs leave open:
  - In a tick with a merger or a correction, they would miss a skipped turn, or a mix-up between two
    equal numbers.
  - They don't say which pair goes first when three touch, or which of two equally near places an
    answer takes.
  - They don't say that the other signs stay where they lie when one is picked up, or where an unused one
    goes back to.
  - They don't say that nothing but the code for corrections sends one.
- **Paces.** Tests check the paces themselves, and that a tick really takes 40 ms. They check that
  `--gentle` chooses the gentle pace, and leaves the pages and their layout alone.
- **Stars.** Tests check how the best attempts are added up.
- **Keys.** Tests check what each key does, including that `q` asks, that `y` does quit, and what the
  other keys do to the question. They check how the window's size is judged. However a link cuts up a run
  of arrows and other keys, the dog goes where it was sent.
- **Everything that's drawn.** In random play, the screen shows the dog, the numbers and the signs where
  they are, and the trails show the steps that the numbers go on to take. The legend matches how each
  kind moves, and a sum that's written in the kitchen is never cut short. The whole answer of a page
  that's set at home fits in 80 by 24. So does a report of up to 30 pages, and the widest working that
  four pages of huge numbers can lead to. Examples check the margin, the report and where the question
  about quitting shows.
- **Everything that's printed.** Tests check that every clearing's working is printed at the end.
  test/run.py clears a page in the built program and quits, and test/sums.py does so with `--sums`.
  test/paste.py pastes the last printed line into sh and bash, for names with every ASCII mark.
