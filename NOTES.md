# Notes

## Open questions
None.

## Rules that must always hold
1. Every sum is exactly right, however large its numbers are.
2. The sign's carrier is written first, and it never matters which number ran into which.
3. Every page starts with numbers and signs that can all cancel to zero. On a page that `--sums` accepts,
   they cancel by the answer that `?` shows, which uses each of them exactly once. That's about the
   arithmetic: the dog needn't be able to bring about that very answer in every layout.
4. A number only moves the way that its rule and its trail show, and a larger one is never quicker. On
   its turn, its whole block takes that step, unless another number is in its way or it has reached the
   dog.
5. The working is what really happened: no number appears, changes or vanishes without a line in it.
6. I'm never left on a page with nothing that can merge.
7. The dog stays on the kitchen floor, and loses a life only to a number that's touching it.
8. No number is ever hidden under another, and none starts on top of another, on a sign or on the dog.
9. An answer appears at the nearest place to its first number that has room, which is anywhere that it
   covers no number that has no sign. Nearness counts tiles across plus up or down. Of equally near
   places, it takes the farthest from the dog.
10. In a window that's large enough, `q` alone never ends an unfinished game, however often it's pressed.
    While its question shows, nothing in the chase moves, and I lose no life, star or line of working.
11. A sum means what it means at school, and no file makes the game crash or hang.
12. The game never writes the file of sums, and reads no other.
13. The same seed gives the same pages, laid out the same way, with or without `--gentle`.

## Other rules

### The chase
- Every page waits for the dog's first move. No two numbers start touching. No sign starts on a trail if
  there's a free spot that isn't on one.
- The dog takes at most one step every 80 ms. Of two keys that come before it's ready, the later one
  counts.
- A 1 takes a step every 280 ms, a 9 every 600 ms, and the slowest, from 1,000 up, every 1,080 ms. Size
  and speed go by distance from zero. Answers, twins and carriers go at the same pace as any other number.
- A number with two digits is two tiles wide. From 100 it's five wide and three tall, from 1,000 seven
  wide, and from 10,000 nine, where it stops growing.
- A number that starts, appears or comes in too near a wall for its block is pushed into the kitchen, and
  chases from there. The place for an answer or a twin is chosen before that push.
- Numbers with no sign wait for one another, even if they then block each other until the dog moves
  (`--seed 154 --page 9`, then down once).
- A number picks up a sign that any part of it steps onto, and bites a dog that any part covers. A sign
  that a carrier runs over stays where it lies.
- When two carriers merge, the first one's sign is used, and the other goes back to where it lay.
- If a carrier touches two numbers at once, it merges with the one that's been in the kitchen longer.
  Between two that both started the page, it takes the one that comes first in the page's answer.
- An answer carries nothing, and is harmless for 0.8 s. After a bite, every number is still and
  harmless for 1.8 s.
- A correction's twin comes in at the clear entrance that's farthest from the dog, and waits for 1.6 s.
  Its minus lands where the dog started.
- Looking at the answer and starting a page again are free. A page's best attempt counts, and every
  attempt that cleared it is printed. Nothing is saved between games.

### The screen
- A trail's arrow is on its first tile that's clear of the number, and shows the step onto that tile. So a
  huge number may take another step first, where its route turns under its own block.
- Dots that go on to the dog, past where a wall stops a number, follow that number's rule. An arrow among
  them shows the number's next step.
- The dog, the numbers, the signs and the captions are drawn over the trails, and nothing else is. So a
  caption may hide part of a trail while it shows.
- A caption shows a merger's sum or a bite's CHOMP! for 1.2 s, whole or not at all. It's left out
  while the two rows above and the two below are all taken.
- Harmless numbers are drawn dim.
- The margin shows the latest eight rows of the working. Above them, in 80 by 24, it gives the three
  chasing rules, that larger is slower, and the whole order of two carriers.
- `?` puts as many whole sums as fit in the tip's row, and any others in the bottom row, in place of the
  keys.
- A sheet's paper widens to hold its longest line. On the screen, a report of more than 15 pages has two
  columns. It's printed in one.
- Only with `--gentle`, "Gentle" is in the middle of the kitchen's top wall, and the last printed line
  ends in ` --gentle`.

### Keys and quitting
- Esc, then `[` or `O`, then `A`, `B`, `C` or `D`, with no other key between them, counts once as that
  arrow, however long the gaps. A whole arrow that comes within 50 ms of another Esc can't be told from
  Alt and that arrow, and does nothing.
- `q` shows "Quit? y quits, n stays" in place of whatever is in the bottom row, where it hides none of the
  kitchen or the working. On the school report, it quits at once.
- The question stays until it's answered. On a page that has ended, the last sparks and captions still
  fade meanwhile, and a cleared page's sheet still comes up.
- `n` leaves the chase paused. With no question showing, `y` and `n` do nothing. Capitals count too.
- Another `q` changes nothing. Any other key of the game's takes the question away, and then does what
  it would have done after `n`. A key that isn't the game's leaves it there.
- A window that's too small pauses the chase, and `q` quits at once there. It hides the question, so `y`
  and `n` do nothing. The question is back once the window is large enough.

### A file of sums
- A tab counts as a space, and a byte-order mark is ignored. A line's 60 characters don't include the
  spaces at its ends. A comment may be indented, and as long as I like.
- A number may have leading zeros, but no spaces between its digits. It may have spaces after its minus,
  unless that starts the line. `--3`, `+3`, `2(3 + 4)`, a capital `X` and a total in brackets are refused.
- A label may have spaces inside its brackets, as in `( 1 )`. `((1))` isn't a label.
- A bad line's message gives the first thing that's found wrong with it. A bullet or a label is looked
  for first.
- Bad lines count toward the 30 pages, so a file with more gets just the one line about that. `--page` is
  only checked once the file is good.
- A pipe or a device is refused as a file that can't be read, since it might never end.
- In the last printed line, a file's name that starts with `-` gets `./` in front. It goes in single quotes,
  with each apostrophe as `'\''`, unless it has only ASCII letters, digits, `.`, `_`, `-` and `/`. Its
  bytes are printed as they were given, even if they aren't UTF-8.
