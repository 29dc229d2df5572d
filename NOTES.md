# Notes

## Open questions
SPEC.md leaves these open. Each is decided for now as it says here.
- **What if neither number carries a sign?** There's no sum to do, so they don't merge. The one that
  would have moved waits. So a few can block each other, short of where their trails lead, until the
  dog moves (`--seed 85 --page 9`, then down once).
- **What's the fixed rule when both carry one?** The greater number is written first, with its sign.
  Between equal numbers, minus beats times, and times beats plus. The unused sign goes back to where
  it lay.
- **What if a carrier runs over a second sign?** It keeps the first, and the second stays there.
- **What if wrong sums leave nothing that can cancel?** Once no merger is possible, a correction
  arrives, which costs a star: a twin for a lone number, and a minus sign if the kitchen has none.
- **May a caption hide part of a trail?** It does, for up to 1.2 s. If it kept clear of the trails too,
  it would be left out more often.
- **Should `q` ask first?** It doesn't, though it's next to `w` and `a`. The working is printed, but the
  stars aren't carried into the next game.

## Rules that must always hold
1. Every sum is exactly right, however large its numbers are.
2. The sign's carrier is written first, and it never matters which number ran into which.
3. Every page starts with numbers and signs that can all cancel to zero.
4. A number only moves the way that its rule and its trail show, and a larger one is never quicker.
5. The working is what really happened: no number appears, changes or vanishes without a line in it.
6. I'm never left on a page with nothing that can merge.
7. The dog stays on the kitchen floor, and loses a life only to a number that's touching it.
8. No number is ever hidden under another.

## Other rules
- A page waits for the dog's first move. No sign starts on a trail, if there's a spot that isn't.
- The dog takes at most one step every 80 ms. A 1 takes one every 280 ms, a 9 every 600 ms, and the
  slowest, from 1,000 up, every 1,080 ms. Size and speed go by distance from zero.
- Of two keys that come before the dog is ready, the later one counts.
- A number with two digits is two tiles wide. From 100 it's five wide and three tall, from 1,000 seven
  wide, and from 10,000 nine, where it stops growing.
- The dog, the numbers, the signs and the captions are drawn over the trails, and nothing else is.
- A caption shows a merger's sum or a bite's CHOMP! for 1.2 s, whole or not at all. It's left out
  while the two rows above and the two below are all taken.
- The margin shows the latest eight rows of the working.
- A number picks up a sign that any part of it steps onto, and bites a dog that any part covers.
- If a carrier touches two numbers at once, it merges with the one that's been in the kitchen longer.
  Between two that both started the page, it takes the one that comes first in the page's answer.
- A merger's answer appears where its first number was. If it would cover a number with no sign there,
  it takes the nearest tile that has room, and of those, the farthest from the dog.
- An answer carries nothing, and is harmless for 0.8 s. After a bite, every number is still and
  harmless for 1.8 s. Harmless numbers are drawn dim.
- A correction's twin comes in at the clear entrance that's farthest from the dog, and waits for 1.6 s.
  Its minus lands where the dog started.
- Looking at the answer and starting a page again are free. A page's best attempt counts, and every
  attempt that cleared it is printed. Nothing is saved between games.
- A window that's too small pauses the chase.
