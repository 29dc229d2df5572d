# The Homework Is Hungry

The homework has crawled off the page and is chasing the dog around the kitchen. You're the dog.
Dodge so that the numbers run over signs and into one another, until they all cancel to zero.
There are ten pages. Each one that you clear shows its working, which is printed again when you quit.

    stet build
    tmp/main
    tmp/main --seed 84 --page 9    # the same homework every time, from page 9

It needs a UTF-8 terminal of at least 80 by 24.

## Playing

The arrows or WASD take a step, and run if held. Space pauses, `?` shows the page's answer, `r`
starts the page again, Enter turns it once it's cleared, and `q` quits.

- **Dots show where each number will go** if you stay still. An odd number closes the shorter gap to
  you first, across or up and down, and then charges. An even one goes diagonally until it's in line
  with you. A negative one always closes the longer gap. Furniture stops only you.
- **Larger numbers are slower,** and from 100 up they're huge.
- **A number that runs over +, − or × carries it** into the next number that it touches, even at a
  corner, and is written first: a 3 that carries − into an 8 makes -5. If both carry a sign, the
  greater goes first. Numbers with no sign just queue. Zero vanishes.
- **A wrong sum isn't the end.** When nothing can merge, the homework sends in a correction.
- **You have three lives a page.** A page earns a star for being cleared, one for no corrections and
  one for no bites.

## What's proved

- Every sum is exact, however large its numbers. A lone carrier is written first, two carriers follow
  the fixed rule, and the answer doesn't depend on which ran into which. Finding the numbers that
  touch, and writing the sum out, are only tested.
- Every exercise's numbers and signs make zero, and none is zero before the end. Scattering a page's
  exercises around the kitchen is only tested.
- Each step that a number takes follows the rule for its value, and brings it closer to the tile that
  it's chasing. A number that's farther from zero is never given a quicker pace. That it chases the
  dog's tile, keeps that pace and matches the drawn trail is only tested.
- After every moment of a chase, either the page is cleared or there are two numbers and a sign.
- The dog never leaves the floor. It loses one life at a time, and only to a number that covers its
  tile. Which tiles the furniture and a large number cover is only tested.

The proofs cover the calls that return. Nothing proves that the game can't panic.

## What's only tested

- In random play, the working accounts for every number and sign that appears or vanishes.
- A search finds key presses, at five a second, that clear each of the ten pages with no bite and no
  correction, for a few seeds.
- The stars, the screens, the keys and the printed working. test/run.py clears a page in the built
  program.
