# Notes

## Open questions
SPEC.md leaves these open. Each is decided for now as it says here.
- **What if neither number carries a sign?** There's no sum to do, so they don't merge. The one that
  would have moved waits.
- **What's the fixed rule when both carry one?** The greater number is written first, with its sign.
  Between equal numbers, minus beats times, and times beats plus. The unused sign goes back to where
  it lay.
- **What if a carrier runs over a second sign?** It keeps the first, and the second stays there.
- **What if wrong sums leave nothing that can cancel?** Once no merger is possible, a correction
  arrives, which costs a star: a twin for a lone number, and a minus sign if the kitchen has none.

## Rules that must always hold
1. Every sum is exactly right, however large its numbers are.
2. The sign's carrier is written first, and it never matters which number ran into which.
3. Every page starts with numbers and signs that can all cancel to zero.
4. A number only moves the way that its rule and its trail show, and a larger one is never quicker.
5. The working is what really happened: no number appears, changes or vanishes without a line in it.
6. I'm never left on a page with nothing that can merge.
7. The dog stays on the kitchen floor, and loses a life only to a number that's touching it.
