// What it means for an answer to cancel a page. Only claims use this.
import ./arithmetic { Sign, Sum }

// Whether these sums, worked in order, use up every number and sign, and nothing else.
pub spec fn cancels(numbers: [Int], signs: [Sign], sums: [Sum]) -> Bool {
  sums.map(sum => sum.sign) == signs
    and can_be_worked(numbers, sums)
    // A zero vanishes, so no sum can use one.
    and (every sum in sums { uses(sum, 0) == 0 })
    and leaves_only(0, numbers, sums)
}

// Whether each sum only uses numbers that the ones before it have left.
pub spec fn can_be_worked(numbers: [Int], sums: [Sum]) -> Bool {
  every at in 0..sums.size {
    every n: Int { uses(sums[at], n) <= remaining(n, numbers, sums[..at]) }
  }
}

pub spec fn leaves_only(total: Int, numbers: [Int], sums: [Sum]) -> Bool {
  every n: Int { remaining(n, numbers, sums) == one_if(n == total) }
}

// How many of the number `n` there are, once these sums have been worked.
pub spec fn remaining(n: Int, numbers: [Int], sums: [Sum]) -> Int {
  numbers.count(number => number == n)
    + sums.sum(sum => one_if(sum.answer.value() == n) - uses(sum, n))
}

pub spec fn uses(sum: Sum, n: Int) -> Int {
  one_if(sum.left.value() == n) + one_if(sum.right.value() == n)
}

spec fn one_if(condition: Bool) -> Int {
  if condition { 1 } else { 0 }
}

// Two sides that each work down to one number can be worked one after the other, and then merged.
pub proof fn sides_join(
  left: [Int],
  left_sums: [Sum],
  right: [Int],
  right_sums: [Sum],
  last: Sum,
  numbers: [Int],
) {
  require can_be_worked(left, left_sums) and leaves_only(last.left.value(), left, left_sums)
  require can_be_worked(right, right_sums) and leaves_only(last.right.value(), right, right_sums)
  require numbers == left + right or numbers == right + left
  claim can_be_worked(numbers, left_sums + right_sums + [last])
  claim leaves_only(last.answer.value(), numbers, left_sums + right_sums + [last])

  spec sums = left_sums + right_sums + [last]

  prove every at in 0..sums.size {
    every n: Int { uses(sums[at], n) <= remaining(n, numbers, sums[..at]) }
  } by {
    if at < left_sums.size {
      // So far, only the left side has been worked.
      prove sums[..at] == left_sums[..at] + right_sums[..0]
    } else {
      adds_up(n, left, left_sums, right, right_sums[..at - left_sums.size], numbers)
    }
  }
}

proof fn adds_up(
  n: Int,
  left: [Int],
  left_sums: [Sum],
  right: [Int],
  right_sums: [Sum],
  numbers: [Int],
) {
  require numbers == left + right or numbers == right + left
  claim remaining(n, numbers, left_sums + right_sums)
    == remaining(n, left, left_sums) + remaining(n, right, right_sums)
}
