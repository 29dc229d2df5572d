// An exercise is a chain of sums that ends in zero, such as 3 + 4 = 7 and then 7 − 7 = 0. A page
// scatters its exercises' numbers and signs around the kitchen, so it always has an answer.
import big { Integer }
import ./arithmetic { Sign, Sum, exact }

// The running total carries `sign` into `number`.
pub data Link { sign: Sign, number: Int }

spec fn total(first: Int, links: [Link]) -> Int {
  last = links.last() else return first
  exact(total(first, links[..links.size - 1]), last.sign, last.number)
}

pub type Exercise { pub readonly first: Int, pub readonly links: List<Link> }
  // Its numbers and signs make zero, using each exactly once.
  claim @links.size > 0 and total(@first, @links) == 0
  // No number is a zero, or becomes one early, which would vanish and leave the rest behind.
  claim every at, link in @links { link.number != 0 and total(@first, @links[..at]) != 0 }

// Whether an exercise's last number is its running total, or that total's opposite.
pub type Ending = subtract_twin | add_opposite

// Adds the last link, which cancels the rest. Returns none if there's a zero before that.
pub fn Exercise.ending_in_zero(first: Int, links: [Link], ending: Ending) -> Exercise? {
  var running = first
  for at, link in links {
    invariant running == total(first, links[..at])
    invariant every done in 0..at { links[done].number != 0 and total(first, links[..done]) != 0 }

    if running == 0 or link.number == 0 { return none }
    running = match link.sign {
      :plus => running + link.number
      :minus => running - link.number
      :times => running * link.number
    }
  }

  if running == 0 { return none }
  last = match ending {
    :subtract_twin => Link { sign: :minus, number: running }
    :add_opposite => Link { sign: :plus, number: -running }
  }

  Exercise { first, links: links + [last] }
}

pub fn Exercise.numbers(self) -> List<Int> { [@first] + @links.map(link => link.number) }

pub fn Exercise.signs(self) -> List<Sign> { @links.map(link => link.sign) }

// The mergers that solve it, in order.
pub fn Exercise.answer(self) -> List<Sum> {
  var sums = List<Sum>(), running = Integer.from_int(@first)
  for link in @links {
    sum = Sum.new(running, link.sign, Integer.from_int(link.number))
    running = sum.answer
    sums.push(sum)
  }

  sums
}
