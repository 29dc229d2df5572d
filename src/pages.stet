// The ten pages of the homework. Each has its own shape of exercise, with numbers from the seed.
import random { Rng }
import ./arithmetic { Sign, Sum }
import ./exercise { Ending, Exercise }
import ./term { Term }

pub const count = 10

pub type PageNumber = Int where 1 <= it <= count

pub data Page {
  title: Text,
  tip: Text,
  exercises: List<Exercise>,
  // Signs that the answer doesn't use.
  decoys: List<Sign> = [],
}

pub fn Page.numbers(self) -> List<Int> { @exercises.flat_map(each => each.numbers()) }

pub fn Page.signs(self) -> List<Sign> { @exercises.flat_map(each => each.signs()) + @decoys }

pub fn Page.answer(self) -> List<Sum> { @exercises.flat_map(each => each.answer()) }

fn chain(first: Int, links: [(Sign, Int)], ending: Ending = :subtract_twin) -> Exercise {
  var start = Term.number(first)
  for (sign, number) in links { start = :step(start, sign, :number(number)) }
  Exercise.ending_in_zero(start, ending) else panic("no page's numbers reach zero early")
}

pub fn write(number: PageNumber, edit rng: Rng) -> Page {
  // The three ranges don't overlap, so that no two are twins and no difference is zero.
  (low, middle, high) = (rng.between(2, 3), rng.between(4, 6), rng.between(7, 9))

  match number {
    1 => Page {
      title: "Taking away",
      tip: "Move so that a dotted trail crosses the −. Then lead the twins together.",
      exercises: [chain(middle, [])],
    }
    2 => Page {
      title: "Opposites",
      tip: "Negative numbers come the long way first. Keep both of these off the ×.",
      exercises: [chain(middle, [], :add_opposite)],
      decoys: [:times],
    }
    3 => Page {
      title: "Adding up",
      tip: "Stand well back, between two numbers' columns, and they close in on each other.",
      exercises: [chain(low, [(:plus, middle)])],
    }
    4 => Page {
      title: "Who goes first?",
      tip: "The carrier is written first, so it matters who fetches a −.",
      exercises: [chain(high, [(:minus, low)])],
    }
    5 => Page {
      title: "Times tables",
      tip: "Larger numbers are wider and slower. Let the quick ones come to them.",
      exercises: [chain(middle, [(:times, high)])],
    }
    6 => Page {
      title: "Two of a kind",
      tip: "Numbers with no sign just queue up. Run around them to shuffle the queue.",
      exercises: [chain(low, []), chain(high, [])],
    }
    7 => Page {
      title: "Below zero",
      tip: "When both carry a sign, the greater goes first, and the other sign goes back.",
      exercises: [chain(low, [(:minus, high)], :add_opposite)],
      decoys: [:times],
    }
    8 => Page {
      title: "Show your working",
      tip: "Four numbers take three sums. Work it out before you move.",
      exercises: [chain(low, [(:times, high), (:minus, middle)])],
    }
    9 => Page {
      title: "Long multiplication",
      tip: "Something huge has got out. It picks up any sign that it touches.",
      exercises: [chain(high, [(:times, rng.between(15, 19))])],
    }
    10 => Page {
      title: "The exam",
      tip: "Two questions at once. You may turn over your paper.",
      exercises: [chain(low, [(:times, high)]), chain(middle, [], :add_opposite)],
    }
  }
}
