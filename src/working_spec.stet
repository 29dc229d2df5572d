// What it means for the working to be what really happened. Only claims use this.
import ./arithmetic { Sign }
import ./chase { Chase }
import ./working_line { WorkingLine }

// Something that a kitchen can hold several of.
pub spec type Item = number(Int) | sign(Sign)

// Whether the lines that have been added to the working explain the change in the kitchen.
pub spec fn explains(before: Chase, after: Chase) -> Bool {
  // Nothing that was written has changed.
  before.working.is_prefix_of(after.working)
    // No number or sign has appeared, changed or vanished without a line.
    and (every item: Item {
      in_kitchen(after, item) == on_paper(before, after.working, item)
    })
    // Each new line only uses what the lines above it had left.
    and every at in before.working.size..after.working.size {
      every item: Item {
        used(after.working[at], item) <= on_paper(before, after.working[..at], item)
      }
    }
}

// How many of this item there really are.
pub spec fn in_kitchen(chase: Chase, item: Item) -> Int {
  match item {
    :number(n) => chase.pursuers.count(each => each.number.value() == n)
    :sign(sign) => chase.floor.count(token => token.sign == sign)
      + chase.pursuers.count(each => each.carried is some(token) and token.sign == sign)
  }
}

// How many there should be, once the working has grown from the one in `before` to this.
spec fn on_paper(before: Chase, working: [WorkingLine], item: Item) -> Int {
  in_kitchen(before, item) + net_gain(working, item) - net_gain(before.working, item)
}

spec fn net_gain(working: [WorkingLine], item: Item) -> Int {
  working.sum(line => brought(line, item) - used(line, item))
}

// How many of this item a line takes away.
pub spec fn used(line: WorkingLine, item: Item) -> Int {
  :merger(sum) = line else return 0
  match item {
    :number(n) => one_if(sum.left.value() == n) + one_if(sum.right.value() == n)
    :sign(sign) => one_if(sum.sign == sign)
  }
}

// How many of this item a line brings in. An answer of zero brings nothing.
pub spec fn brought(line: WorkingLine, item: Item) -> Int {
  match line {
    :merger(sum) => one_if(item is :number(n) and n == sum.answer.value() and n != 0)
    :extra_twin(twin) => one_if(item is :number(n) and n == twin.value())
    :extra_minus => one_if(item is :sign(:minus))
  }
}

spec fn one_if(condition: Bool) -> Int {
  if condition { 1 } else { 0 }
}
