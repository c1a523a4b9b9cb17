// The orders that a local search starts from and moves to. All of them fit the machine.
import ./machine { Machine }
import ./packing { Order, beyond_minimums, fits, smallest_order }

// A favored note starts with this many bundles for each one of the others.
const favored_share = 6

// An exchange gives up at most this many bundles.
const max_exchanged = 3

// Full machines for each set of denominations that there are cassettes for: one that shares the
// room evenly, and one that favors each note in the set. The empty set gives just the minimums.
pub fn starting_orders(machine: Machine) -> List<Order> {
  var sets: List<Order> = [smallest_order(machine)]
  for kind in 0..machine.denominations.size {
    sets.append(sets.map(set => with_bundles(set, kind, 1)).filter(set => fits(machine, set)))
  }

  var seeds = copy sets
  for set in sets {
    for kind, bundles in set {
      if bundles > 0 { seeds.push(with_bundles(set, kind, favored_share)) }
    }
  }

  seeds.filter(seed => fits(machine, seed)).map(seed => scaled_up(machine, seed))
}

// A valid current mix, topped up to the minimums. It's none if there's no room for that.
pub fn current_order(machine: Machine) -> Order? {
  current = try machine.valid_current()
  order = beyond_minimums(machine, current).map(bundles => Size(max(bundles, 0)))
  if fits(machine, order) { order } else { none }
}

// Adds to each of an order's notes in turn, by an eighth or so, until no more fits.
fn scaled_up(machine: Machine, take order: Order) -> Order {
  loop {
    before = copy order
    for kind, bundles in before {
      order[kind] = most_that_fits(machine, order, kind, bundles + bundles.ceil_div(8))
        else panic("the order fits as it is")
    }

    if order == before { return order }
  }
}

// A power of two, so that halving it ends at one bundle.
pub fn longest_step(order: Order) -> Size {
  var step = 1
  while order.any(bundles => bundles > 2 * step) { step *= 2 }
  step
}

// The orders with `step` bundles more or fewer of one note. What's added may come at the cost of
// another note: either as little of it as makes room, or about the same amount of money.
pub fn steps_from(machine: Machine, order: Order, step: Size) -> List<Order> {
  var orders = List<Order>()
  for kind, supplied in machine.denominations {
    orders.push(with_fewer(order, kind, step))
    if step > machine.insured_limit / supplied.bundle_value() { continue }

    raised = with_bundles(order, kind, order[kind] + step)
    orders.push(raised)
    for other, traded in machine.denominations {
      if other == kind or order[other] == 0 { continue }
      if most_that_fits(machine, raised, other, order[other]) is some(kept) {
        orders.push(with_bundles(raised, other, kept))
      }

      same_money = step * supplied.bundle_value() / traded.bundle_value()
      orders.push(with_fewer(raised, other, same_money))
      orders.push(with_fewer(raised, other, same_money + 1))
    }
  }

  orders.filter(each => fits(machine, each))
}

// The orders that differ by one bundle in any number of notes.
pub fn nudges_from(machine: Machine, order: Order) -> List<Order> {
  var orders: List<Order> = [order.map(bundles => Size(max(bundles - 1, 0)))]
  for kind, bundles in order {
    for lowest in copy orders {
      for more in lowest[kind] + 1..=bundles + 1 {
        nudged = with_bundles(lowest, kind, more)
        if fits(machine, nudged) { orders.push(nudged) }
      }
    }
  }

  orders
}

// The orders that give up a few bundles of one note for about the same money in another, or as much
// of that as fits. That may be five bundles for two, which no step or nudge tries.
pub fn exchanges_from(machine: Machine, order: Order) -> List<Order> {
  var orders = List<Order>()
  for kind, given in machine.denominations {
    for count in 1..=min(order[kind], max_exchanged) {
      lowered = with_fewer(order, kind, count)
      for other, taken in machine.denominations {
        if other == kind { continue }
        same_money = count * given.bundle_value() / taken.bundle_value()
        for added in same_money..=same_money + 1 {
          bundles = most_that_fits(machine, lowered, other, order[other] + added)
            else panic("less than an order that fits will fit too")
          orders.push(with_bundles(lowered, other, bundles))
        }
      }
    }
  }

  orders
}

// The most bundles of one note, up to `ceiling`, that fit beside the rest of an order. Returns none
// if the rest doesn't fit by itself.
fn most_that_fits(machine: Machine, order: Order, kind: Size, ceiling: Size) -> Size? {
  var fitting = -1, too_many = ceiling + 1
  while too_many - fitting > 1 {
    middle = (fitting + too_many) / 2
    if fits(machine, with_bundles(order, kind, middle)) {
      fitting = middle
    } else {
      too_many = middle
    }
  }

  Size.of(fitting)
}

fn with_bundles(order: Order, kind: Size, bundles: Size) -> Order {
  var changed = copy order
  changed[kind] = bundles
  changed
}

// Removes that many bundles, or all there are.
fn with_fewer(order: Order, kind: Size, bundles: Size) -> Order {
  with_bundles(order, kind, max(order[kind] - bundles, 0))
}
