// What the claims about a search say of its scores. Only claims use this.
part of search

// Whether this is how many past withdrawals an order refuses, however it's packed.
spec fn order_refuses(machine: Machine, periods: [Period], order: [Size], refused: Int) -> Bool {
  every mix: Mix {
    if machine.allows(mix) and has_order(machine, mix, order) {
      mix_refuses(machine, mix, periods, refused)
    }
  }
}

// Whether this many refusals are no more than the current mix has, or else no more than any swap
// that would make it up.
spec fn is_no_worse_than_swaps(machine: Machine, periods: [Period], refused: Int) -> Bool {
  now = machine.current else return true
  every other: Mix {
    if machine.allows(now) and is_swap_to_minimums(machine, now, other) {
      refuses_at_least(machine, now, periods, refused)
        or refuses_at_least(machine, other, periods, refused)
    }
  }
}

// Whether this mix refuses that few.
pub spec fn rivals_swaps(machine: Machine, mix: [Fill], periods: [Period]) -> Bool {
  opaque
  any refused: Int {
    mix_refuses(machine, mix, periods, refused)
      and is_no_worse_than_swaps(machine, periods, refused)
  }
}
