// Looks for the order with the best score. It tries them all if there are few enough. Otherwise it
// starts from each set of denominations and from the current mix, and moves bundles for as long as
// that helps.
import parallel
import ./current_mix { current_or_swaps_refuse_at_least, kept_though_short, overlooks_no_swap }
import ./history { Period }
import ./machine { Fill, Machine, Mix, notes_of }
import ./moves
import ./packing { Order, fits, has_order, one_order_has_the_same_notes, pack, smallest_order }
import ./replay { Extras, Score, mix_refuses, refuses_at_least }
import ./swaps { swaps_from }

// Every order is tried if that means replaying no more than this many withdrawals, which takes a
// second or two. It's a count and not a time, so that the same input always gives the same plan.
const exhaustive_budget = 100_000_000

// Packing and remembering an order takes about as long as replaying this many withdrawals.
const cost_of_an_order = 500

// A local search sweeps from this many of the best starting orders, and polishes this many of the
// best results.
const start_count = 64
const finalist_count = 8

pub data Effort { mixes_tried: Size, is_exhaustive: Bool }

// `mix` is the best order, once it's packed.
pub data Outcome { order: Order, mix: Mix, effort: Effort, tried: List<Order> }

data Trial { order: Order, score: Score }

// Whether this is how many past withdrawals an order refuses, however it's packed.
spec fn order_refuses(machine: Machine, periods: [Period], order: [Size], refused: Int) -> Bool {
  every mix: Mix {
    if machine.allows(mix) and has_order(machine, mix, order) {
      mix_refuses(machine, mix, periods, refused)
    }
  }
}

type Search {
  machine: read Machine,
  periods: [Period],
  extras: Extras? = none,
  scores: Map<Order, Score> = Map(),
}
  claim every order, score in @scores { order_refuses(@machine, @periods, order, score.refused) }

// The machine's minimums have to be possible.
pub fn best_order(
  machine: Machine,
  periods: [Period],
  budget: Size = exhaustive_budget,
) -> Outcome {
  claim machine.allows(result.mix) and machine.meets_minimums(result.mix)

  // However the rest of the search goes, it misses no swap that could replace a short current mix.
  claim overlooks_no_swap(machine, periods, result.mix)

  var search = Search { machine, periods }
  cost = periods.sum(period => period.withdrawals.size) + cost_of_an_order
  all_orders = every_order(machine, max_orders: budget / cost)
  found = if all_orders is some(orders) { search.best_of(orders) } else { search.explore() }
  best = search.try_swaps(found)
  effort = Effort { mixes_tried: search.scores.size, is_exhaustive: all_orders is not none }
  Outcome {
    order: best.order,
    mix: packed(machine, best.order),
    effort,
    tried: search.scores.keys(),
  }
}

// Searches again with these extra customers, given what `best_order` found without them. It tries
// every order if that did. Otherwise it starts from that one's best too, so it can't end up worse.
pub fn best_order_with_extras(
  machine: Machine,
  periods: [Period],
  extras: Extras,
  without: Outcome,
) -> Outcome {
  claim machine.allows(result.mix) and machine.meets_minimums(result.mix)

  var search = Search { machine, periods, extras }
  best = if without.effort.is_exhaustive {
    search.best_of(without.tried)
  } else {
    polished = search.polish(search.best_of([without.order]))
    explored = search.explore()
    search.best_of([polished.order, explored.order])
  }

  tried = Set.of(without.tried + search.scores.keys()).keys()
  effort = Effort { ..without.effort, mixes_tried: tried.size }
  Outcome { order: best.order, mix: packed(machine, best.order), effort, tried }
}

fn packed(machine: Machine, order: Order) -> Mix {
  claim machine.allows(result)
    and machine.meets_minimums(result)
    and has_order(machine, result, order)

  pack(machine, order) else panic("only orders that fit are tried")
}

// Counts like an odometer. Once an order doesn't fit, no larger one does, so that wheel rolls over.
// Returns none if there are more than `max_orders`.
fn every_order(machine: Machine, max_orders: Size) -> List<Order>? {
  var order = smallest_order(machine)
  var orders: List<Order> = [order], kind = 0
  while kind < order.size {
    if orders.size > max_orders { return none }
    order[kind] += 1
    if fits(machine, order) {
      orders.push(order)
      kind = 0
    } else {
      order[kind] = 0
      kind += 1
    }
  }

  orders
}

fn Search.explore(edit self) -> Trial {
  claim order_refuses(@machine, @periods, result.order, result.score.refused)

  starts = @ranked(moves.starting_orders(@machine))
  swept = starts.first_items(start_count).map(start => @sweep(start).order)
  finalists = @ranked(swept)
  var polished = finalists.first_items(finalist_count).map(finalist => @polish(finalist).order)

  // The current mix may be kept unless it's beaten, so it has to be polished however it ranks.
  if moves.current_order(@machine) is some(current) {
    polished.push(@polish(@best_of([current])).order)
  }

  @best_of(polished)
}

// If a short current mix would be kept over `found`, tries every swap that would meet the minimums.
fn Search.try_swaps(edit self, found: Trial) -> Trial {
  proved require order_refuses(@machine, @periods, found.order, found.score.refused)
  claim order_refuses(@machine, @periods, result.order, result.score.refused)
  claim current_or_swaps_refuse_at_least(@machine, @periods, result.score.refused)

  current = kept_though_short(@machine, @periods, found.score.refused) else return found
  best = @best_of([copy found.order] + swaps_from(@machine, current))
  if best.score.beats(found.score) { @polish(best) } else { found }
}

// Takes long steps while they help, and then shorter ones, down to a single bundle.
fn Search.sweep(edit self, start: Trial) -> Trial {
  claim result == start or order_refuses(@machine, @periods, result.order, result.score.refused)

  var best = start, step = moves.longest_step(start.order)
  while step > 0 {
    next = @best_of([copy best.order] + moves.steps_from(@machine, best.order, step))
    if next.score.beats(best.score) { best = next } else { step /= 2 }
  }

  best
}

// Goes on until neither a sweep nor a small change to several notes at once helps.
fn Search.polish(edit self, start: Trial) -> Trial {
  claim result == start or order_refuses(@machine, @periods, result.order, result.score.refused)
  claim result.score.refused <= start.score.refused

  var best = start
  loop {
    nearby = moves.nudges_from(@machine, best.order) + moves.exchanges_from(@machine, best.order)
    next = @sweep(@best_of([copy best.order] + nearby))
    if not next.score.beats(best.score) { return best }
    best = next
  }
}

fn Search.best_of(edit self, orders: [Order]) -> Trial {
  claim order_refuses(@machine, @periods, result.order, result.score.refused)
  claim every order in orders {
    every mix: Mix {
      if @machine.allows(mix) and has_order(@machine, mix, order) {
        refuses_at_least(@machine, mix, @periods, result.score.refused)
      }
    }
  }

  @ranked(orders)[0]
}

// Replays the orders that are new, and returns each order once, best first. The earlier wins a tie.
fn Search.ranked(edit self, orders: [Order]) -> List<Trial> {
  claim every trial in result {
    order_refuses(@machine, @periods, trial.order, trial.score.refused)
  }

  claim every order in orders {
    any trial in result { trial.order == order }
  }

  claim every trial in result { result[0].score.refused <= trial.score.refused }

  different = Set.of(orders).keys()
  untried = different.filter(order => not @scores.has(order))
  scores = parallel.map(untried, order => replay_order(@machine, @periods, @extras, order))
  for i, order in untried { @scores[order] = scores[i] }

  var trials = different.map(order => Trial {
    order,
    score: @scores.get(order) else panic("every order has been replayed"),
  })

  trials.sort_with((a, b) => a.score.beats(b.score))
  trials
}

fn replay_order(machine: Machine, periods: [Period], extras: Extras?, order: Order) -> Score {
  claim order_refuses(machine, periods, order, result.refused)

  mix = packed(machine, order)
  prove every other: Mix {
    if machine.allows(other) and has_order(machine, other, order) {
      every note: Int { notes_of(other, note) == notes_of(mix, note) }
    }
  } by {
    if machine.allows(other) and has_order(machine, other, order) {
      one_order_has_the_same_notes(machine, other, mix, order)
    }
  }

  replay.score(machine, mix, periods, extras)
}
