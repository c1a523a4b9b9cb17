// Looks for the order with the best score.
import parallel
import ./history { Period }
import ./machine { Machine }
import ./packing { Order, pack }
import ./replay { Score }

pub data Outcome { order: Order, mixes_tried: Size }

data Trial { order: Order, score: Score }

type Search { machine: read Machine, periods: [Period], scores: Map<Order, Score> = Map() }

pub fn best_order(machine: Machine, periods: [Period]) -> Outcome {
  var search = Search { machine, periods }
  best = search.best_of(every_order(machine))
  Outcome { order: best.order, mixes_tried: search.scores.size }
}

fn fits(machine: Machine, order: Order) -> Bool { pack(machine, order) is not none }

// Counts like an odometer. Once an order doesn't fit, no larger one does, so that wheel rolls over.
fn every_order(machine: Machine) -> List<Order> {
  var order = List.filled(machine.denominations.size, Size(0))
  var orders: List<Order> = [order], kind = 0
  while kind < order.size {
    order[kind] += 1
    if fits(machine, order) {
      orders.push(order)
      kind = 0
    } else {
      order[kind] = 0
      kind += 1
    }
  }

  orders
}

// Replays the orders that are new, and returns the best of them all. The first wins a tie.
fn Search.best_of(edit self, orders: [Order]) -> Trial {
  untried = Set.of(orders.filter(order => not @scores.has(order))).keys()
  scores = parallel.map(untried, order => {
    mix = pack(@machine, order) else panic("only orders that fit are tried")
    replay.score(mix, @machine.payout, @periods)
  })

  for i, order in untried { @scores[order] = scores[i] }

  var best: Trial? = none
  for order in orders {
    score = @scores.get(order) else panic("every order has been replayed")
    if best is some(leader) and not score.beats(leader.score) { continue }
    best = Trial { order, score }
  }

  best else panic("there's at least one order")
}
