fn picked(method: Method, stock: [(Int, Int)], amount: Size, max_notes: Int = 40) -> List<Int>? {
  piles = stock.map(((note, count)) => Pile { note, count })
  var picks = List.filled(piles.size, -1)
  rule = Rule { method, max_notes }
  if rule.pick(piles, amount, edit picks) { picks } else { none }
}

test "largest first can't pay sixty until the fifties are gone" {
  expect picked(:largest_first, [(50, 9), (20, 9)], 60) is none
  expect picked(:largest_first, [(50, 0), (20, 9)], 60) == [0, 3]
  expect picked(:largest_first, [(50, 1), (20, 9)], 110) == [1, 3]
}

test "fewest notes gives up a large note when that helps" {
  expect picked(:fewest_notes, [(50, 9), (20, 9)], 60) == [0, 3]
  expect picked(:fewest_notes, [(50, 9), (20, 9), (1, 99)], 60) == [0, 3, 0]
  expect picked(:fewest_notes, [(50, 9), (20, 2)], 60) is none
}

test "of two payouts with equally few notes, the one with more large notes is used" {
  expect picked(:fewest_notes, [(50, 9), (20, 9), (5, 9)], 60) == [1, 0, 2]
}

test "a payout has to fit through the slot" {
  method = each(Method.all)
  expect picked(method, [(10, 99)], 400) == [40]
  expect picked(method, [(10, 99)], 410) is none
  expect picked(method, [], 10) is none
}

test "a large odd amount is refused without trying every combination" {
  stock = [(500, 3000), (200, 3000), (100, 3000), (50, 3000), (20, 3000), (10, 3000), (5, 0)]
  expect picked(:fewest_notes, stock, 500_005, max_notes: 100_000) is none
}

type Few = Int where 0 <= it <= 4
type Gap = Int where 1 <= it <= 6
type Small = Int where 1 <= it <= 50

test "fewest notes agrees with trying every combination" (
  gaps: [Gap; 3],
  counts: [Few; 3],
  amount: Small,
  max_notes: Gap,
) {
  notes = [gaps[0] + gaps[1] + gaps[2], gaps[0] + gaps[1], gaps[0]]
  var ways = List<List<Int>>()
  for a in 0..=counts[0] {
    for b in 0..=counts[1] {
      for c in 0..=counts[2] {
        total = a * notes[0] + b * notes[1] + c * notes[2]
        if total == amount and a + b + c <= max_notes { ways.push([a, b, c]) }
      }
    }
  }

  stock = List.filled_by(3, i => (notes[i], Int(counts[i])))
  expect picked(:fewest_notes, stock, amount, max_notes)
    == ways.min_by(way => (way.sum(), -way[0], -way[1]))
}

type Banknote = Int where 0 <= it <= 9
type Supply = few(Few) | plenty
type Large = Int where 100_000 <= it <= 1_000_000

// A test only gets so many steps, and going through every count of each note would take far more.
test "with no real limit on notes, a large amount is settled quickly whichever notes run low" (
  cassettes: [(Banknote, Supply); 6],
  amount: Large,
) {
  var stock = List<(Int, Int)>()
  for banknote, note in [500, 200, 100, 50, 25, 20, 10, 5, 2, 1] {
    if cassettes.first_where(cassette => cassette.0 == banknote) is some((_, supply)) {
      stock.push((note, if supply is :few(count) { Int(count) } else { 1_000_000 }))
    }
  }

  for asked in amount..amount + 10 {
    picks = picked(:fewest_notes, stock, asked, max_notes: 1_000_000)
    if picks is some(counts) {
      expect List.filled_by(stock.size, i => counts[i] * stock[i].0).sum() == asked
    } else {
      expect not stock.any(((note, count)) => asked % note == 0 and asked / note <= count)
    }
  }
}
