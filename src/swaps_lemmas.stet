// Why counting in whole bundles misses no swap.
part of swaps

spec fn bundles_of(mix: [Fill], supplied: Denomination) -> Int {
  notes_of(mix, supplied.note) / supplied.bundle
}

// One of the numbers in `beyond_minimums`.
spec fn spare_bundles(mix: [Fill], supplied: Denomination) -> Int {
  bundles_of(mix, supplied) - supplied.fewest_bundles()
}

proof fn swap_gives_bundles(
  machine: Machine,
  mix: [Fill],
  other: [Fill],
  given: Size,
  gained: Size,
) {
  require machine.allows(mix), is_swap_between(machine, mix, other, given, gained)

  spec from = machine.denominations[given]
  spec to = machine.denominations[gained]
  spec money = (bundles_of(mix, from) - bundles_of(other, from)) * (from.note * from.bundle)
  claim every supplied in machine.denominations {
    notes_of(other, supplied.note)
      == (supplied.fewest_bundles() + spare_bundles(other, supplied)) * supplied.bundle
  }

  claim given != gained and from.fewest_bundles() <= bundles_of(other, from) < bundles_of(mix, from)
  claim money % (to.note * to.bundle) == 0
  claim bundles_of(other, to) == bundles_of(mix, to) + money / (to.note * to.bundle)

  prove every supplied in machine.denominations {
    notes_of(mix, supplied.note) % supplied.bundle == 0
      and notes_of(other, supplied.note) % supplied.bundle == 0
  } by {
    notes_are_whole_bundles(mix, supplied)
    notes_are_whole_bundles(other, supplied)
  }

  prove notes_of(mix, from.note) == bundles_of(mix, from) * from.bundle
  prove notes_of(other, from.note) == bundles_of(other, from) * from.bundle
  prove notes_of(mix, to.note) == bundles_of(mix, to) * to.bundle
  prove notes_of(other, to.note) == bundles_of(other, to) * to.bundle
  prove money == (bundles_of(other, to) - bundles_of(mix, to)) * (to.note * to.bundle)
}
