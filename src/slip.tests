import ./machine { Denomination }
import ./model { model_count }
import ./model_output { model_slip, plain_lines }
import ./samples { mix_of, small_machine, with_minimums }

test "a slip lists every cassette, including an empty one" {
  machine = small_machine([2000, 2000, 2000])
  expect write(machine, mix_of([(20, 1200), (10, 0), (50, 30)])) == """
    PACKING SLIP: Kiosk
    Cassette   Note   Bundles  Notes   Value
    1            20  120 x 10  1,200  24,000
    2         empty
    3            50    3 x 10     30   1,500
    Total                      1,230  25,500

    Insured limit: 100,000
    Packed by: ______________  Checked by: ______________  Date: __________

    """
}

type BundleSize = Int where 1 <= it <= 1200
type Kind = Int where 0 <= it <= 2
type Bundles = Int where 0 <= it <= 800
type Cassettes = List<(Kind, Bundles)> where 1 <= it.size <= 12

test "a slip's rows and totals are those of its mix, whatever each note's bundle is" (
  sizes: [BundleSize; 3],
  cassettes: Cassettes,
) {
  notes = [50, 2000, 5]
  var machine = small_machine(List.filled(cassettes.size, 1_000_000), 1_000_000_000_000)
  machine.denominations = List.filled_by(3, i => Denomination { note: notes[i], bundle: sizes[i] })
  mix = mix_of(cassettes.map(((kind, bundles)) => (notes[kind], bundles * sizes[kind])))
  expect plain_lines(write(machine, mix)) == model_slip(machine, mix)
}

type Offset = Int where -1 <= it <= 1
type FewBundles = Int where 0 <= it <= 150

// Each minimum is none, or within one note of what the mix has in all of its cassettes.
test "a slip says that it's short of a minimum just when it is" (
  cassettes: [(Kind, FewBundles); 4],
  offsets: [Offset?; 3],
) {
  notes = [50, 2000, 5]
  var machine = small_machine([1500; 4], 1_000_000_000_000)
  machine.denominations = notes.map(note => Denomination { note, bundle: 10 })
  mix = mix_of(cassettes.map(((kind, bundles)) => (notes[kind], bundles * 10)))
  minimums = List.filled_by(3, kind => {
    offset = offsets[kind] else return 0
    max(model_count(mix, notes[kind]) + offset, 0)
  })

  machine = with_minimums(machine, minimums)
  lines = plain_lines(write(machine, mix))
  expect lines.count(line => line.starts_with("Short")) == offsets.count(offset => offset == 1)
  expect lines == model_slip(machine, mix)
}
