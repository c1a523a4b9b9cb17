import ./samples { mix_of, small_machine }

test "a slip lists every cassette, including an empty one" {
  machine = small_machine([2000, 2000, 2000])
  expect write(machine, mix_of([(20, 1200), (10, 0), (50, 30)])) == """
    PACKING SLIP: Kiosk
    Cassette   Note   Bundles  Notes   Value
    1            20  120 x 10  1,200  24,000
    2         empty
    3            50    3 x 10     30   1,500
    Total                      1,230  25,500

    Insured limit: 100,000
    Packed by: ______________  Checked by: ______________  Date: __________

    """
}
