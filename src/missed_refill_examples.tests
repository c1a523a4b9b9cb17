// The owner's worked examples of what fails after a missed refill.
import server/scenarios
import ./worked_runs { expect_run }

test "one refusal on schedule doesn't hide what a missed refill would refuse" with scenarios {
  expect_run(
    options: "",
    fleet: `
      [{"name": "Market", "capacities": [20], "refill_days": 7, "insured_limit": 700,
        "denominations": [{"note": 100, "bundle": 1}],
        "payout": {"method": "fewest_notes", "max_notes": 20}}]
      `,
    rows: """
      machine,date,amount
      Market,2027-01-04,100
      Market,2027-01-05,100
      Market,2027-01-06,100
      Market,2027-01-07,100
      Market,2027-01-08,100
      Market,2027-01-09,100
      Market,2027-01-10,100
      Market,2027-01-11,100
      Market,2027-01-12,100
      Market,2027-01-13,100
      Market,2027-01-14,100
      Market,2027-01-15,100
      Market,2027-01-16,100
      Market,2027-01-17,100
      Market,2027-01-17,100

      """,
    output: """
      == Market ==
      15 withdrawals from 2027-01-04 to 2027-01-17, 7 days between refills

                                  Proposed
      Cassette 1                  7 x 100s
      Cash loaded                      700
      Idle at refill, on average         0
      Withdrawals refused                1

      Tried 8 mixes, which is every possibility.

      First to fail with the proposed mix:
      Amount  From day  Cash still inside  Times refused
         100         7                  0              1

      Next to fail if it misses a refill:
      Amount  From day  Cash still inside  Times refused
         100         8                  0             16

      PACKING SLIP: Market
      Cassette  Note  Bundles  Notes  Value
      1          100    7 x 1      7    700
      Total                        7    700

      Insured limit: 700
      Packed by: ______________  Checked by: ______________  Date: __________

      """,
  )
}

test "an amount that fails on schedule is only left out if a fresh load can't pay it"
    with scenarios {
  expect_run(
    options: "",
    fleet: `
      [{"name": "Harbour", "capacities": [10, 4], "refill_days": 2, "insured_limit": 400,
        "denominations": [{"note": 20, "bundle": 5},
                          {"note": 50, "bundle": 4}],
        "payout": {"method": "largest_first", "max_notes": 20}}]
      `,
    rows: """
      machine,date,amount
      Harbour,2027-01-04,60
      Harbour,2027-01-04,100
      Harbour,2027-01-04,40
      Harbour,2027-01-05,30
      Harbour,2027-01-05,100
      Harbour,2027-01-05,80
      Harbour,2027-01-05,40
      Harbour,2027-01-05,100
      Harbour,2027-01-06,40
      Harbour,2027-01-06,100
      Harbour,2027-01-07,20
      Harbour,2027-01-07,60

      """,
    output: """
      == Harbour ==
      12 withdrawals from 2027-01-04 to 2027-01-07, 2 days between refills

                                  Proposed
      Cassette 1                  10 x 20s
      Cassette 2                   4 x 50s
      Cash loaded                      400
      Idle at refill, on average       140
      Withdrawals refused                4

      Tried 7 mixes, which is every possibility.

      First to fail with the proposed mix:
      Amount  From day  Cash still inside  Times refused
          60         1                400              2
          30         2                260              1
         100         2                 40              1

      Next to fail if it misses a refill:
      Amount  From day  Cash still inside  Times refused
         100         3                  0              1
          20         4                  0              1

      PACKING SLIP: Harbour
      Cassette  Note  Bundles  Notes  Value
      1           20    2 x 5     10    200
      2           50    1 x 4      4    200
      Total                       14    400

      Insured limit: 400
      Packed by: ______________  Checked by: ______________  Date: __________

      """,
  )
}
