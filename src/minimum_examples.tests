// The owner's worked examples of planning with a minimum of a note.
import server/scenarios
import ./worked_runs { expect_run }

test "a minimum is rounded up to whole bundles" with scenarios {
  expect_run(
    options: "",
    fleet: `
      [{"name": "Market", "capacities": [20, 8], "refill_days": 2, "insured_limit": 2000,
        "denominations": [{"note": 20, "bundle": 10, "at_least": 0},
                          {"note": 50, "bundle": 4, "at_least": 5}],
        "payout": {"method": "fewest_notes", "max_notes": 20}}]
      `,
    rows: """
      machine,date,amount
      Market,2027-01-04,100
      Market,2027-01-04,60
      Market,2027-01-05,200
      Market,2027-01-05,40

      """,
    output: """
      == Market ==
      4 withdrawals from 2027-01-04 to 2027-01-05, 2 days between refills

                                  Proposed
      Cassette 1                  10 x 20s
      Cassette 2                   8 x 50s
      Cash loaded                      600
      Idle at refill, on average       200
      Withdrawals refused                0

      Tried 8 mixes, which is every possibility.

      The proposed mix pays every withdrawal.

      Next to fail if it misses a refill:
      Amount  From day  Cash still inside  Times refused
         200         4                 40              1

      PACKING SLIP: Market
      Cassette  Note  Bundles  Notes  Value
      1           20   1 x 10     10    200
      2           50    2 x 4      8    400
      Total                       18    600

      Insured limit: 2,000
      Packed by: ______________  Checked by: ______________  Date: __________

      """,
  )
}

test "a current mix that falls short gives way to one with more idle money" with scenarios {
  expect_run(
    options: "",
    fleet: `
      [{"name": "Harbor", "capacities": [20, 8], "refill_days": 2, "insured_limit": 2000,
        "denominations": [{"note": 20, "bundle": 10},
                          {"note": 50, "bundle": 4, "at_least": 6}],
        "payout": {"method": "fewest_notes", "max_notes": 20},
        "current": [{"note": 20, "count": 20}, {"note": 50, "count": 0}]}]
      `,
    rows: """
      machine,date,amount
      Harbor,2027-01-04,100
      Harbor,2027-01-04,60
      Harbor,2027-01-05,200
      Harbor,2027-01-05,40

      """,
    output: """
      == Harbor ==
      4 withdrawals from 2027-01-04 to 2027-01-05, 2 days between refills

                                   Current  Proposed
      Cassette 1                  20 x 20s  10 x 20s
      Cassette 2                     empty   8 x 50s
      Cash loaded                      400       600
      Idle at refill, on average         0       200
      Withdrawals refused                0         0

      The current mix has fewer than 6 x 50s.
      Tried 8 mixes, which is every possibility.

      The proposed mix pays every withdrawal.

      Next to fail if it misses a refill:
      Amount  From day  Cash still inside  Times refused
         200         4                 40              1

      PACKING SLIP: Harbor
      Cassette  Note  Bundles  Notes  Value
      1           20   1 x 10     10    200
      2           50    2 x 4      8    400
      Total                       18    600

      Insured limit: 2,000
      Packed by: ______________  Checked by: ______________  Date: __________

      """,
  )
}

test "a current mix that meets a minimum in two cassettes is kept" with scenarios {
  expect_run(
    options: "",
    fleet: `
      [{"name": "Library", "capacities": [10, 6, 6], "refill_days": 2, "insured_limit": 2000,
        "denominations": [{"note": 20, "bundle": 10, "at_least": null},
                          {"note": 50, "bundle": 3, "at_least": 8}],
        "payout": {"method": "fewest_notes", "max_notes": 20},
        "current": [{"note": 20, "count": 10},
                    {"note": 50, "count": 3},
                    {"note": 50, "count": 6}]}]
      `,
    rows: """
      machine,date,amount
      Library,2027-01-04,100
      Library,2027-01-04,60
      Library,2027-01-05,200
      Library,2027-01-05,40

      """,
    output: """
      == Library ==
      4 withdrawals from 2027-01-04 to 2027-01-05, 2 days between refills

                                   Current  Proposed
      Cassette 1                  10 x 20s  10 x 20s
      Cassette 2                   3 x 50s   3 x 50s
      Cassette 3                   6 x 50s   6 x 50s
      Cash loaded                      650       650
      Idle at refill, on average       250       250
      Withdrawals refused                0         0

      Keep the current mix.
      Tried 7 mixes, which is every possibility.

      The proposed mix pays every withdrawal.

      Next to fail if it misses a refill:
      Amount  From day  Cash still inside  Times refused
         200         4                 90              1

      PACKING SLIP: Library
      Cassette  Note  Bundles  Notes  Value
      1           20   1 x 10     10    200
      2           50    1 x 3      3    150
      3           50    2 x 3      6    300
      Total                       19    650

      Insured limit: 2,000
      Packed by: ______________  Checked by: ______________  Date: __________

      """,
  )
}

test "a minimum may cost a customer" with scenarios {
  expect_run(
    options: "",
    fleet: `
      [{"name": "College", "capacities": [10, 8], "refill_days": 2, "insured_limit": 400,
        "denominations": [{"note": 10, "bundle": 10, "at_least": 10},
                          {"note": 50, "bundle": 4},
                          {"note": 100, "bundle": 4}],
        "payout": {"method": "fewest_notes", "max_notes": 20}}]
      `,
    rows: """
      machine,date,amount
      College,2027-01-04,100
      College,2027-01-04,100
      College,2027-01-05,100
      College,2027-01-05,100

      """,
    output: """
      == College ==
      4 withdrawals from 2027-01-04 to 2027-01-05, 2 days between refills

                                  Proposed
      Cassette 1                  10 x 10s
      Cassette 2                   4 x 50s
      Cash loaded                      300
      Idle at refill, on average         0
      Withdrawals refused                1

      Tried 2 mixes, which is every possibility.

      First to fail with the proposed mix:
      Amount  From day  Cash still inside  Times refused
         100         2                  0              1

      Next to fail if it misses a refill:
      Amount  From day  Cash still inside  Times refused
         100         3                  0              4

      PACKING SLIP: College
      Cassette  Note  Bundles  Notes  Value
      1           10   1 x 10     10    100
      2           50    1 x 4      4    200
      Total                       14    300

      Insured limit: 400
      Packed by: ______________  Checked by: ______________  Date: __________

      """,
  )
}

test "minimums apply with a margin, and to what it would load without one" with scenarios {
  expect_run(
    options: "--margin 100",
    fleet: `
      [{"name": "Airport", "capacities": [20, 8], "refill_days": 2, "insured_limit": 2000,
        "denominations": [{"note": 20, "bundle": 10},
                          {"note": 50, "bundle": 4, "at_least": 8}],
        "payout": {"method": "fewest_notes", "max_notes": 20}}]
      `,
    rows: """
      machine,date,amount
      Airport,2027-01-04,100
      Airport,2027-01-04,60
      Airport,2027-01-05,200
      Airport,2027-01-05,40

      """,
    output: """
      == Airport ==
      4 withdrawals from 2027-01-04 to 2027-01-05, 2 days between refills
      Margin: 100% more customers in each period, 4 in all.

                                  Proposed
      Cassette 1                  20 x 20s
      Cassette 2                   8 x 50s
      Cash loaded                      800
      Idle at refill, on average       400
      Withdrawals refused                0
      Extra customers refused            0
      Room for more customers         100%

      Tried 8 mixes, which is every possibility.
      With no margin it would load 600.

      The proposed mix pays every withdrawal.

      The proposed mix pays every extra customer.

      If it misses a refill, no further amount fails.

      PACKING SLIP: Airport
      Cassette  Note  Bundles  Notes  Value
      1           20   2 x 10     20    400
      2           50    2 x 4      8    400
      Total                       28    800

      Insured limit: 2,000
      Packed by: ______________  Checked by: ______________  Date: __________

      """,
  )
}

test "a current mix may be both invalid and short of several notes" with scenarios {
  expect_run(
    options: "",
    fleet: `
      [{"name": "Arcade", "capacities": [1000, 10], "refill_days": 2, "insured_limit": 2000,
        "denominations": [{"note": 50, "bundle": 5, "at_least": 10},
                          {"note": 20, "bundle": 10},
                          {"note": 1, "bundle": 500, "at_least": 1000}],
        "payout": {"method": "fewest_notes", "max_notes": 20},
        "current": [{"note": 20, "count": 15}, {"note": 50, "count": 5}]}]
      `,
    rows: """
      machine,date,amount
      Arcade,2027-01-04,100
      Arcade,2027-01-04,60
      Arcade,2027-01-05,200
      Arcade,2027-01-05,40

      """,
    output: """
      == Arcade ==
      4 withdrawals from 2027-01-04 to 2027-01-05, 2 days between refills

                                   Current    Proposed
      Cassette 1                  15 x 20s  1,000 x 1s
      Cassette 2                   5 x 50s    10 x 50s
      Cash loaded                      550       1,500
      Idle at refill, on average       150       1,140
      Withdrawals refused                0           1

      The current mix isn't valid: cassette 1 has part of a bundle.
      The current mix has fewer than 10 x 50s.
      The current mix has fewer than 1,000 x 1s.
      Tried 1 mix, which is every possibility.

      First to fail with the proposed mix:
      Amount  From day  Cash still inside  Times refused
          40         2              1,140              1

      Next to fail if it misses a refill:
      Amount  From day  Cash still inside  Times refused
         200         4                980              1

      PACKING SLIP: Arcade
      Cassette  Note  Bundles  Notes  Value
      1            1  2 x 500  1,000  1,000
      2           50    2 x 5     10    500
      Total                    1,010  1,500

      Insured limit: 2,000
      Packed by: ______________  Checked by: ______________  Date: __________

      """,
  )
}

test "impossible minimums are refused before any machine's report" with scenarios {
  expect_run(
    options: "",
    fleet: `
      [{"name": "Market", "capacities": [20, 8], "refill_days": 2, "insured_limit": 2000,
        "denominations": [{"note": 20, "bundle": 10},
                          {"note": 50, "bundle": 4}],
        "payout": {"method": "fewest_notes", "max_notes": 20}},
       {"name": "Kiosk", "capacities": [20, 8], "refill_days": 2, "insured_limit": 399,
        "denominations": [{"note": 20, "bundle": 10},
                          {"note": 50, "bundle": 4, "at_least": 5}],
        "payout": {"method": "fewest_notes", "max_notes": 20}}]
      `,
    rows: """
      machine,date,amount
      Market,2027-01-04,100
      Market,2027-01-04,60
      Market,2027-01-05,200
      Market,2027-01-05,40
      Kiosk,2027-01-04,100
      Kiosk,2027-01-04,60
      Kiosk,2027-01-05,200
      Kiosk,2027-01-05,40

      """,
    error: "cassette-mix: m.json: no valid mix meets every at_least of \"Kiosk\"\n",
  )
}

test "a negative minimum is refused" with scenarios {
  expect_run(
    options: "",
    fleet: `
      [{"name": "Market", "capacities": [20, 8], "refill_days": 2, "insured_limit": 2000,
        "denominations": [{"note": 20, "bundle": 10},
                          {"note": 50, "bundle": 4, "at_least": -1}],
        "payout": {"method": "fewest_notes", "max_notes": 20}}]
      `,
    rows: """
      machine,date,amount
      Market,2027-01-04,100
      Market,2027-01-04,60
      Market,2027-01-05,200
      Market,2027-01-05,40

      """,
    error: "cassette-mix: m.json: \"[0].denominations[1].at_least\": must be 0 to 1000000\n",
  )
}

test "a slip lists what its own mix is short of" with scenarios {
  expect_run(
    options: "",
    fleet: `
      [{"name": "Library", "capacities": [10, 8], "refill_days": 1, "insured_limit": 1000,
        "denominations": [{"note": 20, "bundle": 2},
                          {"note": 100, "bundle": 1, "at_least": 2},
                          {"note": 50, "bundle": 2, "at_least": 4}],
        "payout": {"method": "fewest_notes", "max_notes": 20},
        "current": [{"note": 20, "count": 10}, {"note": 50, "count": 2}]},
       {"name": "Museum", "capacities": [10], "refill_days": 1, "insured_limit": 1000,
        "denominations": [{"note": 20, "bundle": 2},
                          {"note": 50, "bundle": 2, "at_least": 4}],
        "payout": {"method": "fewest_notes", "max_notes": 20},
        "current": [{"note": 20, "count": 10}]}]
      `,
    rows: """
      machine,date,amount
      Library,2027-01-04,60
      Library,2027-01-05,60
      Museum,2027-01-04,100
      Museum,2027-01-05,100

      """,
    output: """
      == Library ==
      2 withdrawals from 2027-01-04 to 2027-01-05, 1 day between refills

                                   Current  Proposed
      Cassette 1                  10 x 20s  10 x 20s
      Cassette 2                   2 x 50s   2 x 50s
      Cash loaded                      300       300
      Idle at refill, on average       240       240
      Withdrawals refused                0         0

      Keep the current mix.
      The current mix has fewer than 2 x 100s.
      The current mix has fewer than 4 x 50s.
      Tried 22 mixes, which is every possibility.

      The proposed mix pays every withdrawal.

      If it misses a refill, no further amount fails.

      == Museum ==
      2 withdrawals from 2027-01-04 to 2027-01-05, 1 day between refills

                                   Current  Proposed
      Cassette 1                  10 x 20s   4 x 50s
      Cash loaded                      200       200
      Idle at refill, on average       100       100
      Withdrawals refused                0         0

      The current mix has fewer than 4 x 50s.
      Tried 4 mixes, which is every possibility.

      The proposed mix pays every withdrawal.

      If it misses a refill, no further amount fails.

      PACKING SLIP: Library
      Cassette  Note  Bundles  Notes  Value
      1           20    5 x 2     10    200
      2           50    1 x 2      2    100
      Total                       12    300

      Short of a minimum: fewer than 2 x 100s.
      Short of a minimum: fewer than 4 x 50s.
      Insured limit: 1,000
      Packed by: ______________  Checked by: ______________  Date: __________


      PACKING SLIP: Museum
      Cassette  Note  Bundles  Notes  Value
      1           50    2 x 2      4    200
      Total                        4    200

      Insured limit: 1,000
      Packed by: ______________  Checked by: ______________  Date: __________

      """,
  )
}

test "a slip's shortfall has commas, with a margin too" with scenarios {
  expect_run(
    options: "--margin 20",
    fleet: `
      [{"name": "Depot", "capacities": [2000], "refill_days": 1, "insured_limit": 100000,
        "denominations": [{"note": 20, "bundle": 500},
                          {"note": 50, "bundle": 500, "at_least": 1500}],
        "payout": {"method": "fewest_notes", "max_notes": 20},
        "current": [{"note": 20, "count": 500}]}]
      `,
    rows: """
      machine,date,amount
      Depot,2027-01-04,60
      Depot,2027-01-04,40

      """,
    output: """
      == Depot ==
      2 withdrawals from 2027-01-04 to 2027-01-04, 1 day between refills
      Margin: 20% more customers in each period, 1 in all.

                                    Current   Proposed
      Cassette 1                  500 x 20s  500 x 20s
      Cash loaded                    10,000     10,000
      Idle at refill, on average      9,900      9,900
      Withdrawals refused                 0          0
      Extra customers refused             0          0
      Room for more customers          100%       100%

      Keep the current mix.
      The current mix has fewer than 1,500 x 50s.
      Tried 2 mixes, which is every possibility.
      With no margin it would load 10,000.

      The proposed mix pays every withdrawal.

      The proposed mix pays every extra customer.

      If it misses a refill, no further amount fails.

      PACKING SLIP: Depot
      Cassette  Note  Bundles  Notes   Value
      1           20  1 x 500    500  10,000
      Total                      500  10,000

      Short of a minimum: fewer than 1,500 x 50s.
      Insured limit: 100,000
      Packed by: ______________  Checked by: ______________  Date: __________

      """,
  )
}
