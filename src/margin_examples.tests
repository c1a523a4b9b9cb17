// The owner's worked examples of planning with a safety margin.
import server/scenarios
import ./worked_runs { expect_run }

const quay_rows = """
  machine,date,amount
  Quay,2026-11-02,200
  Quay,2026-11-02,100
  Quay,2026-11-02,300
  Quay,2026-11-03,100
  Quay,2026-11-03,200
  Quay,2026-11-03,100
  Quay,2026-11-04,100
  Quay,2026-11-04,100
  Quay,2026-11-05,200

  """

test "a margin buys room, and the report shows what it costs" with scenarios {
  expect_run(
    options: "--margin 20",
    fleet: `
      [{"name": "Quay", "capacities": [200], "refill_days": 2, "insured_limit": 5000,
        "denominations": [{"note": 20, "bundle": 10}],
        "payout": {"method": "fewest_notes", "max_notes": 20},
        "current": [{"note": 20, "count": 50}]}]
      `,
    rows: quay_rows,
    output: """
      == Quay ==
      9 withdrawals from 2026-11-02 to 2026-11-05, 2 days between refills
      Margin: 20% more customers in each period, 3 in all.

                                   Current  Proposed
      Cassette 1                  50 x 20s  70 x 20s
      Cash loaded                    1,000     1,400
      Idle at refill, on average       300       700
      Withdrawals refused                0         0
      Extra customers refused            2         0
      Room for more customers           0%       33%

      Tried 21 mixes, which is every possibility.
      With no margin it would load 1,000.

      The proposed mix pays every withdrawal.

      The proposed mix pays every extra customer.

      If it misses a refill, no further amount fails.

      PACKING SLIP: Quay
      Cassette  Note  Bundles  Notes  Value
      1           20   7 x 10     70  1,400
      Total                       70  1,400

      Insured limit: 5,000
      Packed by: ______________  Checked by: ______________  Date: __________

      """,
  )
}

test "a margin adds the notes that the extra customers need" with scenarios {
  expect_run(
    options: "--margin 50",
    fleet: `
      [{"name": "Market", "capacities": [40, 40], "refill_days": 2, "insured_limit": 1100,
        "denominations": [{"note": 20, "bundle": 5}, {"note": 50, "bundle": 3}],
        "payout": {"method": "fewest_notes", "max_notes": 20},
        "current": [{"note": 20, "count": 5}, {"note": 50, "count": 18}]}]
      `,
    rows: """
      machine,date,amount
      Market,2026-11-02,60
      Market,2026-11-02,50
      Market,2026-11-02,150
      Market,2026-11-03,40
      Market,2026-11-03,150
      Market,2026-11-03,50
      Market,2026-11-04,100
      Market,2026-11-04,20
      Market,2026-11-05,70
      Market,2026-11-05,50

      """,
    output: """
      == Market ==
      10 withdrawals from 2026-11-02 to 2026-11-05, 2 days between refills
      Margin: 50% more customers in each period, 5 in all.

                                   Current  Proposed
      Cassette 1                   5 x 20s  10 x 20s
      Cassette 2                  18 x 50s  12 x 50s
      Cash loaded                    1,000       800
      Idle at refill, on average       630       430
      Withdrawals refused                0         0
      Extra customers refused            1         0
      Room for more customers           0%       66%

      Tried 51 mixes, which is every possibility.
      With no margin it would load 500.

      The proposed mix pays every withdrawal.

      The proposed mix pays every extra customer.

      If it misses a refill, no further amount fails.

      PACKING SLIP: Market
      Cassette  Note  Bundles  Notes  Value
      1           20    2 x 5     10    200
      2           50    4 x 3     12    600
      Total                       22    800

      Insured limit: 1,100
      Packed by: ______________  Checked by: ______________  Date: __________

      """,
  )
}

test "at the insured limit, some extra customers are refused and the run still succeeds"
    with scenarios {
  expect_run(
    options: "--margin 100 --amounts 2",
    fleet: `
      [{"name": "Pier", "capacities": [200], "refill_days": 2, "insured_limit": 1200,
        "denominations": [{"note": 20, "bundle": 10}],
        "payout": {"method": "fewest_notes", "max_notes": 20}}]
      `,
    rows: """
      machine,date,amount
      Pier,2026-11-02,100
      Pier,2026-11-02,200
      Pier,2026-11-02,60
      Pier,2026-11-03,40
      Pier,2026-11-03,300
      Pier,2026-11-03,300
      Pier,2026-11-04,300
      Pier,2026-11-04,100
      Pier,2026-11-04,200
      Pier,2026-11-05,400

      """,
    output: """
      == Pier ==
      10 withdrawals from 2026-11-02 to 2026-11-05, 2 days between refills
      Margin: 100% more customers in each period, 10 in all.

                                  Proposed
      Cassette 1                  60 x 20s
      Cash loaded                    1,200
      Idle at refill, on average       200
      Withdrawals refused                0
      Extra customers refused            6
      Room for more customers           0%

      Tried 7 mixes, which is every possibility.
      With no margin it would load 1,000.

      The proposed mix pays every withdrawal.

      First to fail among the extra customers:
      Amount  From day  Cash still inside  Times refused
         300         2                200              3
         200         2                100              2
      and 1 more amount

      Next to fail if it misses a refill:
      Amount  From day  Cash still inside  Times refused
         300         3                200              2
         200         3                100              2
      and 1 more amount

      PACKING SLIP: Pier
      Cassette  Note  Bundles  Notes  Value
      1           20   6 x 10     60  1,200
      Total                       60  1,200

      Insured limit: 1,200
      Packed by: ______________  Checked by: ______________  Date: __________

      """,
  )
}

test "a past customer comes before the extra ones, whose table repeats an amount" with scenarios {
  expect_run(
    options: "--margin 50",
    fleet: `
      [{"name": "Lane", "capacities": [10], "refill_days": 2, "insured_limit": 5000,
        "denominations": [{"note": 20, "bundle": 5}, {"note": 50, "bundle": 5}],
        "payout": {"method": "largest_first", "max_notes": 20}}]
      `,
    rows: """
      machine,date,amount
      Lane,2026-11-02,50
      Lane,2026-11-02,100
      Lane,2026-11-03,40
      Lane,2026-11-03,60

      """,
    output: """
      == Lane ==
      4 withdrawals from 2026-11-02 to 2026-11-03, 2 days between refills
      Margin: 50% more customers in each period, 2 in all.

                                  Proposed
      Cassette 1                  10 x 20s
      Cash loaded                      200
      Idle at refill, on average         0
      Withdrawals refused                1
      Extra customers refused            2
      Room for more customers           0%

      Tried 5 mixes, which is every possibility.
      With no margin it would load 200.

      First to fail with the proposed mix:
      Amount  From day  Cash still inside  Times refused
          50         1                200              1

      First to fail among the extra customers:
      Amount  From day  Cash still inside  Times refused
          50         2                  0              1
         100         2                  0              1

      Next to fail if it misses a refill:
      Amount  From day  Cash still inside  Times refused
         100         3                  0              1
          40         4                  0              1
          60         4                  0              1

      PACKING SLIP: Lane
      Cassette  Note  Bundles  Notes  Value
      1           20    2 x 5     10    200
      Total                       10    200

      Insured limit: 5,000
      Packed by: ______________  Checked by: ______________  Date: __________

      """,
  )
}

test "a machine's margin of 0 outranks the option, and a current mix with room is kept"
    with scenarios {
  expect_run(
    options: "--margin 25",
    fleet: `
      [{"name": "Quay", "capacities": [200], "refill_days": 2, "insured_limit": 5000,
        "denominations": [{"note": 20, "bundle": 10}],
        "payout": {"method": "fewest_notes", "max_notes": 20},
        "margin": 0},
       {"name": "Park", "capacities": [100], "refill_days": 2, "insured_limit": 5000,
        "denominations": [{"note": 50, "bundle": 5}],
        "payout": {"method": "fewest_notes", "max_notes": 20},
        "current": [{"note": 50, "count": 15}]}]
      `,
    rows: """
      machine,date,amount
      Quay,2026-11-02,200
      Quay,2026-11-02,100
      Quay,2026-11-02,300
      Quay,2026-11-03,100
      Quay,2026-11-03,200
      Quay,2026-11-03,100
      Quay,2026-11-04,100
      Quay,2026-11-04,100
      Quay,2026-11-05,200
      Park,2026-11-02,100
      Park,2026-11-02,50
      Park,2026-11-02,200
      Park,2026-11-03,150

      """,
    output: """
      == Quay ==
      9 withdrawals from 2026-11-02 to 2026-11-05, 2 days between refills
      Margin: 0% more customers in each period, 0 in all.

                                  Proposed
      Cassette 1                  50 x 20s
      Cash loaded                    1,000
      Idle at refill, on average       300
      Withdrawals refused                0
      Extra customers refused            0
      Room for more customers           0%

      Tried 21 mixes, which is every possibility.
      With no margin it would load 1,000.

      The proposed mix pays every withdrawal.

      The proposed mix pays every extra customer.

      Next to fail if it misses a refill:
      Amount  From day  Cash still inside  Times refused
         100         3                  0              2
         200         4                  0              1

      == Park ==
      4 withdrawals from 2026-11-02 to 2026-11-03, 2 days between refills
      Margin: 25% more customers in each period, 1 in all.

                                   Current  Proposed
      Cassette 1                  15 x 50s  15 x 50s
      Cash loaded                      750       750
      Idle at refill, on average       250       250
      Withdrawals refused                0         0
      Extra customers refused            0         0
      Room for more customers          50%       50%

      Keep the current mix.
      Tried 21 mixes, which is every possibility.
      With no margin it would load 500.

      The proposed mix pays every withdrawal.

      The proposed mix pays every extra customer.

      Next to fail if it misses a refill:
      Amount  From day  Cash still inside  Times refused
         200         3                100              1
         150         4                100              1

      PACKING SLIP: Quay
      Cassette  Note  Bundles  Notes  Value
      1           20   5 x 10     50  1,000
      Total                       50  1,000

      Insured limit: 5,000
      Packed by: ______________  Checked by: ______________  Date: __________


      PACKING SLIP: Park
      Cassette  Note  Bundles  Notes  Value
      1           50    3 x 5     15    750
      Total                       15    750

      Insured limit: 5,000
      Packed by: ______________  Checked by: ______________  Date: __________

      """,
  )
}

test "a machine's margin works without the option, and leaves out amounts that can't be made"
    with scenarios {
  expect_run(
    options: "",
    fleet: `
      [{"name": "Depot", "capacities": [100], "refill_days": 2, "insured_limit": 5000,
        "denominations": [{"note": 20, "bundle": 5}],
        "payout": {"method": "fewest_notes", "max_notes": 10},
        "margin": 34},
       {"name": "Park", "capacities": [100], "refill_days": 2, "insured_limit": 5000,
        "denominations": [{"note": 50, "bundle": 5}],
        "payout": {"method": "fewest_notes", "max_notes": 20}}]
      `,
    rows: """
      machine,date,amount
      Depot,2026-11-02,30
      Depot,2026-11-02,400
      Depot,2026-11-02,100
      Depot,2026-11-03,60
      Depot,2026-11-03,40
      Depot,2026-11-04,200
      Depot,2026-11-04,200
      Depot,2026-11-04,100
      Depot,2026-11-04,20
      Park,2026-11-02,100
      Park,2026-11-02,50
      Park,2026-11-02,200
      Park,2026-11-03,150

      """,
    output: """
      == Depot ==
      9 withdrawals from 2026-11-02 to 2026-11-04, 2 days between refills
      Idle money counts only the whole refill periods: 1 of 2.
      Margin: 34% more customers in each period, 4 in all.

                                  Proposed
      Cassette 1                  50 x 20s
      Cash loaded                    1,000
      Idle at refill, on average       800
      Withdrawals refused                2
      Extra customers refused            0
      Room for more customers          50%

      Tried 21 mixes, which is every possibility.
      With no margin it would load 600.

      First to fail with the proposed mix:
      Amount  From day  Cash still inside  Times refused
          30         1              1,000              1
         400         1              1,000              1

      The proposed mix pays every extra customer.

      Next to fail if it misses a refill:
      Amount  From day  Cash still inside  Times refused
         100         3                 80              1

      == Park ==
      4 withdrawals from 2026-11-02 to 2026-11-03, 2 days between refills

                                  Proposed
      Cassette 1                  10 x 50s
      Cash loaded                      500
      Idle at refill, on average         0
      Withdrawals refused                0

      Tried 21 mixes, which is every possibility.

      The proposed mix pays every withdrawal.

      Next to fail if it misses a refill:
      Amount  From day  Cash still inside  Times refused
         100         3                  0              1
          50         3                  0              1
         200         3                  0              1
         150         4                  0              1

      PACKING SLIP: Depot
      Cassette  Note  Bundles  Notes  Value
      1           20   10 x 5     50  1,000
      Total                       50  1,000

      Insured limit: 5,000
      Packed by: ______________  Checked by: ______________  Date: __________


      PACKING SLIP: Park
      Cassette  Note  Bundles  Notes  Value
      1           50    2 x 5     10    500
      Total                       10    500

      Insured limit: 5,000
      Packed by: ______________  Checked by: ______________  Date: __________

      """,
  )
}

test "an option over 100 is refused" with scenarios {
  expect_run(
    options: "--margin 101",
    fleet: `
      [{"name": "Quay", "capacities": [200], "refill_days": 2, "insured_limit": 5000,
        "denominations": [{"note": 20, "bundle": 10}],
        "payout": {"method": "fewest_notes", "max_notes": 20}}]
      `,
    rows: quay_rows,
    error: "cassette-mix: --margin must be 0 to 100 (see --help)\n",
  )
}

test "a negative margin is refused before any machine's report" with scenarios {
  expect_run(
    options: "--margin 20",
    fleet: `
      [{"name": "Park", "capacities": [100], "refill_days": 2, "insured_limit": 5000,
        "denominations": [{"note": 50, "bundle": 5}],
        "payout": {"method": "fewest_notes", "max_notes": 20}},
       {"name": "Quay", "capacities": [200], "refill_days": 2, "insured_limit": 5000,
        "denominations": [{"note": 20, "bundle": 10}],
        "payout": {"method": "fewest_notes", "max_notes": 20},
        "margin": -5}]
      `,
    rows: """
      machine,date,amount
      Park,2026-11-02,100
      Park,2026-11-03,150
      Quay,2026-11-02,200
      Quay,2026-11-02,100
      Quay,2026-11-02,300
      Quay,2026-11-03,100
      Quay,2026-11-03,200
      Quay,2026-11-03,100
      Quay,2026-11-04,100
      Quay,2026-11-04,100
      Quay,2026-11-05,200

      """,
    error: "cassette-mix: m.json: \"[1].margin\": must be 0 to 100\n",
  )
}
