// The owner's worked examples of idle money, in records that begin, end or break off between
// refills.
import server/scenarios { CommandResult, run_command }
import ./main

fn expect_output(fleet: Str, rows: Str, output: Str) {
  scenarios.run(main.main, autostart: false, files: [("m.json", fleet), ("w.csv", rows)], () => {
    expect run_command("m.json w.csv") == CommandResult { stdout: output }
  })
}

test "a day after the last whole week adds no idle money" with scenarios {
  expect_output(
    fleet: `
      [{"name": "Market", "capacities": [100], "refill_days": 7, "insured_limit": 20000,
        "denominations": [{"note": 100, "bundle": 10}],
        "payout": {"method": "fewest_notes", "max_notes": 40}}]
      `,
    rows: """
      machine,date,amount
      Market,2026-03-02,1000
      Market,2026-03-03,1000
      Market,2026-03-04,1000
      Market,2026-03-05,1000
      Market,2026-03-06,1000
      Market,2026-03-07,1000
      Market,2026-03-08,1000
      Market,2026-03-09,100

      """,
    output: """
      == Market ==
      8 withdrawals from 2026-03-02 to 2026-03-09, 7 days between refills
      Idle money counts only the whole refill periods: 1 of 2.

                                   Proposed
      Cassette 1                  70 x 100s
      Cash loaded                     7,000
      Idle at refill, on average          0
      Withdrawals refused                 0

      Tried 11 mixes, which is every possibility.

      The proposed mix pays every withdrawal.

      Next to fail if it misses a refill:
      Amount  From day  Cash still inside  Times refused
         100         8                  0              1
       1,000         9                  0              6

      PACKING SLIP: Market
      Cassette  Note  Bundles  Notes  Value
      1          100   7 x 10     70  7,000
      Total                       70  7,000

      Insured limit: 20,000
      Packed by: ______________  Checked by: ______________  Date: __________

      """,
  )
}

test "a partial period doesn't decide whether the current mix is kept" with scenarios {
  expect_output(
    fleet: `
      [{"name": "Library", "capacities": [5], "refill_days": 2, "insured_limit": 100,
        "denominations": [{"note": 20, "bundle": 5}, {"note": 50, "bundle": 2}],
        "payout": {"method": "fewest_notes", "max_notes": 40},
        "current": [{"note": 20, "count": 5}]}]
      `,
    rows: """
      machine,date,amount
      Library,2026-03-02,50
      Library,2026-03-03,20
      Library,2026-03-04,80
      Library,2026-03-04,50

      """,
    output: """
      == Library ==
      4 withdrawals from 2026-03-02 to 2026-03-04, 2 days between refills
      Idle money counts only the whole refill periods: 1 of 2.

                                  Current  Proposed
      Cassette 1                  5 x 20s   2 x 50s
      Cash loaded                     100       100
      Idle at refill, on average       80        50
      Withdrawals refused               2         2

      Tried 3 mixes, which is every possibility.

      First to fail with the current mix:
      Amount  From day  Cash still inside  Times refused
          50         1                100              2

      First to fail with the proposed mix:
      Amount  From day  Cash still inside  Times refused
          80         1                100              1
          20         2                 50              1

      If it misses a refill, no further amount fails.

      PACKING SLIP: Library
      Cassette  Note  Bundles  Notes  Value
      1           50    1 x 2      2    100
      Total                        2    100

      Insured limit: 100
      Packed by: ______________  Checked by: ______________  Date: __________

      """,
  )
}

test "partly covered periods at both ends are left out of both columns" with scenarios {
  expect_output(
    fleet: `
      [{"name": "Harbor", "capacities": [60], "refill_days": 3, "insured_limit": 5000,
        "refilled_on": "2026-03-02",
        "denominations": [{"note": 20, "bundle": 5}],
        "payout": {"method": "fewest_notes", "max_notes": 40},
        "current": [{"note": 20, "count": 50}]}]
      `,
    rows: """
      machine,date,amount
      Harbor,2026-03-03,40
      Harbor,2026-03-04,60
      Harbor,2026-03-05,200
      Harbor,2026-03-07,180
      Harbor,2026-03-08,100
      Harbor,2026-03-09,120
      Harbor,2026-03-10,60
      Harbor,2026-03-11,20

      """,
    output: """
      == Harbor ==
      8 withdrawals from 2026-03-03 to 2026-03-11, 3 days between refills
      Idle money counts only the whole refill periods: 2 of 4.

                                   Current  Proposed
      Cassette 1                  50 x 20s  20 x 20s
      Cash loaded                    1,000       400
      Idle at refill, on average       670        70
      Withdrawals refused                0         0

      Tried 13 mixes, which is every possibility.

      The proposed mix pays every withdrawal.

      Next to fail if it misses a refill:
      Amount  From day  Cash still inside  Times refused
         100         4                 20              1
         120         5                 20              2
         180         6                100              1
          60         6                 20              1

      PACKING SLIP: Harbor
      Cassette  Note  Bundles  Notes  Value
      1           20    4 x 5     20    400
      Total                       20    400

      Insured limit: 5,000
      Packed by: ______________  Checked by: ______________  Date: __________

      """,
  )
}

test "if no period is whole, they all count as idle, with the warning" with scenarios {
  expect_output(
    fleet: `
      [{"name": "Depot", "capacities": [40], "refill_days": 7, "insured_limit": 5000,
        "denominations": [{"note": 50, "bundle": 4}],
        "payout": {"method": "fewest_notes", "max_notes": 40}}]
      `,
    rows: """
      machine,date,amount
      Depot,2026-03-02,100
      Depot,2026-03-04,50
      Depot,2026-03-06,200
      Depot,2026-03-17,100
      Depot,2026-03-18,50

      """,
    output: """
      == Depot ==
      5 withdrawals from 2026-03-02 to 2026-03-18, 7 days between refills
      Warning: the records cover no whole refill period, so the mix may be too small.

                                  Proposed
      Cassette 1                   8 x 50s
      Cash loaded                      400
      Idle at refill, on average       150
      Withdrawals refused                0

      Tried 11 mixes, which is every possibility.

      The proposed mix pays every withdrawal.

      Next to fail if it misses a refill:
      Amount  From day  Cash still inside  Times refused
         100         8                 50              1
         200        12                  0              1

      PACKING SLIP: Depot
      Cassette  Note  Bundles  Notes  Value
      1           50    2 x 4      8    400
      Total                        8    400

      Insured limit: 5,000
      Packed by: ______________  Checked by: ______________  Date: __________

      """,
  )
}

test "a busy partial period still sets the load" with scenarios {
  expect_output(
    fleet: `
      [{"name": "Campus", "capacities": [40], "refill_days": 2, "insured_limit": 5000,
        "denominations": [{"note": 20, "bundle": 5}],
        "payout": {"method": "fewest_notes", "max_notes": 40}}]
      `,
    rows: """
      machine,date,amount
      Campus,2026-03-02,60
      Campus,2026-03-03,100
      Campus,2026-03-04,40
      Campus,2026-03-05,20
      Campus,2026-03-06,380

      """,
    output: """
      == Campus ==
      5 withdrawals from 2026-03-02 to 2026-03-06, 2 days between refills
      Idle money counts only the whole refill periods: 2 of 3.

                                  Proposed
      Cassette 1                  20 x 20s
      Cash loaded                      400
      Idle at refill, on average       290
      Withdrawals refused                0

      Tried 9 mixes, which is every possibility.

      The proposed mix pays every withdrawal.

      Next to fail if it misses a refill:
      Amount  From day  Cash still inside  Times refused
         380         3                340              2

      PACKING SLIP: Campus
      Cassette  Note  Bundles  Notes  Value
      1           20    4 x 5     20    400
      Total                       20    400

      Insured limit: 5,000
      Packed by: ______________  Checked by: ______________  Date: __________

      """,
  )
}

test "periods beside a gap are judged as for the warning, and the average is rounded down"
    with scenarios {
  expect_output(
    fleet: `
      [{"name": "Airport", "capacities": [30], "refill_days": 2, "insured_limit": 5000,
        "denominations": [{"note": 10, "bundle": 5}],
        "payout": {"method": "fewest_notes", "max_notes": 40}}]
      `,
    rows: """
      machine,date,amount
      Airport,2026-03-02,50
      Airport,2026-03-03,40
      Airport,2026-03-04,20
      Airport,2026-03-10,30
      Airport,2026-03-11,10
      Airport,2026-03-12,30
      Airport,2026-03-13,40
      Airport,2026-03-20,10

      """,
    output: """
      == Airport ==
      8 withdrawals from 2026-03-02 to 2026-03-20, 2 days between refills
      Idle money counts only the whole refill periods: 3 of 5.

                                  Proposed
      Cassette 1                  10 x 10s
      Cash loaded                      100
      Idle at refill, on average        33
      Withdrawals refused                0

      Tried 7 mixes, which is every possibility.

      The proposed mix pays every withdrawal.

      Next to fail if it misses a refill:
      Amount  From day  Cash still inside  Times refused
          20         3                 10              1
          40         4                 10              3

      PACKING SLIP: Airport
      Cassette  Note  Bundles  Notes  Value
      1           10    2 x 5     10    100
      Total                       10    100

      Insured limit: 5,000
      Packed by: ______________  Checked by: ______________  Date: __________

      """,
  )
}

test "each machine has its own whole periods, and no line about them if all are" with scenarios {
  expect_output(
    fleet: `
      [{"name": "Square", "capacities": [20], "refill_days": 2, "insured_limit": 5000,
        "denominations": [{"note": 20, "bundle": 5}],
        "payout": {"method": "fewest_notes", "max_notes": 40}},
       {"name": "Museum", "capacities": [20], "refill_days": 3, "insured_limit": 5000,
        "denominations": [{"note": 50, "bundle": 2}],
        "payout": {"method": "fewest_notes", "max_notes": 40}}]
      `,
    rows: """
      machine,date,amount
      Square,2026-03-02,60
      Square,2026-03-03,100
      Square,2026-03-04,40
      Square,2026-03-05,20
      Museum,2026-03-02,50
      Museum,2026-03-04,100
      Museum,2026-03-05,50

      """,
    output: """
      == Square ==
      4 withdrawals from 2026-03-02 to 2026-03-05, 2 days between refills

                                  Proposed
      Cassette 1                  10 x 20s
      Cash loaded                      200
      Idle at refill, on average        90
      Withdrawals refused                0

      Tried 5 mixes, which is every possibility.

      The proposed mix pays every withdrawal.

      Next to fail if it misses a refill:
      Amount  From day  Cash still inside  Times refused
          20         4                  0              1

      == Museum ==
      3 withdrawals from 2026-03-02 to 2026-03-05, 3 days between refills
      Idle money counts only the whole refill periods: 1 of 2.

                                  Proposed
      Cassette 1                   4 x 50s
      Cash loaded                      200
      Idle at refill, on average        50
      Withdrawals refused                0

      Tried 11 mixes, which is every possibility.

      The proposed mix pays every withdrawal.

      Next to fail if it misses a refill:
      Amount  From day  Cash still inside  Times refused
         100         6                  0              1

      PACKING SLIP: Square
      Cassette  Note  Bundles  Notes  Value
      1           20    2 x 5     10    200
      Total                       10    200

      Insured limit: 5,000
      Packed by: ______________  Checked by: ______________  Date: __________


      PACKING SLIP: Museum
      Cassette  Note  Bundles  Notes  Value
      1           50    2 x 2      4    200
      Total                        4    200

      Insured limit: 5,000
      Packed by: ______________  Checked by: ______________  Date: __________

      """,
  )
}

test "a hole of twelve days adds no idle money, though no period is empty" with scenarios {
  expect_output(
    fleet: `
      [{"name": "Station", "capacities": [20], "refill_days": 7, "insured_limit": 5000,
        "denominations": [{"note": 100, "bundle": 1}],
        "payout": {"method": "fewest_notes", "max_notes": 20}}]
      `,
    rows: """
      machine,date,amount
      Station,2027-01-04,100
      Station,2027-01-05,100
      Station,2027-01-06,100
      Station,2027-01-07,100
      Station,2027-01-08,100
      Station,2027-01-09,100
      Station,2027-01-10,100
      Station,2027-01-11,100
      Station,2027-01-24,100
      Station,2027-01-25,100
      Station,2027-01-26,100
      Station,2027-01-27,100
      Station,2027-01-28,100
      Station,2027-01-29,100
      Station,2027-01-30,100
      Station,2027-01-31,100

      """,
    output: """
      == Station ==
      16 withdrawals from 2027-01-04 to 2027-01-31, 7 days between refills
      Idle money counts only the whole refill periods: 2 of 4.

                                  Proposed
      Cassette 1                  7 x 100s
      Cash loaded                      700
      Idle at refill, on average         0
      Withdrawals refused                0

      Tried 21 mixes, which is every possibility.

      The proposed mix pays every withdrawal.

      Next to fail if it misses a refill:
      Amount  From day  Cash still inside  Times refused
         100         8                  0             15

      PACKING SLIP: Station
      Cassette  Note  Bundles  Notes  Value
      1          100    7 x 1      7    700
      Total                        7    700

      Insured limit: 5,000
      Packed by: ______________  Checked by: ______________  Date: __________

      """,
  )
}

test "two days of records don't pass for two whole weeks" with scenarios {
  expect_output(
    fleet: `
      [{"name": "Airport", "capacities": [20], "refill_days": 7, "insured_limit": 5000,
        "denominations": [{"note": 100, "bundle": 1}],
        "payout": {"method": "fewest_notes", "max_notes": 20}}]
      `,
    rows: """
      machine,date,amount
      Airport,2027-01-04,100
      Airport,2027-01-04,100
      Airport,2027-01-17,100
      Airport,2027-01-17,100

      """,
    output: """
      == Airport ==
      4 withdrawals from 2027-01-04 to 2027-01-17, 7 days between refills
      Warning: the records cover no whole refill period, so the mix may be too small.

                                  Proposed
      Cassette 1                  2 x 100s
      Cash loaded                      200
      Idle at refill, on average         0
      Withdrawals refused                0

      Tried 21 mixes, which is every possibility.

      The proposed mix pays every withdrawal.

      Next to fail if it misses a refill:
      Amount  From day  Cash still inside  Times refused
         100         8                  0              4

      PACKING SLIP: Airport
      Cassette  Note  Bundles  Notes  Value
      1          100    2 x 1      2    200
      Total                        2    200

      Insured limit: 5,000
      Packed by: ______________  Checked by: ______________  Date: __________

      """,
  )
}

test "with weekly refills, seven missing days are a break and six aren't" with scenarios {
  expect_output(
    fleet: `
      [{"name": "Six", "capacities": [20], "refill_days": 7, "insured_limit": 5000,
        "denominations": [{"note": 100, "bundle": 1}],
        "payout": {"method": "fewest_notes", "max_notes": 20}},
       {"name": "Seven", "capacities": [20], "refill_days": 7, "insured_limit": 5000,
        "denominations": [{"note": 100, "bundle": 1}],
        "payout": {"method": "fewest_notes", "max_notes": 20}}]
      `,
    rows: """
      machine,date,amount
      Six,2027-01-04,100
      Six,2027-01-05,100
      Six,2027-01-06,100
      Six,2027-01-07,100
      Six,2027-01-08,100
      Six,2027-01-09,100
      Six,2027-01-10,100
      Six,2027-01-11,100
      Six,2027-01-12,100
      Six,2027-01-13,100
      Six,2027-01-14,100
      Six,2027-01-21,100
      Six,2027-01-22,100
      Six,2027-01-23,100
      Six,2027-01-24,100
      Seven,2027-01-04,100
      Seven,2027-01-05,100
      Seven,2027-01-06,100
      Seven,2027-01-07,100
      Seven,2027-01-08,100
      Seven,2027-01-09,100
      Seven,2027-01-10,100
      Seven,2027-01-11,100
      Seven,2027-01-12,100
      Seven,2027-01-13,100
      Seven,2027-01-14,100
      Seven,2027-01-22,100
      Seven,2027-01-23,100
      Seven,2027-01-24,100

      """,
    output: """
      == Six ==
      15 withdrawals from 2027-01-04 to 2027-01-24, 7 days between refills

                                  Proposed
      Cassette 1                  7 x 100s
      Cash loaded                      700
      Idle at refill, on average       200
      Withdrawals refused                0

      Tried 21 mixes, which is every possibility.

      The proposed mix pays every withdrawal.

      Next to fail if it misses a refill:
      Amount  From day  Cash still inside  Times refused
         100         8                  0              6

      == Seven ==
      14 withdrawals from 2027-01-04 to 2027-01-24, 7 days between refills
      Idle money counts only the whole refill periods: 1 of 3.

                                  Proposed
      Cassette 1                  7 x 100s
      Cash loaded                      700
      Idle at refill, on average         0
      Withdrawals refused                0

      Tried 21 mixes, which is every possibility.

      The proposed mix pays every withdrawal.

      Next to fail if it misses a refill:
      Amount  From day  Cash still inside  Times refused
         100         8                  0              8

      PACKING SLIP: Six
      Cassette  Note  Bundles  Notes  Value
      1          100    7 x 1      7    700
      Total                        7    700

      Insured limit: 5,000
      Packed by: ______________  Checked by: ______________  Date: __________


      PACKING SLIP: Seven
      Cassette  Note  Bundles  Notes  Value
      1          100    7 x 1      7    700
      Total                        7    700

      Insured limit: 5,000
      Packed by: ______________  Checked by: ______________  Date: __________

      """,
  )
}
