// The owner's worked examples of idle money, in records that begin or end between refills.
import server/scenarios { CommandResult, run_command }
import ./main

fn expect_output(fleet: Str, rows: Str, output: Str) {
  scenarios.run(main.main, autostart: false, files: [("m.json", fleet), ("w.csv", rows)], () => {
    expect run_command("m.json w.csv") == CommandResult { stdout: output }
  })
}

test "a day after the last whole week adds no idle money" with scenarios {
  expect_output(
    fleet: `
      [{"name": "Market", "capacities": [100], "refill_days": 7, "insured_limit": 20000,
        "denominations": [{"note": 100, "bundle": 10}],
        "payout": {"method": "fewest_notes", "max_notes": 40}}]
      `,
    rows: """
      machine,date,amount
      Market,2026-03-02,1000
      Market,2026-03-03,1000
      Market,2026-03-04,1000
      Market,2026-03-05,1000
      Market,2026-03-06,1000
      Market,2026-03-07,1000
      Market,2026-03-08,1000
      Market,2026-03-09,100

      """,
    output: """
      == Market ==
      8 withdrawals from 2026-03-02 to 2026-03-09, 7 days between refills
      Idle money counts only the whole refill periods: 1 of 2.

                                   Proposed
      Cassette 1                  70 x 100s
      Cash loaded                     7,000
      Idle at refill, on average          0
      Withdrawals refused                 0

      Tried 11 mixes, which is every possibility.

      The proposed mix pays every withdrawal.

      Next to fail if it misses a refill:
      Amount  From day  Cash still inside  Times refused
         100         8                  0              1
       1,000         9                  0              6

      PACKING SLIP: Market
      Cassette  Note  Bundles  Notes  Value
      1          100   7 x 10     70  7,000
      Total                       70  7,000

      Insured limit: 20,000
      Packed by: ______________  Checked by: ______________  Date: __________

      """,
  )
}

test "a partial period doesn't decide whether the current mix is kept" with scenarios {
  expect_output(
    fleet: `
      [{"name": "Library", "capacities": [5], "refill_days": 2, "insured_limit": 100,
        "denominations": [{"note": 20, "bundle": 5}, {"note": 50, "bundle": 2}],
        "payout": {"method": "fewest_notes", "max_notes": 40},
        "current": [{"note": 20, "count": 5}]}]
      `,
    rows: """
      machine,date,amount
      Library,2026-03-02,50
      Library,2026-03-03,20
      Library,2026-03-04,80
      Library,2026-03-04,50

      """,
    output: """
      == Library ==
      4 withdrawals from 2026-03-02 to 2026-03-04, 2 days between refills
      Idle money counts only the whole refill periods: 1 of 2.

                                  Current  Proposed
      Cassette 1                  5 x 20s   2 x 50s
      Cash loaded                     100       100
      Idle at refill, on average       80        50
      Withdrawals refused               2         2

      Tried 3 mixes, which is every possibility.

      First to fail with the current mix:
      Amount  From day  Cash still inside  Times refused
          50         1                100              2

      First to fail with the proposed mix:
      Amount  From day  Cash still inside  Times refused
          80         1                100              1
          20         2                 50              1

      If it misses a refill, no further amount fails.

      PACKING SLIP: Library
      Cassette  Note  Bundles  Notes  Value
      1           50    1 x 2      2    100
      Total                        2    100

      Insured limit: 100
      Packed by: ______________  Checked by: ______________  Date: __________

      """,
  )
}
