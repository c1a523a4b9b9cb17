--- arguments
machines.json withdrawals.csv
--- machines.json
[{"name": "Arcade", "capacities": [1000, 10], "refill_days": 2, "insured_limit": 2000,
  "denominations": [{"note": 50, "bundle": 5, "at_least": 10},
                    {"note": 20, "bundle": 10},
                    {"note": 1, "bundle": 500, "at_least": 1000}],
  "payout": {"method": "fewest_notes", "max_notes": 20},
  "current": [{"note": 20, "count": 15}, {"note": 50, "count": 5}]}]
--- withdrawals.csv
machine,date,amount
Arcade,2027-01-04,100
Arcade,2027-01-04,60
Arcade,2027-01-05,200
Arcade,2027-01-05,40
--- stdout
== Arcade ==
4 withdrawals from 2027-01-04 to 2027-01-05, 2 days between refills

                             Current    Proposed
Cassette 1                  15 x 20s  1,000 x 1s
Cassette 2                   5 x 50s    10 x 50s
Cash loaded                      550       1,500
Idle at refill, on average       150       1,140
Withdrawals refused                0           1

The current mix isn't valid: cassette 1 has part of a bundle.
The current mix has fewer than 10 x 50s.
The current mix has fewer than 1,000 x 1s.
Tried 1 mix, which is every possibility.

First to fail with the proposed mix:
Amount  From day  Cash still inside  Times refused
    40         2              1,140              1

Next to fail if it misses a refill:
Amount  From day  Cash still inside  Times refused
   200         4                980              1

PACKING SLIP: Arcade
Cassette  Note  Bundles  Notes  Value
1            1  2 x 500  1,000  1,000
2           50    2 x 5     10    500
Total                    1,010  1,500

Insured limit: 2,000
Packed by: ______________  Checked by: ______________  Date: __________
