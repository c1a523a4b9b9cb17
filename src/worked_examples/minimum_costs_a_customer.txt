--- arguments
machines.json withdrawals.csv
--- machines.json
[{"name": "College", "capacities": [10, 8], "refill_days": 2, "insured_limit": 400,
  "denominations": [{"note": 10, "bundle": 10, "at_least": 10},
                    {"note": 50, "bundle": 4},
                    {"note": 100, "bundle": 4}],
  "payout": {"method": "fewest_notes", "max_notes": 20}}]
--- withdrawals.csv
machine,date,amount
College,2027-01-04,100
College,2027-01-04,100
College,2027-01-05,100
College,2027-01-05,100
--- stdout
== College ==
4 withdrawals from 2027-01-04 to 2027-01-05, 2 days between refills

                            Proposed
Cassette 1                  10 x 10s
Cassette 2                   4 x 50s
Cash loaded                      300
Idle at refill, on average         0
Withdrawals refused                1

Tried 2 mixes, which is every possibility.

First to fail with the proposed mix:
Amount  From day  Cash still inside  Times refused
   100         2                  0              1

Next to fail if it misses a refill:
Amount  From day  Cash still inside  Times refused
   100         3                  0              4

PACKING SLIP: College
Cassette  Note  Bundles  Notes  Value
1           10   1 x 10     10    100
2           50    1 x 4      4    200
Total                       14    300

Insured limit: 400
Packed by: ______________  Checked by: ______________  Date: __________
