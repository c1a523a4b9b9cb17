--- arguments
machines.json withdrawals.csv
--- machines.json
[{"name": "Ferry", "capacities": [6], "refill_days": 1, "insured_limit": 120,
  "denominations": [{"note": 20, "bundle": 3}],
  "payout": {"method": "fewest_notes", "max_notes": 20}}]
--- withdrawals.csv
Card,Amount,Time,Date,Machine
7,20,08:00,2027-01-05,Ferry
3,100.00,17:45,2027-01-04,Ferry
4,40,09:30:05,2027-01-04,Ferry
5,60.00,,2027-01-04,Ferry
6,20,09:30,2027-01-04,Ferry
--- stdout
== Ferry ==
5 withdrawals from 2027-01-04 to 2027-01-05, 1 day between refills

                            Proposed
Cassette 1                   6 x 20s
Cash loaded                      120
Idle at refill, on average        50
Withdrawals refused                1

Tried 3 mixes, which is every possibility.

First to fail with the proposed mix:
Amount  From day  Cash still inside  Times refused
   100         1                  0              1

Next to fail if it misses a refill:
Amount  From day  Cash still inside  Times refused
    20         2                  0              1

PACKING SLIP: Ferry
Cassette  Note  Bundles  Notes  Value
1           20    2 x 3      6    120
Total                        6    120

Insured limit: 120
Packed by: ______________  Checked by: ______________  Date: __________
