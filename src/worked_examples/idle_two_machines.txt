--- arguments
machines.json withdrawals.csv
--- machines.json
[{"name": "Square", "capacities": [20], "refill_days": 2, "insured_limit": 5000,
  "denominations": [{"note": 20, "bundle": 5}],
  "payout": {"method": "fewest_notes", "max_notes": 40}},
 {"name": "Museum", "capacities": [20], "refill_days": 3, "insured_limit": 5000,
  "denominations": [{"note": 50, "bundle": 2}],
  "payout": {"method": "fewest_notes", "max_notes": 40}}]
--- withdrawals.csv
machine,date,amount
Square,2026-03-02,60
Square,2026-03-03,100
Square,2026-03-04,40
Square,2026-03-05,20
Museum,2026-03-02,50
Museum,2026-03-04,100
Museum,2026-03-05,50
--- stdout
== Square ==
4 withdrawals from 2026-03-02 to 2026-03-05, 2 days between refills

                            Proposed
Cassette 1                  10 x 20s
Cash loaded                      200
Idle at refill, on average        90
Withdrawals refused                0

Tried 5 mixes, which is every possibility.

The proposed mix pays every withdrawal.

Next to fail if it misses a refill:
Amount  From day  Cash still inside  Times refused
    20         4                  0              1

== Museum ==
3 withdrawals from 2026-03-02 to 2026-03-05, 3 days between refills
Idle money counts only the whole refill periods: 1 of 2.

                            Proposed
Cassette 1                   4 x 50s
Cash loaded                      200
Idle at refill, on average        50
Withdrawals refused                0

Tried 11 mixes, which is every possibility.

The proposed mix pays every withdrawal.

Next to fail if it misses a refill:
Amount  From day  Cash still inside  Times refused
   100         6                  0              1

PACKING SLIP: Square
Cassette  Note  Bundles  Notes  Value
1           20    2 x 5     10    200
Total                       10    200

Insured limit: 5,000
Packed by: ______________  Checked by: ______________  Date: __________


PACKING SLIP: Museum
Cassette  Note  Bundles  Notes  Value
1           50    2 x 2      4    200
Total                        4    200

Insured limit: 5,000
Packed by: ______________  Checked by: ______________  Date: __________
