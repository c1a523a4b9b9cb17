--- arguments
machines.json withdrawals.csv
--- machines.json
[{"name": "Campus", "capacities": [40], "refill_days": 2, "insured_limit": 5000,
  "denominations": [{"note": 20, "bundle": 5}],
  "payout": {"method": "fewest_notes", "max_notes": 40}}]
--- withdrawals.csv
machine,date,amount
Campus,2026-03-02,60
Campus,2026-03-03,100
Campus,2026-03-04,40
Campus,2026-03-05,20
Campus,2026-03-06,380
--- stdout
== Campus ==
5 withdrawals from 2026-03-02 to 2026-03-06, 2 days between refills
Idle money counts only the whole refill periods: 2 of 3.

                            Proposed
Cassette 1                  20 x 20s
Cash loaded                      400
Idle at refill, on average       290
Withdrawals refused                0

Tried 9 mixes, which is every possibility.

The proposed mix pays every withdrawal.

Next to fail if it misses a refill:
Amount  From day  Cash still inside  Times refused
   380         3                340              2

PACKING SLIP: Campus
Cassette  Note  Bundles  Notes  Value
1           20    4 x 5     20    400
Total                       20    400

Insured limit: 5,000
Packed by: ______________  Checked by: ______________  Date: __________
