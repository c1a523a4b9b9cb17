--- arguments
machines.json withdrawals.csv
--- machines.json
[{"name": "Market", "capacities": [100], "refill_days": 7, "insured_limit": 20000,
  "denominations": [{"note": 100, "bundle": 10}],
  "payout": {"method": "fewest_notes", "max_notes": 40}}]
--- withdrawals.csv
machine,date,amount
Market,2026-03-02,1000
Market,2026-03-03,1000
Market,2026-03-04,1000
Market,2026-03-05,1000
Market,2026-03-06,1000
Market,2026-03-07,1000
Market,2026-03-08,1000
Market,2026-03-09,100
--- stdout
== Market ==
8 withdrawals from 2026-03-02 to 2026-03-09, 7 days between refills
Idle money counts only the whole refill periods: 1 of 2.

                             Proposed
Cassette 1                  70 x 100s
Cash loaded                     7,000
Idle at refill, on average          0
Withdrawals refused                 0

Tried 11 mixes, which is every possibility.

The proposed mix pays every withdrawal.

Next to fail if it misses a refill:
Amount  From day  Cash still inside  Times refused
   100         8                  0              1
 1,000         9                  0              6

PACKING SLIP: Market
Cassette  Note  Bundles  Notes  Value
1          100   7 x 10     70  7,000
Total                       70  7,000

Insured limit: 20,000
Packed by: ______________  Checked by: ______________  Date: __________
