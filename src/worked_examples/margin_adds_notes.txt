--- arguments
machines.json withdrawals.csv --margin 50
--- machines.json
[{"name": "Market", "capacities": [40, 40], "refill_days": 2, "insured_limit": 1100,
  "denominations": [{"note": 20, "bundle": 5}, {"note": 50, "bundle": 3}],
  "payout": {"method": "fewest_notes", "max_notes": 20},
  "current": [{"note": 20, "count": 5}, {"note": 50, "count": 18}]}]
--- withdrawals.csv
machine,date,amount
Market,2026-11-02,60
Market,2026-11-02,50
Market,2026-11-02,150
Market,2026-11-03,40
Market,2026-11-03,150
Market,2026-11-03,50
Market,2026-11-04,100
Market,2026-11-04,20
Market,2026-11-05,70
Market,2026-11-05,50
--- stdout
== Market ==
10 withdrawals from 2026-11-02 to 2026-11-05, 2 days between refills
Margin: 50% more customers in each period, 5 in all.

                             Current  Proposed
Cassette 1                   5 x 20s  10 x 20s
Cassette 2                  18 x 50s  12 x 50s
Cash loaded                    1,000       800
Idle at refill, on average       630       430
Withdrawals refused                0         0
Extra customers refused            1         0
Room for more customers           0%       66%

Tried 51 mixes, which is every possibility.
With no margin it would load 500.

The proposed mix pays every withdrawal.

The proposed mix pays every extra customer.

If it misses a refill, no further amount fails.

PACKING SLIP: Market
Cassette  Note  Bundles  Notes  Value
1           20    2 x 5     10    200
2           50    4 x 3     12    600
Total                       22    800

Insured limit: 1,100
Packed by: ______________  Checked by: ______________  Date: __________
