--- arguments
machines.json withdrawals.csv --margin 20
--- machines.json
[{"name": "Quay", "capacities": [200], "refill_days": 2, "insured_limit": 5000,
  "denominations": [{"note": 20, "bundle": 10}],
  "payout": {"method": "fewest_notes", "max_notes": 20},
  "current": [{"note": 20, "count": 50}]}]
--- withdrawals.csv
machine,date,amount
Quay,2026-11-02,200
Quay,2026-11-02,100
Quay,2026-11-02,300
Quay,2026-11-03,100
Quay,2026-11-03,200
Quay,2026-11-03,100
Quay,2026-11-04,100
Quay,2026-11-04,100
Quay,2026-11-05,200
--- stdout
== Quay ==
9 withdrawals from 2026-11-02 to 2026-11-05, 2 days between refills
Margin: 20% more customers in each period, 3 in all.

                             Current  Proposed
Cassette 1                  50 x 20s  70 x 20s
Cash loaded                    1,000     1,400
Idle at refill, on average       300       700
Withdrawals refused                0         0
Extra customers refused            2         0
Room for more customers           0%       33%

Tried 21 mixes, which is every possibility.
With no margin it would load 1,000.

The proposed mix pays every withdrawal.

The proposed mix pays every extra customer.

If it misses a refill, no further amount fails.

PACKING SLIP: Quay
Cassette  Note  Bundles  Notes  Value
1           20   7 x 10     70  1,400
Total                       70  1,400

Insured limit: 5,000
Packed by: ______________  Checked by: ______________  Date: __________
