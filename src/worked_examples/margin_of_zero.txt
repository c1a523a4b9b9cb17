--- arguments
machines.json withdrawals.csv --margin 25
--- machines.json
[{"name": "Quay", "capacities": [200], "refill_days": 2, "insured_limit": 5000,
  "denominations": [{"note": 20, "bundle": 10}],
  "payout": {"method": "fewest_notes", "max_notes": 20},
  "margin": 0},
 {"name": "Park", "capacities": [100], "refill_days": 2, "insured_limit": 5000,
  "denominations": [{"note": 50, "bundle": 5}],
  "payout": {"method": "fewest_notes", "max_notes": 20},
  "current": [{"note": 50, "count": 15}]}]
--- withdrawals.csv
machine,date,amount
Quay,2026-11-02,200
Quay,2026-11-02,100
Quay,2026-11-02,300
Quay,2026-11-03,100
Quay,2026-11-03,200
Quay,2026-11-03,100
Quay,2026-11-04,100
Quay,2026-11-04,100
Quay,2026-11-05,200
Park,2026-11-02,100
Park,2026-11-02,50
Park,2026-11-02,200
Park,2026-11-03,150
--- stdout
== Quay ==
9 withdrawals from 2026-11-02 to 2026-11-05, 2 days between refills
Margin: 0% more customers in each period, 0 in all.

                            Proposed
Cassette 1                  50 x 20s
Cash loaded                    1,000
Idle at refill, on average       300
Withdrawals refused                0
Extra customers refused            0
Room for more customers           0%

Tried 21 mixes, which is every possibility.
With no margin it would load 1,000.

The proposed mix pays every withdrawal.

The proposed mix pays every extra customer.

Next to fail if it misses a refill:
Amount  From day  Cash still inside  Times refused
   100         3                  0              2
   200         4                  0              1

== Park ==
4 withdrawals from 2026-11-02 to 2026-11-03, 2 days between refills
Margin: 25% more customers in each period, 1 in all.

                             Current  Proposed
Cassette 1                  15 x 50s  15 x 50s
Cash loaded                      750       750
Idle at refill, on average       250       250
Withdrawals refused                0         0
Extra customers refused            0         0
Room for more customers          50%       50%

Keep the current mix.
Tried 21 mixes, which is every possibility.
With no margin it would load 500.

The proposed mix pays every withdrawal.

The proposed mix pays every extra customer.

Next to fail if it misses a refill:
Amount  From day  Cash still inside  Times refused
   200         3                100              1
   150         4                100              1

PACKING SLIP: Quay
Cassette  Note  Bundles  Notes  Value
1           20   5 x 10     50  1,000
Total                       50  1,000

Insured limit: 5,000
Packed by: ______________  Checked by: ______________  Date: __________


PACKING SLIP: Park
Cassette  Note  Bundles  Notes  Value
1           50    3 x 5     15    750
Total                       15    750

Insured limit: 5,000
Packed by: ______________  Checked by: ______________  Date: __________
