--- arguments
machines.json withdrawals.csv
--- machines.json
[{"name": "Depot", "capacities": [100], "refill_days": 2, "insured_limit": 5000,
  "denominations": [{"note": 20, "bundle": 5}],
  "payout": {"method": "fewest_notes", "max_notes": 10},
  "margin": 34},
 {"name": "Park", "capacities": [100], "refill_days": 2, "insured_limit": 5000,
  "denominations": [{"note": 50, "bundle": 5}],
  "payout": {"method": "fewest_notes", "max_notes": 20}}]
--- withdrawals.csv
machine,date,amount
Depot,2026-11-02,30
Depot,2026-11-02,400
Depot,2026-11-02,100
Depot,2026-11-03,60
Depot,2026-11-03,40
Depot,2026-11-04,200
Depot,2026-11-04,200
Depot,2026-11-04,100
Depot,2026-11-04,20
Park,2026-11-02,100
Park,2026-11-02,50
Park,2026-11-02,200
Park,2026-11-03,150
--- stdout
== Depot ==
9 withdrawals from 2026-11-02 to 2026-11-04, 2 days between refills
Idle money counts only the whole refill periods: 1 of 2.
Margin: 34% more customers in each period, 4 in all.

                            Proposed
Cassette 1                  50 x 20s
Cash loaded                    1,000
Idle at refill, on average       800
Withdrawals refused                2
Extra customers refused            0
Room for more customers          50%

Tried 21 mixes, which is every possibility.
With no margin it would load 600.

First to fail with the proposed mix:
Amount  From day  Cash still inside  Times refused
    30         1              1,000              1
   400         1              1,000              1

The proposed mix pays every extra customer.

Next to fail if it misses a refill:
Amount  From day  Cash still inside  Times refused
   100         3                 80              1

== Park ==
4 withdrawals from 2026-11-02 to 2026-11-03, 2 days between refills

                            Proposed
Cassette 1                  10 x 50s
Cash loaded                      500
Idle at refill, on average         0
Withdrawals refused                0

Tried 21 mixes, which is every possibility.

The proposed mix pays every withdrawal.

Next to fail if it misses a refill:
Amount  From day  Cash still inside  Times refused
   100         3                  0              1
    50         3                  0              1
   200         3                  0              1
   150         4                  0              1

PACKING SLIP: Depot
Cassette  Note  Bundles  Notes  Value
1           20   10 x 5     50  1,000
Total                       50  1,000

Insured limit: 5,000
Packed by: ______________  Checked by: ______________  Date: __________


PACKING SLIP: Park
Cassette  Note  Bundles  Notes  Value
1           50    2 x 5     10    500
Total                       10    500

Insured limit: 5,000
Packed by: ______________  Checked by: ______________  Date: __________
