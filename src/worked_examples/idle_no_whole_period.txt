--- arguments
machines.json withdrawals.csv
--- machines.json
[{"name": "Depot", "capacities": [40], "refill_days": 7, "insured_limit": 5000,
  "denominations": [{"note": 50, "bundle": 4}],
  "payout": {"method": "fewest_notes", "max_notes": 40}}]
--- withdrawals.csv
machine,date,amount
Depot,2026-03-02,100
Depot,2026-03-04,50
Depot,2026-03-06,200
Depot,2026-03-17,100
Depot,2026-03-18,50
--- stdout
== Depot ==
5 withdrawals from 2026-03-02 to 2026-03-18, 7 days between refills
Warning: the records cover no whole refill period, so the mix may be too small.

                            Proposed
Cassette 1                   8 x 50s
Cash loaded                      400
Idle at refill, on average       150
Withdrawals refused                0

Tried 11 mixes, which is every possibility.

The proposed mix pays every withdrawal.

Next to fail if it misses a refill:
Amount  From day  Cash still inside  Times refused
   100         8                 50              1
   200        12                  0              1

PACKING SLIP: Depot
Cassette  Note  Bundles  Notes  Value
1           50    2 x 4      8    400
Total                        8    400

Insured limit: 5,000
Packed by: ______________  Checked by: ______________  Date: __________
