--- arguments
machines.json withdrawals.csv
--- machines.json
[{"name": "Harbor", "capacities": [60], "refill_days": 3, "insured_limit": 5000,
  "refilled_on": "2026-03-02",
  "denominations": [{"note": 20, "bundle": 5}],
  "payout": {"method": "fewest_notes", "max_notes": 40},
  "current": [{"note": 20, "count": 50}]}]
--- withdrawals.csv
machine,date,amount
Harbor,2026-03-03,40
Harbor,2026-03-04,60
Harbor,2026-03-05,200
Harbor,2026-03-07,180
Harbor,2026-03-08,100
Harbor,2026-03-09,120
Harbor,2026-03-10,60
Harbor,2026-03-11,20
--- stdout
== Harbor ==
8 withdrawals from 2026-03-03 to 2026-03-11, 3 days between refills
Idle money counts only the whole refill periods: 2 of 4.

                             Current  Proposed
Cassette 1                  50 x 20s  20 x 20s
Cash loaded                    1,000       400
Idle at refill, on average       670        70
Withdrawals refused                0         0

Tried 13 mixes, which is every possibility.

The proposed mix pays every withdrawal.

Next to fail if it misses a refill:
Amount  From day  Cash still inside  Times refused
   100         4                 20              1
   120         5                 20              2
   180         6                100              1
    60         6                 20              1

PACKING SLIP: Harbor
Cassette  Note  Bundles  Notes  Value
1           20    4 x 5     20    400
Total                       20    400

Insured limit: 5,000
Packed by: ______________  Checked by: ______________  Date: __________
