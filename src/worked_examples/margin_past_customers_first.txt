--- arguments
machines.json withdrawals.csv --margin 50
--- machines.json
[{"name": "Lane", "capacities": [10], "refill_days": 2, "insured_limit": 5000,
  "denominations": [{"note": 20, "bundle": 5}, {"note": 50, "bundle": 5}],
  "payout": {"method": "largest_first", "max_notes": 20}}]
--- withdrawals.csv
machine,date,amount
Lane,2026-11-02,50
Lane,2026-11-02,100
Lane,2026-11-03,40
Lane,2026-11-03,60
--- stdout
== Lane ==
4 withdrawals from 2026-11-02 to 2026-11-03, 2 days between refills
Margin: 50% more customers in each period, 2 in all.

                            Proposed
Cassette 1                  10 x 20s
Cash loaded                      200
Idle at refill, on average         0
Withdrawals refused                1
Extra customers refused            2
Room for more customers           0%

Tried 5 mixes, which is every possibility.
With no margin it would load 200.

First to fail with the proposed mix:
Amount  From day  Cash still inside  Times refused
    50         1                200              1

First to fail among the extra customers:
Amount  From day  Cash still inside  Times refused
    50         2                  0              1
   100         2                  0              1

Next to fail if it misses a refill:
Amount  From day  Cash still inside  Times refused
   100         3                  0              1
    40         4                  0              1
    60         4                  0              1

PACKING SLIP: Lane
Cassette  Note  Bundles  Notes  Value
1           20    2 x 5     10    200
Total                       10    200

Insured limit: 5,000
Packed by: ______________  Checked by: ______________  Date: __________
