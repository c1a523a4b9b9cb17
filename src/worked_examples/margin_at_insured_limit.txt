--- arguments
machines.json withdrawals.csv --margin 100 --amounts 2
--- machines.json
[{"name": "Pier", "capacities": [200], "refill_days": 2, "insured_limit": 1200,
  "denominations": [{"note": 20, "bundle": 10}],
  "payout": {"method": "fewest_notes", "max_notes": 20}}]
--- withdrawals.csv
machine,date,amount
Pier,2026-11-02,100
Pier,2026-11-02,200
Pier,2026-11-02,60
Pier,2026-11-03,40
Pier,2026-11-03,300
Pier,2026-11-03,300
Pier,2026-11-04,300
Pier,2026-11-04,100
Pier,2026-11-04,200
Pier,2026-11-05,400
--- stdout
== Pier ==
10 withdrawals from 2026-11-02 to 2026-11-05, 2 days between refills
Margin: 100% more customers in each period, 10 in all.

                            Proposed
Cassette 1                  60 x 20s
Cash loaded                    1,200
Idle at refill, on average       200
Withdrawals refused                0
Extra customers refused            6
Room for more customers           0%

Tried 7 mixes, which is every possibility.
With no margin it would load 1,000.

The proposed mix pays every withdrawal.

First to fail among the extra customers:
Amount  From day  Cash still inside  Times refused
   300         2                200              3
   200         2                100              2
and 1 more amount

Next to fail if it misses a refill:
Amount  From day  Cash still inside  Times refused
   300         3                200              2
   200         3                100              2
and 1 more amount

PACKING SLIP: Pier
Cassette  Note  Bundles  Notes  Value
1           20   6 x 10     60  1,200
Total                       60  1,200

Insured limit: 1,200
Packed by: ______________  Checked by: ______________  Date: __________
