--- arguments
machines.json withdrawals.csv
--- machines.json
[{"name": "Harbor", "capacities": [20, 8], "refill_days": 2, "insured_limit": 2000,
  "denominations": [{"note": 20, "bundle": 10},
                    {"note": 50, "bundle": 4, "at_least": 6}],
  "payout": {"method": "fewest_notes", "max_notes": 20},
  "current": [{"note": 20, "count": 20}, {"note": 50, "count": 0}]}]
--- withdrawals.csv
machine,date,amount
Harbor,2027-01-04,100
Harbor,2027-01-04,60
Harbor,2027-01-05,200
Harbor,2027-01-05,40
--- stdout
== Harbor ==
4 withdrawals from 2027-01-04 to 2027-01-05, 2 days between refills

                             Current  Proposed
Cassette 1                  20 x 20s  10 x 20s
Cassette 2                     empty   8 x 50s
Cash loaded                      400       600
Idle at refill, on average         0       200
Withdrawals refused                0         0

The current mix has fewer than 6 x 50s.
Tried 8 mixes, which is every possibility.

The proposed mix pays every withdrawal.

Next to fail if it misses a refill:
Amount  From day  Cash still inside  Times refused
   200         4                 40              1

PACKING SLIP: Harbor
Cassette  Note  Bundles  Notes  Value
1           20   1 x 10     10    200
2           50    2 x 4      8    400
Total                       18    600

Insured limit: 2,000
Packed by: ______________  Checked by: ______________  Date: __________
