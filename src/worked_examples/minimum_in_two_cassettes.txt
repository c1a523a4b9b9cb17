--- arguments
machines.json withdrawals.csv
--- machines.json
[{"name": "Library", "capacities": [10, 6, 6], "refill_days": 2, "insured_limit": 2000,
  "denominations": [{"note": 20, "bundle": 10, "at_least": null},
                    {"note": 50, "bundle": 3, "at_least": 8}],
  "payout": {"method": "fewest_notes", "max_notes": 20},
  "current": [{"note": 20, "count": 10},
              {"note": 50, "count": 3},
              {"note": 50, "count": 6}]}]
--- withdrawals.csv
machine,date,amount
Library,2027-01-04,100
Library,2027-01-04,60
Library,2027-01-05,200
Library,2027-01-05,40
--- stdout
== Library ==
4 withdrawals from 2027-01-04 to 2027-01-05, 2 days between refills

                             Current  Proposed
Cassette 1                  10 x 20s  10 x 20s
Cassette 2                   3 x 50s   3 x 50s
Cassette 3                   6 x 50s   6 x 50s
Cash loaded                      650       650
Idle at refill, on average       250       250
Withdrawals refused                0         0

Keep the current mix.
Tried 7 mixes, which is every possibility.

The proposed mix pays every withdrawal.

Next to fail if it misses a refill:
Amount  From day  Cash still inside  Times refused
   200         4                 90              1

PACKING SLIP: Library
Cassette  Note  Bundles  Notes  Value
1           20   1 x 10     10    200
2           50    1 x 3      3    150
3           50    2 x 3      6    300
Total                       19    650

Insured limit: 2,000
Packed by: ______________  Checked by: ______________  Date: __________
