--- arguments
machines.json withdrawals.csv
--- machines.json
[{"name": "Library", "capacities": [5], "refill_days": 2, "insured_limit": 100,
  "denominations": [{"note": 20, "bundle": 5}, {"note": 50, "bundle": 2}],
  "payout": {"method": "fewest_notes", "max_notes": 40},
  "current": [{"note": 20, "count": 5}]}]
--- withdrawals.csv
machine,date,amount
Library,2026-03-02,50
Library,2026-03-03,20
Library,2026-03-04,80
Library,2026-03-04,50
--- stdout
== Library ==
4 withdrawals from 2026-03-02 to 2026-03-04, 2 days between refills
Idle money counts only the whole refill periods: 1 of 2.

                            Current  Proposed
Cassette 1                  5 x 20s   2 x 50s
Cash loaded                     100       100
Idle at refill, on average       80        50
Withdrawals refused               2         2

Tried 3 mixes, which is every possibility.

First to fail with the current mix:
Amount  From day  Cash still inside  Times refused
    50         1                100              2

First to fail with the proposed mix:
Amount  From day  Cash still inside  Times refused
    80         1                100              1
    20         2                 50              1

If it misses a refill, no further amount fails.

PACKING SLIP: Library
Cassette  Note  Bundles  Notes  Value
1           50    1 x 2      2    100
Total                        2    100

Insured limit: 100
Packed by: ______________  Checked by: ______________  Date: __________
