--- arguments
machines.json withdrawals.csv
--- machines.json
[{"name": "Library", "capacities": [10, 8], "refill_days": 1, "insured_limit": 1000,
  "denominations": [{"note": 20, "bundle": 2},
                    {"note": 100, "bundle": 1, "at_least": 2},
                    {"note": 50, "bundle": 2, "at_least": 4}],
  "payout": {"method": "fewest_notes", "max_notes": 20},
  "current": [{"note": 20, "count": 10}, {"note": 50, "count": 2}]},
 {"name": "Museum", "capacities": [10], "refill_days": 1, "insured_limit": 1000,
  "denominations": [{"note": 20, "bundle": 2},
                    {"note": 50, "bundle": 2, "at_least": 4}],
  "payout": {"method": "fewest_notes", "max_notes": 20},
  "current": [{"note": 20, "count": 10}]}]
--- withdrawals.csv
machine,date,amount
Library,2027-01-04,60
Library,2027-01-05,60
Museum,2027-01-04,100
Museum,2027-01-05,100
--- stdout
== Library ==
2 withdrawals from 2027-01-04 to 2027-01-05, 1 day between refills

                             Current  Proposed
Cassette 1                  10 x 20s  10 x 20s
Cassette 2                   2 x 50s   2 x 50s
Cash loaded                      300       300
Idle at refill, on average       240       240
Withdrawals refused                0         0

Keep the current mix.
The current mix has fewer than 2 x 100s.
The current mix has fewer than 4 x 50s.
Tried 22 mixes, which is every possibility.

The proposed mix pays every withdrawal.

If it misses a refill, no further amount fails.

== Museum ==
2 withdrawals from 2027-01-04 to 2027-01-05, 1 day between refills

                             Current  Proposed
Cassette 1                  10 x 20s   4 x 50s
Cash loaded                      200       200
Idle at refill, on average       100       100
Withdrawals refused                0         0

The current mix has fewer than 4 x 50s.
Tried 4 mixes, which is every possibility.

The proposed mix pays every withdrawal.

If it misses a refill, no further amount fails.

PACKING SLIP: Library
Cassette  Note  Bundles  Notes  Value
1           20    5 x 2     10    200
2           50    1 x 2      2    100
Total                       12    300

Short of a minimum: fewer than 2 x 100s.
Short of a minimum: fewer than 4 x 50s.
Insured limit: 1,000
Packed by: ______________  Checked by: ______________  Date: __________


PACKING SLIP: Museum
Cassette  Note  Bundles  Notes  Value
1           50    2 x 2      4    200
Total                        4    200

Insured limit: 1,000
Packed by: ______________  Checked by: ______________  Date: __________
