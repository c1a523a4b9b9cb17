--- arguments
machines.json withdrawals.csv
--- machines.json
[{"name": "Bakery", "capacities": [10], "refill_days": 1, "insured_limit": 1000,
  "denominations": [{"note": 20, "bundle": 5}],
  "payout": {"method": "fewest_notes", "max_notes": 20},
  "current": [{"note": 20, "count": 15}]},
 {"name": "Cinema", "capacities": [10, 4], "refill_days": 1, "insured_limit": 300,
  "denominations": [{"note": 20, "bundle": 5},
                    {"note": 50, "bundle": 4}],
  "payout": {"method": "fewest_notes", "max_notes": 20},
  "current": [{"note": 20, "count": 5}, {"note": 10, "count": 4}]},
 {"name": "Garage", "capacities": [10], "refill_days": 1, "insured_limit": 199,
  "denominations": [{"note": 20, "bundle": 5}],
  "payout": {"method": "fewest_notes", "max_notes": 20},
  "current": [{"note": 20, "count": 10}]}]
--- withdrawals.csv
machine,date,amount
Bakery,2027-01-04,100
Bakery,2027-01-04,100
Bakery,2027-01-05,60
Cinema,2027-01-04,150
Cinema,2027-01-04,60
Cinema,2027-01-05,90
Garage,2027-01-04,100
Garage,2027-01-04,100
Garage,2027-01-05,60
--- stdout
== Bakery ==
3 withdrawals from 2027-01-04 to 2027-01-05, 1 day between refills

                             Current  Proposed
Cassette 1                  15 x 20s  10 x 20s
Cash loaded                      300       200
Idle at refill, on average       170        70
Withdrawals refused                0         0

The current mix isn't valid: cassette 1 is over its capacity.
Tried 3 mixes, which is every possibility.

The proposed mix pays every withdrawal.

Next to fail if it misses a refill:
Amount  From day  Cash still inside  Times refused
    60         2                  0              1

== Cinema ==
3 withdrawals from 2027-01-04 to 2027-01-05, 1 day between refills

                            Current  Proposed
Cassette 1                  5 x 20s   5 x 20s
Cassette 2                  4 x 10s   4 x 50s
Cash loaded                     140       300
Idle at refill, on average       65       150
Withdrawals refused               1         0

The current mix isn't valid: cassette 2 has a note that isn't among the denominations.
Tried 5 mixes, which is every possibility.

First to fail with the current mix:
Amount  From day  Cash still inside  Times refused
   150         1                140              1

The proposed mix pays every withdrawal.

If it misses a refill, no further amount fails.

== Garage ==
3 withdrawals from 2027-01-04 to 2027-01-05, 1 day between refills

                             Current  Proposed
Cassette 1                  10 x 20s   5 x 20s
Cash loaded                      200       100
Idle at refill, on average        70        20
Withdrawals refused                0         1

The current mix isn't valid: it's over the insured limit.
Tried 2 mixes, which is every possibility.

First to fail with the proposed mix:
Amount  From day  Cash still inside  Times refused
   100         1                  0              1

Next to fail if it misses a refill:
Amount  From day  Cash still inside  Times refused
    60         2                  0              2

PACKING SLIP: Bakery
Cassette  Note  Bundles  Notes  Value
1           20    2 x 5     10    200
Total                       10    200

Insured limit: 1,000
Packed by: ______________  Checked by: ______________  Date: __________


PACKING SLIP: Cinema
Cassette  Note  Bundles  Notes  Value
1           20    1 x 5      5    100
2           50    1 x 4      4    200
Total                        9    300

Insured limit: 300
Packed by: ______________  Checked by: ______________  Date: __________


PACKING SLIP: Garage
Cassette  Note  Bundles  Notes  Value
1           20    1 x 5      5    100
Total                        5    100

Insured limit: 199
Packed by: ______________  Checked by: ______________  Date: __________
