--- arguments
machines.json withdrawals.csv --margin 20
--- machines.json
[{"name": "Depot", "capacities": [2000], "refill_days": 1, "insured_limit": 100000,
  "denominations": [{"note": 20, "bundle": 500},
                    {"note": 50, "bundle": 500, "at_least": 1500}],
  "payout": {"method": "fewest_notes", "max_notes": 20},
  "current": [{"note": 20, "count": 500}]}]
--- withdrawals.csv
machine,date,amount
Depot,2027-01-04,60
Depot,2027-01-04,40
--- stdout
== Depot ==
2 withdrawals from 2027-01-04 to 2027-01-04, 1 day between refills
Margin: 20% more customers in each period, 1 in all.

                              Current   Proposed
Cassette 1                  500 x 20s  500 x 20s
Cash loaded                    10,000     10,000
Idle at refill, on average      9,900      9,900
Withdrawals refused                 0          0
Extra customers refused             0          0
Room for more customers          100%       100%

Keep the current mix.
The current mix has fewer than 1,500 x 50s.
Tried 2 mixes, which is every possibility.
With no margin it would load 10,000.

The proposed mix pays every withdrawal.

The proposed mix pays every extra customer.

If it misses a refill, no further amount fails.

PACKING SLIP: Depot
Cassette  Note  Bundles  Notes   Value
1           20  1 x 500    500  10,000
Total                      500  10,000

Short of a minimum: fewer than 1,500 x 50s.
Insured limit: 100,000
Packed by: ______________  Checked by: ______________  Date: __________
