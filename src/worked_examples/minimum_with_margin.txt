--- arguments
machines.json withdrawals.csv --margin 100
--- machines.json
[{"name": "Airport", "capacities": [20, 8], "refill_days": 2, "insured_limit": 2000,
  "denominations": [{"note": 20, "bundle": 10},
                    {"note": 50, "bundle": 4, "at_least": 8}],
  "payout": {"method": "fewest_notes", "max_notes": 20}}]
--- withdrawals.csv
machine,date,amount
Airport,2027-01-04,100
Airport,2027-01-04,60
Airport,2027-01-05,200
Airport,2027-01-05,40
--- stdout
== Airport ==
4 withdrawals from 2027-01-04 to 2027-01-05, 2 days between refills
Margin: 100% more customers in each period, 4 in all.

                            Proposed
Cassette 1                  20 x 20s
Cassette 2                   8 x 50s
Cash loaded                      800
Idle at refill, on average       400
Withdrawals refused                0
Extra customers refused            0
Room for more customers         100%

Tried 8 mixes, which is every possibility.
With no margin it would load 600.

The proposed mix pays every withdrawal.

The proposed mix pays every extra customer.

If it misses a refill, no further amount fails.

PACKING SLIP: Airport
Cassette  Note  Bundles  Notes  Value
1           20   2 x 10     20    400
2           50    2 x 4      8    400
Total                       28    800

Insured limit: 2,000
Packed by: ______________  Checked by: ______________  Date: __________
