--- arguments
machines.json withdrawals.csv
--- machines.json
[{"name": "Market", "capacities": [20, 8], "refill_days": 2, "insured_limit": 2000,
  "denominations": [{"note": 20, "bundle": 10, "at_least": 0},
                    {"note": 50, "bundle": 4, "at_least": 5}],
  "payout": {"method": "fewest_notes", "max_notes": 20}}]
--- withdrawals.csv
machine,date,amount
Market,2027-01-04,100
Market,2027-01-04,60
Market,2027-01-05,200
Market,2027-01-05,40
--- stdout
== Market ==
4 withdrawals from 2027-01-04 to 2027-01-05, 2 days between refills

                            Proposed
Cassette 1                  10 x 20s
Cassette 2                   8 x 50s
Cash loaded                      600
Idle at refill, on average       200
Withdrawals refused                0

Tried 8 mixes, which is every possibility.

The proposed mix pays every withdrawal.

Next to fail if it misses a refill:
Amount  From day  Cash still inside  Times refused
   200         4                 40              1

PACKING SLIP: Market
Cassette  Note  Bundles  Notes  Value
1           20   1 x 10     10    200
2           50    2 x 4      8    400
Total                       18    600

Insured limit: 2,000
Packed by: ______________  Checked by: ______________  Date: __________
