--- arguments
machines.json withdrawals.csv
--- machines.json
[{"name": "Market", "capacities": [20], "refill_days": 7, "insured_limit": 700,
  "denominations": [{"note": 100, "bundle": 1}],
  "payout": {"method": "fewest_notes", "max_notes": 20}}]
--- withdrawals.csv
machine,date,amount
Market,2027-01-04,100
Market,2027-01-05,100
Market,2027-01-06,100
Market,2027-01-07,100
Market,2027-01-08,100
Market,2027-01-09,100
Market,2027-01-10,100
Market,2027-01-11,100
Market,2027-01-12,100
Market,2027-01-13,100
Market,2027-01-14,100
Market,2027-01-15,100
Market,2027-01-16,100
Market,2027-01-17,100
Market,2027-01-17,100
--- stdout
== Market ==
15 withdrawals from 2027-01-04 to 2027-01-17, 7 days between refills

                            Proposed
Cassette 1                  7 x 100s
Cash loaded                      700
Idle at refill, on average         0
Withdrawals refused                1

Tried 8 mixes, which is every possibility.

First to fail with the proposed mix:
Amount  From day  Cash still inside  Times refused
   100         7                  0              1

Next to fail if it misses a refill:
Amount  From day  Cash still inside  Times refused
   100         8                  0             16

PACKING SLIP: Market
Cassette  Note  Bundles  Notes  Value
1          100    7 x 1      7    700
Total                        7    700

Insured limit: 700
Packed by: ______________  Checked by: ______________  Date: __________
