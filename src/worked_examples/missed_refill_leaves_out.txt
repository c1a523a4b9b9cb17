--- arguments
machines.json withdrawals.csv
--- machines.json
[{"name": "Harbour", "capacities": [10, 4], "refill_days": 2, "insured_limit": 400,
  "denominations": [{"note": 20, "bundle": 5},
                    {"note": 50, "bundle": 4}],
  "payout": {"method": "largest_first", "max_notes": 20}}]
--- withdrawals.csv
machine,date,amount
Harbour,2027-01-04,60
Harbour,2027-01-04,100
Harbour,2027-01-04,40
Harbour,2027-01-05,30
Harbour,2027-01-05,100
Harbour,2027-01-05,80
Harbour,2027-01-05,40
Harbour,2027-01-05,100
Harbour,2027-01-06,40
Harbour,2027-01-06,100
Harbour,2027-01-07,20
Harbour,2027-01-07,60
--- stdout
== Harbour ==
12 withdrawals from 2027-01-04 to 2027-01-07, 2 days between refills

                            Proposed
Cassette 1                  10 x 20s
Cassette 2                   4 x 50s
Cash loaded                      400
Idle at refill, on average       140
Withdrawals refused                4

Tried 7 mixes, which is every possibility.

First to fail with the proposed mix:
Amount  From day  Cash still inside  Times refused
    60         1                400              2
    30         2                260              1
   100         2                 40              1

Next to fail if it misses a refill:
Amount  From day  Cash still inside  Times refused
   100         3                  0              1
    20         4                  0              1

PACKING SLIP: Harbour
Cassette  Note  Bundles  Notes  Value
1           20    2 x 5     10    200
2           50    1 x 4      4    200
Total                       14    400

Insured limit: 400
Packed by: ______________  Checked by: ______________  Date: __________
