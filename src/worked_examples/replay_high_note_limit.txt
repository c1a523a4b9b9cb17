--- arguments
machines.json withdrawals.csv
--- machines.json
[{"name": "Teller", "capacities": [60, 30, 9], "refill_days": 2, "insured_limit": 5000,
  "denominations": [{"note": 1, "bundle": 60},
                    {"note": 20, "bundle": 30},
                    {"note": 50, "bundle": 9}],
  "payout": {"method": "fewest_notes", "max_notes": 9999}}]
--- withdrawals.csv
machine,date,amount
Teller,2027-01-04,530
Teller,2027-01-04,143
Teller,2027-01-05,437
Teller,2027-01-06,1104
Teller,2027-01-07,7
--- stdout
== Teller ==
5 withdrawals from 2027-01-04 to 2027-01-07, 2 days between refills

                            Proposed
Cassette 1                   60 x 1s
Cassette 2                  30 x 20s
Cassette 3                   9 x 50s
Cash loaded                    1,110
Idle at refill, on average         3
Withdrawals refused                1

Tried 33 mixes, which is every possibility.

First to fail with the proposed mix:
Amount  From day  Cash still inside  Times refused
     7         2                  6              1

Next to fail if it misses a refill:
Amount  From day  Cash still inside  Times refused
 1,104         3                  0              2
     7         4                  0              2

PACKING SLIP: Teller
Cassette  Note  Bundles  Notes  Value
1            1   1 x 60     60     60
2           20   1 x 30     30    600
3           50    1 x 9      9    450
Total                       99  1,110

Insured limit: 5,000
Packed by: ______________  Checked by: ______________  Date: __________
