--- arguments
machines.json withdrawals.csv
--- machines.json
[{"name": "Six", "capacities": [20], "refill_days": 7, "insured_limit": 5000,
  "denominations": [{"note": 100, "bundle": 1}],
  "payout": {"method": "fewest_notes", "max_notes": 20}},
 {"name": "Seven", "capacities": [20], "refill_days": 7, "insured_limit": 5000,
  "denominations": [{"note": 100, "bundle": 1}],
  "payout": {"method": "fewest_notes", "max_notes": 20}}]
--- withdrawals.csv
machine,date,amount
Six,2027-01-04,100
Six,2027-01-05,100
Six,2027-01-06,100
Six,2027-01-07,100
Six,2027-01-08,100
Six,2027-01-09,100
Six,2027-01-10,100
Six,2027-01-11,100
Six,2027-01-12,100
Six,2027-01-13,100
Six,2027-01-14,100
Six,2027-01-21,100
Six,2027-01-22,100
Six,2027-01-23,100
Six,2027-01-24,100
Seven,2027-01-04,100
Seven,2027-01-05,100
Seven,2027-01-06,100
Seven,2027-01-07,100
Seven,2027-01-08,100
Seven,2027-01-09,100
Seven,2027-01-10,100
Seven,2027-01-11,100
Seven,2027-01-12,100
Seven,2027-01-13,100
Seven,2027-01-14,100
Seven,2027-01-22,100
Seven,2027-01-23,100
Seven,2027-01-24,100
--- stdout
== Six ==
15 withdrawals from 2027-01-04 to 2027-01-24, 7 days between refills

                            Proposed
Cassette 1                  7 x 100s
Cash loaded                      700
Idle at refill, on average       200
Withdrawals refused                0

Tried 21 mixes, which is every possibility.

The proposed mix pays every withdrawal.

Next to fail if it misses a refill:
Amount  From day  Cash still inside  Times refused
   100         8                  0              6

== Seven ==
14 withdrawals from 2027-01-04 to 2027-01-24, 7 days between refills
Idle money counts only the whole refill periods: 1 of 3.

                            Proposed
Cassette 1                  7 x 100s
Cash loaded                      700
Idle at refill, on average         0
Withdrawals refused                0

Tried 21 mixes, which is every possibility.

The proposed mix pays every withdrawal.

Next to fail if it misses a refill:
Amount  From day  Cash still inside  Times refused
   100         8                  0              8

PACKING SLIP: Six
Cassette  Note  Bundles  Notes  Value
1          100    7 x 1      7    700
Total                        7    700

Insured limit: 5,000
Packed by: ______________  Checked by: ______________  Date: __________


PACKING SLIP: Seven
Cassette  Note  Bundles  Notes  Value
1          100    7 x 1      7    700
Total                        7    700

Insured limit: 5,000
Packed by: ______________  Checked by: ______________  Date: __________
