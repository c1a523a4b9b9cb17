--- arguments
machines.json withdrawals.csv
--- machines.json
[{"name": "Station", "capacities": [20], "refill_days": 7, "insured_limit": 5000,
  "denominations": [{"note": 100, "bundle": 1}],
  "payout": {"method": "fewest_notes", "max_notes": 20}}]
--- withdrawals.csv
machine,date,amount
Station,2027-01-04,100
Station,2027-01-05,100
Station,2027-01-06,100
Station,2027-01-07,100
Station,2027-01-08,100
Station,2027-01-09,100
Station,2027-01-10,100
Station,2027-01-11,100
Station,2027-01-24,100
Station,2027-01-25,100
Station,2027-01-26,100
Station,2027-01-27,100
Station,2027-01-28,100
Station,2027-01-29,100
Station,2027-01-30,100
Station,2027-01-31,100
--- stdout
== Station ==
16 withdrawals from 2027-01-04 to 2027-01-31, 7 days between refills
Idle money counts only the whole refill periods: 2 of 4.

                            Proposed
Cassette 1                  7 x 100s
Cash loaded                      700
Idle at refill, on average         0
Withdrawals refused                0

Tried 21 mixes, which is every possibility.

The proposed mix pays every withdrawal.

Next to fail if it misses a refill:
Amount  From day  Cash still inside  Times refused
   100         8                  0             15

PACKING SLIP: Station
Cassette  Note  Bundles  Notes  Value
1          100    7 x 1      7    700
Total                        7    700

Insured limit: 5,000
Packed by: ______________  Checked by: ______________  Date: __________
