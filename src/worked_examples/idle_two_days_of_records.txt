--- arguments
machines.json withdrawals.csv
--- machines.json
[{"name": "Airport", "capacities": [20], "refill_days": 7, "insured_limit": 5000,
  "denominations": [{"note": 100, "bundle": 1}],
  "payout": {"method": "fewest_notes", "max_notes": 20}}]
--- withdrawals.csv
machine,date,amount
Airport,2027-01-04,100
Airport,2027-01-04,100
Airport,2027-01-17,100
Airport,2027-01-17,100
--- stdout
== Airport ==
4 withdrawals from 2027-01-04 to 2027-01-17, 7 days between refills
Warning: the records cover no whole refill period, so the mix may be too small.

                            Proposed
Cassette 1                  2 x 100s
Cash loaded                      200
Idle at refill, on average         0
Withdrawals refused                0

Tried 21 mixes, which is every possibility.

The proposed mix pays every withdrawal.

Next to fail if it misses a refill:
Amount  From day  Cash still inside  Times refused
   100         8                  0              4

PACKING SLIP: Airport
Cassette  Note  Bundles  Notes  Value
1          100    2 x 1      2    200
Total                        2    200

Insured limit: 5,000
Packed by: ______________  Checked by: ______________  Date: __________
