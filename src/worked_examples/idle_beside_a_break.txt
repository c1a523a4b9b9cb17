--- arguments
machines.json withdrawals.csv
--- machines.json
[{"name": "Airport", "capacities": [30], "refill_days": 2, "insured_limit": 5000,
  "denominations": [{"note": 10, "bundle": 5}],
  "payout": {"method": "fewest_notes", "max_notes": 40}}]
--- withdrawals.csv
machine,date,amount
Airport,2026-03-02,50
Airport,2026-03-03,40
Airport,2026-03-04,20
Airport,2026-03-10,30
Airport,2026-03-11,10
Airport,2026-03-12,30
Airport,2026-03-13,40
Airport,2026-03-20,10
--- stdout
== Airport ==
8 withdrawals from 2026-03-02 to 2026-03-20, 2 days between refills
Idle money counts only the whole refill periods: 3 of 5.

                            Proposed
Cassette 1                  10 x 10s
Cash loaded                      100
Idle at refill, on average        33
Withdrawals refused                0

Tried 7 mixes, which is every possibility.

The proposed mix pays every withdrawal.

Next to fail if it misses a refill:
Amount  From day  Cash still inside  Times refused
    20         3                 10              1
    40         4                 10              3

PACKING SLIP: Airport
Cassette  Note  Bundles  Notes  Value
1           10    2 x 5     10    100
Total                       10    100

Insured limit: 5,000
Packed by: ______________  Checked by: ______________  Date: __________
