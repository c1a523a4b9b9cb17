--- arguments
machines.json withdrawals.csv --slips missing/slips.txt
--- machines.json
[{"name": "Kiosk", "capacities": [10], "refill_days": 1, "insured_limit": 1000,
  "denominations": [{"note": 20, "bundle": 2}],
  "payout": {"method": "fewest_notes", "max_notes": 20}}]
--- withdrawals.csv
machine,date,amount
Kiosk,2027-01-04,60
Kiosk,2027-01-05,100
--- stdout
== Kiosk ==
2 withdrawals from 2027-01-04 to 2027-01-05, 1 day between refills

                            Proposed
Cassette 1                   6 x 20s
Cash loaded                      120
Idle at refill, on average        40
Withdrawals refused                0

Tried 6 mixes, which is every possibility.

The proposed mix pays every withdrawal.

Next to fail if it misses a refill:
Amount  From day  Cash still inside  Times refused
   100         2                 60              2

--- stderr
cassette-mix: the slips weren't written: missing/slips.txt: no such file or folder
--- exit code
3
