--- arguments
machines.json withdrawals.csv
--- machines.json
[{"name": "Market", "capacities": [20, 8], "refill_days": 2, "insured_limit": 2000,
  "denominations": [{"note": 20, "bundle": 10},
                    {"note": 50, "bundle": 4}],
  "payout": {"method": "fewest_notes", "max_notes": 20}},
 {"name": "Kiosk", "capacities": [20, 8], "refill_days": 2, "insured_limit": 399,
  "denominations": [{"note": 20, "bundle": 10},
                    {"note": 50, "bundle": 4, "at_least": 5}],
  "payout": {"method": "fewest_notes", "max_notes": 20}}]
--- withdrawals.csv
machine,date,amount
Market,2027-01-04,100
Market,2027-01-04,60
Market,2027-01-05,200
Market,2027-01-05,40
Kiosk,2027-01-04,100
Kiosk,2027-01-04,60
Kiosk,2027-01-05,200
Kiosk,2027-01-05,40
--- stderr
cassette-mix: machines.json: no valid mix meets every at_least of "Kiosk"
--- exit code
2
