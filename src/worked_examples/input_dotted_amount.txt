--- arguments
machines.json withdrawals.csv
--- machines.json
[{"name": "Kiosk", "capacities": [10], "refill_days": 1, "insured_limit": 1000,
  "denominations": [{"note": 20, "bundle": 2}],
  "payout": {"method": "fewest_notes", "max_notes": 20}}]
--- withdrawals.csv
machine,date,amount
Kiosk,2027-01-04,60
Kiosk,2027-01-05,100
Kiosk,2027-01-05,1.000
--- stderr
cassette-mix: withdrawals.csv: line 4: the amount must be a whole number from 1 to 10^12, written like 1000 or 1000.00
--- exit code
2
