--- arguments
machines.json withdrawals.csv --slips ./withdrawals.csv
--- machines.json
[{"name": "Kiosk", "capacities": [10], "refill_days": 1, "insured_limit": 1000,
  "denominations": [{"note": 20, "bundle": 2}],
  "payout": {"method": "fewest_notes", "max_notes": 20}}]
--- withdrawals.csv
machine,date,amount
Kiosk,2027-01-04,60
Kiosk,2027-01-05,100
--- stderr
cassette-mix: --slips would overwrite one of the inputs
--- exit code
2
