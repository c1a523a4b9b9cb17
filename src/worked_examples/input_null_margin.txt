--- arguments
machines.json withdrawals.csv --margin 20
--- machines.json
[{"name": "Kiosk", "capacities": [10], "refill_days": 1, "insured_limit": 1000,
  "denominations": [{"note": 20, "bundle": 2}],
  "payout": {"method": "fewest_notes", "max_notes": 20},
  "margin": null}]
--- withdrawals.csv
machine,date,amount
Kiosk,2027-01-04,60
Kiosk,2027-01-05,100
--- stderr
cassette-mix: machines.json: the margin of Kiosk must be a whole number from 0 to 100, not null
--- exit code
2
