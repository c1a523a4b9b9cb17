--- arguments
machines.json withdrawals.csv --margin 101
--- machines.json
[{"name": "Quay", "capacities": [200], "refill_days": 2, "insured_limit": 5000,
  "denominations": [{"note": 20, "bundle": 10}],
  "payout": {"method": "fewest_notes", "max_notes": 20}}]
--- withdrawals.csv
machine,date,amount
Quay,2026-11-02,200
Quay,2026-11-02,100
Quay,2026-11-02,300
Quay,2026-11-03,100
Quay,2026-11-03,200
Quay,2026-11-03,100
Quay,2026-11-04,100
Quay,2026-11-04,100
Quay,2026-11-05,200
--- stderr
cassette-mix: --margin must be 0 to 100 (see --help)
--- exit code
2
