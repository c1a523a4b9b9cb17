[
  {
    "name": "High Street",
    "capacities": [2000, 2000, 2000],
    "denominations": [
      {"note": 10, "bundle": 100},
      {"note": 20, "bundle": 100},
      {"note": 50, "bundle": 100},
      {"note": 100, "bundle": 50}
    ],
    "payout": {"method": "largest_first", "max_notes": 20},
    "refill_days": 7,
    "insured_limit": 40000,
    "current": [
      {"note": 20, "count": 500},
      {"note": 50, "count": 300},
      {"note": 100, "count": 100}
    ]
  },
  {
    "name": "Station",
    "capacities": [200, 200],
    "denominations": [
      {"note": 10, "bundle": 20},
      {"note": 20, "bundle": 20},
      {"note": 50, "bundle": 20}
    ],
    "payout": {"method": "fewest_notes", "max_notes": 40},
    "refill_days": 7,
    "refilled_on": "2026-11-02",
    "insured_limit": 6000
  }
]
