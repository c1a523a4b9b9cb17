#!/bin/sh
# Runs the built program, $PROGRAM, on a year of withdrawals at a busy machine.
set -eu

cat > machines.json <<'END'
[{"name": "Mall", "capacities": [2500, 2500, 2500, 2500], "refill_days": 7, "insured_limit": 250000,
  "denominations": [{"note": 10, "bundle": 100}, {"note": 20, "bundle": 100},
                    {"note": 50, "bundle": 100}, {"note": 100, "bundle": 100}],
  "payout": {"method": "largest_first", "max_notes": 40},
  "current": [{"note": 20, "count": 2000}, {"note": 50, "count": 1000},
              {"note": 50, "count": 1000}, {"note": 100, "count": 1000}]}]
END

# Each day has 40 customers for each of five amounts, so a full week takes 120,400.
awk 'BEGIN {
  print "machine,date,amount"
  split("20 50 60 100 200", amounts)
  split("31 28 31 30 31 30 31 31 30 31 30 31", days)
  for (month = 1; month <= 12; month++)
    for (day = 1; day <= days[month]; day++)
      for (i = 0; i < 200; i++) printf "Mall,2026-%02d-%02d,%d\n", month, day, amounts[i % 5 + 1]
}' > withdrawals.csv

expect_line() {
  grep -Eqx -- "$2" "$1" || { echo "expected '$2' in $1, but got: $(cat "$1")"; exit 1; }
}

"$PROGRAM" machines.json withdrawals.csv --slips slips > report

# The current mix refuses every sixty. No whole bundles cover the week with less than 121,000.
expect_line report 'Withdrawals refused +14,600 +0'
expect_line report 'Cash loaded +240,000 +121,000'
expect_line report 'Tried .* mixes, which is not every possibility\.'
expect_line slips 'Total +[0-9,]+ +121,000'

"$PROGRAM" machines.json withdrawals.csv --slips slips --margin 20 > report

# A fifth more customers take 144,480 a week, and a fifth of them ask for sixty.
expect_line report 'Margin: 20% more customers in each period, 14,600 in all\.'
expect_line report 'Withdrawals refused +14,600 +0'
expect_line report 'Extra customers refused +2,920 +0'
expect_line report 'Room for more customers +0% +20%'
expect_line report 'With no margin it would load 121,000\.'
expect_line slips 'Total +[0-9,]+ +145,000'

sed 's/"note": 100, "bundle": 100/&, "at_least": 1050/' machines.json > minimums.json
"$PROGRAM" minimums.json withdrawals.csv --slips slips > report

# That takes 1,100 hundreds, and the amounts below a hundred take another 36,400 a week.
expect_line report 'Withdrawals refused +14,600 +0'
expect_line report 'Cash loaded +240,000 +147,000'
expect_line report 'The current mix has fewer than 1,050 x 100s\.'
expect_line report 'Tried .* mixes, which is not every possibility\.'
expect_line slips '[1-4] +100 +11 x 100 +1,100 +110,000'
