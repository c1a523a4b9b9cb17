#!/bin/sh
# Runs the built program, $PROGRAM, on four weeks at a teller's machine, whose amounts run into the
# thousands. A high limit on notes mustn't make that slow.
set -eu

# The file beside this script has 70 amounts for each day from 2026-01-05.
awk 'BEGIN { print "machine,date,amount" } {
  for (i = 1; i <= NF; i++) {
    day = 5 + int(seen / 70)
    seen++
    printf "A,2026-%s,%d\n", day <= 31 ? sprintf("01-%02d", day) : "02-01", $i
  }
}' "$(dirname "$0")/high_limit_amounts.txt" > withdrawals.csv

# Takes a limit on notes, the cassettes that it should propose, and the number of mixes tried.
expect_plan() {
  cat > machines.json <<END
[{"name": "A", "capacities": [2500, 2500, 2500, 2500, 2500],
  "denominations": [{"note": 1, "bundle": 100}, {"note": 5, "bundle": 100},
                    {"note": 10, "bundle": 100}, {"note": 20, "bundle": 100},
                    {"note": 50, "bundle": 100}, {"note": 100, "bundle": 100}],
  "payout": {"method": "fewest_notes", "max_notes": $1},
  "refill_days": 7, "insured_limit": 250000}]
END

  timeout 60 "$PROGRAM" machines.json withdrawals.csv --slips slips > report ||
    { echo "with a limit of $1, it failed or took over a minute"; exit 1; }

  plan=$(sed -n 's/^Cassette . *//p' report | paste -sd ' ' -)
  [ "$plan" = "$2" ] &&
    grep -Eqx 'Idle at refill, on average +11,281' report &&
    grep -Eqx 'Withdrawals refused +0' report &&
    grep -q "^Tried $3 mixes" report ||
    { echo "with a limit of $1, expected $2 from $3 mixes, but got: $(cat report)"; exit 1; }
}

expect_plan 300 '1,600 x 1s 200 x 5s 1,200 x 10s 2,500 x 50s 1,300 x 50s' 21,272
expect_plan 1000 '2,500 x 1s 2,100 x 1s 2,500 x 10s 2,500 x 20s 2,500 x 50s' 17,215
expect_plan 9999 '2,500 x 1s 2,100 x 1s 2,500 x 10s 2,500 x 20s 2,500 x 50s' 17,215
