#!/bin/sh
# Runs the built program, $PROGRAM, with its output redirected, which the simulated machine can't do.
set -eu

cat > machines.json <<'END'
[{"name": "Kiosk", "capacities": [10], "refill_days": 1, "insured_limit": 500,
  "denominations": [{"note": 20, "bundle": 2}], "payout": {"method": "fewest_notes", "max_notes": 40}},
 {"name": "Depot", "capacities": [10], "refill_days": 1, "insured_limit": 500,
  "denominations": [{"note": 50, "bundle": 2}], "payout": {"method": "fewest_notes", "max_notes": 40}}]
END
printf 'machine,date,amount\nKiosk,2026-03-02,60\nDepot,2026-03-02,100\n' > withdrawals.csv

plan() { "$PROGRAM" machines.json withdrawals.csv "$@"; }

# Takes what was tried, a file, and the files that it should be made of.
expect_file() {
  tried=$1 file=$2
  shift 2
  cat "$@" | diff - "$file" || { echo "$tried: expected $file to hold $*"; exit 1; }
}

plan > whole
sed '/^PACKING SLIP/,$d' whole > reports
sed -n '/^PACKING SLIP/,$p' whole > slips
test -s reports
test -s slips

plan --slips plan.txt > plan.txt
expect_file "--slips plan.txt > plan.txt" plan.txt reports slips
