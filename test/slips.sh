#!/bin/sh
# Runs the built program, $PROGRAM, with its output redirected, which the simulated machine can't do.
set -eu

cat > machines.json <<'END'
[{"name": "Kiosk", "capacities": [10], "refill_days": 1, "insured_limit": 500,
  "denominations": [{"note": 20, "bundle": 2}], "payout": {"method": "fewest_notes", "max_notes": 40}},
 {"name": "Depot", "capacities": [10], "refill_days": 1, "insured_limit": 500,
  "denominations": [{"note": 50, "bundle": 2}], "payout": {"method": "fewest_notes", "max_notes": 40}}]
END
printf 'machine,date,amount\nKiosk,2026-03-02,60\nDepot,2026-03-02,100\n' > withdrawals.csv

plan() { "$PROGRAM" machines.json withdrawals.csv "$@"; }

# Takes what was tried, a file, and the files that it should be made of.
expect_file() {
  tried=$1 file=$2
  shift 2
  cat "$@" | diff - "$file" || { echo "$tried: expected $file to hold $*"; exit 1; }
}

plan > whole
sed '/^PACKING SLIP/,$d' whole > reports
sed -n '/^PACKING SLIP/,$p' whole > slips
test -s reports
test -s slips
echo "last week's plan" > earlier

# Puts `earlier` in plan.txt, and gives that file some other names.
start_again() {
  rm -f plan.txt hard soft here
  cp earlier plan.txt
  ln plan.txt hard
  ln -s plan.txt soft
  ln -s . here
}

# Whichever name each of them uses, every name of the file has to show both afterward.
names="plan.txt ./plan.txt here/plan.txt hard soft"
for output in $names; do
  for name in $names "$PWD/plan.txt" /dev/stdout /dev/fd/1 /dev/fd/3; do
    start_again
    plan --slips "$name" > "$output" 3>> "$output"
    for seen in plan.txt hard; do expect_file "--slips $name > $output" $seen reports slips; done

    start_again
    plan --slips "$name" >> "$output" 3>> "$output"
    for seen in plan.txt hard; do
      expect_file "--slips $name >> $output" $seen earlier reports slips
    done
  done
done

plan --slips /dev/stdout | cat > piped
expect_file "--slips /dev/stdout into a pipe" piped reports slips

# Any other file gets just the slips, whether it's new or not.
cp earlier old.txt
for name in new.txt old.txt; do
  plan --slips $name > plan.txt
  expect_file "--slips $name" plan.txt reports
  expect_file "--slips $name" $name slips
done

# An input is refused, even if the output is going there too.
for input in machines.json withdrawals.csv; do
  cp $input original
  code=0
  plan --slips $input >> $input 2> message || code=$?
  test $code = 2
  grep -qx "cassette-mix: --slips would overwrite one of the inputs" message
  expect_file "--slips $input >> $input" $input original
done
