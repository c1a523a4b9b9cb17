# Cash Machine Cassette Mix

A cash machine can be half full and still unable to pay out sixty. This command helps a bank's cash
planner choose which banknotes go in each of a machine's cassettes. It replays the machine's past
withdrawals against many mixes of notes, and proposes the one that refuses the fewest customers with
the least idle money, which is the cash that's still inside when the next refill comes. It also shows
which amounts would fail first, and writes a packing slip for each machine.

## Planning a mix
The command takes two files. The first is a JSON file that describes the machines, and the second is a
CSV file of their past withdrawals. These commands build it and run it on the two in examples/:

    stet build -o tmp/cassette-mix
    tmp/cassette-mix examples/machines.json examples/withdrawals.csv --amounts 3 --slips tmp/slips.txt

That saves the packing slips in tmp/slips.txt, and prints a report for each machine. Here is the first:

    == High Street ==
    151 withdrawals from 2026-11-02 to 2026-11-15, 7 days between refills

                                   Current   Proposed
    Cassette 1                   500 x 20s      empty
    Cassette 2                   300 x 50s  200 x 50s
    Cassette 3                  100 x 100s  100 x 10s
    Cash loaded                     35,000     11,000
    Idle at refill, on average      27,740      2,825
    Withdrawals refused                 34          0

    Tried 2,761 mixes, which is every possibility.

    First to fail with the current mix:
    Amount  From day  Cash still inside  Times refused
        30         1             35,000             11
        80         1             34,780              6
        60         2             34,310             17

    The proposed mix pays every withdrawal.

    Next to fail if it misses a refill:
    Amount  From day  Cash still inside  Times refused
        80         8              3,010              1
        20         8              1,810             20
       120         9              1,000              2
    and 9 more amounts

Today this machine is loaded with 35,000 and refuses 34 withdrawals. With fifties and tens, 11,000
would pay them all. "From day" is the soonest that an amount was refused after any refill, whose own
day is day 1. `--amounts` sets the length of those tables, and is 5 by default. Without `--slips`, the
slips are printed after the reports.

### Plan with a margin
Without a margin, a mix only just covers the busiest past period between two refills, and a busier one
will see refusals. `--margin 20` plans for 20% more customers, which is a good place to start:

    tmp/cassette-mix examples/machines.json examples/withdrawals.csv --margin 20

The report then begins like this, and shows that the margin costs 1,000 more in the machine:

    == High Street ==
    151 withdrawals from 2026-11-02 to 2026-11-15, 7 days between refills
    Margin: 20% more customers in each period, 31 in all.

                                   Current   Proposed
    Cassette 1                   500 x 20s      empty
    Cassette 2                   300 x 50s  200 x 50s
    Cassette 3                  100 x 100s  200 x 10s
    Cash loaded                     35,000     12,000
    Idle at refill, on average      27,740      3,825
    Withdrawals refused                 34          0
    Extra customers refused              7          0
    Room for more customers             0%        41%

    Tried 2,761 mixes, which is every possibility.
    With no margin it would load 11,000.

A margin is a whole number from 0 to 100. The extra customers are the first 20% of each period's own,
rounded up, who come again after its last customer. Amounts that the listed notes could never make
within `max_notes` are left out first. If the machine can't hold enough for them all, the report lists
the amounts that fail among them, and the run still succeeds.

"Room for more customers" is the largest margin, up to 100, at which a mix would refuse no extra
customer. `--margin 0` shows it without changing the plan.

## The two files
Money is in whole units of one currency. The machines file is a JSON list, like
[examples/machines.json](examples/machines.json), in which each machine has these fields:

| Field | Meaning |
|-|-|
| `name` | The machine's name, spelled as in the withdrawals |
| `capacities` | How many notes each cassette holds |
| `denominations` | Each `note` that may be loaded, how many make a `bundle`, and optionally `at_least` how many to load |
| `payout` | The `method` that picks notes, and the `max_notes` in one payout |
| `refill_days` | The days between refills |
| `refilled_on` | Optional: the date of any one refill. By default it's that of the first withdrawal |
| `insured_limit` | The most cash that the machine may hold |
| `current` | Optional: each cassette's `note` and `count` today, with a count of 0 if it's empty |
| `margin` | Optional: this machine's own margin, which outranks `--margin` even if it's 0 |

The method `largest_first` takes as many of each note as it can and never goes back, so with fifties
and twenties it refuses sixty. `fewest_notes` finds the shortest combination, if there is any.

The withdrawals file is CSV in UTF-8, like [examples/withdrawals.csv](examples/withdrawals.csv). It has
the columns `machine`, `date` (2026-11-02), `amount` (1000 or 1000.00) and optionally `time` (14:30 or
14:30:05). Other columns are ignored, but no two may have the same name. Include the requests that were
refused, or the plan will take it that nobody wants those amounts.

## How a mix is chosen
A mix is valid if it's whole bundles of the listed notes, within each cassette's capacity and the
insured limit. The best one refuses the fewest past withdrawals, then the fewest extra customers, and
then has the least idle money. A valid current mix is kept unless another is better, or it falls short
of a minimum.

### Idle money
Idle money is what the past customers leave, with or without a margin. It's counted only in the refill
periods that the records cover from end to end, which are called whole. If that leaves some out, the
report says how many of the periods with withdrawals were counted. If no period is whole, they all
count, and the report warns that the mix may be too small. Refusals count in every period, so a busy
partial period can still set the load.

A run of `refill_days` or more days with no withdrawal at a machine is a break in its records, wherever
the refills fall, and a period with any of those days isn't whole.

### A minimum of a note
The best mix may have no large notes, or none of the tens that a sign promises. To carry some anyway,
give that denomination an `at_least`:

    {"note": 50, "bundle": 100, "at_least": 250}

That's the fewest of the note to load in all of the machine's cassettes together, so here it means
three bundles or more. It's a whole number from 0 to 1,000,000, and 0 or null is the same as leaving it
out. Only the mixes that meet every minimum are tried, with a margin or without, so the proposal may
have more idle money, or refuse a customer. If no valid mix meets them, the command stops before any
report.

The report names each note that the current mix is short of, and such a mix is normally replaced, even
by one with more idle money. But a proposal never refuses more past withdrawals than a valid current
mix does. If the best mix that was found to meet the minimums would, the report says "Keep the current
mix.", and **the slip is for the current mix, which falls short**. The slip lists what it's short of,
and the run still succeeds. To meet the minimums at that cost, leave out `current`.

## Limits
- **The search can miss the best mix.** It tries every mix if that takes only a second or two.
  Otherwise it improves on the most promising ones and on a valid current mix, moving bundles for as
  long as that helps, and the report says so. That missed the best mix for 1 of 123 generated machines
  that needed it.
- **It can then keep a short mix that it needn't.** A current mix that's short of one note is never
  kept if swapping bundles of one other note, for just the same money in that note, gives a valid mix
  that meets the minimums and refuses no more past withdrawals. But a mix that's short of two notes, or
  that needs any other change, may still be kept.
- **A few missing days go unnoticed.** A run that's too short to be a break passes for days when nobody
  came, so it can add idle money or make the load too small.
- **Large inputs take time.** On four cores, a year at a busy four-cassette machine (100,000
  withdrawals) takes about ten seconds, and a million withdrawals at one machine take a minute or two.
  Twelve cassettes can take minutes, if their sizes differ or there are a dozen notes to choose from,
  and so can finding that a dozen minimums are impossible. A margin adds a second search, so it takes
  two to three times as long, or up to five times at a margin of 100.
- **Small bundles may be slow,** since there are more mixes to try. 100,000 withdrawals that took 12
  seconds in bundles of 100 took 56 in bundles of 10.
- **Don't give one file to both `--slips` and `| tee`.** `--slips` replaces its file, unless that's one
  of the inputs, which is an error. If it names the file that the output is going to, by any name, as
  in `--slips plan.txt > plan.txt`, the slips are printed after the reports. But the command finds that
  file through /dev/stdout, and can't see past a pipe.

## Exit codes
The command exits with 0 if it succeeds, with 2 for bad input or impossible minimums, and with 3 if the
reports or the slips couldn't be written. It exits with 141 if its reader goes away, as with `| head`,
which ends the run before any slips are saved.

## What's proved
These are proved for every input, in any run that finishes without a panic:
- **Payouts.** A payout adds up to exactly the amount asked for, within the limit on notes, and
  takes only notes that are still in the machine. A refusal takes none. A newly loaded machine has
  just the notes of its mix.
- **Who is paid.** Each method pays just when its [plain definition](src/payout_spec.stet) does, and
  with the same notes. Under `fewest_notes`, nobody is refused whom the notes at hand could pay
  within the limit, and no payout could have fewer notes.
- **Periods.** Splitting a machine's withdrawals at its refills keeps each one once, with its
  amount, on the right day of the right period. They're in order of time, and a tie keeps the order
  in which they were read.
- **Refusals and idle money.** A mix's figures come from serving every customer in turn, from a fresh
  load in each period. The cash falls by what was asked for, less what was refused. Refusals count in
  every period. Idle money counts only in the periods that were found to be whole, or in all if none
  was. Finding them is only tested. Extra customers are served from what the past ones leave, and
  change neither figure.
- **The current mix.** The proposed mix never refuses more past withdrawals than a valid current mix
  does. A valid current mix that meets the minimums is only replaced by a better one: it refuses fewer
  past withdrawals, or as many and fewer extra customers, or as many of both with less idle money.
- **Minimums.** Any new mix meets every minimum, whether or not every mix is tried. That includes the
  mix behind "With no margin it would load". A current mix that's kept may fall short. Minimums are
  found to be impossible just when no valid mix meets them.
- **Swaps.** If a current mix is kept although it falls short, then every valid mix that meets the
  minimums by swapping one of its notes for the same money in another refuses more past withdrawals.
- **A margin.** With one, the proposed mix never refuses more past withdrawals than the mix that's
  proposed without one, whether or not every mix is tried.
- **Room.** A mix's room is at least a margin just when it refuses no extra customer at that margin.
  Who the extra customers are is only tested.
- **Packing.** A proposed mix is always valid. The bundles that the search chooses are packed exactly,
  and are only turned down if no valid mix could hold them.
- **Slips.** A slip is only made from a valid mix, and from the same machine and mix as its report.
- **Output.** Slips are only saved to a file once the system has said that the output isn't going to
  it. That can't see past a pipe, as with `| tee`. A run only succeeds if no printing or saving failed.

## What's only tested
The proofs don't cover reading the two files, the text of the reports and slips, or the exit codes.
They don't say that the best mix is found, or that a short current mix is replaced when that takes more
than one swap. Nor do they say that the program finishes and doesn't panic. The ranges of the numbers
in the files are checked as they're read.

The tests compare these with a [slow model](src/model.tests), on small generated inputs:
- Each row of the withdrawals file reaches its own machine, with its date, time and amount, and is
  split by that machine's refills.
- The right periods are found to be whole, the report says so, and idle money is averaged over them.
- Each machine gets the right margin and the right extra customers.
- When every mix is tried, the search finds the best one, with a margin or without, and counts just
  those that meet the minimums. A short current mix is then replaced, unless that would refuse more
  past withdrawals.
- The report and the slip name just the notes that a mix is short of.
- The tables of failing amounts are right, on schedule, among the extra customers and after a missed
  refill. The last has every amount that a fresh load pays and a missed refill would refuse.
- Every machine gets a report and a slip, with the right rows, totals and figures.

They check these on generated inputs, with no model:
- An amount is never misread, whatever marks its thousands and cents.
- One bundle more or fewer doesn't improve on the search's mix, or on a current mix that it keeps.
- A large payout in common banknotes is settled quickly, whichever notes run low.
- A margin of 0 doesn't change the plan.
- Wherever a steady machine's records begin and end, it shows the same idle money, and runs dry on the
  same day if it misses a refill. A break in them doesn't change its idle money either.

They check these only on fixed cases, which include the [worked examples](src/worked_examples.tests):
- When there are too many mixes to try, the search refuses as few as trying them all would. On other
  machines it sometimes refuses more.
- The machines file is read correctly.
- A high `max_notes` doesn't make a plan slow.
- The layout of reports and slips, the count of mixes tried, the messages and the exit codes are right.
- The output's file is recognized by its other names, and gets the reports and then the slips.
- Saved slips are never half written, and never replace an input.

To check all of this, run `stet prove --thorough` and then `stet test --thorough --scripts`.
