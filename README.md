# Cash Machine Cassette Mix

A cash machine can be half full and still unable to pay out sixty. This command replays a machine's
past withdrawals against many mixes of banknotes, and keeps the one that refuses the fewest
customers with the least idle money. It shows which amounts fail first, and writes packing slips.

    stet build -o tmp/cassette-mix
    tmp/cassette-mix examples/machines.json examples/withdrawals.csv --amounts 3 --slips tmp/slips.txt

The report begins:

    == High Street ==
    151 withdrawals from 2026-11-02 to 2026-11-15, 7 days between refills

                                   Current   Proposed
    Cassette 1                   500 x 20s      empty
    Cassette 2                   300 x 50s  200 x 50s
    Cassette 3                  100 x 100s  100 x 10s
    Cash loaded                     35,000     11,000
    Idle at refill, on average      27,740      2,825
    Withdrawals refused                 34          0

    Tried 2,761 mixes, which is every possibility.

    First to fail with the current mix:
    Amount  From day  Cash still inside  Times refused
        30         1             35,000             11
        80         1             34,780              6
        60         2             34,310             17

    The proposed mix pays every withdrawal.

    Next to fail if it misses a refill:
    Amount  From day  Cash still inside  Times refused
        80         8              3,010              1
        20         8              1,810             20
       120         9              1,000              2
    and 9 more amounts

"From day" is the soonest that an amount was refused after any refill, whose own day is day 1.
`--amounts` sets the length of those tables, and is 5 by default. Without `--slips`, the slips are
printed after the reports. The same happens if it names the file that the output is going to, by any
name, as in `--slips plan.txt > plan.txt`. The command finds that file through /dev/stdout and can't
see past a pipe, so don't give one file to both `--slips` and `| tee`.

The exit code is 2 for bad input, 3 if output couldn't be written, and 141 if its reader went away,
as with `| head`, which ends the run before any slips are saved.

Idle money is the cash that's left when a refill comes. It counts only whole refill periods, and if
that leaves some out, a line after the dates says so:

    Idle money counts only the whole refill periods: 4 of 5.

The second number is the periods that have withdrawals. All of them are replayed, and all their
refusals count, so a busy partial period can still set the load.

A run of `refill_days` or more days with no withdrawal at a machine is a break in its records,
wherever the refills fall, and a period with any of those days isn't whole. **Shorter runs go
unnoticed.** They pass for days when nobody came, so they can add idle money or make the load too
small.

## A safety margin
Plan with a margin. Without one, a mix only just covers the busiest past period, and a busier one
will see refusals. `--margin 20` plans for 20% more customers, which is a good place to start:

    tmp/cassette-mix examples/machines.json examples/withdrawals.csv --margin 20

The report then begins:

    == High Street ==
    151 withdrawals from 2026-11-02 to 2026-11-15, 7 days between refills
    Margin: 20% more customers in each period, 31 in all.

                                   Current   Proposed
    Cassette 1                   500 x 20s      empty
    Cassette 2                   300 x 50s  200 x 50s
    Cassette 3                  100 x 100s  200 x 10s
    Cash loaded                     35,000     12,000
    Idle at refill, on average      27,740      3,825
    Withdrawals refused                 34          0
    Extra customers refused              7          0
    Room for more customers             0%        41%

    Tried 2,761 mixes, which is every possibility.
    With no margin it would load 11,000.

So this margin costs 1,000 more in the machine. A margin is a whole number from 0 to 100, and a
machine's own `margin` outranks the option.

The extra customers are the first 20% of each period's own, rounded up, who come again after its last
customer. Amounts that the listed notes could never make within `max_notes` are left out first. The
best mix refuses the fewest past withdrawals, then the fewest extra customers, and then has the least
idle money, which is still what the past customers leave. If the limits leave too little room, the
report lists the amounts that fail among the extra customers, and the exit code is still 0.

"Room for more customers" is the largest margin, up to 100, at which a mix would refuse no extra
customer. `--margin 0` shows it without changing the plan.

## A minimum of a note
The best mix may have no large notes, or none of the tens that a sign promises. To carry some anyway,
give that denomination an `at_least`:

    {"note": 50, "bundle": 100, "at_least": 250}

That's the fewest of the note to load at a refill, in all of the machine's cassettes together, so
here it means three bundles or more. It's a whole number from 0 to 1,000,000, and 0 or null is the
same as leaving it out.

The proposed mix is then the best of those that meet all of the machine's minimums, so it may have
more idle money, or refuse a customer. "Tried" counts only those mixes. Minimums apply with a margin
too, and to what it would load with no margin. If no valid mix meets them, the command exits with 2
before any report.

The report has a line for each note that the current mix is short of:

    The current mix has fewer than 250 x 50s.

Such a mix is replaced, even by one with more idle money. There's one exception, since a proposal
never refuses more past withdrawals than a valid current mix does. If the best mix that was found to
meet the minimums would, the report says "Keep the current mix." above those lines, and **the slip is
for the current mix, which falls short**. To meet the minimums at that cost, leave out `current`.
The exit code is still 0, and the slip has a line for each note that it's short of:

    Short of a minimum: fewer than 250 x 50s.

Where not every mix is tried, the search may miss one that meets the minimums and refuses no more. But
a current mix that's short of one note is never kept if swapping bundles of one other note, for just
the same money in that note, gives a valid mix that meets the minimums and refuses no more past
withdrawals. That's the limit of the promise: a mix that's short of two notes, or that needs any other
change, may still be kept.

## Input
Money is in whole units of one currency. The first file is a JSON list of machines, like
[examples/machines.json](examples/machines.json):

| Field | Meaning |
|-|-|
| `name` | The machine's name, spelled as in the withdrawals |
| `capacities` | How many notes each cassette holds |
| `denominations` | Each `note` that may be loaded, how many make a `bundle`, and optionally `at_least` how many to load |
| `payout` | The `method` that picks notes, and the `max_notes` in one payout |
| `refill_days` | The days between refills |
| `refilled_on` | Optional: the date of any one refill. By default it's that of the first withdrawal |
| `insured_limit` | The most cash that the machine may hold |
| `current` | Optional: each cassette's `note` and `count` today, with a count of 0 if it's empty |
| `margin` | Optional: this machine's safety margin in percent, with or without `--margin` |

The method `largest_first` takes as many of each note as it can and never goes back, so with fifties
and twenties it refuses sixty. `fewest_notes` finds the shortest combination, if there is any.

The second file is CSV in UTF-8, with the columns `machine`, `date` (2026-11-02), `amount` (1000 or
1000.00) and optionally `time` (14:30 or 14:30:05). Other columns are ignored, but no two may have
the same name. Include the requests that were refused, or the plan will take it that nobody wants
those amounts.

## The search
It tries every mix if that takes only a second or two. Otherwise it improves on the most promising
ones and on a valid current mix, moving bundles for as long as that helps, and the report says so.
That can miss the best mix, as it did for 1 of 123 generated machines that needed it.

On four cores, a year at a busy four-cassette machine (100,000 withdrawals) takes about ten seconds,
and a million withdrawals at one machine take a minute or two. Twelve cassettes can take minutes, if
their sizes differ or there are a dozen notes to choose from, and so can finding that a dozen minimums
are impossible. A margin adds a second search, so it takes two to three times as long, or up to five
times at a margin of 100.

Small bundles may be slow, since there are more mixes to try. 100,000 withdrawals that took 12 seconds
in bundles of 100 took 56 in bundles of 10.

## What's proved, and what's tested
Proved for every input, in any run that finishes without a panic:
- **Payouts.** A payout adds up to exactly the amount asked for, within the limit on notes, and
  takes only notes that are still in the machine. A refusal takes none. A newly loaded machine has
  just the notes of its mix.
- **Who is paid.** Each method pays just when its [plain definition](src/payout_spec.stet) does, and
  with the same notes. Under `fewest_notes`, nobody is refused whom the notes at hand could pay
  within the limit, and no payout could have fewer notes.
- **Periods.** Splitting a machine's withdrawals at its refills keeps each one once, with its
  amount, on the right day of the right period. They're in order of time, and a tie keeps the order
  in which they were read.
- **Refusals and idle money.** A mix's figures come from serving every customer in turn, from a fresh
  load in each period. The cash falls by what was asked for, less what was refused. Refusals count in
  every period. Idle money counts only in the periods that were found to be whole, or in all if none
  was. Finding them is only tested. Extra customers are served from what the past ones leave, and
  change neither figure.
- **The current mix.** The proposed mix never refuses more past withdrawals than a valid current mix
  does. A valid current mix that meets the minimums is only replaced by a better one: it refuses fewer
  past withdrawals, or as many and fewer extra customers, or as many of both with less idle money.
- **Minimums.** Any new mix meets every minimum, whether or not every mix is tried. That includes the
  mix behind "With no margin it would load". A current mix that's kept may fall short. Minimums are
  found to be impossible just when no valid mix meets them.
- **Swaps.** If a current mix is kept although it falls short, then every valid mix that meets the
  minimums by swapping one of its notes for the same money in another refuses more past withdrawals.
- **A margin.** With one, the proposed mix never refuses more past withdrawals than the mix that's
  proposed without one, whether or not every mix is tried.
- **Room.** A mix's room is at least a margin just when it refuses no extra customer at that margin.
  Who the extra customers are is only tested.
- **Packing.** A proposed mix is whole bundles of the listed notes, within each cassette's capacity
  and the insured limit. The bundles that the search chooses are packed exactly, and are only turned
  down if no valid mix could hold them.
- **Slips.** A slip is only made from a valid mix, and from the same machine and mix as its report.
- **Output.** Slips are only saved to a file once the system has said that the output isn't going to
  it. That can't see past a pipe, as with `| tee`. A run only succeeds if no printing or saving failed.

The proofs don't cover reading the two files, the text of the reports and slips, or the exit codes.
Nor do they say that the best mix is found, or that a current mix that falls short is replaced when
that takes more than one swap.

Only tested, against a [slow model](src/model.tests) on small generated inputs:
- That each row of the withdrawals file reaches its own machine, with its date, time and amount, and
  is split by that machine's refills.
- Which periods are whole, what the report says about that, and the average over them.
- Which margin a machine gets, and who its extra customers are.
- That the search finds the best mix when it tries every possibility, with a margin or without, and
  counts just the mixes that meet the minimums.
- That when every mix is tried, a valid current mix that falls short is replaced, unless that would
  refuse more past withdrawals.
- Which notes the report says that the current mix is short of, and that a slip is short of.
- The tables of failing amounts: on schedule, among the extra customers and after a missed refill.
  The last has every amount that a fresh load pays and a missed refill would refuse.
- That every machine gets a report and a slip, with the right rows, totals and figures.

Only tested, on generated inputs with no model:
- That an amount is never misread, whatever marks its thousands and cents.
- That one bundle more or fewer doesn't improve on the search's mix, or on a current mix it keeps.
- That a large payout in common banknotes is settled quickly, whichever notes run low.
- That a margin of 0 doesn't change the plan.
- That wherever a steady machine's records begin and end, it shows the same idle money, and runs dry
  on the same day if it misses a refill. A break in them doesn't change its idle money either.

Only tested, on fixed cases:
- That the local search, which is used when there are too many mixes to try, refuses as few as trying
  them all. On other machines it sometimes refuses more.
- Reading the machines file.
- That a high `max_notes` doesn't make a plan slow.
- The layout of reports and slips, the count of mixes tried, the error messages and the exit codes.
- That the output's file is recognized by its other names, and gets the reports and then the slips.
- That saved slips are never half written, and never replace an input.

The ranges of the numbers in the files are checked as they're read. That the program finishes, and
doesn't panic, is only tested.
