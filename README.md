# Cash Machine Cassette Mix

A cash machine can be half full and still unable to pay out sixty. This command replays a machine's
past withdrawals against many mixes of banknotes, and keeps the one that refuses the fewest
customers with the least idle money. It shows which amounts fail first, and writes packing slips.

    stet build -o tmp/cassette-mix
    tmp/cassette-mix examples/machines.json examples/withdrawals.csv --amounts 3 --slips tmp/slips.txt

The report begins:

    == High Street ==
    151 withdrawals from 2026-11-02 to 2026-11-15, 7 days between refills

                                   Current   Proposed
    Cassette 1                   500 x 20s      empty
    Cassette 2                   300 x 50s  200 x 50s
    Cassette 3                  100 x 100s  100 x 10s
    Cash loaded                     35,000     11,000
    Idle at refill, on average      27,740      2,825
    Withdrawals refused                 34          0

    Tried 2,761 mixes, which is every possibility.

    First to fail with the current mix:
    Amount  From day  Cash still inside  Times refused
        30         1             35,000             11
        80         1             34,780              6
        60         2             34,310             17

    The proposed mix pays every withdrawal.

    Next to fail if it misses a refill:
    Amount  From day  Cash still inside  Times refused
        80         8              3,010              1
        20         8              1,810             20
       120         9              1,000              2
    and 9 more amounts

"From day" is the soonest that an amount was refused after any refill, whose own day is day 1.
`--amounts` sets the length of those tables, and is 5 by default. Without `--slips`, the slips are
printed after the reports. The exit code is 2 for bad input, and 3 if output couldn't be written.

## Input
Money is in whole units of one currency. The first file is a JSON list of machines, like
[examples/machines.json](examples/machines.json):

| Field | Meaning |
|-|-|
| `name` | The machine's name, spelled as in the withdrawals |
| `capacities` | How many notes each cassette holds |
| `denominations` | Each `note` that may be loaded, and how many make a `bundle` |
| `payout` | The `method` that picks notes, and the `max_notes` in one payout |
| `refill_days` | The days between refills |
| `refilled_on` | Optional: the date of any one refill. By default it's that of the first withdrawal |
| `insured_limit` | The most cash that the machine may hold |
| `current` | Optional: each cassette's `note` and `count` today, with a count of 0 if it's empty |

The method `largest_first` takes as many of each note as it can and never goes back, so with fifties
and twenties it refuses sixty. `fewest_notes` finds the shortest combination, if there is any.

The second file is CSV, with the columns `machine`, `date` (2026-11-02), `amount` and optionally
`time` (14:30 or 14:30:05). Other columns are ignored. Include the requests that were refused, or
the plan will take it that nobody wants those amounts.

## The search
It tries every mix if that takes only a second or two. Otherwise it improves on the most promising
ones, moving bundles for as long as that helps, and the report says so. That can miss the best mix,
as it did for 3 of 200 generated machines. On four cores, a year at a busy four-cassette machine
(100,000 withdrawals) takes a few seconds, and a million withdrawals at one machine take a minute.

## What's proved, and what's tested
Proved for every input:
- A payout adds up to exactly the amount asked for, within the limit on notes, and takes only notes
  that are still in the machine. A refusal takes none. A newly loaded machine has just the notes
  of its mix.
- Under `fewest_notes`, nobody is refused whom the notes at hand could pay within that limit.
- A proposed mix is whole bundles of the listed notes, within each cassette's capacity and the
  insured limit, and a slip is only written for such a mix.
- In the replay, the proposed mix never refuses more withdrawals than a valid current mix does.

Only tested:
- That the replay follows `largest_first`, reloads at each refill, and counts refusals and idle money
  correctly. It's compared with a slow model.
- That the search finds the best mix. It's compared with trying every mix on small machines.
- Reading the files, splitting the history at refills, the tables of failing amounts, and the text
  of reports and slips.
- That saved slips are never half written, and that the program finishes without a panic.
