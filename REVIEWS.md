# Reviews

## 2027-01-08, after `at_least`
Tried, on the built program:
- 3,000 small generated machines against a separate brute-force model, with both methods, margins,
  minimums, partial periods, and valid, invalid and short current mixes. The mix, its figures, its
  room, the count of mixes, the shortfalls, the proposal's failing amounts on schedule and among the
  extra customers, and the impossible minimums all agreed.
- About 1,760 larger machines with minimums. One week was planned by trying every mix, and then the
  same week was repeated for a year or more, to get the local search. See the bug and question 2.
- About 90 odd inputs and options: values of `at_least`, amounts, dates, times, quotes, line ends,
  byte order marks, and files cut short or joined. Also `--slips` through links and onto the output,
  input from a pipe, a full disk, a closed output, the largest limits and both of the README's runs.
  These showed no bug.

### Bug: a current mix that falls short is kept, though meeting the minimums would cost nobody
The machine:

    [{"name": "A", "capacities": [150, 300, 300, 200],
      "denominations": [{"note": 10, "bundle": 20, "at_least": 20}, {"note": 20, "bundle": 20},
                        {"note": 50, "bundle": 20}, {"note": 100, "bundle": 20, "at_least": 40}],
      "payout": {"method": "largest_first", "max_notes": 20},
      "refill_days": 7, "insured_limit": 26000,
      "current": [{"note": 10, "count": 60}, {"note": 50, "count": 280},
                  {"note": 20, "count": 220}, {"note": 50, "count": 140}]}]

Its withdrawals are one week, 52 times over, as this Python prints them:

    import datetime
    week = """100 200 100 10 500 130 60 400 100 10 200 100 100 130 500 60 60 500 130 10
    200 10 60 130 500 100 60 200 400 200 200 60 100 400 100 130 130 100 500 400
    10 200 10 200 400 100 100 130 500 130 500 200 10 10 200 60 10 130 500 200
    130 10 400 60 10 130 100 500 130 500 400 400 500 400 500 500 200 10 10 200
    500 10 100 200 400 200 60 10 200 400 400 130 60 400 200 60 500 130 500 500
    200 60 200 130 200 500 200 100 130 400 100 500 130 100 200 100 130 100 10 500
    10 130 100 60 400 10 130 200 100 60 10 60 10 130 130 10 400 400 500 500""".splitlines()
    print("machine,date,amount")
    for day in range(364):
        for amount in week[day % 7].split():
            print(f"A,{datetime.date(2026, 1, 5) + datetime.timedelta(day)},{amount}")

**The right answer** is a mix with at least 40 hundreds. 60 x 10s, 300 x 50s, 220 x 20s and 60 x 100s
is valid, meets both minimums, and refuses 260 with 130 idle, just as the current mix does. The
program gives those figures if that mix is entered as `current`, and proposes it from one week alone.
The ticket says that a current mix that falls short is replaced. NOTES.md makes one exception, "in
just that case" where the best mix that meets the minimums refuses more, and this isn't that case.

**The program** says "Keep the current mix." and "The current mix has fewer than 40 x 100s.", writes
a slip with no hundreds, and exits 0. Leaving out `current`, as README.md advises, gives a mix that
refuses 312, which is 52 more than it need.

The report does say that not every mix was tried, and NOTES.md lets the search miss the best mix. But
here the miss drops a minimum. It's rare: I had to search for such a current mix, and found one for
two of the seven machines in question 2.

### For the owner to decide
README.md or NOTES.md names each of these, so they aren't counted as bugs.
1. **Should a minimum give way to the current mix at all?** Take one cassette of 100, now 100 x 20s,
   with twenties and fifties in bundles of 10, `at_least` 10 fifties, and one withdrawal of 60. The
   report keeps the current mix and lists the shortfall. The run exits 0, and the slip has no fifties
   and no warning, so whoever sees only the slips won't know. The ticket says that such a mix is
   replaced, and SPEC.md says that a proposal never refuses more. This is NOTES.md's open question.
2. **Is the local search close enough?** At tight insured limits, it refused more customers than the
   best mix on 7 of 736 machines, by one to three a week. On 1,027 machines with a wider range of
   limits it never did, and twice left more idle money, by 250 at most.
3. **Should `--slips plan.txt | tee plan.txt` be caught?** It exits 0, and the file has the slips but
   no reports. README.md warns against it, but rule 10 in NOTES.md has no such exception.
4. **Do small bundles matter?** README.md gives about ten seconds for 100,000 withdrawals at four
   cassettes. With cassettes of 2,500, four notes and `fewest_notes`, that took 14 s in bundles of
   100, 52 s in bundles of 10, and 4 minutes in bundles of 1.

## 2027-01-08, a second look
The program hadn't changed, so the bug and the questions above still stand. Tried, on the built
program:
- 700 fleets of up to five machines (2,069 in all) against a separate model, for the missed-refill
  table, the current and proposed mixes' tables on schedule, each machine's margin, and each slip
  against its report. They had shuffled rows, tied times, gaps, dates before 1970 and across leap
  days, odd names, and quoted memos that look like rows. All agreed.
- 661 full-size machines in seven currencies, whose periods all differ, against a separate search of
  every mix. 265 needed the local search, and 180 of those had five to seven notes and a `margin`.
  None refused more past or extra customers than the best mix, and one left 300 more idle. Another
  27 were too large for my search.
- About 50 odd exports and machines files, `--slips` onto a named pipe, a hard link, standard error
  and an appended log, and a fleet of 10,000 with three million rows (9 s). These showed no bug.
- Speed, with up to 13 notes, up to 12 cassettes, daily refills and high limits on notes. See the bug.

### Bug: a high `max_notes` makes four weeks of withdrawals take minutes
`max_notes` can't be left out, so a machine with no real limit, such as a teller's, gets a high one:

    [{"name": "A", "capacities": [2500, 2500, 2500, 2500, 2500],
      "denominations": [{"note": 1, "bundle": 100}, {"note": 5, "bundle": 100},
                        {"note": 10, "bundle": 100}, {"note": 20, "bundle": 100},
                        {"note": 50, "bundle": 100}, {"note": 100, "bundle": 100}],
      "payout": {"method": "fewest_notes", "max_notes": 9999},
      "refill_days": 7, "insured_limit": 250000}]

It has 1,960 withdrawals, with a median of 249 and a largest of 9,529, as this Python prints them:

    import datetime, random
    r = random.Random(1)
    print("machine,date,amount")
    for day in range(28):
        for _ in range(70):
            amount = min(10000, 1 + int(r.lognormvariate(5.5, 1)))
            print(f"A,{datetime.date(2026, 1, 5) + datetime.timedelta(day)},{amount}")

**The right answer** is a plan in seconds. With `max_notes` at 300, the program takes 4 s to find a
mix that's just as good: 204,600 loaded, 11,281 idle and nobody refused. README.md gives about ten
seconds for fifty times as many withdrawals at four cassettes, and warns only of twelve cassettes or
a million withdrawals. NOTES.md says that the bank's machines have four or five.

**The program** takes 273 s on four cores, and prints nothing until then. At a limit of 1,000 it
takes 43 s. The plan itself is sound.

It's narrow. The same run takes 3 s or less with four cassettes, with `largest_first`, or without
the withdrawals over 3,000. No limit of 100 or less showed it.

### For the owner to decide
These follow rules in README.md or NOTES.md, so they aren't counted as bugs. The numbers go on from
those above. Each has one cassette of 2,000, hundreds in bundles of 10, and a refill every 7 days.
The records begin on 2026-01-05 and run for 28 days, and every withdrawal is 100.

5. **Should "If it misses a refill, no further amount fails." be said of a machine that would be
   empty all week?** Take ten customers a day, eleven on the last, and an insured limit of 7,000. One
   is refused on schedule, so 100 is left out of the missed-refill table, and the report gives that
   sentence. Yet a missed refill would turn away all 70 of the next week's customers. Without the
   eleventh customer, the table shows 280 refusals. So the tighter machine reads as the safer one.
6. **Should a hole in the records count as whole periods?** Take ten customers a day, and drop the
   rows from 01-13 to 01-24. No period is left empty, so all four are whole. Idle money goes from 0 to
   3,000, with no line about it, though rule 9 says that a partly covered period never counts. With
   rows for only 01-05 and 01-18, it loads 1,000 where a week needs 7,000, and gives no warning that
   the mix may be too small.
7. **Should the report say which refill day it assumed?** Without `refilled_on`, one stray old row
   moves every refill. Take five customers a day, but 30 on each day from 01-10 to 01-13. The plan
   loads 14,000 with one more row dated 2025-01-09, and 9,000 without it. The only signs are the first
   date in the heading and the count of whole periods.
