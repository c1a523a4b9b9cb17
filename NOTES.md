# Notes

## Open questions
None.

## Rules that must always hold
1. A customer gets exactly the amount they asked for, or nothing.
2. A payout uses only notes that are still in the machine.
3. Every cassette is packed with whole bundles, and no more than it can hold.
4. A machine is never loaded with more cash than it's insured for.
5. The proposed mix never refuses more of the past withdrawals, in all periods, than a valid current
   mix does, even one that falls short of a minimum.
6. A payout keeps to the machine's limit on notes, and nobody is refused whom its rule can pay.
7. Each past withdrawal at a listed machine is replayed once, in order, in its own refill period.
8. A packing slip shows the same mix as the machine's report.
9. Where the records have a whole period, a partly covered one never counts toward idle money, either
   in the report or in choosing the mix. A hole of fewer than `refill_days` days counts as quiet days.
10. A run that exits 0 has lost neither its reports nor its slips, unless one file was given to both
    `--slips` and `| tee`.
11. A margin never costs a past customer. With one, the proposed mix never refuses more past
    withdrawals than the mix proposed without one, even where not every mix is tried.
12. A given mix shows the same withdrawals refused and the same idle money at every margin, and with
    none.
13. A mix's room is at least the margin just when it refuses no extra customer.
14. Any new mix that's proposed meets every minimum, even where not every mix is tried.
15. Minimums are only called impossible when no valid mix meets them.
16. A machine with no minimum is planned and reported as if `at_least` didn't exist, and as fast.
17. The report never says that no further amount fails when a missed refill would refuse an amount
    that the freshly loaded machine pays.
18. A slip says that it's short of a minimum just when it is.
19. A current mix that's short of one note is never kept if swapping bundles of one other note, for
    the same money in that note, gives a valid mix that meets the minimums and refuses no more past
    withdrawals.

## Other rules
- The bank's machines pay by one of two rules, each with a limit on the notes in one payout: largest
  note first, or fewest notes.
- Idle money is the cash that the past customers leave in the machine when the next refill comes.
- Mixes are ranked by past withdrawals refused, then by extra customers refused, and then by idle
  money. One refusal fewer is worth any amount of what comes after it.
- A mix has no safety margin unless one is asked for, so a week that's busier than any in the history
  may see refusals.
- A margin is a whole number from 0 to 100, and a machine's own outranks `--margin`. 0 is a margin
  too. Anything else is an error, even `"margin": null`.
- A margin of P adds extra customers to each period, whole or not. Of its n withdrawals whose amounts
  the listed notes could make within the limit on notes, the first n × P / 100, rounded up, come again
  after its last customer, on that day. An amount counts if any combination makes it, even one that
  largest note first would miss.
- Extra customers count only in their own rows and their own table. There, the customers who came
  before one in its period include the past ones.
- A mix's room is the largest margin, up to 100, at which it refuses no extra customer.
- A margin doesn't change whether every mix is tried. The count of mixes includes those that were
  tried for the plan with no margin, each once.
- Swaps are only tried when the current mix would otherwise be kept short, and count as mixes tried.
- On a large machine the search may miss the best mix, so long as the report says that it didn't try
  every possibility.
- A machine may have up to 12 cassettes, and that many may be slow. The bank's have four or five.
- A refill swaps in freshly packed cassettes, before that day's first customer.
- Withdrawals are replayed by date and time, and otherwise in the file's order. A row with no time
  counts as midnight.
- A customer who is refused doesn't try another amount.
- Cassettes with the same note act as one.
- When two payouts have equally few notes, the one with more of the larger notes is used.
- A period with no withdrawals is left out. It's a break in a machine's records, as is any run of
  `refill_days` or more days with no withdrawal. The periods on a break's two sides don't adjoin.
- A period is whole if, at each end, it has a withdrawal on that day or adjoins a period that has
  some. If none is whole, they all count toward idle money, and the report warns.
- The average idle money is rounded down. Mixes are compared by the exact figure, so one may replace
  another that shows the same average.
- A valid current mix that meets the minimums is kept unless another is strictly better. One that
  isn't valid is shown with the reason, and is replaced even by a mix that refuses more.
- A valid current mix that falls short of a minimum is replaced, even by a mix with more idle money or
  one that refuses more extra customers. It's kept if every mix that was found to meet the minimums
  refuses more past withdrawals.
- A minimum is a whole number from 0 to 1,000,000, and 0 or null means none. It counts notes and not
  bundles, in all cassettes together, even in a current mix that isn't valid.
- Only mixes that meet the minimums are tried and counted, with a margin or without, and it's their
  number that decides whether every one is tried.
- If no valid mix meets a machine's minimums, that's an error, even if it has a valid current mix. The
  message names the first such machine.
- A cassette may be left empty. Packing tries each cassette's current note first, but changing a
  note has no cost, so it may change two cassettes where one would do.
- Failing amounts are listed by the day of their first refusal, then by how many customers came
  before it in its period, and then smallest first. If two periods tie, the earlier gives the cash.
- For a missed refill, each load also serves the next period's customers. On any of those days after
  the records end or break off, its own customers come again. That table counts only the refusals
  after the missed refill. It leaves out an amount only if that fails on schedule and the freshly
  loaded machine couldn't pay it either.
- Withdrawals at a machine that isn't listed are skipped, with a message. A listed machine with no
  withdrawals is an error, and so is an amount that's zero, negative or not whole (60.00 is whole).
- An amount with just three digits after a dot, like 1.000, is an error, since it may be a thousand.
- `--slips` replaces its file, but refuses to replace one of the inputs.
- So that sums can't overflow, amounts go up to 10^12, a note's value to 10^9, and counts of notes
  or days to 10^6.
