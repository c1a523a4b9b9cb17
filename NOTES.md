# Notes

## Open questions
- **Which payout rules do the bank's machines use?** The spec names none. There are two, each with
  a limit on the notes in one payout: largest note first, and fewest notes.
- **What is idle money?** Here it's the cash still in the machine when the next refill comes. It
  only breaks ties: one refusal fewer is worth any amount of it.
- **Should a mix have a safety margin?** The spec asks for the least idle money, so there is none.
  A week that's busier than any in the history may see refusals.

## Rules that must always hold
1. A customer gets exactly the amount they asked for, or nothing.
2. A payout uses only notes that are still in the machine.
3. Every cassette is packed with whole bundles, and no more than it can hold.
4. A machine is never loaded with more cash than it's insured for.
5. The proposed mix never refuses more of the past withdrawals than a valid current mix does.
