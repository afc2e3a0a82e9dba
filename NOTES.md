# Notes

## Open questions
SPEC.md names what the rules cover, but gives no formula, table or message format. These are the
choices that the authority should confirm.

- **How do the year's totals count?** Withholding is cumulative. The pay so far is projected to a
  year, and this paycheck withholds the tax to date, less what has been withheld already.
- **Does a midyear change reach back?** Only if its table says that it's backdated.
- **May payroll refund tax?** No. If too much was withheld, nothing is withheld until that's used up.
- **May catching up take a whole paycheck?** Yes, but never more. The spec gives no protected share.
- **When does the tax year begin?** On 1 January.
- **Who may ask?** Anyone who can reach the port. Datagrams are neither signed nor encrypted, and
  they name no worker or employer.

## Rules that must always hold
1. A gross figure that was found by working backward leaves me at least what I was promised, when
   it's run forward.
2. No cent appears or disappears: what's withheld and what I take home add up to my gross pay, and
   neither is negative.
3. My tax is what the tables say, to the cent, and is rounded only where and how they say.
4. A date without a rate table is refused, and its pay is never taxed by a guess.
5. The same question gets the same answer, whoever asks and whatever was asked before.
6. Nobody gains much by forging my address to flood me: a reply is at most three times the size of
   its question, and a reply is never answered.

## Other rules
- Every allowance in a table applies to every worker.
- A year's 53rd week, or 27th fortnight, owes a period's share like any other, with its allowances.
- A backdated table also covers earlier periods of its year that had no table. A payday that has no
  table is still refused.
- A table may run over New Year. If it's backdated, it reaches back only to 1 January of the year that
  it begins in.
- The tax on a bonus is settled when it's paid. Later paychecks don't correct it.
- Questions and replies aren't logged.
