# Notes

## Open questions
SPEC.md names what the rules cover, but gives no formula, table or message format. These are the
choices that the authority should confirm.

- **How do the year's totals count?** Withholding is cumulative. The pay so far is projected to a
  year, and this paycheck withholds the tax to date, less what has been withheld already. The totals
  are taken on trust.
- **Does a midyear change reach back?** Over the whole year if its table says that it's backdated, and
  otherwise only over the period that it falls in, since a question doesn't give earlier paydays. With
  tables.json, weekly pay of $1,150 on Friday 25 June is in the week that ends on 1 July. So 2 July
  withholds $196.54 and not $185.54. The alternative is for terminals to send their earlier paydays.
- **Should a gap that holds no payday be refused?** It is, if a period ends in it. With no table for
  30 June, a worker who's paid on each 25th is refused from July to December. Sending earlier paydays
  would settle this too.
- **Must working backward find a gross that only just keeps the promise?** Where tax takes nearly all
  of each extra dollar, it can miss one that has under a thousandth of itself to spare. It then gives a
  higher gross, or says `out_of_reach`. The alternative is to refuse tables that are so steep.
- **May payroll refund tax?** No. If too much was withheld, nothing is withheld until that's used up.
- **May catching up take a whole paycheck?** Yes, but never more. The spec gives no protected share.
- **When does the tax year begin?** On 1 January.
- **Who may ask?** Anyone who can reach the port. Datagrams are neither signed nor encrypted, and
  they name no worker or employer.

## Rules that must always hold
1. A gross figure that was found by working backward leaves me at least what I was promised, when
   it's run forward with the same `pay_to_come`.
2. No cent appears or disappears: what's withheld and what I take home add up to my gross pay, and
   neither is negative.
3. My tax is what the tables say, to the cent, and is rounded only where and how they say.
4. A date without a rate table is refused, and its pay is never taxed by a guess.
5. The same question gets the same answer, whoever asks and whatever was asked before.
6. Nobody gains much by forging my address to flood me: a reply is at most three times the size of
   its question, and a reply is never answered.
7. Under one table, my bonus withholds the same whether it's paid before, with or after its period's
   pay, so long as the terminal reports that pay truly.
8. If I've had no pay this year, I'm not taken to have been unpaid since January unless the terminal
   says so.

## Other rules
- A later paycheck doesn't correct a bonus's tax.
- Every allowance in a table applies to every worker.
- A year's 53rd week, or 27th fortnight, owes a period's share like any other, with its allowances.
- A backdated table also covers earlier periods of its year that had no table. A payday that has no
  table is still refused.
- A table may run over New Year. If it's backdated, it reaches back only to 1 January of the year that
  it begins in.
- Questions and replies aren't logged.
