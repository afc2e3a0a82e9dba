# Notes

## Open questions
There are none.

## Rules that must always hold
1. A gross figure that was found by working backward leaves me at least what I was promised, after
   tax and deductions, when it's run forward with the same `pay_to_come`, allowances and deductions.
   Rounding it to a round figure is no exception.
2. No cent appears or disappears: my tax, my deductions and what I take home add up to my gross pay,
   and none is negative.
3. My tax is what the tables say, to the cent, and is rounded only where and how they say.
4. A date without a rate table is refused, and its pay is never taxed by a guess.
5. The same question gets the same answer, whoever asks and whatever was asked before.
6. Nobody gains much by forging my address to flood me: a reply is at most three times the size of
   its question, and a reply is never answered.
7. Under one table, my bonus withholds the same whether it's paid before, with or after its period's
   pay, so long as the terminal reports that pay truly, with the same allowances and deductions each
   time. If I have deductions, the period's pay has to be on one check.
8. If I've had no pay this year, I'm not taken to have been unpaid since January unless the terminal
   says so.
9. No paycheck takes my year's pension contributions above its table's limit, or adds to them once
   they've reached it.
10. With tables that have no `pension` and no `optional` allowance, a valid question that doesn't mention
    allowances, deductions or their totals gets the reply that it got before those existed.
11. A gross that's found with `round_to` is a multiple of it, and its figures are those that
    `withholding` gives for that gross.
12. A valid question with no `round_to`, or with 1, gets the figures that it got before that existed.
13. Totals that say they're another year's never decide my tax.
14. I'm never given allowances for a period that no year has, or taxed on totals with more taken out
    than was paid.
15. A reply's totals are never refused as impossible or as another year's when they're sent back in the
    same year.

## Other rules
- Withholding is cumulative, and totals that aren't refused are taken on trust.
- The tax year begins on 1 January.
- Anyone who can reach the port may ask. Datagrams are neither signed nor encrypted, and they name no
  worker or employer.
- An earlier period goes by the table of its last day, whenever its pay was paid.
- Very steep tables are accepted, with the limit on working backward that README.md gives.
- Under very steep tax, the gross that's found to the cent may not be the least, and the multiple of
  `round_to` just below it may keep the promise as well as the one above. Then I'm paid that multiple or a
  lower one that keeps it. A multiple can be found there even if the question is `out_of_reach` without
  `round_to`.
- There are no refunds. If too much was withheld, nothing is withheld from pay until that's used up.
- Catching up may take all of a paycheck's taxable pay, but never more.
- A later paycheck doesn't correct a bonus's tax.
- A `pay_to_come` or a `first_period` that's null is refused. A null `period` counts as left out.
- Allowances' names are compared exactly, so `Work` isn't `work`.
- A name is known if any table has it, even another year's.
- If several names are unknown, the refusal gives the first. It cuts short one that's over 32 bytes.
- If the totals name another year and lack a total that `deductions` needs, the refusal is about the year.
- A `period` that's both after the year's last and far from the date's is refused for the first reason.
- If a period number is wrong, the refusal is about that. Next come an unknown allowance, a pension that
  the table doesn't offer, and a missing `pay_to_come` or `first_period`, in that order.
- A year's 53rd week, or 27th fortnight, owes a period's share like any other, with its allowances.
- A backdated table also covers earlier periods of its year that had no table. A payday that has no
  table is still refused.
- A table may run over New Year. If it's backdated, it reaches back only to 1 January of the year that
  it begins in.
- Questions and replies aren't logged.
