# Notes

## Open questions
There are none.

## Rules that must always hold
The claims in the code refer to these by number.

1. A gross figure that was found by working backward leaves me at least what I was promised, after
   tax and deductions. It's a multiple of `round_to`, and its figures are those that `withholding` gives
   for that gross, with the same `pay_to_come`, allowances and deductions.
2. No cent appears or disappears: my tax, my deductions and what I take home add up to my gross pay,
   and none is negative.
3. My tax is what the tables say, to the cent, and is rounded only where and how they say.
4. A date without a rate table is refused, and its pay is never taxed by a guess.
5. The same question gets the same answer, whoever asks and whatever was asked before.
6. Nobody gains much by forging my address to flood me: a reply is at most three times the size of
   its question, and a reply is never answered.
7. Under one table, my bonus withholds the same whether it's paid before, with or after its period's
   pay, so long as the terminal reports that pay truly, with the same allowances and deductions each
   time. If I have deductions, the period's pay has to be on one check.
8. If I've had no pay this year, I'm not taken to have been unpaid since January unless the terminal
   says so.
9. No paycheck takes my year's pension contributions above its table's limit, or adds to them once
   they've reached it.
10. I'm never taxed on totals that say they're another year's, or that have more taken out than was paid.
    A reply's totals are never refused for either reason when they're sent back in the same year.
11. I'm never given allowances for a period that no year has.

## Other rules
- Anyone who can reach the port may ask. Datagrams are neither signed nor encrypted, and they name no
  worker or employer.
- Questions and replies aren't logged.
- A `pay_to_come` or a `first_period` that's null is refused. A null `period` counts as left out.
- Allowances' names are compared exactly, so `Work` isn't `work`.
- The refusal of an unknown allowance cuts short a name that's over 32 bytes.
- A year's 53rd week, or 27th fortnight, owes a period's share like any other, with its allowances.
- A later paycheck doesn't correct a bonus's tax.
- A table may run over New Year. If it's backdated, it reaches back only to 1 January of the year that
  it begins in.
- Under very steep tax, the gross that's found to the cent may not be the least, and the multiple of
  `round_to` just below it may keep the promise as well as the one above. Then I'm paid that multiple or a
  lower one that keeps it. A multiple can be found there even if the question is `out_of_reach` without
  `round_to`.
