# Reviews

## 2027-01-09, after `round_to`
**No bug was found.** Amounts are in cents, and the tables are tables.json unless a case says otherwise.
Totals are `pay` / `pay_tax` / `bonus`.

### What was tried, on the built server
- About 100 odd questions: exponents, quoted and huge numbers, nulls, bad dates, escaped and repeated
  names, cut or doubled datagrams, and 60 KB values. Also 19 odd or damaged files of tables.
- Whole years of weekly, biweekly, semimonthly and monthly pay, each question using the last reply's
  totals. They crossed the midyear change, the pension's limit, week 53 and fortnight 27.
- 1,500 random backward questions with deductions and `round_to`. Each gross was sent forward again and
  got the same reply, and up to 39 multiples below it all fell short.
- A repeat, a restart, 20 callers at once, callers that hang up, a reply sent back as a question, the
  tables' file replaced while in use, a gap, a backdated table, and IPv6.
- The largest tables with odd names. The largest reply was 49 KB.

### For the owner to decide
These look deliberate, and README.md or NOTES.md gives most of them. Each could hurt a user.
1. **A field that's left out can give the wrong tax, with no warning.**
   - `pay_to_come` is only required beside a `pay` of exactly 0. On 2027-07-20, a July starter's bonus of
     1000000 in a month that pays 500000 withholds 336200. Beside a `pay` of 100, with no `pay_to_come`,
     it withholds 0, and no later check corrects that.
   - Without `first_period`, a November starter's second monthly pay of 500000 (2027-12-20, totals
     500000 / 80800 / 0) withholds 0, and not 80800.
   - Without `period`, pay of 250000 on each 1st and 15th withholds 38000, 106667, 0 and 58083 on the
     first four checks, and not 38000 each. The year comes to 962384, and not 940800.
   - Without the totals' `pension` of 150000 and `before_tax` of 90000, in a question with no
     `deductions`, monthly pay of 500000 (2027-07-20, totals 3000000 / 403200 / 0) withholds 133600, and
     not 80105.
2. **A period past the year's end gets an extra share of allowances, at any frequency.** NOTES.md only
   speaks of week 53 and fortnight 27. Yearly pay of 6000000 on 2027-12-20, with totals of 0 and
   `first_period` 1, withholds 969600, but 499200 with `period` 2. Month 13 is accepted too.
3. **Very steep tables can overpay, or wrongly say `out_of_reach`.** Set the first table's top rate to
   0.6666, and ask `gross_pay` for 6511185, yearly, on 2027-01-25, with totals of 0. It finds 11662165,
   with `is_least` false, though 11321999 keeps the promise. Add a bracket with rate 1 over 11000000, and
   it says `out_of_reach`, though 11321999 still keeps it.
4. **Catching up can take a whole paycheck.** Monthly pay of 500000 on 2027-07-20, with totals
   3000000 / 0 / 0, leaves 0. Nothing is refunded either: 6000000 paid in January, and nothing after it,
   withholds 2139333, where the same pay spread over the year withholds 940800.
5. **A round figure can cost a whole extra step,** which is the open question in NOTES.md. For January's
   monthly promise of 424001, `round_to` 5000 finds 505000, because 500000 falls one cent short.
6. **A gap of one day refuses later paydays.** With no table for 30 June, a monthly question on 20 July
   gets `no_table`.
7. **One caller can hold up the rest.** With the largest tables at a rate of 1, 50 slow questions of 219
   bytes each made another caller wait 8 s. The slowest that I built for tables.json took 3 ms.

### Where the documents and the server differ
- README.md and NOTES.md say that an earlier period goes by the table of its last day. If `period` is one
  ahead of the date's, that day can be after the payday, and the server then uses the payday's table.
  Weekly `period` 27 on 2027-06-25 counts week 26, which ends on 1 July, under January's table. An owner
  could fairly want that.
- README.md says that a payday without a table gets `no_table` even if a period number is wrong. A
  `period` or `first_period` of 0 or 55 gets `bad_request` there. It's refused either way.

## 2027-01-09, a second look
**No bug was found.** This looked where the review above didn't, and its cases still stand. Pay is 500000
a month, paid on the 20th, unless a case says otherwise.

### What was tried, on the built server
- Rules 10 and 12 of NOTES.md, against servers built from 291e382 and 19df983. On random tables, some very
  steep, 17,700 questions for each got the same replies, byte for byte.
- 200,000 questions with a few bytes damaged. Just those that README.md says get a reply got one, each in
  valid JSON with the right `id`. Nothing was logged, and memory stayed under 3 MB.
- About 100 odd rates, ids, dates and allowances, reordered fields, and nesting 32,000 deep. A rate with a
  seventh place is refused and never rounded, in a question or a table.
- 30 more files of tables, such as a rule under the wrong bonus method, a null, and one file inside
  another. Also tables read through a link or a pipe.
- 1,500 backward questions with a `pension_rate` from 0.9 to 1. The 72 with `is_least` false had still
  found the least gross.
- An empty datagram, one over 65,507 bytes on IPv6 (dropped and logged), and SIGTERM while busy.

### For the owner to decide
These follow from the documented rules. Each could hurt a user, and gets `ok` with no warning.

8. **A signing bonus can go untaxed, though the terminal tells the truth.** An `on_top` bonus of 1000000
   on 2027-07-20, with `pay` 0, `pay_to_come` 0, `first_period` 7 and totals of 0, withholds 0, because
   the allowances cover it. Pay from August to December gets those allowances again, and the year withholds
   364800. Paid with August's pay, with `first_period` 8, that bonus alone withholds 336200.
9. **A backdated table doesn't reach earlier bonuses or pensions,** though README.md says that it replaces
   the year's earlier tables. Backdate July's table for these.
   - A March bonus of 1000000 withheld 220000, and owes 336200 under the new table. July's pay withholds
     109600 whether or not that bonus is in the totals.
   - Lower its pension limit to 100000 too. With totals 3000000 / 423000 / 0 and a `pension` total of
     150000, the 50000 over the limit stays untaxed. July withholds 106592, against 118590 at the limit.
10. **Totals that can't be right are accepted.**
    - README.md says to send a reply's `year_to_date` in the next question, and doesn't except New Year.
      Run July's table through 2028, and send December's 6000000 / 940800 / 0 on 2028-01-20. It withholds
      the whole 500000, and not 80800.
    - With `pay` and `pay_tax` swapped (2027-07-20, totals 456000 / 3000000 / 0), it withholds 0, and not
      80800. No run of this server's replies gives more tax than pay.
11. **`before_tax` has no limit, so it gets around the pension's.** A July starter's pay of 5000000 with
    `pension_rate` 1 stops at 600000, and withholds 1551817. Sent as `before_tax`, all of it goes untaxed.
12. **Waiving an allowance that has been renamed does nothing.** Rename July's `personal` to `basic`. A July
    starter who sends `{"personal":false}` has 80800 withheld, and not 108817, since January's table still
    has that name.
13. **Working backward makes the employer pay a worker's arrears.** `gross_pay` for 400000 on 2027-07-20,
    with totals 3000000 / 0 / 0, finds 1165033. With the earlier tax withheld, it finds 475288.
14. **A holiday can make `period` necessary on a regular payroll,** which adds to case 1. In 2027 a week
    begins on Friday. Move weekly pay of 115000 from 24 and 31 December to the Thursdays before, and send
    no `period`. Those checks withhold 26460 and 18588, and not 18554 each, and the year ends 7940 over.

### Where the documents and the server differ
- README.md lists `pay_tax` under "What can't be taken isn't carried forward", but tax is carried forward,
  as its step 4 implies. With totals 3000000 / 0 / 0, July owes 536800 and takes 500000. August then
  withholds 117600, which has the other 36800 in it. Only that sentence looks wrong.
