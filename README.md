# Withholding in One Question

This server tells an employer's payroll terminal how much tax to withhold from a paycheck, and shows its
steps. It can also work backward, from a promised take-home amount to the gross pay or bonus. A tax authority
runs it with its own rate tables, so that every terminal gets the same answer without implementing the rules.

A terminal sends one question over UDP and gets one reply. The server remembers nothing, so each question
includes the worker's totals for the year so far. The tax arithmetic is proved, and reading and writing JSON
is only tested. [What's proved](#whats-proved) has the details.

## An ordinary paycheck
Build the server, and start it with the made-up rates in tables.json. Leave it running while you ask it
questions, and stop it with Ctrl-C when you're done.

    stet build
    tmp/main --listen 127.0.0.1:7400 --tables tables.json

In a second shell, define a command that sends a question and prints the reply.

```sh
ask() {
  python3 -c '
import socket, sys
terminal = socket.socket(socket.AF_INET, socket.SOCK_DGRAM)
terminal.settimeout(2)
terminal.sendto(sys.argv[1].encode().ljust(1200), ("127.0.0.1", 7400))
print(terminal.recv(65507).decode())' "$1"
}
```

All amounts are in cents. This asks about March's pay of $5,000, for a worker who was paid $10,000 in January
and February together, and had $1,520 withheld from that.

```sh
ask '{"id":1,"ask":"withholding","date":"2027-03-25","frequency":"monthly","pay":500000,
  "year_to_date":{"pay":1000000,"pay_tax":152000,"bonus":0}}'
```

The reply, shown here with line breaks added, says to withhold $760, which leaves the worker $4,240.

```json
{"status":"ok","id":1,"pay":500000,"bonus":0,"pay_tax":76000,"bonus_tax":0,"withhold":76000,
"take_home":424000,"pay_steps":{"period":3,"periods":3,"periods_per_year":12,"pay_to_date":1500000,
"yearly_pay":6000000,"terms":[{"table_from":"2027-01-01","periods":3,"year":{"income":6000000,
"allowances":[{"name":"personal","amount":1000000},{"name":"work","amount":200000}],
"taxable":4800000,"bands":[{"over":0,"amount":1200000,"rate":0.100000},
{"over":1200000,"amount":3600000,"rate":0.220000}],"tax":912000}}],
"tax_to_date":228000,"owed":76000}}
```

Its steps say why. At this rate the worker earns $60,000 a year, which owes $9,120 of tax. Three months owe
$2,280 of that, and $760 of it hasn't been withheld yet.

## Working backward
This asks what pay would leave the same worker $4,000 in March.

```sh
ask '{"id":2,"ask":"gross_pay","date":"2027-03-25","frequency":"monthly","take_home":400000,
  "year_to_date":{"pay":1000000,"pay_tax":152000,"bonus":0}}'
```

The answer is $4,692.24. The reply is the one that `withholding` gives for that pay, with `is_least` added
to say that no lower pay keeps the promise. Its steps are left out here.

```
{"status":"ok","id":2,"pay":469224,"bonus":0,"pay_tax":69224,"bonus_tax":0,"withhold":69224,
"take_home":400000,"pay_steps":{...},"is_least":true}
```

## Questions
A question is one datagram of JSON, and so is its reply. If no reply comes, ask again. Amounts are whole
cents, and each one that you send is from 0 to 10,000,000,000. Every question has these fields.

| Field | Meaning |
|-|-|
| `id` | Any 64-bit signed integer, which the reply repeats |
| `ask` | The kind of question |
| `date` | The payday |
| `frequency` | `weekly`, `biweekly`, `semimonthly`, `monthly`, `quarterly` or `yearly` |
| `year_to_date` | The totals of the year's earlier paychecks |

The totals are the sums of `pay`, `pay_tax` and `bonus`. Their `pay` is gross, and their `pay_tax` leaves out
the tax on bonuses. The server takes them on trust, unless they have more taken out than was paid, or say
that they're another year's.

There are three kinds of question.

| `ask` | Also send | It finds |
|-|-|-|
| `withholding` | `pay`, and `bonus` if there is one | The tax to withhold |
| `gross_pay` | `take_home` | The `pay` that leaves that much, with no bonus |
| `gross_bonus` | `pay`, which may be 0, and `take_home` | The `bonus` with which the whole paycheck leaves that much |

Any other field is for one of the [special cases](#special-cases), such as a worker who started midyear. A
field that the server doesn't know is refused.

## Replies
| `status` | Meaning |
|-|-|
| `ok` | The reply has the paycheck and its steps |
| `bad_request` | The reply's `message` says what's wrong with the question |
| `no_table` | No table covers the reply's `date` |
| `out_of_reach` | No gross was found, and the largest allowed leaves too little |
| `too_short` | The question needs more padding |

`withhold` is only tax. `take_home` is what's left after tax and deductions, in a question as in a reply.
The `date` of a `no_table` is the payday, or the end of an earlier period that the totals cover.

A reply is at most three times the size of its question, which limits flooding from a forged address. So pad
each question with spaces. Padding to 1,200 bytes is usually enough, and if it isn't, a `too_short` reply
gives the size to use as `pad_to`. A datagram gets no reply unless it's a JSON object with an integer `id`,
an `ask` that isn't null, and no repeated name.

If several refusals apply, the first of these is given. Each is a `bad_request` unless it says `no_table`.
1. The question can't be read, because a field is unknown, malformed or out of range, or one that it always
   needs is missing. That includes a `period` or `first_period` outside 1 to 53, and totals with more taken
   out than was paid.
2. The totals are another year's.
3. The question has `deductions`, and its totals lack `pension`, or else `before_tax`.
4. The payday has no table (`no_table`).
5. The `period` is after the year's last, or else more than 1 from the date's, or else `first_period` is after
   this period.
6. An allowance is in no table. If several are, the first in the question is named.
7. The `pension_rate` is above 0, and the payday's table has no pension.
8. `pay_to_come` is needed and missing.
9. `first_period` is needed and missing.
10. An earlier period has no table (`no_table`). If several have none, the earliest is named.

## Special cases

### A worker who started midyear
`first_period` is the number of the first period that the totals cover. It's required if this period's number
is above 1 and `year_to_date.pay` is 0, and elsewhere the default is 1. A 1 that's sent is taken on trust.

From a worker's first pay on, send the same `first_period` all year. Once they've been paid, the server can't
notice that it's missing. It then spreads their pay back to January, which can withhold too little.

### Paydays that don't fall one in each period
The server numbers a payday's period by its date, counting weeks from 1 January and splitting months after the
15th. If your paydays don't fall one in each period, as when they're on the 1st and the 15th, send the number
as `period`. It must be within 1 of the date's, and can't be after the year's last.

A payday that's moved for a holiday can need `period` too. In 2027 each week begins on a Friday, so a Friday's
pay that's moved to Thursday would otherwise count as the week before's.

The year's last period is 53 for weekly pay, 27 for biweekly, 24 for semimonthly, 12 for monthly, 4 for
quarterly and 1 for yearly. An extra check at the year's end shares that period, as a thirteenth month's
salary shares December.

### A new year
Totals start again from 0 on 1 January. They may have a `year`, and are refused if that isn't the year of
`date`. Without one, the server can't notice that they're last year's. It then taxes last year's pay as this
year's, which can withhold a whole paycheck.

### Claiming or waiving an allowance
`allowances` names the allowances that this worker claims or waives, as in `{"carer":true,"personal":false}`.
The others keep each table's default. The choice covers every period in the totals, and an `on_top` bonus.
Each name must be in one of the server's tables, even another year's, and claiming it gives nothing under
the tables that lack it.

A waiver follows an allowance's name, so it stops working when a table renames that allowance. The old name
is still accepted while any table has it.

### Pensions and other deductions
`deductions` says what to take from this check's pay. It has a `pension_rate`, which is a rate like a table's,
and the fixed amounts `before_tax` and `after_tax`. Each defaults to 0. A rate above 0 needs a `pension` in
the payday's table. That table limits the year's pension, but `before_tax` has no limit.

Fixed deductions are taken from every check that has pay, so a terminal that splits a period's pay over
several checks sends them once.

With `deductions`, the totals must also have the `pension` and `before_tax` that were really taken. In any
other question those default to 0. Together with `pay_tax`, they can't exceed the totals' `pay`.

If `deductions` was sent, even empty, an `ok` reply has two more fields. `deducted` has the `pension`,
`before_tax` and `after_tax` that were taken. `year_to_date` has all five totals with this check, and the
`year` of its `date`, to send in that year's next question. A total that has passed 10,000,000,000 is still
given exactly, but can't be sent back.

### A bonus that comes before its period's pay
A table can tax a bonus `on_top` of the year's pay, and then the server has to know all of this period's pay.
So `withholding` and `gross_bonus` take `pay_to_come`, which is this period's gross ordinary pay that will be
paid on a later check. It only affects the tax on an `on_top` bonus.

It's required, though it may be 0, if `pay` is 0 and the question is a `gross_bonus` or has a `bonus` above 0,
whatever the tables' bonus method. Elsewhere the default is 0.

### A signing bonus
For a bonus before the period of a worker's first pay, send one period's expected pay as `pay_to_come`, and
the bonus's own period as `first_period`. Questions about pay then send the period in which pay began. A
`pay_to_come` of 0 is taken on trust, and can leave such a bonus untaxed for good.

With tables.json, these are the first two questions for a worker who gets $10,000 on 20 July, and starts in
August on $5,000 a month.

| `date` | `pay` | `bonus` | `pay_to_come` | `first_period` | `year_to_date.bonus` | The reply's `withhold` |
|-|-|-|-|-|-|-|
| 2027-07-20 | 0 | 1000000 | 500000 | 7 | 0 | 336200 |
| 2027-08-20 | 500000 | 0 | 0 | 8 | 1000000 | 80800 |

### Working backward to a round figure
`gross_pay` and `gross_bonus` take `round_to`, which is a whole number of cents from 1 to 1,000,000. The
default is 1, and 100 means whole dollars. The gross that's found is rounded up to a multiple of it, and the
worker keeps the extra. The `pay` beside a bonus is never rounded. The whole reply is for the rounded gross.
`is_least` and `out_of_reach` speak only of multiples, and the largest gross allowed is the largest multiple
up to 10,000,000,000.

A round figure always keeps the promise. A higher gross can leave less, where tax is rounded or an allowance
shrinks. If the rounded gross would leave too little, the server looks for a multiple that leaves enough.
With tables.json, January's monthly pay of $4,999.99 leaves $4,240.01, but $5,000 leaves $4,240.00, so for
that promise a `round_to` of 100 finds $5,001.

### Working backward when tax is behind
If too little was withheld earlier in the year, this paycheck catches up. Working backward makes the gross
cover that tax too, so the employer pays it.

### Very steep tables
The server accepts tables under which tax and pension together take nearly all of each extra dollar. There
`is_least` can be false. That means that `round_to` cents less wouldn't keep the promise, but a lower gross
might narrowly keep it.

Working backward is also slow under such tables. The server works on one question at a time, so slow questions
can hold up other terminals.

## The calculation
A check's `pay`, and never its bonus, is used up in this order. A deduction that can't be taken isn't carried
forward, but `pay_tax` that a check can't cover is caught up by the year's later checks.
- The pension is `pension_rate` of the pay, rounded to the cent by the `mode` of the payday table's
  `pension`. It's at most what the year's earlier contributions leave of that table's `limit`.
- `before_tax` is taken, as far as the pay lasts. The rest is taxable pay.
- `pay_tax` is taken, as below.
- `after_tax` is taken, as far as the pay lasts.

Each step of the tax that can leave a fraction of a cent is rounded by the table's rule of the name in bold.

1. The taxable pay to date, which leaves out `pension` and `before_tax`, is divided by the periods that
   it covers and projected to a year (**yearly_pay**).
2. Each allowance that the worker gets is cut by its `rate` of the income `over` its threshold
   (**allowance_cut**), down to its `floor`. The steps list only those allowances. What's left of the
   income is taxed by the brackets (**yearly_tax**).
3. Each period owes its share of that yearly tax, under its own table, and the shares are added up
   (**tax_to_date**). This period's table is the payday's, and an earlier period's is that of its last
   day, or the payday's if that day is still to come. Once a `backdated` table is in force, it replaces
   all of that year's earlier ones, and fills their gaps, in this step alone. It doesn't correct the tax
   on earlier bonuses, or earlier pension contributions, which stay untaxed even if they're over its `limit`.
4. What hasn't been withheld yet is `owed`. `pay_tax` is that, but from 0 to the taxable pay. So there are
   no refunds, and catching up can take all of a check's taxable pay.
5. A bonus owes the rise that it causes (**bonus_tax**), up to the whole bonus. With the method
   `separate`, that's the rise in the tax on the year's bonuses, by brackets of their own. With
   `on_top`, it's the rise in step 2's tax, on the yearly pay plus the year's bonuses. For that yearly
   pay, step 1 takes `pay` and `pay_to_come` as one check, with this question's deductions.

Steps 1, 3 and 5 are rounded by the payday's table.

A question doesn't give earlier paydays, so an earlier period goes by its last day. Two things follow.
- **A change that isn't backdated can re-tax an earlier payday** of the period that it falls in. With
  tables.json, weekly pay of $1,150 on Friday 25 June is in the week that ends on 1 July. So 2 July
  withholds $196.54 and not $185.54.
- **A gap on a period's last day refuses the later questions that cover that period,** even if nobody
  was paid that day. With no table for 30 June, a worker who has been paid on each 25th since January
  gets `no_table` from July to December, or until a backdated table fills the gap.

## Tables
tables.json shows the format. Tables are in order of date, and may leave gaps but not overlap. A rate is
from 0 to 1, with up to six places. A rounding rule has a unit in `cents`, and a `mode` of `down`, `up`,
`half_up`, `half_down` or `half_even` (`floor` and `ceiling` mean `down` and `up`). A year can have 20
tables, each with 24 brackets and 8 allowances, so that the steps fit in a datagram. A table can't name
an allowance twice. One with `"optional": true` is only for the workers who claim it. A table's
`pension` is optional, and has the year's `limit` and a rounding `mode`.

The file is read at the start, so restart the server to change it. The server exits with 2 if the file
or an option is wrong, with 1 if it can't listen, and with 0 on SIGTERM.

## What's proved
These hold for any tables that the server accepts, and for any question once it has been read from its
JSON. Most of the claims are in src/answer.stet and src/guarantees/, and src/law.stet gives them the
calculation.
- A question gets figures if its period numbers are valid, it has the fields that it needs, its totals don't
  name another year, the tables offer its allowances and pension, and each of its periods has a table. The
  one exception is `out_of_reach`, when working backward.
- Any other question is refused, for a true reason. `no_table` names a date that the question needs and
  that has no table. `bad_request` means that a period number is wrong, a required field is missing, the
  totals name another year, or an allowance or a pension isn't offered.
- Totals that say they're another year's never get figures, and a reply's totals have its date's year.
- A reply's totals are never refused as impossible, or as another year's, on a payday in the same year.
  Sending them back through JSON is only tested.
- No figures are for a period after the year's last, or give allowances for more periods than a year has.
- Each period that the totals cover is counted once, under the table that step 3 gives it. That covers
  numbering the periods, finding their last days, backdating, gaps and New Year.
- The tax on the pay and the bonus that were asked about equals the formulas above in exact arithmetic,
  with the allowances that the worker gets. So do the deductions and the new totals.
- No paycheck takes the year's pension above the limit of its payday's table, or adds to it once it's there.
- Under one table, a bonus withholds the same before its period's pay, with it and after it, if the
  terminal reports that pay truly, with the same period numbers, allowances and earlier bonuses. If
  there are deductions, each question has to have the same ones, and the period's pay has to be on one check.
- Under one table, a bonus before the period of a worker's first pay withholds what it would with that pay,
  if it's asked about as above, the pay is as expected, and the totals, allowances and deductions are the same.
- More pay never lowers `pay_tax`. It can lower the tax on an `on_top` bonus beside it, and so the total.
- The tax, the deductions and the take-home amount add up to the gross, and none is negative. Nothing is
  deducted from a bonus.
- Working out an answer always ends, and never overflows or panics.

These hold for working backward. Here only a multiple of `round_to` counts as a gross.
- The gross that's found leaves at least the promised amount, and less than `round_to` extra, so by default
  none. Only a bonus of 0 can leave more, where the pay beside it already does.
- It gets the same figures and steps when it's sent back in a `withholding` question that's otherwise the same.
- The next lower gross breaks the promise. If `is_least` is true, so does every lower one.
- `out_of_reach` is only said if the largest allowed gross leaves too little.
- The search never passes over a gross that beats the promise by 0.1% of that gross or more, such as $5 on
  a gross of $5,000.
- A round figure is the gross to the cent, rounded up, wherever that's allowed, keeps the promise, and the
  next lower gross doesn't. This is proved of the search, in src/gross_up.stet, and only tested of the reply.

These hold for any datagram.
- A reply is at most three times the size of its question. If a question can be read, and its answer
  is no larger than that, the reply is that answer.
- Handling a datagram sends one reply at most, to its sender, and that reply is worked out from the
  tables and the datagram alone. The server sends no other replies.

**Where the proofs stop.** They take the formulas above as right, and what the terminal reports as true.
Nothing is proved about time or memory.

It isn't proved that working backward finds the least gross, or finds one whenever there is one. Where tax
and pension together take nearly all of each extra dollar, it can miss a gross that beats the promise by
less than that 0.1%. The reply is then `out_of_reach`, or a higher gross with `is_least` false, which can
be much more than 0.1% higher. With a top rate of 66.66% and a shrinking allowance, one was 3% higher.
The server accepts such tables.

**These are only tested.**
- The steps that a reply shows, its messages, and the size that `too_short` asks for.
- Which refusal is given when several apply.
- That at ordinary rates the least gross is found, and `is_least` is true.
- Reading and writing JSON, including the tables' file, the fields' defaults and a reply's `id`, and that
  a reply is never answered.
- That the largest reply fits in a datagram, that each datagram that arrives is handled once, and that
  its reply is really sent.

test/model.py compares whole replies of the built server with a model in exact fractions, on random
tables that span one year or three. test/limits.py tries the largest tables and questions.

**Some rules are checked as the JSON is read,** and the proofs rely on those checks. They are that a
question's and a table's numbers are in range, that the totals' `pay_tax`, `pension` and `before_tax` fit in
their `pay`, that the tables and their brackets are in order, and that no table names an allowance twice.

To check it all, run `stet prove --thorough` and then `stet test --thorough --scripts`. AGENTS.md has a map
of the code, and NOTES.md has the rules that must always hold.
