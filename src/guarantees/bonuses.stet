// Rule 7 of NOTES.md: a bonus's tax doesn't depend on which check it's paid on.
part of answer

// The year's taxable pay by the end of this period, whichever checks it's on.
spec fn pay_by_period_end(tables: Tables, asked: WithholdingQuestion) -> Int {
  case = case_of(tables, :withholding(asked))
  taxable_so_far(asked.year_to_date) + taxable_pay(case, asked.pay + (asked.pay_to_come else 0))
}

spec fn are_same_period(one: Payday, other: Payday) -> Bool {
  one.frequency == other.frequency
    and first_covered(one) == first_covered(other)
    and current_period(one) == current_period(other)
}

// Under one table, a bonus withholds the same before its period's pay, with it and after it.
pub proof fn bonus_tax_ignores_the_order_of_checks(
  tables: Tables,
  one: WithholdingQuestion,
  other: WithholdingQuestion,
) {
  require any rates in tables.tables {
    rates.covers(one.payday.value.date) and rates.covers(other.payday.value.date)
  }

  require are_same_period(one.payday.value, other.payday.value)
  require pay_by_period_end(tables, one) == pay_by_period_end(tables, other)
  require identical(one.worker.value.allowances, other.worker.value.allowances)
  require one.bonus == other.bonus and one.year_to_date.bonus == other.year_to_date.bonus
  claim if answer_to(tables, :withholding(one)) is :ok(first)
      and answer_to(tables, :withholding(other)) is :ok(second) {
    first.paycheck.value.bonus_tax == second.paycheck.value.bonus_tax
  }

  days_under_one_table_share_it(tables, one.payday.value.date, other.payday.value.date)
}

// `other` is about the bonus on a check of its own, either before the check that gave `paid` or
// after it.
spec fn is_bonus_apart(other: WithholdingQuestion, so_far: YearToDate, paid: Paycheck) -> Bool {
  sent = other.year_to_date
  is_before = sent == so_far and other.pay_to_come == paid.pay
  is_after = other.pay_to_come == 0
    and paid.year_to_date is some(totals)
    and sent.pay == totals.pay
    and sent.pension == totals.pension
    and sent.before_tax == totals.before_tax
    and sent.bonus == so_far.bonus
  other.pay == 0 and (is_before or is_after)
}

// With deductions, that holds if the period's pay is on one check and its reply's totals are used.
pub proof fn deductions_ignore_the_order_of_checks(
  tables: Tables,
  together: WithholdingQuestion,
  apart: WithholdingQuestion,
) {
  require any rates in tables.tables {
    rates.covers(together.payday.value.date) and rates.covers(apart.payday.value.date)
  }

  require are_same_period(together.payday.value, apart.payday.value)
  require identical(together.worker.value, apart.worker.value)
  require together.pay_to_come is none and together.bonus == apart.bonus

  spec pay_alone = WithholdingQuestion { ..together, bonus: 0 }
  claim if answer_to(tables, :withholding(pay_alone)) is :ok(paid)
      and is_bonus_apart(apart, together.year_to_date, paid.paycheck.value)
      and answer_to(tables, :withholding(together)) is :ok(first)
      and answer_to(tables, :withholding(apart)) is :ok(second) {
    first.paycheck.value.bonus_tax == second.paycheck.value.bonus_tax
  }

  days_under_one_table_share_it(tables, together.payday.value.date, apart.payday.value.date)
  if pay_by_period_end(tables, together) == pay_by_period_end(tables, apart)
      and together.year_to_date.bonus == apart.year_to_date.bonus {
    bonus_tax_ignores_the_order_of_checks(tables, together, apart)
  }
}

// Under one table, a signing bonus that's asked about as the README says withholds what it would
// with the worker's first pay.
pub proof fn signing_bonus_is_taxed_as_with_the_first_pay(
  tables: Tables,
  signing: WithholdingQuestion,
  with_pay: WithholdingQuestion,
) {
  spec early = signing.payday.value
  spec start = with_pay.payday.value

  require any rates in tables.tables { rates.covers(early.date) and rates.covers(start.date) }
  require early.frequency == start.frequency
  require first_covered(early) == current_period(early)
  require first_covered(start) == current_period(start)
  require signing.pay == 0 and signing.pay_to_come == with_pay.pay
  require (with_pay.pay_to_come else 0) == 0
  require signing.bonus == with_pay.bonus and signing.year_to_date == with_pay.year_to_date
  require identical(signing.worker.value, with_pay.worker.value)

  claim if answer_to(tables, :withholding(signing)) is :ok(first)
      and answer_to(tables, :withholding(with_pay)) is :ok(second) {
    first.paycheck.value.bonus_tax == second.paycheck.value.bonus_tax
  }

  days_under_one_table_share_it(tables, early.date, start.date)
}
