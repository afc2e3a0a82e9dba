// The answer to a question that has been read, and the claims about it.
import format { Flat }
import json { Json }
import time { Date }
import ./calendar { Payday, current_period, first_covered, period_holding }
import ./gross_up { OutOfReach, Step, Unknown }
import ./law {
  Case, basis_follows_the_law, case_of, is_lawful, leaves, search_follows_the_law,
  stated_pay_to_come, taxable_pay,
}
import ./mistakes { Mistake }
import ./money { Cents }
import ./question { BonusQuestion, PayQuestion, Question, WithholdingQuestion }
import ./refusals { accept, is_answerable, is_valid, names_another_year }
import ./tables { NoTable, Tables, a_table_rules_its_own_days, days_under_one_table_share_it }
import ./terms { lacks_table_on }
import ./totals { YearToDate, taxable_so_far }
import ./withholding { Basis, Paycheck }

pub type Answer =
  | ok(Figures)
  | bad_request(Explanation)
  | no_table(NoTable)
  | out_of_reach
  | too_short(Padding)

pub Answer is Json { tag = :member("status") }

pub data Figures { paycheck: Flat<Paycheck>, is_least: Bool? = none }
pub data Explanation { message: Text }
pub data Padding { pad_to: Int }

pub fn answer_to(tables: Tables, question: Question) -> Answer {
  spec case = case_of(tables, question)

  // Figures are for the amounts that were asked about, and their tax is what the tables say.
  claim if result is :ok(found) {
    is_lawful(case, found.paycheck.value) and fits_question(question, found)
  }

  // Working backward keeps the promise, and what it says of other figures is true.
  claim if result is :ok(found) and goal_of(question) is some(goal) {
    keeps_promise(case, goal, found)
  }

  // No cent appears or disappears, and no paycheck takes a pension past its limit.
  claim if result is :ok(found) { adds_up(found.paycheck.value) }
  claim if result is :ok(found) { respects_pension_limit(case, found.paycheck.value) }

  // A bonus on its own check is never taxed by a guess at its period's pay.
  claim if result is :ok(found) and found.paycheck.value.pay == 0 {
    found.paycheck.value.bonus == 0 or stated_pay_to_come(question) is not none
  }

  // The year's first pay is only spread over earlier periods if the terminal says so.
  claim if result is :ok(found) and case.so_far.pay == 0 and case.payday.first_period is none {
    found.paycheck.value.pay_steps.periods == 1
  }

  // Nobody is given allowances for a period that even a leap year doesn't have.
  claim if result is :ok(found) {
    most = period_holding(case.payday.frequency, Date { year: 2028, month: 12, day: 31 })
    current_period(case.payday) <= most and found.paycheck.value.pay_steps.periods <= most
  }

  // Totals that say they're another year's never decide the tax.
  claim if result is :ok(_) and case.so_far.year is some(year) { year == date_of(question).year }

  // A reply's totals never have more taken out than was paid.
  claim if result is :ok(found) and found.paycheck.value.year_to_date is some(totals) {
    totals.pay_tax + totals.pension + totals.before_tax <= totals.pay
  }

  // A valid question on covered dates gets figures, unless its promise is out of reach. No other
  // does.
  claim (result is :ok(_) | :out_of_reach) == is_answerable(tables, question)
  claim if result is :out_of_reach {
    goal_of(question) is some(goal) and is_out_of_reach(case, goal)
  }

  // A refusal gives a true reason.
  claim if result is :no_table(missing) { lacks_table_on(tables, case.payday, missing.date) }
  claim if result is :bad_request(_) { not is_valid(tables, question) }
  claim result is not :too_short(_)

  // No question is lost to an overflow, or to a search that never ends.
  claim never panics
  claim terminates

  proof a_table_rules_its_own_days(tables, case.payday.date)
  Answer.ok(figures(tables, question)) catch e {
    match e {
      Mistake(mistake) => :bad_request(Explanation { message: mistake.message() })
      NoTable(missing) => :no_table(missing)
      OutOfReach(_) => :out_of_reach
    }
  }
}

pub fn figures(tables: Tables, question: Question) -> Figures {
  claim never panics
  claim terminates

  // A date without a table is refused.
  claim if succeeds {
    any rates in tables.tables { rates.from <= date_of(question) <= rates.through }
  }

  spec case = case_of(tables, question)
  claim if succeeds { is_lawful(case, result.paycheck.value) }
  claim if succeeds and goal_of(question) is some(goal) { keeps_promise(case, goal, result) }
  claim if fails OutOfReach(_) {
    goal_of(question) is some(goal) and is_out_of_reach(case, goal)
  }

  basis = accept(tables, question)
  proof basis_follows_the_law(basis, case)
  match question {
    :withholding(asked) => Figures { paycheck: Flat(basis.paycheck(asked.pay, asked.bonus)) }
    :gross_pay(asked) => {
      proof search_follows_the_law(basis, case, :pay)
      work_backward(basis, :pay, asked.take_home, asked.round_to)
    }
    :gross_bonus(asked) => {
      proof search_follows_the_law(basis, case, :bonus(asked.pay))
      work_backward(basis, :bonus(asked.pay), asked.take_home, asked.round_to)
    }
  }
}

fn work_backward(basis: Basis, unknown: Unknown, promised: Cents, step: Step) -> Figures {
  solution = gross_up.solve(basis, unknown, promised, step)
  Figures { paycheck: Flat(unknown.paycheck(basis, solution.gross)), is_least: solution.is_least }
}

spec fn fits_question(question: Question, found: Figures) -> Bool {
  paycheck = found.paycheck.value
  match question {
    :withholding(asked) =>
      paycheck.pay == asked.pay and paycheck.bonus == asked.bonus and found.is_least is none
    :gross_pay(_) => paycheck.bonus == 0
    :gross_bonus(asked) => paycheck.pay == asked.pay
  }
}

spec fn adds_up(paycheck: Paycheck) -> Bool {
  pension = paycheck.deducted?.pension else 0
  before_tax = paycheck.deducted?.before_tax else 0
  after_tax = paycheck.deducted?.after_tax else 0
  from_pay = pension + before_tax + paycheck.pay_tax + after_tax
  min(pension, min(before_tax, after_tax)) >= 0
    and min(paycheck.pay_tax, min(paycheck.bonus_tax, paycheck.take_home)) >= 0
    and from_pay <= paycheck.pay
    and from_pay + paycheck.bonus_tax + paycheck.take_home == paycheck.pay + paycheck.bonus
}

// Any contribution fits in what the stated total leaves of the limit on that day.
spec fn respects_pension_limit(case: Case, paycheck: Paycheck) -> Bool {
  taken = paycheck.deducted?.pension else 0
  if taken == 0 { return true }
  earlier = case.so_far.pension else return false
  every rates in case.tables.tables {
    if rates.from <= case.payday.date <= rates.through {
      rates.pension is some(rule) and earlier + taken <= rule.limit
    }
  }
}

// What a question that works backward is after.
spec data Goal { unknown: Unknown, promised: Int, step: Step }

spec fn goal_of(question: Question) -> Goal? {
  match question {
    :withholding(_) => none
    :gross_pay(asked) => Goal { unknown: :pay, promised: asked.take_home, step: asked.round_to }
    :gross_bonus(asked) => Goal {
      unknown: :bonus(asked.pay),
      promised: asked.take_home,
      step: asked.round_to,
    }
  }
}

spec fn falls_short(case: Case, goal: Goal, gross: Int) -> Bool {
  leaves(case, goal.unknown, gross) < goal.promised
}

// No multiple under `below` keeps the promise with a thousandth of itself to spare.
spec fn none_keeps_it_easily(case: Case, goal: Goal, below: Int) -> Bool {
  every gross in 0..below {
    if gross % goal.step == 0 {
      1000 * (leaves(case, goal.unknown, gross) - goal.promised) < gross
    }
  }
}

spec fn keeps_promise(case: Case, goal: Goal, found: Figures) -> Bool {
  paycheck = found.paycheck.value
  gross = if goal.unknown is :pay { paycheck.pay } else { paycheck.bonus }
  is_least = found.is_least else return false
  extra = paycheck.take_home - goal.promised
  gross % goal.step == 0
    and extra >= 0
    and (gross == 0 or (extra < goal.step and falls_short(case, goal, gross - goal.step)))
    and (not is_least or every lower in 0..gross {
      if lower % goal.step == 0 { falls_short(case, goal, lower) }
    })
    and none_keeps_it_easily(case, goal, gross)
}

// The limit is the README's, and not the code's constant.
spec fn is_out_of_reach(case: Case, goal: Goal) -> Bool {
  largest = 10_000_000_000 / goal.step * goal.step
  falls_short(case, goal, largest) and none_keeps_it_easily(case, goal, largest)
}

spec fn date_of(question: Question) -> Date {
  match question {
    :withholding(asked) => asked.payday.value.date
    :gross_pay(asked) => asked.payday.value.date
    :gross_bonus(asked) => asked.payday.value.date
  }
}

// A terminal that sends the gross back, to ask about withholding, gets the same paycheck, which
// keeps its promise. Less than `round_to` is left over, so by default nothing is.
pub proof fn found_pay_keeps_the_promise(tables: Tables, asked: PayQuestion) {
  claim if figures(tables, :gross_pay(asked)) returns found {
    again = WithholdingQuestion {
      id: asked.id,
      payday: asked.payday,
      year_to_date: asked.year_to_date,
      pay: found.paycheck.value.pay,
      worker: asked.worker,
    }

    forward = figures(tables, :withholding(again)).paycheck.value
    identical(forward, found.paycheck.value)
      and asked.take_home <= forward.take_home < asked.take_home + asked.round_to
  }
}

pub proof fn found_bonus_keeps_the_promise(tables: Tables, asked: BonusQuestion) {
  claim if figures(tables, :gross_bonus(asked)) returns found {
    again = WithholdingQuestion {
      id: asked.id,
      payday: asked.payday,
      year_to_date: asked.year_to_date,
      pay: asked.pay,
      bonus: found.paycheck.value.bonus,
      pay_to_come: asked.pay_to_come,
      worker: asked.worker,
    }

    forward = figures(tables, :withholding(again)).paycheck.value
    identical(forward, found.paycheck.value) and forward.take_home >= asked.take_home
  }
}

// A reply's totals are ones that a question can have, on any payday of the same year, unless
// they've passed the limit on an amount. Building `sent` has to meet the check that's made as
// totals are read.
pub proof fn new_totals_can_be_sent_back(tables: Tables, question: Question, next: Payday) {
  require next.date.year == date_of(question).year
  claim if answer_to(tables, question) is :ok(found)
      and found.paycheck.value.year_to_date is some(totals)
      and max(totals.pay, totals.bonus) <= 10_000_000_000 {
    sent = YearToDate {
      pay: totals.pay,
      pay_tax: totals.pay_tax,
      bonus: totals.bonus,
      pension: totals.pension,
      before_tax: totals.before_tax,
      year: totals.year,
    }

    not names_another_year(sent, next)
  }
}

// The year's taxable pay by the end of this period, whichever checks it's on.
spec fn pay_by_period_end(tables: Tables, asked: WithholdingQuestion) -> Int {
  case = case_of(tables, :withholding(asked))
  taxable_so_far(asked.year_to_date) + taxable_pay(case, asked.pay + (asked.pay_to_come else 0))
}

spec fn are_same_period(one: Payday, other: Payday) -> Bool {
  one.frequency == other.frequency
    and first_covered(one) == first_covered(other)
    and current_period(one) == current_period(other)
}

// Under one table, a bonus withholds the same before its period's pay, with it and after it.
pub proof fn bonus_tax_ignores_the_order_of_checks(
  tables: Tables,
  one: WithholdingQuestion,
  other: WithholdingQuestion,
) {
  require any rates in tables.tables {
    rates.covers(one.payday.value.date) and rates.covers(other.payday.value.date)
  }

  require are_same_period(one.payday.value, other.payday.value)
  require pay_by_period_end(tables, one) == pay_by_period_end(tables, other)
  require identical(one.worker.value.allowances, other.worker.value.allowances)
  require one.bonus == other.bonus and one.year_to_date.bonus == other.year_to_date.bonus
  claim if answer_to(tables, :withholding(one)) is :ok(first)
      and answer_to(tables, :withholding(other)) is :ok(second) {
    first.paycheck.value.bonus_tax == second.paycheck.value.bonus_tax
  }

  days_under_one_table_share_it(tables, one.payday.value.date, other.payday.value.date)
}

// `other` is about the bonus on a check of its own, either before the check that gave `paid` or
// after it.
spec fn is_bonus_apart(other: WithholdingQuestion, so_far: YearToDate, paid: Paycheck) -> Bool {
  sent = other.year_to_date
  is_before = sent == so_far and other.pay_to_come == paid.pay
  is_after = other.pay_to_come == 0
    and paid.year_to_date is some(totals)
    and sent.pay == totals.pay
    and sent.pension == totals.pension
    and sent.before_tax == totals.before_tax
    and sent.bonus == so_far.bonus
  other.pay == 0 and (is_before or is_after)
}

// With deductions, that holds if the period's pay is on one check and its reply's totals are used.
pub proof fn deductions_ignore_the_order_of_checks(
  tables: Tables,
  together: WithholdingQuestion,
  apart: WithholdingQuestion,
) {
  require any rates in tables.tables {
    rates.covers(together.payday.value.date) and rates.covers(apart.payday.value.date)
  }

  require are_same_period(together.payday.value, apart.payday.value)
  require identical(together.worker.value, apart.worker.value)
  require together.pay_to_come is none and together.bonus == apart.bonus

  spec pay_alone = WithholdingQuestion { ..together, bonus: 0 }
  claim if answer_to(tables, :withholding(pay_alone)) is :ok(paid)
      and is_bonus_apart(apart, together.year_to_date, paid.paycheck.value)
      and answer_to(tables, :withholding(together)) is :ok(first)
      and answer_to(tables, :withholding(apart)) is :ok(second) {
    first.paycheck.value.bonus_tax == second.paycheck.value.bonus_tax
  }

  days_under_one_table_share_it(tables, together.payday.value.date, apart.payday.value.date)
  if pay_by_period_end(tables, together) == pay_by_period_end(tables, apart)
      and together.year_to_date.bonus == apart.year_to_date.bonus {
    bonus_tax_ignores_the_order_of_checks(tables, together, apart)
  }
}

// Under one table, a signing bonus that's asked about as the README says withholds what it would
// with the worker's first pay.
pub proof fn signing_bonus_is_taxed_as_with_the_first_pay(
  tables: Tables,
  signing: WithholdingQuestion,
  with_pay: WithholdingQuestion,
) {
  spec early = signing.payday.value
  spec start = with_pay.payday.value

  require any rates in tables.tables { rates.covers(early.date) and rates.covers(start.date) }
  require early.frequency == start.frequency
  require first_covered(early) == current_period(early)
  require first_covered(start) == current_period(start)
  require signing.pay == 0 and signing.pay_to_come == with_pay.pay
  require (with_pay.pay_to_come else 0) == 0
  require signing.bonus == with_pay.bonus and signing.year_to_date == with_pay.year_to_date
  require identical(signing.worker.value, with_pay.worker.value)

  claim if answer_to(tables, :withholding(signing)) is :ok(first)
      and answer_to(tables, :withholding(with_pay)) is :ok(second) {
    first.paycheck.value.bonus_tax == second.paycheck.value.bonus_tax
  }

  days_under_one_table_share_it(tables, early.date, start.date)
}
