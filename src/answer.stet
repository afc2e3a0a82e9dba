// The answer to a question that has been read, and the claims about it.
import format { Flat }
import json { Json }
import time { Date }
import ./calendar { Payday, current_period, first_covered, period_holding }
import ./gross_up { OutOfReach, RoundTo, Unknown }
import ./law {
  Case, basis_follows_the_law, case_of, is_lawful, leaves, search_follows_the_law,
  stated_pay_to_come, taxable_pay,
}
import ./mistakes { Mistake }
import ./money { Cents }
import ./question { BonusQuestion, PayQuestion, Question, WithholdingQuestion }
import ./refusals { accept, is_answerable, is_valid, names_another_year }
import ./tables { NoTable, Tables, a_table_rules_its_own_days, days_under_one_table_share_it }
import ./terms { lacks_table_on }
import ./totals { YearToDate, taxable_so_far }
import ./withholding { Basis, Paycheck }

part guarantees/bonuses, guarantees/promises, guarantees/totals

pub type Answer =
  | ok(Figures)
  | bad_request(Explanation)
  | no_table(NoTable)
  | out_of_reach
  | too_short(Padding)

pub Answer is Json { tag = :member("status") }

pub data Figures { paycheck: Flat<Paycheck>, is_least: Bool? = none }
pub data Explanation { message: Text }
pub data Padding { pad_to: Int }

// The numbered rules are those in NOTES.md. Rules 5 and 6 are about datagrams, so their claims are
// in protocol.stet and main.stet. The parts of rules 1, 7 and 10 that compare two questions are
// proved in guarantees/.
pub fn answer_to(tables: Tables, question: Question) -> Answer {
  spec case = case_of(tables, question)

  // Rule 1: working backward keeps the promise, and what it says of other figures is true.
  claim if result is :ok(found) and goal_of(question) is some(goal) {
    keeps_promise(case, goal, found)
  }

  claim if result is :out_of_reach {
    goal_of(question) is some(goal) and is_out_of_reach(case, goal)
  }

  // Rule 2: no cent appears or disappears.
  claim if result is :ok(found) { adds_up(found.paycheck.value) }

  // Rule 3: figures are for the amounts that were asked about, and their tax is what the tables
  // say.
  claim if result is :ok(found) {
    is_lawful(case, found.paycheck.value) and fits_question(question, found)
  }

  // Rule 4: a date without a table is refused. `is_answerable` below implies this, but only if
  // `table_for` is right, so this says it from the tables' dates alone.
  claim if result is :ok(_) {
    any rates in tables.tables { rates.from <= case.payday.date <= rates.through }
  }

  // Rule 7: a bonus on its own check is never taxed by a guess at its period's pay.
  claim if result is :ok(found) and found.paycheck.value.pay == 0 {
    found.paycheck.value.bonus == 0 or stated_pay_to_come(question) is not none
  }

  // Rule 8: the year's first pay is only spread over earlier periods if the terminal says so.
  claim if result is :ok(found) and case.so_far.pay == 0 and case.payday.first_period is none {
    found.paycheck.value.pay_steps.periods == 1
  }

  // Rule 9: no paycheck takes a pension past its limit.
  claim if result is :ok(found) { respects_pension_limit(case, found.paycheck.value) }

  // Rule 10: totals that say they're another year's never decide the tax, and a reply's totals
  // never have more taken out than was paid. YearToDate's `where` keeps such totals out of a
  // question.
  claim if result is :ok(_) and case.so_far.year is some(year) { year == case.payday.date.year }
  claim if result is :ok(found) and found.paycheck.value.year_to_date is some(totals) {
    totals.pay_tax + totals.pension + totals.before_tax <= totals.pay
  }

  // Rule 11: nobody is given allowances for a period that even a leap year doesn't have.
  claim if result is :ok(found) {
    most = period_holding(case.payday.frequency, Date { year: 2028, month: 12, day: 31 })
    current_period(case.payday) <= most and found.paycheck.value.pay_steps.periods <= most
  }

  // Refusing everything would keep those rules. So a valid question on covered dates gets figures,
  // unless its promise is out of reach. No other does.
  claim (result is :ok(_) | :out_of_reach) == is_answerable(tables, question)

  // A refusal gives a true reason.
  claim if result is :no_table(missing) { lacks_table_on(tables, case.payday, missing.date) }
  claim if result is :bad_request(_) { not is_valid(tables, question) }
  claim result is not :too_short(_)

  // No question is lost to an overflow, or to a search that never ends.
  claim never panics
  claim terminates

  proof a_table_rules_its_own_days(tables, case.payday.date)
  Answer.ok(figures(tables, question)) catch e {
    match e {
      Mistake(mistake) => :bad_request(Explanation { message: mistake.message() })
      NoTable(missing) => :no_table(missing)
      OutOfReach(_) => :out_of_reach
    }
  }
}

pub fn figures(tables: Tables, question: Question) -> Figures {
  claim never panics
  claim terminates

  spec case = case_of(tables, question)
  claim if succeeds { is_lawful(case, result.paycheck.value) }
  claim if succeeds and goal_of(question) is some(goal) { keeps_promise(case, goal, result) }
  claim if fails OutOfReach(_) {
    goal_of(question) is some(goal) and is_out_of_reach(case, goal)
  }

  basis = accept(tables, question)
  proof basis_follows_the_law(basis, case)
  match question {
    :withholding(asked) => Figures { paycheck: Flat(basis.paycheck(asked.pay, asked.bonus)) }
    :gross_pay(asked) => {
      proof search_follows_the_law(basis, case, :pay)
      work_backward(basis, :pay, asked.take_home, asked.round_to)
    }
    :gross_bonus(asked) => {
      proof search_follows_the_law(basis, case, :bonus(asked.pay))
      work_backward(basis, :bonus(asked.pay), asked.take_home, asked.round_to)
    }
  }
}

fn work_backward(basis: Basis, unknown: Unknown, promised: Cents, round_to: RoundTo) -> Figures {
  solution = gross_up.solve(basis, unknown, promised, round_to)
  Figures { paycheck: Flat(unknown.paycheck(basis, solution.gross)), is_least: solution.is_least }
}

spec fn fits_question(question: Question, found: Figures) -> Bool {
  paycheck = found.paycheck.value
  match question {
    :withholding(asked) =>
      paycheck.pay == asked.pay and paycheck.bonus == asked.bonus and found.is_least is none
    :gross_pay(_) => paycheck.bonus == 0
    :gross_bonus(asked) => paycheck.pay == asked.pay
  }
}

spec fn adds_up(paycheck: Paycheck) -> Bool {
  pension = paycheck.deducted?.pension else 0
  before_tax = paycheck.deducted?.before_tax else 0
  after_tax = paycheck.deducted?.after_tax else 0
  from_pay = pension + before_tax + paycheck.pay_tax + after_tax
  min(pension, min(before_tax, after_tax)) >= 0
    and min(paycheck.pay_tax, min(paycheck.bonus_tax, paycheck.take_home)) >= 0
    and from_pay <= paycheck.pay
    and from_pay + paycheck.bonus_tax + paycheck.take_home == paycheck.pay + paycheck.bonus
}

// Any contribution fits in what the stated total leaves of the limit on that day.
spec fn respects_pension_limit(case: Case, paycheck: Paycheck) -> Bool {
  taken = paycheck.deducted?.pension else 0
  if taken == 0 { return true }
  earlier = case.so_far.pension else return false
  every rates in case.tables.tables {
    if rates.from <= case.payday.date <= rates.through {
      rates.pension is some(rule) and earlier + taken <= rule.limit
    }
  }
}
