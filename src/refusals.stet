// Decides whether a question that has been read is refused, and for which reason if it has several.
import ./calendar { Payday, Periods, current_period, has_valid_periods }
import ./law { case_of, is_made_for, stated_pay_to_come }
import ./mistakes { Mistake }
import ./money { Cents }
import ./question { Question }
import ./tables { NoTable, RateTable, Tables, table_for }
import ./terms { has_every_table, lacks_table_on, terms_for }
import ./totals { YearToDate }
import ./withholding { Basis }
import ./worker { Worker }

// Returns what the question's paychecks are worked out from. The body's lines are in the README's
// order of refusals, so moving one changes the answer to a question that has two mistakes.
pub fn accept(tables: Tables, question: Question) -> Basis {
  spec case = case_of(tables, question)
  claim never panics
  claim succeeds == is_answerable(tables, question)
  claim if succeeds { is_made_for(result, case) }
  claim if fails Mistake(mistake) { has_mistake(tables, question, mistake) }
  claim if fails NoTable(missing) { lacks_table_on(tables, case.payday, missing.date) }

  payday = question.payday()
  so_far = question.so_far()
  worker = question.worker()

  check_year(so_far, payday)
  check_deducted_totals(so_far, worker)
  rates = tables.in_force(payday.date)
  periods = payday.periods()
  check_allowances(tables, worker)
  check_pension(rates, worker)
  pay_to_come = checked_pay_to_come(question)
  check_first_period(payday, periods, so_far)
  terms = terms_for(tables, payday, periods, rates)

  Basis(payday, periods, rates, terms, so_far, pay_to_come, worker)
}

fn check_year(so_far: YearToDate, payday: Payday) {
  if so_far.year is some(stated) and stated != payday.date.year { fail Mistake.other_year }
}

fn check_deducted_totals(so_far: YearToDate, worker: Worker) {
  if worker.deductions is none { return }
  if so_far.pension is none { fail Mistake.missing_pension_total }
  if so_far.before_tax is none { fail Mistake.missing_before_tax_total }
}

fn check_allowances(tables: Tables, worker: Worker) {
  for name, _ in worker.allowances {
    if not tables.has_allowance(name) { fail Mistake.unknown_allowance(name) }
  }
}

fn check_pension(rates: RateTable, worker: Worker) {
  if worker.to_deduct().pension_rate > 0 and rates.pension is none {
    fail Mistake.pension_not_offered
  }
}

// A bonus on its own check doesn't show whether its period's pay is still to come, so there it has
// no default.
fn checked_pay_to_come(question: Question) -> Cents {
  (sent, is_bonus_alone) = match question {
    :withholding(asked) => (asked.pay_to_come, asked.pay == 0 and asked.bonus > 0)
    :gross_pay(_) => return 0
    :gross_bonus(asked) => (asked.pay_to_come, asked.pay == 0)
  }

  if sent is none and is_bonus_alone { fail Mistake.missing_pay_to_come }
  sent else 0
}

// A worker with no pay so far may have just started, or may have gone unpaid since January.
fn check_first_period(payday: Payday, periods: Periods, so_far: YearToDate) {
  if payday.first_period is none and periods.current > 1 and so_far.pay == 0 {
    fail Mistake.missing_first_period
  }
}

pub spec fn is_answerable(tables: Tables, question: Question) -> Bool {
  is_valid(tables, question) and has_every_table(tables, case_of(tables, question).payday)
}

pub spec fn is_valid(tables: Tables, question: Question) -> Bool {
  case = case_of(tables, question)
  not names_another_year(case.so_far, case.payday)
    and not omits_totals(case.worker, case.so_far)
    and has_valid_periods(case.payday)
    and is_offered(tables, case.payday, case.worker)
    and not omits_pay_to_come(question)
    and not omits_first_period(case.payday, case.so_far)
}

spec fn has_mistake(tables: Tables, question: Question, mistake: Mistake) -> Bool {
  case = case_of(tables, question)
  match mistake {
    :other_year => names_another_year(case.so_far, case.payday)
    :missing_pension_total | :missing_before_tax_total => omits_totals(case.worker, case.so_far)
    :after_last_period(_) | :far_from_date | :before_first_period =>
      not has_valid_periods(case.payday)
    :unknown_allowance(_) | :pension_not_offered => not is_offered(tables, case.payday, case.worker)
    :missing_pay_to_come => omits_pay_to_come(question)
    :missing_first_period => omits_first_period(case.payday, case.so_far)
  }
}

pub spec fn names_another_year(so_far: YearToDate, payday: Payday) -> Bool {
  so_far.year is not none and so_far.year != payday.date.year
}

spec fn omits_totals(worker: Worker, so_far: YearToDate) -> Bool {
  worker.deductions is not none and (so_far.pension is none or so_far.before_tax is none)
}

spec fn is_offered(tables: Tables, payday: Payday, worker: Worker) -> Bool {
  has_pension = table_for(tables.tables, payday.date, payday.date) is some(in_force)
    and in_force.pension is not none
  (has_pension or (worker.deductions?.pension_rate else 0) == 0)
    and every name, _ in worker.allowances {
      any rates in tables.tables {
        any allowance in rates.allowances { allowance.name == name }
      }
    }
}

spec fn omits_pay_to_come(question: Question) -> Bool {
  stated_pay_to_come(question) is none and match question {
    :withholding(asked) => asked.pay == 0 and asked.bonus > 0
    :gross_pay(_) => false
    :gross_bonus(asked) => asked.pay == 0
  }
}

spec fn omits_first_period(payday: Payday, so_far: YearToDate) -> Bool {
  payday.first_period is none and current_period(payday) > 1 and so_far.pay == 0
}
