// Rule 10 of NOTES.md: a reply's totals can be sent back.
part of answer

// A reply's totals are ones that a question can have, on any payday of the same year, unless
// they've passed the limit on an amount. Building `sent` has to meet the check that's made as
// totals are read.
pub proof fn new_totals_can_be_sent_back(tables: Tables, question: Question, next: Payday) {
  require next.date.year == case_of(tables, question).payday.date.year
  claim if answer_to(tables, question) is :ok(found)
      and found.paycheck.value.year_to_date is some(totals)
      and max(totals.pay, totals.bonus) <= 10_000_000_000 {
    sent = YearToDate {
      pay: totals.pay,
      pay_tax: totals.pay_tax,
      bonus: totals.bonus,
      pension: totals.pension,
      before_tax: totals.before_tax,
      year: totals.year,
    }

    not names_another_year(sent, next)
  }
}
