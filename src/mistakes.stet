// What can be wrong with a question that has been read. Each is refused as a `bad_request`.
import ./allowances { max_name_size }

pub type Mistake =
  | other_year
  | missing_pension_total
  | missing_before_tax_total
  | after_last_period(last: Int)
  | far_from_date
  | before_first_period
  | unknown_allowance(name: Text)
  | pension_not_offered
  | missing_pay_to_come
  | missing_first_period

pub fn Mistake.message(self) -> Text {
  match self {
    :other_year =>
      `"year_to_date.year": must be the date's year, since totals start again from 0 on 1 January`
    :missing_pension_total =>
      `"year_to_date.pension": is needed with deductions. Send the sum that was taken so far, or 0`
    :missing_before_tax_total => `"year_to_date.before_tax": is needed with deductions. Send the sum that was taken so far, or 0`
    :after_last_period(last) =>
      "\"period\": can't be after {last}, the year's last period. An extra check shares that period"
    :far_from_date => `"period": must be within 1 of the period that the date is in`
    :before_first_period => `"first_period": can't be after this period`
    :unknown_allowance(name) => {
      // A name that's too long for any table could make a reply too long for a datagram.
      shown = name.first_bytes(max_name_size)
      ending = if shown.size < name.size { "..." } else { "" }
      "\"allowances.{shown}{ending}\": isn't in any table"
    }
    :pension_not_offered =>
      `"deductions.pension_rate": must be 0, since the payday's table has no pension`
    :missing_pay_to_come => `"pay_to_come": is needed for a bonus with no pay. Send this period's pay that's on a later check, or 0. If the worker hasn't started by this period, send one period's expected pay, and the bonus's own period as first_period`
    :missing_first_period => `"first_period": is needed with no pay so far. Send the period that the worker started in, or 1 if it was before this year`
  }
}
