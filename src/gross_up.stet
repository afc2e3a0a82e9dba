// Works backward, from a promised take-home amount to the gross figure.
//
// A cent more of gross can leave less to take home, where tax is rounded or an allowance shrinks,
// so bisecting can miss the least answer. But the tax and the deductions never fall. So no answer
// is less than the promise plus those on a figure that was too low, and the search climbs by
// repeating that sum.
//
// Rounding its answer up to a multiple of a step can break the promise too. Then it searches again,
// and only tries multiples.
import ./bonus { larger_bonus_never_owes_less }
import ./money { Cents, max_cents, max_income }
import ./withholding {
  Basis, Paycheck, bonus_beside_owes, collected, more_pay_is_never_charged_less, pay_charges,
  projected, taxable_part,
}

// Each round closes the gap by the share of an extra dollar that the worker keeps. This many are
// enough for any amount if that's a few percent or more.
const max_rounds = 1000

// After those rounds, a stride is at least the gross divided by this. That reaches the largest
// gross in under 17,000 strides.
const stride_divisor = 1000

// The figure to find: the pay of a paycheck with no bonus, or a bonus to go with some pay.
pub type Unknown = pay | bonus(beside: Cents)

// The gross has to be a multiple of this many cents.
pub type Step = Int where 1 <= it <= 1_000_000

// If `is_least` is false, a step less would break the promise, but some lower figure might keep it
// narrowly.
pub data Solution { gross: Cents, is_least: Bool }

pub data OutOfReach {}

pub fn Unknown.paycheck(self, basis: Basis, gross: Cents) -> Paycheck {
  claim result.take_home == take_home_from(basis, self, gross)
  claim @markup(basis, result) == gross_owes(basis, self, gross) - other_take_home(basis, self)

  match self {
    :pay => basis.paycheck(gross)
    :bonus(pay) => basis.paycheck(pay, gross)
  }
}

// What to add to the promise to get the gross, if that owed no more than the one that was tried.
// A fixed deduction counts in full even if that pay ran out, or a small promise would climb by
// cents.
fn Unknown.markup(self, basis: Basis, tried: Paycheck) -> Int {
  proved require 0 <= (tried.bonus_steps?.owed() else 0) <= 2 * max_income
  proved require tried.pay_steps.owed <= 55 * max_income
  proved require 0 <= (tried.deducted?.pension else 0) <= tried.pay
  proved require 0 <= tried.bonus_tax <= tried.bonus and 0 <= tried.take_home <= 2 * max_cents
  claim never panics

  match self {
    :pay => {
      asked = basis.worker.to_deduct()
      pension = tried.deducted?.pension else 0
      pension + asked.before_tax + max(tried.pay_steps.owed, 0) + asked.after_tax
    }
    :bonus(_) => {
      left_of_pay = tried.take_home - (tried.bonus - tried.bonus_tax)
      (tried.bonus_steps?.owed() else 0) - left_of_pay
    }
  }
}

pub fn solve(basis: Basis, unknown: Unknown, promised: Cents, step: Step = 1) -> Solution {
  claim if succeeds { is_solution(basis, unknown, promised, step, result) }
  claim if fails { has_no_easy_solution(basis, unknown, promised, step) }

  // Less than a step is left over, unless the pay beside a bonus already exceeds the promise.
  claim if succeeds and result.gross > 0 {
    take_home_from(basis, unknown, result.gross) < promised + step
  } by {
    a_step_adds_at_most_a_step(basis, unknown, step, result.gross)
  }

  // It's the gross to the cent, rounded up, wherever that keeps the promise and a step less
  // doesn't.
  claim if search(basis, unknown, promised, 1) returns exact {
    up = exact.gross.round_up(step)
    if up <= max_cents and is_crossing(basis, unknown, promised, step, up) {
      succeeds and result.gross == up and (result.is_least or not exact.is_least)
    }
  }

  if step == 1 { return search(basis, unknown, promised, 1) }
  rounded =
    round_up(basis, unknown, promised, step) else return search(basis, unknown, promised, step)

  if rounded.is_least { return rounded }

  // There are fewer multiples than cents, so it may still be shown to be the least of those.
  multiple = search(basis, unknown, promised, step) catch _ { return rounded }
  if multiple.gross == rounded.gross { multiple } else { rounded }
}

// The gross that's found to the cent, rounded up, if that's allowed and still keeps the promise.
fn round_up(basis: Basis, unknown: Unknown, promised: Cents, step: Step) -> Solution? {
  claim if result is some(rounded) { is_solution(basis, unknown, promised, step, rounded) }

  exact = search(basis, unknown, promised, 1) catch _ { return none }
  gross = try Cents.of(exact.gross.round_up(step))
  if unknown.paycheck(basis, gross).take_home < promised { return none }

  // If `exact` isn't the least, the multiple below it can keep the promise too.
  if gross > 0 and unknown.paycheck(basis, gross - step).take_home >= promised {
    lower = bisect(basis, unknown, promised, step, 0, gross - step)
    return Solution { gross: lower, is_least: false }
  }

  Solution { gross, is_least: exact.is_least }
}

fn search(basis: Basis, unknown: Unknown, promised: Cents, step: Step) -> Solution {
  claim if succeeds { is_solution(basis, unknown, promised, step, result) }
  claim if fails { has_no_easy_solution(basis, unknown, promised, step) }

  var gross: Cents = 0, too_low: Cents = 0
  for round in 0..max_rounds {
    // No multiple below `gross` keeps the promise, so the first that does is the least.
    invariant all_fall_short(basis, unknown, promised, step, gross)
    invariant round == 0 or take_home_from(basis, unknown, too_low) < promised
    invariant too_low <= gross and too_low % step == 0 and gross % step == 0

    tried = unknown.paycheck(basis, gross)
    if tried.take_home >= promised { return Solution { gross, is_least: true } }
    proof climbing_skips_no_answer(basis, unknown, promised, step, gross)
    too_low = gross
    next = promised + unknown.markup(basis, tried)
    gross = Cents.of(next.round_up(step)) else fail OutOfReach {}
  }

  Solution { gross: stride(basis, unknown, promised, step, too_low), is_least: false }
}

fn largest_gross(step: Step) -> Cents { max_cents - max_cents % step }

// For a stretch of pay where tax and pension take nearly all of each extra dollar, and climbing
// would crawl. A cent of gross adds at most a cent to take home, so a short stride can't pass over
// much.
fn stride(basis: Basis, unknown: Unknown, promised: Cents, step: Step, too_low: Cents) -> Cents {
  proved require too_low % step == 0 and take_home_from(basis, unknown, too_low) < promised
  proved require all_fall_short(basis, unknown, promised, step, too_low)
  claim if succeeds { is_crossing(basis, unknown, promised, step, result) }
  claim if succeeds {
    none_has_much_to_spare(basis, unknown, promised, step, result)
  }

  claim if fails { has_no_easy_solution(basis, unknown, promised, step) }

  largest = largest_gross(step)
  var low = too_low
  while low < largest {
    // `low` falls short.
    invariant low % step == 0 and take_home_from(basis, unknown, low) < promised

    // Nothing that was passed on the way to it had much to spare.
    invariant none_has_much_to_spare(basis, unknown, promised, step, low)
    decreases max_cents - low

    high: Cents = min((low + low / stride_divisor + 1).round_up(step), largest)
    proof a_stride_skips_little(basis, unknown, promised, step, low, high)
    if unknown.paycheck(basis, high).take_home >= promised {
      return bisect(basis, unknown, promised, step, low, high)
    }

    low = high
  }

  fail OutOfReach {}
}

fn bisect(
  basis: Basis,
  unknown: Unknown,
  promised: Cents,
  step: Step,
  too_low: Cents,
  enough: Cents,
) -> Cents {
  proved require too_low < enough and too_low % step == 0 and enough % step == 0
  proved require take_home_from(basis, unknown, too_low) < promised
  proved require take_home_from(basis, unknown, enough) >= promised
  claim too_low < result <= enough
  claim is_crossing(basis, unknown, promised, step, result)

  var low = too_low, high = enough
  while high - low > step {
    // Take-home pay needn't rise steadily, but it crosses the promise somewhere between the two.
    invariant take_home_from(basis, unknown, low) < promised <= take_home_from(basis, unknown, high)
    invariant low < high and low % step == 0 and high % step == 0
    decreases high - low

    middle = low + (high - low) / step / 2 * step
    if unknown.paycheck(basis, middle).take_home >= promised { high = middle } else { low = middle }
  }

  high
}

// What the rest of the paycheck leaves, apart from the unknown figure.
pub spec fn other_take_home(basis: Basis, unknown: Unknown) -> Int {
  if unknown is :bonus(pay) { pay - collected(pay_charges(basis, pay), pay) } else { 0 }
}

pub spec fn gross_owes(basis: Basis, unknown: Unknown, gross: Int) -> Int {
  match unknown {
    :pay => pay_charges(basis, gross)
    :bonus(pay) => bonus_beside_owes(basis, pay, gross)
  }
}

pub spec fn take_home_from(basis: Basis, unknown: Unknown, gross: Int) -> Int {
  other_take_home(basis, unknown) + gross - collected(gross_owes(basis, unknown, gross), gross)
}

// The promise is kept, and the employer pays no more than they have to.
spec fn is_solution(
  basis: Basis,
  unknown: Unknown,
  promised: Int,
  step: Step,
  found: Solution,
) -> Bool {
  is_crossing(basis, unknown, promised, step, found.gross)
    and (not found.is_least or all_fall_short(basis, unknown, promised, step, found.gross))
    and none_has_much_to_spare(basis, unknown, promised, step, found.gross)
}

spec fn has_no_easy_solution(basis: Basis, unknown: Unknown, promised: Int, step: Step) -> Bool {
  take_home_from(basis, unknown, largest_gross(step)) < promised
    and none_has_much_to_spare(basis, unknown, promised, step, largest_gross(step))
}

// `gross` is a multiple of `step` that keeps the promise, and a step less doesn't.
spec fn is_crossing(basis: Basis, unknown: Unknown, promised: Int, step: Step, gross: Int) -> Bool {
  gross % step == 0
    and take_home_from(basis, unknown, gross) >= promised
    and (gross == 0 or take_home_from(basis, unknown, gross - step) < promised)
}

spec fn all_fall_short(
  basis: Basis,
  unknown: Unknown,
  promised: Int,
  step: Step,
  below: Int,
) -> Bool {
  every gross in 0..below {
    if gross % step == 0 { take_home_from(basis, unknown, gross) < promised }
  }
}

spec fn none_has_much_to_spare(
  basis: Basis,
  unknown: Unknown,
  promised: Int,
  step: Step,
  below: Int,
) -> Bool {
  every gross in 0..below {
    if gross % step == 0 {
      stride_divisor * (take_home_from(basis, unknown, gross) - promised) < gross
    }
  }
}

proof fn more_gross_never_owes_less(basis: Basis, unknown: Unknown, low: Int, high: Int) {
  require 0 <= low <= high
  claim 0 <= gross_owes(basis, unknown, low) <= gross_owes(basis, unknown, high)

  match unknown {
    :pay => more_pay_is_never_charged_less(basis, low, high)
    :bonus(pay) => larger_bonus_never_owes_less(
      basis.rates,
      basis.worker.allowances,
      projected(basis, taxable_part(basis, pay + basis.pay_to_come)),
      basis.so_far.bonus,
      low,
      high,
    )
  }
}

proof fn a_step_adds_at_most_a_step(basis: Basis, unknown: Unknown, step: Step, gross: Int) {
  claim if gross >= step {
    take_home_from(basis, unknown, gross) <= take_home_from(basis, unknown, gross - step) + step
  }

  if gross >= step {
    more_gross_never_owes_less(basis, unknown, gross - step, gross)
  }
}

proof fn climbing_skips_no_answer(
  basis: Basis,
  unknown: Unknown,
  promised: Int,
  step: Step,
  tried: Int,
) {
  require tried >= 0, take_home_from(basis, unknown, tried) < promised
  require all_fall_short(basis, unknown, promised, step, tried)

  spec next = promised - other_take_home(basis, unknown) + gross_owes(basis, unknown, tried)
  claim next > tried and all_fall_short(basis, unknown, promised, step, next)

  more_gross_never_owes_less(basis, unknown, tried, tried)
  prove every gross in tried..next { take_home_from(basis, unknown, gross) < promised } by {
    more_gross_never_owes_less(basis, unknown, tried, gross)
  }
}

proof fn a_stride_skips_little(
  basis: Basis,
  unknown: Unknown,
  promised: Int,
  step: Step,
  low: Int,
  high: Int,
) {
  require 0 <= low < high <= low + low / stride_divisor + step and high % step == 0
  require take_home_from(basis, unknown, low) < promised
  require none_has_much_to_spare(basis, unknown, promised, step, low)
  claim none_has_much_to_spare(basis, unknown, promised, step, high)

  prove every gross in low..high {
    take_home_from(basis, unknown, gross) < promised + gross - low
  } by {
    more_gross_never_owes_less(basis, unknown, low, gross)
  }
}
