// Works backward, from a promised take-home amount to the gross figure.
//
// A cent more of gross can leave less to take home, where tax is rounded or an allowance shrinks,
// so bisecting can miss the least answer. But the tax and the deductions never fall. So no answer
// is less than the promise plus those on a figure that was too low, and the search climbs by
// repeating that sum.
//
// Rounding its answer up to a multiple of `round_to` can break the promise too. Then it searches
// again, and only tries multiples.
import ./bonus { larger_bonus_never_owes_less }
import ./money { Cents, max_cents, max_income }
import ./withholding {
  Basis, Paycheck, bonus_beside_owes, collected, more_pay_is_never_charged_less, pay_charges,
  projected, taxable_part,
}

// Each round closes the gap by the share of an extra dollar that the worker keeps. This many are
// enough for any amount if that's a few percent or more.
const max_rounds = 1000

// After those rounds, a stride is at least the gross divided by this. That reaches the largest
// gross in under 17,000 strides.
const stride_divisor = 1000

// The figure to find: the pay of a paycheck with no bonus, or a bonus to go with some pay.
pub type Unknown = pay | bonus(beside: Cents)

// The gross has to be a multiple of this many cents.
pub type RoundTo = Int where 1 <= it <= 1_000_000

// If `is_least` is false, the next lower multiple would break the promise, but some lower one might
// keep it narrowly.
pub data Solution { gross: Cents, is_least: Bool }

pub data OutOfReach {}

pub fn Unknown.paycheck(self, basis: Basis, gross: Cents) -> Paycheck {
  claim result.take_home == take_home_from(basis, self, gross)
  claim @markup(basis, result) == gross_owes(basis, self, gross) - other_take_home(basis, self)

  match self {
    :pay => basis.paycheck(gross)
    :bonus(pay) => basis.paycheck(pay, gross)
  }
}

// What to add to the promise to get the gross, if that owed no more than the one that was tried.
// A fixed deduction counts in full even if that pay ran out, or a small promise would climb by
// cents.
fn Unknown.markup(self, basis: Basis, tried: Paycheck) -> Int {
  proved require 0 <= (tried.bonus_steps?.owed() else 0) <= 2 * max_income
  proved require tried.pay_steps.owed <= 55 * max_income
  proved require 0 <= (tried.deducted?.pension else 0) <= tried.pay
  proved require 0 <= tried.bonus_tax <= tried.bonus and 0 <= tried.take_home <= 2 * max_cents
  claim never panics

  match self {
    :pay => {
      asked = basis.worker.to_deduct()
      pension = tried.deducted?.pension else 0
      pension + asked.before_tax + max(tried.pay_steps.owed, 0) + asked.after_tax
    }
    :bonus(_) => {
      left_of_pay = tried.take_home - (tried.bonus - tried.bonus_tax)
      (tried.bonus_steps?.owed() else 0) - left_of_pay
    }
  }
}

pub fn solve(basis: Basis, unknown: Unknown, promised: Cents, round_to: RoundTo = 1) -> Solution {
  claim if succeeds { is_solution(basis, unknown, promised, round_to, result) }
  claim if fails { has_no_easy_solution(basis, unknown, promised, round_to) }

  // Less than `round_to` is left over, unless the pay beside a bonus already exceeds the promise.
  claim if succeeds and result.gross > 0 {
    take_home_from(basis, unknown, result.gross) < promised + round_to
  } by {
    one_multiple_adds_at_most_round_to(basis, unknown, round_to, result.gross)
  }

  // It's the gross to the cent, rounded up, wherever that keeps the promise and the next lower
  // multiple doesn't.
  claim if search(basis, unknown, promised, 1) returns exact {
    up = exact.gross.round_up(round_to)
    if up <= max_cents and is_crossing(basis, unknown, promised, round_to, up) {
      succeeds and result.gross == up and (result.is_least or not exact.is_least)
    }
  }

  if round_to == 1 { return search(basis, unknown, promised, 1) }
  rounded = nearby_multiple(basis, unknown, promised, round_to)
    else return search(basis, unknown, promised, round_to)

  if rounded.is_least { return rounded }

  // There are fewer multiples than cents, so it may still be shown to be the least of those.
  multiple = search(basis, unknown, promised, round_to) catch _ { return rounded }
  if multiple.gross == rounded.gross { multiple } else { rounded }
}

// The gross that's found to the cent, rounded up, if that's allowed and still keeps the promise.
fn nearby_multiple(
  basis: Basis,
  unknown: Unknown,
  promised: Cents,
  round_to: RoundTo,
) -> Solution? {
  claim if result is some(rounded) { is_solution(basis, unknown, promised, round_to, rounded) }

  exact = search(basis, unknown, promised, 1) catch _ { return none }
  gross = try Cents.of(exact.gross.round_up(round_to))
  if unknown.paycheck(basis, gross).take_home < promised { return none }

  // If `exact` isn't the least, the multiple below it can keep the promise too.
  if gross > 0 and unknown.paycheck(basis, gross - round_to).take_home >= promised {
    lower = bisect(basis, unknown, promised, round_to, 0, gross - round_to)
    return Solution { gross: lower, is_least: false }
  }

  Solution { gross, is_least: exact.is_least }
}

fn search(basis: Basis, unknown: Unknown, promised: Cents, round_to: RoundTo) -> Solution {
  claim if succeeds { is_solution(basis, unknown, promised, round_to, result) }
  claim if fails { has_no_easy_solution(basis, unknown, promised, round_to) }

  var gross: Cents = 0, too_low: Cents = 0
  for round in 0..max_rounds {
    // No multiple below `gross` keeps the promise, so the first that does is the least.
    invariant all_fall_short(basis, unknown, promised, round_to, gross)
    invariant round == 0 or take_home_from(basis, unknown, too_low) < promised
    invariant too_low <= gross and too_low % round_to == 0 and gross % round_to == 0

    tried = unknown.paycheck(basis, gross)
    if tried.take_home >= promised { return Solution { gross, is_least: true } }
    proof climbing_skips_no_answer(basis, unknown, promised, round_to, gross)
    too_low = gross
    next = promised + unknown.markup(basis, tried)
    gross = Cents.of(next.round_up(round_to)) else fail OutOfReach {}
  }

  Solution { gross: stride(basis, unknown, promised, round_to, too_low), is_least: false }
}

fn largest_gross(round_to: RoundTo) -> Cents { max_cents - max_cents % round_to }

// For a stretch of pay where tax and pension take nearly all of each extra dollar, and climbing
// would crawl. A cent of gross adds at most a cent to take home, so a short stride can't pass over
// much.
fn stride(
  basis: Basis,
  unknown: Unknown,
  promised: Cents,
  round_to: RoundTo,
  too_low: Cents,
) -> Cents {
  proved require too_low % round_to == 0 and take_home_from(basis, unknown, too_low) < promised
  proved require all_fall_short(basis, unknown, promised, round_to, too_low)
  claim if succeeds { is_crossing(basis, unknown, promised, round_to, result) }
  claim if succeeds {
    none_has_much_to_spare(basis, unknown, promised, round_to, result)
  }

  claim if fails { has_no_easy_solution(basis, unknown, promised, round_to) }

  largest = largest_gross(round_to)
  var low = too_low
  while low < largest {
    // `low` falls short.
    invariant low % round_to == 0 and take_home_from(basis, unknown, low) < promised

    // Nothing that was passed on the way to it had much to spare.
    invariant none_has_much_to_spare(basis, unknown, promised, round_to, low)
    decreases max_cents - low

    high: Cents = min((low + low / stride_divisor + 1).round_up(round_to), largest)
    proof a_stride_skips_little(basis, unknown, promised, round_to, low, high)
    if unknown.paycheck(basis, high).take_home >= promised {
      return bisect(basis, unknown, promised, round_to, low, high)
    }

    low = high
  }

  fail OutOfReach {}
}

fn bisect(
  basis: Basis,
  unknown: Unknown,
  promised: Cents,
  round_to: RoundTo,
  too_low: Cents,
  enough: Cents,
) -> Cents {
  proved require too_low < enough and too_low % round_to == 0 and enough % round_to == 0
  proved require take_home_from(basis, unknown, too_low) < promised
  proved require take_home_from(basis, unknown, enough) >= promised
  claim too_low < result <= enough
  claim is_crossing(basis, unknown, promised, round_to, result)

  var low = too_low, high = enough
  while high - low > round_to {
    // Take-home pay needn't rise steadily, but it crosses the promise somewhere between the two.
    invariant take_home_from(basis, unknown, low) < promised <= take_home_from(basis, unknown, high)
    invariant low < high and low % round_to == 0 and high % round_to == 0
    decreases high - low

    middle = low + (high - low) / round_to / 2 * round_to
    if unknown.paycheck(basis, middle).take_home >= promised { high = middle } else { low = middle }
  }

  high
}

// What the rest of the paycheck leaves, apart from the unknown figure.
pub spec fn other_take_home(basis: Basis, unknown: Unknown) -> Int {
  if unknown is :bonus(pay) { pay - collected(pay_charges(basis, pay), pay) } else { 0 }
}

pub spec fn gross_owes(basis: Basis, unknown: Unknown, gross: Int) -> Int {
  match unknown {
    :pay => pay_charges(basis, gross)
    :bonus(pay) => bonus_beside_owes(basis, pay, gross)
  }
}

pub spec fn take_home_from(basis: Basis, unknown: Unknown, gross: Int) -> Int {
  other_take_home(basis, unknown) + gross - collected(gross_owes(basis, unknown, gross), gross)
}

// The promise is kept, and the employer pays no more than they have to.
spec fn is_solution(
  basis: Basis,
  unknown: Unknown,
  promised: Int,
  round_to: RoundTo,
  found: Solution,
) -> Bool {
  is_crossing(basis, unknown, promised, round_to, found.gross)
    and (not found.is_least or all_fall_short(basis, unknown, promised, round_to, found.gross))
    and none_has_much_to_spare(basis, unknown, promised, round_to, found.gross)
}

spec fn has_no_easy_solution(
  basis: Basis,
  unknown: Unknown,
  promised: Int,
  round_to: RoundTo,
) -> Bool {
  take_home_from(basis, unknown, largest_gross(round_to)) < promised
    and none_has_much_to_spare(basis, unknown, promised, round_to, largest_gross(round_to))
}

// `gross` is a multiple of `round_to` that keeps the promise, and the next lower one doesn't.
spec fn is_crossing(
  basis: Basis,
  unknown: Unknown,
  promised: Int,
  round_to: RoundTo,
  gross: Int,
) -> Bool {
  gross % round_to == 0
    and take_home_from(basis, unknown, gross) >= promised
    and (gross == 0 or take_home_from(basis, unknown, gross - round_to) < promised)
}

spec fn all_fall_short(
  basis: Basis,
  unknown: Unknown,
  promised: Int,
  round_to: RoundTo,
  below: Int,
) -> Bool {
  every gross in 0..below {
    if gross % round_to == 0 { take_home_from(basis, unknown, gross) < promised }
  }
}

spec fn none_has_much_to_spare(
  basis: Basis,
  unknown: Unknown,
  promised: Int,
  round_to: RoundTo,
  below: Int,
) -> Bool {
  every gross in 0..below {
    if gross % round_to == 0 {
      stride_divisor * (take_home_from(basis, unknown, gross) - promised) < gross
    }
  }
}

proof fn more_gross_never_owes_less(basis: Basis, unknown: Unknown, low: Int, high: Int) {
  require 0 <= low <= high
  claim 0 <= gross_owes(basis, unknown, low) <= gross_owes(basis, unknown, high)

  match unknown {
    :pay => more_pay_is_never_charged_less(basis, low, high)
    :bonus(pay) => larger_bonus_never_owes_less(
      basis.rates,
      basis.worker.allowances,
      projected(basis, taxable_part(basis, pay + basis.pay_to_come)),
      basis.so_far.bonus,
      low,
      high,
    )
  }
}

proof fn one_multiple_adds_at_most_round_to(
  basis: Basis,
  unknown: Unknown,
  round_to: RoundTo,
  gross: Int,
) {
  claim if gross >= round_to {
    take_home_from(basis, unknown, gross)
      <= take_home_from(basis, unknown, gross - round_to) + round_to
  }

  if gross >= round_to {
    more_gross_never_owes_less(basis, unknown, gross - round_to, gross)
  }
}

proof fn climbing_skips_no_answer(
  basis: Basis,
  unknown: Unknown,
  promised: Int,
  round_to: RoundTo,
  tried: Int,
) {
  require tried >= 0, take_home_from(basis, unknown, tried) < promised
  require all_fall_short(basis, unknown, promised, round_to, tried)

  spec next = promised - other_take_home(basis, unknown) + gross_owes(basis, unknown, tried)
  claim next > tried and all_fall_short(basis, unknown, promised, round_to, next)

  more_gross_never_owes_less(basis, unknown, tried, tried)
  prove every gross in tried..next { take_home_from(basis, unknown, gross) < promised } by {
    more_gross_never_owes_less(basis, unknown, tried, gross)
  }
}

proof fn a_stride_skips_little(
  basis: Basis,
  unknown: Unknown,
  promised: Int,
  round_to: RoundTo,
  low: Int,
  high: Int,
) {
  require 0 <= low < high <= low + low / stride_divisor + round_to and high % round_to == 0
  require take_home_from(basis, unknown, low) < promised
  require none_has_much_to_spare(basis, unknown, promised, round_to, low)
  claim none_has_much_to_spare(basis, unknown, promised, round_to, high)

  prove every gross in low..high {
    take_home_from(basis, unknown, gross) < promised + gross - low
  } by {
    more_gross_never_owes_less(basis, unknown, low, gross)
  }
}
