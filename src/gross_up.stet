// Works backward, from a promised take-home amount to the gross figure.
//
// A cent more of gross can leave less to take home, where tax is rounded or an allowance shrinks,
// so bisecting can miss the least answer. But the tax and the deductions never fall. So no answer
// is less than the promise plus those on a figure that was too low, and the search climbs by
// repeating that sum.
//
// Rounding its answer up to a multiple of `round_to` can break the promise too. Then it searches
// again, and only tries multiples.
import ./bonus { larger_bonus_never_owes_less }
import ./money { Cents, max_cents, max_income }
import ./withholding {
  Basis, Paycheck, bonus_beside_owes, collected, max_owed, more_pay_is_never_charged_less,
  pay_charges, projected, taxable_part,
}

// Each round closes the gap by the share of an extra dollar that the worker keeps. This many are
// enough for any amount if that's a few percent or more.
const max_rounds = 1000

// After those rounds, a stride is at least the gross divided by this. That reaches the largest
// gross in under 17,000 strides.
const stride_divisor = 1000

// The figure to find: the pay of a paycheck with no bonus, or a bonus to go with some pay.
pub type Unknown = pay | bonus(beside: Cents)

// The gross has to be a multiple of this many cents.
pub type RoundTo = Int where 1 <= it <= 1_000_000

// If `is_least` is false, the next lower multiple would break the promise, but some lower one might
// keep it narrowly.
pub data Solution { gross: Cents, is_least: Bool }

pub data OutOfReach {}

// What one search is after: a multiple of `round_to` that leaves at least `promised`.
data Target { basis: read Basis, unknown: Unknown, promised: Cents, round_to: RoundTo }

pub fn Unknown.paycheck(self, basis: Basis, gross: Cents) -> Paycheck {
  claim result.take_home == take_home_from(basis, self, gross)
  claim @markup(basis, result) == gross_owes(basis, self, gross) - other_take_home(basis, self)

  match self {
    :pay => basis.paycheck(gross)
    :bonus(pay) => basis.paycheck(pay, gross)
  }
}

// What to add to the promise to get the gross, if that owed no more than the one that was tried.
// A fixed deduction counts in full even if that pay ran out, or a small promise would climb by
// cents.
fn Unknown.markup(self, basis: Basis, tried: Paycheck) -> Int {
  proved require 0 <= (tried.bonus_steps?.owed() else 0) <= 2 * max_income
  proved require tried.pay_steps.owed <= max_owed
  proved require 0 <= (tried.deducted?.pension else 0) <= tried.pay
  proved require 0 <= tried.bonus_tax <= tried.bonus and 0 <= tried.take_home <= 2 * max_cents
  claim never panics

  match self {
    :pay => {
      asked = basis.worker.to_deduct()
      pension = tried.deducted?.pension else 0
      pension + asked.before_tax + max(tried.pay_steps.owed, 0) + asked.after_tax
    }
    :bonus(_) => {
      left_of_pay = tried.take_home - (tried.bonus - tried.bonus_tax)
      (tried.bonus_steps?.owed() else 0) - left_of_pay
    }
  }
}

pub fn solve(basis: Basis, unknown: Unknown, promised: Cents, round_to: RoundTo = 1) -> Solution {
  spec wanted = Target { basis, unknown, promised, round_to }
  claim if succeeds { is_solution(wanted, result) }
  claim if fails { has_no_easy_solution(wanted) }

  // Less than `round_to` is left over, unless the pay beside a bonus already exceeds the promise.
  claim if succeeds and result.gross > 0 { to_spare(wanted, result.gross) < round_to } by {
    one_multiple_adds_at_most_round_to(wanted, result.gross)
  }

  // It's the gross to the cent, rounded up, wherever that keeps the promise and the next lower
  // multiple doesn't.
  claim if wanted.to_the_cent().search() is some(exact) {
    up = exact.gross.round_up(round_to)
    if up <= max_cents and is_crossing(wanted, up) {
      succeeds and result.gross == up and (result.is_least or not exact.is_least)
    }
  }

  target = Target { basis, unknown, promised, round_to }
  unrounded = target.to_the_cent().search()
  found = if round_to == 1 { unrounded } else { target.round_figure(unrounded) }
  found else fail OutOfReach {}
}

// Chooses between the multiple next to the gross that was found to the cent, and the one that a
// search of just the multiples finds.
fn Target.round_figure(self, unrounded: Solution?) -> Solution? {
  proved require if unrounded is some(exact) { is_solution(@to_the_cent(), exact) }

  nearby: Solution? = if unrounded is some(exact) { @nearby_multiple(exact) } else { none }

  // Rounding up gave the least multiple.
  if nearby is some(least) and least.is_least { return least }

  searched = @search()

  // Rounding up broke the promise or passed the largest gross, or there was nothing to round.
  if nearby is none { return searched }

  // There are fewer multiples than cents, so the search may show that the same one is the least.
  if searched?.gross == nearby?.gross { searched } else { nearby }
}

fn Target.to_the_cent(self) -> Target { Target { ..self, round_to: 1 } }

fn Target.is_met_by(self, gross: Cents) -> Bool {
  claim result == (to_spare(self, gross) >= 0)

  @unknown.paycheck(@basis, gross).take_home >= @promised
}

fn Target.largest_gross(self) -> Cents { max_cents - max_cents % @round_to }

// `exact` rounded up, if that's allowed and still keeps the promise.
fn Target.nearby_multiple(self, exact: Solution) -> Solution? {
  proved require is_solution(@to_the_cent(), exact)
  claim if result is some(rounded) { is_solution(self, rounded) }

  gross = try Cents.of(exact.gross.round_up(@round_to))
  if not @is_met_by(gross) { return none }

  // If `exact` isn't the least, the multiple below it can keep the promise too.
  if gross > 0 and @is_met_by(gross - @round_to) {
    return Solution { gross: @bisect(0, gross - @round_to), is_least: false }
  }

  Solution { gross, is_least: exact.is_least }
}

// Climbs toward the least gross, and strides if that stalls. Returns none if it's out of reach.
fn Target.search(self) -> Solution? {
  claim if result is some(found) { is_solution(self, found) }
  claim if result is none { has_no_easy_solution(self) }

  var gross: Cents = 0, too_low: Cents = 0
  for round in 0..max_rounds {
    // No multiple below `gross` keeps the promise, so the first that does is the least.
    invariant all_fall_short(self, gross)
    invariant round == 0 or to_spare(self, too_low) < 0
    invariant too_low <= gross and too_low % @round_to == 0 and gross % @round_to == 0

    tried = @unknown.paycheck(@basis, gross)
    if tried.take_home >= @promised { return Solution { gross, is_least: true } }
    proof climbing_skips_no_answer(self, gross)
    too_low = gross
    next = @promised + @unknown.markup(@basis, tried)
    gross = try Cents.of(next.round_up(@round_to))
  }

  Solution { gross: try @stride(too_low), is_least: false }
}

// For a stretch of pay where tax and pension take nearly all of each extra dollar, and climbing
// would crawl. A cent of gross adds at most a cent to take home, so a short stride can't pass over
// much.
fn Target.stride(self, too_low: Cents) -> Cents? {
  proved require too_low % @round_to == 0 and to_spare(self, too_low) < 0
  proved require all_fall_short(self, too_low)
  claim if result is some(gross) { is_crossing(self, gross) }
  claim if result is some(gross) { none_has_much_to_spare(self, gross) }
  claim if result is none { has_no_easy_solution(self) }

  largest = @largest_gross()
  var low = too_low
  while low < largest {
    // `low` falls short.
    invariant low % @round_to == 0 and to_spare(self, low) < 0

    // Nothing that was passed on the way to it had much to spare.
    invariant none_has_much_to_spare(self, low)
    decreases max_cents - low

    high: Cents = min((low + low / stride_divisor + 1).round_up(@round_to), largest)
    proof a_stride_skips_little(self, low, high)
    if @is_met_by(high) { return @bisect(low, high) }
    low = high
  }

  none
}

fn Target.bisect(self, too_low: Cents, enough: Cents) -> Cents {
  proved require too_low < enough and too_low % @round_to == 0 and enough % @round_to == 0
  proved require to_spare(self, too_low) < 0 <= to_spare(self, enough)
  claim too_low < result <= enough
  claim is_crossing(self, result)

  var low = too_low, high = enough
  while high - low > @round_to {
    // Take-home pay needn't rise steadily, but it crosses the promise somewhere between the two.
    invariant to_spare(self, low) < 0 <= to_spare(self, high)
    invariant low < high and low % @round_to == 0 and high % @round_to == 0
    decreases high - low

    middle = low + (high - low) / @round_to / 2 * @round_to
    if @is_met_by(middle) { high = middle } else { low = middle }
  }

  high
}

// What the rest of the paycheck leaves, apart from the unknown figure.
pub spec fn other_take_home(basis: Basis, unknown: Unknown) -> Int {
  if unknown is :bonus(pay) { pay - collected(pay_charges(basis, pay), pay) } else { 0 }
}

pub spec fn gross_owes(basis: Basis, unknown: Unknown, gross: Int) -> Int {
  match unknown {
    :pay => pay_charges(basis, gross)
    :bonus(pay) => bonus_beside_owes(basis, pay, gross)
  }
}

pub spec fn take_home_from(basis: Basis, unknown: Unknown, gross: Int) -> Int {
  other_take_home(basis, unknown) + gross - collected(gross_owes(basis, unknown, gross), gross)
}

// What `gross` leaves beyond the promise, which is negative if it falls short.
spec fn to_spare(target: Target, gross: Int) -> Int {
  take_home_from(target.basis, target.unknown, gross) - target.promised
}

// The promise is kept, and the employer pays no more than they have to.
spec fn is_solution(target: Target, found: Solution) -> Bool {
  is_crossing(target, found.gross)
    and (not found.is_least or all_fall_short(target, found.gross))
    and none_has_much_to_spare(target, found.gross)
}

spec fn has_no_easy_solution(target: Target) -> Bool {
  largest = target.largest_gross()
  to_spare(target, largest) < 0 and none_has_much_to_spare(target, largest)
}

// `gross` is a multiple of `round_to` that keeps the promise, and the next lower one doesn't.
spec fn is_crossing(target: Target, gross: Int) -> Bool {
  gross % target.round_to == 0
    and to_spare(target, gross) >= 0
    and (gross == 0 or to_spare(target, gross - target.round_to) < 0)
}

spec fn all_fall_short(target: Target, below: Int) -> Bool {
  every gross in 0..below {
    if gross % target.round_to == 0 { to_spare(target, gross) < 0 }
  }
}

spec fn none_has_much_to_spare(target: Target, below: Int) -> Bool {
  every gross in 0..below {
    if gross % target.round_to == 0 { stride_divisor * to_spare(target, gross) < gross }
  }
}

proof fn more_gross_never_owes_less(target: Target, low: Int, high: Int) {
  spec basis = target.basis
  spec unknown = target.unknown

  require 0 <= low <= high

  claim 0 <= gross_owes(basis, unknown, low) <= gross_owes(basis, unknown, high)

  match unknown {
    :pay => more_pay_is_never_charged_less(basis, low, high)
    :bonus(pay) => larger_bonus_never_owes_less(
      basis.rates,
      basis.worker.allowances,
      projected(basis, taxable_part(basis, pay + basis.pay_to_come)),
      basis.so_far.bonus,
      low,
      high,
    )
  }
}

proof fn one_multiple_adds_at_most_round_to(target: Target, gross: Int) {
  spec lower = gross - target.round_to
  claim if lower >= 0 {
    to_spare(target, gross) <= to_spare(target, lower) + target.round_to
  }

  if lower >= 0 { more_gross_never_owes_less(target, lower, gross) }
}

proof fn climbing_skips_no_answer(target: Target, tried: Int) {
  require tried >= 0, to_spare(target, tried) < 0
  require all_fall_short(target, tried)

  spec owed = gross_owes(target.basis, target.unknown, tried)
  spec next = target.promised - other_take_home(target.basis, target.unknown) + owed
  claim next > tried and all_fall_short(target, next)

  more_gross_never_owes_less(target, tried, tried)
  prove every gross in tried..next { to_spare(target, gross) < 0 } by {
    more_gross_never_owes_less(target, tried, gross)
  }
}

proof fn a_stride_skips_little(target: Target, low: Int, high: Int) {
  require 0 <= low < high <= low + low / stride_divisor + target.round_to
  require high % target.round_to == 0 and to_spare(target, low) < 0
  require none_has_much_to_spare(target, low)
  claim none_has_much_to_spare(target, high)

  prove every gross in low..high { to_spare(target, gross) < gross - low } by {
    more_gross_never_owes_less(target, low, gross)
  }
}
