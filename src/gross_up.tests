import ./calendar { Frequency, Payday }
import ./deductions { Deductions }
import ./samples { basis_for, day, sample_tables, tables_with }
import ./tables { Tables }
import ./totals { YearToDate }
import ./worker { Worker }

fn basis_on(tables: Tables, date: Str, frequency: Frequency = :monthly, pay: Cents = 0) -> Basis {
  basis_for(
    tables,
    Payday { date: day(date), frequency, first_period: 1 },
    YearToDate { pay, pay_tax: 0, bonus: 0 },
  )
}

// Drawn totals can name any year, and only the payday's is accepted.
fn september_basis(frequency: Frequency, so_far: YearToDate) -> Basis {
  payday = Payday { date: day("2027-09-30"), frequency, first_period: 1 }
  basis_for(sample_tables(), payday, YearToDate { ..so_far, year: 2027 })
}

fn least(gross: Cents) -> Solution { Solution { gross, is_least: true } }

test "the pay for a take-home amount" {
  january = basis_on(sample_tables(), "2027-01-28")
  expect solve(january, :pay, 0) == least(0)
  expect solve(january, :pay, 90_000) == least(90_000)

  // A cent under $5,000 projects to a dollar less a year, which saves two cents of tax.
  expect solve(january, :pay, 424_000) == least(499_998)
}

test "the bonus for a take-home amount, which is nothing if the pay is enough" {
  january = basis_on(sample_tables(), "2027-01-28")
  expect solve(january, :bonus(0), 78_000) == least(100_000)
  expect solve(january, :bonus(500_000), 502_000) == least(100_000)
  expect solve(january, :bonus(500_000), 424_000) == least(0)
}

test "a small promise is kept even if arrears would take all of a small paycheck" {
  behind = basis_on(sample_tables(), "2027-12-28", pay: 500_000_000)
  solution = solve(behind, :pay, 1)
  expect solution.is_least and behind.paycheck(solution.gross).take_home == 1
}

test "it finds what trying every cent would, when tax is rounded to dollars" {
  tables = tables_with(`"cents": 1, "mode": "half_up"`, `"cents": 100, "mode": "up"`)
  basis = basis_on(tables, "2027-07-07", :weekly, pay: 640_000)
  unknown = each(Unknown.pay, Unknown.bonus(20_000))
  var promised = 0
  for gross in 0..30_000 {
    take_home = unknown.paycheck(basis, gross).take_home
    if take_home < promised { continue }
    expect solve(basis, unknown, take_home) == least(gross)
    promised = take_home + 1
  }

  expect promised > 20_000
}

// From $100,000 to $120,000 a year, the allowance shrinks, so the rate counts one and a half times.
fn steep_year(rate: Str) -> Basis { basis_on(tables_with("0.37", rate), "2027-01-28", :yearly) }

test "where more pay leaves less, it finds the pay before the dip, or else the one after" {
  basis = steep_year("0.8")
  peak = basis.paycheck(10_000_000).take_home
  expect basis.paycheck(12_000_000).take_home < peak
  expect solve(basis, :pay, peak).gross <= 10_000_000

  beyond = solve(basis, :pay, peak + 1000)
  expect beyond.is_least and beyond.gross > 12_000_000
}

test "where more pay leaves the same for a long way, it still keeps the promise exactly" {
  basis = steep_year("0.666667")
  promised = basis.paycheck(10_000_000).take_home + 500
  solution = solve(basis, :pay, promised)
  expect not solution.is_least
  expect basis.paycheck(solution.gross).take_home == promised
  expect basis.paycheck(solution.gross - 1).take_home < promised
}

// Take-home pay is flat from $62,000 to $64,000 a year, and rises up to $65,000. Then it's flat
// again, and falls from $100,000 as the allowance shrinks. `top_rate` begins at about $122,000.
fn year_with_hump(top_rate: Str) -> Basis {
  brackets = `{"over": 5000000, "rate": 1}, {"over": 5200000, "rate": 0.3},`
    + `{"over": 5300000, "rate": 1}, {"over": 12000000, "rate": TOP}`.replace("TOP", top_rate)
  basis_on(tables_with(`{"over": 5000000, "rate": 0.37}`, brackets), "2027-01-28", :yearly)
}

test "a promise that's kept just past a flat stretch isn't refused" {
  expect solve(year_with_hump("1"), :pay, 5_244_100).gross == 6_400_130
}

test "a promise that's kept just past a flat stretch doesn't cost the pay beyond a later dip" {
  expect solve(year_with_hump("0.37"), :pay, 5_244_100).gross == 6_400_130
}

test "a promise that no pay can keep is refused" {
  expect solve(basis_on(sample_tables(), "2027-01-28"), :pay, max_cents) fails OutOfReach {}
  expect solve(steep_year("1"), :pay, each(6_000_000, 100_000_000)) fails OutOfReach {}
}

test "the least figure is found for any take-home amount that can be reached" (
  frequency: Frequency,
  unknown: Unknown,
  so_far: YearToDate,
  gross: Cents,
) {
  basis = september_basis(frequency, so_far)
  promised = Cents.of(unknown.paycheck(basis, gross).take_home) else return
  solution = solve(basis, unknown, promised)
  expect solution.is_least and solution.gross <= gross
  expect unknown.paycheck(basis, solution.gross).take_home >= promised
}

test "the least figure is found with any fixed deductions, and a pension of up to half" (
  unknown: Unknown,
  asked: Deductions,
  earlier: u16,
  gross: Cents,
) {
  pension_rate = if asked.pension_rate > 0.5 { 1 - asked.pension_rate } else { asked.pension_rate }
  worker = Worker { deductions: Deductions { ..asked, pension_rate } }
  pension = 10 * Int(earlier)
  so_far = YearToDate { pay: 4_000_000, pay_tax: 500_000, bonus: 0, pension, before_tax: 0 }
  payday = Payday { date: day("2027-09-30"), frequency: :monthly }
  basis = basis_for(sample_tables(), payday, so_far, worker)
  promised = Cents.of(unknown.paycheck(basis, gross).take_home) else return
  solution = solve(basis, unknown, promised)
  expect solution.is_least and solution.gross <= gross
  expect unknown.paycheck(basis, solution.gross).take_home >= promised
}

test "where rounding up would break the promise, it finds the next multiple that keeps it" {
  january = basis_on(sample_tables(), "2027-01-28")
  expect solve(january, :pay, 424_001) == least(499_999)
  expect january.paycheck(500_000).take_home == 424_000
  expect solve(january, :pay, 424_001, 100) == least(500_100)
  expect solve(january, :pay, 424_001, 5000) == least(505_000)
}

test "a round figure can lie beyond a long dip" {
  basis = steep_year("0.8")
  peak = basis.paycheck(10_000_000).take_home
  expect solve(basis, :pay, peak, 1_000_000) == least(10_000_000)
  expect solve(basis, :pay, peak, 300_000) == least(14_100_000)
}

test "it finds what trying every multiple would, when tax is rounded to dollars" {
  tables = tables_with(`"cents": 1, "mode": "half_up"`, `"cents": 100, "mode": "up"`)
  basis = basis_on(tables, "2027-07-07", :weekly, pay: 640_000)
  unknown = each(Unknown.pay, Unknown.bonus(20_000))
  round_to = each(7, 100, 2500)
  var gross = 0
  for promised in 0..24_000 by 11 {
    while unknown.paycheck(basis, gross).take_home < promised { gross += round_to }
    expect solve(basis, unknown, promised, round_to) == least(gross)
  }
}

test "past a flat stretch, a multiple keeps the promise and the next lower one doesn't" {
  basis = steep_year("0.666667")
  promised = basis.paycheck(10_000_000).take_home + 500
  round_to = each(2, 7, 100, 1001)
  solution = solve(basis, :pay, promised, round_to)
  expect not solution.is_least and solution.gross % round_to == 0
  expect basis.paycheck(solution.gross).take_home >= promised
  expect basis.paycheck(solution.gross - round_to).take_home < promised
}

test "a promise that no multiple can keep is refused" {
  expect solve(steep_year("1"), :pay, 6_000_000, each(3, 999_999)) fails OutOfReach {}

  // The largest multiple of 700,000 is 9,999,500,000.
  january = basis_on(sample_tables(), "2027-01-28")
  most = january.paycheck(9_999_500_000).take_home
  expect solve(january, :pay, most, 700_000) == least(9_999_500_000)
  expect solve(january, :pay, most + 1, 700_000) fails OutOfReach {}
}

test "the least multiple is found for any take-home amount that one can reach" (
  frequency: Frequency,
  unknown: Unknown,
  so_far: YearToDate,
  amount: Cents,
  round_to: RoundTo,
) {
  basis = september_basis(frequency, so_far)
  gross = amount - amount % round_to
  promised = Cents.of(unknown.paycheck(basis, gross).take_home) else return
  solution = solve(basis, unknown, promised, round_to)
  expect solution.is_least and solution.gross <= gross and solution.gross % round_to == 0
  expect unknown.paycheck(basis, solution.gross).take_home >= promised
}

test "where tax is very steep, it's still the gross to the cent that's rounded up" {
  basis = basis_on(tables_with("0.37", "0.999"), "2027-01-28")
  var rounded_up = 0, lowered = 0
  for promised in 400_000..1_000_000 by 10_007 {
    exact = solve(basis, :pay, promised)
    for round_to in [2, 5, 100, 5000, 5003] {
      up = exact.gross.round_up(round_to)
      found = solve(basis, :pay, promised, round_to).gross
      expect found % round_to == 0 and basis.paycheck(found).take_home >= promised
      expect basis.paycheck(found - round_to).take_home < promised
      if basis.paycheck(up).take_home < promised { continue }

      if basis.paycheck(up - round_to).take_home < promised {
        expect found == up
        if not exact.is_least { rounded_up += 1 }
      } else {
        expect found < up
        lowered += 1
      }
    }
  }

  expect rounded_up > 0 and lowered > 0
}

test "a multiple can be known to be the least, where the gross to the cent isn't" {
  basis = steep_year("0.666667")
  promised = basis.paycheck(10_000_000).take_home + 500
  expect not solve(basis, :pay, promised).is_least
  expect solve(basis, :pay, promised, 100_000) == least(12_100_000)
}
