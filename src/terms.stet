// Chooses the table for each period that a worker's totals cover.
import time { Date }
import ./calendar { Payday, Period, Periods, current_period, first_covered, period_end }
import ./tables { NoTable, RateTable, Tables, table_for, tables_begin_on_different_days }

// A run of periods that one table applies to.
pub data Term { rates: RateTable, periods: Period }

// `periods` and `rates` are the payday's. It fails for the earliest period that has no table.
pub fn terms_for(tables: Tables, payday: Payday, periods: Periods, rates: RateTable) -> List<Term> {
  proved require periods.first == first_covered(payday)
  proved require periods.current == current_period(payday)
  proved require table_for(tables.tables, payday.date, payday.date) == rates
  claim never panics
  claim succeeds == has_every_table(tables, payday)
  claim if succeeds { are_terms_for(result, tables, payday) }
  claim if succeeds { result.sum(term => term.periods) == periods.count() }
  claim if fails NoTable(missing) { lacks_table_on(tables, payday, missing.date) }

  var terms = List<Term>()
  for period in periods.first..periods.current {
    // The terms so far hold each period before this one, once, under its own table.
    invariant every term in terms { tables.tables.has(term.rates) }
    invariant terms.sum(term => term.periods) == period - periods.first
    invariant table_of_each_period(terms).size == period - periods.first
    invariant every earlier in periods.first..period {
      period_table(tables, payday, earlier) == table_of_each_period(terms)[earlier - periods.first]
    }

    proof tables_begin_on_different_days(tables)
    add_period(edit terms, tables.applying_to(payday.end_of(period), payday.date))
  }

  // A table's first day is enough to tell it from the others.
  proof tables_begin_on_different_days(tables)
  add_period(edit terms, rates)
  terms
}

fn add_period(edit terms: List<Term>, rates: RateTable) {
  proved require every term in terms {
    if term.rates.from == rates.from { term.rates == rates }
  }

  proved require terms.sum(term => term.periods) < 53
  claim never panics
  claim terms.sum(term => term.periods) == (old terms).sum(term => term.periods) + 1
  claim table_of_each_period(terms) == table_of_each_period(old terms) + [rates]

  if edit terms.last() is some(term) and term.rates.from == rates.from {
    term.periods += 1
  } else {
    terms.push(Term { rates, periods: 1 })
  }
}

// The period that's being paid goes by its payday, and an earlier one by its last day.
spec fn deciding_day(payday: Payday, period: Int) -> Date {
  if period == current_period(payday) { payday.date } else { period_end(payday, period) }
}

pub spec fn period_table(tables: Tables, payday: Payday, period: Int) -> RateTable? {
  table_for(tables.tables, deciding_day(payday, period), payday.date)
}

pub spec fn has_every_table(tables: Tables, payday: Payday) -> Bool {
  every period in first_covered(payday)..=current_period(payday) {
    period_table(tables, payday, period) is not none
  }
}

// `date` is one that this payday needs a table for, and it has none.
pub spec fn lacks_table_on(tables: Tables, payday: Payday, date: Date) -> Bool {
  is_needed = date == payday.date or any period in first_covered(payday)..current_period(payday) {
    date == period_end(payday, period)
  }

  is_needed and table_for(tables.tables, date, payday.date) is none
}

pub spec fn repeated(rates: RateTable, count: Int) -> [RateTable] {
  if count <= 0 { [] } else { repeated(rates, count - 1) + [rates] }
}

// The terms written out, with one table for each period.
pub spec fn table_of_each_period(terms: [Term]) -> [RateTable] {
  last = terms.last() else return []
  table_of_each_period(terms[..terms.size - 1]) + repeated(last.rates, last.periods)
}

// Each period that the totals cover is counted once, in order, and under its own table.
pub spec fn are_terms_for(terms: [Term], tables: Tables, payday: Payday) -> Bool {
  first = first_covered(payday)
  current = current_period(payday)
  counted = table_of_each_period(terms)
  counted.size == current - first + 1 and every period in first..=current {
    period_table(tables, payday, period) == counted[period - first]
  }
}
