// The rate tables that the authority supplies, and which of them is in force on a date.
import json { Json }
import time { Date }
import ./allowances { Allowances }
import ./brackets { Brackets }
import ./deductions { PensionRule }
import ./money { Rounding }

const max_tables_per_year = 20

// Every step that can leave a fraction of a cent has a rule here, and none has a default.
pub data Roundings is Json {
  yearly_pay: Rounding,
  allowance_cut: Rounding,
  yearly_tax: Rounding,
  tax_to_date: Rounding,
  bonus_tax: Rounding,
}

// Bonuses either have brackets of their own, or are taxed as income on top of the year's pay.
pub type BonusRule = separate(BonusBrackets) | on_top
pub BonusRule is Json { tag = :member("method") }

pub data BonusBrackets { brackets: Brackets }

// It's in force on `from`, on `through` and on the days between. If it's `backdated`, then once
// it has come into force it also applies to the earlier periods of that year.
pub data RateTable is Json {
  from: Date,
  through: Date,
  backdated: Bool = false,
  allowances: Allowances,
  brackets: Brackets,
  bonus: BonusRule,
  pension: PensionRule? = none,
  rounding: Roundings,
} where from <= through, "can't end before it begins"

pub data Tables is Json { tables: List<RateTable> }
  where are_in_order(tables), "must be in order of date, and can't overlap",
    are_few_in_each_year(tables), "can't have more than 20 tables in one year"

pub data NoTable { date: Date }

fn are_in_order(tables: [RateTable]) -> Bool {
  every i in 1..tables.size { tables[i - 1].through < tables[i].from }
}

// This keeps a reply's steps inside one datagram.
fn are_few_in_each_year(tables: [RateTable]) -> Bool {
  every i in max_tables_per_year..tables.size {
    tables[i - max_tables_per_year].through.year < tables[i].from.year
  }
}

pub fn RateTable.covers(self, date: Date) -> Bool { @from <= date <= @through }

pub fn Tables.has_allowance(self, name: Str) -> Bool {
  @tables.any(rates => rates.allowances.any(allowance => allowance.name == name))
}

pub fn Tables.in_force(self, date: Date) -> read RateTable {
  claim succeeds == any rates in @tables { rates.from <= date <= rates.through }
  claim if succeeds {
    result.from <= date <= result.through and @tables.has(result)
  }

  claim succeeds == (table_for(@tables, date, date) is not none)
  claim if succeeds { table_for(@tables, date, date) == result }
  claim if fails NoTable(missing) { missing.date == date }

  proof tables_never_overlap(self)
  @tables.first_where(rates => rates.covers(date)) else fail NoTable { date }
}

// The table for the pay of an earlier `date` in the same year, as the law stands on `today`.
pub fn Tables.applying_to(self, date: Date, today: Date) -> read RateTable {
  proved require date <= today and date.year == today.year
  claim succeeds == (table_for(@tables, date, today) is not none)
  claim if succeeds { table_for(@tables, date, today) == result }
  claim if fails NoTable(missing) { missing.date == date }

  // Nobody is taxed by a table that had ended, by one that's still to come, or by a later one that
  // doesn't say that it's backdated. A date that a table covers is never refused.
  claim if succeeds {
    @tables.has(result) and date <= result.through and result.from <= today
  }

  claim if succeeds and date < result.from { result.backdated and result.from.year == date.year }
  claim if fails {
    every rates in @tables { date < rates.from or rates.through < date }
  }

  proof tables_never_overlap(self)
  @tables.last_where(rates => rates.backdated and date < rates.from <= today) else @in_force(date)
}

// A table reaches over its own dates, and if it's backdated, back to 1 January of its first year.
pub spec fn reaches(rates: RateTable, date: Date) -> Bool {
  date <= rates.through
    and (rates.from <= date or (rates.backdated and rates.from.year == date.year))
}

// Of the tables that have come into force by `today`, the latest that reaches `date`.
pub spec fn table_for(tables: [RateTable], date: Date, today: Date) -> RateTable? {
  opaque
  tables.last_where(rates => rates.from <= today and reaches(rates, date))
}

proof fn tables_never_overlap(tables: Tables) {
  claim every later in 0..tables.tables.size {
    every earlier in 0..later { tables.tables[earlier].through < tables.tables[later].from }
  }
}

pub proof fn a_table_rules_its_own_days(tables: Tables, date: Date) {
  claim every rates in tables.tables {
    if rates.from <= date <= rates.through { table_for(tables.tables, date, date) == rates }
  }

  tables_never_overlap(tables)
}

pub proof fn days_under_one_table_share_it(tables: Tables, one: Date, other: Date) {
  require any rates in tables.tables { rates.covers(one) and rates.covers(other) }
  claim table_for(tables.tables, one, one) == table_for(tables.tables, other, other)

  tables_never_overlap(tables)
}

pub proof fn tables_begin_on_different_days(tables: Tables) {
  claim every one in tables.tables {
    every other in tables.tables {
      if one.from == other.from { one == other }
    }
  }

  tables_never_overlap(tables)
}
