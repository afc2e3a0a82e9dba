// The rate tables that the authority supplies, and which of them is in force on a date.
import json { Json }
import time { Date }
import ./allowances { Allowances }
import ./brackets { Brackets }
import ./money { Rounding }

const max_tables_per_year = 20

// Every step that can leave a fraction of a cent has a rule here, and none has a default.
pub data Roundings is Json {
  yearly_pay: Rounding,
  allowance_cut: Rounding,
  yearly_tax: Rounding,
  tax_to_date: Rounding,
  bonus_tax: Rounding,
}

// Bonuses either have brackets of their own, or are taxed as income on top of the year's pay.
pub type BonusRule = separate(BonusBrackets) | on_top
pub BonusRule is Json { tag = :member("method") }

pub data BonusBrackets { brackets: Brackets }

// It's in force on `from`, on `through` and on the days between. If it's `backdated`, then once
// it has come into force it also applies to the earlier periods of that year.
pub data RateTable is Json {
  from: Date,
  through: Date,
  backdated: Bool = false,
  allowances: Allowances,
  brackets: Brackets,
  bonus: BonusRule,
  rounding: Roundings,
} where from <= through, "can't end before it begins"

pub data Tables is Json { tables: List<RateTable> }
  where are_in_order(tables), "must be in order of date, and can't overlap",
    are_few_in_each_year(tables), "can't have more than 20 tables in one year"

pub data NoTable { date: Date }

fn are_in_order(tables: [RateTable]) -> Bool {
  every i in 1..tables.size { tables[i - 1].through < tables[i].from }
}

// This keeps a reply's steps inside one datagram.
fn are_few_in_each_year(tables: [RateTable]) -> Bool {
  every i in max_tables_per_year..tables.size {
    tables[i - max_tables_per_year].through.year < tables[i].from.year
  }
}

pub fn RateTable.covers(self, date: Date) -> Bool { @from <= date <= @through }

pub fn Tables.in_force(self, date: Date) -> read RateTable {
  claim succeeds == any rates in @tables { rates.from <= date <= rates.through }
  claim if succeeds {
    result.from <= date <= result.through and @tables.has(result)
  }

  @tables.first_where(rates => rates.covers(date)) else fail NoTable { date }
}

// The table for the pay of an earlier `date` in the same year, as the law stands on `today`.
pub fn Tables.applying_to(self, date: Date, today: Date) -> read RateTable {
  @tables.last_where(rates => rates.backdated and date < rates.from <= today) else @in_force(date)
}
