// The rate tables that the authority supplies, and which of them is in force on a date.
import json { Json }
import time { Date }
import ./allowances { Allowances }
import ./brackets { Brackets }
import ./money { Rounding }

// Every step that can leave a fraction of a cent has a rule here, and none has a default.
pub data Roundings is Json {
  yearly_pay: Rounding,
  allowance_cut: Rounding,
  yearly_tax: Rounding,
  tax_to_date: Rounding,
}

// It's in force on `from`, on `through` and on the days between.
pub data RateTable is Json {
  from: Date,
  through: Date,
  allowances: Allowances,
  brackets: Brackets,
  rounding: Roundings,
} where from <= through, "can't end before it begins"

pub data Tables is Json { tables: List<RateTable> }
  where are_in_order(tables), "must be in order of date, and can't overlap"

pub data NoTable { date: Date }

fn are_in_order(tables: [RateTable]) -> Bool {
  every i in 1..tables.size { tables[i - 1].through < tables[i].from }
}

pub fn RateTable.covers(self, date: Date) -> Bool { @from <= date <= @through }

pub fn Tables.in_force(self, date: Date) -> read RateTable {
  @tables.first_where(rates => rates.covers(date)) else fail NoTable { date }
}
