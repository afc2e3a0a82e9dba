// Helpers for the tests of several modules.
import format { Flat }
import json
import time { Date }
import ./calendar { Payday }
import ./question { WithholdingQuestion }
import ./refusals { accept }
import ./tables { Tables }
import ./totals { YearToDate }
import ./withholding { Basis }
import ./worker { Worker }

pub const sample_json: [u8] = embed "../tables.json"

pub const empty_totals = YearToDate { pay: 0, pay_tax: 0, bonus: 0 }

pub fn day(text: Str) -> Date { Date.read(text) else panic("that isn't a date") }

pub fn sample_tables() -> Tables { json.decode_strict<Tables>(sample_json) }

// The sample tables, with each `before` in their text changed to `after`.
pub fn tables_with(before: Str, after: Str) -> Tables {
  expect sample_json.contains(before)
  json.decode_strict<Tables>(sample_json.replace(before, after))
}

pub fn tables_without_june() -> Tables { tables_with("2027-06-30", "2027-05-31") }

// The basis of a question about this payday, which has to pass the same checks as any other.
pub fn basis_for(
  tables: Tables,
  payday: Payday,
  so_far: YearToDate = empty_totals,
  worker: Worker = Worker {},
) -> Basis {
  asked = WithholdingQuestion {
    id: 1,
    payday: Flat(payday),
    year_to_date: so_far,
    pay: 0,
    worker: Flat(worker),
  }

  accept(tables, :withholding(asked))
}
