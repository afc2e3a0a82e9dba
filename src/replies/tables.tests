// Tables that change during the year, or leave a gap.
import json
import ../deductions { PensionRule }
import ../samples { sample_tables, tables_with }
import ../tables { RateTable, Tables }
import ../withholding { Paycheck }
import ./asking { Amounts, Totals, amounts, reply_for, through_june }

// Says which table, by its first day, each run of periods in a reply falls under.
fn terms_of(reply: Str) -> Text {
  terms = json.decode<Paycheck>(reply).pay_steps.terms
  terms.map(term => "{term.periods} under {term.table_from}").join(", ")
}

test "an earlier period goes by its last day, or by the payday if that day is still to come" {
  so_far = Totals { pay: 2_990_000, pay_tax: 453_800 }
  july = reply_for(`"pay":115000`, so_far, date: "2027-07-02", frequency: "weekly")
  expect amounts(july).pay_tax == 19_654
  expect terms_of(july) == "25 under 2027-01-01, 2 under 2027-07-01"

  ahead = reply_for(`"pay":115000,"period":27`, so_far, date: "2027-06-25", frequency: "weekly")
  expect amounts(ahead).pay_tax == 17_454
  expect terms_of(ahead) == "27 under 2027-01-01"
}

test "a gap on a period's last day refuses later paydays, unless a backdated table fills it" {
  pay = `"pay":500000`
  var tables = tables_with("2027-06-30", "2027-06-29")
  through_may = Totals { pay: 2_500_000, pay_tax: 380_000 }
  expect amounts(reply_for(pay, through_may, date: "2027-06-25", tables: tables)).pay_tax == 76_000
  expect reply_for(pay, through_june, date: "2027-07-25", tables: tables)
    == `{"status":"no_table","id":7,"date":"2027-06-30"}`

  tables.tables[1].backdated = true
  expect amounts(reply_for(pay, through_june, date: "2027-07-25", tables: tables)).pay_tax
    == 109_600
}

test "a backdated table doesn't correct earlier bonuses or pension contributions" {
  july = RateTable {
    ..sample_tables().tables[1],
    backdated: true,
    pension: PensionRule { limit: 100_000, mode: :half_up },
  }

  tables = Tables { tables: [sample_tables().tables[0], july] }
  (so_far, pay_tax) = each(
    (Totals { ..through_june, pension: 0 }, 109_600),
    (Totals { ..through_june, bonus: 1_000_000, pension: 0 }, 109_600),
    (Totals { pay: 3_000_000, pay_tax: 423_000, pension: 100_000 }, 118_590),
    (Totals { pay: 3_000_000, pay_tax: 423_000, pension: 150_000 }, 106_592),
  )
  expect amounts(reply_for(`"pay":500000`, so_far, tables: tables))
    == Amounts { pay: 500_000, pay_tax, take_home: 500_000 - pay_tax }
}
