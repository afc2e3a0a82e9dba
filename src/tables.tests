import ./samples { day, sample_tables, tables_with }

// Says why the sample tables are refused after this change.
fn refusal(before: Str, after: Str) -> Text {
  _ = tables_with(before, after) catch e { return "{e}" }
  "accepted"
}

test "a table is in force from its first day through its last, and on no other" {
  tables = sample_tables()
  expect tables.in_force(day(each("2027-01-01", "2027-06-30"))).from == day("2027-01-01")
  expect tables.in_force(day(each("2027-07-01", "2027-12-31"))).from == day("2027-07-01")
  expect tables.in_force(day("2026-12-31")) fails NoTable { .. }
  expect tables.in_force(day("2028-01-01")) fails NoTable { .. }
}

test "tables that make no sense are refused" {
  expect refusal(`"2027-12-31"`, `"2026-12-31"`).contains("can't end before it begins")
  expect refusal(`"2027-06-30"`, `"2027-07-01"`).contains("can't overlap")
  expect refusal(`"over": 0,`, `"over": 1,`).contains("begin at 0 and rise")
  expect refusal(`"over": 5000000,`, `"over": 1000000,`).contains("begin at 0 and rise")
  expect refusal(`"rate": 0.5`, `"rate": 0.5, "floor": 1000001`).contains("floor above its amount")
  expect refusal("0.37", "37").contains("rate")
  expect refusal("0.37", "0.3700001").contains("rate")
  expect refusal(`"cents": 1,`, `"cents": 0,`).contains("cents")
  expect refusal(`"limit": 600000`, `"limit": -1`).contains("pension.limit")
  expect refusal(`600000, "mode": "half_up"`, "600000").contains("pension.mode")
  expect refusal(`"tax_to_date"`, `"tax_todate"`).contains("rounding")
}

test "a table can't name an allowance twice" {
  expect refusal(`"personal"`, `"work"`).contains("can't name an allowance twice")
  expect refusal(`"personal"`, `"Work"`) == "accepted"
}

// One table for each day from 1 January, of which those on the listed days are backdated.
fn daily_tables(count: Int, backdated: [Int] = []) -> List<RateTable> {
  List.filled_by(count, at => RateTable {
    ..sample_tables().tables[0],
    from: january(at + 1),
    through: january(at + 1),
    backdated: backdated.has(at + 1),
  })
}

fn january(day_of_month: Int) -> Date { day("2027-01-{day_of_month.zero_pad(2)}") }

test "the latest backdated table that has come into force replaces those before it" {
  tables = Tables { tables: daily_tables(6, backdated: [2, 4]) }
  applied = List.filled_by(6, at => tables.applying_to(january(1), january(at + 1)).from.day)
  expect applied == [1, 2, 2, 4, 4, 4]
  expect tables.applying_to(january(5), january(6)).from == january(5)
}

test "a year can have 20 tables" {
  expect are_few_in_each_year(daily_tables(20)) and not are_few_in_each_year(daily_tables(21))
}
