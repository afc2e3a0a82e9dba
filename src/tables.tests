import ./samples { day, sample_tables, tables_with }

// Says why the sample tables are refused after this change.
fn refusal(before: Str, after: Str) -> Text {
  _ = tables_with(before, after) catch e { return "{e}" }
  "accepted"
}

test "a table is in force from its first day through its last, and on no other" {
  tables = sample_tables()
  expect tables.in_force(day("2027-01-01")).covers(day("2027-01-01"))
  expect tables.in_force(day("2027-12-31")).covers(day("2027-12-31"))
  expect tables.in_force(day("2026-12-31")) fails NoTable { .. }
  expect tables.in_force(day("2028-01-01")) fails NoTable { .. }
}

test "tables that make no sense are refused" {
  expect refusal(`"2027-12-31"`, `"2026-12-31"`).contains("can't end before it begins")
  expect refusal(`"over": 0,`, `"over": 1,`).contains("begin at 0 and rise")
  expect refusal(`"over": 5000000,`, `"over": 1000000,`).contains("begin at 0 and rise")
  expect refusal(`"rate": 0.5`, `"rate": 0.5, "floor": 1000001`).contains("floor above its amount")
  expect refusal("0.37", "37").contains("rate")
  expect refusal("0.37", "0.3700001").contains("rate")
  expect refusal(`"cents": 1,`, `"cents": 0,`).contains("cents")
  expect refusal(`"tax_to_date"`, `"tax_todate"`).contains("rounding")
}
