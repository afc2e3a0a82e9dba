// The allowances that a worker claims or waives.
import ../samples { day, sample_tables, tables_with, tables_without_june }
import ../tables { RateTable, Tables }
import ./asking {
  amounts, each_kind, is_refused_for, nothing_paid, one_cent_paid, reply_for, through_june,
}

test "a second job can waive its allowances" {
  fields = `"pay":100000,"allowances":{"personal":false,"work":false}`
  reply = reply_for(fields, nothing_paid, date: "2027-01-25")
  expect reply.contains(`"pay_tax":10000,`) and reply.contains(`"allowances":[],`)
}

test "an optional allowance is only for those who claim it, under the tables that have it" {
  so_far = through_june
  unclaimed = reply_for(`"pay":500000`, so_far)
  expect unclaimed.contains(`"pay_tax":80800,`) and not unclaimed.contains("carer")
  same = each(`{}`, `{"carer":false}`, `{"work":true}`)
  expect reply_for(`"pay":500000,"allowances":` + same, so_far) == unclaimed

  fields = `"pay":500000,"allowances":{"carer":true}`
  claimed = reply_for(fields, so_far)
  expect claimed.contains(`"pay_tax":74800,`)
  expect claimed.split_text("table_from").map(part => part.count("carer")) == [0, 0, 1]
  expect reply_for(fields, nothing_paid, date: "2027-01-25").contains(`"pay_tax":76000,`)
}

test "a waiver covers every period of the totals" {
  expect reply_for(`"pay":500000,"allowances":{"personal":false}`, through_june)
    .contains(`"pay_tax":278817,`)
}

test "a choice of allowances covers a bonus on top, and working backward" {
  claimed = `"allowances":{"carer":true},`
  so_far = through_june
  expect reply_for(claimed + `"pay":500000,"bonus":1000000`, so_far).contains(`"bonus_tax":297200,`)
  expect reply_for(claimed + `"pay":500000,"take_home":1128000`, so_far, "gross_bonus")
    .contains(`"bonus":1000000,`)
  expect reply_for(claimed + `"take_home":425200`, so_far, "gross_pay").contains(`"pay":499987,`)
}

test "a waiver follows an allowance's name, so it stops working when a table renames it" {
  july = tables_with(`"personal"`, `"basic"`).tables[1]
  tables = Tables { tables: [sample_tables().tables[0], july] }
  (name, pay_tax) = each(("personal", 80_800), ("basic", 108_817))
  fields = `"pay":500000,"first_period":7,"allowances":{"NAME":false}`.replace("NAME", name)
  expect amounts(reply_for(fields, nothing_paid, tables: tables)).pay_tax == pay_tax
}

test "a name is known if another year's table has it, but only as it's spelled there" {
  [january, july] = sample_tables().tables else never
  next_year = RateTable { ..january, from: day("2028-01-01"), through: day("2028-12-31") }
  tables = Tables { tables: [january, july, next_year] }
  fields = `"pay":500000,"allowances":{"carer":true}`
  expect amounts(reply_for(fields, nothing_paid, date: "2028-01-20", tables: tables)).pay_tax
    == 76_000

  misspelled = fields.replace("carer", "Carer")
  reply = reply_for(misspelled, nothing_paid, date: "2028-01-20", tables: tables)
  expect is_refused_for("allowances.Carer", reply)
}

test "an allowance that's in no table is refused by name, and ranks as a wrong period does" {
  fields = `"pay":500000,"allowances":{"work":true,"child":` + each("true", "false") + "}"
  tables = each(sample_tables(), tables_without_june())
  expect is_refused_for("allowances.child", reply_for(fields, one_cent_paid, tables: tables))
  expect reply_for(fields, one_cent_paid, date: "2028-03-10").contains("no_table")
}

test "a name that no table could have is refused like any other, and a long one is cut short" {
  (name, shown) = each<(Text, Text)>(("", ""), ("é".repeat(500), "é".repeat(16) + "..."))
  fields = `"pay":500000,"allowances":{"NAME":true}`.replace("NAME", name)
  expect is_refused_for("allowances.{shown}", reply_for(fields, one_cent_paid))
  expect reply_for(fields, one_cent_paid, date: "2028-03-10").contains("no_table")
}

test "an allowance that's named like a status is refused like any other" {
  reply = reply_for(`"pay":500000,"allowances":{"too_short":false}`, one_cent_paid)
  expect is_refused_for("allowances.too_short", reply)
}

test "a choice of allowances that's malformed is refused" {
  (field, choices) = each(
    ("allowances", "null"),
    ("allowances", `["carer"]`),
    ("allowances.carer", `{"carer":null}`),
    ("allowances.carer", `{"carer":1}`),
  )
  (ask, paid) = each(each_kind)
  expect is_refused_for(field, reply_for(paid + `,"allowances":` + choices, one_cent_paid, ask))
}
