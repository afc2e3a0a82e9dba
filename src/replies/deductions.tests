// Pensions, and fixed deductions before and after tax.
import json
import ../samples { tables_with }
import ../tables { Tables }
import ./asking {
  Shares, Totals, each_kind, empty_deductions, is_refused_for, large_pension, new_totals,
  nothing_paid_or_deducted, reply_for, shares, through_april_saving, through_june_deducted,
  totals_json, usual_deductions,
}

const fixed_deductions = `"deductions":{"before_tax":15000,"after_tax":2000},`

test "a reply only has deductions and totals if its question had deductions, even empty ones" {
  without =
    reply_for(`"pay":500000,"allowances":` + each(`{}`, `{"carer":true}`), through_june_deducted)
  expect not without.contains("deducted") and not without.contains("year_to_date")

  after = Totals { ..through_june_deducted, pay: 3_500_000, pay_tax: 483_305, year: 2027 }
  added =
    `"deducted":{"pension":0,"before_tax":0,"after_tax":0},"year_to_date":` + json.encode(after)
  expect reply_for(`"pay":500000,"deductions":{}`, through_june_deducted)
    == reply_for(`"pay":500000`, through_june_deducted)
      .replace(`"pay_steps"`, added + `,"pay_steps"`)
}

test "one deduction comes off before tax, and the other after it" {
  reply = reply_for(fixed_deductions + `"pay":515000`, nothing_paid_or_deducted, date: "2027-01-25")
  expect reply.contains(`"pay_tax":76000,"bonus_tax":0,"withhold":76000,"take_home":422000,`)
  expect reply.contains(`"before_tax":15000,"after_tax":2000}`)

  after = Totals { pay: 515_000, pay_tax: 76_000, pension: 0, before_tax: 15_000, year: 2027 }
  expect reply.contains(json.encode(after))
}

test "fixed deductions are taken from each check of a period's pay that they're sent with" {
  pay = `"pay":250000`
  first = reply_for(fixed_deductions + pay, nothing_paid_or_deducted, date: "2027-01-10")
  expect shares(first)
    == Shares { before_tax: 15_000, pay_tax: 17_700, after_tax: 2000, take_home: 215_300 }

  again = reply_for(fixed_deductions + pay, totals_json(first), date: "2027-01-25")
  expect shares(again)
    == Shares { before_tax: 15_000, pay_tax: 51_700, after_tax: 2000, take_home: 181_300 }

  once = reply_for(empty_deductions + pay, totals_json(first), date: "2027-01-25")
  expect shares(once) == Shares { pay_tax: 55_000, take_home: 195_000 }
}

test "a pension is rounded to the cent" {
  (pay, pension) = each((500_009, 25_000), (500_010, 25_001))
  reply =
    reply_for(usual_deductions + `"pay":` + "{pay}", nothing_paid_or_deducted, date: "2027-01-25")
  expect shares(reply).pension == pension
}

test "a pension stops at the year's limit" {
  fields = large_pension + `"pay":500000`
  may = reply_for(fields, through_april_saving, date: "2027-05-25")
  expect shares(may) == Shares { pension: 100_000, pay_tax: 54_000, take_home: 346_000 }
  expect shares(reply_for(fields, new_totals(may), date: "2027-06-25"))
    == Shares { pay_tax: 76_000, take_home: 424_000 }

  over_limit = Totals { ..through_april_saving, pension: 700_000 }
  expect shares(reply_for(fields, over_limit, date: "2027-05-25"))
    == Shares { pay_tax: 32_000, take_home: 468_000 }
}

test "when the pay runs out, the bonus beside it isn't touched" {
  reply = reply_for(usual_deductions + `"pay":10000,"bonus":100000`, through_june_deducted)
  expect shares(reply) == Shares { pension: 500, before_tax: 9500, take_home: 76_000 }
  expect reply.contains(`"bonus_tax":24000,`)
  expect new_totals(reply) == Totals {
    pay: 3_010_000,
    pay_tax: 403_200,
    bonus: 100_000,
    pension: 150_500,
    before_tax: 99_500,
    year: 2027,
  }
}

test "tax that's catching up comes after the deductions before it, and before the other" {
  fields = usual_deductions + `"pay":500000`
  nearly_all = reply_for(fields, Totals { ..through_june_deducted, pay_tax: 15_400 })
  expect shares(nearly_all) == Shares {
    pension: 25_000,
    before_tax: 15_000,
    pay_tax: 459_000,
    after_tax: 1000,
    take_home: 0,
  }

  behind = reply_for(fields, Totals { ..through_june_deducted, pay_tax: 0 })
  expect shares(behind)
    == Shares { pension: 25_000, before_tax: 15_000, pay_tax: 460_000, take_home: 0 }
  expect behind.contains(`"owed":474400}`)
}

test "allowances and deductions can be used together" {
  fields = usual_deductions + `"allowances":{"carer":true},"pay":500000,"bonus":2000000`
  expect reply_for(fields, through_june_deducted).contains(`"pay_tax":65200,"bonus_tax":604800,`)
}

test "the least pay that leaves a cent covers both deductions" {
  reply = reply_for(
    fixed_deductions + `"take_home":1`,
    nothing_paid_or_deducted,
    "gross_pay",
    "2027-01-25",
  )
  expect reply.contains(`"pay":17001,`) and reply.contains(`"is_least":true`)
}

test "a gross pay leaves its promise after the deductions" {
  (pay, expected) = each(
    (
      517_863,
      Shares {
        pension: 25_893,
        before_tax: 15_000,
        pay_tax: 74_970,
        after_tax: 2000,
        take_home: 400_000,
      },
    ),
    (17_896, Shares { pension: 895, before_tax: 15_000, after_tax: 2000, take_home: 1 }),
    (0, Shares { take_home: 0 }),
  )
  fields = usual_deductions + "\"take_home\":{expected.take_home}"
  reply = reply_for(fields, through_june_deducted, "gross_pay")
  expect reply.contains(`"id":7,"pay":` + "{pay},") and reply.contains(`"is_least":true`)
  expect shares(reply) == expected
}

test "a gross pay's pension stops growing at the limit" {
  reply =
    reply_for(large_pension + `"take_home":350000`, through_april_saving, "gross_pay", "2027-05-25")
  expect reply.contains(`"pay":505118,`) and reply.contains(`"is_least":true`)
  expect shares(reply).pension == 100_000
}

test "a pension that takes all of each dollar is like steep tax, and the promise is still kept" {
  fields = `"deductions":{"pension_rate":1},"take_home":1`
  reply = reply_for(fields, nothing_paid_or_deducted, "gross_pay", "2027-01-25")
  expect shares(reply) == Shares { pension: 600_000, take_home: 1 }
  expect reply.contains(`"is_least":false`)
}

test "deductions that are malformed are refused" {
  (field, asked) = each(
    ("deductions", "null"),
    ("deductions.pension_rate", `{"pension_rate":null}`),
    ("deductions.pension_rate", `{"pension_rate":-0.05}`),
    ("deductions.pension_rate", `{"pension_rate":1.000001}`),
    ("deductions.pension_rate", `{"pension_rate":0.0500001}`),
    ("deductions.before_tax", `{"before_tax":null}`),
    ("deductions.before_tax", `{"before_tax":-1}`),
    ("deductions.after_tax", `{"after_tax":null}`),
    ("deductions.after_tax", `{"after_tax":10000000001}`),
    ("deductions.dues", `{"dues":1}`),
  )
  (ask, paid) = each(each_kind)
  expect is_refused_for(
    field,
    reply_for(paid + `,"deductions":` + asked, through_june_deducted, ask),
  )
}

test "a table with no pension refuses a rate above 0, which ranks as a wrong period does" {
  tables = tables_with(`"pension": {"limit": 600000, "mode": "half_up"},`, "")
  fields = usual_deductions + `"pay":500000`
  expect is_refused_for(
    "deductions.pension_rate",
    reply_for(fields, through_june_deducted, tables: tables),
  )
  expect reply_for(fields, through_june_deducted, date: "2028-03-10", tables: tables)
    .contains("no_table")

  july = Tables { tables: [tables.tables[1]] }
  expect is_refused_for(
    "deductions.pension_rate",
    reply_for(fields, through_june_deducted, tables: july),
  )

  no_pension = fields.replace("0.05", "0")
  expect reply_for(no_pension, through_june_deducted, tables: tables)
    == reply_for(no_pension, through_june_deducted)
  expect reply_for(no_pension, through_june_deducted, tables: tables)
    .contains(`{"pension":0,"before_tax":15000,"after_tax":2000}`)
}
