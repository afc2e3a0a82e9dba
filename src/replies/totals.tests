// The year's totals, in a question and in its reply.
import json
import ../calendar { Frequency }
import ../deductions { Deductions }
import ../money { Cents }
import ../samples { tables_with }
import ../tables { Tables }
import ./asking {
  Amounts, Shares, Totals, amounts, each_kind, empty_deductions, is_refused_for, new_totals,
  nothing_paid_or_deducted, one_cent_paid, reply_for, shares, through_december,
  through_july_deducted, through_june, through_june_deducted, through_november, totals_json,
  usual_deductions,
}

fn tables_through_2028() -> Tables { tables_with("2027-12-31", "2028-12-31") }

type DayOfTwoYears = Int where 0 <= it <= 730

test "each reply's totals are ready for the next question" {
  fields = usual_deductions + `"pay":500000`
  var so_far = nothing_paid_or_deducted
  for month in 1..=6 {
    reply = reply_for(fields, so_far, date: "2027-0{month}-25")
    expect shares(reply) == Shares {
      pension: 25_000,
      before_tax: 15_000,
      pay_tax: 67_200,
      after_tax: 2000,
      take_home: 390_800,
    }

    so_far = new_totals(reply)
  }

  expect so_far == Totals { ..through_june_deducted, year: 2027 }
  july = reply_for(fields, so_far, date: "2027-07-25")
  expect shares(july) == Shares {
    pension: 25_000,
    before_tax: 15_000,
    pay_tax: 71_200,
    after_tax: 2000,
    take_home: 386_800,
  }

  expect july.contains(`"pay_to_date":3220000,`)
  expect new_totals(july) == Totals { ..through_july_deducted, year: 2027 }
}

test "the year's pension and deductions before tax aren't taxed" {
  reply = reply_for(`"pay":500000`, through_june_deducted)
  expect reply.contains(`"pay_to_date":3260000,`)
  expect reply.contains(`"pay_tax":80105,"bonus_tax":0,"withhold":80105,"take_home":419895,`)
}

test "a reply's totals have its date's year, whether or not the question's did" {
  fields = empty_deductions + `"pay":500000`
  november = Totals { ..through_november, pension: 0, before_tax: 0 }
  december = Totals { ..through_december, pension: 0, before_tax: 0, year: 2027 }
  new_year = Totals { ..nothing_paid_or_deducted, year: 2028 }
  (date, so_far, expected) = each(
    ("2027-12-20", november, december),
    ("2027-12-20", Totals { ..november, year: 2027 }, december),
    ("2028-01-20", new_year, Totals { ..new_year, pay: 500_000, pay_tax: 80_800 }),
  )
  reply = reply_for(fields, so_far, date: date, tables: tables_through_2028())
  expect amounts(reply).pay_tax == 80_800 and new_totals(reply) == expected
}

test "tax that a check can't cover is caught up later, from totals that are accepted" {
  fields = empty_deductions + `"pay":500000`
  july = reply_for(fields, Totals { pay: 3_000_000, pension: 0, before_tax: 0 })
  expect amounts(july).pay_tax == 500_000
  expect new_totals(july)
    == Totals { pay: 3_500_000, pay_tax: 500_000, pension: 0, before_tax: 0, year: 2027 }
  expect amounts(reply_for(fields, totals_json(july), date: "2027-08-20")).pay_tax == 117_600
}

test "totals are accepted back after a check that had all of its pay taken" {
  fields = usual_deductions + `"pay":10000`
  july = reply_for(fields, Totals { pay: 3_000_000, pension: 0, before_tax: 3_000_000 })
  expect new_totals(july)
    == Totals { pay: 3_010_000, pension: 500, before_tax: 3_009_500, year: 2027 }
  expect shares(reply_for(fields, totals_json(july), date: "2027-08-20")) == shares(july)
}

test "totals are accepted just if their pay covers all that was taken from it" (
  pay_tax: u16,
  bonus: Cents,
  untaxed: [u16; 2],
  left: i8,
) {
  sent = untaxed[..each(0..=2)].map(amount => Int(amount))
  pay = Size.of(Int(pay_tax) + sent.sum() + left) else return
  so_far = Totals { pay, pay_tax, bonus, pension: sent.get(0), before_tax: sent.get(1) }
  reply = reply_for(`"pay":500000,"first_period":1`, so_far)
  if left >= 0 {
    expect reply.starts_with(`{"status":"ok",`)
  } else {
    expect is_refused_for("year_to_date", reply)
  }
}

test "totals with all of the pay taken out are accepted" {
  so_far = Totals { ..through_june_deducted, pay_tax: 2_760_000 }
  expect amounts(reply_for(`"pay":500000`, so_far))
    == Amounts { pay: 500_000, pay_tax: 0, take_home: 500_000 }
}

test "totals with more taken out than was paid are refused, even on a payday with no table" {
  so_far = each(
    Totals { pay: 456_000, pay_tax: 3_000_000 },
    Totals { ..through_june_deducted, pay_tax: 2_760_001 },
  )
  (ask, paid) = each(each_kind)
  date = each("2027-07-20", "2029-07-20")
  expect is_refused_for("year_to_date", reply_for(paid, so_far, ask, date))
}

test "the totals can't have had more deducted than was paid, even on a payday with no table" {
  date = each("2027-07-20", "2028-03-10")
  so_far = each(Totals { pay: 100, pension: 60, before_tax: 41 }, Totals { pay: 100, pension: 101 })
  expect is_refused_for("year_to_date", reply_for(`"pay":500`, so_far, date: date))
  expect reply_for(`"pay":500`, Totals { pay: 100, pension: 60, before_tax: 40 })
    .contains(`"pay_to_date":500,`)
}

test "a total that passes the largest amount is given exactly, but can't be sent back" {
  fields = empty_deductions + `"pay":100`
  july = reply_for(fields, Totals { ..nothing_paid_or_deducted, pay: 10_000_000_000 })
  expect amounts(july).pay_tax == 100 and new_totals(july).pay == 10_000_000_100
  expect is_refused_for(
    "year_to_date.pay",
    reply_for(fields, totals_json(july), date: "2027-08-20"),
  )
}

test "a new total that's null or out of range is refused" {
  total = each("pension", "before_tax")
  wrong = "\"{total}\":" + each("null", "-1", "10000000001")
  so_far = json.decode<json.RawJson>(json.encode(through_june).replace("}", ",{wrong}}"))
  (ask, paid) = each(each_kind)
  expect is_refused_for("year_to_date.{total}", reply_for(paid, so_far, ask))
}

test "deductions need both of their totals, even on a payday with no table" {
  date = each("2027-07-20", "2028-03-10")
  (ask, paid) = each(each_kind)
  fields = paid + `,"deductions":{}`
  expect is_refused_for("year_to_date.pension", reply_for(fields, one_cent_paid, ask, date))
  expect is_refused_for(
    "year_to_date.before_tax",
    reply_for(fields, Totals { pay: 1, pension: 0 }, ask, date),
  )
}

test "a reply's totals are taken all through its own year, and in no other" (
  days: [DayOfTwoYears; 2],
  frequency: Frequency,
  pay: Cents,
  bonus: Cents,
  asked: Deductions,
) {
  tables = tables_through_2028()
  dates = days.map(at => samples.day("2027-01-01").plus_days(at) else never)
  fields = `"first_period":1,"pay_to_come":0,`
    + "\"pay\":{pay},\"bonus\":{bonus},\"deductions\":{json.encode(asked)}"
  sent = totals_json(
    reply_for(fields, nothing_paid_or_deducted, "withholding", "{dates[0]}", frequency.name, tables)
  )

  (ask, paid) = each(each_kind)
  reply = reply_for(`"first_period":1,` + paid, sent, ask, "{dates[1]}", frequency.name, tables)
  if dates[0].year == dates[1].year {
    expect reply.starts_with(`{"status":"ok",`)
  } else {
    expect is_refused_for("year_to_date.year", reply)
  }
}

test "December's totals are refused in January, and the terminal is told to start again" {
  so_far = Totals { ..through_november, pension: 0, before_tax: 0 }
  december = reply_for(empty_deductions + `"pay":500000`, so_far, date: "2027-12-20")
  (ask, paid) = each(each_kind)
  fields = each<Text>("", empty_deductions) + paid
  january =
    reply_for(fields, totals_json(december), ask, "2028-01-20", tables: tables_through_2028())
  expect is_refused_for("year_to_date.year", january)
  expect january.contains("start again from 0 on 1 January")
}

test "totals with no year are taken on trust" {
  so_far = Totals { ..through_december, pension: 0, before_tax: 0 }
  expect reply_for(`"pay":500000`, so_far, date: "2028-01-20", tables: tables_through_2028())
    .contains(`"pay_tax":500000,`)
}

test "a year that's anything but the date's is refused" {
  year = each("2027", "2029", "0", "-2028", "2028.5", "null", `"2028"`, "9".repeat(30))
  text = json.encode(Totals { ..nothing_paid_or_deducted, year: 2028 }).replace("2028", year)
  so_far = json.decode<json.RawJson>(text)
  (ask, paid) = each(each_kind)
  reply = reply_for(paid, so_far, ask, "2028-01-20", tables: tables_through_2028())
  expect is_refused_for("year_to_date.year", reply)
}

test "another year's totals are refused before a payday with no table, and a missing total" {
  (ask, paid) = each(each_kind)
  expect is_refused_for(
    "year_to_date.year",
    reply_for(paid, Totals { ..nothing_paid_or_deducted, year: 2028 }, ask, "2029-01-20"),
  )
  expect reply_for(paid, Totals { ..nothing_paid_or_deducted, year: 2029 }, ask, "2029-01-20")
    == `{"status":"no_table","id":7,"date":"2029-01-20"}`

  so_far = Totals { pay: 0, year: 2026 }
  expect is_refused_for("year_to_date.year", reply_for(empty_deductions + paid, so_far, ask))
}
