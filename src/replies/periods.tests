// The fields `period` and `first_period`.
import ../calendar { Frequency }
import ../samples { tables_without_june }
import ./asking {
  Totals, amounts, each_kind, is_refused_for, nothing_paid, reply_for, through_december,
  through_june, through_november,
}

test "an extra check in December shares its period" {
  fields = `"pay":500000` + each("", `,"period":12`)
  expect amounts(reply_for(fields, through_december, date: "2027-12-20")).pay_tax == 153_100
}

test "a payroll that's a period ahead of the calendar can reach the year's last" {
  through_week_52 = Totals { pay: 5_980_000, pay_tax: 937_300 }
  (frequency, date, fields, so_far, pay_tax) = each(
    ("weekly", "2027-12-30", `"pay":115000,"period":53`, through_week_52, 18_554),
    ("weekly", "2027-12-31", `"pay":115000,"period":53`, through_week_52, 18_554),
    ("biweekly", "2027-12-31", `"pay":230000,"period":27`, through_week_52, 38_208),
    ("monthly", "2027-11-30", `"pay":500000,"period":12`, through_november, 80_800),
  )
  expect amounts(reply_for(fields, so_far, date: date, frequency: frequency)).pay_tax == pay_tax
}

test "a period after the year's last is refused, and the refusal names the last" {
  (frequency, date, period, last) = each(
    ("monthly", "2027-12-20", 13, 12),
    ("semimonthly", "2027-12-20", 25, 24),
    ("quarterly", "2027-12-20", 5, 4),
    ("yearly", "2027-12-20", 2, 1),
    ("biweekly", "2027-12-31", 28, 27),
    ("weekly", "2027-12-31", 54, 53),
  )
  (ask, paid) = each(each_kind)
  reply = reply_for(paid + ",\"period\":{period}", through_december, ask, date, frequency)
  expect is_refused_for("period", reply) and reply.contains(" {last}")
}

test "a period that's far beyond the year's last, or the date's, is told the last too" {
  frequency = each(Frequency.all)
  fields = `"pay":500000,"period":` + "{each(frequency.last_period + 1, 54, 1000)}"
  reply = reply_for(fields, through_june, frequency: frequency.name)
  expect is_refused_for("period", reply)
  expect reply.contains("after {frequency.last_period},")
    or reply.contains(" {frequency.last_period} for {frequency.name}")
}

test "a period after the year's last ranks as other wrong periods do" {
  fields = `"pay":500000,"period":13`
  expect reply_for(fields, through_june, date: "2029-12-20")
    == `{"status":"no_table","id":7,"date":"2029-12-20"}`

  tables = tables_without_june()
  unknown = fields + `,"allowances":{"child":true}`
  expect is_refused_for(
    "period",
    reply_for(unknown, nothing_paid, date: "2027-12-20", tables: tables),
  )
}

test "a period number outside 1 to 53 is refused, even on a payday with no table" {
  field = each("period", "first_period")
  (ask, paid) = each(each_kind)
  fields = paid + ",\"{field}\":"
  expect is_refused_for(field, reply_for(fields + each("0", "54"), through_june, ask, "2029-12-20"))
  expect reply_for(fields + "53", through_june, ask, "2029-12-20").contains("no_table")
}

test "a first paycheck after the first period has to say when the worker started" {
  date = "2027-12-30"
  (ask, fields) = each(each_kind)
  expect is_refused_for(
    "first_period",
    reply_for(fields, Totals { pay: 0, bonus: each(0, 100_000) }, ask, date),
  )
}

test "a first period that's sent is taken on trust" {
  date = "2027-12-30"
  expect reply_for(`"pay":500000,"first_period":12`, nothing_paid, date: date)
    .contains(`"pay_tax":80800,`)
  expect reply_for(`"pay":500000,"first_period":1`, nothing_paid, date: date)
    .contains(`"pay_tax":0,`)
}

test "it's the payroll's own period that decides whether a first period is needed" {
  expect reply_for(`"pay":500000,"period":1`, nothing_paid, date: "2027-02-01")
    .contains(`"pay_tax":76000,`)
  (fields, date) = each((`"pay":500000`, "2027-02-01"), (`"pay":500000,"period":2`, "2027-01-31"))
  expect is_refused_for("first_period", reply_for(fields, nothing_paid, date: date))
}

test "a null period is the date's, but a null first period is refused" {
  so_far = through_june
  expect reply_for(`"pay":500000,"period":null`, so_far) == reply_for(`"pay":500000`, so_far)
  expect is_refused_for("first_period", reply_for(`"pay":500000,"first_period":null`, so_far))
}
