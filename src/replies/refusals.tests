// Which refusal is given when several apply.
import ../protocol { reply_to }
import ../samples { tables_with, tables_without_june }
import ../tables { RateTable, Tables }
import ./asking { is_refused_for, nothing_paid, one_cent_paid, reply_for }

test "a question with many mistakes is refused for each in turn, as they're mended" {
  [january, july] = tables_with("2027-06-30", "2027-06-29").tables else never
  tables = Tables { tables: [january, RateTable { ..july, pension: none }] }
  var question = `{"id":7,"ask":"withholding","date":"2028-07-20","frequency":"monthly","pay":0,`
    + `"bonus":1000000,"period":9,"allowances":{"zeta":true,"alpha":true},`
    + `"deductions":{"pension_rate":0.05},"year_to_date":{"pay":0,"pay_tax":0,"bonus":0,"year":2026}}`

  // Each row has what's refused, and the change to the question that mends it.
  turns = [
    ("bad_request", "year_to_date.year", `,"year":2026`, ""),
    ("bad_request", "year_to_date.pension", `"pay_tax":0`, `"pay_tax":0,"pension":0`),
    ("bad_request", "year_to_date.before_tax", `"pay_tax":0`, `"pay_tax":0,"before_tax":0`),
    ("no_table", "2028-07-20", "2028-07-20", "2027-07-20"),
    ("bad_request", "period", `"period":9`, `"period":7`),
    ("bad_request", "allowances.zeta", `"zeta":true,"alpha":true`, ""),
    ("bad_request", "deductions.pension_rate", `"pension_rate":0.05`, ""),
    ("bad_request", "pay_to_come", `"id":7`, `"id":7,"pay_to_come":500000`),
    ("bad_request", "first_period", `"id":7`, `"id":7,"first_period":1`),
    ("no_table", "2027-06-30", `"first_period":1`, `"first_period":7`),
  ]
  for (status, subject, before, after) in turns {
    reply = reply_to(tables, question.pad_end(1200)) else never
    if status == "no_table" {
      expect reply == "\{\"status\":\"no_table\",\"id\":7,\"date\":\"{subject}\"}"
    } else {
      expect is_refused_for(subject, reply)
    }

    question = question.replace(before, after)
  }

  reply = reply_to(tables, question.pad_end(1200)) else never
  expect reply.starts_with(`{"status":"ok",`) and reply.contains(`"bonus_tax":336200,`)
}

test "a missing field ranks after a payday with no table, and before an earlier period with none" {
  expect reply_for(`"pay":0,"bonus":500`, nothing_paid, date: "2028-03-10")
    == `{"status":"no_table","id":7,"date":"2028-03-10"}`

  tables = tables_without_june()
  expect is_refused_for(
    "pay_to_come",
    reply_for(`"pay":0,"bonus":500`, one_cent_paid, tables: tables),
  )
  expect is_refused_for("first_period", reply_for(`"pay":500`, nothing_paid, tables: tables))
}
