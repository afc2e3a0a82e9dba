import ./answer { figures }
import ./deductions { PensionRule }
import ./replies/asking {
  Amounts, Shares, Totals, amounts, is_refused_for, new_totals, nothing_paid, one_cent_paid,
  reply_for, shares, through_february, through_june, through_june_deducted, usual_deductions,
}
import ./samples { sample_tables, tables_with, tables_without_june }
import ./tables { NoTable, RateTable }

const valid_question = `{"id":7,"ask":"gross_bonus","date":"2027-09-30","frequency":"weekly","period":40,"first_period":2,"pay":100000,"take_home":250000,"year_to_date":{"pay":3800000,"pay_tax":500000,"bonus":10000}}`

test "a damaged question gets a short enough reply in JSON, or none" (
  changes: [(u8, u8)],
  padding: u8,
) {
  var datagram = copy valid_question.bytes
  for (at, byte) in changes.first_items(3) { datagram[Int(at) % datagram.size] = byte }
  datagram.grow_by(4 * Int(padding), ' ')

  reply = reply_to(sample_tables(), datagram) else return
  expect reply.size <= 3 * datagram.size
  expect json.parse(reply).at("status").has_value()
  expect reply_to(sample_tables(), reply) is none
}

test "every well-formed question is answered or refused" (question: Question, day_of_year: u8) {
  text = json.encode(question)
  date = json.parse(text).at("date").text()
  in_2027 = samples.day("2027-04-01").plus_days(day_of_year) else never
  year = json.parse(text).at("year_to_date").at("year").opt_int() else 2027
  moved = text.replace(date, "{in_2027}").replace("\"year\":{year}", `"year":2027`)
  for datagram in [text, moved] {
    expect reply_to(sample_tables(), datagram.pad_end(1200)) is some(reply)
      and json.parse(reply).at("status").text() != "too_short"
  }
}

test "no kind of reply is answered, even if it's padded" (id: Int, message: Text) {
  found = figures(sample_tables(), json.decode_strict<Question>(valid_question))
  answer = each(
    Answer.ok(found),
    Answer.bad_request(Explanation { message: message + `","ask":"` }),
    Answer.no_table(NoTable { date: samples.day("2028-01-01") }),
    Answer.out_of_reach,
    Answer.too_short(Padding { pad_to: 1200 }),
  )
  expect reply_to(sample_tables(), encode(id, answer).pad_end(1200)) is none
}

test "a missing field ranks after a payday with no table, and before an earlier period with none" {
  expect reply_for(`"pay":0,"bonus":500`, nothing_paid, date: "2028-03-10")
    == `{"status":"no_table","id":7,"date":"2028-03-10"}`

  tables = tables_without_june()
  expect is_refused_for(
    "pay_to_come",
    reply_for(`"pay":0,"bonus":500`, one_cent_paid, tables: tables),
  )
  expect is_refused_for("first_period", reply_for(`"pay":500`, nothing_paid, tables: tables))
}

// The reply to working backward, without its `is_least`, which has to be true.
fn least_reply(fields: Str, so_far: Totals, ask: Str, date: Str = "2027-07-20") -> Text {
  reply = reply_for(fields, so_far, ask, date)
  expect reply.contains(`,"is_least":true`)
  reply.replace(`,"is_least":true`, "")
}

test "a gross pay is rounded up, and the whole reply is for the rounded pay" {
  (round_to, pay, pay_tax, take_home) = each(
    ("", 475_288, 75_288, 400_000),
    (`,"round_to":1`, 475_288, 75_288, 400_000),
    (`,"round_to":100`, 475_300, 75_288, 400_012),
    (`,"round_to":5000`, 480_000, 76_341, 403_659),
  )
  reply = least_reply(`"take_home":400000` + round_to, through_june, "gross_pay")
  expect amounts(reply) == Amounts { pay, pay_tax, take_home }
  expect reply.contains("\"pay_to_date\":{3_000_000 + pay},")
  expect reply == reply_for("\"pay\":{pay}", through_june)
}

test "a gross that's already a multiple stays as it is, and so does 0" {
  (promised, pay) = each((50_000, 50_000), (50_001, 50_100), (0, 0))
  fields = `"round_to":100,"take_home":` + "{promised}"
  expect amounts(least_reply(fields, nothing_paid, "gross_pay", "2027-01-25"))
    == Amounts { pay, pay_tax: 0, take_home: pay }
}

test "a round pay's deductions and totals are its own" {
  fields = usual_deductions + `"take_home":400000,"round_to":5000`
  reply = least_reply(fields, through_june_deducted, "gross_pay")
  expect amounts(reply).pay == 520_000
  expect shares(reply) == Shares {
    pension: 26_000,
    before_tax: 15_000,
    pay_tax: 75_425,
    after_tax: 2000,
    take_home: 401_575,
  }

  expect new_totals(reply) == Totals {
    pay: 3_520_000,
    pay_tax: 478_625,
    pension: 176_000,
    before_tax: 105_000,
    year: 2027,
  }
}

test "a gross bonus is rounded, and the pay beside it isn't" {
  fields = `"pay":500037,"round_to":10000,"take_home":`
  expect amounts(least_reply(fields + "519200", through_june, "gross_bonus")) == Amounts {
    pay: 500_037,
    bonus: 140_000,
    pay_tax: 80_800,
    bonus_tax: 33_600,
    take_home: 525_637,
  }

  expect amounts(least_reply(fields + "400000", through_june, "gross_bonus"))
    == Amounts { pay: 500_037, pay_tax: 80_800, take_home: 419_237 }
}

test "a bonus on its own check can be rounded" {
  fields = `"pay":0,"pay_to_come":500000,"take_home":100000,"round_to":100`
  expect amounts(least_reply(fields, through_february, "gross_bonus", "2027-03-10"))
    == Amounts { pay: 0, bonus: 128_300, pay_tax: 0, bonus_tax: 28_226, take_home: 100_074 }
}

test "a round figure never leaves less than was promised" {
  reply = least_reply(`"take_home":424001,"round_to":100`, nothing_paid, "gross_pay", "2027-01-25")
  expect amounts(reply) == Amounts { pay: 500_100, pay_tax: 76_022, take_home: 424_078 }
}

test "the largest round figure is the largest multiple that's allowed" {
  fields = `"take_home":6299900000,"round_to":`
  expect amounts(least_reply(fields + "1000000", through_june, "gross_pay"))
    == Amounts { pay: 10_000_000_000, pay_tax: 3_700_093_817, take_home: 6_299_906_183 }
  expect reply_for(fields + "700000", through_june, "gross_pay")
    == `{"status":"out_of_reach","id":7}`
}

test "a wrong figure to round to is refused, even on a payday with no table" {
  (ask, fields) = each(("gross_pay", `"take_home":1`), ("gross_bonus", `"pay":1,"take_home":1`))
  wrong = fields + `,"round_to":` + each("0", "-100", "1000001", "2.5", "null", `"100"`)
  date = each("2027-07-20", "2028-03-10")
  expect is_refused_for("round_to", reply_for(wrong, through_june, ask, date))
  expect reply_for(fields + `,"round_to":100`, through_june, ask, "2028-03-10")
    == `{"status":"no_table","id":7,"date":"2028-03-10"}`
}

test "a question about withholding has nothing to round" {
  expect is_refused_for("round_to", reply_for(`"pay":500000,"round_to":100`, through_june))
}

test "a backdated table doesn't correct earlier bonuses or pension contributions" {
  july = RateTable {
    ..sample_tables().tables[1],
    backdated: true,
    pension: PensionRule { limit: 100_000, mode: :half_up },
  }

  tables = Tables { tables: [sample_tables().tables[0], july] }
  (so_far, pay_tax) = each(
    (Totals { ..through_june, pension: 0 }, 109_600),
    (Totals { ..through_june, bonus: 1_000_000, pension: 0 }, 109_600),
    (Totals { pay: 3_000_000, pay_tax: 423_000, pension: 100_000 }, 118_590),
    (Totals { pay: 3_000_000, pay_tax: 423_000, pension: 150_000 }, 106_592),
  )
  expect amounts(reply_for(`"pay":500000`, so_far, tables: tables))
    == Amounts { pay: 500_000, pay_tax, take_home: 500_000 - pay_tax }
}

test "a question with many mistakes is refused for each in turn, as they're mended" {
  [january, july] = tables_with("2027-06-30", "2027-06-29").tables else never
  tables = Tables { tables: [january, RateTable { ..july, pension: none }] }
  var question = `{"id":7,"ask":"withholding","date":"2028-07-20","frequency":"monthly","pay":0,`
    + `"bonus":1000000,"period":9,"allowances":{"zeta":true,"alpha":true},`
    + `"deductions":{"pension_rate":0.05},"year_to_date":{"pay":0,"pay_tax":0,"bonus":0,"year":2026}}`

  // Each row has what's refused, and the change to the question that mends it.
  turns = [
    ("bad_request", "year_to_date.year", `,"year":2026`, ""),
    ("bad_request", "year_to_date.pension", `"pay_tax":0`, `"pay_tax":0,"pension":0`),
    ("bad_request", "year_to_date.before_tax", `"pay_tax":0`, `"pay_tax":0,"before_tax":0`),
    ("no_table", "2028-07-20", "2028-07-20", "2027-07-20"),
    ("bad_request", "period", `"period":9`, `"period":7`),
    ("bad_request", "allowances.zeta", `"zeta":true,"alpha":true`, ""),
    ("bad_request", "deductions.pension_rate", `"pension_rate":0.05`, ""),
    ("bad_request", "pay_to_come", `"id":7`, `"id":7,"pay_to_come":500000`),
    ("bad_request", "first_period", `"id":7`, `"id":7,"first_period":1`),
    ("no_table", "2027-06-30", `"first_period":1`, `"first_period":7`),
  ]
  for (status, subject, before, after) in turns {
    reply = reply_to(tables, question.pad_end(1200)) else never
    if status == "no_table" {
      expect reply == "\{\"status\":\"no_table\",\"id\":7,\"date\":\"{subject}\"}"
    } else {
      expect is_refused_for(subject, reply)
    }

    question = question.replace(before, after)
  }

  reply = reply_to(tables, question.pad_end(1200)) else never
  expect reply.starts_with(`{"status":"ok",`) and reply.contains(`"bonus_tax":336200,`)
}
