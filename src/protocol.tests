import ./answer { figures }
import ./deductions { PensionRule }
import ./replies/asking {
  Amounts, Shares, Totals, amounts, each_kind, is_refused_for, large_pension, new_totals,
  nothing_paid, nothing_paid_or_deducted, one_cent_paid, reply_for, shares, through_april_saving,
  through_february, through_june, through_june_deducted, usual_deductions,
}
import ./samples { sample_tables, tables_with, tables_without_june }
import ./tables { NoTable, RateTable }

const valid_question = `{"id":7,"ask":"gross_bonus","date":"2027-09-30","frequency":"weekly","period":40,"first_period":2,"pay":100000,"take_home":250000,"year_to_date":{"pay":3800000,"pay_tax":500000,"bonus":10000}}`

test "a damaged question gets a short enough reply in JSON, or none" (
  changes: [(u8, u8)],
  padding: u8,
) {
  var datagram = copy valid_question.bytes
  for (at, byte) in changes.first_items(3) { datagram[Int(at) % datagram.size] = byte }
  datagram.grow_by(4 * Int(padding), ' ')

  reply = reply_to(sample_tables(), datagram) else return
  expect reply.size <= 3 * datagram.size
  expect json.parse(reply).at("status").has_value()
  expect reply_to(sample_tables(), reply) is none
}

test "every well-formed question is answered or refused" (question: Question, day_of_year: u8) {
  text = json.encode(question)
  date = json.parse(text).at("date").text()
  in_2027 = samples.day("2027-04-01").plus_days(day_of_year) else never
  year = json.parse(text).at("year_to_date").at("year").opt_int() else 2027
  moved = text.replace(date, "{in_2027}").replace("\"year\":{year}", `"year":2027`)
  for datagram in [text, moved] {
    expect reply_to(sample_tables(), datagram.pad_end(1200)) is some(reply)
      and json.parse(reply).at("status").text() != "too_short"
  }
}

test "no kind of reply is answered, even if it's padded" (id: Int, message: Text) {
  found = figures(sample_tables(), json.decode_strict<Question>(valid_question))
  answer = each(
    Answer.ok(found),
    Answer.bad_request(Explanation { message: message + `","ask":"` }),
    Answer.no_table(NoTable { date: samples.day("2028-01-01") }),
    Answer.out_of_reach,
    Answer.too_short(Padding { pad_to: 1200 }),
  )
  expect reply_to(sample_tables(), encode(id, answer).pad_end(1200)) is none
}

test "a missing field ranks after a payday with no table, and before an earlier period with none" {
  expect reply_for(`"pay":0,"bonus":500`, nothing_paid, date: "2028-03-10")
    == `{"status":"no_table","id":7,"date":"2028-03-10"}`

  tables = tables_without_june()
  expect is_refused_for(
    "pay_to_come",
    reply_for(`"pay":0,"bonus":500`, one_cent_paid, tables: tables),
  )
  expect is_refused_for("first_period", reply_for(`"pay":500`, nothing_paid, tables: tables))
}

test "a second job can waive its allowances" {
  fields = `"pay":100000,"allowances":{"personal":false,"work":false}`
  reply = reply_for(fields, nothing_paid, date: "2027-01-25")
  expect reply.contains(`"pay_tax":10000,`) and reply.contains(`"allowances":[],`)
}

test "an optional allowance is only for those who claim it, under the tables that have it" {
  so_far = through_june
  unclaimed = reply_for(`"pay":500000`, so_far)
  expect unclaimed.contains(`"pay_tax":80800,`) and not unclaimed.contains("carer")
  same = each(`{}`, `{"carer":false}`, `{"work":true}`)
  expect reply_for(`"pay":500000,"allowances":` + same, so_far) == unclaimed

  fields = `"pay":500000,"allowances":{"carer":true}`
  claimed = reply_for(fields, so_far)
  expect claimed.contains(`"pay_tax":74800,`)
  expect claimed.split_text("table_from").map(part => part.count("carer")) == [0, 0, 1]
  expect reply_for(fields, nothing_paid, date: "2027-01-25").contains(`"pay_tax":76000,`)
}

test "a waiver covers every period of the totals" {
  expect reply_for(`"pay":500000,"allowances":{"personal":false}`, through_june)
    .contains(`"pay_tax":278817,`)
}

test "a choice of allowances covers a bonus on top, and working backward" {
  claimed = `"allowances":{"carer":true},`
  so_far = through_june
  expect reply_for(claimed + `"pay":500000,"bonus":1000000`, so_far).contains(`"bonus_tax":297200,`)
  expect reply_for(claimed + `"pay":500000,"take_home":1128000`, so_far, "gross_bonus")
    .contains(`"bonus":1000000,`)
  expect reply_for(claimed + `"take_home":425200`, so_far, "gross_pay").contains(`"pay":499987,`)
}

test "an allowance that's in no table is refused by name, and ranks as a wrong period does" {
  fields = `"pay":500000,"allowances":{"work":true,"child":` + each("true", "false") + "}"
  tables = each(sample_tables(), tables_without_june())
  expect is_refused_for("allowances.child", reply_for(fields, one_cent_paid, tables: tables))
  expect reply_for(fields, one_cent_paid, date: "2028-03-10").contains("no_table")
}

test "a name that no table could have is refused like any other, and a long one is cut short" {
  (name, shown) = each<(Text, Text)>(("", ""), ("é".repeat(500), "é".repeat(16) + "..."))
  fields = `"pay":500000,"allowances":{"NAME":true}`.replace("NAME", name)
  expect is_refused_for("allowances.{shown}", reply_for(fields, one_cent_paid))
  expect reply_for(fields, one_cent_paid, date: "2028-03-10").contains("no_table")
}

test "an allowance that's named like a status is refused like any other" {
  reply = reply_for(`"pay":500000,"allowances":{"too_short":false}`, one_cent_paid)
  expect is_refused_for("allowances.too_short", reply)
}

test "a choice of allowances that's malformed is refused" {
  (field, choices) = each(
    ("allowances", "null"),
    ("allowances", `["carer"]`),
    ("allowances.carer", `{"carer":null}`),
    ("allowances.carer", `{"carer":1}`),
  )
  (ask, paid) = each(each_kind)
  expect is_refused_for(field, reply_for(paid + `,"allowances":` + choices, one_cent_paid, ask))
}

test "a reply only has deductions and totals if its question had deductions, even empty ones" {
  without =
    reply_for(`"pay":500000,"allowances":` + each(`{}`, `{"carer":true}`), through_june_deducted)
  expect not without.contains("deducted") and not without.contains("year_to_date")

  after = Totals { ..through_june_deducted, pay: 3_500_000, pay_tax: 483_305, year: 2027 }
  added =
    `"deducted":{"pension":0,"before_tax":0,"after_tax":0},"year_to_date":` + json.encode(after)
  expect reply_for(`"pay":500000,"deductions":{}`, through_june_deducted)
    == reply_for(`"pay":500000`, through_june_deducted)
      .replace(`"pay_steps"`, added + `,"pay_steps"`)
}

const fixed_deductions = `"deductions":{"before_tax":15000,"after_tax":2000},`

test "one deduction comes off before tax, and the other after it" {
  reply = reply_for(fixed_deductions + `"pay":515000`, nothing_paid_or_deducted, date: "2027-01-25")
  expect reply.contains(`"pay_tax":76000,"bonus_tax":0,"withhold":76000,"take_home":422000,`)
  expect reply.contains(`"before_tax":15000,"after_tax":2000}`)

  after = Totals { pay: 515_000, pay_tax: 76_000, pension: 0, before_tax: 15_000, year: 2027 }
  expect reply.contains(json.encode(after))
}

test "the least pay that leaves a cent covers both deductions" {
  reply = reply_for(
    fixed_deductions + `"take_home":1`,
    nothing_paid_or_deducted,
    "gross_pay",
    "2027-01-25",
  )
  expect reply.contains(`"pay":17001,`) and reply.contains(`"is_least":true`)
}

test "deductions that are malformed are refused" {
  (field, asked) = each(
    ("deductions", "null"),
    ("deductions.pension_rate", `{"pension_rate":null}`),
    ("deductions.pension_rate", `{"pension_rate":-0.05}`),
    ("deductions.pension_rate", `{"pension_rate":1.000001}`),
    ("deductions.pension_rate", `{"pension_rate":0.0500001}`),
    ("deductions.before_tax", `{"before_tax":null}`),
    ("deductions.before_tax", `{"before_tax":-1}`),
    ("deductions.after_tax", `{"after_tax":null}`),
    ("deductions.after_tax", `{"after_tax":10000000001}`),
    ("deductions.dues", `{"dues":1}`),
  )
  (ask, paid) = each(each_kind)
  expect is_refused_for(
    field,
    reply_for(paid + `,"deductions":` + asked, through_june_deducted, ask),
  )
}

test "a pension is rounded to the cent" {
  (pay, pension) = each((500_009, 25_000), (500_010, 25_001))
  reply =
    reply_for(usual_deductions + `"pay":` + "{pay}", nothing_paid_or_deducted, date: "2027-01-25")
  expect shares(reply).pension == pension
}

test "a pension stops at the year's limit" {
  fields = large_pension + `"pay":500000`
  may = reply_for(fields, through_april_saving, date: "2027-05-25")
  expect shares(may) == Shares { pension: 100_000, pay_tax: 54_000, take_home: 346_000 }
  expect shares(reply_for(fields, new_totals(may), date: "2027-06-25"))
    == Shares { pay_tax: 76_000, take_home: 424_000 }

  over_limit = Totals { ..through_april_saving, pension: 700_000 }
  expect shares(reply_for(fields, over_limit, date: "2027-05-25"))
    == Shares { pay_tax: 32_000, take_home: 468_000 }
}

test "when the pay runs out, the bonus beside it isn't touched" {
  reply = reply_for(usual_deductions + `"pay":10000,"bonus":100000`, through_june_deducted)
  expect shares(reply) == Shares { pension: 500, before_tax: 9500, take_home: 76_000 }
  expect reply.contains(`"bonus_tax":24000,`)
  expect new_totals(reply) == Totals {
    pay: 3_010_000,
    pay_tax: 403_200,
    bonus: 100_000,
    pension: 150_500,
    before_tax: 99_500,
    year: 2027,
  }
}

test "tax that's catching up comes after the deductions before it, and before the other" {
  fields = usual_deductions + `"pay":500000`
  nearly_all = reply_for(fields, Totals { ..through_june_deducted, pay_tax: 15_400 })
  expect shares(nearly_all) == Shares {
    pension: 25_000,
    before_tax: 15_000,
    pay_tax: 459_000,
    after_tax: 1000,
    take_home: 0,
  }

  behind = reply_for(fields, Totals { ..through_june_deducted, pay_tax: 0 })
  expect shares(behind)
    == Shares { pension: 25_000, before_tax: 15_000, pay_tax: 460_000, take_home: 0 }
  expect behind.contains(`"owed":474400}`)
}

test "a gross pay leaves its promise after the deductions" {
  (pay, expected) = each(
    (
      517_863,
      Shares {
        pension: 25_893,
        before_tax: 15_000,
        pay_tax: 74_970,
        after_tax: 2000,
        take_home: 400_000,
      },
    ),
    (17_896, Shares { pension: 895, before_tax: 15_000, after_tax: 2000, take_home: 1 }),
    (0, Shares { take_home: 0 }),
  )
  fields = usual_deductions + "\"take_home\":{expected.take_home}"
  reply = reply_for(fields, through_june_deducted, "gross_pay")
  expect reply.contains(`"id":7,"pay":` + "{pay},") and reply.contains(`"is_least":true`)
  expect shares(reply) == expected
}

test "a gross pay's pension stops growing at the limit" {
  reply =
    reply_for(large_pension + `"take_home":350000`, through_april_saving, "gross_pay", "2027-05-25")
  expect reply.contains(`"pay":505118,`) and reply.contains(`"is_least":true`)
  expect shares(reply).pension == 100_000
}

test "a pension that takes all of each dollar is like steep tax, and the promise is still kept" {
  fields = `"deductions":{"pension_rate":1},"take_home":1`
  reply = reply_for(fields, nothing_paid_or_deducted, "gross_pay", "2027-01-25")
  expect shares(reply) == Shares { pension: 600_000, take_home: 1 }
  expect reply.contains(`"is_least":false`)
}

test "allowances and deductions can be used together" {
  fields = usual_deductions + `"allowances":{"carer":true},"pay":500000,"bonus":2000000`
  expect reply_for(fields, through_june_deducted).contains(`"pay_tax":65200,"bonus_tax":604800,`)
}

test "a table with no pension refuses a rate above 0, which ranks as a wrong period does" {
  tables = tables_with(`"pension": {"limit": 600000, "mode": "half_up"},`, "")
  fields = usual_deductions + `"pay":500000`
  expect is_refused_for(
    "deductions.pension_rate",
    reply_for(fields, through_june_deducted, tables: tables),
  )
  expect reply_for(fields, through_june_deducted, date: "2028-03-10", tables: tables)
    .contains("no_table")

  july = Tables { tables: [tables.tables[1]] }
  expect is_refused_for(
    "deductions.pension_rate",
    reply_for(fields, through_june_deducted, tables: july),
  )

  no_pension = fields.replace("0.05", "0")
  expect reply_for(no_pension, through_june_deducted, tables: tables)
    == reply_for(no_pension, through_june_deducted)
  expect reply_for(no_pension, through_june_deducted, tables: tables)
    .contains(`{"pension":0,"before_tax":15000,"after_tax":2000}`)
}

// The reply to working backward, without its `is_least`, which has to be true.
fn least_reply(fields: Str, so_far: Totals, ask: Str, date: Str = "2027-07-20") -> Text {
  reply = reply_for(fields, so_far, ask, date)
  expect reply.contains(`,"is_least":true`)
  reply.replace(`,"is_least":true`, "")
}

test "a gross pay is rounded up, and the whole reply is for the rounded pay" {
  (round_to, pay, pay_tax, take_home) = each(
    ("", 475_288, 75_288, 400_000),
    (`,"round_to":1`, 475_288, 75_288, 400_000),
    (`,"round_to":100`, 475_300, 75_288, 400_012),
    (`,"round_to":5000`, 480_000, 76_341, 403_659),
  )
  reply = least_reply(`"take_home":400000` + round_to, through_june, "gross_pay")
  expect amounts(reply) == Amounts { pay, pay_tax, take_home }
  expect reply.contains("\"pay_to_date\":{3_000_000 + pay},")
  expect reply == reply_for("\"pay\":{pay}", through_june)
}

test "a gross that's already a multiple stays as it is, and so does 0" {
  (promised, pay) = each((50_000, 50_000), (50_001, 50_100), (0, 0))
  fields = `"round_to":100,"take_home":` + "{promised}"
  expect amounts(least_reply(fields, nothing_paid, "gross_pay", "2027-01-25"))
    == Amounts { pay, pay_tax: 0, take_home: pay }
}

test "a round pay's deductions and totals are its own" {
  fields = usual_deductions + `"take_home":400000,"round_to":5000`
  reply = least_reply(fields, through_june_deducted, "gross_pay")
  expect amounts(reply).pay == 520_000
  expect shares(reply) == Shares {
    pension: 26_000,
    before_tax: 15_000,
    pay_tax: 75_425,
    after_tax: 2000,
    take_home: 401_575,
  }

  expect new_totals(reply) == Totals {
    pay: 3_520_000,
    pay_tax: 478_625,
    pension: 176_000,
    before_tax: 105_000,
    year: 2027,
  }
}

test "a gross bonus is rounded, and the pay beside it isn't" {
  fields = `"pay":500037,"round_to":10000,"take_home":`
  expect amounts(least_reply(fields + "519200", through_june, "gross_bonus")) == Amounts {
    pay: 500_037,
    bonus: 140_000,
    pay_tax: 80_800,
    bonus_tax: 33_600,
    take_home: 525_637,
  }

  expect amounts(least_reply(fields + "400000", through_june, "gross_bonus"))
    == Amounts { pay: 500_037, pay_tax: 80_800, take_home: 419_237 }
}

test "a bonus on its own check can be rounded" {
  fields = `"pay":0,"pay_to_come":500000,"take_home":100000,"round_to":100`
  expect amounts(least_reply(fields, through_february, "gross_bonus", "2027-03-10"))
    == Amounts { pay: 0, bonus: 128_300, pay_tax: 0, bonus_tax: 28_226, take_home: 100_074 }
}

test "a round figure never leaves less than was promised" {
  reply = least_reply(`"take_home":424001,"round_to":100`, nothing_paid, "gross_pay", "2027-01-25")
  expect amounts(reply) == Amounts { pay: 500_100, pay_tax: 76_022, take_home: 424_078 }
}

test "the largest round figure is the largest multiple that's allowed" {
  fields = `"take_home":6299900000,"round_to":`
  expect amounts(least_reply(fields + "1000000", through_june, "gross_pay"))
    == Amounts { pay: 10_000_000_000, pay_tax: 3_700_093_817, take_home: 6_299_906_183 }
  expect reply_for(fields + "700000", through_june, "gross_pay")
    == `{"status":"out_of_reach","id":7}`
}

test "a wrong figure to round to is refused, even on a payday with no table" {
  (ask, fields) = each(("gross_pay", `"take_home":1`), ("gross_bonus", `"pay":1,"take_home":1`))
  wrong = fields + `,"round_to":` + each("0", "-100", "1000001", "2.5", "null", `"100"`)
  date = each("2027-07-20", "2028-03-10")
  expect is_refused_for("round_to", reply_for(wrong, through_june, ask, date))
  expect reply_for(fields + `,"round_to":100`, through_june, ask, "2028-03-10")
    == `{"status":"no_table","id":7,"date":"2028-03-10"}`
}

test "a question about withholding has nothing to round" {
  expect is_refused_for("round_to", reply_for(`"pay":500000,"round_to":100`, through_june))
}

test "a backdated table doesn't correct earlier bonuses or pension contributions" {
  july = RateTable {
    ..sample_tables().tables[1],
    backdated: true,
    pension: PensionRule { limit: 100_000, mode: :half_up },
  }

  tables = Tables { tables: [sample_tables().tables[0], july] }
  (so_far, pay_tax) = each(
    (Totals { ..through_june, pension: 0 }, 109_600),
    (Totals { ..through_june, bonus: 1_000_000, pension: 0 }, 109_600),
    (Totals { pay: 3_000_000, pay_tax: 423_000, pension: 100_000 }, 118_590),
    (Totals { pay: 3_000_000, pay_tax: 423_000, pension: 150_000 }, 106_592),
  )
  expect amounts(reply_for(`"pay":500000`, so_far, tables: tables))
    == Amounts { pay: 500_000, pay_tax, take_home: 500_000 - pay_tax }
}

test "a question with many mistakes is refused for each in turn, as they're mended" {
  [january, july] = tables_with("2027-06-30", "2027-06-29").tables else never
  tables = Tables { tables: [january, RateTable { ..july, pension: none }] }
  var question = `{"id":7,"ask":"withholding","date":"2028-07-20","frequency":"monthly","pay":0,`
    + `"bonus":1000000,"period":9,"allowances":{"zeta":true,"alpha":true},`
    + `"deductions":{"pension_rate":0.05},"year_to_date":{"pay":0,"pay_tax":0,"bonus":0,"year":2026}}`

  // Each row has what's refused, and the change to the question that mends it.
  turns = [
    ("bad_request", "year_to_date.year", `,"year":2026`, ""),
    ("bad_request", "year_to_date.pension", `"pay_tax":0`, `"pay_tax":0,"pension":0`),
    ("bad_request", "year_to_date.before_tax", `"pay_tax":0`, `"pay_tax":0,"before_tax":0`),
    ("no_table", "2028-07-20", "2028-07-20", "2027-07-20"),
    ("bad_request", "period", `"period":9`, `"period":7`),
    ("bad_request", "allowances.zeta", `"zeta":true,"alpha":true`, ""),
    ("bad_request", "deductions.pension_rate", `"pension_rate":0.05`, ""),
    ("bad_request", "pay_to_come", `"id":7`, `"id":7,"pay_to_come":500000`),
    ("bad_request", "first_period", `"id":7`, `"id":7,"first_period":1`),
    ("no_table", "2027-06-30", `"first_period":1`, `"first_period":7`),
  ]
  for (status, subject, before, after) in turns {
    reply = reply_to(tables, question.pad_end(1200)) else never
    if status == "no_table" {
      expect reply == "\{\"status\":\"no_table\",\"id\":7,\"date\":\"{subject}\"}"
    } else {
      expect is_refused_for(subject, reply)
    }

    question = question.replace(before, after)
  }

  reply = reply_to(tables, question.pad_end(1200)) else never
  expect reply.starts_with(`{"status":"ok",`) and reply.contains(`"bonus_tax":336200,`)
}
