// Working backward to a round figure.
import ./asking {
  Amounts, Shares, Totals, amounts, is_refused_for, new_totals, nothing_paid, reply_for, shares,
  through_february, through_june, through_june_deducted, usual_deductions,
}

// The reply to working backward, without its `is_least`, which has to be true.
fn least_reply(fields: Str, so_far: Totals, ask: Str, date: Str = "2027-07-20") -> Text {
  reply = reply_for(fields, so_far, ask, date)
  expect reply.contains(`,"is_least":true`)
  reply.replace(`,"is_least":true`, "")
}

test "a gross pay is rounded up, and the whole reply is for the rounded pay" {
  (round_to, pay, pay_tax, take_home) = each(
    ("", 475_288, 75_288, 400_000),
    (`,"round_to":1`, 475_288, 75_288, 400_000),
    (`,"round_to":100`, 475_300, 75_288, 400_012),
    (`,"round_to":5000`, 480_000, 76_341, 403_659),
  )
  reply = least_reply(`"take_home":400000` + round_to, through_june, "gross_pay")
  expect amounts(reply) == Amounts { pay, pay_tax, take_home }
  expect reply.contains("\"pay_to_date\":{3_000_000 + pay},")
  expect reply == reply_for("\"pay\":{pay}", through_june)
}

test "a gross that's already a multiple stays as it is, and so does 0" {
  (promised, pay) = each((50_000, 50_000), (50_001, 50_100), (0, 0))
  fields = `"round_to":100,"take_home":` + "{promised}"
  expect amounts(least_reply(fields, nothing_paid, "gross_pay", "2027-01-25"))
    == Amounts { pay, pay_tax: 0, take_home: pay }
}

test "a round pay's deductions and totals are its own" {
  fields = usual_deductions + `"take_home":400000,"round_to":5000`
  reply = least_reply(fields, through_june_deducted, "gross_pay")
  expect amounts(reply).pay == 520_000
  expect shares(reply) == Shares {
    pension: 26_000,
    before_tax: 15_000,
    pay_tax: 75_425,
    after_tax: 2000,
    take_home: 401_575,
  }

  expect new_totals(reply) == Totals {
    pay: 3_520_000,
    pay_tax: 478_625,
    pension: 176_000,
    before_tax: 105_000,
    year: 2027,
  }
}

test "a gross bonus is rounded, and the pay beside it isn't" {
  fields = `"pay":500037,"round_to":10000,"take_home":`
  expect amounts(least_reply(fields + "519200", through_june, "gross_bonus")) == Amounts {
    pay: 500_037,
    bonus: 140_000,
    pay_tax: 80_800,
    bonus_tax: 33_600,
    take_home: 525_637,
  }

  expect amounts(least_reply(fields + "400000", through_june, "gross_bonus"))
    == Amounts { pay: 500_037, pay_tax: 80_800, take_home: 419_237 }
}

test "a bonus on its own check can be rounded" {
  fields = `"pay":0,"pay_to_come":500000,"take_home":100000,"round_to":100`
  expect amounts(least_reply(fields, through_february, "gross_bonus", "2027-03-10"))
    == Amounts { pay: 0, bonus: 128_300, pay_tax: 0, bonus_tax: 28_226, take_home: 100_074 }
}

test "a round figure never leaves less than was promised" {
  reply = least_reply(`"take_home":424001,"round_to":100`, nothing_paid, "gross_pay", "2027-01-25")
  expect amounts(reply) == Amounts { pay: 500_100, pay_tax: 76_022, take_home: 424_078 }
}

test "the largest round figure is the largest multiple that's allowed" {
  fields = `"take_home":6299900000,"round_to":`
  expect amounts(least_reply(fields + "1000000", through_june, "gross_pay"))
    == Amounts { pay: 10_000_000_000, pay_tax: 3_700_093_817, take_home: 6_299_906_183 }
  expect reply_for(fields + "700000", through_june, "gross_pay")
    == `{"status":"out_of_reach","id":7}`
}

test "a wrong figure to round to is refused, even on a payday with no table" {
  (ask, fields) = each(("gross_pay", `"take_home":1`), ("gross_bonus", `"pay":1,"take_home":1`))
  wrong = fields + `,"round_to":` + each("0", "-100", "1000001", "2.5", "null", `"100"`)
  date = each("2027-07-20", "2028-03-10")
  expect is_refused_for("round_to", reply_for(wrong, through_june, ask, date))
  expect reply_for(fields + `,"round_to":100`, through_june, ask, "2028-03-10")
    == `{"status":"no_table","id":7,"date":"2028-03-10"}`
}

test "a question about withholding has nothing to round" {
  expect is_refused_for("round_to", reply_for(`"pay":500000,"round_to":100`, through_june))
}
