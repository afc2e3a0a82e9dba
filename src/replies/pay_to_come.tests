// A bonus that isn't on the same check as all of its period's pay.
import ../protocol { reply_to }
import ../samples { sample_tables }
import ./asking {
  Amounts, Shares, Totals, amounts, is_refused_for, nothing_paid, reply_for, shares,
  through_february, through_july_deducted, through_june, through_june_deducted, usual_deductions,
}

test "a starter's bonus sits on the pay that's still to come, forward and backward" {
  paid = `"first_period":7,"pay":0,"pay_to_come":500000`
  forward = reply_for(paid + `,"bonus":1000000`, nothing_paid)
  expect forward.contains(`"pay_tax":0,"bonus_tax":336200,"withhold":336200,"take_home":663800,`)
  expect forward.contains(`"yearly_pay":0,`) and forward.contains(`"before":{"income":6000000,`)

  backward = reply_for(paid + `,"take_home":663800`, nothing_paid, ask: "gross_bonus")
  expect backward.contains(`"is_least":true`)
    and backward.replace(`,"is_least":true`, "") == forward
}

test "a bonus withholds the same before its period's pay, with it and after it" {
  (paid, so_far) = each(
    (`"pay":0,"pay_to_come":500000`, through_june),
    (`"pay":500000`, through_june),
    (`"pay":0,"pay_to_come":0`, Totals { pay: 3_500_000, pay_tax: 536_800 }),
  )
  expect reply_for(paid + `,"bonus":1000000`, so_far).contains(`"bonus_tax":336200,`)
}

test "with deductions, a bonus withholds the same before its period's pay, with it and after it" {
  (paid, so_far, taken) = each(
    (`"pay":0,"pay_to_come":500000`, through_june_deducted, Shares { take_home: 1_356_200 }),
    (
      `"pay":500000`,
      through_june_deducted,
      Shares {
        pension: 25_000,
        before_tax: 15_000,
        pay_tax: 71_200,
        after_tax: 2000,
        take_home: 1_743_000,
      },
    ),
    (`"pay":0,"pay_to_come":0`, through_july_deducted, Shares { take_home: 1_356_200 }),
  )
  reply = reply_for(usual_deductions + paid + `,"bonus":2000000`, so_far)
  expect reply.contains(`"bonus_tax":643800,`) and reply.contains(`"before":{"income":5520000,`)
  expect shares(reply) == taken

  fields = usual_deductions + paid + `,"take_home":` + "{taken.take_home}"
  expect reply_for(fields, so_far, "gross_bonus").replace(`,"is_least":true`, "") == reply
}

test "pay to come changes the tax on a bonus, and not on the pay beside it" {
  paid = `"pay":200000,"bonus":1000000`
  expect reply_for(paid + `,"pay_to_come":300000`, through_june)
    .contains(`"pay_tax":13941,"bonus_tax":336200,"withhold":350141,"take_home":849859,`)
  expect reply_for(paid, through_june).contains(`"pay_tax":13941,"bonus_tax":269341,`)
}

test "pay to come doesn't change a separate bonus" {
  paid = `"pay":0,"bonus":1000000,"pay_to_come":500000`
  expect reply_for(paid, through_february, date: "2027-03-10").contains(`"bonus_tax":220000,`)
}

test "a signing bonus sits on a period's expected pay, and pay is counted from when it began" {
  signing = `"pay":0,"bonus":1000000,"first_period":7,"pay_to_come":`
  expect amounts(reply_for(signing + "500000", nothing_paid))
    == Amounts { pay: 0, bonus: 1_000_000, pay_tax: 0, bonus_tax: 336_200, take_home: 663_800 }
  expect amounts(reply_for(signing + "0", nothing_paid))
    == Amounts { pay: 0, bonus: 1_000_000, pay_tax: 0, take_home: 1_000_000 }

  after_bonus = Totals { pay: 0, bonus: 1_000_000 }
  expect amounts(reply_for(`"pay":500000,"first_period":8`, after_bonus, date: "2027-08-20"))
    == Amounts { pay: 500_000, pay_tax: 80_800, take_home: 419_200 }
}

test "a bonus on its own check has to give the pay to come, under either method" {
  date = each("2027-03-10", "2027-07-20")
  so_far = through_february
  expect is_refused_for("pay_to_come", reply_for(`"pay":0,"bonus":1000000`, so_far, date: date))
  expect is_refused_for(
    "pay_to_come",
    reply_for(`"pay":0,"take_home":` + each("0", "780000"), so_far, "gross_bonus", date),
  )
  expect reply_for(`"pay":0`, so_far, date: date).contains(`"withhold":0,`)
}

test "a missing pay to come is refused with what to send for a worker who hasn't started" {
  (ask, paid) = each(("withholding", `"bonus":1000000`), ("gross_bonus", `"take_home":663800`))
  reply = reply_for(each("", `"first_period":7,`) + `"pay":0,` + paid, nothing_paid, ask)
  expect is_refused_for("pay_to_come", reply)
  expect reply.contains("hasn't started") and reply.contains("one period's expected pay")
  expect reply.contains("the bonus's own period as first_period")
}

test "even an unpadded question has room for the advice on pay to come" {
  datagram =
    `{"id":7,"ask":"withholding","date":"2027-07-20","frequency":"yearly","pay":0,"bonus":1,`
      + `"year_to_date":{"pay":0,"pay_tax":0,"bonus":0}}`
  expect is_refused_for("pay_to_come", reply_to(sample_tables(), datagram) else never)
}

test "the largest pay to come is taxed, and any other value is refused" {
  paid = `"first_period":26,"pay":10000000000,"bonus":10000000000,"pay_to_come":`
  so_far = Totals { pay: 10_000_000_000, bonus: 10_000_000_000 }
  largest = reply_for(paid + "10000000000", so_far, date: "2027-07-01", frequency: "weekly")
  expect largest.contains(`"pay_tax":7399982419,"bonus_tax":3700000000,`)
  expect largest.contains(`"before":{"income":1570000000000,`)

  wrong = paid + each("10000000001", "-1", "null")
  expect is_refused_for(
    "pay_to_come",
    reply_for(wrong, so_far, date: "2027-07-01", frequency: "weekly"),
  )
}

test "a question about gross pay can't have pay to come" {
  fields = `"take_home":419200,"pay_to_come":0`
  expect is_refused_for("pay_to_come", reply_for(fields, through_june, ask: "gross_pay"))
}
