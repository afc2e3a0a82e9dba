// Helpers for the tests that send a whole question and read its reply.
import json { Json }
import ../protocol { reply_to }
import ../samples { sample_tables }
import ../tables { Tables }
import ../totals { NewTotals }
import ../withholding { Paycheck }

// The reply to a question with these fields. `so_far` is a Totals, or RawJson to send exact bytes.
pub fn reply_for<T: Json>(
  fields: Str,
  so_far: T,
  ask: Str = "withholding",
  date: Str = "2027-07-20",
  frequency: Str = "monthly",
  tables: Tables = sample_tables(),
) -> Text {
  datagram = """
    \{"id":7,"ask":"{ask}","date":"{date}","frequency":"{frequency}",{fields},
    "year_to_date":{json.encode(so_far)}}
    """
  reply_to(tables, datagram.pad_end(1200)) else panic("a question gets a reply")
}

pub fn is_refused_for(field: Str, reply: Str) -> Bool {
  reply.starts_with(`{"status":"bad_request","id":7,"message":"\"` + field + `\": `)
}

// Each kind of question, with the fields that it needs.
pub const each_kind: List<(Text, Text)> = [
  ("withholding", `"pay":500000`),
  ("gross_pay", `"take_home":419200`),
  ("gross_bonus", `"pay":500000,"take_home":519200`),
]

pub const usual_deductions =
  `"deductions":{"pension_rate":0.05,"before_tax":15000,"after_tax":2000},`

pub const large_pension = `"deductions":{"pension_rate":0.25},`
pub const empty_deductions = `"deductions":{},`

// The year's totals in a question or a reply. Unlike a YearToDate, these may be invalid.
pub data Totals is Json {
  pay: Int,
  pay_tax: Int = 0,
  bonus: Int = 0,
  pension: Int? = none,
  before_tax: Int? = none,
  year: Int? = none,
}

pub const nothing_paid = Totals { pay: 0 }

// A question with deductions needs these two totals as well.
pub const nothing_paid_or_deducted = Totals { pay: 0, pension: 0, before_tax: 0 }

// This is the least pay with which a question needs no `first_period`.
pub const one_cent_paid = Totals { pay: 1 }

// A worker has had $5,000 a month since January, with no deductions.
pub const through_february = Totals { pay: 1_000_000, pay_tax: 152_000 }
pub const through_june = Totals { pay: 3_000_000, pay_tax: 456_000 }
pub const through_november = Totals { pay: 5_500_000, pay_tax: 860_000 }
pub const through_december = Totals { pay: 6_000_000, pay_tax: 940_800 }

// The same worker has had `usual_deductions` taken from each check.
pub const through_june_deducted = Totals {
  pay: 3_000_000,
  pay_tax: 403_200,
  pension: 150_000,
  before_tax: 90_000,
}

pub const through_july_deducted = Totals {
  pay: 3_500_000,
  pay_tax: 474_400,
  pension: 175_000,
  before_tax: 105_000,
}

// The same worker has had `large_pension` taken, and is $1,000 short of the year's limit.
pub const through_april_saving = Totals {
  pay: 2_000_000,
  pay_tax: 194_000,
  pension: 500_000,
  before_tax: 0,
}

pub data Amounts { pay: Int, bonus: Int = 0, pay_tax: Int, bonus_tax: Int = 0, take_home: Int }

pub fn amounts(reply: Str) -> Amounts {
  Paycheck { pay, bonus, pay_tax, bonus_tax, take_home, .. } = json.decode<Paycheck>(reply)
  Amounts { pay, bonus, pay_tax, bonus_tax, take_home }
}

// Where a check's gross went, in the order that its pay is used up.
pub data Shares {
  pension: Int = 0,
  before_tax: Int = 0,
  pay_tax: Int = 0,
  after_tax: Int = 0,
  take_home: Int,
}

pub fn shares(reply: Str) -> Shares {
  paycheck = json.decode<Paycheck>(reply)
  taken = paycheck.deducted else panic("the question had deductions")
  Shares {
    pension: taken.pension,
    before_tax: taken.before_tax,
    pay_tax: paycheck.pay_tax,
    after_tax: taken.after_tax,
    take_home: paycheck.take_home,
  }
}

// It fails unless the reply has all six.
pub fn new_totals(reply: Str) -> Totals {
  NewTotals { pay, pay_tax, bonus, pension, before_tax, year } =
    totals_json(reply).decode<NewTotals>()
  Totals { pay, pay_tax, bonus, pension, before_tax, year }
}

// A reply's totals, exactly as they came.
pub fn totals_json(reply: Str) -> json.RawJson { json.decode<ReplyTotals>(reply).year_to_date }

data ReplyTotals is Json { year_to_date: json.RawJson }
