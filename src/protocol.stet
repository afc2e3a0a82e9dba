// A question is one datagram of JSON, and so is its reply.
import format { Flat }
import json { Json }
import ./calendar { BadPeriod, Payday }
import ./money { Cents }
import ./tables { NoTable, Tables }
import ./withholding { Basis, Paycheck, YearToDate }

type Question = withholding(WithholdingQuestion)
Question is Json { tag = :member("ask") }

data WithholdingQuestion {
  id: Int,
  payday: Flat<Payday>,
  year_to_date: YearToDate,
  pay: Cents,
  bonus: Cents = 0,
}

type Answer = ok(Paycheck) | bad_request(Mistake) | no_table(NoTable)
Answer is Json { tag = :member("status") }

data Mistake { message: Text }
data Reply is Json { id: Int, answer: Flat<Answer> }

// Only a question gets a reply. No reply has an "ask", so a forged sender can't start two servers
// refusing each other's refusals forever.
pub fn reply_to(tables: Tables, datagram: [u8]) -> Text? {
  message = json.parse(datagram) catch _ { return none }
  id = try message.at("id").as_int()
  if not message.at("ask").has_value() { return none }

  json.encode(Reply { id, answer: Flat(answer_or_refuse(tables, datagram)) })
}

fn answer_or_refuse(tables: Tables, datagram: [u8]) -> Answer {
  answer(tables, json.decode_strict<Question>(datagram)) catch e {
    match e {
      json.Error(mistake) => :bad_request(Mistake { message: mistake.public_message() })
      BadPeriod(mistake) => :bad_request(Mistake { message: mistake.message })
      NoTable(missing) => :no_table(missing)
    }
  }
}

fn answer(tables: Tables, question: Question) -> Answer {
  match question {
    :withholding(asked) =>
      :ok(Basis(tables, asked.payday.value, asked.year_to_date).paycheck(asked.pay, asked.bonus))
  }
}
