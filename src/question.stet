// The three kinds of question, as they're read from JSON.
import format { Flat }
import json { Json }
import ./calendar { Payday }
import ./gross_up { RoundTo }
import ./money { Cents }
import ./totals { YearToDate }
import ./worker { Worker }

pub type Question =
  | withholding(WithholdingQuestion)
  | gross_pay(PayQuestion)
  | gross_bonus(BonusQuestion)

pub Question is Json { tag = :member("ask") }

pub data WithholdingQuestion {
  id: Int,
  payday: Flat<Payday>,
  year_to_date: YearToDate,
  pay: Cents,
  bonus: Cents = 0,
  pay_to_come: Cents? = none,
  worker: Flat<Worker>,
}

pub WithholdingQuestion is Json { null_is_none = false }

pub data PayQuestion {
  id: Int,
  payday: Flat<Payday>,
  year_to_date: YearToDate,
  take_home: Cents,
  round_to: RoundTo = 1,
  worker: Flat<Worker>,
}

pub data BonusQuestion {
  id: Int,
  payday: Flat<Payday>,
  year_to_date: YearToDate,
  pay: Cents,
  take_home: Cents,
  round_to: RoundTo = 1,
  pay_to_come: Cents? = none,
  worker: Flat<Worker>,
}

pub BonusQuestion is Json { null_is_none = false }

pub fn Question.payday(self) -> read Payday {
  match self {
    :withholding(asked) => asked.payday.value
    :gross_pay(asked) => asked.payday.value
    :gross_bonus(asked) => asked.payday.value
  }
}

pub fn Question.so_far(self) -> read YearToDate {
  match self {
    :withholding(asked) => asked.year_to_date
    :gross_pay(asked) => asked.year_to_date
    :gross_bonus(asked) => asked.year_to_date
  }
}

pub fn Question.worker(self) -> read Worker {
  match self {
    :withholding(asked) => asked.worker.value
    :gross_pay(asked) => asked.worker.value
    :gross_bonus(asked) => asked.worker.value
  }
}
