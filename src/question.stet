// The three kinds of question, as they're read from JSON.
import format { Flat }
import json { Json }
import ./calendar { Payday }
import ./gross_up { Step }
import ./money { Cents }
import ./totals { YearToDate }
import ./worker { Worker }

pub type Question =
  | withholding(WithholdingQuestion)
  | gross_pay(PayQuestion)
  | gross_bonus(BonusQuestion)

pub Question is Json { tag = :member("ask") }

pub data WithholdingQuestion {
  id: Int,
  payday: Flat<Payday>,
  year_to_date: YearToDate,
  pay: Cents,
  bonus: Cents = 0,
  pay_to_come: Cents? = none,
  worker: Flat<Worker>,
}

pub WithholdingQuestion is Json { null_is_none = false }

pub data PayQuestion {
  id: Int,
  payday: Flat<Payday>,
  year_to_date: YearToDate,
  take_home: Cents,
  round_to: Step = 1,
  worker: Flat<Worker>,
}

pub data BonusQuestion {
  id: Int,
  payday: Flat<Payday>,
  year_to_date: YearToDate,
  pay: Cents,
  take_home: Cents,
  round_to: Step = 1,
  pay_to_come: Cents? = none,
  worker: Flat<Worker>,
}

pub BonusQuestion is Json { null_is_none = false }
