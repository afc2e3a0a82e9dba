// Rule 1 of NOTES.md: what it means to keep a promised take-home amount, and that the gross that's
// found keeps it when it's run forward.
part of answer

// What a question that works backward is after.
spec data Goal { unknown: Unknown, promised: Int, round_to: RoundTo }

spec fn goal_of(question: Question) -> Goal? {
  match question {
    :withholding(_) => none
    :gross_pay(asked) => Goal { unknown: :pay, promised: asked.take_home, round_to: asked.round_to }
    :gross_bonus(asked) => Goal {
      unknown: :bonus(asked.pay),
      promised: asked.take_home,
      round_to: asked.round_to,
    }
  }
}

spec fn falls_short(case: Case, goal: Goal, gross: Int) -> Bool {
  leaves(case, goal.unknown, gross) < goal.promised
}

// No multiple under `below` keeps the promise with a thousandth of itself to spare.
spec fn none_keeps_it_easily(case: Case, goal: Goal, below: Int) -> Bool {
  every gross in 0..below {
    if gross % goal.round_to == 0 {
      1000 * (leaves(case, goal.unknown, gross) - goal.promised) < gross
    }
  }
}

spec fn keeps_promise(case: Case, goal: Goal, found: Figures) -> Bool {
  paycheck = found.paycheck.value
  gross = if goal.unknown is :pay { paycheck.pay } else { paycheck.bonus }
  is_least = found.is_least else return false
  extra = paycheck.take_home - goal.promised
  gross % goal.round_to == 0
    and extra >= 0
    and (gross == 0 or (extra < goal.round_to and falls_short(case, goal, gross - goal.round_to)))
    and (not is_least or every lower in 0..gross {
      if lower % goal.round_to == 0 { falls_short(case, goal, lower) }
    })
    and none_keeps_it_easily(case, goal, gross)
}

// The limit is the README's, and not the code's constant.
spec fn is_out_of_reach(case: Case, goal: Goal) -> Bool {
  largest = 10_000_000_000 / goal.round_to * goal.round_to
  falls_short(case, goal, largest) and none_keeps_it_easily(case, goal, largest)
}

// A terminal that sends the gross back, to ask about withholding, gets the same paycheck, which
// keeps its promise. Less than `round_to` is left over, so by default nothing is.
pub proof fn found_pay_keeps_the_promise(tables: Tables, asked: PayQuestion) {
  claim if figures(tables, :gross_pay(asked)) returns found {
    again = WithholdingQuestion {
      id: asked.id,
      payday: asked.payday,
      year_to_date: asked.year_to_date,
      pay: found.paycheck.value.pay,
      worker: asked.worker,
    }

    forward = figures(tables, :withholding(again)).paycheck.value
    identical(forward, found.paycheck.value)
      and asked.take_home <= forward.take_home < asked.take_home + asked.round_to
  }
}

pub proof fn found_bonus_keeps_the_promise(tables: Tables, asked: BonusQuestion) {
  claim if figures(tables, :gross_bonus(asked)) returns found {
    again = WithholdingQuestion {
      id: asked.id,
      payday: asked.payday,
      year_to_date: asked.year_to_date,
      pay: asked.pay,
      bonus: found.paycheck.value.bonus,
      pay_to_come: asked.pay_to_come,
      worker: asked.worker,
    }

    forward = figures(tables, :withholding(again)).paycheck.value
    identical(forward, found.paycheck.value) and forward.take_home >= asked.take_home
  }
}
