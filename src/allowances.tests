const to_cents: Rounding = Rounding { cents: 1, mode: :down }

fn allowance(floor: Cents = 0) -> Allowance {
  Allowance { name: "personal", amount: 1000, shrinks: Shrinking { over: 5000, rate: 0.5, floor } }
}

test "an allowance is whole up to its threshold, and then shrinks to nothing" {
  left =
    [0, 5000, 5001, 5002, 6000, 7000, 9000].map(income => allowance().left_at(income, to_cents))
  expect left == [1000, 1000, 1000, 999, 500, 0, 0]
}

test "it stops at its floor" { expect allowance(floor: 300).left_at(9000, to_cents) == 300 }

test "it shrinks in steps if the table rounds its cut" {
  in_steps = Rounding { cents: 250, mode: :up }
  expect [5000, 5001, 5500, 5501].map(income => allowance().left_at(income, in_steps))
    == [1000, 750, 750, 500]
}

test "one that doesn't shrink is the same at any income" (income: Cents) {
  expect Allowance { name: "work", amount: 1000 }.left_at(income, to_cents) == 1000
}

test "a worker's choice of an allowance outranks its table's default" {
  optional = each(false, true)
  offered = Allowance { ..allowance(), optional }
  expect offered.applies(Map.of_pairs([("personal", true)]))
  expect not offered.applies(Map.of_pairs([("personal", false)]))
  expect offered.applies(Map.of_pairs([("work", each(false, true))])) == not optional
}
