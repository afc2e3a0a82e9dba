// Tables that change during the year, or leave a gap.
import ../deductions { PensionRule }
import ../samples { sample_tables }
import ../tables { RateTable, Tables }
import ./asking { Amounts, Totals, amounts, reply_for, through_june }

test "a backdated table doesn't correct earlier bonuses or pension contributions" {
  july = RateTable {
    ..sample_tables().tables[1],
    backdated: true,
    pension: PensionRule { limit: 100_000, mode: :half_up },
  }

  tables = Tables { tables: [sample_tables().tables[0], july] }
  (so_far, pay_tax) = each(
    (Totals { ..through_june, pension: 0 }, 109_600),
    (Totals { ..through_june, bonus: 1_000_000, pension: 0 }, 109_600),
    (Totals { pay: 3_000_000, pay_tax: 423_000, pension: 100_000 }, 118_590),
    (Totals { pay: 3_000_000, pay_tax: 423_000, pension: 150_000 }, 106_592),
  )
  expect amounts(reply_for(`"pay":500000`, so_far, tables: tables))
    == Amounts { pay: 500_000, pay_tax, take_home: 500_000 - pay_tax }
}
