#!/usr/bin/env python3
"""Compares the built server with a plain model in exact fractions, on random tables."""
import collections
import datetime
import decimal
import functools
import random
from fractions import Fraction

from support.server import MAX_CENTS, ROUNDED_STEPS, ask, running, terminal

PER_YEAR = dict(weekly=52, biweekly=26, semimonthly=24, monthly=12, quarterly=4, yearly=1)
MODES = ["up", "down", "ceiling", "floor", "half_up", "half_down", "half_even"]
YEAR = [datetime.date(2028, 1, 1) + datetime.timedelta(days) for days in range(366)]
decimal.getcontext().prec = 60


def rounded(table, step, exact):
    rule = table["rounding"][step]
    units = Fraction(exact) / rule["cents"]
    units = decimal.Decimal(units.numerator) / units.denominator
    return int(units.to_integral_value("ROUND_" + rule["mode"].upper())) * rule["cents"]


def bracket_tax(brackets, amount):
    tax = 0
    for bracket in reversed(brackets):
        if amount > bracket["over"]:
            tax += (amount - bracket["over"]) * Fraction(str(bracket["rate"]))
            amount = bracket["over"]
    return tax


def yearly_tax(table, income):
    taxable = income
    for allowance in table["allowances"]:
        left, shrinks = allowance["amount"], allowance.get("shrinks")
        if shrinks and income > shrinks["over"]:
            cut = (income - shrinks["over"]) * Fraction(str(shrinks["rate"]))
            left = max(left - rounded(table, "allowance_cut", cut), shrinks["floor"])
        taxable -= left
    return rounded(table, "yearly_tax", bracket_tax(table["brackets"], taxable))


@functools.cache
def periods_by_day(frequency):
    begins = {
        "weekly": lambda at, day: at % 7 == 0,
        "biweekly": lambda at, day: at % 14 == 0,
        "semimonthly": lambda at, day: day.day in (1, 16),
        "monthly": lambda at, day: day.day == 1,
        "quarterly": lambda at, day: day.day == 1 and day.month in (1, 4, 7, 10),
        "yearly": lambda at, day: at == 0,
    }[frequency]
    periods, period = {}, 0
    for at, day in enumerate(YEAR):
        period += begins(at, day)
        periods[str(day)] = period
    return periods


def table_of_each_period(tables, question):
    """The table of each period that the totals cover, or None where there isn't one."""
    today, law = question["date"], {}
    periods = periods_by_day(question["frequency"])
    for table in tables:
        if table["from"] <= today:
            start = "" if table["backdated"] else table["from"]
            law.update({day: table for day in periods if start <= day <= table["through"]})
    last_days = {period: min(day, today) for day, period in periods.items()}
    earlier = range(question["first_period"], question.get("period", periods[today]))
    return [law.get(last_days[period]) for period in earlier] + [law.get(today)]


def paycheck(each_period, question, pay, bonus):
    table, so_far = each_period[-1], question["year_to_date"]
    per_year = PER_YEAR[question["frequency"]]
    income = rounded(table, "yearly_pay", Fraction(so_far["pay"] + pay, len(each_period)) * per_year)
    due = sum(Fraction(yearly_tax(each, income), per_year) for each in each_period)
    pay_tax = min(max(rounded(table, "tax_to_date", due) - so_far["pay_tax"], 0), pay)
    if table["bonus"]["method"] == "separate":
        tax = lambda bonuses: bracket_tax(table["bonus"]["brackets"], bonuses)
    else:
        tax = lambda bonuses: yearly_tax(table, income + bonuses)
    rise = tax(so_far["bonus"] + bonus) - tax(so_far["bonus"])
    bonus_tax = min(rounded(table, "bonus_tax", rise), bonus)
    withhold = pay_tax + bonus_tax
    return dict(pay=pay, bonus=bonus, pay_tax=pay_tax, bonus_tax=bonus_tax, withhold=withhold,
                take_home=pay + bonus - withhold)


def amount(digits=8):
    return random.randrange(10 ** random.randint(0, digits))


def rate():
    return random.choice([0, 0.1, 0.25, 0.5, 1, random.randrange(1000, 10**6) / 10**6])


def random_brackets():
    return [dict(over=over, rate=rate()) for over in sorted({0, amount(), amount(), amount()})]


def random_allowance():
    allowance = dict(name="some", amount=amount(7))
    if random.random() < 0.7:
        floor = random.choice([0, allowance["amount"] // 3])
        allowance["shrinks"] = dict(over=amount(), rate=rate(), floor=floor)
    return allowance


def random_tables():
    starts = [0] + sorted(random.sample(range(1, 366), random.randint(0, 4)))
    return [{
        "from": str(YEAR[start]),
        "through": str(YEAR[end - 1]),
        "backdated": random.random() < 0.25,
        "allowances": [random_allowance() for _ in range(random.randint(0, 3))],
        "brackets": random_brackets(),
        "bonus": random.choice([dict(method="on_top"),
                                dict(method="separate", brackets=random_brackets())]),
        "rounding": {step: dict(cents=random.choice([1, 1, 5, 100]), mode=random.choice(MODES))
                     for step in ROUNDED_STEPS},
    } for start, end in zip(starts, starts[1:] + [366]) if random.random() < 0.9]


def random_question(id):
    date, frequency = str(random.choice(YEAR)), random.choice(list(PER_YEAR))
    question = dict(id=id, date=date, frequency=frequency,
                    year_to_date=dict(pay=amount(10), pay_tax=amount(), bonus=amount()))
    period = periods_by_day(frequency)[date]
    if random.random() < 0.3:
        period = question["period"] = max(period + random.randint(-1, 1), 1)
    return question | dict(first_period=random.choice([1, random.randint(1, period)]))


def check_backward(reply, promised, unknown, forward):
    if reply["status"] == "out_of_reach":
        assert forward(MAX_CENTS)["take_home"] < promised
        return
    gross = reply[unknown]
    assert forward(gross).items() <= reply.items()
    assert reply["take_home"] == promised or (gross == 0 and reply["take_home"] > promised)
    lower = [gross - 1] + ([gross - 2 - amount(3) for _ in range(5)] if reply["is_least"] else [])
    assert all(forward(each)["take_home"] < promised for each in lower if each >= 0)


def check(client, tables, question):
    pay, bonus, promised = amount(), amount(), amount()
    replies = [ask(client, question | asked) for asked in [
        dict(ask="withholding", pay=pay, bonus=bonus),
        dict(ask="gross_pay", take_home=promised),
        dict(ask="gross_bonus", pay=pay, take_home=promised),
    ]]
    each_period = table_of_each_period(tables, question)
    if None in each_period:
        assert all(reply["status"] == "no_table" for reply in replies)
    else:
        forward = functools.partial(paycheck, each_period, question)
        assert forward(pay, bonus).items() <= replies[0].items()
        check_backward(replies[1], promised, "pay", lambda gross: forward(gross, 0))
        check_backward(replies[2], promised, "bonus", lambda gross: forward(pay, gross))
    return [reply["status"] for reply in replies]


random.seed(1)
statuses = collections.Counter()
for _ in range(100):
    tables = random_tables()
    with running(tables), terminal() as client:
        for id in range(30):
            question = random_question(id)
            try:
                statuses.update(check(client, tables, question))
            except AssertionError as error:
                raise AssertionError(f"{question} with {tables}") from error
print(dict(statuses))
assert statuses["ok"] > 5000 and statuses["no_table"] > 100 and statuses["out_of_reach"] > 100
