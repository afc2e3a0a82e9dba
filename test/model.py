#!/usr/bin/env python3
"""Compares the built server with a plain model in exact fractions, on random tables."""
import collections
import datetime
import decimal
import functools
import itertools
import random
from fractions import Fraction

from support.server import MAX_CENTS, ROUNDED_STEPS, ask, running, terminal

PER_YEAR = dict(weekly=52, biweekly=26, semimonthly=24, monthly=12, quarterly=4, yearly=1)
LAST_PERIOD = dict(weekly=53, biweekly=27, semimonthly=24, monthly=12, quarterly=4, yearly=1)
MODES = ["up", "down", "ceiling", "floor", "half_up", "half_down", "half_even"]
NAMES = ["work", "child", "âge"]
TOTALS = ["pay", "pay_tax", "bonus", "pension", "before_tax"]
decimal.getcontext().prec = 60


def rounded(table, step, exact):
    return rounded_by(table["rounding"][step], exact)


def rounded_by(rule, exact):
    units = Fraction(exact) / rule["cents"]
    units = decimal.Decimal(units.numerator) / units.denominator
    return int(units.to_integral_value("ROUND_" + rule["mode"].upper())) * rule["cents"]


def bands_of(brackets, amount):
    bands = []
    for bracket in reversed(brackets):
        if amount > bracket["over"]:
            bands.insert(0, bracket | dict(amount=amount - bracket["over"]))
            amount = bracket["over"]
    return bands


def tax_on(bands):
    return sum(band["amount"] * Fraction(str(band["rate"])) for band in bands)


def yearly_steps(table, question, income):
    allowances = []
    for allowance in table["allowances"]:
        if not question.get("allowances", {}).get(allowance["name"], not allowance.get("optional")):
            continue
        left, shrinks = allowance["amount"], allowance.get("shrinks")
        if shrinks and income > shrinks["over"]:
            cut = (income - shrinks["over"]) * Fraction(str(shrinks["rate"]))
            left = max(left - rounded(table, "allowance_cut", cut), shrinks["floor"])
        allowances.append(dict(name=allowance["name"], amount=left))
    taxable = max(income - sum(left["amount"] for left in allowances), 0)
    bands = bands_of(table["brackets"], taxable)
    return dict(income=income, allowances=allowances, taxable=taxable, bands=bands,
                tax=rounded(table, "yearly_tax", tax_on(bands)))


@functools.cache
def days_of(year):
    first, last = datetime.date(year, 1, 1).toordinal(), datetime.date(year, 12, 31).toordinal()
    return [datetime.date.fromordinal(at) for at in range(first, last + 1)]


@functools.cache
def periods_by_day(frequency, year):
    begins = {
        "weekly": lambda at, day: at % 7 == 0,
        "biweekly": lambda at, day: at % 14 == 0,
        "semimonthly": lambda at, day: day.day in (1, 16),
        "monthly": lambda at, day: day.day == 1,
        "quarterly": lambda at, day: day.day == 1 and day.month in (1, 4, 7, 10),
        "yearly": lambda at, day: at == 0,
    }[frequency]
    periods, period = {}, 0
    for at, day in enumerate(days_of(year)):
        period += begins(at, day)
        periods[str(day)] = period
    return periods


def year_of(question):
    return int(question["date"][:4])


def period_of(question):
    return periods_by_day(question["frequency"], year_of(question))[question["date"]]


def table_of_each_period(tables, question):
    """The deciding day of each period that the totals cover, and its table or None."""
    today, law = question["date"], {}
    periods = periods_by_day(question["frequency"], year_of(question))
    for table in tables:
        if table["from"] <= today:
            start = table["from"][:4] + "-01-01" if table["backdated"] else table["from"]
            law.update({day: table for day in periods if start <= day <= table["through"]})
    last_days = {period: min(day, today) for day, period in periods.items()}
    earlier = range(question.get("first_period", 1), question.get("period", period_of(question)))
    days = [last_days[period] for period in earlier] + [today]
    return days, [law.get(day) for day in days]


def pay_steps(each_period, question, pay):
    table, so_far = each_period[-1], question["year_to_date"]
    per_year = PER_YEAR[question["frequency"]]
    to_date = so_far["pay"] - so_far.get("pension", 0) - so_far.get("before_tax", 0) + pay
    income = rounded(table, "yearly_pay", Fraction(to_date, len(each_period)) * per_year)
    terms = [dict(table_from=each["from"], periods=len(list(run)),
                  year=yearly_steps(each, question, income))
             for each, run in itertools.groupby(each_period)]
    shares = sum(Fraction(term["year"]["tax"], per_year) * term["periods"] for term in terms)
    due = rounded(table, "tax_to_date", shares)
    return dict(period=question.get("period", period_of(question)), periods=len(each_period),
                periods_per_year=per_year, pay_to_date=to_date, yearly_pay=income, terms=terms,
                tax_to_date=due, owed=due - so_far["pay_tax"])


def bonus_steps(table, question, income, earlier, bonus):
    method, totals = table["bonus"]["method"], [earlier, earlier + bonus]
    if method == "separate":
        before, after = [bands_of(table["bonus"]["brackets"], total) for total in totals]
        rise = tax_on(after) - tax_on(before)
    else:
        before, after = [yearly_steps(table, question, income + total) for total in totals]
        rise = after["tax"] - before["tax"]
    return dict(method=method, before=before, after=after, owed=rounded(table, "bonus_tax", rise))


def use_up(each_period, question, pay):
    """What's taken from one check's pay, each in its turn, and the steps of its tax."""
    asked, taken = question.get("deductions", {}), {}

    def take(name, wanted):
        taken[name] = min(max(wanted, 0), pay - sum(taken.values()))

    rule = each_period[-1].get("pension", dict(limit=0, mode="down"))
    share = rounded_by(rule | dict(cents=1), pay * Fraction(str(asked.get("pension_rate", 0))))
    take("pension", min(share, rule["limit"] - question["year_to_date"].get("pension", 0)))
    take("before_tax", asked.get("before_tax", 0))
    steps = pay_steps(each_period, question, pay - sum(taken.values()))
    take("pay_tax", steps["owed"])
    take("after_tax", asked.get("after_tax", 0))
    return taken, steps


def paycheck(each_period, question, pay, bonus):
    """The whole reply to a question about withholding."""
    taken, for_pay = use_up(each_period, question, pay)
    earlier = question["year_to_date"]["bonus"]
    _, whole_period = use_up(each_period, question, pay + question.get("pay_to_come", 0))
    for_bonus = bonus_steps(each_period[-1], question, whole_period["yearly_pay"], earlier, bonus)
    pay_tax, bonus_tax = taken.pop("pay_tax"), min(for_bonus["owed"], bonus)
    withhold = pay_tax + bonus_tax
    reply = dict(status="ok", id=question["id"], pay=pay, bonus=bonus, pay_tax=pay_tax,
                 bonus_tax=bonus_tax, withhold=withhold, pay_steps=for_pay,
                 take_home=pay + bonus - withhold - sum(taken.values()))
    if "deductions" in question:
        added = reply | taken
        totals = {name: question["year_to_date"][name] + added[name] for name in TOTALS}
        reply |= dict(deducted=taken, year_to_date=totals | dict(year=year_of(question)))
    return reply | dict(bonus_steps=for_bonus) if bonus else reply


def amount(digits=8):
    return random.randrange(10 ** random.randint(0, digits))


def rate():
    return random.choice([0, 0.1, 0.25, 0.5, 1, random.randrange(1000, 10**6) / 10**6])


def random_brackets():
    return [dict(over=over, rate=rate()) for over in sorted({0, amount(), amount(), amount()})]


def random_allowance(name):
    allowance = dict(name=name, amount=amount(7))
    if random.random() < 0.7:
        floor = random.choice([0, allowance["amount"] // 3])
        allowance["shrinks"] = dict(over=amount(), rate=rate(), floor=floor)
    return allowance | random.choice([{}, {}, dict(optional=False), dict(optional=True)])


def random_pension():
    rule = dict(limit=amount(), mode=random.choice(MODES))
    return dict(pension=rule) if random.random() < 0.8 else {}


def random_day(years):
    """Often it's around New Year, or on either side of a month's end or middle."""
    days = days_of(random.choice(years))
    edges = [day for day in days if day.day in (1, 15, 16) or day.day >= 28]
    return random.choice(random.choice([days, days, days, edges, days[:2] + days[-2:]]))


def random_tables(years):
    changes = {random_day(years) for _ in range(random.randint(0, 4 * len(years)))}
    starts = sorted(changes | {days_of(years[0])[0]})
    ends = [start - datetime.timedelta(1) for start in starts[1:]] + [days_of(years[-1])[-1]]
    kept = 0.9 if len(years) == 1 else 0.8
    return [{
        "from": str(start),
        "through": str(end),
        "backdated": random.random() < 0.25,
        "allowances": [random_allowance(name) for name in random.sample(NAMES, random.randint(0, 3))],
        "brackets": random_brackets(),
        "bonus": random.choice([dict(method="on_top"),
                                dict(method="separate", brackets=random_brackets())]),
        "rounding": {step: dict(cents=random.choice([1, 1, 5, 100]), mode=random.choice(MODES))
                     for step in ROUNDED_STEPS},
    } | random_pension() for start, end in zip(starts, ends) if random.random() < kept]


def random_totals():
    totals = dict(pay=amount(10), bonus=amount())
    pension = min(amount(), totals["pay"])
    untaxed = dict(pension=pension, before_tax=min(amount(), totals["pay"] - pension))
    sent = {name: total for name, total in untaxed.items() if random.random() < 0.9}
    left = totals["pay"] - sum(sent.values())
    pay_tax = min(amount(), left) if random.random() < 0.97 else left + 1 + amount(3)
    return totals | sent | dict(pay_tax=pay_tax)


def random_deductions():
    asked = dict(pension_rate=rate(), before_tax=amount(7), after_tax=amount(7))
    return {name: value for name, value in asked.items() if random.random() < 0.7}


def random_question(id, years, tables):
    date, frequency = str(random_day(years)), random.choice(list(PER_YEAR))
    if tables and random.random() < 0.2:
        date = random.choice(tables)[random.choice(["from", "through"])]
    question = dict(id=id, date=date, frequency=frequency, year_to_date=random_totals())
    if random.random() < 0.5:
        question["year_to_date"]["year"] = year_of(question) + random.choice([-1, 1] + [0] * 30)
    period = period_of(question)
    if random.random() < 0.3:
        period = question["period"] = max(period + random.randint(-1, 1), 1)
    if random.random() < 0.5:
        chosen = random.sample(NAMES, random.randint(0, 2))
        question["allowances"] = {name: random.random() < 0.5 for name in chosen}
    if random.random() < 0.5:
        question["deductions"] = random_deductions()
    first = random.choice([1, random.randint(1, period), None])
    return question | dict(first_period=first) if first else question


def variants_of(question):
    """One question of each kind, and then one that works backward again, with `round_to`."""
    pay, bonus, promised = amount(), amount(), amount()
    to_come = random.choice([{}, dict(pay_to_come=amount(10))])
    withholding = question | dict(ask="withholding", pay=pay, bonus=bonus) | to_come
    gross_pay = question | dict(ask="gross_pay", take_home=promised)
    gross_bonus = question | dict(ask="gross_bonus", pay=pay, take_home=promised) | to_come
    round_to = random.choice([1, 100, 5000, 10**6, 1 + amount(6)])
    again = random.choice([gross_pay, gross_bonus]) | dict(round_to=round_to)
    return [withholding, gross_pay, gross_bonus, again]


def unknown_of(question):
    """The field of the reply that working backward finds."""
    return question["ask"].removeprefix("gross_")


def run_forward(each_period, question, gross):
    """The reply about withholding, if `gross` were the figure that this question is after."""
    amounts = dict(pay=question.get("pay"), bonus=0) | {unknown_of(question): gross}
    return paycheck(each_period, question, **amounts)


def keeps_promise(each_period, question, gross):
    return run_forward(each_period, question, gross)["take_home"] >= question["take_home"]


def refused_field(reply):
    """The field that a `bad_request` names, or None for any other reply."""
    return reply["message"].split('"')[1] if reply["status"] == "bad_request" else None


def check_backward(reply, each_period, question):
    round_to = question.get("round_to", 1)
    if reply["status"] == "out_of_reach":
        assert not keeps_promise(each_period, question, MAX_CENTS // round_to * round_to)
        return
    gross, extra = reply[unknown_of(question)], reply["take_home"] - question["take_home"]
    assert gross % round_to == 0
    assert reply == run_forward(each_period, question, gross) | dict(is_least=reply["is_least"])
    assert extra >= 0 and (extra < round_to or gross == 0)
    multiples_down = [1] + ([2 + amount(3) for _ in range(5)] if reply["is_least"] else [])
    lower = [gross - count * round_to for count in multiples_down]
    assert not any(keeps_promise(each_period, question, each) for each in lower if each >= 0)


def rounded_up(exact, question):
    """The gross of the reply without `round_to`, rounded up."""
    return -(-exact[unknown_of(question)] // question["round_to"]) * question["round_to"]


def rounding_case(exact, each_period, question):
    """Names what happens when the gross to the cent is rounded up, or is None if there's none."""
    if exact["status"] != "ok":
        return None
    up = rounded_up(exact, question)
    if up > MAX_CENTS or not keeps_promise(each_period, question, up):
        return "falls short"
    if up > 0 and keeps_promise(each_period, question, up - question["round_to"]):
        return "a lower multiple is enough"
    return "rounded up"


def check_rounding(exact, reply, each_period, question):
    """Compares the replies without `round_to` and with it."""
    case = rounding_case(exact, each_period, question)
    if case == "a lower multiple is enough":
        assert not exact["is_least"] and reply[unknown_of(question)] < rounded_up(exact, question)
    elif case == "rounded up":
        assert reply[unknown_of(question)] == rounded_up(exact, question)
        assert reply["is_least"] or not exact["is_least"]


def unstated_fields(question):
    """The fields that this question has to send, and doesn't."""
    has_bonus = question["ask"] == "gross_bonus" or question.get("bonus", 0) > 0
    period = question.get("period", period_of(question))
    needed = dict(pay_to_come=has_bonus and question["pay"] == 0,
                  first_period=period > 1 and question["year_to_date"]["pay"] == 0)
    return [field for field, is_needed in needed.items() if is_needed and field not in question]


def not_offered(tables, payday_table, question):
    """What this question asks for, and the tables don't have."""
    names = {allowance["name"] for table in tables for allowance in table["allowances"]}
    unknown = [f"allowances.{name}" for name in question.get("allowances", {}) if name not in names]
    if question.get("deductions", {}).get("pension_rate", 0) > 0 and "pension" not in payday_table:
        return unknown + ["deductions.pension_rate"]
    return unknown


def wrong_on_any_payday(question):
    """The fields that are refused even if the payday has no table."""
    so_far = question["year_to_date"]
    taken = sum(so_far.get(name, 0) for name in ["pay_tax", "pension", "before_tax"])
    wrong = {
        "year_to_date": taken > so_far["pay"],
        "period": question.get("period", 1) > 53,
        "year_to_date.year": so_far.get("year", year_of(question)) != year_of(question),
        "year_to_date.pension": "deductions" in question and "pension" not in so_far,
        "year_to_date.before_tax": "deductions" in question and "before_tax" not in so_far,
    }
    return [field for field, is_wrong in wrong.items() if is_wrong]


def check_reply(reply, tables, days, each_period, question):
    too_late = ["period"] if question.get("period", 1) > LAST_PERIOD[question["frequency"]] else []
    mistakes = (too_late + not_offered(tables, each_period[-1] or {}, question)
                + unstated_fields(question))
    if wrong := wrong_on_any_payday(question):
        assert refused_field(reply) == wrong[0]
    elif mistakes and each_period[-1]:
        assert refused_field(reply) == mistakes[0]
    elif None in each_period:
        missing = days[each_period.index(None)] if each_period[-1] else question["date"]
        assert reply == dict(status="no_table", id=question["id"], date=missing)
    elif question["ask"] == "withholding":
        assert reply == paycheck(each_period, question, question["pay"], question["bonus"])
    else:
        check_backward(reply, each_period, question)


def exact_reply(questions, replies):
    """The reply to the question that's the same as the last, but has no `round_to`."""
    kinds = [question["ask"] for question in questions]
    return replies[kinds.index(kinds[-1])]


def check_replies(tables, questions, replies):
    days, each_period = table_of_each_period(tables, questions[0])
    for question, reply in zip(questions, replies):
        check_reply(reply, tables, days, each_period, question)
    check_rounding(exact_reply(questions, replies), replies[-1], each_period, questions[-1])


def remarks_on(reply, payday_table):
    """Names what's unusual about a reply's figures."""
    if reply.get("is_least") is False:
        yield "not least"
    if reply.get("deducted", {}).get("pension"):
        if reply["year_to_date"]["pension"] == payday_table["pension"]["limit"]:
            yield "reached the limit"


def hard_cases(tables, each_period, question):
    """Names what's hard about a question's tables, to show that the random ones get there."""
    year = question["date"][:4]
    backdated_years = {table["from"][:4] for table in tables if table["backdated"]}
    if None in each_period:
        if each_period[-1] and min(backdated_years, default=year) < year:
            yield "a gap after an earlier year's backdated table"
        return
    first, last = each_period[0], each_period[-1]
    if first["from"][:4] < year and first is not last:
        yield "last year's table, and then a change"
    if first["from"][:4] < year and first["backdated"]:
        yield "a backdated table that runs over New Year"
    if first is not last and max(backdated_years, default=year) > year:
        yield "a change before a later year's backdated table"
    if last["backdated"] and tables[0]["from"][:4] < last["from"][:4] == year:
        if len(each_period) > 1:
            yield "a backdated table after another year's"


class Coverage:
    """Counts what the random questions reached, so that they can't all be easy ones."""

    def __init__(self):
        self.statuses = collections.Counter()
        self.refused_fields = collections.Counter()
        self.remarks = collections.Counter()
        self.rounding_cases = collections.Counter()
        self.hard_cases = collections.Counter()

    def count(self, tables, questions, replies):
        _, each_period = table_of_each_period(tables, questions[0])
        self.statuses.update(reply["status"] for reply in replies)
        self.refused_fields.update(filter(None, map(refused_field, replies)))
        for reply in replies:
            self.remarks.update(remarks_on(reply, each_period[-1]))
        if case := rounding_case(exact_reply(questions, replies), each_period, questions[-1]):
            self.rounding_cases[case] += 1
        self.hard_cases.update(hard_cases(tables, each_period, questions[0]))

    def check(self):
        statuses, refused = self.statuses, self.refused_fields
        assert statuses["ok"] > 10000
        assert statuses["no_table"] > 200 and statuses["out_of_reach"] > 200
        for field in ["period", "first_period", "pay_to_come", "deductions.pension_rate",
                      "year_to_date", "year_to_date.year", "year_to_date.pension",
                      "year_to_date.before_tax"]:
            assert refused[field] > 200, field
        assert all(refused[f"allowances.{name}"] > 50 for name in NAMES)
        assert self.remarks["reached the limit"] > 100
        assert self.remarks["not least"] < statuses["ok"] / 100
        assert self.rounding_cases["rounded up"] > 2000 and self.rounding_cases["falls short"] > 10
        assert len(self.hard_cases) == 5 and min(self.hard_cases.values()) >= 20


# 2000 and 2028 are leap years, 2100 isn't, and 9999 is the last year that a date can have.
SPANS = [[2028]] * 100 + [range(first, first + 3) for first in [1999, 2027, 2099, 9997]] * 25

random.seed(1)
coverage = Coverage()
for years in SPANS:
    tables = random_tables(years)
    with running(tables), terminal() as client:
        for id in range(40):
            questions = variants_of(random_question(id, years, tables))
            replies = [ask(client, question) for question in questions]
            try:
                check_replies(tables, questions, replies)
            except AssertionError as error:
                raise AssertionError(f"{questions} with {tables}") from error
            coverage.count(tables, questions, replies)
for name, counts in vars(coverage).items():
    print(name, dict(counts))
coverage.check()
