#!/usr/bin/env python3
"""Runs the built server on the largest tables and questions, with many terminals, and badly set up."""
import datetime
import json
import os
import subprocess
import time

from support.server import MAX_CENTS, MAX_DATAGRAM, ROUNDED_STEPS
from support.server import ask, command, running, send, terminal

# Each byte of these takes two in JSON.
NAMES = [f"{at:032b}".replace("0", '"').replace("1", "\\") for at in range(160)]


def largest_tables(rate):
    """The most tables, allowances and brackets that a year can have, with long names and numbers."""
    starts = [datetime.date(2027, 1, 1) + datetime.timedelta(18 * at) for at in range(20)]
    ends = [start - datetime.timedelta(1) for start in starts[1:]] + ["2027-12-31"]
    shrinks = dict(over=0, rate=0.5, floor=MAX_CENTS // 10)
    return [{
        "from": str(start),
        "through": str(end),
        "allowances": [dict(name=name, amount=MAX_CENTS // 10, shrinks=shrinks)
                       for name in NAMES[8 * number:][:8]],
        "brackets": [dict(over=at * MAX_CENTS // 24, rate=rate) for at in range(24)],
        "bonus": dict(method="on_top"),
        "pension": dict(limit=MAX_CENTS, mode="half_even"),
        "rounding": {step: dict(cents=1, mode="half_even") for step in ROUNDED_STEPS},
    } for number, (start, end) in enumerate(zip(starts, ends))]


def question(id, **rest):
    so_far = dict(pay=MAX_CENTS, pay_tax=0, bonus=MAX_CENTS)
    return dict(id=id, date="2027-12-31", frequency="weekly", year_to_date=so_far) | rest


def with_every_choice(asked):
    deductions = dict(pension_rate=0.123456, before_tax=MAX_CENTS // 10, after_tax=MAX_CENTS // 10)
    so_far = asked["year_to_date"] | dict(pension=MAX_CENTS // 10, before_tax=MAX_CENTS // 10,
                                          year=2027)
    return asked | dict(allowances=dict.fromkeys(NAMES, True), deductions=deductions,
                        year_to_date=so_far)


with running(largest_tables(0.123456)), terminal() as client:
    largest = question(-2**63, ask="withholding", pay=MAX_CENTS, bonus=MAX_CENTS,
                       pay_to_come=MAX_CENTS)
    reply = ask(client, largest, MAX_DATAGRAM)
    assert len(reply["pay_steps"]["terms"]) == 20
    assert all(len(term["year"]["bands"]) == 24 for term in reply["pay_steps"]["terms"])
    assert ask(client, largest | dict(first_period=53))["status"] == "ok"

    reply = ask(client, with_every_choice(largest), MAX_DATAGRAM)
    assert all(len(term["year"]["allowances"]) == 8 for term in reply["pay_steps"]["terms"])
    assert reply["year_to_date"]["pay"] == reply["year_to_date"]["bonus"] == 2 * MAX_CENTS

    # Neither deep nesting nor a long name upsets it.
    client.send(b'{"id":1,"ask":' + b"[" * (MAX_DATAGRAM - 14))
    assert ask(client, largest | {"x" * 65000: 1})["status"] == "bad_request"
    for names in [['"' * 32600], range(4000)]:
        reply = ask(client, largest | dict(allowances=dict.fromkeys(names, True)))
        assert reply["message"].endswith("isn't in any table")

# These use every round of the climb, and then stride and bisect.
with running(largest_tables(0.999999)), terminal() as client:
    so_far = dict(pay=MAX_CENTS, pay_tax=0, bonus=0)
    for asked in [dict(ask="gross_pay"), dict(ask="gross_bonus", pay=0, pay_to_come=0)]:
        so_far["pay_tax"] = 0
        due = ask(client, question(1, ask="withholding", pay=0, year_to_date=so_far))
        so_far["pay_tax"] = due["pay_steps"]["tax_to_date"]
        began = time.monotonic()
        reply = ask(client, question(2, take_home=100, year_to_date=so_far, **asked), MAX_DATAGRAM)
        print(f"a slow {asked['ask']} took {(time.monotonic() - began) * 1000:.0f} ms")
        assert reply["take_home"] == 100 and not reply["is_least"]

        for round_to in [2, 999_999]:
            rounded = question(2, take_home=100, year_to_date=so_far, round_to=round_to, **asked)
            reply = ask(client, rounded, MAX_DATAGRAM)
            assert reply[asked["ask"].removeprefix("gross_")] % round_to == 0
            assert reply["take_home"] >= 100

# The slowest question strides over every allowed gross, because none of them leaves a cent.
# With a small `round_to`, it does that twice.
with running(largest_tables(1)), terminal() as client:
    slowest = question(3, ask="gross_bonus", pay=0, pay_to_come=MAX_CENTS, take_home=1)
    for asked in [slowest, with_every_choice(slowest), with_every_choice(slowest) | dict(round_to=2)]:
        began = time.monotonic()
        reply = ask(client, asked)
        print(f"the slowest question took {(time.monotonic() - began) * 1000:.0f} ms")
        assert reply["status"] == "out_of_reach"

    # A pension can do the same to a gross pay.
    all_saved = question(4, ask="gross_pay", take_home=1, deductions=dict(pension_rate=1),
                         allowances=dict.fromkeys(NAMES, True), first_period=1,
                         year_to_date=dict(pay=0, pay_tax=0, bonus=0, pension=0, before_tax=0))
    assert ask(client, all_saved)["status"] == "out_of_reach"

with running([largest_tables(0.25)[0] | dict(through="2027-12-31", allowances=[])]):
    clients = [terminal() for _ in range(50)]
    so_far = dict(pay=0, pay_tax=0, bonus=0)
    began = time.monotonic()
    for _ in range(200):
        for id, client in enumerate(clients):
            send(client, question(id, ask="gross_pay", take_home=1000 * id, year_to_date=so_far,
                                  first_period=1))
        for id, client in enumerate(clients):
            reply = json.loads(client.recv(MAX_DATAGRAM))
            assert (reply["id"], reply["take_home"]) == (id, 1000 * id)
    print(f"10,000 questions from 50 terminals took {time.monotonic() - began:.2f} s")

    second = subprocess.run(command([]), capture_output=True, timeout=30)
    assert second.returncode == 1 and not second.stdout, "a second server took the same port"

overlapping = subprocess.run(command(largest_tables(0.25)[:1] * 2), capture_output=True, timeout=30)
assert overlapping.returncode == 2 and b"can't overlap" in overlapping.stderr

repeated = largest_tables(0.25)[0] | dict(allowances=[dict(name="work", amount=1)] * 2)
twice = subprocess.run(command([repeated]), capture_output=True, timeout=30)
assert twice.returncode == 2 and b"can't name an allowance twice" in twice.stderr

# A misspelled rule is never skipped, even where other programs are told to skip unknown settings.
misspelled = subprocess.run(command([largest_tables(0.25)[0] | dict(backdate=True)]),
                            env=os.environ | dict(STET_UNKNOWN_KEYS="warn"),
                            capture_output=True, timeout=30)
assert misspelled.returncode == 2 and b"backdate" in misspelled.stderr
