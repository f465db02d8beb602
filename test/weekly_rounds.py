#!/usr/bin/env python3
"""Has one deputy take all of a large team's weekly tasks round, with a note each time, and checks
that Today is quick and has each task's last note. Set ROUNDS=52 for a year of them."""
import os, random, sys

sys.dont_write_bytecode = True
from large_team import PASSWORD, PEOPLE, WEEKLY_TASKS, date, hire, running_server, signed_in, timed

ROUNDS = int(os.environ.get("ROUNDS", 2))


def note_for(title, number):
    return f"{title}, round {number}. ".ljust(2000, "x")


def lent_cards(desk):
    return [card for loan in desk["covering"] for card in loan["tasks"]]


def check_last_notes(desk, cards):
    expected = {card["id"]: note_for(card["details"]["title"], ROUNDS - 1) for card in cards}
    assert {task_id: note["text"] for task_id, note in desk["last_notes"].items()} == expected


with running_server() as manager:
    manager.call("account/sign_in", email="admin@example.com", password=PASSWORD)
    people, dice = hire(manager, PEOPLE), random.Random(3)
    deputy, deputy_id = signed_in(manager, "p0@example.com")
    for number in range(WEEKLY_TASKS):
        details = {"title": f"Task {number}", "due": date(dice.randrange(7) - 7 * ROUNDS),
                   "instructions": "Words. " * 40, "repeat": {"interval": {"weeks": 1}}}
        manager.call("work/add", owner_id=people[number % len(people)], details=details)
    for person in set(people) - {deputy_id}:
        leave = {"first_day": date(-6), "last_day": date(6), "deputy_id": deputy_id}
        manager.call("absences/add", person_id=person, leave=leave)

    for number in range(ROUNDS):
        desk = deputy.call("desk/today")
        for card in desk["own"] + lent_cards(desk):
            deputy.call("notes/add", task_id=card["id"], text=note_for(card["details"]["title"], number))
            deputy.call("work/finish", seen=card["version"])

    owner, _ = signed_in(manager, "p1@example.com")
    desk = timed(owner, "desk/today")
    assert len(desk["own"]) >= WEEKLY_TASKS // len(people)
    check_last_notes(desk, desk["own"])

    desk = timed(deputy, "desk/today")
    cards = desk["own"] + lent_cards(desk)
    assert len(cards) == WEEKLY_TASKS
    check_last_notes(desk, cards)

    # Today waits for these too.
    timed(deputy, "news/unread")
    timed(manager, "gaps/count")
    panel = timed(deputy, "last_time/one", task_id=cards[-1]["id"])
    assert panel["note"] == desk["last_notes"][cards[-1]["id"]]
