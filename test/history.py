#!/usr/bin/env python3
"""Checks that what a form's editions have removed doesn't slow a breakdown of 20,000 submissions."""
import sys

sys.dont_write_bytecode = True
from client import call, form, median_time, options, publish, question, section, send, serve, submit, submit_all

CHOSEN = ["o0", "o1", "o2", "o3"]
Y, C = question("y", "yes_no"), question("c", "choices", options=options(4))
S = section("s", "c", [question(id, "number") for id in "uvw"])


def with_history(history, departments=0):
    """Editions 2 to 40 have `history` in place of S, and get a submission each."""
    usual = form(Y, C, S, *[question("dept", "choice", options=options(departments))] if departments else [])
    path = publish(usual)
    for number in range(2, 41):
        call("POST", path + "/editions", form(Y, C, *history(number)), 201)
        submit(path, {"y": True, "c": ["o0"]}, 201, edition=number)
    call("POST", path + "/editions", usual, 201)

    def answers(i):
        dept = {"dept": f"o{i % departments}"} if departments else {}
        return {"y": i % 2 == 0, "c": CHOSEN, "s": [{"u": 1, "v": 2, "w": 3}] * 4, **dept}

    submit_all(path, [answers(i) for i in range(20_000)], edition=41)
    return path


def read_in_time(path, query):
    page = f"{path}/results?{query}"
    one_read = median_time(lambda: send("GET", page, None), 3)
    assert one_read < 1, (query, one_read)
    return call("GET", page, None, 200, query)


def outcomes(row):
    return row["answered"], row["skipped"], row["never_asked"]


def new_questions(number, count):
    return [question(f"q{number}_{i}", "number") for i in range(count)]


def removed_from_a_section():
    path = with_history(lambda number: [section("s", "c", new_questions(number, 250))])
    reply = read_in_time(path, "by=y&per_option=true")
    assert reply["submissions"] == 20_039
    assert [group["results"]["submissions"] for group in reply["groups"]] == [10_039, 10_000]
    [whole] = reply["sections"]
    assert whole["items"] == 80_039 and outcomes(whole["questions"][0]) == (80_000, 0, 39)
    assert [outcomes(row) for row in whole["questions"][3:]] == [(0, 1, 80_038)] * 9_750
    assert read_in_time(path, "only=y:yes&by=y&per_option=true")["groups"] == reply["groups"][:1]


def read_by_department(history):
    """Twelve groups bring each of these replies near its limit of 16 MiB."""
    path = with_history(history, departments=12)
    assert read_in_time(path, "only=y:yes&by=dept&per_option=true")["submissions"] == 10_039
    reply = read_in_time(path, "by=dept&per_option=true")
    assert len(reply["groups"]) == 13
    return reply


def removed_outside_sections():
    rows = read_by_department(lambda number: new_questions(number, 250))["questions"]
    assert [outcomes(row) for row in rows[3:]] == [(0, 1, 20_038)] * 9_750


def removed_with_their_sections():
    def history(number):
        return [section(f"s_{asked['id']}", "c", [asked]) for asked in new_questions(number, 125)]

    sections = read_by_department(history)["sections"]
    assert [outcomes(found["per_option"][0]["questions"][0]) for found in sections[1:]] == [(0, 1, 0)] * 4_875


serve([removed_from_a_section, removed_outside_sections, removed_with_their_sections])
