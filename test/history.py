#!/usr/bin/env python3
"""Checks that what a form's editions have removed doesn't slow a breakdown of 20,000 submissions."""
import sys

sys.dont_write_bytecode = True
from client import call, form, median_time, options, publish, question, section, send, serve, submit, submit_all

CHOSEN = ["o0", "o1", "o2", "o3"]
Y, C = question("y", "yes_no"), question("c", "choices", options=options(4))
S = section("s", "c", [question(id, "number") for id in "uvw"])


def with_history(history):
    """Editions 2 to 40 are `history`, and get a submission each. The last is like the first."""
    path = publish(form(Y, C, S))
    for number in range(2, 41):
        call("POST", path + "/editions", history(number), 201)
        submit(path, {"y": True, "c": ["o0"]}, 201, edition=number)
    call("POST", path + "/editions", form(Y, C, S), 201)
    entries = [{"u": 1, "v": 2, "w": 3}] * 4
    submit_all(path, [{"y": i % 2 == 0, "c": CHOSEN, "s": entries} for i in range(20_000)], edition=41)
    return path


def read_in_time(path, query):
    page = f"{path}/results?{query}"
    reply = call("GET", page, None, 200, query)
    one_read = median_time(lambda: send("GET", page, None), 5)
    assert one_read < 1, (query, one_read)
    return reply


def outcomes(row):
    return row["answered"], row["skipped"], row["never_asked"]


def new_questions(number, count=250):
    return [question(f"q{number}_{i}", "number") for i in range(count)]


def removed_from_a_section():
    path = with_history(lambda number: form(Y, C, section("s", "c", new_questions(number))))
    reply = read_in_time(path, "by=y&per_option=true")
    assert reply["submissions"] == 20_039
    assert [group["results"]["submissions"] for group in reply["groups"]] == [10_039, 10_000]
    [whole] = reply["sections"]
    assert whole["items"] == 80_039 and outcomes(whole["questions"][0]) == (80_000, 0, 39)
    assert [outcomes(row) for row in whole["questions"][3:]] == [(0, 1, 80_038)] * 9_750


serve([removed_from_a_section])
