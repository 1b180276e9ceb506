#!/usr/bin/env python3
"""Sends the built server the largest requests that its limits allow, and prints how long each took."""
import json
import sys

sys.dont_write_bytecode = True
from client import (
    call, delay_beside, encode, form, median_time, options, publish, question, section, send, serve, sign_up, submit,
)

MAX_BODY = 262_144


def repeated(*questions):
    return form(question("l", "list"), section("s", "l", questions))


def most_problems():
    path = publish(repeated(*[question(f"q{i}", "text", required=True) for i in range(498)]))
    problems = submit(path, {"l": ["x"] * 100}, 422, "most problems")["problems"]
    assert len(problems) == 49_800 and problems[-1]["path"] == "s[99].q497"
    assert len(submit(path, {"l": [0] * 130_000}, 422, "most bad items")["problems"]) == 130_001
    submit(path, {"l": 0, "s": [{}] * 87_000}, 422, "most entries")


def most_answers():
    path = publish(repeated(*[question(f"q{i}", "number") for i in range(498)]))
    answers = {"l": ["x"] * 100, "s": [{f"q{i}": 1 for i in range(300)}] * 100}
    for _ in range(20):
        submit(path, answers, 201)
    submit(path, answers, 201, "most answers")
    page = call("GET", path + "/submissions?limit=200", None, 200, "largest page")
    assert page["submissions"][0]["answers"] == answers


def most_tests():
    test = {"test": {"question": "c", "is": "chosen", "option": "o499"}}
    draft = repeated(question("q", "text", show_if={"any": [test] * 4_400}))
    draft["items"].insert(0, {"question": question("c", "choices", options=options(500))})
    path = publish(draft, "most tests")
    submit(path, {"c": [f"o{i}" for i in range(100)], "l": ["x"] * 100}, 201, "most tests, for 100 items")


def deepest_condition():
    start = b'{"title":"T","items":[{"question":{"id":"q","label":"Q","type":"text","show_if":'
    call("POST", "/forms", start + b'{"not":' * 30_000 + b'{"all":[]}' + b"}" * 30_002 + b"]}", 400, "deepest")
    call("POST", "/forms", b" " * (MAX_BODY + 1), 413)


def most_editions():
    # Twenty sets of 500 questions reach the limit of 10,000.
    def draft(number):
        return form(*[{**question(f"q{number % 20}_{i}", "number"), "label": "L" * 400} for i in range(500)])

    path = publish(draft(1))
    for number in range(1, 251):
        if number > 1:
            call("POST", path + "/editions", draft(number), 201, "last edition" if number == 250 else None)
        submit(path, {f"q{number % 20}_0": 1}, 201, edition=number)
    call("POST", path + "/editions", form(), 409)
    rows = call("GET", path + "/results", None, 200, "largest results")["questions"]
    assert len(rows) == 10_000
    assert all(row["answered"] + row["skipped"] + row["never_asked"] == 250 for row in rows)


def most_options():
    draft = form(*[question(f"q{i}", "choice", options=options(499, prefix="")) for i in range(20)])
    path = publish(draft)
    for number in range(2, 251):
        call("POST", path + "/editions", draft, 201, "last edition of options" if number == 250 else None)
    call("GET", path + "/results", None, 200, "most options")
    drafts_hold_up_nobody(path)


def drafts_hold_up_nobody(path):
    """A tiny draft is checked against every edition, and can be refused any number of times."""
    def send_draft():
        call("POST", path + "/editions", form(question("q0", "text")), 422)

    one_draft = median_time(send_draft, 5)
    assert delay_beside(send_draft, one_draft, publish(form()), 31) < one_draft / 2


def whole_quota():
    path = publish(repeated(*[question(f"q{i}", "number") for i in range(498)]))
    answers = {"l": ["x"] * 100, "s": [{f"q{i}": 1 for i in range(300)}] * 100}
    body = encode({"edition": 1, "answers": answers})
    while (reply := send("POST", path + "/submissions", body))[0] == 201:
        pass
    assert reply[0] == 409 and json.loads(reply[1])["error"] == "over_quota", reply
    sign_up("someone_else")
    submit(path, answers, 201)


serve([whole_quota], DATA="small", STET_MEMORY="768M")
serve([most_problems, most_answers, most_tests, deepest_condition, most_editions, most_options])
