#!/usr/bin/env python3
"""Reads the results of a form whose editions' totals fill its owner's quota."""
import json
import sys

sys.dont_write_bytecode = True
from client import act_as, call, encode, form, options, publish, question, running, section, send, sign_up, submit

IDS = [str(n) for n in range(498)]
INSIDE = [question(f"q{n}", "choices", options=options(498, prefix="")) for n in range(20)]
DRAFT = encode(form(question("y", "yes_no"), question("l", "list"), section("s", "l", INSIDE)))
ENTRIES = [{asked["id"]: IDS[at:at + 100] for asked in INSIDE} for at in range(0, 500, 100)]


def answer(respondent, path, edition):
    act_as(respondent)
    submit(path, {"y": True, "l": ["x"] * 5, "s": ENTRIES}, 201, edition=edition)


def add_edition(owner, path):
    """Returns False once the owner's quota is used up."""
    act_as(owner)
    status, body = send("POST", path + "/editions", DRAFT)
    assert status == 201 or json.loads(body)["error"] == "over_quota", (status, body)
    return status == 201


def check_results(readers, path, count):
    for reader in readers:
        act_as(reader)
        whole = call("GET", path + "/results", None, 200, f"{count} editions")
        [inside] = whole["sections"]
        assert whole["submissions"] == count and inside["items"] == 5 * count and len(inside["questions"]) == 20
        for row in inside["questions"]:
            assert (row["answered"], row["skipped"], row["never_asked"]) == (5 * count, 0, 0)
            assert [option["count"] for option in row["options"]] == [count] * 498

        [group] = call("GET", path + "/results?by=y", None, 200, "by")["groups"]
        assert group["results"] == whole
        assert call("GET", path + "/results?only=y:yes", None, 200, "only") == whole
        assert call("GET", path + "/results?only=y:no", None, 200)["submissions"] == 0
        assert call("GET", path + "/results?per_option=true", None, 200) == whole


def main():
    with running():
        bob, cy, ann = sign_up("bob"), sign_up("cy"), sign_up("ann")
        path, editions = publish(DRAFT), 1
        assert send("PUT", path + "/analysts/bob", None)[0] == 204
        answer(cy, path, 1)
        while add_edition(ann, path):
            editions += 1
            answer(cy, path, editions)
            if editions == 123:
                check_results([bob, ann], path, editions)
        assert editions > 123, editions
        check_results([bob, ann], path, editions)

    with running():
        check_results([bob, ann], path, editions)


main()
