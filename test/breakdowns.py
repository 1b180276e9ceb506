#!/usr/bin/env python3
"""Asks the built server for breakdowns at their real size, and prints how long each took."""
import random
import sys

sys.dont_write_bytecode = True
from client import call, delay_beside, form, median_time, options, publish, question, section, send, serve, submit, submit_all


def is_too_large(page, name):
    return call("GET", page, None, 400, name)["error"] == "too_large"


def ordinary_survey():
    low = {"test": {"question": "score", "is": "number", "max": 2}}
    inside = [question("score", "number"), question("again", "yes_no"), question("why", "text", show_if=low)]
    path = publish(form(
        question("dept", "choice", options=options(12)),
        question("staff", "yes_no"),
        *[question(f"c{i}", "choice", options=options(5)) for i in range(8)],
        *[question(f"n{i}", "number") for i in range(8)],
        *[question(f"t{i}", "text") for i in range(3)],
        question("used", "choices", options=options(8)),
        section("each", "used", inside),
    ))

    rng = random.Random(1)
    sent = [{
        "dept": f"o{rng.randrange(12)}",
        "staff": True,
        **{f"c{i}": f"o{rng.randrange(5)}" for i in range(8)},
        **{f"n{i}": rng.randrange(100) for i in range(8)},
        **{f"t{i}": "a few words of comment" for i in range(3)},
        "used": [f"o{i}" for i in rng.sample(range(8), 4)],
        "each": [{"score": rng.randint(1, 5), "again": True, "why": "slow"} for _ in range(4)],
    } for _ in range(20_000)]
    submit_all(path, sent)

    page = path + "/results?by=dept&per_option=true"
    groups = call("GET", page, None, 200, "20,000 submissions")["groups"]
    assert len(groups) == 12
    for group in groups:
        own = [answers for answers in sent if answers["dept"] == group["option"]]
        scores = [entry["score"] for a in own for id, entry in zip(a["used"], a["each"]) if id == "o0"]
        assert group["results"]["submissions"] == len(own)
        assert group["results"]["sections"][0]["per_option"][0]["questions"][0]["numbers"]["sum"] == sum(scores)

    alone = call("GET", path + "/results?only=dept:o3&per_option=true", None, 200, "one group of them")
    assert alone == groups[3]["results"]

    # A filter is slowest when it keeps every submission.
    filtered = page + "&only=staff:yes"
    assert call("GET", filtered, None, 200, "a group of them all")["groups"] == groups

    for read in [page, filtered]:
        breakdowns_hold_up_nobody(path, read)


def breakdowns_hold_up_nobody(path, page):
    def read_breakdown():
        reply = call("GET", page, None, 200)
        assert sum(group["results"]["submissions"] for group in reply["groups"]) == reply["submissions"]

    one_read = median_time(read_breakdown, 5)
    assert one_read < 1, one_read
    assert delay_beside(read_breakdown, one_read, path, 301) < one_read / 4


def most_rows():
    """Each option's entry has 496 rows, so 100 options for each of three groups just fit."""
    inside = [question(f"q{i}", "number") for i in range(496)]
    path = publish(form(
        question("by", "choice", options=options(500)),
        question("used", "choices", options=options(500)),
        section("each", "used", inside),
    ))

    page = path + "/results?by=by&per_option=true"
    used = [f"o{i}" for i in range(100)]
    submit_all(path, [{"by": f"o{i}", "used": used} for i in range(3)])
    assert len(call("GET", page, None, 200, "most rows")["groups"]) == 3

    # These would take gigabytes if they were all counted.
    submit_all(path, [{"by": f"o{i}", "used": used} for i in range(3, 300)])
    assert is_too_large(page, "far too many rows")
    assert len(call("GET", page + "&only=by:o7", None, 200, "one group of those")["groups"]) == 1


def most_editions():
    """Every edition has other questions, and adds to the same 100 options' entries."""
    def draft(number):
        inside = [question(f"q{number % 3}_{i}", "number") for i in range(497)]
        return form(question("used", "choices", options=options(100)), section("each", "used", inside))

    path = publish(draft(1))
    for number in range(1, 251):
        if number > 1:
            call("POST", path + "/editions", draft(number), 201)
        submit(path, {"used": [f"o{i}" for i in range(100)]}, 201, edition=number)
    entries = call("GET", path + "/results?per_option=true", None, 200, "most editions")["sections"][0]["per_option"]
    assert len(entries) == 100
    assert all(row["skipped"] + row["never_asked"] == 250 for entry in entries for row in entry["questions"])


def longest_labels():
    """The results are over 16 MiB as they are, which only matters with a parameter."""
    def draft(number):
        return form(question("q", "choice", options=options(64, "😀" * 1_000, f"o{number}_")))

    path = publish(draft(1))
    for number in range(2, 157):
        call("POST", path + "/editions", draft(number), 201, "last long edition" if number == 156 else None)
    rows = call("GET", path + "/results", None, 200, "longest results")["questions"]
    assert len(rows[0]["options"]) == 156 * 64
    assert is_too_large(path + "/results?by=q", "longest results")
    assert is_too_large(path + "/results?per_option=true", "longest results")
    assert is_too_large(path + "/results?only=q:o1_0", "longest results")
    assert call("GET", path + "/editions/1/results?only=q:o1_0", None, 200)["submissions"] == 0
    assert send("GET", path + "/results?per_option=false", None)[0] == 200


serve([ordinary_survey, most_rows, most_editions, longest_labels])
