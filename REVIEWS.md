# Reviews
Each review describes the commit that it names. The bug and the points for the owner in those of 2027-01-06 have all been fixed or settled since, and README.md and NOTES.md say what holds today.

## 2027-01-06, of cb524cd, after `only` was added
One bug was found, and it takes a very large form. No reply had a wrong figure.

### Bug: a form within every limit loses its results across editions
**Input.** Publish this form, and send it this submission. Publish it again unchanged, with one such submission each time, until edition 123 has had its own. Every request gets 201.

```python
def question(id, type, **rest): return {"id": id, "label": "Q", "type": type, **rest}
ids = [str(n) for n in range(498)]
options = [{"id": id, "label": "O"} for id in ids]
form = {"title": "T", "items": [
    {"question": question("y", "yes_no")},
    {"question": question("l", "list")},
    {"section": {"id": "s", "label": "S", "for_each": "l", "questions":
        [question(f"q{n}", "choices", options=options) for n in range(20)]}}]}
answers = {"y": True, "l": ["x"] * 5,
    "s": [{f"q{n}": ids[at:at + 100] for n in range(20)} for at in range(0, 500, 100)]}
```

Then read `GET /forms/:id/results`, as the owner or an analyst.

**The right answer** is 200, with 123 submissions, in about 370 KB. SPEC.md promises totals across editions, and the form is within NOTES.md's limits: 123 of 250 editions, 9,983 of 10,000 questions, sections and options, and under the owner's quota, which lasts until edition 173. One submission earlier, the same read gets 200 in 0.2 s.

**The program** answers 507 `over_memory`, "ask for less at a time", with gigabytes of memory free. It does the same with `by=y`, with `per_option=true`, and even with `only=y:no`, which matches nobody. It goes on doing so after more editions and after a restart, and the owner can't delete anything. One edition's results and the list of submissions still work. This isn't the 504 for a huge breakdown that the owner has settled, since plain results fail too.

### For the owner to decide
README.md or NOTES.md allows each of these, so they aren't counted as bugs. All were seen on the built server.
1. **`only` lets an analyst subtract their way to the group that it refuses.** Five people in Sales give a `pay` of 100, and one in Legal gives 77. For an analyst, `by=dept` pools all six, and `only=dept:legal` gets 403. But the plain sum is 577 and that of `only=dept:sales` is 500, which leaves the one person's 77, and likewise their choices. Should `only` also be refused when it leaves out one to four submissions? This belongs with the open question in NOTES.md.
2. **One reply can be enough.** If `pay` is shown only to Legal, the pooled reply itself has `answered` 1 and a sum of 77. And if an edition has just one submission, that edition's results give an analyst all of its choices and numbers, however many the other editions have. Those also show whether a question that hangs on `name` being "Cy" was asked. Is that acceptable under rule 9?
3. **The 504 can come sooner than NOTES.md says,** which is thousands of submissions with hundreds of questions. A form of four questions got it for `only` at 250 submissions. Each had 100 items and chose 100 options, and the section's one question had an `any` of 4,400 `chosen` tests. An office is unlikely to write that, and plain results still worked.

### What else was tried, and held
- 120 drawn forms of one to four editions, with 3,162 submissions. All 9,600 reads matched a recount written for this review, for the owner and an analyst, with every mix of `only`, `by` and `per_option`. Questions and options were dropped, reordered and brought back, and options had ids such as `yes`, `skipped` and `pooled`.
- Empty, repeated, escaped and malformed parameters, the order of refusals, and editions that don't exist.
- The edges of numbers and dates, odd text and names, repeated keys, deep JSON, and misspelled fields in a draft.
- A stranger and an ordinary member on the owner's and analysts' routes, and a removed analyst. Bad paths didn't put a form's id in the log.
- Retries, including 32 of one key from 16 callers and one across a new edition, and rival editions at once. After a kill during 3,000 keyed submissions and a retry of them all, each was stored once.
- A data file that's cut short or missing, a linked data folder, and a second server on the same one. No submission was lost without an error.
- The largest pages of submissions, and replies on both sides of 16 MiB. With 20,000 submissions, `only` took 0.04 to 0.3 s in one edition, and up to 0.6 s across 250. Beside 40 such readers, a submission took under 20 ms.

## 2027-01-06, of 034c19a, a second look at the same code
No new bug was found. The one above is still open, since the code hasn't changed.

### For the owner to decide
These aren't counted as bugs, since an owner could fairly accept each. All were seen on the built server.
1. **An analyst can pad a small group, and then read it.** Of eight submissions, one is from Legal, with a `pay` of 77. The analyst gets 403 for `only=dept:legal`. They send `{"dept": "legal"}` four times themselves, and the same read then gets 200, with `pay` answered once and a sum of 77. The four stay in everyone's totals for good, and the owner can't see who sent them. Refusing an `only` that leaves out one to four, as asked above, wouldn't stop this. Is that acceptable under rule 9?
2. **A submission that wasn't saved can look as if it was.** A member sends a submission with `idempotency-key: 1`, and then another, to a different form, with the same key. The second isn't stored, but gets the same 409 `already_done`, word for word, as a retry of a saved one. README.md warns of this. Still, a client that numbers its keys would lose answers and report success.
3. **A `per_option` entry can be one person's answers.** If one of ten respondents chose an option, an analyst reads that person's score in its entry. NOTES.md says that entries are never pooled, so this only needs a decision if that wasn't meant.
4. **A mistyped query gets 200.** `onyl=y:yes` or `Only=y:yes` gives everybody's totals, and nothing in a reply says whether it was filtered. A damaged `from` gives the first page of submissions again, so an export could have them twice.
5. **Removed questions slow a breakdown.** NOTES.md promises under a second for 20,000 ordinary submissions. With four items of three questions each, `by` with `per_option` took 0.04 s. If earlier editions, with a few submissions each, had 1,000 other questions in that section, it took 1.05 s. With 9,800, `by` alone took 2.8 s.

### What else was tried, and held
- 36,000 submissions to 600 drawn forms, of which 16,960 were refused. Every problem's path, code and order, every `dropped` list and every stored row matched a model written for this review. Each form could be published again from the title and items that `GET` gave.
- A data folder from the first version (2ab006f), killed and then opened by today's. Its 40 forms read the same and took new submissions, `only` counted the old ones, and an old retry key didn't save twice.
- Paging while 6,000 submissions arrived, with a cursor kept over a restart, and with another form's cursor. No row was missed, and none came from another form.
- A server whose memory was full, before and after a kill. It refused submissions, lost none, and still let the owner log in, read and remove an analyst. On a 768 MB server, 128 callers who each had 49,800 problems all got their 422.
- Large submissions and logins beside up to 150 readers of breakdowns. The slowest took 0.4 s, and nobody was refused.
- Breakdowns of just under 16 MiB in several shapes, results with about 5,000 sections, a refusal with 179,601 problems, and an exact sum of over 2⁶⁴ ten-thousandths.
- Races to the limits of 250 editions and 10,000 questions, conditions 10 and 11 deep, and settings that belong to another type of question or test.
- Analysts' names with `%`, `?`, spaces, accents and other cases, an owner who adds and removes themselves, a retry key used on another route, and a logout across a kill.
