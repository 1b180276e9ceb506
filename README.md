# Branching Form Builder

This is an HTTP service for an office's questionnaires. A form's owner writes its questions, which can be hidden by earlier answers or repeated for each item in a list. Respondents send their answers, and are told every problem and its exact place. The owner, and any members whom they name as analysts, read the totals. Those tell people who skipped a question from people who were never asked it, and carry on across the form's editions, which are its published versions.

## Running it

Build the server and start it:

    stet build
    tmp/main

It listens on http://127.0.0.1:8080 and keeps its data in data/. `HOST`, `PORT` and `DATA` change those, and `HOSTS` lists the names that it answers to. Anyone who can reach it can sign up, and is then a member.

In another terminal, run this from the project's folder. It needs curl and Python. It signs up, publishes [a form for a family day](examples/family.json), answers it and reads the totals of one question.

```sh
URL=http://127.0.0.1:8080
pick() { python3 -c "import json, sys; reply = json.load(sys.stdin); print($1)"; }
TOKEN=$(curl -s $URL/join --json '{"name": "ann", "password": "a long password"}' | pick "reply['token']")
api() { curl -s -H "Authorization: Bearer $TOKEN" "$@"; }
FORM=$URL/forms/$(api $URL/forms --json @examples/family.json | pick "reply['id']")
submit() { api $FORM/submissions --json "{\"edition\": 1, \"answers\": $1}"; }

# This one is refused: Al's age is below 0, and Bea is old enough to need a school.
submit '{"has_children": true, "children": ["Al", "Bea"], "child": [{"age": -1}, {"age": 7}]}' |
  pick "'problems:', [problem['path'] for problem in reply['problems']]"

# These three are saved.
for answers in \
  '{"has_children": true, "children": ["Al"], "child": [{"age": 4}], "games": true}' \
  '{"has_children": true, "children": ["Cy"], "child": [{"age": 2}]}' \
  '{"has_children": false, "games": true}'
do submit "$answers" | pick "'dropped:', reply['dropped']"; done

api $FORM/results |
  pick "*[{name: row[name] for name in ['id', 'answered', 'skipped', 'never_asked']}
    for row in reply['questions'] if row['id'] == 'games']"
```

It prints:

```text
problems: ['child[0].age', 'child[1].school']
dropped: []
dropped: []
dropped: ['games']
{'id': 'games', 'answered': 1, 'skipped': 1, 'never_asked': 1}
```

The form asks about the games only if you're bringing children, and the last line says what came of that question:
- The first person **answered** it.
- The second was shown it and left it blank, so they **skipped** it.
- The third has no children, so it was hidden and they were **never asked**. They sent an answer anyway, which wasn't stored, and `dropped` told them so.

The three counts add up to the three saved submissions.

## Routes

| Route | Who | What |
|-|-|-|
| `POST /join`, `POST /login` | anyone | Takes `name` and `password`, and returns a `token`. A new name can't be an email address |
| `POST /logout` | a member | Ends the session |
| `POST /forms` | a member | Publishes edition 1 of a new form, which they own |
| `GET /forms` | a member | The forms that they own or analyze |
| `GET /forms/:id` | a member who has the id | The latest edition |
| `POST /forms/:id/submissions` | a member who has the id | Takes `edition` and `answers` |
| `GET /forms/:id/results` | owner, analysts | Totals across all editions, which `only` narrows to one group, and `by` and `per_option` break down |
| `GET /forms/:id/editions/:number` | owner, analysts | One edition |
| `GET /forms/:id/editions/:number/results` | owner, analysts | Its totals alone, with the same parameters |
| `POST /forms/:id/editions` | owner | Publishes the next edition, from a whole form |
| `GET /forms/:id/submissions` | owner | The stored answers, oldest first |
| `GET /forms/:id/analysts` | owner | The analysts' names |
| `PUT` or `DELETE /forms/:id/analysts/:name` | owner | Adds or removes an analyst |
| `GET /healthz` | anyone | Whether the server is up |

The lists of forms and submissions come in pages: pass `limit`, and a page's `next` as `from`. A page of large submissions may have fewer than `limit`, so go on until `next` is null. A damaged `from` starts again at the first page.

To retry a write safely, send it with a new `idempotency-key` header, and repeat that. A repeat gets the first reply, except that a submission which was already saved gets 409 `already_done`. That means that it's for the same form and edition as the saved one, and would store the same answers. Any other good submission that the member sends under that key within a day gets 409 `key_reused`, and isn't saved, so send it again under a new key.

A form or a submission that has problems gets 422, with a `path`, a `code` and a `message` for each. Positions in a path count from 0. A body that isn't in the route's shape at all gets 400, which names its first bad field at most. A submission for an edition that has been replaced gets 409.

## Forms

A form has a `title` and `items`. Each item is `{"question": {…}}` or `{"section": {…}}`. A question has an `id` (up to 64 of a-z, 0-9 and _), a `label` and a `type`, and may have `required` and `show_if`.

| `type` | Its answer | Its settings |
|-|-|-|
| `text` | text | `max_length`, which is 1,000 unless it's set, up to 10,000 |
| `number` | a number within ±10¹², with up to 4 decimal places | `min`, `max`, `whole` |
| `date` | `"2027-01-31"` | `min`, `max` |
| `yes_no` | `true` or `false` | |
| `choice` | an option's id | `options`, each with an `id` and a `label` |
| `choices` | a list of options' ids | `options`, `min_items`, `max_items` |
| `list` | a list of texts | `min_items`, `max_items` |

A section has an `id`, a `label`, `questions`, and `for_each`, which names an earlier `list` or `choices` question. It may have `show_if`. It's answered with a list that has an object for each item, in the same order.

A condition is `{"all": […]}`, `{"any": […]}`, `{"not": …}` or `{"test": {"question": "age", "is": "number", "min": 5}}`. A test's `is` can be `answered`, `yes`, `no`, `chosen` (with `option`), `text` (with `equals`), or `number` or `date` (with `min` and `max`, which are included). It may refer to an earlier question that's outside any section, or is in the same section, where it means the same item's answer.

## Results

Each question has `answered`, `skipped` and `never_asked`, with a count for each option, or the sum, minimum and maximum of its numbers. Questions are matched across editions by id. Outside a section, the three counts add up to `submissions`. Inside one they're for each item, and add up to the section's `items`.

### Breakdowns

Both results routes take three query parameters, alone or together. `only` changes which submissions are counted, and the other two just add to the reply. A parameter of any other name gets 400 `bad_request`.

**`only=QUESTION:OPTION`,** such as `only=dept:sales` or `only=remote:no`, counts just the submissions that gave that answer. The reply has the same questions, sections, options, labels and order as without it. The question has to be one that `by` accepts, and the option one that those results list for it, even if it's been removed. Anything else gets 400 `bad_filter`. An option that nobody chose has every count 0. `by` and `per_option` then break down just these submissions, so `only=dept:sales&by=site` compares the sites within Sales.

**`by=ID`** splits the submissions by a `choice` or `yes_no` question that's outside any section, and is listed in those results. Anything else gets 400 `bad_split`. The reply gains `groups`, such as `{"kind": "answered", "option": "sales", "label": "Sales", "results": {…}}`, whose `results` has the shape of the whole. They follow the question's options, and then come the kinds `skipped` and `never_asked`. An empty group is left out.

**`per_option=true`** takes apart each section that repeats for a `choices` question, in the whole and in every group. The section gains `per_option`, with `{"id": "it", "label": "IT", "items": 12, "questions": […]}` for each option that has items. A value other than `true` or `false` gets 400.

With `only`, `by` or `per_option=true`, a reply of over 16 MiB gets 400 `too_large`. Each reads all of the form's submissions, which takes about 0.1 to 0.2 s for 20,000 ordinary ones. `only` with one of the others reads them twice. A read gets 504 after 30 s, and a condition with thousands of tests can bring that with a thousand submissions or fewer.

### What an analyst sees

An analyst reads totals, and never a single submission or anything written as a text, a date or a list. The owner sees every group of a split. For an analyst, those of fewer than five submissions become one group of kind `pooled`, which comes last. If that's still under five, the smallest other group joins it, or the last of those that tie. `per_option` entries are never pooled.

An analyst who asks with `only` for a group that `by` alone would pool, on that question and in those results, gets 403 `small_group`. That includes a group of five or more that joins a small pool, but not one that's empty or holds all of the submissions. With `only` and `by`, groups are pooled by their sizes among the submissions that `only` keeps.

Totals stay up to date however few the submissions. **Pooling guards a single reply, and someone who compares several replies may still work out more,** such as one submission's choices and numbers, and whether its text or date met a condition. Even one reply shows a choice or a number that only one person gave, as when an edition has a single submission, or a `per_option` entry has a single item. And an analyst can pad a small group with submissions of their own, and then read it.

## What's proved, and what's only tested

`stet prove` checks the proofs, which hold for every input. `stet test --scripts` runs the tests, which try examples and random forms. Three things are outside all of the proofs:
- They don't promise a reply, since a request may run out of time or memory. It's only tested that the largest forms' plain results don't.
- It's only tested that a route passes on the right caller, form, edition, answers and parameters, and sends the outcome back unchanged.
- They show that stored data which starts empty stays right. Nothing checks that of a data folder as it's opened.

**Forms.** It's proved that a condition refers only to earlier questions, outside any section or in its own. It's only tested that legal forms are accepted, that the others get the right problems, and that an id keeps its meaning across editions.

**Checking a submission.** It's proved that a submission is refused exactly when it has a problem, and is then given the place and the code of each, in the form's order. A hidden question is never required, and what's sent to it makes no difference. That stays true however the other problems are corrected. These are only tested:
- Reading numbers, dates, blanks and a section's entries, and counting the items of a list that may yet be hidden.
- That a condition which refers to a wrong answer is still decided if its other parts settle it.
- The problems' messages, and the `dropped` list.

**What's stored.** It's proved that a stored submission has just the answers that were sent to shown questions, with every required one. That rests on a check at each write that they were checked against the stored edition. It's proved, and also checked at each write, that editions and submissions never change or disappear, that each submission is counted once, and that only its owner changes a form. These are only tested:
- That nothing is lost in a crash, a full disk, a retry or a race, and that `already_done` is given just for a submission that's stored.
- That dropped and refused answers reach no other file or the log, and that not even a hash of a dropped one is kept.

**Results.** It's proved that answered, skipped and never asked add up to the submissions, or inside a section to its items. Every count and sum equals a recount of the stored submissions, for one edition and across all of them. Minimums, maximums, labels, writing a sum as digits, and that every question and option has its row are only tested.

**Breakdowns.** It's proved that the three counts add up in every group and `per_option` entry, and that counting a submission adds it to exactly one group. An analyst gets no group of fewer than five, unless it's the only one. That rests on a check in every split that each group is as large as the running totals said. These are only tested:
- That a group's figures equal a recount of its submissions, so that the groups add up to the whole, and a lone group holds them all.
- That items go to the right option, and that `per_option` entries add up to their section.
- Which group joins a small pool, the order, the labels, the refusals, the 16 MiB limit and the speed.

**One group alone.** It's proved that `only` counts just the submissions that gave that answer, once each, with the same promises and gaps as plain results. Whatever an analyst asks for, the reply counts no submission, at least five, or all of them. Unless it's none or all, it's a group that the pooling code leaves out of the pool. These are only tested:
- That all of the form's submissions are found, and that `by` and `per_option` then break down the same ones.
- That an analyst is refused just the groups that a reply with `by` pools.
- Reading `only`, the refusals and their order, the order of the reply, the 16 MiB limit and the speed.

**Who reads what.** It's proved that permission to read submissions goes only to the form's owner, and to read totals only to its owner and analysts, who are never taken for the owner. Plain results and their refusals don't read the stored submissions. In any totals, a text, a date or a list adds nothing to its question but 1 to `answered`. It's only tested that nothing else tells an analyst what was written, that no owner or analyst can tell who sent a submission, and that a form's id stays out of the log. Totals can still give things away, as "What an analyst sees" explains.

**Speed and limits.** It's proved that the questions of all of a form's editions are never gathered during a write, where other writers would wait. That a refused draft doesn't slow other people is only tested, as are the quotas and the other limits.

The proofs have their own definitions of hidden, of a problem and of a recount, in src/meaning.stet, src/faults.stet and src/figures.stet. The tests compare the server's replies with a plain model of the spec (src/model.tests) and with a recount (src/recount.tests). The scripts in test/ send the largest requests to the built server, and time it.

NOTES.md has the rules that must always hold, the smaller rules and the limits on a form.
