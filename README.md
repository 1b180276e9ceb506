# Branching Form Builder

An HTTP service for an office's questionnaires. Owners build forms with typed questions, conditions and repeating sections. Respondents get back every problem with its exact place. Analysts read totals across editions, with answered, skipped and never asked counted apart.

## Running it

    stet build
    tmp/main

It listens on http://127.0.0.1:8080 and keeps its data in data/. `HOST`, `PORT` and `DATA` change those, and `HOSTS` lists the names that it answers to. Anyone who can reach it can sign up.

This signs up, publishes [a form](examples/family.json), answers it twice and reads the totals:

```sh
URL=http://127.0.0.1:8080
field() { python3 -c "import json, sys; print(json.load(sys.stdin)['$1'])"; }
TOKEN=$(curl -s $URL/join --json '{"name": "ann", "password": "a long password"}' | field token)
api() { curl -s -H "Authorization: Bearer $TOKEN" "$@"; echo; }
FORM=$URL/forms/$(api $URL/forms --json @examples/family.json | field id)

# 422, with problems at child[0].age and child[1].school
api $FORM/submissions --json '{"edition": 1, "answers":
  {"has_children": true, "children": ["Al", "Bea"], "child": [{"age": -1}, {"age": 7}]}}'

# 201, with "dropped": ["children"], since that question is hidden
api $FORM/submissions --json '{"edition": 1, "answers": {"has_children": false, "children": ["Al"]}}'

api $FORM/results
api "$FORM/results?by=has_children"
api "$FORM/results?only=has_children:no"
```

## Routes

| Route | Who | What |
|-|-|-|
| `POST /join`, `POST /login` | anyone | Takes `name` and `password`, and returns a `token`. A new name can't be an email address |
| `POST /logout` | a member | Ends the session |
| `POST /forms` | a member | Publishes edition 1 of a new form, which they own |
| `GET /forms` | a member | The forms that they own or analyze |
| `GET /forms/:id` | a member who has the id | The latest edition |
| `POST /forms/:id/submissions` | a member who has the id | Takes `edition` and `answers` |
| `GET /forms/:id/results` | owner, analysts | Totals across all editions, which `only` narrows to one group, and `by` and `per_option` break down |
| `GET /forms/:id/editions/:number` | owner, analysts | One edition |
| `GET /forms/:id/editions/:number/results` | owner, analysts | Its totals alone, with the same parameters |
| `POST /forms/:id/editions` | owner | Publishes the next edition, from a whole form |
| `GET /forms/:id/submissions` | owner | The stored answers, oldest first |
| `GET /forms/:id/analysts` | owner | The analysts' names |
| `PUT` or `DELETE /forms/:id/analysts/:name` | owner | Adds or removes an analyst |
| `GET /healthz` | anyone | Whether the server is up |

The lists of forms and submissions come in pages: pass `limit`, and a page's `next` as `from`. A page of large submissions may have fewer than `limit`, so go on until `next` is null. A damaged `from` starts again at the first page.

To retry a write safely, send it with a new `idempotency-key` header, and repeat that. A repeat gets the first reply, except that a submission which was already saved gets 409 `already_done`. That means that it's for the same form and edition as the saved one, and would store the same answers. Any other good submission that the member sends under that key within a day gets 409 `key_reused`, and isn't saved, so send it again under a new key.

A form or a submission that has problems gets 422, with a `path`, a `code` and a `message` for each. Positions in a path count from 0. A body that isn't in the route's shape at all gets 400, which names its first bad field at most. A submission for an edition that has been replaced gets 409.

## Forms

A form has a `title` and `items`. Each item is `{"question": {…}}` or `{"section": {…}}`. A question has an `id` (up to 64 of a-z, 0-9 and _), a `label` and a `type`, and may have `required` and `show_if`.

| `type` | Its answer | Its settings |
|-|-|-|
| `text` | text | `max_length`, which is 1,000 unless it's set, up to 10,000 |
| `number` | a number within ±10¹², with up to 4 decimal places | `min`, `max`, `whole` |
| `date` | `"2027-01-31"` | `min`, `max` |
| `yes_no` | `true` or `false` | |
| `choice` | an option's id | `options`, each with an `id` and a `label` |
| `choices` | a list of options' ids | `options`, `min_items`, `max_items` |
| `list` | a list of texts | `min_items`, `max_items` |

A section has an `id`, a `label`, `questions`, and `for_each`, which names an earlier `list` or `choices` question. It may have `show_if`. It's answered with a list that has an object for each item, in the same order.

A condition is `{"all": […]}`, `{"any": […]}`, `{"not": …}` or `{"test": {"question": "age", "is": "number", "min": 5}}`. A test's `is` can be `answered`, `yes`, `no`, `chosen` (with `option`), `text` (with `equals`), or `number` or `date` (with `min` and `max`, which are included). It may refer to an earlier question that's outside any section, or is in the same section, where it means the same item's answer.

## Results

Each question has `answered`, `skipped` and `never_asked`, with a count for each option, or the sum, minimum and maximum of its numbers. Questions are matched across editions by id. Outside a section, the three counts add up to `submissions`. Inside one they're for each item, and add up to the section's `items`.

### Breakdowns

Both results routes take three query parameters, alone or together. `only` changes which submissions are counted, and the other two just add to the reply. A parameter of any other name gets 400 `bad_request`.

**`only=QUESTION:OPTION`,** such as `only=dept:sales` or `only=remote:no`, counts just the submissions that gave that answer. The reply has the same questions, sections, options, labels and order as without it. The question has to be one that `by` accepts, and the option one that those results list for it, even if it's been removed. Anything else gets 400 `bad_filter`. An option that nobody chose has every count 0. `by` and `per_option` then break down just these submissions, so `only=dept:sales&by=site` compares the sites within Sales.

**`by=ID`** splits the submissions by a `choice` or `yes_no` question that's outside any section, and is listed in those results. Anything else gets 400 `bad_split`. The reply gains `groups`, such as `{"kind": "answered", "option": "sales", "label": "Sales", "results": {…}}`, whose `results` has the shape of the whole. They follow the question's options, and then come the kinds `skipped` and `never_asked`. An empty group is left out.

**`per_option=true`** takes apart each section that repeats for a `choices` question, in the whole and in every group. The section gains `per_option`, with `{"id": "it", "label": "IT", "items": 12, "questions": […]}` for each option that has items. A value other than `true` or `false` gets 400.

With `only`, `by` or `per_option=true`, a reply of over 16 MiB gets 400 `too_large`. Each reads all of the form's submissions, which takes about 0.1 to 0.2 s for 20,000 ordinary ones. `only` with one of the others reads them twice. A read gets 504 after 30 s, and a condition with thousands of tests can bring that with a thousand submissions or fewer.

### What an analyst sees

An analyst reads totals, and never a single submission or anything written as a text, a date or a list. The owner sees every group of a split. For an analyst, those of fewer than five submissions become one group of kind `pooled`, which comes last. If that's still under five, the smallest other group joins it, or the last of those that tie. `per_option` entries are never pooled.

An analyst who asks with `only` for a group that `by` alone would pool, on that question and in those results, gets 403 `small_group`. That includes a group of five or more that joins a small pool, but not one that's empty or holds all of the submissions. With `only` and `by`, groups are pooled by their sizes among the submissions that `only` keeps.

Totals stay up to date however few the submissions. **Pooling guards a single reply, and someone who compares several replies may still work out more,** such as one submission's choices and numbers. Even one reply shows a choice or a number that only one person gave, as when an edition has a single submission, or a `per_option` entry has a single item. And an analyst can pad a small group with submissions of their own, and then read it.

## What's proved, and what's only tested

The rules below are proved for every input. In them, "hidden" has a definition of its own in src/meaning.stet, which calls none of the code that evaluates conditions. They share two gaps:
- They don't promise a reply. A request may still run out of time or memory. That the largest forms' plain results don't is only tested.
- It's only tested that a route acts on what was asked: that it passes on the right caller, form, edition, answers and parameters, such as `only`, and sends the outcome back unchanged.

**Conditions.** In every edition, a condition refers only to earlier questions, outside any section or in its own. That legal forms are accepted, and the problems of those that aren't, are only tested.

**Hidden questions aren't required.** A question that's reported as required is shown, and so are its section and item, however the submission's other problems are then corrected. A submission is accepted if it answers each required question that's shown, keeps to the limits of those that are shown, has no more entries than items, and names nothing that the edition lacks. What it sends to a hidden question or section makes no difference.

**Every problem is reported.** A submission is refused exactly when it has a problem. It then gets the path and the code of each, and no others, in the form's order. src/faults.stet defines those, including each type's limits. A question that goes unchecked because it's hidden stays hidden after any correction. These are only tested:
- Parsing a number or a date, telling what's blank, finding a section's list of entries, and counting the items of a list that may yet be hidden. The proofs share those with the code.
- That a condition which refers to a wrong answer is still decided if its other parts settle it. The proofs would let it wait for the correction.
- The problems' messages, and the `dropped` list.

**Answers to hidden questions aren't stored.** An accepted submission has just the answers that were sent to shown questions, and its row has those and no others. No route can store a row that answers a hidden question or section, or lacks a required answer. That rests on one check at each write, that the answers were reviewed against the stored edition. That dropped and refused answers reach no other file, nor the log, and that not even a hash of a dropped one is kept, are only tested.

**Results.** For each question outside a section, the three counts add up to the number of submissions, and inside one, to its items. Answered, skipped and never asked, the options' counts, the numbers' sums, and a section's `shown`, `never_shown` and `items` each equal a recount of the stored submissions, for one edition and across all of them. A question that an edition lacks counts as never asked. src/figures.stet defines the recount. Minimums and maximums, writing a sum as digits, labels, and that every question and option has its row are only tested.

**Breakdowns.** In every group, the three counts add up to its submissions, or inside a section or one of its `per_option` entries, to its items. Counting a submission adds all of it to one group, and nothing to any other. An analyst is given no group of fewer than five submissions, unless it's the only group. That rests on one check in every split, that each group has as many submissions as the running totals said. These are only tested:
- That the figures shown for a group equal a recount of its own submissions, so that the groups add up to the whole, and an only group holds them all.
- That items go to the right option, and that `per_option` entries add up to their section.
- Which group joins a small pool, the order and the labels, the refusals, the 16 MiB limit and the speed.

**One group alone.** Of the submissions that are found for the form, `only` counts each one that gave that answer once, and no other. Its counts and sums equal a recount of those, for one edition and across all of them. The three counts add up to its submissions, or inside a section to its items. Whatever an analyst asks for, the reply as a whole counts no submission, at least five, or all that those results have. Unless it's none or all, the pooling that `by` uses leaves that group out of the pool. These are only tested:
- That all of the form's submissions are found. The proof looks them up in the same index as the code.
- Reading the question and the option from `only`, which names and values are refused, and the order of the refusals.
- That an analyst is refused just the groups that a reply with `by` pools. The proof shares the listing and pooling of groups with the code.
- That `by` and `per_option` break down the same submissions as `only` keeps.
- Whatever is only tested of plain results, and the order, the 16 MiB limit and the speed.

The proofs about stored rows and the recount start from an empty store, and show that every route keeps them true. Nothing checks them of a data folder as it's opened.

**Nothing is changed or lost.** No route changes or removes an edition or a submission, stores a submission without counting it once, or lets anyone but the owner change a form. These are also checked at every write. Surviving crashes, a full disk, retries and races is only tested.

**Who reads what.** The permission to read submissions is given only for the form's owner, and the one to read totals only for its owner and analysts. An analyst is never taken for the owner. Results with none of the three parameters, and their refusals, don't read the stored submissions. A breakdown or a reply with `only` does, but there too an answer that's a text, a date or a list adds nothing to its question's totals but 1 to `answered`. That nothing else in those replies or in another route tells an analyst what was written is only tested. Totals can still give away a single submission's choices and numbers, and whether its text or date met a condition, as NOTES.md explains.

**A form's history.** Gathering the questions of all of a form's editions is never done during a write, where other writers would wait for it. That a refused draft doesn't slow other people's submissions is only tested.

Also only tested: that `already_done` is given just for a submission that's stored, that no owner or analyst can tell who sent one, that an id keeps its meaning across editions, that a form's id stays out of the log, and the quotas and other limits on a form.

The tests draw forms with every type of question and test, several sections, and answers that are often wrong. The server's replies have to match a plain model of the spec exactly (src/model.tests), and its results, breakdowns and single groups have to match a recount of what it stored (src/recount.tests). test/largest.py, test/totals.py and test/breakdowns.py send the largest requests to the built server, and test/history.py times breakdowns after thousands of questions have been removed.

NOTES.md has the owner's decisions about the spec, the limits and the smaller rules.
