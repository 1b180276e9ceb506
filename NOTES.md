# Notes

## Open questions about the spec
None. The owner's answers are under "Decided by the owner" and "Breakdowns" below.

## Rules that must always hold
1. I'm never made to answer a question that's hidden from me.
2. What I wrote for a hidden question is never stored.
3. A condition refers only to earlier questions.
4. If my submission is refused, I'm told every problem and its exact place, and nothing of it is stored.
5. For every question outside a repeating section, answered, skipped and never asked add up to the number of submissions, across all editions.
6. A published edition or an accepted submission is never changed or lost.
7. Only I can change my form or read its submissions, and only I and my analysts can read its totals.
8. In a breakdown, every submission is in exactly one group, so the groups' counts and sums add up to the whole, as a section's `per_option` entries add up to the section.
9. An analyst never sees a group of fewer than five submissions, unless it holds all of them, nor anything that I wrote as a text, a date or a list.
10. In every group, answered, skipped and never asked add up to its submissions, or inside a section to its items.
11. A reply with `only` counts each submission that gave that answer once, and no other. Rules 9 and 10 hold of that group too.
12. If I'm told `already_done`, the answers that I just sent to shown questions are stored in that form, once.
13. `only` never shows an analyst a group that `by` would pool, unless it holds all of the submissions.
14. No form within the limits is too large for plain results.

## Other rules

### Decided by the owner
- Any signed-in member who has a form's id may answer it, as often as they like. Owners and analysts can't tell who sent a submission, so a form that needs a name has to ask for it.
- A respondent isn't anonymous to whoever runs the server. The log says who sent a submission and when, though not to which form, and a submission has its time. For one with a retry key, the data also says who sent it, and that's removed after two days.
- Anyone who can reach the server may sign up, so it belongs on the office's own network. Each new account has a quota of its own, so quotas won't stop someone who means to fill the server.
- A name can't be an email address, since nothing here can confirm one, and an owner would trust it. An older account that has one still works, but can't be made an analyst.
- An analyst is a member whom the form's owner names. They read its totals, but not single submissions.
- Totals are always up to date, however few the submissions. So an analyst who reads them before and after a submission can work out its choices and numbers, and which questions it was shown, including those that hang on a text or a date. Pooling guards a single reply, and someone who compares several replies may still work out more.
- Even one reply or `per_option` entry may show one person's number. A group's size counts every submission, even an analyst's own, so they can pad a small group and then read it.
- A section repeats for the answer to an earlier question, which is either a list that the respondent writes or the options that they choose. Sections don't nest.
- An answer to a hidden question isn't an error. It's dropped, and the reply says where it was.
- If an edition doesn't have a question, its submissions count as never asked.
- An old edition can't be answered, since people could then avoid a new required question.
- No form, submission or account is ever closed or deleted.

### Breakdowns
- `by` splits the submissions by a `choice` or `yes_no` question that's outside any section, and is listed in those results. Groups follow its options, and then come skipped and never asked. An empty group is left out.
- For an analyst, groups of fewer than five submissions are pooled, and the pool comes last. If it has fewer than five, the smallest other group joins it, or the last of those that tie. The owner sees every group, even if they've named themselves as an analyst.
- `per_option=true` takes apart the items of each section that repeats for a `choices` question. Its entries are never pooled, so one may have a single item.
- `only=QUESTION:OPTION` counts just the submissions that gave that answer. The question is one that `by` accepts, and the option is one that those results list for it, even if it's been removed. If nobody chose it, every count is 0, for an analyst too.
- An analyst gets 403 `small_group` for just the groups that `by` alone would pool in those results, however large, unless the group holds all of the submissions.
- With `only`, `by` and `per_option` break down just those submissions, and an analyst's groups are pooled by their sizes among those.
- With any of the three parameters, a reply of over 16 MiB gets 400 `too_large`. `per_option=false` counts as no parameter.
- Who may read is checked first, then that every parameter's name is exactly one of the three, then `only`, and then the other two. A parameter that's empty or is given twice is refused. An analyst only gets `small_group` if all of them are good.
- A breakdown of 20,000 ordinary submissions takes under a second, whatever earlier editions have removed, and doesn't hold up respondents. The same goes for a reply with `only`. Like any read, one gets 504 after 30 s, which takes thousands of submissions that each have 100 items of hundreds of questions, or a thousand or fewer if a condition has thousands of tests.

### Forms, answers and limits
- Null, blank text and an empty list aren't answers. `false` and 0 are.
- No test holds of a question that was skipped or never asked, so it's neither `yes` nor `no`, and `not` of such a test holds.
- A form's id works as a private link, so it's never logged.
- Under a used retry key, the same answers are those that would be stored. So hidden answers, the order of an object's names and how a number is written make no difference, but the order of a list or of chosen options does.
- A key that was used before the server told repeats apart gets `already_done` for any good submission, until its day is over. That's the one exception to rule 12.
- A `text` test compares exactly, with case and spaces.
- If a condition hangs on an answer that's wrong, or is required and missing, its question isn't required until that's corrected. An answer that was sent to it is still checked, and if that's a good list, so is the number of its section's entries.
- An answer to a hidden question or section isn't checked. Elsewhere, a name that the edition doesn't have is a problem. Its path has the name as it was sent, even if that looks like a path, such as `child[0].age`.
- `min_items` only applies once a question is answered, so an optional one can still be skipped.
- A section's entry that's left out or null has no answers. More entries than items is a problem.
- A section that's hidden, or whose list is empty, adds no items to the results. It counts as `never_shown`.
- An id keeps its type and its section, and a section keeps its list, even after an edition has left it out. Labels, options, limits and conditions may change.
- Results use the newest labels and order. Questions and options that have been removed come last.
- A form is refused if no answer could be within a question's limits, or a condition doesn't suit its question.
- A request has at most 256 KiB, even if its form allows longer answers. A label or a list's item has at most 1,000 characters, a list 100 items and a question 500 options.
- An edition has at most 500 questions and sections, and its conditions nest at most 10 deep.
- A form has at most 250 editions, 1,000 analysts, and 10,000 different questions, sections and options in all.
- A member's editions and submissions can take about 256 MiB of the server's memory, with 1 KiB added for each. After that they get 409. The totals of their forms count too, but a respondent is never refused for that. Analysts and retry keys aren't counted.
