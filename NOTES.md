# Notes

## Open questions about the spec
None.

## Rules that must always hold
1. I'm never made to answer a question that's hidden from me.
2. What I wrote for a hidden question is never stored.
3. A condition refers only to earlier questions.
4. If my submission is refused, I'm told every problem and its exact place, and nothing of it is stored.
5. Answered, skipped and never asked add up to the number of submissions, or inside a section to its items. That holds across all editions, and in every group that `by` or `only` gives.
6. A published edition or an accepted submission is never changed or lost.
7. Only I can change my form or read its submissions, and only I and my analysts can read its totals.
8. In a breakdown, every submission is in exactly one group, so the groups' counts and sums add up to the whole, as a section's `per_option` entries add up to the section.
9. An analyst never sees a group of one to four submissions, nor through `only` any other group that `by` would pool, unless it holds all of the submissions.
10. An analyst never sees anything that I wrote as a text, a date or a list.
11. A reply with `only` counts each submission that gave that answer once, and no other.
12. If I'm told `already_done`, the answers that I just sent to shown questions are stored in that form, once.
13. No form within the limits is too large for plain results.

## Other rules
These are the ones that neither SPEC.md nor README.md gives.

### Members and privacy
- A member may answer a form as often as they like. Owners and analysts can't tell who sent a submission, so a form that needs a name has to ask for it.
- A respondent isn't anonymous to whoever runs the server. The log says who sent a submission and when, though not to which form, and a submission has its time. For one with a retry key, the data also says who sent it, and that's removed after two days.
- A form's id works as a private link, so it's never logged.
- Each new account has a quota of its own, so quotas won't stop someone who means to fill the server. It belongs on the office's own network.
- An older account whose name is an email address still works, but can't be made an analyst. Nothing here can confirm an address, and an owner would trust it.
- No form or account is ever closed or deleted.

### Forms
- Sections don't nest.
- An id keeps its type and its section, and a section keeps its list, even after an edition has left it out. Labels, options, limits and conditions may change.
- A form is refused if no answer could be within a question's limits, or a condition doesn't suit its question.
- No test holds of a question that was skipped or never asked, so it's neither `yes` nor `no`, and `not` of such a test holds.
- A `text` test compares exactly, with case and spaces.

### Submissions
- Null, blank text and an empty list aren't answers. `false` and 0 are.
- `min_items` only applies once a question is answered, so an optional one can still be skipped.
- A section's entry that's left out or null has no answers. More entries than items is a problem.
- If a condition hangs on an answer that's wrong, or is required and missing, its question isn't required until that's corrected. An answer that was sent to it is still checked, and if that's a good list, so is the number of its section's entries.
- An answer to a hidden question or section isn't an error, and isn't checked. Elsewhere, a name that the edition doesn't have is a problem. Its path has the name as it was sent, even if that looks like a path, such as `child[0].age`.
- Under a used retry key, the same answers are those that would be stored. So hidden answers, the order of an object's names and how a number is written make no difference, but the order of a list or of chosen options does.
- A key that was used before the server told repeats apart gets `already_done` for any good submission, until its day is over. That's the one exception to rule 12.

### Results
- If an edition doesn't have a question, its submissions count as never asked.
- A section that's hidden, or whose list is empty, adds no items to the results. It counts as `never_shown`.
- Results use the newest labels and order. Questions and options that have been removed come last.
- An owner who has named themselves as an analyst still sees every group.
- Who may read is checked first, then that every parameter's name is exactly one of the three, then `only`, and then the other two. A parameter that's empty or is given twice is refused. An analyst only gets `small_group` if all of them are good.
- `per_option=false` counts as no parameter.
- A breakdown or a reply with `only` takes under a second for 20,000 ordinary submissions, whatever earlier editions have removed, and doesn't hold up respondents. Without a huge condition, the 504 takes thousands of submissions that each have 100 items of hundreds of questions.

### Limits
- A request has at most 256 KiB, even if its form allows longer answers. A label or a list's item has at most 1,000 characters, a list 100 items and a question 500 options.
- An edition has at most 500 questions and sections, and its conditions nest at most 10 deep.
- A form has at most 250 editions, 1,000 analysts, and 10,000 different questions, sections and options in all.
- A member's editions and submissions can take about 256 MiB of the server's memory, with 1 KiB added for each. After that they get 409. The totals of their forms count too, but a respondent is never refused for that. Analysts and retry keys aren't counted.
