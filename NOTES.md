# Notes

## Open questions about the spec
The spec is a short brief. Each of these says what the program does until the owner decides.
- **Who may answer a form?** Any signed-in member who has its id, as often as they like. A submission doesn't record who sent it, so a form that needs a name has to ask for it.
- **Must a respondent be anonymous to whoever runs the server?** They aren't. The log says who sent a submission and when, though not to which form, and a submission has its time. Hiding that would take a coarser time and id, or no audit log.
- **Who may sign up?** Anyone who can reach the server, so it belongs on the office's own network. Each new account has a quota of its own, so quotas won't stop someone who means to fill the server.
- **May a name be an email address?** No, since nothing here can confirm one, and an owner would trust it. An older account that has one still works, but can't be made an analyst. Allowing them means accepting that anyone could take a colleague's address, as they can any other name.
- **Who is an analyst?** A member whom the form's owner names. They read its totals, but not single submissions.
- **May totals be shown for very few submissions?** They are, and they're always up to date. So an analyst who reads them before and after a submission can work out its choices and numbers, and which questions it was shown, including those that hang on a text or a date. Hiding that would take a minimum count or a delay.
- **What list does a section repeat for?** The answer to an earlier question, which is either a list that the respondent writes or the options that they choose. Sections don't nest.
- **Is an answer to a hidden question an error?** No. It's dropped, and the reply says where it was.
- **What of a question that an edition doesn't have?** That edition's submissions count as never asked.
- **May an old edition still be answered?** No, since people could then avoid a new required question.
- **Is anything ever closed or deleted?** No. The spec doesn't ask for it, for forms, submissions or accounts.

## Rules that must always hold
1. I'm never made to answer a question that's hidden from me.
2. What I wrote for a hidden question is never stored.
3. A condition refers only to earlier questions.
4. If my submission is refused, I'm told every problem and its exact place, and nothing of it is stored.
5. For every question outside a repeating section, answered, skipped and never asked add up to the number of submissions, across all editions.
6. A published edition or an accepted submission is never changed or lost.
7. Only I can change my form or read its submissions, and only I and my analysts can read its totals.

## Other rules
- Null, blank text and an empty list aren't answers. `false` and 0 are.
- No test holds of a question that was skipped or never asked, so it's neither `yes` nor `no`, and `not` of such a test holds.
- A form's id works as a private link, so it's never logged.
- A `text` test compares exactly, with case and spaces.
- If a condition hangs on an answer that's wrong, or is required and missing, its question isn't required until that's corrected. An answer that was sent to it is still checked, and if that's a good list, so is the number of its section's entries.
- An answer to a hidden question or section isn't checked. Elsewhere, a name that the edition doesn't have is a problem. Its path has the name as it was sent, even if that looks like a path, such as `child[0].age`.
- `min_items` only applies once a question is answered, so an optional one can still be skipped.
- A section's entry that's left out or null has no answers. More entries than items is a problem.
- A section that's hidden, or whose list is empty, adds no items to the results. It counts as `never_shown`.
- An id keeps its type and its section, and a section keeps its list, even after an edition has left it out. Labels, options, limits and conditions may change.
- Results use the newest labels and order. Questions and options that have been removed come last.
- A form is refused if no answer could be within a question's limits, or a condition doesn't suit its question.
- A request has at most 256 KiB, even if its form allows longer answers. A label or a list's item has at most 1,000 characters, a list 100 items and a question 500 options.
- An edition has at most 500 questions and sections, and its conditions nest at most 10 deep.
- A form has at most 250 editions, 1,000 analysts, and 10,000 different questions, sections and options in all.
- A member's editions and submissions can take about 256 MiB of the server's memory, with 1 KiB added for each. After that they get 409. The totals of their forms count too, but a respondent is never refused for that. Analysts and retry keys aren't counted.
