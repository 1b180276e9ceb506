# Notes

## Open questions about the spec
The spec is a short brief. Each of these says what the program does until the owner decides.
- **Who may answer a form?** Any signed-in member who has its id, as often as they like. A submission doesn't record who sent it, so a form that needs a name has to ask for it.
- **Who may sign up?** Anyone who can reach the server, so it belongs on the office's own network.
- **Who is an analyst?** A member whom the form's owner names. They read its totals, but not single submissions.
- **What list does a section repeat for?** The answer to an earlier question, which is either a list that the respondent writes or the options that they choose. Sections don't nest.
- **Is an answer to a hidden question an error?** No. It's dropped, and the reply says where it was.
- **What of a question that an edition doesn't have?** That edition's submissions count as never asked.
- **May an old edition still be answered?** No, since people could then avoid a new required question.
- **Is anything ever closed or deleted?** No. The spec doesn't ask for it, for forms, submissions or accounts.

## Rules that must always hold
1. I'm never made to answer a question that's hidden from me.
2. What I wrote for a hidden question is never stored.
3. A condition refers only to earlier questions.
4. If my submission is refused, I'm told every problem and its exact place, and nothing of it is stored.
5. For every question outside a repeating section, answered, skipped and never asked add up to the number of submissions, across all editions.
6. A published edition or an accepted submission is never changed or lost.
7. Only I can change my form or read its submissions, and only I and my analysts can read its totals.
