# Notes

## Open questions
- **What do the two servers speak?** SPEC.md names no API, so the one in README.md is ours. Real
  services would need changes to src/prices.stet and src/audience.stet alone. Other fields in a
  reply are ignored, so if the prices came in pages, we'd plan from the first without a warning.
- **Does "saved questions" mean questions that weren't asked, or answers kept on disk?** We read it
  as the first. Nothing is kept between runs, and the allowance is for one run.
- **Is a question that gets no answer charged for?** We can't know, so it counts as spent unless it
  never left this machine. That includes one that the server refused, as with a 429.
- **What should happen when the survey gets a new edition during a run?** We start the plan again
  with the questions that are left, since the analyst has already allowed them. A second change
  stops the run, since a server that keeps switching would use them all up for nothing.
- **Should a run go on asking when too few questions are left to settle any outlet?** It does. With
  5,000 affordable outlets, none of them free, `--questions 4999` pays for 4,999 questions and prints
  an empty plan. A restart can spend the rest of the allowance in the same way. We could tell this
  from the price list and stop at once, but would then report questions left over.
- **Should the answer that reveals a new edition be used?** It isn't, so the new plan may pay for
  that same question again. Keeping it would save one question in such a run.
- **Should a reply with no stated length be asked for again if it isn't whole JSON?** It may have
  broken off, or the server may be sending nonsense. We stop the run, so that an answer isn't paid
  for twice. But nothing is kept, so running it again pays for every question again.
- **Should a plan be printed after the server contradicts itself?** It is, marked only `INCOMPLETE`,
  and the warning goes to standard error, so a saved report lacks it. After a restart, the longer
  plan is printed, with that warning, whichever edition had the contradiction.

## Rules that must always hold
1. My plan never costs more than my budget.
2. I'm never charged for more questions than I allowed, even when replies are lost.
3. Each outlet in my plan is the one that I'd have picked by asking about all of them: the most new
   people per dollar that I can still afford, and the first by name in a tie.
4. Every number in my plan comes from one edition of the survey.
5. I don't pay to ask about an outlet that earlier answers or my budget have already ruled out.
6. If the run stops early, I'm told so, and still get the outlets that were settled and the count of
   questions spent. No outlet is a guess.

## Other rules
- Names are compared by Unicode code point, so "Zine" comes before "eNews" in a tie.
- An outlet that doesn't fit the money left is passed over, and cheaper ones can still be added.
- An outlet that adds nobody is never added, even if it's free.
- A free outlet that adds someone comes before any that costs money. Free ones tie with each other.
- Prices are fetched once for each run. The whole list is refused if it has a name twice, an empty
  name, a negative price or a fraction of a cent, or is over the HTTP client's 16 MB.
- A question is tried up to four times, for 10 s each, after a lost reply, one that's shorter than
  it said, or a 408, 429, 500, 502, 503 or 504. Retry-After is obeyed, up to a day. Any other failure
  stops the run, even a refusal of one outlet, since that outlet might have been the next pick.
- An answer stops the run if a gain grew, or if some outlets reach fewer people than a part of them
  did, even by one person. So the audience server mustn't round its counts.
- The answer that reveals a new edition is spent, and its count isn't used. Every later answer has to
  come from that edition, so one stray answer from another edition is two changes, and stops the run.
- If the plan was started again and can't be finished, the one with more outlets is printed, or the
  newer in a tie. The report names its edition.
- Ctrl-C, SIGTERM and SIGHUP print the plan so far, and count a question that was under way as spent.
  The run then ends by that signal, even if the plan was completed just then.
