# Notes

## Open questions
- **What do the two servers speak?** SPEC.md names no API, so the one in README.md is ours. Real
  services would need changes to src/prices.stet and src/audience.stet alone.
- **Does "saved questions" mean questions that weren't asked, or answers kept on disk?** We read it
  as the first. Nothing is kept between runs, and the allowance is for one run.
- **Is a question that gets no answer charged for?** We can't know, so it counts as spent unless it
  never left this machine. That includes one that the server refused, as with a 429.
- **What should happen when the survey gets a new edition during a run?** We start the plan again
  with the questions that are left, since the analyst has already allowed them. A second change
  stops the run, since a server that keeps switching would use them all up for nothing.

## Rules that must always hold
1. My plan never costs more than my budget.
2. I'm never charged for more questions than I allowed, even when replies are lost.
3. Each outlet in my plan is the one that I'd have picked by asking about all of them: the most new
   people per dollar that I can still afford, and the first by name in a tie.
4. Every number in my plan comes from one edition of the survey.
5. I don't pay to ask about an outlet that earlier answers or my budget have already ruled out.
6. If the run stops early, I'm told so, and still get the outlets that were settled and the count of
   questions spent. No outlet is a guess.
