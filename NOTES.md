# Notes

## Rules that must always hold
1. **Budget.** My plan never costs more than my budget. If my bookings do, at today's prices, they're
   refused and nothing is asked.
2. **Allowance.** I'm never charged for more questions than I allowed, even when replies are lost.
3. **Picks.** My plan begins with the outlets that I booked, in my order, and is only complete once it
   has them all. Each outlet after those is the one that I'd have picked by asking about all of them:
   the most new people per dollar that I can still afford, and the first by name in a tie.
4. **Editions.** Every number in my plan comes from one edition of the survey.
5. **No wasted question.** I don't pay to ask about an outlet that earlier answers or my budget have
   ruled out. An answer in my file counts for nothing until the run comes to its question.
6. **Stopping early.** If the run stops early, the report alone tells me so, and why. I still get the
   outlets that were settled and the count of questions spent. No outlet is a guess.
7. **Too few questions.** Without a file of answers, if fewer questions are left than affordable outlets
   with no answer yet, I only pay for a new one about a free or booked outlet. That's the only time
   that my allowance is blamed while a question is left, and the numbers that I'm given are true. It
   never costs me an outlet, short of luck: the run doesn't hope for an answer so large that no other
   could beat it, or for a new edition in which a free outlet that added nobody adds someone.
8. **Using the file.** My file answers just when the last two answers agree on their edition, and then I
   never pay for a question that it has. So a run buys its first question, and the one after an answer
   from a different edition, where the file's last answer comes before the run's first. While the
   server's answers are true, a file never changes an edition's complete plan. Nor does it let one
   stray answer choose the edition, unless that's the run's first and is from the file's last edition.
   With no questions allowed, the file answers in its last edition.
9. **Keeping answers.** However a run is stopped or killed, my file still works, and lacks at most the
   answer that was under way.
10. **Finished answers.** Only a finished answer gets into my plan or my file, and I don't pay for it
    again because of how its connection closed.
11. **Lines to check.** Without the lines that a contradiction names, my file has none of the answers
    that clashed.

## Other rules
### The plan and the report
- SPEC.md's "saved" questions are those that weren't asked. Only `--answers` keeps anything between runs.
- Names are compared by Unicode code point, so "Zine" comes before "eNews" in a tie.
- An outlet that doesn't fit the money left is passed over, and cheaper ones can still be added.
- After the booked outlets, a free one comes before any that costs money, if it adds someone. Free
  ones tie with each other.
- A free outlet's rate is `free`, and that of any other that adds nobody is `0.00`. A rate below 0.1 has
  two significant digits, with a half rounded up and no exponent, as in 0.0040. One that rounds up to
  0.1 shows 0.10. Other rates have two decimal places.
- A booked outlet that has no answer yet has no row, and isn't in the `Booked` or `Cost` line.
- A name that's booked twice is refused before the file is opened or the prices are fetched. One that
  isn't on the price list is reported ahead of a budget that's too small. For that, the message
  names the first outlet that doesn't fit.
- The token is never shown. If an edition's name has it, `***` takes its place, though the file of
  answers has the name as the server gave it. The words of a reply's `error` field aren't shown at all.
- Ctrl-C, SIGTERM and SIGHUP print the plan so far, and count a question that was under way as spent.
  The run then ends by that signal, even if the plan was completed just then.

### The servers
- Prices are fetched once for each run. The whole list is refused if it has a name twice, an empty
  name, a negative price or a fraction of a cent, or is over the HTTP client's 16 MB.
- A question is tried again after a lost reply, one that's shorter than it said (unless it's a 202 or a
  206), or a 408, 429, 500, 502, 503 or 504. That needs just one question left. Any other failure stops
  the run, even a refusal of one outlet, since that outlet might have been the next pick.
- Once the headers of a 4xx or 5xx that's tried again have all arrived, its Retry-After is obeyed, up
  to a day, however its body ends. If the body stalls, the wait begins when the try's 10 s are up.
- A reply with no stated length that isn't whole JSON stops the run, and isn't asked for again, over
  https too, with or without close_notify. After a reset, whole JSON is an answer, but anything else
  counts as lost. So does any such reply whose connection stays open for the whole 10 s.

### A new edition
- The answer that reveals a new edition is spent, and its count is only used by way of the file.
  Every later answer has to come from that edition, so one stray answer from another edition is two
  changes, and stops the run.
- If the plan was started again and can't be finished, the one with more outlets is printed, or the
  newer in a tie. The report names its edition, and warns of a contradiction in either.

### The file of answers
- A line is an answer if it's a JSON object with just `edition`, `outlets` and `people`, and names at
  least one outlet, and none twice. Blank lines are ignored, but count toward a line's number.
- A last line that was cut short is dropped. A power cut may leave zeros in that line, up to the end of
  the file or of a 512-byte sector, and it then counts as cut short where they begin.
- The file is opened before the prices are fetched, and has to be writable even with `--questions 0`.
- A bought answer is added even if it's there already, or shows a second change of edition.
- A bought answer that disagrees with the file or can't be written stops the run at once, so if it's
  from a new edition, the plan isn't started again.
- An answer that can't be written still settles its outlet, and the plan is INCOMPLETE even if that
  was the last.
- The answers that clash are the two counts that disagree or, for a gain that grew, the counts that both
  gains were worked out from. One that came from the file counts among `Answers from the file`.
