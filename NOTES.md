# Notes

## Open questions
- **Should a price list be refused if it comes in a 202 or a 206, or with an `error` field?** You gave
  that rule for answers. A pending or partial list could leave your best outlet out of a "complete"
  plan in the same way, so it's refused too, with exit 3 and nothing asked.

## Rules that must always hold
1. My plan never costs more than my budget.
2. I'm never charged for more questions than I allowed, even when replies are lost.
3. Each outlet after the booked ones is the one that I'd have picked by asking about all of them,
   given those before it: the most new people per dollar that I can still afford, and the first by
   name in a tie.
4. Every number in my plan comes from one edition of the survey.
5. I don't pay to ask about an outlet that earlier answers or my budget have already ruled out. An
   answer in my file counts for nothing until the run comes to its question.
6. If the run stops early, I'm told so, and still get the outlets that were settled and the count of
   questions spent. No outlet is a guess.
7. Stopping for too few questions never costs me an outlet that my allowance would have settled,
   short of luck. The run stops, and doesn't hope for an answer so large that no other could beat
   it, or for a new edition in which a free outlet that added nobody adds someone.
8. Without a file of answers, I don't pay for a new question about an outlet that isn't free or
   booked, if fewer questions are left than affordable outlets with no answer yet. That's the only
   time that my allowance is blamed while a question is left, and the numbers that I'm given are true.
9. The report alone tells me whether the plan is complete, and if not, why.
10. I never pay for a question that my file answers in the plan's edition, apart from a run's first,
    and the one after an answer from a different edition (rule 14).
11. While the server's answers are true, a file never changes an edition's complete plan. Nor does it
    let one stray answer choose the edition, unless that's the run's first answer and is from the
    file's last edition.
12. However a run is stopped or killed, my file still works, and lacks at most the answer that was
    under way.
13. A complete plan begins with every outlet that I booked, in my order. An incomplete one has no
    other outlet until it has all of those.
14. After an answer from a different edition, my file is only used once the next answer agrees on that
    edition. For a run's first answer, the one before it is the file's last.
15. Only a finished answer gets into my plan or my file, and I don't pay for it again because of how
    its connection closed.
16. Without the lines that a contradiction names, my file has none of the answers that clashed.
17. Bookings that cost more than my budget, at today's prices, are refused, and nothing is asked.

## Other rules
- SPEC.md's "saved" questions are those that weren't asked. Only `--answers` keeps anything between
  runs, and the allowance is for one run even then.
- A question that gets no answer counts as spent, unless it never left this machine. That includes
  one that the server refused, as with a 429.
- Names are compared by Unicode code point, so "Zine" comes before "eNews" in a tie.
- An outlet that doesn't fit the money left is passed over, and cheaper ones can still be added.
- An outlet that adds nobody is never added, even if it's free, unless it's booked. Then its rate is
  `0.00`, or `free` if it costs nothing.
- After the booked outlets, a free one that adds someone comes before any that costs money. Free ones
  tie with each other.
- A name that's booked twice is refused before the file is opened or the prices are fetched. One that
  isn't on the price list is reported ahead of a budget that's too small. For that, the message
  names the first outlet that doesn't fit.
- A booked outlet that has no answer yet has no row, and isn't in the `Cost` line.
- A rate below 0.1 people per dollar is shown to two significant digits, with a half rounded up and
  no exponent, as in 0.0040. One that rounds up to 0.1 shows 0.10. Other rates have two decimal places.
- Prices are fetched once for each run. The whole list is refused if it has a name twice, an empty
  name, a negative price or a fraction of a cent, or is over the HTTP client's 16 MB.
- A question is tried up to four times, for 10 s each, after a lost reply, one that's shorter than
  it said, or a 408, 429, 500, 502, 503 or 504. Any other failure stops the run, even a refusal of
  one outlet, since that outlet might have been the next pick.
- Once the headers of a 4xx or 5xx that's tried again have all arrived, its Retry-After is obeyed, up
  to a day, however its body ends. If the body stalls, the wait begins when the try's 10 s are up.
- A 202 or a 206 isn't tried again even if its body breaks off. An `error` field only matters in a
  success, so a 429 or a 503 that has one is still tried again. The error's own words are never shown.
- A retry needs only one question left, even if that's too few to settle an outlet.
- A reply with no stated length that isn't whole JSON stops the run, and isn't asked for again, over
  https too, with or without close_notify. After a reset, whole JSON is still an answer, but anything
  else counts as lost. So does any such reply whose connection stays open for the whole 10 s.
- An answer stops the run if a gain grew, or if some outlets reach fewer people than a part of them
  did, even by one person. So the audience server mustn't round its counts.
- The plan is still printed after a contradiction, with the warning, whichever edition had it.
- A new edition starts the plan again, once, with the questions that are left. The booked outlets
  need new answers too.
- The answer that reveals a new edition is spent, and its count is only used by way of the file.
  Every later answer has to come from that edition, so one stray answer from another edition is two
  changes, and stops the run.
- If the plan was started again and can't be finished, the one with more outlets is printed, or the
  newer in a tie. The report names its edition.
- If an edition's name has the token in it, `***` is shown in the token's place. The file of
  answers has the name as the server gave it.
- Ctrl-C, SIGTERM and SIGHUP print the plan so far, and count a question that was under way as spent.
  The run then ends by that signal, even if the plan was completed just then.
- A line of the file is an answer if it's a JSON object with just `edition`, `outlets` and `people`,
  and names at least one outlet, and none twice. Blank lines count toward a line's number.
- A power cut may leave zeros in the last line, up to the end of the file or of a 512-byte sector.
  For rule 12, that line counts as cut short where they begin.
- The file is opened before the prices are fetched, and has to be writable even with `--questions 0`.
- A bought answer is added to the file even if it's there already, or shows a second change of edition.
- A bought answer is compared with the file's count even while rule 14 keeps the file from answering.
- A bought answer that disagrees with the file or can't be written stops the run at once, so if it's
  from a new edition, the plan isn't started again.
- An answer that can't be written still settles its outlet, and the plan is INCOMPLETE even if that
  was the last.
- An answer from the file that turns out to be a contradiction counts as one from the file, and stays
  there. It stops each run that comes to it, until the wrong line is taken out by hand.
