# Reviews

## 2027-01-09, at e048f2d
One bug was found, and it needs a file of answers and a server that slips back to an old edition.
The cases use README.md's sample market, with `--budget 350 --questions 20` unless another is given.

### Bug: with a file, one stray answer gives a complete plan from the old edition
**Input.** Run with `--answers FILE` on a new file, while the server is on 2026-spring. The server
then moves to 2026-fall, in which Motor has 4,001 readers who read nothing else. Run the same command
again, and have the fourth answer alone come from 2026-spring, with that edition's true count, as it
might from a replica that lags.

**Right answer.** INCOMPLETE, with exit 3, as it is without the file. NOTES.md says that "one stray
answer from another edition is two changes, and stops the run".

**What it did.** It asked nothing after the stray answer, and exited with 0:

    Plan: complete, 4 outlets
    Reach: 1,650 people
    Cost: $350.00 of $350.00
    Survey edition: 2026-spring
    Started again: the edition changed from 2026-fall to 2026-spring
    Answers from the file: 9
    Questions spent: 4 of 20

That's last season's plan, which begins with Daily. Today's begins with Motor, and reaches 5,351.

If the stray answer is the run's first, the same old plan is complete after one question, with no
`Started again` line. Without the file, that run completes with the 2026-fall plan, although rule 11
says that a file never changes a complete plan.

Both reports name their edition, and mix no other into it. Both also follow the steps that the ticket
for `--answers` laid down, so the owner may prefer to change the two sentences in NOTES.md.

### For the owner to decide
These are as README.md or NOTES.md says, but could hurt a user. Each was tried.
- **A wrong answer is kept, even when the file shows that it's impossible.** With a file that has
  Daily at 1,000, run `--budget 140 --booked Puzzle`, and have the server say that Puzzle and Daily
  reach 500. The plan is complete, with Evening (930) where Daily (990) is right, and has no warning.
  The next run gives the same plan from the file, although the server is right again.
- **A price list in pages gives a "complete" plan from the first page,** with exit 0, even if the
  reply has a `next` field and a `Link` header.
- **A server that takes over 10 s is paid four times for no answer.** No option allows it longer.
- **With a file, `--questions 1` never gets further.** Each run buys the same first answer again.
- **One price such as `null` or `19.989999999999998` refuses the whole list.**
- **A booking that's over the budget gets no report.** This is the open question in NOTES.md.

Two smaller things break no rule:
- From 0.1 up, a half rounds either way: 1 person for $8 shows 0.13, but 7 for $40 shows 0.17.
- With `--answers FILE >> FILE`, the report is added to the file, where its lines aren't answers.

### What else was tried, with no bug found
- 3,600 runs on random markets, against a separate model that asks about everything. They had ties,
  free outlets, bookings, small allowances, a change of edition, and four runs on each file.
- Odd prices, budgets, options and settings, and names with quotes, line breaks, NUL, CJK and emoji.
- Redirects, broken replies, closed connections, odd Retry-After values, and the token echoed in
  bodies and headers. It was never shown, and the count of questions was never too low.
- A file that's renamed, deleted, emptied, replaced or added to during a run, which stops the run
  with that reason. Also one behind a link, or with CRLF or a byte-order mark.
- SIGHUP with and without nohup, and a closed standard output or standard error.
- 20,000 outlets with 300 booked took 42,191 questions and 20 s. Their file was 293 MB, and planning
  from it alone took 4 s. The peak was about 1.5 GB. 2,000 free picks among 402,000 outlets took 6 s.
