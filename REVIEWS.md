# Reviews

## 2027-01-09, at e048f2d
One bug was found, and it needs a file of answers and a server that slips back to an old edition.
The cases use README.md's sample market, with `--budget 350 --questions 20` unless another is given.

### Bug: with a file, one stray answer gives a complete plan from the old edition
**Input.** Run with `--answers FILE` on a new file, while the server is on 2026-spring. The server
then moves to 2026-fall, in which Motor has 4,001 readers who read nothing else. Run the same command
again, and have the fourth answer alone come from 2026-spring, with that edition's true count, as it
might from a replica that lags.

**Right answer.** INCOMPLETE, with exit 3, as it is without the file. NOTES.md says that "one stray
answer from another edition is two changes, and stops the run".

**What it did.** It asked nothing after the stray answer, and exited with 0:

    Plan: complete, 4 outlets
    Reach: 1,650 people
    Cost: $350.00 of $350.00
    Survey edition: 2026-spring
    Started again: the edition changed from 2026-fall to 2026-spring
    Answers from the file: 9
    Questions spent: 4 of 20

That's last season's plan, which begins with Daily. Today's begins with Motor, and reaches 5,351.

If the stray answer is the run's first, the same old plan is complete after one question, with no
`Started again` line. Without the file, that run completes with the 2026-fall plan, although rule 11
says that a file never changes a complete plan.

Both reports name their edition, and mix no other into it. Both also follow the steps that the ticket
for `--answers` laid down, so the owner may prefer to change the two sentences in NOTES.md.

### For the owner to decide
These are as README.md or NOTES.md says, but could hurt a user. Each was tried.
- **A wrong answer is kept, even when the file shows that it's impossible.** With a file that has
  Daily at 1,000, run `--budget 140 --booked Puzzle`, and have the server say that Puzzle and Daily
  reach 500. The plan is complete, with Evening (930) where Daily (990) is right, and has no warning.
  The next run gives the same plan from the file, although the server is right again.
- **A price list in pages gives a "complete" plan from the first page,** with exit 0, even if the
  reply has a `next` field and a `Link` header.
- **A server that takes over 10 s is paid four times for no answer.** No option allows it longer.
- **With a file, `--questions 1` never gets further.** Each run buys the same first answer again.
- **One price such as `null` or `19.989999999999998` refuses the whole list.**
- **A booking that's over the budget gets no report.** This is the open question in NOTES.md.

Two smaller things break no rule:
- From 0.1 up, a half rounds either way: 1 person for $8 shows 0.13, but 7 for $40 shows 0.17.
- With `--answers FILE >> FILE`, the report is added to the file, where its lines aren't answers.

### What else was tried, with no bug found
- 3,600 runs on random markets, against a separate model that asks about everything. They had ties,
  free outlets, bookings, small allowances, a change of edition, and four runs on each file.
- Odd prices, budgets, options and settings, and names with quotes, line breaks, NUL, CJK and emoji.
- Redirects, broken replies, closed connections, odd Retry-After values, and the token echoed in
  bodies and headers. It was never shown, and the count of questions was never too low.
- A file that's renamed, deleted, emptied, replaced or added to during a run, which stops the run
  with that reason. Also one behind a link, or with CRLF or a byte-order mark.
- SIGHUP with and without nohup, and a closed standard output or standard error.
- 20,000 outlets with 300 booked took 42,191 questions and 20 s. Their file was 293 MB, and planning
  from it alone took 4 s. The peak was about 1.5 GB. 2,000 free picks among 402,000 outlets took 6 s.

## 2027-01-09, second review, at 82bc6b1
This one looked where the first didn't: https, how connections begin and end, and kills and
concurrent runs on one file. It found two bugs, which waste questions and stop the run, but give no
wrong plan. The code hasn't changed since the first review, so that one's bug is still open.
The cases use README.md's sample market, with `--budget 350 --questions 20`.

### Bug 1: over https, a whole answer with no stated length is paid for four times and thrown away
**Input.** The audience server uses https, sends each 200 with its whole JSON and no Content-Length,
and then closes the connection without TLS's `close_notify`. Python's own `http.server` does that
when its socket is wrapped by `ssl` and the handler sets no length. For a trial, make a certificate
for 127.0.0.1 and name it in `SSL_CERT_FILE`.

**Right answer.** README.md's plan, complete, with 9 spent and exit 0. That's what the same server
gets over plain http, and README.md requires https of a server on another machine. The price list is
accepted in just this form, and curl reads the answer without complaint. Even an owner who distrusts
such a reply shouldn't pay for it again: NOTES.md only retries a reply that's lost, is shorter than
it said, or has one of six statuses.

**What it did.** It asked about Puzzle four times, was sent `{"edition": "2026-fall", "people": 20}`
each time, and exited with 3. With `--answers`, the file stays empty, so no run can get further.

    Plan: INCOMPLETE, 0 outlets
    ...
    Questions spent: 4 of 20 (4 got no answer, but may have been charged for)
    Stopped: the audience server gave no answer about Puzzle: responded with 200, but its body only ended because the connection closed, ...

If that server's JSON breaks off, it's also paid for four times. NOTES.md says that "a reply with no
stated length that isn't whole JSON stops the run, and isn't asked for again", and over http it costs
one question. A server that does send `close_notify` gets the complete plan.

### Bug 2: Retry-After is ignored if the refusal's body doesn't end properly
**Input.** From the seventh question, and for 29 s, the audience server sends this and closes:

    HTTP/1.1 429 Too Many Requests
    Retry-After: 30
    Content-Length: 9

    slow

**Right answer.** A wait of 30 s, and then the complete plan, with 10 spent and exit 0, as when the
body is whole. The headers all arrived, and NOTES.md says that "Retry-After is obeyed, up to a day".

**What it did.** It asked again 0.4, 1.3 and 2.8 s after the refusal, counted all four tries as spent,
and exited with 3. The plan was Daily alone, INCOMPLETE. The same happens with a chunked body that
breaks off, and with a whole or empty 429 that's sent over https as in bug 1. If the body stalls, the
next try comes after 10 s.

### For the owner to decide
- **One wrong answer in the file blames the server for good.** Have the server say once that Garden
  reaches 250, where it's 300. Each later run on that file pays for two true answers, and stops with
  "the audience server's answers can't all be true ... the gain of Garden grew from 250 to 300".
  Nothing says that the 250 came from the file, or which line to take out.
- **A 202 or a 206 counts as an answer,** and so does a 200 with an `error` field. If the reply about
  Daily is a 202 with `{"edition": "2026-fall", "people": 0, "status": "pending"}`, the plan is
  complete with three outlets and 1,550 people, and has no warning.
- **A server that closes just after each reply, without saying that it will, doubles the count.** With
  the close 5 ms after the reply, the server got 9 questions, and 18 were counted as spent.

Three smaller things:
- Ctrl-C before the prices have come says `can't get the prices, so nothing was asked: no response
  arrived`, even if the run was still reading its file. It doesn't say that it was interrupted.
- A `touch` of the file while the first question is under way stops the run, and loses that answer.
- Some messages give advice that's meant for a programmer, such as "set Request.decompress".

### What else was tried, with no bug found
- 2,684 runs on 200 random markets, against a separate model, with bookings, 503s, prices in cents that
  changed between runs, and counts scaled up by as much as 10^15. Signals, including SIGKILL and
  SIGQUIT, ended 278 at random moments. Others started three at once on one file, by its name, a hard
  link and a symbolic link. Every pick was right, no count of questions was too low, and the file
  never lacked more than one answer.
- An untrusted certificate, and a connection or a TLS handshake that stalls. None cost a question.
- URLs with a path, a query or a user name, proxy settings, 1xx replies, a reply sent twice, an idle
  connection closed during a wait, and a run suspended for 12 s in the middle of a question.
- Replies from both servers with fields that are missing, null, repeated or of the wrong type.
- Booked names that look like options, and repeated options, of which the last is used.
- A file behind a dangling link, one that's copied, linked or has its mode changed during a run, and
  a run with a file whose standard streams are closed. A new file's folder is synced too.
- A file of 2.4 GB, which took 13 s and about 8 GB of memory.
