# Reviews

The owner has answered both of the reviews below. The bug is fixed, and so are the first review's questions 1 to 3 and the second's question 5. The rest are settled as they worked then.

## 2027-01-09, of b5ce3d4

**No bug found.**

### What I tried
All of it was on the built server.

- **Answers.** 625 drawn jobs with ties, one-cent margins, edges of size and age, rulings, renames and restarts, against a model in exact fractions that I wrote from README.md. On 5,000 curves at four spreads, every chance was within 0.0001. The gaps, the trials' best markups and the track record's totals agreed too.
- **Input.** 41 odd names in bodies, paths, queries and cursors. The least and greatest amounts, the years 0 and 9999, and blank, repeated and unknown parameters.
- **Callers.** Each role, a stranger, a removed director across a restart, and a changed password. A repeated rename, with and without an idempotency key. 200 renames that raced with rulings and readers.
- **Size.** 20,000 jobs of 50 rivals, with ASCII, Korean and 199-byte names, and 20,000 jobs of 5,000 types. No report took over 11 seconds. Eight kills during or just after a rename of 20,000 jobs each left it whole or undone.
- **Stored data.** An upgrade of look-alike and blank names that 2ca08f2 saved, a linked folder, a second server on one folder, and a journal cut short. After a clean stop, a cut journal is refused. After a kill it's taken for a torn write, and the server starts with what's left and logs that.
- **Not tried:** moving the server's clock, and filling a request's whole 2 GiB with rulings.

### For the owner to decide
Each of these could hurt a user, though it's documented or could be what you want. The worst are first. Estimates are 100,000.

1. **Should advice say when it doesn't know a rival?** With one past job, of Acme 110,000 and Birch 120,000, `&rival=Acme` advises 9.5%. `&rival=Acmee` advises 19.5% with a chance of 0.5. Both say `results` 1, so nothing shows that the second was taken for a newcomer. A rival's old name is just as unknown after a rename.
2. **Should an unknown query parameter get 400, as an unknown field in a body does?** On that data, `&rival=Birch` advises 19.5%, but `&rivals=Birch` gets 200 with the advice for no named rivals, 9.5%. `/jobs/:id/advice?rival=Acme` is accepted too, though that route takes no `rival`.
3. **Should deleting a second notice bring back the first?** Disqualify Acme's 104,000 on 03-10 for "no bond". Post another disqualification by mistake, dated 07-10, and delete it. The bid then has no rulings and is the price to beat again, and "no bond" is gone. Posting again also can't move a mistyped date later: it gets 200, and keeps the earlier date.
4. **Should a join be reversible, or need confirming?** Rename `Acme Ltd` to `Cole` by mistake, and then `Cole` back to `Acme Ltd`. Cole's own bid is now Acme Ltd's too. The reply gives only a count, so it doesn't say which jobs to correct.
5. **Should a correction made from an old copy be refused?** Rename `Fox` to `Fox plc`, and then mend another price in an opening that still says `Fox`. It gets 200, and splits the record again. A correction that leaves out `our_price` or `expected_rivals` likewise drops them.
6. **Should a repeated ruling overturn an appeal of the same day?** Disqualify and reinstate a bid, both dated 03-10, and send the first request again with no idempotency key. The bid is disqualified again, with a third ruling.
7. **Do Turkish names matter?** README.md says that case is ignored, but `Işık İnşaat` and `IŞIK İNŞAAT` are two rivals, since case goes by Unicode's default rules. A rename joins them until the other spelling is posted again.
8. **Is it enough that a very heavy history is refused?** A rename on a full server with 199-byte names gets 413, and can't be done in parts. With `STET_MEMORY=200M`, 1,400 jobs of five rivals with nine long rulings each made advice and trials get 507. Nothing was lost.
9. **Should very old results still fade?** With just two, from 2003 and 2008, the older counts for a third, where halving each year would make it about 3%. `effective_results` is then 0.00, which is the only warning.

## 2027-01-09, of 9f5badf

The code is the same as in the review above, so this one looked where that didn't. **One bug, which shows only while the server's clock is behind.**

### Bug: once the clock is set back, advice uses a disqualified bid and leaves out recorded results
I saw this in a scene that runs the unchanged `main` and calls `scenarios.move_clock`. It starts at 09:00 UTC on 2027-03-01, and both jobs are `roads` with an estimate of 100,000.

- **Input.** Job A is due and opened on 2027-02-20, with Acme 104,000 and Birch 114,000. Disqualify Acme, dated 2027-03-01. Post job B, due on 2027-03-15. Set the clock back 24 hours, and get `/jobs/B/advice`.
- **The right answer** is the one from before the clock moved: 13.5%, with a chance of 1. SPEC.md says that a disqualified bid never sets the price to beat. NOTES.md says that advice on a job that's still to come "uses everything that's recorded", and makes no exception for the clock.
- **The program** gives 200 and advises 3.5%, which is just under Acme's disqualified price. It shows a chance of 0 at 13.5%, with no warning. Meanwhile `/jobs/A` gives 114,000 as the price to beat, and `/gaps` has Birch as the winner. `/advice` also says 3.5%.
- With the clock 21 days back, both routes leave out A altogether, and give `results` 0, though `/rivals/Birch` still counts it.
- Nothing is lost, and the advice is right again once the clock is. The ticket settled only what day a spread's setting gets after the clock is set back.

### What else I tried
The clock was tried in scenes, and the rest on the built server.

- **The clock.** A year ahead and back again, a restart while it's behind, and settings on either side of the change of day.
- **Staff.** Odd names and passwords, guessed passwords, a removed director's name given to a clerk, and being removed or signed out halfway through sending a request. Idempotency keys shared by people, bodies and routes. The log showed no password, token or estimate.
- **Input.** Exponents, repeated fields, odd dates and bad UTF-8. Names that look like escapes or paths, job types that begin alike, and 50 rivals with the longest names in one query. README.md's example.
- **Pages and races.** Paging through jobs, gaps and trials while the last row is deleted, jobs are added and the server is killed. 300 races each of two corrections with an opening, and of a deletion with an opening.
- **Load.** Up to 40 track records at once on 3,000 jobs. Each got the same reply or 429, and other requests took under 0.1 seconds.
- **Size.** 5,200 jobs with 441 long rulings each, which a scratch build wrote. Advice, trials and the track record for that type got 507, and a rename got 413, as README.md warns. The other reports and types still worked.
- **Stored data.** 300 jobs that 33f1983 saved, upgraded both directly and by way of 29419f5 and 3c293a3, with the same replies. Older releases that were started on the result left it unharmed. Six copies taken during writes each opened, with at least as many jobs as had been acknowledged.
- **Not tried:** a real full disk, and running behind a proxy.

### For the owner to decide
These are in addition to the nine above. The worst are first, and estimates are 100,000.

1. **Should one wild price be able to decide the advice?** With two results of Acme 110,000, the advice is 9.5%. Add a third of the same day, mistyped as 1,100,000, and it's 30% with a chance of 0.3333. That's just the top of the range, so `max_markup=40` makes it 40%. Nothing warns of the price when it's posted, or says that the best markup is at the range's end.
2. **Should jobs that the firm didn't bid on count in the comparison with its real bids?** On one job, the advice made 9,500 and the firm 9,900. Add a job with no `our_price`, and the track record says 19,000 against 9,900. The advice now looks twice as good, and the totals don't say that the firm bid on only one of the two.
3. **Should a setting's day be the firm's own?** The day changes at 10:00 UTC. A director in London sets 4 at 11:00 on Monday, and it's dated Tuesday. Monday's advice on a job that's due on Tuesday uses it, and says 7%. That job's trial uses 0, and says 9.5%. Setting 6 at 09:00 on Tuesday then replaces Monday's setting, which is gone from `/spreads`.
4. **Should there be a way back from a clock that was ahead?** Set a spread while the clock says 2028-03-01, and put it right to 2027-03-01. Each later setting for that type is dated 2028-03-01, and replaces the last. For a year, advice uses those, while trials use the spread from before the mistake. That follows from the rule that the ticket settled.
5. **Should a bad cursor get 400?** `/trials` with a cursor that's cut short, or with `cursor=null`, gets 200 and the first page again. A client that adds up `page_totals` would count those trials twice. `/rivals?cursor=null` gets 400.
6. **Should deleting a job be harder?** One request from a clerk removes an opened job for good, with its bids and rulings, though a correction isn't allowed to lose even one ruling.
7. **Should more spellings count as one name?** `O'Brien`, `O´Brien` and `OʼBrien` are different names. So are `"A"` and `“A”`, `ABC` and `ＡＢＣ`, and `Οδός` and its usual capitals, `ΟΔΟΣ`.
