# Notes

## Open questions
None.

## What must always hold
1. A higher markup never shows a better chance of winning, at any spread.
2. A bid whose latest ruling disqualifies it never sets the price to beat, and is never the winner or the runner-up.
3. The gap between a winning bid and the runner-up is exact to the cent.
4. A trial of the advice on a past job uses only results that were public before that job's bids were due.
5. Only the firm's staff see its estimates, and only clerks and directors change the records, apart from an upgrade of saved names.
6. A job, bid or ruling that was acknowledged is never lost, even by an upgrade, and no job or bid is counted twice.
7. A bidder has one bid on a job, and no bid is ruled on before it's opened.
8. A correction never loses a ruling. A renamed bid keeps its own.
9. The advice uses every rival's bid on a job of its type that was public and valid on its day, or with no rivals named, the lowest of them on each job.
10. Posting a ruling never changes the markup or chance in the trial of a job that was due on or before its date.
11. Setting the firm's spread never changes the trial of a job that has already been opened.
12. At a spread of 0, a markup beats all of a price that it's strictly under, and none of any other, so every chance is as it was before there were spreads.
13. Only a director sets the firm's spread. A setting is never backdated or deleted, and is replaced only on its own day.
14. A rename happens on all of its jobs or on none, even if the server crashes.
15. After a rename, every report is as if those jobs had been posted with the new name.
16. Whatever the clock says, `/advice` and advice on a job that's still to come rest on every recorded bid that's valid now.
17. A later notice never overwrites an earlier ruling.
18. A report never silently ignores part of its query.

## Other rules
- One server holds one firm's data, in one currency.
- A blank rival's name in a path gets 400, as it does in a body or a query.
- An opening is refused if a rival's name couldn't go in a path, since their bid could then never be disqualified. That's a name that's just the replacement character U+FFFD, has a control character, or has a part between `/`, `\` or `;` that's just `.` or `..`.
- An opening can't be dated before its bids were due, nor a ruling before its opening, nor either after today. Today is the date at UTC+14, so that it's right in any time zone.
- Advice on a posted job uses everything that's recorded, until the job is opened or its due day has ended in every time zone. Until then it also uses its type's latest spread.
- When two refusals of a ruling apply, one that disqualifications have always had comes first. So a reinstatement that's dated before the opening gets `disqualified_before_opened`. `too_many_rulings` and `already_ruled` come last. A later notice of a bid's ninth ruling gets `already_ruled`.
- A correction to an opening keeps its rulings, and is refused if it leaves out a bidder who has any, or is dated after one. To rename such a bidder on just that job, delete their rulings first, and post them again afterward.
- A correction replaces the whole job or opening, even if it was made from an old copy. So it can undo a rename, and drops `our_price` or `expected_rivals` if it leaves them out.
- A ruling that's sent again with no idempotency key is a new one, so it overturns an appeal of the same day.
- A clerk can delete a job at any time, with its bids and rulings.
- Case goes by Unicode's default rules, so `Işık` and `IŞIK` are two names.
- A rename's `from` only has to be not blank, so it may be a name that an opening wouldn't accept. Its `jobs` counts a job once, even if the name there was already spelled as `to`.
- A rename leaves the spelling of bids and expected rivals that already had the name `to`, unless that's the same name as `from`. A rival is listed as they're spelled on the first job posted that has their bid.
- The lowest valid bid counts as the winner, even if the job was awarded on other grounds.
- A tie for lowest is a gap of 0.00, and isn't a win for the firm. The row shows the firm's bid first, and then rivals' in the order posted.
- A job with one valid bid has no gap, and one with none isn't in the gaps report.
- A job with no valid rival bid is left out of the advice, so a chance assumes that some rival bids. A trial still counts such a job as won.
- With no usable results, the curve is empty.
- A price at a markup is rounded down to the cent. The best markup is the lowest of those with the most expected profit, and there's none if no markup is expected to make anything.
- A trial uses the job's expected rivals, and never who really bid. News from its due day comes too late for it, so it may differ from the advice that was given on that day.
- The totals of gaps cover the whole selection. Those of trials cover one page, and leave out jobs that had no earlier results.
- A page may be shorter than its `limit` if its jobs are large, and a page of trials also once there are hundreds of jobs.
- An unknown query name is refused after a stranger's 401 and a wrong role's 403, and before any other fault in the query or a missing job or rival. `field` is the first such name, and is left out if that name is empty, as in `?=1`.
- A cursor belongs to its route, and not to a selection, so it also works with another `job_type`, dates or `limit`. One from a release before cursors had checksums gets 400.
- An empty `spread=` gets 400. An empty `job_type`, `from` or `to` on a list or the track record selects everything.
- If the server's clock has been set back, a setting's `set_on` is the day of its type's latest setting, or the due day of that type's latest opened job, if either is after today. So one that was set while the clock was ahead dates that type's later settings too, until its day comes.
- The limit of 10,000 settings is for all types together.
- A setting shows its job type as it was typed in that setting. Those of one day are listed in reverse order of their types.
- The track record's latest jobs are those that the trials list first. It always tries at least one, and a band's `wins` are the advice's, and not the firm's own.
- A director can't remove themselves. To change someone's role or replace a forgotten password, remove them and add them again. Their records stay.
- The limits are 20,000 jobs, 50 rivals on a job, 200 bytes in a name, 1,000 bytes in a reason, amounts from 0.01 to 100,000,000,000, markups from -50% to 100%, and 301 markups in a request.
