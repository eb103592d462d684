# Notes

## What must always hold
1. A higher markup never shows a better chance of winning, at any spread.
2. At a spread of 0, a markup beats all of a price that it's strictly under, and none of any other.
3. A bid whose latest ruling disqualifies it never sets the price to beat, and is never the winner or the runner-up.
4. The gap between a winning bid and the runner-up is exact to the cent.
5. The advice uses every rival's valid bid on a job of its type, or with no rivals named, the lowest of them on each job. For `/advice` and a job that's still to come, that's every recorded bid that's valid now, whatever the clock says. For a past job, it's those that were public and valid when its due day began.
6. A trial uses only what was public before its job's bids were due. So posting a ruling never changes the markup or chance in the trial of a job that was due on or before its date, and setting the firm's spread never changes the trial of a job that has been opened.
7. Only the firm's staff see its estimates. Only clerks and directors change the records, apart from an upgrade of saved names, and only a director sets the firm's spread.
8. A job, bid or ruling that was acknowledged is never lost, even by an upgrade, and no job or bid is counted twice.
9. A bidder has one bid on a job, and no bid is ruled on before it's opened.
10. A ruling is never lost to a correction or a later notice, and a renamed bid keeps its own.
11. A setting of the spread is never backdated or deleted, and is replaced only on its own day.
12. A rename happens on all of its jobs or on none, even if the server crashes. Afterward, every report is as if those jobs had been posted with the new name.
13. A report never silently ignores part of its query.

## Other rules

### The firm
- One server holds one firm's data, in one currency.
- A director can't remove themselves. To change someone's role or replace a forgotten password, remove them and add them again. Their records stay.
- Today is the date at UTC+14, so that it's right in any time zone. A due day is over only once it has ended in every time zone.
- The limits are 50 rivals on a job, 200 bytes in a name, 1,000 bytes in a reason, amounts from 0.01 to 100,000,000,000, and markups from -50% to 100%. The limit of 10,000 settings is for all types together.

### Jobs and rulings
- Neither an opening nor a ruling can be dated after today.
- A correction replaces the whole job or opening, even if it was made from an old copy. So it can undo a rename, and drops `our_price` or `expected_rivals` if it leaves them out.
- A correction to an opening is refused if it leaves out a bidder who has rulings, or is dated after one. To rename such a bidder on just that job, delete their rulings first, and post them again afterward.
- A clerk can delete a job at any time, with its bids and rulings.
- A ruling that's sent again with no idempotency key is a new one, so it overturns an appeal of the same day.
- When two refusals of a ruling apply, the first of these is given: `not_public_yet`, `not_opened`, a 404 for no such bid, `disqualified_before_opened`, and then those about the bid's other rulings, of which `too_many_rulings` is last. So a reinstatement that's dated before the opening gets `disqualified_before_opened`, and a later notice of a bid's ninth ruling gets `already_ruled`.

### Names
- Case goes by Unicode's default rules, so `Işık` and `IŞIK` are two names.
- A blank rival's name in a path gets 400, as it does in a body or a query.
- An opening is refused if a rival's name couldn't go in a path, since their bid could then never be disqualified. That's a name that's just the replacement character U+FFFD, has a control character, or has a part between `/`, `\` or `;` that's just `.` or `..`.
- A rename's `from` only has to be not blank, so it may be a name that an opening wouldn't accept. Its `jobs` counts a job once, even if the name there was already spelled as `to`.
- A rename leaves the spelling of bids and expected rivals that already had the name `to`, unless that's the same name as `from`.
- A rival is listed as they're spelled on the first job posted that has their bid.

### Gaps
- The lowest valid bid counts as the winner, even if the job was awarded on other grounds.
- A tie for lowest is a gap of 0.00, and isn't a win for the firm. The row shows the firm's bid first, and then rivals' in the order posted.
- A job with one valid bid has no gap, and one with none isn't in the gaps report.

### Advice and trials
- A job with no valid rival bid is left out of the advice, so a chance assumes that some rival bids. A trial still counts such a job as won.
- With no usable results, the curve is empty.
- A price at a markup is rounded down to the cent.
- `/advice`, and advice on a job that's still to come, fade each result by its age tomorrow. A rival's record fades it by its age today.
- A trial uses the job's expected rivals, and never who really bid. News from its due day comes too late for it, so it may differ from the advice that was given on that day.
- The track record's latest jobs are those that the trials list first.

### Spreads
- If the server's clock has been set back, a setting's `set_on` is the day of its type's latest setting, or the due day of that type's latest opened job, if either is after today. So one that was set while the clock was ahead dates that type's later settings too, until its day comes.
- A setting shows its job type as it was typed in that setting. Those of one day are listed in reverse order of their types.

### Queries and pages
- An unknown query name is refused after a stranger's 401 and a wrong role's 403, and before any other fault in the query or a missing job or rival. `field` is the first such name, and is left out if that name is empty, as in `?=1`.
- An empty `spread=` gets 400. An empty `job_type`, `from` or `to` on a list or the track record selects everything.
- A page may be shorter than its `limit` if its jobs are large, and a page of trials also once there are hundreds of jobs.
- A cursor belongs to its route, and not to a selection, so it also works with another `job_type`, dates or `limit`. One with no checksum gets 400.
