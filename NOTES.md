# Notes

## Open questions
- **Jobs "usually" go to the lowest valid bid. What about the others?** Clerks post no awards, so the lowest valid bid always counts as the winner. A job that was awarded on other grounds is reported as if it hadn't been.
- **Is a result public at the time if it came out on the day that bids were due?** Only dates are kept, so a trial takes the safer answer: it isn't. An estimator who asks on that day does get that day's news, so their advice may differ from the trial's.
- **Should a trial see corrections?** It does. A correction is taken to mend a clerk's copy of what was already public, so a trial goes by the day that a fact was published, and not the day that it was typed in. So a job whose estimate or expected rivals are rewritten with hindsight is tried as rewritten. The alternative is to freeze them for trials once bids are due, and typing mistakes with them.
- **What about a disqualification that's overturned on appeal?** It can only be deleted, as if it had never been announced, so trials then see the bid as valid throughout. The alternative is to keep each notice and reinstatement with its own date.
- **Should a job with no valid rival bid count as a win at any markup?** It's left out of the advice, since counting it would always favor the highest markup. So a chance assumes that some rival bids, though a trial counts such a job as won.
- **Should names that only look alike be the same?** They aren't. A pasted zero-width space or soft hyphen, or a curly apostrophe for a straight one, makes another rival, job type or reference. Joining them would mean converting the saved names, and deciding about those that then collide.
- **How fast should results fade, and where do the sizes divide?** The spec doesn't say. README.md gives the figures that were chosen.

## What must always hold
1. A higher markup never shows a better chance of winning.
2. A disqualified bid never sets the price to beat, and is never the winner or the runner-up.
3. The gap between a winning bid and the runner-up is exact to the cent.
4. A trial of the advice on a past job uses only results that were public before that job's bids were due.
5. Only the firm's staff see its estimates, and only clerks and directors change the records.
6. A record that was acknowledged is never lost, and no job or bid is counted twice.
7. A bidder has one bid on a job, and no bid is disqualified before it's opened.
8. A correction never loses a disqualification.
9. The advice uses every rival's bid on a job of its type that was public and valid on its day, or with no rivals named, the lowest of them on each job.
10. Posting a ruling never changes the markup or chance in the trial of a job that was due on or before its date.

## Other rules
- One server holds one firm's data, in one currency.
- References, job types and rivals' names ignore case and extra spaces. Any other difference, as between "T1" and "T 1" or "Acme" and "Acme Ltd", makes another name.
- An opening is refused if a rival's name couldn't go in a path, since their bid could then never be disqualified. That's a name that's just the replacement character U+FFFD, has a control character, or has a part between `/`, `\` or `;` that's just `.` or `..`.
- An opening can't be dated before its bids were due, nor a disqualification before its opening, nor either after today. Today is the date at UTC+14, so that it's right in any time zone.
- Advice on a posted job uses everything that's recorded, until the job is opened or its due day has ended in every time zone.
- A correction to an opening keeps its disqualifications, and is refused if it leaves out a disqualified bidder. To rename one, delete the disqualification first, and post it again afterward.
- A second notice of a disqualification replaces the first, with the new reason and the earlier of the two dates.
- A tie for lowest is a gap of 0.00, and isn't a win for the firm. The row shows the firm's bid first, and then rivals' in the order posted.
- A job with one valid bid has no gap, and one with none isn't in the gaps report.
- With no usable results, the curve is empty.
- A price at a markup is rounded down to the cent. The best markup is the lowest of those with the most expected profit, and there's none if no markup is expected to make anything.
- A trial uses the job's expected rivals, and never who really bid. It's judged by every disqualification known today.
- The totals of gaps cover the whole selection. Those of trials cover one page, and leave out jobs that had no earlier results.
- A page may be shorter than its `limit` if its jobs are large, and a page of trials also once there are hundreds of jobs.
- A director can't remove themselves. To change someone's role or replace a forgotten password, remove them and add them again. Their records stay.
- The limits are 20,000 jobs, 50 rivals on a job, 200 bytes in a name, 1,000 bytes in a reason, amounts from 0.01 to 100,000,000,000, markups from -50% to 100%, and 301 markups in a request.
