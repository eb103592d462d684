# Notes

## Open questions
- **Jobs "usually" go to the lowest valid bid. What about the others?** Clerks post no awards, so the lowest valid bid always counts as the winner. A job that was awarded on other grounds is reported as if it hadn't been.
- **Is a result public at the time if it came out on the day that bids were due?** Only dates are kept, so the safer answer is taken: it isn't.
- **Should a trial see corrections?** It does. A correction is taken to mend a clerk's copy of what was already public, so a trial goes by the day that a fact was published, and not the day that it was typed in.
- **What about a disqualification that's overturned on appeal?** It can only be deleted, as if it had never been announced, so trials then see the bid as valid throughout.
- **How fast should results fade, and where do the sizes divide?** The spec doesn't say. README.md gives the figures that were chosen.

## What must always hold
1. A higher markup never shows a better chance of winning.
2. A disqualified bid never sets the price to beat, and is never the winner or the runner-up.
3. The gap between a winning bid and the runner-up is exact to the cent.
4. A trial of the advice on a past job uses only results that were public before that job's bids were due.
5. Only the firm's staff see its estimates, and only clerks and directors change the records.
6. A record that was acknowledged is never lost, and no job or bid is counted twice.
