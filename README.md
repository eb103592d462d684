# Lessons From Past Bids

This is an HTTP service for a construction firm that bids on jobs which go to the lowest valid bid. It keeps the rivals' published prices beside the firm's own cost estimates, and learns from them how much the firm can add to an estimate and still win.

Clerks post the results. Estimators ask for advice, which is the chance of winning and the expected profit at each markup. Directors see how much each winner left on the table. Estimators and directors can also try the advice on past jobs, to see how it would have done.

## From a result to advice

Build the server and start it. The two settings add its first director, who may use every route.

    stet build
    DIRECTOR_NAME=dora DIRECTOR_PASSWORD='a long password' tmp/main

In another terminal, sign in. This also defines an `api` command, which sends a request as Dora.

    field() { sed -E "s/.*\"$1\":\"([^\"]*)\".*/\1/"; }
    TOKEN=$(curl -s 127.0.0.1:8080/login --json '{"name":"dora","password":"a long password"}' | field token)
    api() { route=$1; shift; curl -s "127.0.0.1:8080$route" -H "Authorization: Bearer $TOKEN" "$@"; echo; }

Post a job that the firm estimated at 100,000, and then the prices that were opened. Acme was lowest, but was later disqualified, so post that too. The last reply shows the whole job, with a `price_to_beat` of 110,000.

    JOB=$(api /jobs --json '{"reference":"T-1","job_type":"roads","estimate":100000,"bids_due":"2026-11-02"}' | field id)
    api /jobs/$JOB/opening -X PUT --json '{"opened_on":"2026-11-02","our_price":106000,
      "rival_bids":[{"rival":"Acme","price":98000},{"rival":"Birch","price":110000}]}'
    api /jobs/$JOB/disqualifications/rivals/Acme -X PUT --json '{"announced_on":"2026-11-09","reason":"no bond"}'

Now ask for advice on the next roads job, which is estimated at 180,000, at markups of 4%, 8% and 12%. Birch's price was a markup of 10%, but rivals seldom repeat a price, so `spread=4` takes it to stand for anything from 6% to 14%.

    api '/advice?job_type=roads&estimate=180000&min_markup=4&max_markup=12&step=4&spread=4'

The reply comes on one line, and is laid out here:

    {"spread":4.00,"results":1,"effective_results":0.91,"unknown_rivals":[],
     "best":{"markup":8.00,"price":194400.00,"chance":0.7500,"expected_profit":10800.00},
     "curve":[{"markup":4.00,"price":187200.00,"chance":1.0000,"expected_profit":7200.00},
              {"markup":8.00,"price":194400.00,"chance":0.7500,"expected_profit":10800.00},
              {"markup":12.00,"price":201600.00,"chance":0.2500,"expected_profit":5400.00}]}

- `best` is the advice: bid 194,400, which is a markup of 8%. That has a 75% chance of winning 14,400 over the estimate, so its expected profit is 10,800. It's null if no markup is expected to make anything.
- `curve` shows every markup that was asked for. A markup of 4% would surely win but earn less, and 12% would usually lose.
- `results` is the number of past jobs that the advice rests on. Older ones fade, and `effective_results` is how many fresh ones they're worth, so yours will be lower if you run this later.
- If you know who will bid, add `&rival=Birch` for each of them. `unknown_rivals` then lists any for whom there's no price, so check those for misspellings.

Last, `api /gaps` shows that the firm won the first job, and left 4,000 between its bid and Birch's.

[The reference](docs/reference.md) has every route, who may use it, and how the chances are worked out. [Running the server](docs/operating.md) covers settings, memory, upgrades and the slow scripts.

## Warnings

- **A few results can promise too much.** With only a few, a chance of 0 or 1 means little, above all with no spread.
- **One mistyped price can push the best markup to the top of the range.** Two results of 110,000 on an estimate of 100,000 advise 9.5%. Add a third that's typed as 1,100,000, and the advice is 30%, or any higher `max_markup`. Nothing warns of such a price, so if the best markup is the highest that was asked for, look for one in the rivals' records.
- **Don't rewrite a job with hindsight.** A correction of its prices, dates, estimate or expected rivals is taken to mend a typing mistake, so it reaches the trials as if the job had always said that. So does deleting a ruling. If a rival wins an appeal, post a reinstatement.
- **Joining two rivals can't be undone in one step.** Once a rename has joined their records, they can only be parted by correcting each job.
- **The trials' totals include jobs that the firm didn't bid on.** The advice can win those and the firm's real bid can't, so `page_totals` and the track record's `totals` can flatter the advice. To compare like with like, leave out the trials whose `actual` outcome is `no_bid`.
- **The spread that did best in the track record was chosen with hindsight.** Each trial uses only what was public at the time, but picking the best of several spreads uses how they all turned out. Expect it to do somewhat less well on the next jobs.
- **Take a backup before an [upgrade](docs/operating.md#upgrades),** since an earlier release may not open the data again.

## What's proved, and what's only tested

A rule that's proved holds for every input, and `stet prove` checks that. One that's only tested has held for the inputs that `stet test` tries. Below, a ruling is a disqualification or a reinstatement, and a trial is the advice that a past job would have had.

### What's proved

**The advice**
- A higher markup never has a better chance, at any spread, with or without named rivals.
- The advice rests on rivals' valid bids on jobs of the same type, and on no others. It uses the lowest on each job, or with rivals named, each bid once among all rivals' prices and once among its own rival's. `unknown_rivals` has just the named rivals who have no such bid, in order.
- Until a posted job is opened or its due day has ended, its advice uses every recorded result and ruling, whatever the clock says, and its type's latest spread. Afterward it uses only those from before the due day. A spread in the request overrides the firm's.
- If there's a bid to rest on, the curve has a point for each markup. Its price and expected profit are right to the cent, and `best` is the first with the most expected profit, if that's over 0. A range of allowed markups is refused only if it's empty or has more than 301.
- At a spread of 0, a price counts only if the markup is strictly under it. With no rivals named, a chance is right to four places at any spread, with past markups taken to eleven. With rivals named, it's 1 if the markup beats all of every price, and 0 if it beats none of any.

**The other reports**
- A job's price to beat is the lowest price of a rival's bid whose latest ruling doesn't disqualify it. The advice uses that same price, unless a ruling came too late for a past job.
- Each row of the gaps shows its job's two lowest valid bids with their rulings, and the gap is exactly their difference. The totals count each selected job that has a winner once.
- A trial takes the best markup from the advice as of its job's due date, at the request's spread or else the last that was set before then. No result or ruling from that date on changes the markup or its chance, and saving a spread never changes an opened job's trial, even if the clock has been set back.
- A trial judges both the advised price and the firm's real bid against the rivals' bids that are valid now. A win's profit is the price less the estimate, and any other is 0. A page's totals add up its rows that had earlier results.
- The track record tries every spread on the same opened jobs from the selection, at least one if there are any, and its totals and bands add up those trials. It's `complete` only if none was left out.
- A rival's record has one entry for each type and size of job that they bid on, which counts each bid once. Its ratios are of valid bids, and its mean is their weighted mean, to four places.

**The records**
- Whichever route changes them, a bidder has one bid on a job, and no bid is ruled on before it's opened. Short of deleting the job, only a bid's latest ruling can be removed or altered, and nothing else changes with it. Renaming a bid that has rulings keeps its job's prices, dates, rulings and other bidders. A setting of the spread is never deleted, and none that's dated before today is added or altered. These are also checked on every change.
- A correction keeps every ruling and makes none up, and a corrected opening has the prices and date that it was given. Posting or deleting a ruling changes just that bid's latest, and posting never changes a ruling that's dated before it. Each is accepted just when the rules on dates and rulings allow it, though the request may be refused for another reason, such as a reference that's in use.
- A rename changes nothing if no job has `from`, or one has bids by both names. Otherwise, unless it's refused for a bad name or its size, it renames the rival on every job that has them, and counts those jobs. The rest of each job stays as it was, and one that expected both names expects that rival once.
- A spread that's accepted becomes its type's latest. Upgrading a saved job keeps its opening's date, its prices and any disqualifications.

**Access**
- Every route but `/login` and `/healthz` requires a sign-in.
- The table of rights lets only clerks and directors keep records, only estimators and directors see the advice, and only directors see the gaps, set spreads and manage staff.

The proofs say that an answer is right, and not that one always comes, so a request may still fail, as when memory runs short. They take the store and the server library on trust. They go by the dates and prices as they're recorded now, so a past trial can change when a clerk posts old news late, corrects or deletes something, or renames a rival.

### What's checked on every change, but not proved

Only a clerk or a director changes a job, apart from an upgrade of its reference, and only a director sets a spread. No two jobs share a reference, and no bids are opened before they're due. A bid has at most nine rulings, in turn and in order of date. There are at most 20,000 jobs and 10,000 settings.

### What's only tested

Everything else is only tested, mostly by taking random steps on both the server and a separate model, and comparing the jobs and every report after each. That includes these:

- **The arithmetic that the proofs leave out.** That's the fading and size of each result, `effective_results`, and a chance between 0 and 1 against named rivals.
- **The steps around the proved functions.** Those read a request, tell which names are the same, apply a change to the right job and bid, save it, and send the reply. They also have `/advice` ask for all the news, and hand the advice a posted job's type, estimate and expected rivals.
- **The date.** It goes by the clock, so one that's ahead can make a job seem past.
- **Lists.** The tests check that the pages have every selected job once and in order, that the track record tries the latest jobs that fit, and that unknown query names and damaged cursors are refused. The lists of rivals and spreads, and the rest of a job's reply, are only tested too.
- **Roles.** The tests check that each route turns the wrong roles away, and that a stranger or someone who has left is sent nothing that depends on an estimate.
- **Names and refusals.** The tests check that any recorded bid can be disqualified whatever its rival's name, which expected rival a rename keeps, and when a spread is refused.
- **Crashes and upgrades.** The tests check that acknowledged records survive crashes and disk faults, that a rename is never left half done, and that the first release's data opens with every job and with names that differ.
- **Size.** test/largest.stet runs a rename and each report on a full server, and two [slow scripts](docs/operating.md#the-slow-scripts) make the longest requests.
