# Lessons From Past Bids

An HTTP service that keeps public bid results beside one builder's own cost estimates, and shows the chance of winning at each markup. Clerks post the results, estimators ask for advice, and directors see how much each winner left on the table.

## Running it

    stet build
    DIRECTOR_NAME=dora DIRECTOR_PASSWORD='a long password' tmp/main

To ship it, build with `stet release`, which writes to out/. Those two settings add the first director, who adds everyone else. It listens on `HOST` and `PORT` (127.0.0.1:8080), and keeps its data in the folder `DATA` (data/). If it's called by a domain name, list that in `HOSTS`.

Each request for advice, trials or the track record copies the jobs of its type. With 20,000 jobs of one type and 50 rivals on each, allow 1 GB of memory and 0.5 GB for each such request that runs at once, or they may get 503 or 507. A page of trials then takes about 4 seconds on an idle server. With the longest names, allow four or five times as much of both. Rulings are copied too, and can add 460 KB to a job, while one request can't use over 2 GiB.

This records one result, and asks for advice on the next job:

    field() { sed -E "s/.*\"$1\":\"([^\"]*)\".*/\1/"; }
    TOKEN=$(curl -s 127.0.0.1:8080/login --json '{"name":"dora","password":"a long password"}' | field token)
    api() { route=$1; shift; curl -s "127.0.0.1:8080$route" -H "Authorization: Bearer $TOKEN" "$@"; echo; }

    JOB=$(api /jobs --json '{"reference":"T-1","job_type":"roads","estimate":100000,"bids_due":"2026-11-02"}' | field id)
    api /jobs/$JOB/opening -X PUT --json '{"opened_on":"2026-11-02","our_price":106000,
      "rival_bids":[{"rival":"Acme","price":98000},{"rival":"Birch","price":111250.50}]}'
    api /jobs/$JOB/disqualifications/rivals/Acme -X PUT --json '{"announced_on":"2026-11-09","reason":"no bond"}'

    api '/advice?job_type=roads&estimate=180000&max_markup=15&step=5'   # best at 10%
    api /gaps                                                          # we left 5250.50

## Routes

Money is a JSON number with at most two places, a markup is a percentage of the estimate, and a chance is from 0 to 1. A refusal has an `error` code and a `message`. Directors may use every route.

| Route | Who | What it does |
|-|-|-|
| `POST /login` | anyone | Takes `name` and `password`, and gives a bearer `token` |
| `POST /logout`, `PUT /me/password` | staff | The second takes `old_password` and `new_password` |
| `GET /staff`, `POST /staff`, `DELETE /staff/:id` | directors | Adding takes `name`, `password` and a `role`: `clerk`, `estimator` or `director` |
| `GET /jobs`, `GET /jobs/:id` | staff | Jobs, with their bids and the price to beat |
| `POST /jobs`, `PUT /jobs/:id`, `DELETE /jobs/:id` | clerks | A job has a `reference`, `job_type`, `estimate`, `bids_due`, and may list `expected_rivals` |
| `PUT /jobs/:id/opening` | clerks | Records or corrects `opened_on`, `rival_bids` and, if the firm bid, `our_price` |
| `PUT` or `DELETE /jobs/:id/disqualifications/rivals/:name`, or `…/disqualifications/ours` | clerks | Records a disqualification's `announced_on` and `reason`, or removes one that was posted by mistake |
| `PUT` or `DELETE /jobs/:id/reinstatements/rivals/:name`, or `…/reinstatements/ours` | clerks | The same for a reinstatement, as after an appeal |
| `POST /rename-rival` | clerks | Gives the rival `from` the name `to` on every job, and says how many `jobs` had them |
| `GET /rivals` | staff | Each rival who has bid, and their number of `bids` |
| `GET /rivals/:name` | estimators | A rival's prices as ratios to the estimates, by job type and size |
| `GET /advice?job_type=&estimate=` | estimators | The price, chance and expected profit at each markup, and the best of them. Add `&rival=` for each one that's expected |
| `GET /jobs/:id/advice` | estimators | The same for a posted job and its expected rivals. Once it's opened or its due day is over, that's from what was public before that day |
| `GET /trials` | estimators | For each opened job, the best markup at the time and how it would have fared, beside the firm's real bid |
| `GET /track-record` | estimators | What those trials add up to at each of several spreads |
| `PUT /spreads` | directors | Sets the firm's `spread` for a `job_type`, and gives those and `set_on` |
| `GET /spreads` | estimators | Those settings, latest day first. It takes `job_type` |
| `GET /gaps` | directors | Each winner, runner-up and gap, with totals for all winners and for the firm |
| `GET /healthz` | anyone | Whether the server is ready |

- `/jobs`, `/gaps` and `/trials` take `job_type`, and `from` and `to` for the day that bids were due. They list the latest first.
- Those, `/rivals` and `/spreads` take `limit` (50, and at most 200). Pass a reply's `next` as `cursor` until it's null. An empty one gives the first page, and one that's cut short, garbled or from another route gets 400. A real one still works after a restart, or after its row is deleted.
- Advice and trials take `min_markup`, `max_markup` and `step`, which are 0, 30 and 0.5 by default. They also take a `spread`, and show the one that they used.
- Every `GET` but `/healthz` answers 400 to a query name that it doesn't take, even with an empty value, and gives that name as the refusal's `field`. Capitals matter.

## Names

References, job types and rivals' names are shown as they were typed, less any extra spaces. When they're compared:

- Invisible characters are ignored, and then case and extra spaces. Those are Unicode's default-ignorable ones, such as U+00AD, U+200B and U+FEFF.
- U+2018 and U+2019 count as `'`. U+2010 to U+2015 and U+2212 count as `-`.
- Any other difference makes another name, as between `T1` and `T-1`, or `Acme` and `Acme Ltd`.

A name with nothing but invisible characters and spaces is blank, and gets 400.

### Renaming a rival

If buyers have printed one firm in two ways, a clerk can find the spellings in `/rivals`, and join them:

    api /rename-rival --json '{"from":"Acme Ltd","to":"Acme"}'

Every bid and expected rival named `from` takes the name `to`, and a bid keeps its price and rulings. `to` may be new, another rival's name, or the same name with other capitals. A rename is a correction, so it reaches the trials. It isn't remembered, so the old name is a separate rival if it's posted again. **Two records that have been joined can only be parted by correcting each job.**

- It gets 404 if no job has `from`, and 400 if `from` is blank or an opening wouldn't accept `to`.
- If both names have a bid on one job, it gets 409 `both_bid`, with the id of such a `job`. If they really are one firm, correct that opening first.
- A job that expects both names keeps just the first.
- It's saved for all of its jobs or for none, and those jobs may come to at most 256 MiB as they're stored. Past that it gets 413, and changes nothing. 3,000 jobs of five rivals always fit, even with the longest names and every ruling. So do 20,000 jobs of 50 rivals, if names average under 50 bytes and few bids have rulings.
- Other writes wait for it, and so may some reads. It takes under half a second for 3,000 jobs of five rivals. On a full server it takes 1 to 3 seconds, and about triples the memory in use.

### Names that an earlier release saved

Earlier releases told look-alikes apart. Their data follows these rules once this release starts on it, and no record is dropped. Take a backup first, since they can't open it again. On a full server that start takes about a second, or about a minute if every name is as long as it can be and has look-alikes.

- Where two references, or two bidders on one job, would be the same, one keeps its name. That's the one with no look-alike characters, or else the first. The others end in ` (look-alike 2)`, ` (look-alike 3)` and so on, skipping a number that's in use.
- A name that would be blank ends in ` (blank)`.
- A name of over 180 bytes is cut to that before it gets a suffix, so that it can still be posted.
- Expected rivals that would be the same are kept once.

A suffix is part of the name, so a bidder who has one counts as a separate rival until a clerk corrects the opening or renames them. A job that has one may have been posted twice, and counts twice until a clerk deletes it.

## Rulings

A bid keeps its disqualifications and reinstatements in turn. If it has any, it shows them as `rulings`, oldest first, each with a `kind` (`disqualified` or `reinstated`), `announced_on` and `reason`. It shows a `disqualification` only while one stands.

- Trials, and advice on a past job, take each earlier bid as its last ruling before the due day left it. Everything else goes by the latest ruling, including how a trial fared.
- A ruling of the same kind as the latest replaces it, if it has the same or an earlier date, and deleting it doesn't bring back the one that it replaced. With a later date, it gets 409 `already_ruled` and changes nothing. To move a date later, delete the ruling and post it again.
- Reinstating a bid that has no rulings gets 409 `not_disqualified`. A ruling that's dated before the one that it overturns gets 409 `ruling_out_of_order`, though the same day is allowed. A tenth gets 409 `too_many_rulings`.
- `DELETE` removes the latest ruling if it's of the route's kind, and changes nothing if the bid has none of that kind. Otherwise it gets 409 `not_latest_ruling`.

**Don't rewrite a job with hindsight.** A correction of its prices, dates, estimate or expected rivals is taken to mend a typing mistake, so it reaches the trials as if the job had always said that. So does deleting a ruling. If a rival wins an appeal, post a reinstatement.

## How the chances are worked out

- **What counts.** Rivals' valid prices on jobs of the same type, each relative to the firm's estimate for that job. With a spread of 0, a markup beats a price only if it's strictly under it.
- **Spread.** Rivals seldom repeat a price, so a `spread` smears each one over that many points of markup to either side. It's from 0 to 20, with at most two places. If a past price was a markup of x, then with a spread of s, a markup m beats the share (x + s − m) / 2s of it, but at least 0 and at most 1. A trial still wins, ties or loses against the real prices.
- **Fading.** A result's weight halves every 365 days, falling in a straight line in between. Weights are rounded up to a millionth, so results over about 14 years old begin to count alike. If the server's clock is behind, a result that's dated after today counts as fresh.
- **Size.** By its estimate, a job is small, medium (from 250,000), large (from 1,000,000) or major (from 5,000,000). A result counts a quarter as much for each size that it's away.
- **With no rivals named,** the chance is the weighted share of past jobs whose price to beat the markup would have beaten.
- **With rivals named,** the chance against each is the weighted share of their own prices that it beats, blended with two fresh results' worth of all rivals' prices. Gates's formula combines those: 1 / (1 + the sum of the odds against).
- **Expected profit** is the chance times the price less the estimate.

Advice says how many `results` it rests on, and how many fresh ones they're worth (`effective_results`). With only a few, a chance of 0 or 1 means little, above all with no spread.

Its `unknown_rivals` are the named or expected rivals who have no price of their own among those that it uses, in the order and spelling that they were given. Each is taken for a newcomer, so check that they aren't misspelt. A rival whose bids were all disqualified, on other types of job, or too late for a past job's advice is listed too.

**One mistyped price can push the best markup to the top of the range.** Two results of 110,000 on an estimate of 100,000 advise 9.5%. Add a third that's typed as 1,100,000, and the advice is 30%, or any higher `max_markup`. Nothing warns of such a price, so if the best markup is the highest that was asked for, look for one in the rivals' records.

**The trials' totals include jobs that the firm didn't bid on.** The advice can win those and the firm's real bid can't, so `page_totals` and the track record's `totals` can flatter the advice. To compare like with like, leave out the trials whose `actual` outcome is `no_bid`.

## The firm's spread

Directors choose a spread for each job type, which needn't have jobs yet. A setting is dated today, and can't be backdated or deleted. Earlier ones are kept, but a second for that type on the same day replaces the first. The firm's 10,001st gets 409 `too_many_spreads`. Data from before there were spreads opens with no settings. Take a backup first, since an earlier release can't open it again.

- Advice uses its type's latest setting. Trials, and advice on a past job, use the last one that was set before the due day. With no such setting, the spread is 0.
- A `spread` in the request, even 0, overrides the firm's.

### The track record

`/track-record` helps to choose one. It takes the trials' `job_type`, `from`, `to` and range of markups, and up to six different `spread` values, by default 0, 2, 4, 6 and 8. It gives `spreads`, lowest first, each with:

- `totals`, like those of a page of trials at that `spread`, but over the whole selection.
- Five `bands`, by the chance that was shown at the best markup, `from` 0, 0.2, 0.4, 0.6 and 0.8. A chance on an edge is in the higher band, and a trial with no best markup is in none. Each has its `jobs`, their `expected_wins`, and the advice's `wins`. If the chances are honest, the last two are close.

A selection that's too large to answer in about ten seconds is cut to its latest jobs, the same ones for every spread, and `complete` is then false. At least one job is always tried. The limit is 6,000,000,000 steps of work, so the same request gets the same reply however busy the server is. For each spread, a trial takes a step for each markup and each earlier price that it rests on, and more to read those. With the defaults, that comes to:

| Jobs of the type | Rivals on each | Jobs tried, if they expect those rivals | If they expect nobody |
|-|-|-|-|
| 600 | 5 | all | all |
| 3,000 | 5 | about 420 | all |
| 20,000 | 50 | 7 | 67 |

To cover more, ask for fewer spreads or markups, or for one `job_type` or stretch of dates at a time.

**The spread that did best was chosen with hindsight.** Each trial uses only what was public at the time, but picking the best of several spreads uses how they all turned out. Expect it to do somewhat less well on the next jobs.

## What's proved, and what's tested

### Proved

**Of the saved data,** whichever route changes it. These are also checked on every change.
- A bidder has one bid on a job, and no bid is ruled on before it's opened.
- Short of deleting the job, only a bid's latest ruling can be removed or altered, and nothing else on the job changes with it.
- When a bid that has rulings is renamed, every price, date and ruling on its job stays, and so do the other bidders' names.
- A setting of the spread is never deleted, and none that's dated before today is added or altered.

**Of the functions that change a job:**
- A correction keeps every ruling and makes none up. A corrected opening has the prices and date that it was given.
- Posting a ruling adds it to that one bid, or replaces the latest as described above. It never changes a ruling that's dated before it. Deleting one removes just the latest, if it's of that kind. Both leave the other bids as they were.
- Those functions accept a change if the rules on dates and rulings (above and in NOTES.md) allow it, and otherwise refuse it. A request's other checks, as for a reference that's in use, aren't part of that.
- Posting a ruling never changes what was public before its date, so it never changes the markup or chance in the trial of a job that was due on or before that date.
- Upgrading a saved job keeps its opening's date, each bid's price and any disqualification. The names that it gives are only tested.

**Of the function that renames a rival:**
- If no job has `from`, or one has bids by both names, it changes nothing. Otherwise it renames the rival on every job that has them, and counts those jobs. The request can still be refused for a bad name or for its size, which the proof doesn't cover.
- Every bid and expected rival named `from` takes the name `to`. The rest of the job stays as it was, and so does its price to beat. A job that expected both names then expects that rival once. Which of the two it keeps is only tested.

**Of the function that saves a spread:**
- It never changes the trial of a job that has been opened, even if the server's clock has been set back.
- If it's accepted, the new spread is its type's latest. When it's refused is only tested.

**Of the replies,** as they're worked out from any stored jobs:
- **Jobs.** The price to beat is the lowest price of a rival's bid whose latest ruling doesn't disqualify it.
- **Advice.**
  - A higher markup never has a better chance, at any spread, with or without named rivals.
  - It rests on rivals' bids on jobs of the same type. For a job that's still to come, those are all that are valid now, whatever the clock says. For a past job, they're those that were opened before its due day, and didn't stand disqualified when that day began. No other bid has any effect.
  - With no rivals named, it uses the lowest of those bids on each job. That's the job's own price to beat, unless a ruling came too late for a past job's advice. With rivals named, each bid goes once into all rivals' prices, and once into its own rival's if they're named.
  - `unknown_rivals` has just the named rivals who have none of those bids, in order.
  - Until a posted job is opened or its due day has ended, its advice uses all recorded results and rulings, and its type's latest spread. Afterward it uses only results, rulings and spreads from before the due day. A spread in the request overrides the firm's. That `/advice` also uses all the news and the latest spread is only tested.
  - A range of allowed markups is refused only if it's empty or has more than 301.
  - If there's a bid to rest on, the curve has a point for each markup. Its price and expected profit are right to the cent, and `best` is the first with the most expected profit, if that's over 0.
  - At a spread of 0, a price counts in full if the markup is strictly under it, and otherwise not at all.
  - With no rivals named, a chance is right to four places. It takes the share of each past job's price to beat that the markup beats, and is the weighted mean of those. With a spread, each past markup is taken to eleven places.
  - With rivals named, a chance is 1 if the markup beats all of every price, and 0 if it beats none of any. The formula in between is only tested.
- **Trials.**
  - Each row takes the best markup from the advice as of its job's due date. The spread is the request's, or else the last that was set before that date.
  - No job that was opened on or after that date changes that markup, and nor does any ruling announced on or after it.
  - The advised price and the firm's real bid are each judged against the rivals' bids that are valid now. A profit is the price less the estimate for a win, and otherwise 0. A page's totals add up its rows that had earlier results.
- **The track record.** Every spread is tried on the same jobs, and its totals and bands add up those trials. They're opened jobs from the selection, and at least one is tried if there are any. It's `complete` only if none was left out. That those tried are the latest, that none comes twice, and how many fit are only tested.
- **Gaps.** Each row shows its job's two lowest valid bids with their rulings, and the gap is exactly their difference in cents. The totals count each selected job that has a winner once.
- **A rival's record.** It has one entry for each type and size of job that they bid on, which counts each of those bids once. The ratios are of valid bids only, and the mean is their weighted mean, to four places.

**Of who may do what:**
- Every route but `/login` and `/healthz` requires a sign-in.
- The table of rights lets only clerks and directors keep records, only estimators and directors see the advice, and only directors see the gaps, set spreads and manage staff. That each route looks up the right entry, and turns other roles away, is only tested.

### Where the proofs stop
- They say that an answer is right, and not that one always comes. A request may still fail, as when memory runs short. They take the store and the server library on trust.
- What was public on a day goes by the dates and prices as they're recorded now. So a past trial can change when a clerk posts an old result or ruling late, corrects or deletes a job, deletes a ruling, or renames a rival.
- The steps around the proved functions are only tested:
  - reading a request, and telling which names are the same
  - finding today's date, and whether a day has ended. That goes by the clock, so one that's ahead can make a job seem past
  - handing the advice a posted job's type, estimate, expected rivals and chosen spread
  - applying a request to the right job and bid, and saving the result
  - sending a reply as JSON
- They say that each row on a page is right. That the pages have every selected job, once and in order, is only tested.
- They take each result's weight and each job's size from src/weights.stet, whose fading and size bands are only tested.

### Checked on every change, but not proved
Only a clerk or a director changes a job, apart from an upgrade of its reference. No two jobs share a reference, no bids are opened before they're due, a bid has at most nine rulings, in turn and in order of date, and there are at most 20,000 jobs. Only a director sets a spread, and there are at most 10,000 settings.

### Only tested
- What the proofs leave out above, `effective_results`, the lists of rivals and spreads, and the rest of a job's reply. One test takes drawn postings, corrections, rulings, renames, spreads, deletions, days and power losses on both the server and a separate model (src/model/ledger.tests and src/model/reports.tests), and compares the jobs and every report after each. Another compares them as the clock is set back.
- Which role may use which route, and that a stranger or someone who has left is sent nothing that depends on an estimate.
- That each `GET` reads the query names that it takes and refuses others, and that each list refuses a damaged cursor or another's.
- Which names are the same, for every Unicode character.
- That an earlier release's data opens with every job, and with names that differ, whatever fails as the server starts. test/first_release is a small data folder that the first release wrote.
- That any bid that's recorded can be disqualified, whatever its rival's name.
- That acknowledged records survive crashes and disk faults, and that those never leave a rename half done. test/largest.stet runs a rename and each report on a full server, and a whole track record of 600 jobs.
- The two longest requests, which take too long in the build that a plain `stet test --scripts` makes. After `stet build`, run them with:

      stet build slow/widest.stet --dev -o tmp/widest
      PROGRAM=$PWD/tmp/main DATA=$(mktemp -d) PORT=8081 URL=http://127.0.0.1:8081 tmp/widest
- A rename on 3,000 jobs that have every ruling, which take about a minute to post. Run slow/heaviest_rename.stet in the same way.
