# Reference

This page describes each route and the rules behind it. [README.md](../README.md) has a first example, which defines the `api` command that's used here, and the [warnings](../README.md#warnings). [NOTES.md](../NOTES.md) has the finer rules.

## Routes

Money is a JSON number with at most two places, a markup is a percentage of the estimate, and a chance is from 0 to 1. A refusal has an `error` code and a `message`. Directors may use every route.

| Route | Who | What it does |
|-|-|-|
| `POST /login` | anyone | Takes `name` and `password`, and gives a bearer `token` |
| `POST /logout`, `PUT /me/password` | staff | The second takes `old_password` and `new_password` |
| `GET /staff`, `POST /staff`, `DELETE /staff/:id` | directors | Adding takes `name`, `password` and a `role`: `clerk`, `estimator` or `director` |
| `GET /jobs`, `GET /jobs/:id` | staff | Jobs, with their bids and the price to beat |
| `POST /jobs`, `PUT /jobs/:id`, `DELETE /jobs/:id` | clerks | A job has a `reference`, `job_type`, `estimate`, `bids_due`, and may list `expected_rivals` |
| `PUT /jobs/:id/opening` | clerks | Records or corrects `opened_on`, `rival_bids` and, if the firm bid, `our_price` |
| `PUT` or `DELETE /jobs/:id/disqualifications/rivals/:name`, or `…/disqualifications/ours` | clerks | Records a disqualification's `announced_on` and `reason`, or removes one that was posted by mistake |
| `PUT` or `DELETE /jobs/:id/reinstatements/rivals/:name`, or `…/reinstatements/ours` | clerks | The same for a reinstatement, as after an appeal |
| `POST /rename-rival` | clerks | Gives the rival `from` the name `to` on every job, and says how many `jobs` had them |
| `GET /rivals` | staff | Each rival who has bid, and their number of `bids` |
| `GET /rivals/:name` | estimators | A rival's prices as ratios to the estimates, by job type and size |
| `GET /advice?job_type=&estimate=` | estimators | The price, chance and expected profit at each markup, and the best of them. Add `&rival=` for each one that's expected |
| `GET /jobs/:id/advice` | estimators | The same for a posted job and its expected rivals. Once it's opened or its due day is over, that's from what was public before that day |
| `GET /trials` | estimators | For each opened job, the best markup at the time and how it would have fared, beside the firm's real bid |
| `GET /track-record` | estimators | What those trials add up to at each of several spreads |
| `PUT /spreads` | directors | Sets the firm's `spread` for a `job_type`, and gives those and `set_on` |
| `GET /spreads` | estimators | Those settings, latest day first. It takes `job_type` |
| `GET /gaps` | directors | Each winner, runner-up and gap, with totals for all winners and for the firm |
| `GET /healthz` | anyone | Whether the server is ready |

- `/jobs`, `/gaps` and `/trials` take `job_type`, and `from` and `to` for the day that bids were due. They list the latest first.
- Those, `/rivals` and `/spreads` take `limit` (50, and at most 200). Pass a reply's `next` as `cursor` until it's null. An empty one gives the first page, and one that's cut short, garbled or from another route gets 400. A real one still works after a restart, or after its row is deleted.
- The `totals` of `/gaps` cover the whole selection. The `page_totals` of `/trials` cover one page, and leave out jobs that had no earlier results.
- Advice and trials take `min_markup`, `max_markup` and `step`, which are 0, 30 and 0.5 by default, for at most 301 markups. They also take a `spread`, and show the one that they used.
- Every `GET` but `/healthz` answers 400 to a query name that it doesn't take, even with an empty value, and gives that name as the refusal's `field`. Capitals matter.

## Names

References, job types and rivals' names are shown as they were typed, less any extra spaces. When they're compared:

- Invisible characters are ignored, and then case and extra spaces. Those are Unicode's default-ignorable ones, such as U+00AD, U+200B and U+FEFF.
- U+2018 and U+2019 count as `'`. U+2010 to U+2015 and U+2212 count as `-`.
- Any other difference makes another name, as between `T1` and `T-1`, or `Acme` and `Acme Ltd`.

A name with nothing but invisible characters and spaces is blank, and gets 400.

### Renaming a rival

If buyers have printed one firm in two ways, a clerk can find the spellings in `/rivals`, and join them:

    api /rename-rival --json '{"from":"Acme Ltd","to":"Acme"}'

Every bid and expected rival named `from` takes the name `to`, and a bid keeps its price and rulings. `to` may be new, another rival's name, or the same name with other capitals. A rename is a correction, so it reaches the trials. It isn't remembered, so the old name is a separate rival if it's posted again. Two records that have been joined can only be parted by correcting each job.

- It gets 404 if no job has `from`, and 400 if `from` is blank or an opening wouldn't accept `to`.
- If both names have a bid on one job, it gets 409 `both_bid`, with the id of such a `job`. If they really are one firm, correct that opening first.
- A job that expects both names keeps just the first.
- It's saved for all of its jobs or for none, and those jobs may come to at most 256 MiB as they're stored. Past that it gets 413, and changes nothing. [Running the server](operating.md#renames) says what fits.

## Rulings

A bid keeps its disqualifications and reinstatements in turn. If it has any, it shows them as `rulings`, oldest first, each with a `kind` (`disqualified` or `reinstated`), `announced_on` and `reason`. It shows a `disqualification` only while one stands.

- Trials, and advice on a past job, take each earlier bid as its last ruling before the due day left it. Everything else goes by the latest ruling, including how a trial fared.
- A ruling of the same kind as the latest replaces it, if it has the same or an earlier date, and deleting it doesn't bring back the one that it replaced. With a later date, it gets 409 `already_ruled` and changes nothing. To move a date later, delete the ruling and post it again.
- Reinstating a bid that has no rulings gets 409 `not_disqualified`. A ruling that's dated before the one that it overturns gets 409 `ruling_out_of_order`, though the same day is allowed. A tenth gets 409 `too_many_rulings`.
- `DELETE` removes the latest ruling if it's of the route's kind, and changes nothing if the bid has none of that kind. Otherwise it gets 409 `not_latest_ruling`.

## How the chances are worked out

- **What counts.** Rivals' valid prices on jobs of the same type, each relative to the firm's estimate for that job. With a spread of 0, a markup beats a price only if it's strictly under it.
- **Spread.** Rivals seldom repeat a price, so a `spread` smears each one over that many points of markup to either side. It's from 0 to 20, with at most two places. If a past price was a markup of x, then with a spread of s, a markup m beats the share (x + s − m) / 2s of it, but at least 0 and at most 1. A trial still wins, ties or loses against the real prices.
- **Fading.** A result's weight halves every 365 days, falling in a straight line in between. Weights are rounded up to a millionth, so results over about 14 years old begin to count alike. If the server's clock is behind, a result that's dated after today counts as fresh.
- **Size.** By its estimate, a job is small, medium (from 250,000), large (from 1,000,000) or major (from 5,000,000). A result counts a quarter as much for each size that it's away.
- **With no rivals named,** the chance is the weighted share of past jobs whose price to beat the markup would have beaten.
- **With rivals named,** the chance against each is the weighted share of their own prices that it beats, blended with two fresh results' worth of all rivals' prices. Gates's formula combines those: 1 / (1 + the sum of the odds against).
- **Expected profit** is the chance times the price less the estimate.

Advice says how many `results` it rests on, and how many fresh ones they're worth (`effective_results`). With only a few, a chance of 0 or 1 means little, above all with no spread.

Its `unknown_rivals` are the named or expected rivals who have no price of their own among those that it uses, in the order and spelling that they were given. Each is taken for a newcomer, so check that they aren't misspelt. A rival whose bids were all disqualified, on other types of job, or too late for a past job's advice is listed too.

## The firm's spread

Directors choose a spread for each job type, which needn't have jobs yet. A setting is dated today, and can't be backdated or deleted. Earlier ones are kept, but a second for that type on the same day replaces the first. The firm's 10,001st gets 409 `too_many_spreads`.

- Advice uses its type's latest setting. Trials, and advice on a past job, use the last one that was set before the due day. With no such setting, the spread is 0.
- A `spread` in the request, even 0, overrides the firm's.

### The track record

`/track-record` helps to choose one. It takes the trials' `job_type`, `from`, `to` and range of markups, and up to six different `spread` values, by default 0, 2, 4, 6 and 8. It gives `spreads`, lowest first, each with:

- `totals`, like those of a page of trials at that `spread`, but over the whole selection.
- Five `bands`, by the chance that was shown at the best markup, `from` 0, 0.2, 0.4, 0.6 and 0.8. A chance on an edge is in the higher band, and a trial with no best markup is in none. Each has its `jobs`, their `expected_wins`, and the advice's `wins`. If the chances are honest, the last two are close.

A selection that's too large to answer in about ten seconds is cut to its latest jobs, the same ones for every spread, and `complete` is then false. At least one job is always tried. The limit is 6,000,000,000 steps of work, so the same request gets the same reply however busy the server is. For each spread, a trial takes a step for each markup and each earlier price that it rests on, and more to read those. With the defaults, that comes to:

| Jobs of the type | Rivals on each | Jobs tried, if they expect those rivals | If they expect nobody |
|-|-|-|-|
| 600 | 5 | all | all |
| 3,000 | 5 | about 420 | all |
| 20,000 | 50 | 7 | 67 |

To cover more, ask for fewer spreads or markups, or for one `job_type` or stretch of dates at a time.
