# Lessons From Past Bids

An HTTP service that keeps public bid results beside one builder's own cost estimates, and shows the chance of winning at each markup. Clerks post the results, estimators ask for advice, and directors see how much each winner left on the table.

## Running it

    stet build
    DIRECTOR_NAME=dora DIRECTOR_PASSWORD='a long password' tmp/main

To ship it, build with `stet release`, which writes to out/. Those two settings add the first director, who adds everyone else. It listens on `HOST` and `PORT` (127.0.0.1:8080), and keeps its data in the folder `DATA` (data/). If it's called by a domain name, list that in `HOSTS`.

This records one result, and asks for advice on the next job:

    field() { sed -E "s/.*\"$1\":\"([^\"]*)\".*/\1/"; }
    TOKEN=$(curl -s 127.0.0.1:8080/login --json '{"name":"dora","password":"a long password"}' | field token)
    api() { route=$1; shift; curl -s "127.0.0.1:8080$route" -H "Authorization: Bearer $TOKEN" "$@"; echo; }

    JOB=$(api /jobs --json '{"reference":"T-1","job_type":"roads","estimate":100000,"bids_due":"2026-11-02"}' | field id)
    api /jobs/$JOB/opening -X PUT --json '{"opened_on":"2026-11-02","our_price":106000,
      "rival_bids":[{"rival":"Acme","price":98000},{"rival":"Birch","price":111250.50}]}'
    api /jobs/$JOB/disqualifications/rivals/Acme -X PUT --json '{"announced_on":"2026-11-09","reason":"no bond"}'

    api '/advice?job_type=roads&estimate=180000&max_markup=15&step=5'   # best at 10%
    api /gaps                                                          # we left 5250.50

## Routes

Money is a JSON number with at most two places, a markup is a percentage of the estimate, and a chance is from 0 to 1. A refusal has an `error` code and a `message`. Directors may use every route.

| Route | Who | What it does |
|-|-|-|
| `POST /login` | anyone | Takes `name` and `password`, and gives a bearer `token` |
| `POST /logout`, `PUT /me/password` | staff | The second takes `old_password` and `new_password` |
| `GET /staff`, `POST /staff`, `DELETE /staff/:id` | directors | Adding takes `name`, `password` and a `role`: `clerk`, `estimator` or `director` |
| `GET /jobs`, `GET /jobs/:id` | staff | Jobs, with their bids and the price to beat |
| `POST /jobs`, `PUT /jobs/:id`, `DELETE /jobs/:id` | clerks | A job has a `reference`, `job_type`, `estimate`, `bids_due`, and may list `expected_rivals` |
| `PUT /jobs/:id/opening` | clerks | Records or corrects `opened_on`, `rival_bids` and, if the firm bid, `our_price` |
| `PUT` or `DELETE /jobs/:id/disqualifications/rivals/:name`, or `…/disqualifications/ours` | clerks | Records a disqualification's `announced_on` and `reason`, or removes it |
| `GET /rivals`, `GET /rivals/:name` | estimators | A rival's prices as ratios to the estimates, by job type and size |
| `GET /advice?job_type=&estimate=` | estimators | The price, chance and expected profit at each markup, and the best of them. Add `&rival=` for each one that's expected |
| `GET /jobs/:id/advice` | estimators | The same for a posted job and its expected rivals, from what was public before its bids were due |
| `GET /trials` | estimators | For each opened job, the best markup at the time and how it would have fared, beside the firm's real bid |
| `GET /gaps` | directors | Each winner, runner-up and gap, with totals for all winners and for the firm |
| `GET /healthz` | anyone | Whether the server is ready |

- `/jobs`, `/gaps` and `/trials` take `job_type`, and `from` and `to` for the day that bids were due. They list the latest first.
- Those and `/rivals` take `limit` (50, and at most 200). Pass a reply's `next` as `cursor` until it's null.
- Advice and trials take `min_markup`, `max_markup` and `step`, which are 0, 30 and 0.5 by default.

## How the chances are worked out

- **What counts.** Rivals' valid prices on jobs of the same type, each relative to the firm's estimate for that job. A markup beats a price only if it's strictly under it.
- **Fading.** A result's weight halves every 365 days, falling in a straight line in between.
- **Size.** By its estimate, a job is small, medium (from 250,000), large (from 1,000,000) or major (from 5,000,000). A result counts a quarter as much for each size that it's away.
- **With no rivals named,** the chance is the weighted share of past jobs whose price to beat the markup would have beaten.
- **With rivals named,** the chance against each is the weighted share of their own prices that it beats, blended with two fresh results' worth of all rivals' prices. Gates's formula combines those: 1 / (1 + the sum of the odds against).
- **Expected profit** is the chance times the price less the estimate.

Advice says how many `results` it rests on, and how many fresh ones they're worth (`effective_results`). With only a few, a chance of 0 or 1 means little.

## What's proved, and what's tested

Proved for every input, of the functions that work these out:
- A higher markup never has a better chance, with or without named rivals.
- The price to beat is the lowest price of a rival's bid that wasn't disqualified. The price of a bid that had been disqualified by the day of the advice has no effect on that advice.
- The winner and the runner-up are the two lowest valid bids, and the gap is exactly their difference in cents.
- The advice in a trial is the same with or without any job that was opened on or after the due date, and any disqualification that was announced on or after it.

Checked on every change: only a clerk or a director changes a job, no two jobs share a reference, and no bids are opened before they're due.

Only tested: that the chances follow the account above (against a separate model), prices and profits, rivals' records, the reports' totals, that a correction keeps its disqualifications, that the routes pass the right jobs and dates to the proved functions and send their answers, who may read what, and that acknowledged records survive crashes and disk faults. test/largest.stet runs each report on a full server.
