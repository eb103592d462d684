# Running the server

## Building and settings

`stet build` writes tmp/main, which is for trying things out. To ship the server, build it with `stet release`, which writes to out/. It reads these settings from the environment:

| Setting | What it's for |
|-|-|
| `DIRECTOR_NAME`, `DIRECTOR_PASSWORD` | They add the first director, who adds everyone else |
| `HOST`, `PORT` | Where it listens, which is 127.0.0.1:8080 by default |
| `DATA` | The folder that holds its data, which is data/ by default |
| `HOSTS` | Any domain names that it's called by |

## Memory and time

A server holds at most 20,000 jobs. Each request for advice, trials or the track record copies the jobs of its type. With 20,000 jobs of one type and 50 rivals on each, allow 1 GB of memory and 0.5 GB for each such request that runs at once, or they may get 503 or 507. A page of trials then takes about 4 seconds on an idle server. With the longest names, allow four or five times as much of both. Rulings are copied too, and can add 460 KB to a job, while one request can't use over 2 GiB.

### Renames

A rename is one change, whose jobs may come to at most 256 MiB as they're stored. 3,000 jobs of five rivals always fit, even with the longest names and every ruling. So do 20,000 jobs of 50 rivals, if names average under 50 bytes and few bids have rulings.

Other writes wait for a rename, and so may some reads. It takes under half a second for 3,000 jobs of five rivals. On a full server it takes 1 to 3 seconds, and about triples the memory in use.

## Upgrades

**Take a backup before you start this release on older data.** It upgrades the data as it starts, and a release from before look-alike names were joined, or before there were spreads, can't open it again. Data from before there were spreads opens with no settings.

### Names that an earlier release saved

Earlier releases told look-alikes apart. Their data follows [today's rules](reference.md#names) once this release starts on it, and no record is dropped. On a full server that start takes about a second, or about a minute if every name is as long as it can be and has look-alikes.

- Where two references, or two bidders on one job, would be the same, one keeps its name. That's the one with no look-alike characters, or else the first. The others end in ` (look-alike 2)`, ` (look-alike 3)` and so on, skipping a number that's in use.
- A name that would be blank ends in ` (blank)`.
- A name of over 180 bytes is cut to that before it gets a suffix, so that it can still be posted.
- Expected rivals that would be the same are kept once.

A suffix is part of the name, so a bidder who has one counts as a separate rival until a clerk corrects the opening or renames them. A job that has one may have been posted twice, and counts twice until a clerk deletes it.

## The slow scripts

`stet test --scripts` leaves out the two scripts in slow/. slow/widest.stet makes the two longest requests, which take too long in the build that the tests use. After `stet build`, run it with:

    stet build slow/widest.stet --dev -o tmp/widest
    PROGRAM=$PWD/tmp/main DATA=$(mktemp -d) PORT=8081 URL=http://127.0.0.1:8081 tmp/widest

slow/heaviest_rename.stet renames rivals on 3,000 jobs that have every ruling, which take about a minute to post. Run it in the same way.
