# When the Slope Failed

This HTTP service keeps a landslide inventory in Postgres, for a team that seldom sees a slide happen.
Mappers record slopes as intact, failed or obscured on particular dates. Reviewers accept those
observations, or *views*, and enter each district's storms and earthquakes, or *events*. The service
works out when each slope could have failed, flags contradictions, and dates renewed movement
separately. Its report says how many slides coincided with each event, and with each *episode*, which is
a named set of events such as a monsoon.

NOTES.md lists the rules that must always hold, and the finer ones that this page leaves out.

## Try it

Run this from the project's folder, with `DATABASE_URL` unset. It starts the server on a temporary
database, enters one slide and one earthquake, and asks what the service makes of them.

```sh
stet build
export ADMIN_TOKEN=$(openssl rand -hex 16)
DATA=$(mktemp -d) kit/bin/with-database tmp/main > server.log 2>&1 &
curl -s --retry 60 --retry-delay 1 --retry-connrefused 127.0.0.1:8080/healthz > /dev/null

api() { curl -s -H "Authorization: Bearer $ADMIN_TOKEN" "127.0.0.1:8080$@"; echo; }
{
  api /districts --json '{"name": "Gorkha"}'
  api /slopes --json '{"district_id": 1, "name": "Barpak east", "latitude": 28.2, "longitude": 84.75}'
  api /observations --json '{"slope_id": 1, "seen_on": "2015-04-20", "state": "intact"}'
  api /observations --json '{"slope_id": 1, "seen_on": "2015-04-27", "state": "obscured"}'
  api /observations --json '{"slope_id": 1, "seen_on": "2015-05-02", "state": "failed"}'
  for id in 1 2 3; do api /observations/$id/review -X PUT --json '{"status": "accepted"}'; done
  api /events --json '{"district_id": 1, "kind": "earthquake", "name": "Main shock",
    "first_day": "2015-04-25", "last_day": "2015-04-25"}'
} > /dev/null

api /slopes/1
api /report
kill $!
```

After the build, it prints two replies, shown here with line breaks added. The first has the slope's
finding. The slide is dated 20 April to 2 May, since the cloudy view narrows nothing. It possibly
coincided with the earthquake, and is assigned to it because nothing else fits.

```json
{"id":1,"district_id":1,"name":"Barpak east","latitude":28.2,"longitude":84.75,
 "finding":{"type":"slide",
  "first_failure":{"earliest":"2015-04-20","latest":"2015-05-02",
   "verdict":"assigned","assigned_event_id":1,"assigned_episode_ids":[],
   "events":[{"id":1,"district_id":1,"kind":"earthquake","name":"Main shock",
    "first_day":"2015-04-25","last_day":"2015-04-25","coincided":"possible"}]},
  "renewed_movements":[]}}
```

The second is the report.

```json
{"slides":1,"contradicted":0,
 "first_failures":{"assigned":1,"ambiguous":0,"unexplained":0,"undated":0},
 "renewed_movements":{"assigned":0,"ambiguous":0,"unexplained":0,"undated":0},
 "events":[{"id":1,"district_id":1,"kind":"earthquake","name":"Main shock",
  "first_day":"2015-04-25","last_day":"2015-04-25",
  "first_failures":{"certain":0,"possible":1,"assigned":1},
  "renewed_movements":{"certain":0,"possible":0,"assigned":0}}],
 "episodes":[]}
```

## Running it for a team

Run `tmp/main` with `DATABASE_URL` naming a database on Postgres 14 or later, where it creates its own
tables. `ADMIN_TOKEN` is the first admin's token, and needs at least 16 bytes. The server listens on
`HOST` and `PORT`, or 127.0.0.1:8080. If it's reached by a name, list that in `HOSTS`. Leave `SQL_POOL`
at 16 or more, since long reads may take 8 connections.

The report, `/slides` and `/contradictions` take longer as more views are accepted, even obscured ones.
Pending and rejected views add next to nothing, and nobody has to run `analyze`. With 25,000 slopes and
100 episodes, each takes about a second for 200,000 accepted views. For 2.5 million, each takes up to
3 s, or about 10 s just after they've all been accepted. Renewed movements slow the report too, to
about 10 s for half a million. A read that needs over two minutes gets 504.

## Routes

Each route takes a bearer token, apart from `GET /healthz`. A reviewer may do all that a mapper may, and
an admin all that a reviewer may. A field with `?` may be left out. A `GET` takes its fields in the query.

| Route | Who | Takes |
|-|-|-|
| `GET /accounts` | admin | |
| `POST /accounts` | admin | `name`, `role`. The reply has the `token`, which is shown just once |
| `POST /accounts/:id/token`, `DELETE /accounts/:id/token` | admin | Nothing. They replace and revoke a token, other than `ADMIN_TOKEN` |
| `POST /districts`, `PUT /districts/:id` | reviewer | `name` |
| `POST /slopes` | mapper | `district_id`, `name`, `latitude`, `longitude` |
| `PUT /slopes/:id` | reviewer | The same |
| `POST /observations` | mapper | `slope_id`, `seen_on`, `state` (`intact`, `failed` or `obscured`), `fresh_movement?`, `compared_with?`, `source?` |
| `PUT /observations/:id/review` | reviewer | `status` (`accepted` or `rejected`), `note?`, `overrule?` |
| `POST /events`, `PUT /events/:id` | reviewer | `district_id`, `kind` (`storm` or `earthquake`), `name`, `first_day`, `last_day` |
| `POST /episodes`, `PUT /episodes/:id` | reviewer | `name`, `event_ids` |
| `DELETE /events/:id`, `DELETE /episodes/:id` | reviewer | |
| `GET /districts`, `/episodes`, `/slopes/:id` | mapper | |
| `GET /observations` | mapper | `slope_id?`, `status?`. `status=pending` is the review queue |
| `GET /slopes`, `/events`, `/contradictions` | mapper | `district_id?` |
| `GET /report` | mapper | `district_id?`, `from?`, `to?` |
| `GET /slides` | mapper | `district_id?`, `from?`, `to?`, `episode_id?`, `counted?` |

A list has up to 100 `items`, or `limit`, and every page but the last is full. If it has a `next`, pass
that as `after` to get more. To retry a write safely, send it with an `Idempotency-Key` header. A body
has up to 64 KiB, which is about 10,000 `event_ids`.

These get 400, with the name at fault as `field`, and change nothing:

- a query name that the route doesn't take (except on `/healthz`), or a filter that's empty
- a date in a body that's before 1800 or in the future
- a `name` that has only white space and invisible characters

If someone else has reviewed an observation, a review gets 409 unless it has `"overrule": true`. That
goes for admins too, and even if the status is the same. Any other refusal comes first, and `overrule` is
harmless where it isn't needed. **For districts, slopes, events and episodes, the last `PUT` wins,** with
no warning, so fetch one just before you change it.

## Findings

A slope's `finding` is in `/slopes/:id`, `/slides` and `/contradictions`. Its `type` is `no_slide`,
`contradicted` (with the two dates that clash) or `slide`. A slide's *movements* are its `first_failure`
and its `renewed_movements`. Each has its `earliest` and `latest` possible dates, the district's `events`
that fit, and a `verdict`.

| Verdict | Means |
|-|-|
| `assigned` | Just one event fits, which is `assigned_event_id` |
| `ambiguous` | Several fit |
| `unexplained` | None fits |
| `undated` | The slope was never seen intact, so `earliest` is null and no event is assigned |

A movement's `assigned_episode_ids` are the episodes that have every event that fits it, in ascending
order. So a slide that's `ambiguous` between a main shock and its aftershock is still assigned to an
episode that has both. An `unexplained` or `undated` movement has none.

**Renewed movement** comes from *fresh* views, which are failed views with `fresh_movement`. Each needs a
`compared_with`, the date of the earlier image or visit since which the ground has moved. Its range runs
from that date, which needn't be a recorded view's, to its own. So a view that's entered late can't
narrow it. There are three exceptions:

- If the slope has accepted views of that date, and all are obscured, the range begins at the latest
  accepted failed view before it.
- With no accepted failed view on or before that date, the fresh view shows the first failure, and adds
  no movement.
- Fresh views are taken in date order, and one adds no movement if an earlier movement ends after its
  range begins, since the two may be the same. Of several on one day, the range that begins latest counts.

## The report

The total of `slides` is the `contradicted` ones plus the four verdicts under `first_failures`, and
`renewed_movements` are counted apart. Each event and each episode has a line with three counts of both.
A movement counts once in a line, and is judged by its own district's events.

| Count | For an event | For an episode |
|-|-|-|
| `certain` | Every possible date is in its period | Every possible date is in one or another of its events. The days between them don't count |
| `possible` | Only some are | Only some are |
| `assigned` | It's either of those, and no other event fits | It's either of those, and no event outside the episode fits |

An `undated` first failure can only be `possible`, and a contradicted slope counts in no line. With
`district_id`, the report counts just that district's slopes, and has just the episodes with an event there.

To see the slides behind an episode's counts of first failures, ask for `/slides?episode_id=1`, which
lists the certain and possible ones. Add `counted=certain`, `possible` or `assigned` for just one count.

For one year, or any *span* of dates, give `/report` or `/slides` its first and last days, as in
`?from=2024-01-01&to=2024-12-31`. Leave either out to leave that end open. A movement is in the span if
any of its possible dates is, and an `undated` one may have been on any day up to its `latest`. A slide
is in the span if its first failure is, and a contradicted slope always is. `/slides` lists those
slides, each with all its movements.

A span's report counts only what's in the span, and a renewed movement goes by its own dates. It has
lines for just the events that share a day with the span, and for their episodes. A movement is still
judged by all its dates and all its district's events, so it can be `assigned` to an event that has no
line, and the lines can then add up to less than the total assigned.

**Don't add up lines, or two spans' figures.** One slide can be certain or possible for several events,
and can even be assigned to several episodes. One that failed between 20 December and 5 January counts in
both years, as does every contradicted slope, and an `undated` scar counts in every year up to its
`latest`. For a combined figure, make one episode of all the events, or ask for one span that covers both.

## Data from older builds

An older build's database is upgraded when the server starts, and may hold three things that are now refused.

- **A fresh view may have no `compared_with`.** Its range begins at the previous accepted failed view,
  whichever that is at the time. So a late view can narrow it, split it in two, or turn a first failure
  into renewed movement. To mend one, reject it and record it again. A build from before `compared_with`
  treats every fresh view that way, so don't go back to one.
- **A date may be before 1800.** It shows and counts until its view is rejected or its event is corrected.
- **A name may be blank.** It still shows.

## What's proved, and what's only tested

**The proofs cover the reasoning, and not the fetching.** They take each slope's accepted views, and each
district's slopes, events and episodes, as given. For any of those, and any span, this is proved:

- **Dates** (src/dating.stet). A first failure's range has every date that the views allow, and no other.
  It has no earliest date exactly when the slope was never seen intact. A slope is contradicted, and gets
  no range, exactly when it was seen intact on or after a day on which it was seen to have failed. The
  dates that clash are its first failed and last intact views.
- **Renewed movement** (src/dating/). The movements are just those that the rules above give, and share
  no days but their ends. None begins before the first failure's range ends, and a later failed view
  leaves the first failure as it was.
- **Cloud** (src/dating/cloud_proofs.stet). Obscured views change no first failure or contradiction. They
  add or remove no renewed movement, and can only make one begin earlier.
- **Findings** (src/movements.stet, src/evidence.stet). Each slope on a page gets one finding, in order,
  with those dates. Each movement lists just the events that share a day with it, and has the verdict,
  the assigned event and the assigned episodes that are described above.
- **Spans** (src/spans.stet). Movements, slides and events are in a span exactly as described above, and
  days that cloud added to a range count too. No movement falls between two spans that adjoin, and with
  neither `from` nor `to`, none is left out.
- **The report** (src/tally.stet, src/episode_tally.stet, src/report.stet). Each slide in the span counts
  once in the total, and no other does. Every other total and every line's counts are exact, and each
  assigned movement goes to just one event. Each event and each episode that was read has one line, or with
  a span, just those described above. Episodes change no date, verdict, event's line or total. `/slides`
  tests a slide for an episode's count by the same rule as the report.

**Everything else is only tested,** and nothing rules out a slow reply or a 500.

- **Fetching and replying.** Reading the right views, events and episodes, dating each slope once, passing
  on the filters and writing the JSON aren't proved. A slip there could lose a slide, count it twice or
  judge it by the wrong events, with every proof still true. So whole replies are compared with a plain
  model, src/model.tests, after every step of generated and hand-written histories.
- **The lists.** Which slopes `/slides` and `/contradictions` list isn't proved, and each has a copy of a
  rule in SQL. Nor is it proved that `/slides` has just the slides that the report counts, or that pages
  are full and in order. The lists are compared with the model too.
- **Requests at the same time.** It's only tested that a reply shows one moment, that reviewers don't mix
  or undo each other's work, and that long reads don't hold up a write or someone else's read. Four
  changes at once are tried on the report, but only in ten orders or so, and often fewer.
- **Access.** The roles, overruling, revoking a token, and keeping tokens and accounts secret are only tested.
- **Input and upgrades.** The refusals, the limits on input, retries and opening an older database are
  only tested.
- **Speed.** test/large_inventory.py runs 25,000 slides and some very large findings, and prints its times
  without checking them. test/backlog.py checks that the rows read grow only in step with the views,
  whenever Postgres last analyzed. slow/backlog_by_requests.py, which is run by hand, checks that each
  read takes under 10 s while a backlog is reviewed.

**The database checks some rules on every write,** which aren't proved either. An observation is never
deleted, nothing in it changes but its review, and an accepted one has a reviewer. A `compared_with` is
before its view, and goes with fresh movement. Account 1 has no stored token. An episode has only events
that exist, each just once. Names are unique as NOTES.md says.
