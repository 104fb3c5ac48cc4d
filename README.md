# When the Slope Failed

A landslide inventory service, with its data in Postgres. Mappers record slopes as intact, failed or
obscured on particular dates. Reviewers accept those observations, and enter each district's storms
and earthquakes. The service works out when each slope could have failed, flags contradictions, dates
renewed movement separately, and reports how many slides coincided with each event, or with a
whole earthquake sequence or monsoon, for all time or for any span of dates.

NOTES.md has the rules, and what was decided where SPEC.md is silent.

## Running it

It needs Postgres 14 or later, and creates its own tables. Build it with `stet build`, and then:

    export ADMIN_TOKEN=$(openssl rand -hex 16)
    DATABASE_URL=postgres://localhost/slopes tmp/main &

To try it with no database of your own, run `kit/bin/with-database tmp/main &` in place of the second
line, which keeps one in data/. It listens on `HOST` and `PORT`, or 127.0.0.1:8080. If it's reached by
a name, list that in `HOSTS`. Leave `SQL_POOL` at 16 or more, since long reads may take 8 connections.

The report, `/slides` and `/contradictions` take longer as more views are accepted, even obscured ones.
Pending and rejected views add next to nothing, and nobody has to run `analyze`. With 25,000 slopes, each
takes about a second for 200,000 accepted views. For 2.5 million, each takes up to 3 s, or about 10 s just
after they've all been accepted. A read that needs over two minutes gets 504.

    api() { path=$1; shift; curl -s "127.0.0.1:8080$path" -H "Authorization: Bearer $ADMIN_TOKEN" "$@"; echo; }

    api /accounts --json '{"name": "Maya", "role": "mapper"}'
    api /districts --json '{"name": "Gorkha"}'
    api /slopes --json '{"district_id": 1, "name": "Barpak east", "latitude": 28.2, "longitude": 84.75}'
    api /observations --json '{"slope_id": 1, "seen_on": "2015-04-20", "state": "intact"}'
    api /observations --json '{"slope_id": 1, "seen_on": "2015-04-27", "state": "obscured"}'
    api /observations --json '{"slope_id": 1, "seen_on": "2015-05-02", "state": "failed"}'
    for id in 1 2 3; do api /observations/$id/review -X PUT --json '{"status": "accepted"}'; done
    api /events --json '{"district_id": 1, "kind": "earthquake", "name": "Main shock", "first_day": "2015-04-25", "last_day": "2015-04-25"}'
    api /slopes/1
    api /report

The slide is dated 20 April to 2 May. It possibly coincided with the earthquake, and is assigned to it
because nothing else fits.

## Routes

Each takes a bearer token, apart from `GET /healthz`. A reviewer may do all that a mapper may, and an
admin all that a reviewer may. A field with `?` may be left out.

| Route | Who | Takes |
|-|-|-|
| `GET /accounts`, `POST /accounts` | admin | `name`, `role`. The reply has the `token`, which is shown just once |
| `POST /accounts/:id/token`, `DELETE /accounts/:id/token` | admin | Nothing. They replace and revoke a token, other than `ADMIN_TOKEN` |
| `POST /districts`, `PUT /districts/:id` | reviewer | `name` |
| `POST /slopes` | mapper | `district_id`, `name`, `latitude`, `longitude` |
| `PUT /slopes/:id` | reviewer | The same |
| `POST /observations` | mapper | `slope_id`, `seen_on`, `state` (`intact`, `failed` or `obscured`), `fresh_movement?`, `compared_with?`, `source?`. Fresh movement needs `compared_with` |
| `PUT /observations/:id/review` | reviewer | `status` (`accepted` or `rejected`), `note?`, `overrule?` |
| `POST /events`, `PUT /events/:id` | reviewer | `district_id`, `kind` (`storm` or `earthquake`), `name`, `first_day`, `last_day` |
| `POST /episodes`, `PUT /episodes/:id` | reviewer | `name`, `event_ids` |
| `DELETE /events/:id`, `DELETE /episodes/:id` | reviewer | |
| `GET /districts`, `GET /episodes`, `GET /slopes/:id` | mapper | |
| `GET /observations` | mapper | `slope_id?` and `status?` in the query. `status=pending` is the review queue |
| `GET /slopes`, `/events`, `/contradictions` | mapper | `district_id?` in the query |
| `GET /report` | mapper | `district_id?`, `from?` and `to?` in the query |
| `GET /slides` | mapper | `district_id?`, `from?`, `to?`, `episode_id?` and `counted?` in the query |

A list has up to 100 `items`, or `limit`. If it has a `next`, pass that as `after` to get more. To
retry a write safely, send it with an `Idempotency-Key` header. A request's body has up to 64 KiB, which
is about 10,000 `event_ids`.

On every route but `/healthz`, a query name that the route doesn't take gets 400, with that name as
`field`, and the request changes nothing. So does an empty `district_id`, `slope_id`, `status`,
`episode_id`, `counted`, `from` or `to`.

A `seen_on`, `compared_with`, `first_day` or `last_day` gets 400, with its name as `field`, if it's before
1800 or in the future. An older build let earlier years in, and those still count until they're rejected or
corrected. A `name` gets 400 if it has only white space and invisible characters.

**If someone else has reviewed an observation,** a review gets 409 and changes nothing, unless it has
`"overrule": true`. That goes for admins too, and even if the status is the same. Any other refusal comes
first, and `overrule` is harmless where it isn't needed. **For slopes, events and episodes, the last `PUT`
still wins,** with no warning, as it does for a district's name. So fetch one just before you change it.

**A slope's `finding`** is in `/slopes/:id`, `/slides` and `/contradictions`. Its `type` is `no_slide`,
`contradicted` (with the two dates that clash) or `slide`. A slide has a `first_failure` and a list of
`renewed_movements`. Each of those has its `earliest` and `latest` possible dates, the `events` that
fit, and a `verdict`:

| Verdict | Means |
|-|-|
| `assigned` | Just one event in the district fits, which is `assigned_event_id` |
| `ambiguous` | Several fit |
| `unexplained` | None fits |
| `undated` | The slope was never seen intact, so `earliest` is null and no event is assigned |

A movement also has `assigned_episode_ids`, ascending. Those are the **episodes**, or named sets of
events, that have every event that fits it. So a slide that's `ambiguous` between a main shock and its
aftershock is still assigned to an episode that has both. An `unexplained` or `undated` one has none.

**Renewed movement** comes from failed views with `fresh_movement`. Their `compared_with` is the date of
the earlier image or visit since which the ground has moved. The range begins on that date, whether or
not it's a recorded view's, so a view that's entered late can't narrow it. But if the slope has accepted
views of that day, and all are obscured, nobody could see the ground, and the range begins at the latest
accepted failed view before it. A fresh view adds no movement if there's no accepted failed view on or
before its `compared_with`. Nor does it if one that's already listed ends after its range begins, since
the two may be the same.

One limit: a fresh view that was stored before there was `compared_with` has none. Its range begins at
the previous accepted failed view, whichever that is at the time, so a late view can still narrow it,
split it in two, or turn a first failure into renewed movement. To mend one, reject it and record it
again with `compared_with`. An older build treats every fresh view that way, so don't go back to one.

**The report** has the total of `slides`, which is the `contradicted` ones plus the four verdicts under
`first_failures`. `renewed_movements` are counted apart. Each event has its own counts of both:
`certain` if every possible date is in its period, `possible` if only some are, and `assigned` for those
of either kind that no other event fits. One slide can be certain or possible for several events, so
don't add those up.

The report's `episodes` have a line each, with `id`, `name` and the same counts, in which a movement
counts once however many of the episode's events fit. It's judged by its own district's events:

| Count | Means |
|-|-|
| `certain` | Each possible date is in one or another of the episode's events. The days between them don't count |
| `possible` | Some dates are, but not all. An `undated` first failure can only be this |
| `assigned` | It's either of those, and every event that fits is in the episode |

**Episodes' lines can't be added up,** since one slide can count for several episodes, even as
`assigned`. For a combined figure, make one episode of all their events. With `district_id`, the report
has just the episodes with an event in that district, and counts just that district's slopes.

**To see the slides behind a count,** ask for `/slides?episode_id=1`, which lists those whose first
failure is certain or possible for that episode. Add `counted=certain`, `possible` or `assigned` for
just the ones in that count of `first_failures`.

**For one year, or any span of dates,** give `/report` or `/slides` its first and last days, as in
`/report?from=2024-01-01&to=2024-12-31`. Leave either out to leave that end open. A movement is in the
span if at least one of its possible dates is, and an `undated` one may have been on any day up to its
`latest`. A slide is in the span if its first failure is, and a contradicted slope is in every span.

Every figure in the report then counts only what's in the span, and a renewed movement goes by its own
dates, even if its slide is older. There are lines for just the events that share a day with the span,
and the episodes that have one of those. A movement is still judged by all its dates and all its
district's events, so it can be `assigned` to an event that has no line. `/slides` lists the slides that
the report counts, each with all its movements, and its other filters narrow that.

**Two spans' figures can't be added up,** since a slide can be in both. One that failed between 20
December and 5 January counts in both years, as does every contradicted slope, and an `undated` scar
counts in every year up to its `latest`. For a combined figure, ask for one span that covers both.

## What's proved, and what's tested

**The proofs cover the reasoning, and not the fetching.** They take each slope's accepted views, and each
district's slopes, events and episodes, as given. Fetching those, going through the slopes to date each
one, passing on the request's filters, filling a page and writing the JSON are only tested. A slip there
could lose a slide, count it twice or judge it by the wrong events, with every proof still true. Nor do
the proofs rule out a slow reply or a 500.

**Proved,** for any views, events, episodes and span:

A slope's dates (src/dating.stet):

- Obscured views change no first failure or contradiction. They add or remove no renewed movement, and
  can only make one begin earlier.
- A first failure's range has every date that the views allow, and no other. It has no earliest date
  exactly when the slope was never seen intact.
- A slope is called contradicted, and given no range, exactly when it was seen intact on or after a day
  on which it was seen to have failed. The two dates named are its first failed and last intact views.
- The renewed movements are just those that NOTES.md's rules give. Each ends on a fresh view, and
  doesn't begin after that view's `compared_with`, if it has one. Nor does it begin before, unless that
  day was seen only through cloud. They share no days but their ends.
- No renewed movement begins before the first failure's range ends. A later failed view, moved or not,
  leaves the first failure as it was.

A slope's finding (src/attribution.stet, src/findings.stet):

- It shows those dates. Each movement lists just the events that share a day with it, and "certain",
  "possible" and the verdicts mean what's said above.
- There's an `assigned_event_id` exactly when a movement has an earliest date and just one event fits,
  and it's that event's id.
- Each slope on a page gets one finding, in order, by the events that were given for its own district.

Spans (src/spans.stet):

- A movement is in a span exactly when a day of its range is, and an event when one of its days is. If
  cloud makes a renewed movement's range begin before its `compared_with`, those days count too.
- A slope that was seen to have failed is in a span exactly when it's contradicted, or its views allow a
  first failure on one of the span's days.
- No movement falls between two spans, if one ends the day before the other begins. With neither `from`
  nor `to`, every slide and movement is in the span.

The report (src/tally.stet, src/report.stet):

- Each district's slopes are judged by the events that were given for that district.
- Each slide in the span counts once in the total, and no other does. The total is the contradicted
  slides plus the verdicts.
- The totals of contradicted slides and of each verdict are exact for the span, with renewed movements
  apart.
- Each event in the span has one line, and no other has any. The line's counts are exact for its
  district's movements in the span, with renewed movements apart.
- Each movement that's counted as assigned goes to just one event. With a span, that event may have no
  line, so the lines can add up to less than the total assigned.

Episodes (src/coverage.stet, src/episode_tally.stet):

- A movement's `assigned_episode_ids` has just the episodes that it's assigned to by the table above. So
  none is named if the movement is undated, or if one of the district's events outside it fits.
- The report has one line for each episode that was given, or with a span, for just those that have an
  event in it.
- A line counts the span's movements exactly as the table says, each once however many events fit it.
- `/slides` and the report go by the same rule for whether a slide is in an episode's count. That the
  pages then list every such slide, and no other, is only tested.
- What's said above of dates, verdicts, events' lines and totals holds whatever episodes there are.

**Only tested:**

- That the proved code is given each district and slope once, with just the slope's own accepted views
  and just its district's events, all of them, and their episodes. Also that the JSON shows the result.
- Which slopes `/slides` and `/contradictions` list, since each has its own copy of a rule in SQL, and
  what `district_id` narrows. Those replies, the report, each slope's finding, `/slopes`, `/events`,
  `/episodes` and each episode's lists of slides are compared in full with a plain model, after every
  step of generated and hand-written histories.
- That `from` and `to` are read or refused as they should be, that `/slides` lists just the slides that
  a span's report counts, and that replies with no span are as they were. The model's histories are each
  compared with a span and without, and one state is compared for every span of its eight days.
- Which episodes are read for a report, that ids come in ascending order, and that every page of an
  episode's or a span's slides but the last is full.
- That a refused request leaves the episodes as they were, that two reviewers who replace one at once
  don't mix their events, and that a database from before episodes opens with none.
- That the report, `/slides` and `/contradictions` each show one moment. One change at a time is swept
  across the whole of a request. Four changes at once are tried on the report, but only in about ten
  orders.
- That a review is replaced only by its author or with `overrule`, in generated histories, and when two
  reviewers decide at once.
- That a token isn't stored, logged or shown again, that no reply depends on someone else's token, and
  that a new account shows only to an admin.
- That a revoked or replaced token is refused on every route, even in the middle of a request.
- That a crowd of long reads doesn't hold up a write, and one person's don't hold up another's.
- That `compared_with` is required, stored and shown, and that a database from before it still opens.
- That on every route, a name in the query is either used or refused.
- That a blank name or a date before 1800 is refused on every route that stores one, and that those
  already stored still show. Every character is tried as a name.
- The roles, paging, retries and the limits on input.
- An inventory of 25,000 slides on the built server, with about 12 views each, all accepted, and 101
  episodes. Just after `analyze`, its report takes about a second, with a span or without, and a page of
  an episode's or a span's slides no longer. Also a full page of slopes with 20 years of daily views each,
  and one of old scars that 4,000 events fit. The times are printed, and not checked.
- That the rows read for the report and the lists grow only in step with the views, at each stage of a
  review, and whichever stage Postgres last analyzed. slow/backlog_by_requests.py, which is run by hand,
  reviews backlogs of 10,000 and 25,000 slopes and checks that each read takes under 10 s.

**Checked by the database on every write,** and not proved: an observation is never deleted, nothing in
it changes but its review, an accepted one has a reviewer, a `compared_with` is before its view and
goes with fresh movement, account 1 has no stored token, an episode has only events that exist and each
just once, and names are unique as NOTES.md says.
