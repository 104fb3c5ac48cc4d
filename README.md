# When the Slope Failed

A landslide inventory service, with its data in Postgres. Mappers record slopes as intact, failed or
obscured on particular dates. Reviewers accept those observations, and enter each district's storms
and earthquakes. The service works out when each slope could have failed, flags contradictions, dates
renewed movement separately, and reports how many slides coincided with each event.

NOTES.md has the rules, and what was decided where SPEC.md is silent.

## Running it

It needs Postgres 14 or later, and creates its own tables. Build it with `stet build`, and then:

    export ADMIN_TOKEN=$(openssl rand -hex 16)
    DATABASE_URL=postgres://localhost/slopes tmp/main &

To try it with no database of your own, run `kit/bin/with-database tmp/main &` in place of the second
line, which keeps one in data/. It listens on `HOST` and `PORT`, or 127.0.0.1:8080. If it's reached by
a name, list that in `HOSTS`.

    api() { path=$1; shift; curl -s "127.0.0.1:8080$path" -H "Authorization: Bearer $ADMIN_TOKEN" "$@"; echo; }

    api /accounts --json '{"name": "Maya", "role": "mapper"}'
    api /districts --json '{"name": "Gorkha"}'
    api /slopes --json '{"district_id": 1, "name": "Barpak east", "latitude": 28.2, "longitude": 84.75}'
    api /observations --json '{"slope_id": 1, "seen_on": "2015-04-20", "state": "intact"}'
    api /observations --json '{"slope_id": 1, "seen_on": "2015-04-27", "state": "obscured"}'
    api /observations --json '{"slope_id": 1, "seen_on": "2015-05-02", "state": "failed"}'
    for id in 1 2 3; do api /observations/$id/review -X PUT --json '{"status": "accepted"}'; done
    api /events --json '{"district_id": 1, "kind": "earthquake", "name": "Main shock", "first_day": "2015-04-25", "last_day": "2015-04-25"}'
    api /slopes/1
    api /report

The slide is dated 20 April to 2 May. It possibly coincided with the earthquake, and is assigned to it
because nothing else fits.

## Routes

Each takes a bearer token, apart from `GET /healthz`. A reviewer may do all that a mapper may, and an
admin all that a reviewer may. A field with `?` may be left out.

| Route | Who | Takes |
|-|-|-|
| `GET /accounts`, `POST /accounts` | admin | `name`, `role`. The reply has the `token`, which is shown just once |
| `POST /accounts/:id/token`, `DELETE /accounts/:id/token` | admin | Nothing. They replace and revoke a token |
| `POST /districts`, `PUT /districts/:id` | reviewer | `name` |
| `POST /slopes` | mapper | `district_id`, `name`, `latitude`, `longitude` |
| `PUT /slopes/:id` | reviewer | The same |
| `POST /observations` | mapper | `slope_id`, `seen_on`, `state` (`intact`, `failed` or `obscured`), `fresh_movement?`, `source?` |
| `PUT /observations/:id/review` | reviewer | `status` (`accepted` or `rejected`), `note?` |
| `POST /events`, `PUT /events/:id` | reviewer | `district_id`, `kind` (`storm` or `earthquake`), `name`, `first_day`, `last_day` |
| `DELETE /events/:id` | reviewer | |
| `GET /districts`, `GET /slopes/:id` | mapper | |
| `GET /observations` | mapper | `slope_id?` and `status?` in the query. `status=pending` is the review queue |
| `GET /slopes`, `/events`, `/slides`, `/contradictions`, `/report` | mapper | `district_id?` in the query |

A list has up to 100 `items`, or `limit`. If it has a `next`, pass that as `after` to get more. To
retry a write safely, send it with an `Idempotency-Key` header.

**A slope's `finding`** is in `/slopes/:id`, `/slides` and `/contradictions`. Its `type` is `no_slide`,
`contradicted` (with the two dates that clash) or `slide`. A slide has a `first_failure` and a list of
`renewed_movements`. Each of those has its `earliest` and `latest` possible dates, the `events` that
fit, and a `verdict`:

| Verdict | Means |
|-|-|
| `assigned` | Just one event in the district fits, which is `assigned_event_id` |
| `ambiguous` | Several fit |
| `unexplained` | None fits |
| `undated` | The slope was never seen intact, so `earliest` is null and no event is assigned |

**The report** has the total of `slides`, which is the `contradicted` ones plus the four verdicts under
`first_failures`. `renewed_movements` are counted apart. Each event has its own counts of both:
`certain` if every possible date is in its period, `possible` if only some are, and `assigned` for those
of either kind that no other event fits. One slide can be certain or possible for several events, so
don't add those up.

## What's proved, and what's tested

Proved, for any views of a slope and any list of events:

- Obscured views change nothing about a slope's dates.
- A first failure's range has every date that the views allow, and no other.
- A slope is called contradicted, and given no dates, exactly when it was seen intact on or after a day
  on which it was seen to have failed.
- Each renewed movement is listed once, runs from the failed view before it, and never begins before
  the first failure's range ends.
- A movement is assigned exactly when it has an earliest date and just one of the events shares a day
  with it. "Certain" and "possible" mean what's said above.
- Each slide counts once in the total, and the total is the contradicted slides plus the verdicts.
- When movements are counted against a district's events, each event's counts are exact, and the
  numbers assigned to the events add up to the number assigned.

Only tested: that the proved code is given each slope once, with just its accepted observations and all
of its district's events; that first failures and renewed movements reach the right counts; which two
dates a contradiction names; that replies show what was worked out; and the lists, the roles, retries
and requests made at the same time. The tests compare the server with a plain model over generated
histories, and run it on 25,000 slides, whose report takes about a second.

Checked by the database on every write: what an observation says never changes, an accepted one has a
reviewer, and names are unique as NOTES.md says.
