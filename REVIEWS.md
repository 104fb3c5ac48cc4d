# Reviews

## 2027-01-06, of 357df0c

One bug, of speed. No wrong count, lost data or way past the roles was found.

### Bug: once a backlog has been reviewed, the report and the lists take minutes, or fail

**Input, by requests alone,** on a new database (Postgres 15, with its default settings):

1. Add a district and 10,000 slopes. Record 40 views of each, 14 days apart from 2023-01-01, of which
   the first 20 are intact and the rest failed. Review none yet, and wait two minutes.
2. Accept each slope's last intact and first failed views, and leave the rest pending. Wait two minutes.
3. Ask for `/contradictions`.

**Input at the ticket's size,** on another new database:

1. Load by psql 25,000 slopes in 14 districts, 480 storms a district, 100 episodes, and 100 pending views
   of each slope. Run `analyze`, as README.md says to.
2. By `PUT /observations/:id/review`, accept each slope's last four intact and first four failed views.
3. Wait two minutes, and ask for the report.

**The right answer** is 200 within seconds. NOTES.md says that with 25,000 slides and 100 episodes, the
report and any page of an episode's or a span's slides take no more than a few. README.md's warning about
restoring or bulk-loading doesn't cover this: the first input does neither, and the second heeds it.

**What the program did,** with nobody else calling:

| Request | 10,000 slides | 25,000 slides | Each, after another `analyze` by hand |
|-|-|-|-|
| `/report` | 7 s | 504 after 120 s | 1 s, 3 s |
| `/report?from=2024-01-01&to=2024-12-31` | not tried | 504 after 120 s | not tried, 3 s |
| `/slides?from=2099-01-01` | 7 s | 504 after 120 s | 1 s, 1 s |
| `/contradictions` (at 25,000, for one district) | 96 s | 504 after 120 s | 0.2 s, 0.2 s |

It didn't pass with time: the last 504 came about 12 minutes after the last review. Where some 4,000 of
500,000 views had been accepted before the backlog was reviewed, the report took just 6 s.

The first input was run again from these steps, on a fresh build and database. `/contradictions` took
57 s, and 0.1 s after `analyze`. The report took 5 s and the span's list 6 s, and each 1 s afterward.

### For the owner to decide

Each of these follows a rule or a limit in NOTES.md or README.md, and each was tried. Those marked
"settled" were accepted in an earlier ticket, before there were spans.

1. **A renewed movement can be put in a year, and on a storm, before the image it was compared with**
   (the range is settled). A slope is intact on 2015-04-20, failed on 2015-05-02, and fresh on 2024-10-05
   compared with 2024-09-20, which isn't a recorded view. Its district's only storm is in July 2019. The
   movement is dated 2015 to 2024, and 2019's report counts it as assigned to that storm, though the
   mapper said that it moved after 2024-09-20. Accepting a failed view of that day mends it. Should the
   range begin at `compared_with`?
2. **One contradiction changes every year's bulletin.** Add an intact view on 2015-05-02 to a slope that
   failed that day and moved again in 2024. The report for 2024 gains a slide and loses the renewed
   movement, and the report for 1990 gains a slide too.
3. **A year's total can be assigned to another year's storm.** A slide of 2023-12-20 to 2024-01-05 fits
   just a storm of 2023-12-22. The report for 2024 has 1 assigned and no lines, and `/slides` for 2024
   lists it under that storm's episode.
4. **A Bikram Sambat year isn't caught in a span,** as it is in an observation.
   `from=2081-01-01&to=2081-12-31` gets 200, and counts only the contradicted slopes.
5. **Near repeats count** (settled). "Barpak east" and the same name with two spaces are two slides at
   the same coordinates. A storm that's entered again from a day later makes its slides ambiguous.
6. **An older build's fresh view can still invent a movement** (settled). With intact on 1 May and such
   a view on 1 October, a plain failed view of 1 August adds one that's assigned to September's storm.
7. **Time grows with the accepted views, even obscured ones.** With 120 for each of 25,000 slides, the
   report takes 6 s. While eight people each asked for a report and a span's list, one slope took 12 s.

### What else was tried, and held

- Twelve random inventories of 130 slopes, against a model written from NOTES.md: each finding, and for
  40 spans each, a district's whole report and its lists by span, episode and count, at several page sizes.
- Repeated, empty, escaped and mistyped query names, odd dates, other lists' cursors, unknown fields,
  and names with Devanagari, NUL or 200 wide characters.
- Strangers and lower roles, and a token that's revoked while its request is arriving.
- Sixteen callers at once recording, reviewing, replacing one episode and repeating one key.
- Killing a second copy of the server during 3,000 keyed writes, and retrying them all. Each was stored once.
- A page over 512 MiB, which gets 507 and works with a lower `limit`.

## 2027-01-06, of 07abab8, a second look

The code is as it was above, so that bug is still open. This review found one more, also of speed, and
smaller. No wrong count, panic or way past the roles was found.

### Bug: partway through a backlog, `/contradictions` takes half a minute, even just after `analyze`

**Input,** on a new database (Postgres 15, with its default settings), by psql:

1. Load 25,000 slopes in 14 districts, with 100 pending views of each, 10 days apart from 2023-01-01, and
   a `source` of 60 characters. Enter them a date at a time, as images arrive. A slope's first
   `10 + id % 80` views are intact, and the rest failed.
2. For slopes 1 to 5,000, accept the last intact and first failed views. Run `analyze`.
3. Ask for `/contradictions`.

**The right answer** is an empty page in two or three seconds, as it is when more slopes have been reviewed.
No written limit covers this route, but it's the reviewers' own list, and it's slow while they review.

**What the program did,** with nobody else calling. Each reply was correct.

| Slopes reviewed | 1,000 | 5,000 | 7,500 | 9,000 | 10,000 | 25,000 |
|-|-|-|-|-|-|-|
| Accepting more, with `analyze` each time | 3 s | **13 s** | | | 2 s | 2 s |
| Then setting them back to pending, with `vacuum analyze`, and asking twice | | **24 s, 22 s** | **29 s, 27 s** | 3 s, 2 s | | |

At 5,000 the whole report took 1 s. Unlike the first bug, `analyze` doesn't mend this one, so try any cure
for that one on this input too.

### For the owner to decide

Each was tried, and none breaks a written rule.

1. **A late view can take a renewed movement out of the next year.** A slope is failed on 2023-01-01 and
   2023-12-01, and fresh on 2024-10-05 compared with 2023-12-01. The report for 2024 assigns that movement
   to September's storm. Accept a fresh view of 2023-12-02 compared with 2023-01-01, and 2024 has no
   movement at all, since the two may be the same. But the one that's kept is assigned to a storm of July
   2023, which can only be right if they're different. Nothing shows that a view was left out.
2. **Fresh movement vanishes if it's compared with a day before the first failed view.** A slope is intact
   on 2015-04-20, failed on 2015-05-02, and fresh on 2024-10-05 compared with 2015-05-01. It has no renewed
   movement, and nobody is told.
3. **Reviewers overwrite each other without warning.** One rejects a view with the note "Wrong hillside",
   and another accepts it, as they might from a queue that they fetched earlier. The slide counts again,
   and the note is gone. If two each add an event to an episode, the first one's is dropped, along with
   its slides. An `If-Match` header is ignored.
4. **A deleted event can't be traced.** The log says `DELETE /events/:id`, without the id. Entering the
   event again doesn't put it back in its episodes, so their counts stay lower.
5. **A mistyped year can assign an old scar.** A slope that's failed on 2024-10-05 is `undated`. An intact
   view of `0224-09-20` is let in, and once it's accepted, the slide is assigned to the district's only
   event, in 2015.
6. **Paging through `/events` can miss one,** if its `first_day` is corrected to an earlier day meanwhile.
7. **Renewed movements slow the report.** With 20 for each of 25,000 slides, 480 storms in each of 77
   districts, and 100 episodes of 10,000 events, it takes 10 s, or 4 s for one year.

### What else was tried, and held

- Ending or canceling the database's sessions about once a second, under load. All 13,428 keyed writes
  were stored once, and each report or list was either exact or got 503.
- Sixty long reads whose callers hung up, and four whose callers never read. None kept its turn.
- Forty requests at once for a page of those 100 episodes. All got 200, and a write took at most 0.4 s.
- Moving slopes between districts during reports on 25,000 slides. The total never changed.
- 32 reviewers at once adding and correcting slopes, events and episodes, and racing for one name.
- One `Idempotency-Key` from another account, with another body or path, after a refusal, after a later
  review, and after its token was replaced.
- Repeated JSON names, deep nesting, half a surrogate pair, huge ids, edge coordinates, timestamps as
  dates, SQL in names, odd paths and methods, and an admin revoking their own token.

Still not tried: restoring a backup, restarting Postgres itself, and several copies starting at once on a
new database.
