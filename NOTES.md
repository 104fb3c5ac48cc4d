# Notes

## Open questions about the spec

None.

## Rules that must always hold

1. An obscured view never narrows a date range.
2. A slide's range has every date that its accepted views allow, and no other. If they contradict each
   other, the slope is flagged, and is never given a date.
3. Renewed movement never changes the first failure's dates, and is never counted as another slide. A
   slope's renewed movements share no days but their ends.
4. A renewed movement that goes by a view's `compared_with` begins on that date, unless it was seen only
   through cloud. It never begins after it, whatever is entered later.
5. A movement is assigned to an event only when no other recorded event in its district fits, and to an
   episode only when none outside it does.
6. However many events might explain it, a slide counts once in the overall total, and a movement once in
   an episode's line.
7. Episodes never change a slide's dates, its verdict, an event's line or the report's totals.
8. A movement is counted for a span exactly when it could have happened in it. With neither `from` nor
   `to`, nothing is left out for its dates.
9. `/slides` lists exactly the slides that the report counts, for the same span or episode's count.
10. An observation counts only while a reviewer accepts it. What it says never changes, and it's never
    deleted.
11. Nobody's review is replaced by someone else's unless they ask to overrule it.
12. A token is shown just once, and is never stored or logged. Only an admin sees the list of accounts.
13. Once a token is revoked or replaced, no request that carries it is let in, even one that was already
    arriving.
14. No filter is silently ignored.
15. Reviewing a backlog never makes the report or a list take minutes, and nobody has to run `analyze`.

## Other rules

These are the ones that neither SPEC.md nor README.md gives.

### Slopes and their views

- A slope is one site, and so at most one slide. It can't heal, so a scar that has grown over is still
  recorded as failed.
- The day of the last intact view is a possible date, since a slope can fail hours after it was seen.
- A failed view without `fresh_movement` says nothing of whether the scar has moved.
- A `compared_with` gets 400 if it's missing from a fresh view, isn't before `seen_on`, or is given
  without fresh movement.
- To correct an observation, reject it and record another.
- A reviewer may review their own observation. Only the latest review is kept, so overruling one drops
  its note.

### Events and episodes

- An event belongs to one district. One that crosses several is entered for each, and has a line of the
  report for each.
- Findings and reports always go by the present observations, events and episodes, so entering another
  event can take an assignment away.
- An episode may have events of any districts and kinds, or none, and an event may be in several.
- `PUT /episodes/:id` replaces both the name and the events, so `event_ids` can't be left out. A repeated
  id gets 400, and an unknown one 404. A 400 comes before a 404, and that before a 409, and a refused
  request changes nothing.
- A corrected event stays in its episodes, even if its district changes. A deleted event leaves them.
  Deleting an episode deletes no event.

### Names, texts and dates

- A name has up to 200 characters, and a source or a review's note up to 2,000.
- The invisible characters that can't make a name are Unicode's default ignorable ones, so a name of just
  U+2800 or U+0001 is let in. U+0000 gets 400. A name is stored as it's given.
- Names are compared without case or outer spaces. A district's is unique, and so is an episode's. A
  slope's is unique in its district, and an event's for its district and first day. A repeat gets 409.
- No other repeat is caught. One site under two names counts twice, even if they differ only by an inner
  space or an invisible character, until a reviewer rejects the observations of one. A storm that's
  entered again with another first day competes with itself, and makes its slides ambiguous.
- Dates are Gregorian, and the future begins after today in Nepal. So a storm that's still going on is
  entered up to today, and extended later.

### Queries

- `from` and `to` may be before 1800 or in the future. One that isn't a date, or is in the year 0, gets
  400, as does a `to` before `from`. That comes before a 404.
- On `/slides`, an unknown `episode_id` gets 404, and `counted` without one gets 400. With a span too, it
  lists the slides that pass both filters, even if the episode has no line in that span's report.
- An empty `after` asks for the first page, and an empty `limit` gets 400.
- A caller who may not use a route gets 401 or 403, whatever its query.

### Accounts

- Accounts, districts and slopes are never deleted. Someone who leaves has their token revoked, and
  their observations and reviews still count.
- `ADMIN_TOKEN` is account 1's only token, and is only changed by restarting with another. Trying to
  revoke or replace it gets 409. If it's missing or too short, the program ends with status 2.
- A token can't be sent again. So retrying `POST /accounts` with the same `Idempotency-Key` gets 409, and
  if the first reply was lost, replace that account's token. Retrying a replacement gives another token,
  and ends the one before.

### Load

- `/healthz` doesn't ask the database, and answers 200 while that's down.
- Nothing limits how much an account stores, or how large a finding gets. A page that needs over
  512 MiB fails, and has to be asked for with a lower `limit`.
- A server works on four reports at once, and on four requests for findings, of which one account gets
  two. Others wait their turn for up to a minute, and then get 429.
- A long read that has been let in finishes, even if its token is revoked while it waits its turn.
