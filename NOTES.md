# Notes

## Open questions about the spec

None.

## Rules that must always hold

1. An obscured view never narrows a date range.
2. A slide's range has every date that its accepted views allow, and no other.
3. A slope whose accepted views contradict each other is flagged, and is never given a date.
4. Renewed movement never changes the first failure's dates, and is never counted as another slide.
5. A slide is assigned to an event only when no other recorded event in its district fits.
6. Each slide counts once in the overall total, however many events might explain it.
7. An observation counts only while a reviewer accepts it. What it says never changes, and it's never
   deleted.
8. A token is shown just once, and is never stored or logged. Only an admin sees the list of accounts.
9. Once a token is revoked or replaced, no request that carries it is let in, even one that was already
   arriving.
10. A renewed movement that goes by a view's `compared_with` begins on that date, unless it was seen only
    through cloud. It never begins after it, whatever is entered later.
11. A slope's renewed movements share no days but their ends.
12. No filter is silently ignored.
13. A movement is assigned to an episode only when no recorded event outside it, in the slope's
    district, fits.
14. A movement counts once in an episode's line, however many of its events fit. The slides listed for
    a count are exactly those counted.
15. Episodes never change a slide's dates, its verdict, an event's line or the report's totals.
16. A movement is counted for a span exactly when it could have happened in it.
17. `/slides` lists exactly the slides that the report counts for the same span.
18. With neither `from` nor `to`, no slide, movement, event or episode is left out for its dates.
19. Reviewing a backlog never makes the report or a list take minutes, and nobody has to run `analyze`.
20. Nobody's review is replaced by someone else's unless they ask to overrule it.

## Other rules

- A slope is one site, and so at most one slide. The same site entered under two names counts twice,
  until a reviewer rejects the observations of one.
- A slope can't heal. A scar that has grown over is still recorded as failed, and an intact view after
  a failed one is a contradiction for a reviewer to settle.
- The day of the last intact view is a possible date, since a slope can fail hours after it was seen.
  But intact and failed on the same day is a contradiction, since views have no time of day.
- A slide certainly coincided with an event if all its possible dates are in the event's period, and
  possibly if only some are. It's assigned if just one event fits at all.
- A slide that was never seen intact is never assigned, since its scar may be older than every record.
  It still possibly coincided.
- A contradicted slope counts once in the total, under `contradicted`, and for no event until a
  reviewer settles it.
- A mapper records renewed movement by marking a failed view as `fresh_movement`.
- A new observation with `fresh_movement` needs `compared_with`, the date of the earlier image or visit
  since which the ground has moved. It must be before `seen_on`, and needn't be a recorded view's date.
  If it's missing, too late, or given without fresh movement, the reply is 400.
- A fresh view's range runs from its `compared_with` to its own day. But if the slope has accepted views
  of that earlier day, and all are obscured, it runs from the latest accepted failed view before that.
- With no accepted failed view on or before its `compared_with`, a fresh view shows the first failure,
  and no renewed movement.
- An obscured view can widen a renewed movement's range, and so change its verdict and its spans. It
  changes no first failure or contradiction.
- Fresh views are taken in date order. Each is a renewed movement, unless one that's already been
  counted ends after its range begins, since the two may then be the same. Of several on one day, the
  one whose range begins latest counts.
- A failed view without `fresh_movement` says nothing of whether the scar has moved.
- A fresh view that an older build stored has no `compared_with`. Its range begins at the previous
  accepted failed view, whichever that is at the time.
- Dates are Gregorian. An observation or an event can't be dated after today in Nepal, so a storm
  that's still going on is entered up to today, and extended later.
- A `seen_on`, `compared_with`, `first_day` or `last_day` before 1800 gets 400. One that's already stored
  still shows and counts, until its view is rejected or its event is corrected.
- An event belongs to one district. One that crosses several is entered for each, and has a line of the
  report for each.
- An episode is a named set of events, of any districts and kinds, and may have none. An event may be
  in several. A repeated id in `event_ids` gets 400, and an unknown one 404, and neither changes anything.
- `PUT /episodes/:id` replaces both the name and the events, so `event_ids` can't be left out. A request
  with several faults gets its 400 before a 404, and that before a 409.
- A corrected event stays in its episodes, even if its district changes. A deleted event leaves them.
  Deleting an episode deletes no event.
- For an episode, a movement is judged only by the events of its slope's own district. It's certain if
  each of its possible dates is in one or another of the episode's events, and possible if only some
  are. The days between those events don't count. It's assigned if it's either, and every event that
  fits it is in the episode.
- A first failure with no earliest date can only be possible for an episode, and a contradicted slope
  counts for none.
- With no span, the whole report has a line for every episode. A district's has just those with an event
  there, and counts only its own slopes.
- `/slides?episode_id=N` lists the slides whose first failure is certain or possible for that episode,
  and `counted` narrows that to one count. Every page but the last is full. An unknown episode gets 404,
  and `counted` without `episode_id` gets 400.
- `GET /report` and `GET /slides` take `from` and `to`, the first and last days of a span. Either may be
  left out, which leaves that end open, and they may be in the future.
- A `from` or `to` that's empty or isn't a date gets 400, as does a `to` before `from`. That comes before
  a 404. They may be before 1800, but the year 0 isn't a date.
- A movement is in a span if one of its possible dates is, and an undated first failure may have been on
  any day up to its `latest`. A slide is in it if its first failure is, and a contradicted slope always is.
- Every figure of a span's report counts only what's in the span. A renewed movement goes by its own
  dates, whether or not its slide is in the span.
- A span only chooses what's counted. A movement keeps all its possible dates, and is still judged by all
  its district's events, so a span never makes it `certain` or `assigned`.
- A span's report has lines for just the events that share a day with it, and for the episodes that have
  one of those events. So a movement can be `assigned` in the totals to an event that has no line.
- `/slides` lists just the slides in the span, each with all its movements, and every page but the last
  is full. With `episode_id` it lists those that pass both filters, even if the episode has no line in
  that span's report.
- With 25,000 slides and 100 episodes, the report and any page of slides or contradictions each take no
  more than a few seconds, up to the number of accepted views that README.md gives.
- Names are compared without case or outer spaces. A district's is unique, and so is an episode's. A
  slope's is unique in its district, and an event's for its district and first day. A repeat gets 409.
- Two entries are the same slope or storm only when their names match in that way. So slopes at the
  same coordinates count as two slides, even if their names differ only by an inner space or an
  invisible character. A storm that's entered again with another first day competes with itself, and
  makes its slides ambiguous.
- A name with only white space and invisible characters, which are Unicode's default ignorable ones, gets
  400. Any other is stored as it's given, and a blank one that's already stored still shows.
- A name has up to 200 characters, and a source or a review's note up to 2,000.
- To correct an observation, reject it and record another.
- A reviewer may review their own observation. Only the latest review is kept, so overruling one drops
  its note.
- Accounts, districts and slopes are never deleted. Someone who leaves has their token revoked, and
  their observations and reviews still count.
- Account 1 has no token but `ADMIN_TOKEN`, which is only changed by restarting with another. Trying to
  revoke or replace it gets 409.
- Retrying `POST /accounts` with the same `Idempotency-Key` gets 409, since the token can't be sent
  again. If the first reply was lost, replace that account's token.
- Findings and reports always go by the present observations, events and episodes, so entering another
  event can take an assignment away.
- A caller who may not use a route gets 401 or 403, whatever its query.
- An empty `after` asks for the first page, and an empty `limit` gets 400.
- `/healthz` doesn't ask the database, and answers 200 while that's down.
- Nothing limits how much an account stores, or how large a finding gets. A page that needs over
  512 MiB fails, and has to be asked for with a lower `limit`.
- A server works on four reports at once, and on four requests for findings, of which one account gets
  two. Others wait their turn for up to a minute, and then get 429.
- A long read that has been let in finishes, even if its token is revoked while it waits its turn.
