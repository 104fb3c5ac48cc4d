#!/usr/bin/env python3
"""Runs the built server on an inventory the size of the Gorkha earthquake's, about 25,000 slides.

SLIDES sets another size. The rows are loaded by psql, since that many requests would take minutes.
"""
import json
import os
import time
from concurrent.futures import ThreadPoolExecutor
from datetime import date, timedelta

from harness import call, fetch, load, psql, serving, timed

SLIDES = int(os.environ.get("SLIDES", 25_000))
assert SLIDES % 4 == 0

# Each of 77 districts has a three-day storm every ten days, for 400 storms. Districts 1 and 2 share
# the slides, and a slide's id modulo 4 says what it's to be: assigned, ambiguous, undated or
# contradicted. Each also has ten obscured views. Slope 4 has been seen to move daily for 20 years.
LOAD = f"""
insert into district (name, name_key) select n, n from generate_series(1, 77) n;
insert into event (district_id, kind, name, name_key, first_day, last_day)
  select district.id, 'storm', 'Storm ' || n, n, date '1995-01-01' + n * 10, date '1995-01-03' + n * 10
  from district, generate_series(0, 399) n;
insert into slope (district_id, name, name_key, latitude, longitude)
  select 1 + n / 4 % 2, 'Slope ' || n, n, 28, 84 from generate_series(1, {SLIDES}) n;

create temporary view storm as
  select id, id % 4 as sort, date '1995-01-01' + (id / 4 % 390)::int * 10 as day from slope;
insert into observation
    (slope_id, seen_on, state, fresh_movement, source, recorded_by, status, reviewed_by)
  select *, '', 1, 'accepted', 1 from (
    select id, day + case sort when 3 then 5 else 0 end, 'intact', false from storm where sort <> 2
    union all select id, day + case sort when 1 then 12 else 2 end, 'failed', false from storm
    union all select id, day + n, 'obscured', false from storm, generate_series(1, 10) n
    union all select id, day + 2 + n, 'failed', true from storm, generate_series(1, 7300) n where id = 4
  ) views;
analyze district, event, slope, observation
"""

# A finding grows with its views and with the events that fit. So district 4 gets a full page of
# slopes with histories as long as slope 4's, and district 5 a page of old scars that 4,000 events fit.
# Slope 4's views have no compared_with, and each of these is compared with the day before.
LOAD_LARGE_FINDINGS = """
insert into slope (district_id, name, name_key, latitude, longitude)
  select district, 'Slope ' || n, n, 28, 84 from generate_series(4, 5) district, generate_series(1, 100) n;
insert into event (district_id, kind, name, name_key, first_day, last_day)
  select 5, 'earthquake', 'Tremor ' || n, 'tremor', date '2010-01-01' + n, date '2010-01-01' + n
  from generate_series(1, 3600) n;
insert into observation
    (slope_id, seen_on, state, fresh_movement, compared_with, source, recorded_by, status, reviewed_by)
  select id, date '2025-01-01' - n, 'failed', true, date '2024-12-31' - n, '', 1, 'accepted', 1
  from slope, generate_series(0, 7300) n where district_id = 4 or district_id = 5 and n = 0;
analyze event, slope, observation
"""


def check_report(report):
    quarter = SLIDES // 4
    assert (report["slides"], report["contradicted"]) == (SLIDES, quarter)
    assert report["first_failures"] == {
        "assigned": quarter, "ambiguous": quarter, "unexplained": 0, "undated": quarter,
    }
    assert sum(report["renewed_movements"].values()) == 7300
    assert len(report["events"]) == 77 * 400
    for count in ["certain", "assigned"]:
        assert sum(event["first_failures"][count] for event in report["events"]) == quarter


def check_lists():
    assert len(timed("/slopes/4")["finding"]["renewed_movements"]) == 7300
    for path in ["/slides", "/slides?district_id=2", "/contradictions", "/slopes", "/events",
                 "/observations?status=accepted", "/observations?slope_id=4"]:
        assert len(timed(path)["items"]) == 100
    assert timed("/observations?status=pending")["items"] == []


def add_episodes():
    """Episode n has storms 4n - 4 to 4n - 1 of every district, and episode 101 about as many events
    as fit in a request, which are all those of the first 25 districts."""
    groups = psql("""
        select json_agg(ids order by n)
        from (select name_key::int / 4 n, json_agg(id) ids from event group by 1) groups""")
    for n, ids in enumerate(groups, 1):
        call("/episodes", {"name": f"Episode {n}", "event_ids": ids})
    ids = psql("select json_agg(id order by id) from event where district_id <= 25")
    assert call("/episodes", {"name": "Everything", "event_ids": ids[::-1]})["event_ids"] == ids


def expected_slides(episode):
    """The ids of the slides in each count, worked out from how they were loaded."""
    storms = range(400) if episode == 101 else range(4 * episode - 4, 4 * episode)
    counts = {"certain": [], "possible": [], "assigned": []}
    for slide in range(1, SLIDES + 1):
        sort, storm = slide % 4, slide // 4 % 390
        # One sort lies within its storm, one reaches the next, and an old scar fits all up to its own.
        if sort == 0 and storm in storms:
            counts["certain"].append(slide)
            counts["assigned"].append(slide)
        elif sort == 1 and (storm in storms or storm + 1 in storms):
            counts["possible"].append(slide)
            if storm in storms and storm + 1 in storms:
                counts["assigned"].append(slide)
        elif sort == 2 and storms[0] <= storm:
            counts["possible"].append(slide)
    return counts


def check_episodes():
    assert len(timed("/episodes")["items"]) == 100
    report = timed("/report")
    check_report(report)
    assert [line["id"] for line in report["episodes"]] == list(range(1, 102))
    for line in report["episodes"]:
        expected = expected_slides(line["id"])
        assert line["first_failures"] == {count: len(ids) for count, ids in expected.items()}

    # Episode 100 has no slides, so its one page has to look at every slope.
    for episode, count in [(100, "possible"), (1, "assigned"), (97, "possible")]:
        path, listed = f"/slides?episode_id={episode}&counted={count}", []
        page = timed(path)
        while "next" in page:
            assert len(page["items"]) == 100
            listed += page["items"]
            page = timed(f"{path}&after={page['next']}")
        assert [slide["id"] for slide in listed + page["items"]] == expected_slides(episode)[count]


def check_span():
    """The span runs from storm 8's first day to storm 383's last, so it has episodes 3 to 96."""
    first, last = (date(1995, 1, 1) + timedelta(days) for days in [80, 3832])
    storms = range(8, 384)

    def is_in_span(slide):
        sort, storm = slide % 4, slide // 4 % 390
        return [storm in storms, storm in storms or storm + 1 in storms, storm >= 8, True][sort]

    slides = list(filter(is_in_span, range(1, SLIDES + 1)))
    report = timed(f"/report?from={first}&to={last}")
    assert (report["slides"], report["contradicted"]) == (len(slides), SLIDES // 4)
    assert len(report["events"]) == 77 * len(storms)
    assert [line["id"] for line in report["episodes"]] == [*range(3, 97), 101]
    for line in report["episodes"]:
        expected = expected_slides(line["id"])
        assert line["first_failures"] == {count: sum(map(is_in_span, ids)) for count, ids in expected.items()}

    # Slope 4's slide is too early for the span, but it moved again on each day of it.
    assert sum(report["renewed_movements"].values()) == (last - first).days + 2
    assert [slide["id"] for slide in timed(f"/slides?from={first}&to={last}")["items"]] == slides[:100]

    # Every slide is too early for this span, so its one page has to look at every slope.
    assert timed("/slides?from=2010-01-01&episode_id=101")["items"] == []


def asked_at_once(path):
    """The reply that each of several callers gets, when they all ask together."""
    tokens = [call("/accounts", {"name": "Reader", "role": "mapper"})["token"] for _ in range(4)]
    started = time.monotonic()
    with ThreadPoolExecutor(4) as pool:
        [body] = set(pool.map(lambda token: fetch(path, token=token), tokens))
    print(f"{time.monotonic() - started:6.2f} s  {path}, 4 at once", flush=True)
    return json.loads(body)


def check_large_findings(district, movements, fitting_events):
    slides = asked_at_once(f"/slides?district_id={district}")["items"]
    assert len(slides) == 100
    for slide in slides:
        assert len(slide["finding"]["renewed_movements"]) == movements
        assert len(slide["finding"]["first_failure"]["events"]) == fitting_events
    assert asked_at_once(f"/slopes/{slides[0]['id']}") == slides[0]

    report = asked_at_once(f"/report?district_id={district}")
    assert report["slides"] == 100 and sum(report["renewed_movements"].values()) == 100 * movements


def check_longest_texts():
    slope = call("/slopes", {"district_id": 3, "name": "🏔" * 200, "latitude": -90, "longitude": 180})
    seen = {"slope_id": slope["id"], "seen_on": "1800-01-01", "state": "failed", "source": "🛰" * 2000}
    assert seen.items() <= call("/observations", seen).items()


with serving():
    load(LOAD)
    check_report(timed("/report"))
    check_lists()
    add_episodes()
    check_episodes()
    check_span()

    # Mappers go on recording while several people ask for the report.
    with ThreadPoolExecutor(8) as pool:
        reports = pool.map(timed, ["/report"] * 8)
        check_longest_texts()
        for report in reports:
            check_report(report)

    load(LOAD_LARGE_FINDINGS)
    check_large_findings(district=5, movements=0, fitting_events=4000)
    check_large_findings(district=4, movements=7300, fitting_events=366)
