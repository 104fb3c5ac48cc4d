#!/usr/bin/env python3
"""Reviews a full-sized backlog by requests, and times the report and the lists.

Each run takes minutes, and needs a new database with its default settings. After `stet build`:

    for run in recorded loaded partway; do
      DATA=$(mktemp -d) kit/bin/with-database slow/backlog_by_requests.py $run
    done
"""
import http.client
import json
import os
import subprocess
import sys
import time
from concurrent.futures import ThreadPoolExecutor
from datetime import date, timedelta
from pathlib import Path

PROJECT = Path(__file__).resolve().parent.parent
sys.path.append(str(PROJECT / "test"))
from harness import TOKEN, call, execute, load, psql, serving, timed

os.environ.setdefault("PROGRAM", str(PROJECT / "tmp/main"))
PORT = int(os.environ.setdefault("PORT", "8080"))
os.environ["URL"] = f"http://127.0.0.1:{PORT}"

# The views are entered a date at a time, as images arrive, so a slope's are scattered.
LOAD = """
insert into district (name, name_key) select n, n from generate_series(1, 14) n;
insert into event (district_id, kind, name, name_key, first_day, last_day)
  select district.id, 'storm', 'Storm ' || n, n, date '2023-01-01' + n * 2, date '2023-01-02' + n * 2
  from district, generate_series(0, 479) n;
insert into episode (name, name_key) select n, n from generate_series(1, 100) n;
insert into episode_event select 1 + name_key::int * 100 / 480, id from event;
insert into slope (district_id, name, name_key, latitude, longitude)
  select 1 + n % 14, 'Slope ' || n, n, 28, 84 from generate_series(1, 25000) n;
insert into observation (slope_id, seen_on, state, fresh_movement, source, recorded_by)
  select id, date '2023-01-01' + n * 10, case when n < 10 + id % 80 then 'intact' else 'failed' end,
    false, repeat('s', 60), 1
  from generate_series(0, 99) n, slope order by n, id;
analyze district, event, episode, episode_event, slope, observation
"""


def send_all(method, requests, callers=8):
    def send(share):
        connection = http.client.HTTPConnection("127.0.0.1", PORT, timeout=150)
        headers = {"Authorization": f"Bearer {TOKEN}", "Content-Type": "application/json"}
        for path, body in share:
            connection.request(method, path, json.dumps(body).encode(), headers)
            reply = connection.getresponse()
            text = reply.read()
            assert reply.status < 300, (path, reply.status, text)

    with ThreadPoolExecutor(callers) as pool:
        list(pool.map(send, (requests[n::callers] for n in range(callers))))


def accept(condition):
    ids = psql(f"select json_agg(id order by slope_id, id) from observation where {condition}")
    send_all("PUT", [(f"/observations/{id}/review", {"status": "accepted"}) for id in ids])


def around_failure(views):
    """A loaded slope's last few intact views, and as many of its first failed ones."""
    return f"(seen_on - date '2023-01-01') / 10 - (10 + slope_id % 80) between {-views} and {views - 1}"


def quickly(path):
    started = time.monotonic()
    reply = timed(path)
    assert time.monotonic() - started < 10, f"{path} took over 10 s"
    return reply


def check_reads(slides):
    print(f"{slides} slopes reviewed", flush=True)
    assert quickly("/report")["slides"] == slides
    assert quickly("/slides?from=2099-01-01")["items"] == []
    assert quickly("/contradictions")["items"] == []


def recorded():
    call("/districts", {"name": "Gorkha"})
    place = {"district_id": 1, "latitude": 28, "longitude": 84}
    send_all("POST", [("/slopes", {**place, "name": f"Slope {n}"}) for n in range(10_000)])
    slopes = psql("select json_agg(id) from slope")
    days = [str(date(2023, 1, 1) + timedelta(14 * n)) for n in range(40)]
    send_all("POST", [
        ("/observations", {"slope_id": id, "seen_on": day, "state": "intact" if n < 20 else "failed"})
        for id in slopes for n, day in enumerate(days)])
    time.sleep(120)
    accept(f"seen_on in ('{days[19]}', '{days[20]}')")
    time.sleep(120)
    check_reads(10_000)


def loaded():
    load(LOAD)
    accept(around_failure(4))
    time.sleep(120)
    check_reads(25_000)


def partway():
    load(LOAD)
    for slopes in [5_000, 7_500, 25_000]:
        accept(f"{around_failure(1)} and slope_id <= {slopes} and status = 'pending'")
        check_reads(slopes)
        execute("analyze observation")
        check_reads(slopes)


with serving(log=subprocess.DEVNULL):
    {"recorded": recorded, "loaded": loaded, "partway": partway}[sys.argv[1]]()
