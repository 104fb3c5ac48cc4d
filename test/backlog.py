#!/usr/bin/env python3
"""Checks that a read's work goes by the accepted views, whatever Postgres believes about them.

Postgres plans by what it saw at its last `analyze`. So this has it look at each stage of a review,
and then reads at every stage. It counts the rows that were read, since times depend on the machine.
"""
from harness import call, execute, load, psql, serving

SLOPES, VIEWS = 1000, 20

# Which views are accepted. A slope's last intact view is on day 9, and its first failed one on day 10.
AROUND_FAILURE = "seen_on - date '2023-01-01' in (9, 10)"
STAGES = {
    "none": "false",
    "a few slopes": f"{AROUND_FAILURE} and slope_id <= {SLOPES // 100}",
    "a fifth of the slopes": f"{AROUND_FAILURE} and slope_id <= {SLOPES // 5}",
    "every slope": AROUND_FAILURE,
    "every view": "true",
}

LOAD = f"""
alter table observation set (autovacuum_enabled = false);
insert into district (name, name_key) values ('Gorkha', 'gorkha');
insert into episode (name, name_key) values ('Empty', 'empty');
insert into slope (district_id, name, name_key, latitude, longitude)
  select 1, n, n, 28, 84 from generate_series(1, {SLOPES}) n;
insert into observation (slope_id, seen_on, state, fresh_movement, source, recorded_by)
  select id, date '2023-01-01' + n, case when n < 10 then 'intact' else 'failed' end, false,
    repeat('s', 60), 1
  from generate_series(0, {VIEWS - 1}) n, slope order by n, id
"""

EMPTY_LISTS = ["/contradictions", "/contradictions?district_id=1", "/slides?from=2099-01-01",
               "/slides?episode_id=1"]
READS = len(EMPTY_LISTS) + 2


def accept_just(condition):
    """The vacuum removes the rows' old versions, which would count as read. It doesn't analyze."""
    execute(f"""
        update observation set status = case when {condition} then 'accepted' else 'rejected' end,
          reviewed_by = 1
        where (status = 'accepted') <> ({condition});
        vacuum (index_cleanup on) observation""")


def rows_read_so_far():
    """A session's counts are only sure to be in once it has ended, and only since Postgres 15."""
    end_sessions = """
        select count(pg_terminate_backend(pid)) from pg_stat_activity
        where datname = current_database() and backend_type = 'client backend' and pid <> pg_backend_pid()"""
    while psql(end_sessions) > 0:
        pass
    return psql("""
        select seq_tup_read + (select sum(idx_tup_read) from pg_stat_user_indexes where relid = tables.relid)
        from pg_stat_user_tables tables where relname = 'observation'""")


def check_reads(analyzed, stage):
    accept_just(STAGES[stage])
    accepted, slides = psql("""
        select json_build_array(count(*), count(distinct slope_id)) from observation
        where status = 'accepted'""")
    before = rows_read_so_far()
    assert call("/report")["slides"] == slides
    assert len(call("/slides")["items"]) == min(slides, 100)
    for path in EMPTY_LISTS:
        assert call(path)["items"] == []

    # The report has to read each accepted view, and no read needs one more than twice. While Postgres
    # believes that every view is accepted, it may as well read a slope's others too.
    rows = rows_read_so_far() - before
    views = SLOPES * VIEWS if analyzed == "every view" else accepted
    assert accepted <= rows <= 2 * READS * views, (
        f"analyzed: {analyzed}; accepted: {stage}; {rows} rows were read for {accepted} views")


with serving():
    load(LOAD)
    for analyzed in ["never", *STAGES]:
        if analyzed in STAGES:
            accept_just(STAGES[analyzed])
            execute("analyze slope, observation")
        for stage in STAGES:
            check_reads(analyzed, stage)
