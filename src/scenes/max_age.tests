// Which observations --max-age turns away.
import time
import server/scenarios { checkpoint, send_sigterm, wait }
import ./steps {
  close_pipeline, final_totals, forwarded, restart, send_100ms_apart, start_pipeline, totals,
  with_collector, with_state,
}

with scenarios

fn original_at(station: Str, at: Moment) -> Text { "OBS {station} {time.format(at)} temp=7.5" }
fn correction_at(station: Str, at: Moment) -> Text { "COR {station} {time.format(at)} temp=5.7" }

fn ago(age: Duration) -> Moment { Clock.now() - age }

test "each copy of a stale observation is turned away, but only with --max-age" {
  has_limit = each(true, false)
  options: List<Str> = if has_limit { ["--max-age", "1"] } else { [] }
  with_collector(options, () => {
    start_pipeline()
    since = checkpoint()
    recently = ago(10m)
    (a, b) = (original_at("A", recently), original_at("B", ago(2h)))
    fixed = correction_at("A", recently)
    send_100ms_apart([a, b, b, b, fixed])
    warnings = since.log_lines().count(line => {
      line.starts_with("warn: turned away a stale observation from=\"127.0.0.1:")
        and line.ends_with(" report=\"{b}\"")
    })

    if has_limit {
      expect forwarded() == [a, fixed] and warnings == 3
      expect final_totals() == totals(forwarded: 2, corrections: 1, stale: 3)
    } else {
      expect forwarded() == [a, b, fixed] and warnings == 0
      expect final_totals() == totals(forwarded: 3, corrections: 1, duplicates: 2)
    }
  })
}

test "a stale observation evicts nothing" {
  with_collector(["--max-age", "1", "--capacity", "2"], () => {
    start_pipeline()
    (a, b) = (original_at("A", ago(10m)), original_at("B", ago(20m)))
    send_100ms_apart([a, b, original_at("C", ago(2h)), b])
    expect forwarded() == [a, b]
    expect final_totals() == totals(forwarded: 2, duplicates: 1, stale: 1)
  })
}

test "a stale observation doesn't count as dropped when the backlog is full" {
  with_collector(["--max-age", "1", "--backlog", "1"], () => {
    lines = ["A", "B", "C"].map(station => original_at(station, ago(10m)))
    send_100ms_apart(lines + [original_at("D", ago(2h))])
    start_pipeline()
    expect forwarded() == lines[..2]
    expect final_totals() == totals(forwarded: 2, dropped: 1, stale: 1)
  })
}

test "reports that grow old stay in the ring and the backlog" {
  with_collector(["--max-age", "1"], () => {
    at = ago(59m + 57s)
    taken = [original_at("A", at), correction_at("B", at)]
    send_100ms_apart(taken)
    wait(5s)
    send_100ms_apart(["A", "B", "C"].map(station => original_at(station, at)))
    start_pipeline()
    expect forwarded() == taken
    expect final_totals()
      == totals(forwarded: 2, corrections: 1, duplicates: 1, superseded: 1, stale: 1)
  })
}

test "an old correction is forwarded, whether its original is held, evicted or was turned away" {
  with_collector(["--max-age", "1", "--capacity", "1"], () => {
    start_pipeline()
    at = ago(10m)
    taken = [original_at("evicted", at), original_at("held", at)]
    send_100ms_apart(taken)
    scenarios.move_clock(2h)
    send_100ms_apart([original_at("late", at)])
    fixes = ["held", "evicted", "late"].map(station => correction_at(station, at))
    for fix in fixes { send_100ms_apart([fix, fix]) }
    expect forwarded() == taken + fixes
    expect final_totals() == totals(forwarded: 5, corrections: 3, duplicates: 3, stale: 1)
  })
}

test "--max-age isn't saved, and doesn't apply to what's restored" {
  with_state(() => {
    (a, b) = (original_at("A", ago(3h)), original_at("B", ago(3h)))
    send_100ms_apart([a])
    send_sigterm()

    expect restart(["--max-age", "1"]) == ["info: restored ring=1 backlog=1"]
    start_pipeline()
    expect forwarded() == [a]
    send_100ms_apart([a, b])
    expect final_totals() == totals(duplicates: 1, stale: 1)
    expect forwarded() == []
    close_pipeline()

    expect restart() == ["info: restored ring=1 backlog=0"]
    start_pipeline()
    send_100ms_apart([b])
    expect forwarded() == [b]
  })
}

test "the largest --max-age is a year" {
  with_collector(["--max-age", "8760"], () => {
    start_pipeline()
    lines = [original_at("A", ago(24h * 364)), original_at("B", ago(24h * 366))]
    send_100ms_apart(lines)
    expect forwarded() == lines[..1]
    expect final_totals() == totals(forwarded: 1, stale: 1)
  })
}
