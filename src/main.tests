// Scenes of how a run begins and ends: bad options, shutdowns, a failed socket and SIGHUP. Those of
// the other rules are in scenes/.
import tasks
import server/scenarios { checkpoint, send_sigterm, wait }
import ./scenes/steps {
  close_pipeline, corrected, final_totals, forwarded, gatwick, heathrow, original,
  send_and_break_socket, send_at_one_instant, send_from, start_pipeline, totals,
  try_send_and_wait_1s, with_collector,
}

with scenarios

fn send_and_stop(datagrams: [Text]) {
  send_at_one_instant(datagrams)
  send_sigterm()
}

fn send_sighup() { scenarios.reload_config([]) }

// With the pipeline down. Returns the reports.
fn send_fifty_around_sighup() -> List<Text> {
  reports = List.filled_by(50, i => original("S{i}"))
  since = checkpoint()
  try_send_and_wait_1s(reports)
  send_sighup()
  try_send_and_wait_1s(reports)
  expect since.log_lines().count(line => line == "info: ignored SIGHUP") == 1
  reports
}

test "a bad option exits with 2" {
  scenarios.run(main, autostart: false, () => {
    options = each(
      "--listen 127.0.0.1:8090",
      "--listen 127.0.0.1:8090 --forward nowhere",
      "--listen 127.0.0.1:8090 --forward 127.0.0.1:9000 --capacity 0",
      "--listen 127.0.0.1:8090 --forward 127.0.0.1:9000 --backlog 0",
      "--listen 127.0.0.1:8090 --forward 127.0.0.1:9000 --backlog 1000000001",
      "--listen 127.0.0.1:8090 --forward 127.0.0.1:9000 --max-age 0",
      "--listen 127.0.0.1:8090 --forward 127.0.0.1:9000 --max-age 8761",
      "--listen 127.0.0.1:8090 --forward 127.0.0.1:9000 --max-age 1.5",
      "--listen 127.0.0.1:8090 --forward 127.0.0.1:9000 --max-age 1h",
    )
    expect scenarios.run_command(options).exit_code == 2
  })
}

test "a shutdown delivers the backlog" {
  with_collector(() => {
    since = checkpoint()
    send_from("a", heathrow)
    send_from("b", gatwick)
    (_, lines) = tasks.all(
      () => send_sigterm(),
      () => {
        wait(1s)
        start_pipeline()
        forwarded()
      },
    )
    expect lines == [heathrow, gatwick]
    expect since.exit_codes() == [0]
  })
}

test "a shutdown waits up to 4 seconds for the pipeline to close" {
  with_collector(() => {
    start_pipeline()
    send_from("a", heathrow)
    expect forwarded() == [heathrow]
    since = checkpoint()
    delay = each(2s, 10s)
    (took_ms, _) = tasks.all(
      () => {
        send_sigterm()
        checkpoint().at - since.at
      },
      () => {
        wait(delay)
        close_pipeline()
      },
    )
    expect 0 <= took_ms - min(delay, 4s).ms() < 500
    expect since.was_logged("it may not have read every report") == (delay > 4s)
    expect since.exit_codes() == [0]
  })
}

test "a shutdown that can't deliver the backlog says so, and fails" {
  with_collector(() => {
    send_from("a", heathrow)
    send_from("b", gatwick)
    since = checkpoint()
    send_sigterm()
    expect since.was_logged("reports were left unsent count=2")
    expect since.log_lines().last() is some(line) and line.contains("totals forwarded=2")
    expect since.exit_codes() == [1] and 4000 <= checkpoint().at - since.at < 5000
  })
}

test "a correction that arrives just before SIGTERM is forwarded" {
  with_collector(() => {
    start_pipeline()
    (_, lines) = tasks.all(() => send_and_stop([heathrow, corrected]), forwarded)
    expect lines == [heathrow, corrected]
  })
}

type Burst = List<Bool> where it.size <= 100

test "every datagram that arrives before SIGTERM is counted, and forwarded if it's a report" (
  is_report: Burst,
) {
  datagrams = List.filled_by(is_report.size, i => {
    if is_report[i] { "OBS S{i} 2027-03-01T08:50:00Z temp=7.5" } else { "static {i}" }
  })

  reports = datagrams.filter(datagram => datagram.starts_with("OBS"))
  with_collector(() => {
    start_pipeline()
    since = checkpoint()
    (_, lines) = tasks.all(() => send_and_stop(datagrams), forwarded)
    expect lines == reports
    expect since.was_logged("totals forwarded={reports.size} ")
    expect since.was_logged(" malformed={datagrams.size - reports.size} dropped=0 stale=0")
  })
}

test "a failed socket is logged, the totals are given, and the exit code is 1" {
  with_collector(["--backlog", "2"], () => {
    start_pipeline()
    since = checkpoint()
    send_and_break_socket(original("A"))
    expect forwarded() == [original("A")]
    close_pipeline()
    wait(1s)
    expect since.log_lines() == ["error: the socket failed", "info: totals {totals(forwarded: 1)}"]
    expect since.exit_codes() == [1]
  })
}

test "the backlog is still delivered after the socket has failed" {
  with_collector(() => {
    since = checkpoint()
    send_from("a", heathrow)
    send_and_break_socket(gatwick)
    wait(1s)
    expect since.was_logged("the socket failed")
    start_pipeline()
    expect forwarded() == [heathrow, gatwick]
    wait(4s)
    expect since.exit_codes() == [1] and not since.was_logged("left unsent")
  })
}

test "a socket that fails while it's being emptied at SIGTERM is logged, and the exit code is 1" {
  with_collector(() => {
    since = checkpoint()
    Udp.receive_now.answer_next(:closed)
    send_sigterm()
    expect since.was_logged("the socket failed")
    expect since.exit_codes() == [1]
  })
}

test "SIGHUP is logged, and loses neither the backlog nor the ring" {
  with_collector(() => {
    since = checkpoint()
    reports = send_fifty_around_sighup()
    start_pipeline()
    expect forwarded() == reports
    expect final_totals() == totals(forwarded: 50, duplicates: 50) and since.exit_codes() == [0]
  })
}

test "SIGHUP doesn't cut a shutdown short" {
  with_collector(() => {
    _ = send_fifty_around_sighup()
    since = checkpoint()
    (logged, _) = tasks.all(final_totals, () => {
      wait(1s)
      send_sighup()
    })

    expect logged == totals(forwarded: 50, duplicates: 50) and since.was_logged("ignored SIGHUP")
    expect since.was_logged("left unsent count=50") and since.exit_codes() == [1]
    expect checkpoint().at - since.at >= 4000
  })
}
