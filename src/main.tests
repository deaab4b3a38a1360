// Scenes of how a run begins and ends. Those of the other rules are in scenes/.
import file_details
import net
import tasks
import test_peers
import server/scenarios { checkpoint, send_sigterm, wait }
import ./scenes/steps {
  SmallBacklog, arguments, close_pipeline, corrected, correction, final_totals, forwarded, gatwick,
  heathrow, original, restart, send_100ms_apart, send_and_break_socket, send_at_one_instant,
  send_from, start_collector, start_pipeline, totals, try_send_and_wait_1s, with_collector,
  with_state,
}

with scenarios

test "a bad option exits with 2" {
  scenarios.run(main, autostart: false, () => {
    options = each(
      "--listen 127.0.0.1:8090",
      "--listen 127.0.0.1:8090 --forward nowhere",
      "--listen 127.0.0.1:8090 --forward 127.0.0.1:9000 --capacity 0",
      "--listen 127.0.0.1:8090 --forward 127.0.0.1:9000 --backlog 0",
      "--listen 127.0.0.1:8090 --forward 127.0.0.1:9000 --backlog 1000000001",
      "--listen 127.0.0.1:8090 --forward 127.0.0.1:9000 --max-age 0",
      "--listen 127.0.0.1:8090 --forward 127.0.0.1:9000 --max-age 8761",
      "--listen 127.0.0.1:8090 --forward 127.0.0.1:9000 --max-age 1.5",
      "--listen 127.0.0.1:8090 --forward 127.0.0.1:9000 --max-age 1h",
    )
    expect scenarios.run_command(options).exit_code == 2
  })
}

test "a shutdown delivers the backlog" {
  with_collector(() => {
    since = checkpoint()
    send_from("a", heathrow)
    send_from("b", gatwick)
    (_, lines) = tasks.all(
      () => send_sigterm(),
      () => {
        wait(1s)
        start_pipeline()
        forwarded()
      },
    )
    expect lines == [heathrow, gatwick]
    expect since.exit_codes() == [0]
  })
}

test "a shutdown waits up to 4 seconds for the pipeline to close" {
  with_collector(() => {
    start_pipeline()
    send_from("a", heathrow)
    expect forwarded() == [heathrow]
    since = checkpoint()
    delay = each(2s, 10s)
    (took_ms, _) = tasks.all(
      () => {
        send_sigterm()
        checkpoint().at - since.at
      },
      () => {
        wait(delay)
        close_pipeline()
      },
    )
    expect 0 <= took_ms - min(delay, 4s).ms() < 500
    expect since.was_logged("it may not have read every report") == (delay > 4s)
    expect since.exit_codes() == [0]
  })
}

test "a shutdown that can't deliver the backlog says so, and fails" {
  with_collector(() => {
    send_from("a", heathrow)
    send_from("b", gatwick)
    since = checkpoint()
    send_sigterm()
    expect since.was_logged("reports were left unsent count=2")
    expect since.log_lines().last() is some(line) and line.contains("totals forwarded=2")
    expect since.exit_codes() == [1] and 4000 <= checkpoint().at - since.at < 5000
  })
}

fn send_and_stop(datagrams: [Text]) {
  send_at_one_instant(datagrams)
  send_sigterm()
}

test "a correction that arrives just before SIGTERM is forwarded" {
  with_collector(() => {
    start_pipeline()
    (_, lines) = tasks.all(() => send_and_stop([heathrow, corrected]), forwarded)
    expect lines == [heathrow, corrected]
  })
}

type Burst = List<Bool> where it.size <= 100

test "every datagram that arrives before SIGTERM is counted, and forwarded if it's a report" (
  is_report: Burst,
) {
  datagrams = List.filled_by(is_report.size, i => {
    if is_report[i] { "OBS S{i} 2027-03-01T08:50:00Z temp=7.5" } else { "static {i}" }
  })

  reports = datagrams.filter(datagram => datagram.starts_with("OBS"))
  with_collector(() => {
    start_pipeline()
    since = checkpoint()
    (_, lines) = tasks.all(() => send_and_stop(datagrams), forwarded)
    expect lines == reports
    expect since.was_logged("totals forwarded={reports.size} ")
    expect since.was_logged(" malformed={datagrams.size - reports.size} dropped=0 stale=0")
  })
}

test "a failed socket is logged, the totals are given, and the exit code is 1" {
  with_collector(["--backlog", "2"], () => {
    start_pipeline()
    since = checkpoint()
    send_and_break_socket(original("A"))
    expect forwarded() == [original("A")]
    close_pipeline()
    wait(1s)
    expect since.log_lines() == ["error: the socket failed", "info: totals {totals(forwarded: 1)}"]
    expect since.exit_codes() == [1]
  })
}

test "the backlog is still delivered after the socket has failed" {
  with_collector(() => {
    since = checkpoint()
    send_from("a", heathrow)
    send_and_break_socket(gatwick)
    wait(1s)
    expect since.was_logged("the socket failed")
    start_pipeline()
    expect forwarded() == [heathrow, gatwick]
    wait(4s)
    expect since.exit_codes() == [1] and not since.was_logged("left unsent")
  })
}

test "a socket that fails while it's being emptied at SIGTERM is logged, and the exit code is 1" {
  with_collector(() => {
    since = checkpoint()
    Udp.receive_now.answer_next(:closed)
    send_sigterm()
    expect since.was_logged("the socket failed")
    expect since.exit_codes() == [1]
  })
}

fn send_sighup() { scenarios.reload_config([]) }

// With the pipeline down. Returns the reports.
fn send_fifty_around_sighup() -> List<Text> {
  reports = List.filled_by(50, i => original("S{i}"))
  since = checkpoint()
  try_send_and_wait_1s(reports)
  send_sighup()
  try_send_and_wait_1s(reports)
  expect since.log_lines().count(line => line == "info: ignored SIGHUP") == 1
  reports
}

test "SIGHUP is logged, and loses neither the backlog nor the ring" {
  with_collector(() => {
    since = checkpoint()
    reports = send_fifty_around_sighup()
    start_pipeline()
    expect forwarded() == reports
    expect final_totals() == totals(forwarded: 50, duplicates: 50) and since.exit_codes() == [0]
  })
}

test "SIGHUP doesn't cut a shutdown short" {
  with_collector(() => {
    _ = send_fifty_around_sighup()
    since = checkpoint()
    (logged, _) = tasks.all(final_totals, () => {
      wait(1s)
      send_sighup()
    })

    expect logged == totals(forwarded: 50, duplicates: 50) and since.was_logged("ignored SIGHUP")
    expect since.was_logged("left unsent count=50") and since.exit_codes() == [1]
    expect checkpoint().at - since.at >= 4000
  })
}

// The tests below are of --state.

test "after a restart with --state, copies are still absorbed" {
  with_state(() => {
    start_pipeline()
    since = scenarios.Checkpoint {}
    lines = [original("A"), correction("A"), original("B")]
    send_100ms_apart(lines)
    expect tasks.all(() => send_sigterm(), forwarded).1 == lines
    expect since.log_lines().has("info: restored ring=0 backlog=0")
    expect since.exit_codes() == [0] and not since.was_logged("kept")
    close_pipeline()

    expect restart() == ["info: restored ring=2 backlog=0"]
    start_pipeline()
    send_100ms_apart(lines)
    send_100ms_apart([correction("B")])
    expect forwarded() == [correction("B")]
    expect final_totals() == totals(forwarded: 1, corrections: 1, duplicates: 2, superseded: 1)
  })
}

// With `--backlog 2`, and the pipeline down. Returns the reports.
fn keep_four() -> List<Text> {
  lines = [original("A"), original("B"), original("C"), correction("A")]
  send_100ms_apart(lines)
  since = checkpoint()
  send_sigterm()
  expect since.log_lines().has("info: reports were kept for the next start count=4")
  expect not since.was_logged("unsent") and since.exit_codes() == [0]
  lines
}

test "kept reports go ahead of new ones, and all but the first count toward the limits" {
  with_state(["--backlog", "2"], () => {
    kept = keep_four()
    expect restart(["--backlog", "2"]) == ["info: restored ring=3 backlog=4"]
    send_100ms_apart([original("D"), correction("B"), correction("C")])
    start_pipeline()
    expect forwarded() == kept + [correction("B")]
    expect final_totals() == totals(forwarded: 1, corrections: 1, dropped: 2)
    expect restart(["--backlog", "2"]) == ["info: restored ring=3 backlog=0"]
  })
}

test "a backlog that's too small is refused, and a ring that's too small is evicted" {
  with_state(["--backlog", "2"], () => {
    kept = keep_four()
    since = checkpoint()
    expect restart(["--backlog", "1", "--capacity", "1"])
      == ["error: the saved reports don't fit: the smallest --backlog that fits is 2"]
    expect since.exit_codes() == [2]

    expect restart(["--backlog", "2", "--capacity", "1"]) == ["info: restored ring=1 backlog=4"]
    start_pipeline()
    expect forwarded() == kept
    send_100ms_apart([original("C")])
    expect final_totals() == totals(duplicates: 1)
  })
}

test "a smaller ring keeps the latest observations" {
  with_state(() => {
    start_pipeline()
    a = "OBS A 2027-01-06T07:50:00Z temp=75"
    b = "OBS B 2027-01-06T07:30:00Z temp=75"
    c = "OBS C 2027-01-06T07:40:00Z temp=75"
    send_100ms_apart([a, b, c])
    expect forwarded() == [a, b, c]
    send_sigterm()
    close_pipeline()
    expect restart(["--capacity", "2"]) == ["info: restored ring=2 backlog=0"]
    start_pipeline()
    send_100ms_apart([a, c, b])
    expect forwarded() == [b]
    expect final_totals() == totals(forwarded: 1, duplicates: 2)
  })
}

fn crash() {
  if each(false, true) { scenarios.power_loss() } else { scenarios.kill() }
}

const warning = "warn: the last run didn't stop cleanly"

test "a crash keeps the reports that have waited for a second" {
  with_state(() => {
    lines = [original("A"), original("B"), correction("A")]
    send_100ms_apart(lines)
    wait(each(900ms, 2s))
    crash()
    expect restart() == [warning, "info: restored ring=2 backlog=3"]
    start_pipeline()
    expect forwarded() == lines
    send_100ms_apart(lines)
    expect forwarded() == []
    expect final_totals() == totals(duplicates: 2, superseded: 1)
    expect restart() == ["info: restored ring=2 backlog=0"]
  })
}

test "a folder that's in use or damaged is refused" {
  with_state(() => {
    second = scenarios.run_command("--listen 127.0.0.1:8091 --forward 127.0.0.1:9000 --state state")
    expect second.exit_code == 1 and second.stderr.contains("the state folder is in use")
    start_pipeline()
    send_100ms_apart([original("A")])
    expect forwarded() == [original("A")]
    send_sigterm()

    paths = ["state/state.0", "state/state.1", "state/state.end"]
    overwritten = paths.map(path => {
      "x".repeat(scenarios.read_file_bytes(path)?.size else panic("the file is missing"))
    })

    for i, path in paths { scenarios.write_file(path, overwritten[i]) }
    since = checkpoint()
    expect restart() is [line] and line.starts_with("error: the state folder is damaged")
    expect since.exit_codes() == [1]
    expect paths.filter_map(path => scenarios.read_file(path)) == overwritten
  })
}

test "a failure to save stops the collector, and counts as a crash" {
  with_state(() => {
    start_pipeline()
    send_100ms_apart([original("A")])
    expect forwarded() == [original("A")]
    wait(2s)
    since = checkpoint()
    scenarios.set_disk_fault(each(:full, :error))
    send_100ms_apart([original("B")])
    expect forwarded() == []
    close_pipeline()
    wait(1s)
    expect since.was_logged("error: the state could not be saved")
    expect since.log_lines().last() == "info: totals {totals(forwarded: 2)}"
    expect since.exit_codes() == [1] and not since.was_logged("kept")

    scenarios.set_disk_fault(:ok)
    expect restart().has(warning)
    start_pipeline()
    send_100ms_apart([original("A"), original("B")])
    expect forwarded() == [original("B")]
  })
}

test "a failure to save loses no report that was saved, even if it comes at SIGTERM" {
  with_state(() => {
    send_100ms_apart([original("A"), original("B")])
    wait(1s)
    since = checkpoint()
    scenarios.set_disk_fault(each(:full, :error))
    if each(false, true) {
      send_sigterm()
    } else {
      send_100ms_apart([original("A"), original("C")])
    }

    wait(6s)
    expect since.was_logged("error: the state could not be saved")
    expect since.exit_codes() == [1] and not since.was_logged("kept")

    scenarios.set_disk_fault(:ok)
    _ = restart()
    start_pipeline()
    send_100ms_apart([original("C")])
    expect forwarded() == [original("A"), original("B"), original("C")]
  })
}

test "a folder that can't be written is refused, and loses nothing" {
  with_state(["--backlog", "2"], () => {
    kept = keep_four()
    since = checkpoint()
    scenarios.set_disk_fault(each(:full, :error))
    _ = restart(["--capacity", "1"])
    wait(3s)
    expect since.log_lines().any(line => line.starts_with("error: the state folder can't be"))
    expect since.exit_codes() == [1] and not since.was_logged("restored")

    scenarios.set_disk_fault(:ok)
    expect restart(["--backlog", "2"]) == ["info: restored ring=3 backlog=4"]
    start_pipeline()
    expect forwarded() == kept
  })
}

test "a failed socket keeps the backlog too, and the exit code is 1" {
  with_state(() => {
    since = checkpoint()
    send_and_break_socket(original("A"))
    wait(5s)
    expect since.was_logged("kept for the next start count=1") and since.exit_codes() == [1]
    expect restart() == ["info: restored ring=1 backlog=1"]
  })
}

test "a folder whose log has been emptied or removed isn't taken for a new one" {
  with_state(["--backlog", "2"], () => {
    _ = keep_four()
    is_removed = each(false, true)
    for path in ["state/state.0", "state/state.1"] {
      if is_removed { scenarios.remove_file(path) } else { scenarios.write_file(path, "") }
    }

    since = checkpoint()
    expect restart(["--backlog", "2"]) is [line]
      and line.starts_with("error: the state folder is damaged")
    expect since.exit_codes() == [1]
  })
}

const exposed = "warn: the saved state was open to other users"

fn set_mode(path: Path, mode: Int) {
  file_details.chmod(path, mode) catch _ { panic("the mode couldn't be set") }
}

fn mode_of(path: Path) -> Int? {
  file_details.metadata(path, false)?.mode catch _ { none }
}

test "a folder that's restored with looser modes has the collector's files made private" {
  with_state(() => {
    start_pipeline()
    send_100ms_apart([original("A")])
    expect forwarded() == [original("A")]
    send_sigterm()
    close_pipeline()

    own: List<Path> = ["state/state.0", "state/state.1", "state/state.end"]
    scenarios.write_file("state/notes.txt", "mine")
    set_mode("state", 0o755)
    for path in own + ["state/notes.txt"] { set_mode(path, 0o644) }
    expect restart() == [exposed, "info: restored ring=1 backlog=0"]
    expect own.all(path => mode_of(path) == 0o600)
    expect mode_of("state/notes.txt") == 0o644 and mode_of("state") == 0o755

    send_100ms_apart([original("A")])
    expect final_totals() == totals(duplicates: 1)
    expect restart() == ["info: restored ring=1 backlog=0"]
  })
}

type OthersRights = Int where 0 <= it <= 0o77
type Chmod = works | is_denied | does_nothing

test "whatever their modes, the collector's files are private before it runs, or it refuses" (
  rights: [OthersRights?; 4],
  has_crashed: Bool,
  chmod: Chmod,
) {
  with_state(() => {
    try_send_and_wait_1s([original("A")])
    if has_crashed { scenarios.kill() } else { send_sigterm() }
    scenarios.write_file("state/state.torn", "what an earlier crash cut short")
    scenarios.write_file("state/state.bak", "someone's copy")
    set_mode("state/state.bak", 0o666)

    var own = List<Path>(), was_open = false
    for i, name in ["0", "1", "end", "torn"] {
      path: Path = "state/state.{name}"
      if mode_of(path) is none { continue }
      set_mode(path, 0o600 + (rights[i] else 0))
      if (rights[i] else 0) > 0 { was_open = true }
      own.push(path)
    }

    is_refused = was_open and chmod is not :works
    if is_refused {
      FileControl.chmod_in.answer_next(if chmod is :is_denied { :failed(:denied) } else { :done })
    }

    saved = own.map(path => scenarios.read_file_bytes("{path}"))
    since = checkpoint()
    logged = restart()
    expect logged.count(line => line == exposed) == if was_open { 1 } else { 0 }
    if is_refused {
      expect since.was_logged("error: the state folder can't be written")
      expect since.exit_codes() == [1] and not since.was_logged("restored")
      expect own.map(path => scenarios.read_file_bytes("{path}")) == saved
      _ = restart()
    }

    expect since.was_logged("info: restored ring=1 backlog=1")
    expect own.all(path => mode_of(path) == 0o600) and mode_of("state/state.bak") == 0o666
  })
}

test "a new folder on a disk that ignores modes is refused" {
  with_state(() => {
    send_sigterm()
    scenarios.main_host().edit_disk(disk => { disk.fixed_mode = 0o755 })
    since = checkpoint()
    expect restart(folder: "new").has(exposed)
    expect since.was_logged("error: the state folder can't be written")
    expect since.exit_codes() == [1] and not since.was_logged("restored")
  })
}

test "another's file that has the log's name keeps its mode" {
  with_state(() => {
    send_sigterm()
    scenarios.write_file("other/state.0", "someone's notes on the state of things\n".repeat(10))
    set_mode("other/state.0", 0o644)
    since = checkpoint()
    expect restart(folder: "other") is [line]
      and line.starts_with("error: the state folder is damaged")
    expect since.exit_codes() == [1] and mode_of("other/state.0") == 0o644
  })
}

type Site = Int where 0 <= it <= 3
type Happening = report(is_correction: Bool, site: Site, minute: Bool) | stop_and_start
type Story = List<Happening> where it.size <= 12

// Plays the story with the pipeline down, in a new folder. Returns what the log said of its
// datagrams, and what the pipeline then got.
fn play(
  story: Story,
  folder: Str,
  limit: SmallBacklog,
  has_restarts: Bool,
) -> (List<Text>, List<Text>) {
  backlog = "{limit}"
  options: List<Str> = ["--backlog", backlog, "--capacity", "3"]
  _ = restart(options, folder)
  since = checkpoint()
  for happening in story {
    match happening {
      :report(is_correction, site, is_later) => {
        kind = if is_correction { "COR" } else { "OBS" }
        send_from("a", "{kind} S{site} 2027-01-06T07:5{if is_later { 1 } else { 0 }}:00Z temp=75")
      }
      :stop_and_start => if has_restarts { _ = restart(options, folder) }
    }
  }

  send_from("a", original("last"))  // The pipeline gets at least one line, so there's a connection.
  start_pipeline()
  received = forwarded()
  close_pipeline()
  verdicts = since.log_lines().filter(line => line.contains("report="))
  (
    verdicts.map(line => "{line.cut_text(" from=").0}: {line.cut_text("report=").1 else ""}"),
    received,
  )
}

test "stopping and starting changes nothing that's decided or sent" (
  story: Story,
  limit: SmallBacklog,
) {
  with_state(() => {
    expect play(story, "one", limit, has_restarts: true)
      == play(story, "other", limit, has_restarts: false)
  })
}

shared port Received = Lines { add, all }

type Lines { lines: List<Text> = [] }

fn Lines.add(edit self, take line: Text) { @lines.push(line) }
fn Lines.all(self) -> List<Text> { copy @lines }

// A pipeline that outlasts the collector's restarts.
fn steady_pipeline() {
  {
    listener = net.listen("127.0.0.1", 9000)
    while listener.next_client() is :ok(connection) {
      var input = List<u8>()
      while Net.read(connection, edit input, 65_536) is :ok(_) {
        while test_peers.read_line(edit input) is some(line) { Received.add(line.utf8_lossy()) }
      }
    }
  } catch _ {
    panic("the pipeline couldn't listen")
  }
}

test "whatever fails, the pipeline gets nothing twice, and no original after its correction"
    with Received = Lines {} {
  scenarios.run(main, settings: arguments(["--state", "state"]), beside: steady_pipeline, () => {
    lines = [original("A"), correction("A"), correction("B"), original("B"), original("C")]

    // A silent pipeline can't be told from a slow one, which gets as long as it needs.
    simulate(except: [:silence], () => {
      try_send_and_wait_1s(lines[..3])
      start_collector(["--state", "state"])
      try_send_and_wait_1s(lines)
    })

    // What the last run built on has to be on the disk too.
    _ = restart()
    try_send_and_wait_1s(lines + [original("D")])
    wait(3s)
    scenarios.power_loss()
    _ = restart()
    try_send_and_wait_1s(lines + [original("D")])
    wait(3s)

    received = Received.all()
    expect received.all(line => received.count(other => other == line) == 1)
    for station in ["A", "B"] {
      if received.find(correction(station)) is some(at) {
        expect not received[at..].has(original(station))
      }
    }

    expect received.last() == original("D")
  })
}

test "whatever fails while the pipeline is down, even during a start, no saved report is lost" {
  with_state(() => {
    (saved, later) = ([original("A"), correction("A")], [correction("B"), original("C")])
    try_send_and_wait_1s(saved)
    simulate(() => {
      scenarios.kill()
      start_collector(["--state", "state"])
      try_send_and_wait_1s(later)
      start_collector(["--state", "state"])
    })

    // The later ones were either kept or forgotten altogether. A lost datagram changes their order.
    _ = restart()
    try_send_and_wait_1s(later)
    start_pipeline()
    received = forwarded()
    expect received[..2] == saved and received[2..].sorted() == later
  })
}

test "a crash loses at most 100 waiting reports to a stalled pipeline, and none once it has gone" {
  with_state(() => {
    lines = List.filled_by(300, i => original("S{i}").pad_end(4000, 'x'))
    start_pipeline()
    send_from("a", original("first"))
    expect forwarded() == [original("first")]
    for some_lines in lines.chunks(10) { try_send_and_wait_1s(some_lines) }

    has_gone = each(false, true)
    if has_gone {
      close_pipeline()
      wait(1s)
    }

    crash()
    if not has_gone { close_pipeline() }
    _ = restart()
    start_pipeline()
    received = forwarded()
    expect received == lines.last_items(received.size)

    // The simulated connection holds 64 KB, which is 16 whole lines in transit.
    expect 0 <= lines.size - 16 - received.size <= if has_gone { 0 } else { 100 }
  })
}

test "whatever fails during a checkpoint, no saved report is lost or forgotten" {
  set_time_limit(120s)
  with_state(() => {
    // A checkpoint is due at 4 MiB, which the last 30 of these pass.
    lines = List.filled_by(1030, i => original("S{i}").pad_end(4096, 'x'))
    for some_lines in lines[..1000].chunks(100) { try_send_and_wait_1s(some_lines) }
    expect scenarios.read_file_bytes("state/state.1") is some(spare) and spare.size < 4096
    simulate(only: [:crash, :power_loss, :error], () => try_send_and_wait_1s(lines[1000..]))

    _ = restart()
    try_send_and_wait_1s(lines[1000..])
    scenarios.power_loss()
    expect restart().last() == "info: restored ring=1030 backlog=1030"
    start_pipeline()
    expect forwarded() == lines
  })
}

test "at a stop with a stalled pipeline, each report is either in transit or kept" {
  with_state(() => {
    lines = List.filled_by(200, i => original("S{i}").pad_end(4000, 'x'))
    start_pipeline()
    send_from("a", original("first"))
    expect forwarded() == [original("first")]
    for some_lines in lines.chunks(10) { try_send_and_wait_1s(some_lines) }

    // Of the 16 whole lines in transit, the pipeline's machine has acknowledged 8. Part of the 17th
    // has been written too.
    since = checkpoint()
    send_sigterm()
    expect since.was_logged("left unsent count=8") and since.exit_codes() == [1]
    expect since.was_logged("kept for the next start count=184")

    close_pipeline()
    expect restart() == ["info: restored ring=201 backlog=184"]
    start_pipeline()
    expect forwarded() == lines[16..]
  })
}

test "the reports that wait for a silent pipeline outlast a stop or a crash" {
  with_state(() => {
    start_pipeline()
    send_from("a", original("first"))
    expect forwarded() == [original("first")]

    // The pipeline's machine acknowledges 8 of these. The disk is slow, so the first of the later
    // ones is cleared for sending only once the silence has been noticed.
    since = checkpoint()
    try_send_and_wait_1s(List.filled_by(9, i => original("S{i}").pad_end(4000, 'x')))
    scenarios.set_disk_fault(:slow(700ms))
    later = List.filled_by(5, i => original("later{i}"))
    for line in later { try_send_and_wait_1s([line, line, line]) }
    wait(2s)
    expect since.log_lines().filter(line => not line.contains("absorbed a duplicate"))
      == ["warn: the pipeline isn't acknowledging reports"]

    scenarios.set_disk_fault(:ok)
    if each(false, true) {
      crash()
    } else {
      send_sigterm()
      expect since.was_logged("left unsent count=1") and since.exit_codes() == [1]
      expect since.was_logged("kept for the next start count=5")
    }

    close_pipeline()
    _ = restart()
    start_pipeline()
    expect forwarded() == later
  })
}
