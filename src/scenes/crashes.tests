// What --state carries over a kill, a power cut or a failing disk.
import net
import test_peers
import server/scenarios { checkpoint, send_sigterm, wait }
import ../main
import ./steps {
  arguments, close_pipeline, correction, final_totals, forwarded, original, restart,
  send_100ms_apart, send_from, start_collector, start_pipeline, three_reports, totals,
  try_send_and_wait_1s, with_state,
}

with scenarios

const unclean_stop = "warn: the last run didn't stop cleanly"

fn crash() {
  if each(false, true) { scenarios.power_loss() } else { scenarios.kill() }
}

test "a crash keeps the reports that have waited for a second" {
  with_state(() => {
    lines = [original("A"), original("B"), correction("A")]
    send_100ms_apart(lines)
    wait(each(900ms, 2s))
    crash()
    expect restart() == [unclean_stop, "info: restored ring=2 backlog=3"]
    start_pipeline()
    expect forwarded() == lines
    send_100ms_apart(lines)
    expect forwarded() == []
    expect final_totals() == totals(duplicates: 2, superseded: 1)
    expect restart() == ["info: restored ring=2 backlog=0"]
  })
}

test "a kill during a shutdown counts as a crash, and keeps the waiting reports" {
  // A scene can't kill its own server while `send_sigterm` waits for it, so this is a command.
  scenarios.run(main.main, autostart: false, () => {
    collector = scenarios.start_command(arguments(["--state", "state"]).join(" "))
    wait(100ms)
    send_100ms_apart(three_reports)
    wait(1500ms)
    collector.signal(:term)
    expect collector.wait_for_exit(2s) is none
    collector.signal(:kill)

    expect restart() == [unclean_stop, "info: restored ring=3 backlog=3"]
    start_pipeline()
    expect forwarded() == three_reports
  })
}

test "a crash loses at most 100 waiting reports to a stalled pipeline, and none once it has gone" {
  with_state(() => {
    lines = List.filled_by(300, i => original("S{i}").pad_end(4000, 'x'))
    start_pipeline()
    send_from("a", original("first"))
    expect forwarded() == [original("first")]
    for some_lines in lines.chunks(10) { try_send_and_wait_1s(some_lines) }

    has_gone = each(false, true)
    if has_gone {
      close_pipeline()
      wait(1s)
    }

    crash()
    if not has_gone { close_pipeline() }
    _ = restart()
    start_pipeline()
    received = forwarded()
    expect received == lines.last_items(received.size)

    // The simulated connection holds 64 KB, which is 16 whole lines in transit.
    expect 0 <= lines.size - 16 - received.size <= if has_gone { 0 } else { 100 }
  })
}

test "the reports that wait for a silent pipeline outlast a stop or a crash" {
  with_state(() => {
    start_pipeline()
    send_from("a", original("first"))
    expect forwarded() == [original("first")]

    // The pipeline's machine acknowledges 8 of these. The disk is slow, so the first of the later
    // ones is cleared for sending only once the silence has been noticed.
    since = checkpoint()
    try_send_and_wait_1s(List.filled_by(9, i => original("S{i}").pad_end(4000, 'x')))
    scenarios.set_disk_fault(:slow(700ms))
    later = List.filled_by(5, i => original("later{i}"))
    for line in later { try_send_and_wait_1s([line, line, line]) }
    wait(2s)
    expect since.log_lines().filter(line => not line.contains("absorbed a duplicate"))
      == ["warn: the pipeline isn't acknowledging reports"]

    scenarios.set_disk_fault(:ok)
    if each(false, true) {
      crash()
    } else {
      send_sigterm()
      expect since.was_logged("left unsent count=1") and since.exit_codes() == [1]
      expect since.was_logged("kept for the next start count=5")
    }

    close_pipeline()
    _ = restart()
    start_pipeline()
    expect forwarded() == later
  })
}

test "a failure to save stops the collector, and counts as a crash" {
  with_state(() => {
    start_pipeline()
    send_100ms_apart([original("A")])
    expect forwarded() == [original("A")]
    wait(2s)
    since = checkpoint()
    scenarios.set_disk_fault(each(:full, :error))
    send_100ms_apart([original("B")])
    expect forwarded() == []
    close_pipeline()
    wait(1s)
    expect since.was_logged("error: the state could not be saved")
    expect since.log_lines().last() == "info: totals {totals(forwarded: 2)}"
    expect since.exit_codes() == [1] and not since.was_logged("kept")

    scenarios.set_disk_fault(:ok)
    expect restart().has(unclean_stop)
    start_pipeline()
    send_100ms_apart([original("A"), original("B")])
    expect forwarded() == [original("B")]
  })
}

test "a failure to save loses no report that was saved, even if it comes at SIGTERM" {
  with_state(() => {
    send_100ms_apart([original("A"), original("B")])
    wait(1s)
    since = checkpoint()
    scenarios.set_disk_fault(each(:full, :error))
    if each(false, true) {
      send_sigterm()
    } else {
      send_100ms_apart([original("A"), original("C")])
    }

    wait(6s)
    expect since.was_logged("error: the state could not be saved")
    expect since.exit_codes() == [1] and not since.was_logged("kept")

    scenarios.set_disk_fault(:ok)
    _ = restart()
    start_pipeline()
    send_100ms_apart([original("C")])
    expect forwarded() == [original("A"), original("B"), original("C")]
  })
}

test "whatever fails while the pipeline is down, even during a start, no saved report is lost" {
  with_state(() => {
    (saved, later) = ([original("A"), correction("A")], [correction("B"), original("C")])
    try_send_and_wait_1s(saved)
    simulate(() => {
      scenarios.kill()
      start_collector(["--state", "state"])
      try_send_and_wait_1s(later)
      start_collector(["--state", "state"])
    })

    // The later ones were either kept or forgotten altogether. A lost datagram changes their order.
    _ = restart()
    try_send_and_wait_1s(later)
    start_pipeline()
    received = forwarded()
    expect received[..2] == saved and received[2..].sorted() == later
  })
}

test "whatever fails during a checkpoint, no saved report is lost or forgotten" {
  set_time_limit(120s)
  with_state(() => {
    // A checkpoint is due at 4 MiB, which the last 30 of these pass.
    lines = List.filled_by(1030, i => original("S{i}").pad_end(4096, 'x'))
    for some_lines in lines[..1000].chunks(100) { try_send_and_wait_1s(some_lines) }
    expect scenarios.read_file_bytes("state/state.1") is some(spare) and spare.size < 4096
    simulate(only: [:crash, :power_loss, :error], () => try_send_and_wait_1s(lines[1000..]))

    _ = restart()
    try_send_and_wait_1s(lines[1000..])
    scenarios.power_loss()
    expect restart().last() == "info: restored ring=1030 backlog=1030"
    start_pipeline()
    expect forwarded() == lines
  })
}

shared port Received = Lines { add, all }

type Lines { lines: List<Text> = [] }

fn Lines.add(edit self, take line: Text) { @lines.push(line) }
fn Lines.all(self) -> List<Text> { copy @lines }

// A pipeline that outlasts the collector's restarts.
fn steady_pipeline() {
  {
    listener = net.listen("127.0.0.1", 9000)
    while listener.next_client() is :ok(connection) {
      var input = List<u8>()
      while Net.read(connection, edit input, 65_536) is :ok(_) {
        while test_peers.read_line(edit input) is some(line) { Received.add(line.utf8_lossy()) }
      }
    }
  } catch _ {
    panic("the pipeline couldn't listen")
  }
}

test "whatever fails, the pipeline gets nothing twice, and no original after its correction"
    with Received = Lines {} {
  scenarios.run(
    main.main,
    settings: arguments(["--state", "state"]),
    beside: steady_pipeline,
    () => {
      lines = [original("A"), correction("A"), correction("B"), original("B"), original("C")]

      // A silent pipeline can't be told from a slow one, which gets as long as it needs.
      simulate(except: [:silence], () => {
        try_send_and_wait_1s(lines[..3])
        start_collector(["--state", "state"])
        try_send_and_wait_1s(lines)
      })

      // What the last run built on has to be on the disk too.
      _ = restart()
      try_send_and_wait_1s(lines + [original("D")])
      wait(3s)
      scenarios.power_loss()
      _ = restart()
      try_send_and_wait_1s(lines + [original("D")])
      wait(3s)

      received = Received.all()
      expect received.all(line => received.count(other => other == line) == 1)
      for station in ["A", "B"] {
        if received.find(correction(station)) is some(at) {
          expect not received[at..].has(original(station))
        }
      }

      expect received.last() == original("D")
    },
  )
}
