// What --state carries over a stop.
import bytes
import net
import tasks
import server/scenarios { checkpoint, send_sigterm, wait }
import server/wal
import ../image { Batch }
import ./steps {
  SmallBacklog, close_pipeline, correction, final_totals, forwarded, keep_four, original, restart,
  send_100ms_apart, send_and_break_socket, send_from, start_pipeline, three_reports, totals,
  try_send_and_wait_1s, with_state,
}

with scenarios

test "after a restart with --state, copies are still absorbed" {
  with_state(() => {
    start_pipeline()
    since = scenarios.Checkpoint {}
    lines = [original("A"), correction("A"), original("B")]
    send_100ms_apart(lines)
    expect tasks.all(() => send_sigterm(), forwarded).1 == lines
    expect since.log_lines().has("info: restored ring=0 backlog=0")
    expect since.exit_codes() == [0] and not since.was_logged("kept")
    close_pipeline()

    expect restart() == ["info: restored ring=2 backlog=0"]
    start_pipeline()
    send_100ms_apart(lines)
    send_100ms_apart([correction("B")])
    expect forwarded() == [correction("B")]
    expect final_totals() == totals(forwarded: 1, corrections: 1, duplicates: 2, superseded: 1)
  })
}

test "after a restart, a report is known however its time and its line ending are written" {
  with_state(() => {
    start_pipeline()
    lines: List<Text> = [original("A"), "COR A 2027-01-06T08:50:00+01:00 temp=7.5"]
    send_100ms_apart(lines)
    expect forwarded() == lines
    send_sigterm()
    close_pipeline()

    expect restart() == ["info: restored ring=1 backlog=0"]
    start_pipeline()
    send_100ms_apart([original("A"), "COR A 2027-01-06T07:50:00.000Z temp=7.5\r\n"])
    expect forwarded() == []
    expect final_totals() == totals(duplicates: 1, superseded: 1)
  })
}

// Starts and stops the collector on the folder, and returns the last key that was saved there.
fn key_after_a_run(folder: Str) -> [u8; 16] {
  _ = restart(folder: folder)
  send_sigterm()
  var key: [u8; 16]? = none
  wal.read("./{folder}", "state", record => {
    batch = bytes.try_decode<Batch>(record) else return false
    if batch.start is some(start) { key = start.key }
    true
  }) catch _ {
    panic("the folder couldn't be read")
  }

  key else panic("no key was saved")
}

test "each folder has its own key, and keeps it" {
  with_state(() => {
    keys = ["one", "other"].map(key_after_a_run)
    expect keys[0] != keys[1]
    expect ["one", "other"].map(key_after_a_run) == keys
  })
}

test "kept reports go ahead of new ones, and all but the first count toward the limits" {
  with_state(["--backlog", "2"], () => {
    kept = keep_four()
    expect restart(["--backlog", "2"]) == ["info: restored ring=3 backlog=4"]
    send_100ms_apart([original("D"), correction("B"), correction("C")])
    start_pipeline()
    expect forwarded() == kept + [correction("B")]
    expect final_totals() == totals(forwarded: 1, corrections: 1, dropped: 2)
    expect restart(["--backlog", "2"]) == ["info: restored ring=3 backlog=0"]
  })
}

test "a backlog that's too small is refused, and a ring that's too small is evicted" {
  with_state(["--backlog", "2"], () => {
    kept = keep_four()
    since = checkpoint()
    expect restart(["--backlog", "1", "--capacity", "1"])
      == ["error: the saved reports don't fit: the smallest --backlog that fits is 2"]
    expect since.exit_codes() == [2]

    expect restart(["--backlog", "2", "--capacity", "1"]) == ["info: restored ring=1 backlog=4"]
    start_pipeline()
    expect forwarded() == kept
    send_100ms_apart([original("C")])
    expect final_totals() == totals(duplicates: 1)
  })
}

test "a smaller ring keeps the latest observations" {
  with_state(() => {
    start_pipeline()
    a = "OBS A 2027-01-06T07:50:00Z temp=75"
    b = "OBS B 2027-01-06T07:30:00Z temp=75"
    c = "OBS C 2027-01-06T07:40:00Z temp=75"
    send_100ms_apart([a, b, c])
    expect forwarded() == [a, b, c]
    send_sigterm()
    close_pipeline()
    expect restart(["--capacity", "2"]) == ["info: restored ring=2 backlog=0"]
    start_pipeline()
    send_100ms_apart([a, c, b])
    expect forwarded() == [b]
    expect final_totals() == totals(forwarded: 1, duplicates: 2)
  })
}

test "a start that can't listen loses nothing, and isn't a crash" {
  with_state(() => {
    send_100ms_apart(three_reports)
    send_sigterm()

    since = checkpoint()
    rival = net.listen_udp("127.0.0.1", 8090) catch _ { panic("the port isn't free") }
    expect restart(["--capacity", "1"]) is [line] and line.contains("can't listen")
    expect since.exit_codes() == [1]
    Udp.close(rival)

    start_pipeline()
    expect restart() == ["info: restored ring=3 backlog=3"]
    expect forwarded() == three_reports
  })
}

test "a failed socket keeps the backlog too, and the exit code is 1" {
  with_state(() => {
    since = checkpoint()
    send_and_break_socket(original("A"))
    wait(5s)
    expect since.was_logged("kept for the next start count=1") and since.exit_codes() == [1]
    expect restart() == ["info: restored ring=1 backlog=1"]
  })
}

test "at a stop with a stalled pipeline, each report is either in transit or kept" {
  with_state(() => {
    lines = List.filled_by(200, i => original("S{i}").pad_end(4000, 'x'))
    start_pipeline()
    send_from("a", original("first"))
    expect forwarded() == [original("first")]
    for some_lines in lines.chunks(10) { try_send_and_wait_1s(some_lines) }

    // Of the 16 whole lines in transit, the pipeline's machine has acknowledged 8. Part of the 17th
    // has been written too.
    since = checkpoint()
    send_sigterm()
    expect since.was_logged("left unsent count=8") and since.exit_codes() == [1]
    expect since.was_logged("kept for the next start count=184")

    close_pipeline()
    expect restart() == ["info: restored ring=201 backlog=184"]
    start_pipeline()
    expect forwarded() == lines[16..]
  })
}

type Site = Int where 0 <= it <= 3
type Happening = report(is_correction: Bool, site: Site, minute: Bool) | stop_and_start
type Story = List<Happening> where it.size <= 12

// Plays the story with the pipeline down, in a new folder. Returns what the log said of its
// datagrams, and what the pipeline then got.
fn play(
  story: Story,
  folder: Str,
  limit: SmallBacklog,
  has_restarts: Bool,
) -> (List<Text>, List<Text>) {
  backlog = "{limit}"
  options: List<Str> = ["--backlog", backlog, "--capacity", "3"]
  _ = restart(options, folder)
  since = checkpoint()
  for happening in story {
    match happening {
      :report(is_correction, site, is_later) => {
        kind = if is_correction { "COR" } else { "OBS" }
        send_from("a", "{kind} S{site} 2027-01-06T07:5{if is_later { 1 } else { 0 }}:00Z temp=75")
      }
      :stop_and_start => if has_restarts { _ = restart(options, folder) }
    }
  }

  send_from("a", original("last"))  // The pipeline gets at least one line, so there's a connection.
  start_pipeline()
  received = forwarded()
  close_pipeline()
  verdicts = since.log_lines().filter(line => line.contains("report="))
  (
    verdicts.map(line => "{line.cut_text(" from=").0}: {line.cut_text("report=").1 else ""}"),
    received,
  )
}

test "stopping and starting changes nothing that's decided or sent" (
  story: Story,
  limit: SmallBacklog,
) {
  with_state(() => {
    expect play(story, "one", limit, has_restarts: true)
      == play(story, "other", limit, has_restarts: false)
  })
}
