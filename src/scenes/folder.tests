// Which folders --state refuses, and how it keeps their files private.
import file_details
import server/scenarios { checkpoint, send_sigterm, wait }
import ./steps {
  close_pipeline, final_totals, forwarded, keep_four, original, restart, send_100ms_apart,
  start_pipeline, totals, try_send_and_wait_1s, with_state,
}

with scenarios

const exposed = "warn: the saved state was open to other users"

fn set_mode(path: Path, mode: Int) {
  file_details.chmod(path, mode) catch _ { panic("the mode couldn't be set") }
}

fn mode_of(path: Path) -> Int? {
  file_details.metadata(path, false)?.mode catch _ { none }
}

test "a folder that's in use or damaged is refused" {
  with_state(() => {
    second = scenarios.run_command("--listen 127.0.0.1:8091 --forward 127.0.0.1:9000 --state state")
    expect second.exit_code == 1 and second.stderr.contains("the state folder is in use")
    start_pipeline()
    send_100ms_apart([original("A")])
    expect forwarded() == [original("A")]
    send_sigterm()

    paths = ["state/state.0", "state/state.1", "state/state.end"]
    overwritten = paths.map(path => {
      "x".repeat(scenarios.read_file_bytes(path)?.size else panic("the file is missing"))
    })

    for i, path in paths { scenarios.write_file(path, overwritten[i]) }
    since = checkpoint()
    expect restart() is [line] and line.starts_with("error: the state folder is damaged")
    expect since.exit_codes() == [1]
    expect paths.filter_map(path => scenarios.read_file(path)) == overwritten
  })
}

test "a folder whose log has been emptied or removed isn't taken for a new one" {
  with_state(["--backlog", "2"], () => {
    _ = keep_four()
    is_removed = each(false, true)
    for path in ["state/state.0", "state/state.1"] {
      if is_removed { scenarios.remove_file(path) } else { scenarios.write_file(path, "") }
    }

    since = checkpoint()
    expect restart(["--backlog", "2"]) is [line]
      and line.starts_with("error: the state folder is damaged")
    expect since.exit_codes() == [1]
  })
}

test "a folder that can't be written is refused, and loses nothing" {
  with_state(["--backlog", "2"], () => {
    kept = keep_four()
    since = checkpoint()
    scenarios.set_disk_fault(each(:full, :error))
    _ = restart(["--capacity", "1"])
    wait(3s)
    expect since.log_lines().any(line => line.starts_with("error: the state folder can't be"))
    expect since.exit_codes() == [1] and not since.was_logged("restored")

    scenarios.set_disk_fault(:ok)
    expect restart(["--backlog", "2"]) == ["info: restored ring=3 backlog=4"]
    start_pipeline()
    expect forwarded() == kept
  })
}

test "a plain file is refused, and left as it was" {
  with_state(() => {
    scenarios.write_file("plain", "mine")
    set_mode("plain", 0o644)
    run = scenarios.run_command("--listen 127.0.0.1:8091 --forward 127.0.0.1:9000 --state plain")
    expect run.stderr.lines() is [line]
      and line.starts_with("error: the state folder can't be read or written")
    expect run.stdout == "" and run.exit_code == 1
    expect scenarios.read_file("plain") == "mine" and mode_of("plain") == 0o644
  })
}

test "a folder that's restored with looser modes has the collector's files made private" {
  with_state(() => {
    start_pipeline()
    send_100ms_apart([original("A")])
    expect forwarded() == [original("A")]
    send_sigterm()
    close_pipeline()

    own: List<Path> = ["state/state.0", "state/state.1", "state/state.end"]
    scenarios.write_file("state/notes.txt", "mine")
    set_mode("state", 0o755)
    for path in own + ["state/notes.txt"] { set_mode(path, 0o644) }
    expect restart() == [exposed, "info: restored ring=1 backlog=0"]
    expect own.all(path => mode_of(path) == 0o600)
    expect mode_of("state/notes.txt") == 0o644 and mode_of("state") == 0o755

    send_100ms_apart([original("A")])
    expect final_totals() == totals(duplicates: 1)
    expect restart() == ["info: restored ring=1 backlog=0"]
  })
}

test "a new folder on a disk that ignores modes is refused" {
  with_state(() => {
    send_sigterm()
    scenarios.main_host().edit_disk(disk => { disk.fixed_mode = 0o755 })
    since = checkpoint()
    expect restart(folder: "new").has(exposed)
    expect since.was_logged("error: the state folder can't be written")
    expect since.exit_codes() == [1] and not since.was_logged("restored")
  })
}

test "another's file that has the log's name keeps its mode" {
  with_state(() => {
    send_sigterm()
    scenarios.write_file("other/state.0", "someone's notes on the state of things\n".repeat(10))
    set_mode("other/state.0", 0o644)
    since = checkpoint()
    expect restart(folder: "other") is [line]
      and line.starts_with("error: the state folder is damaged")
    expect since.exit_codes() == [1] and mode_of("other/state.0") == 0o644
  })
}

type OthersRights = Int where 0 <= it <= 0o77
type Chmod = works | is_denied | does_nothing

test "whatever their modes, the collector's files are private before it runs, or it refuses" (
  rights: [OthersRights?; 4],
  has_crashed: Bool,
  chmod: Chmod,
) {
  with_state(() => {
    try_send_and_wait_1s([original("A")])
    if has_crashed { scenarios.kill() } else { send_sigterm() }
    scenarios.write_file("state/state.torn", "what an earlier crash cut short")
    scenarios.write_file("state/state.bak", "someone's copy")
    set_mode("state/state.bak", 0o666)

    var own = List<Path>(), was_open = false
    for i, name in ["0", "1", "end", "torn"] {
      path: Path = "state/state.{name}"
      if mode_of(path) is none { continue }
      set_mode(path, 0o600 + (rights[i] else 0))
      if (rights[i] else 0) > 0 { was_open = true }
      own.push(path)
    }

    is_refused = was_open and chmod is not :works
    if is_refused {
      FileControl.chmod_in.answer_next(if chmod is :is_denied { :failed(:denied) } else { :done })
    }

    saved = own.map(path => scenarios.read_file_bytes("{path}"))
    since = checkpoint()
    logged = restart()
    expect logged.count(line => line == exposed) == if was_open { 1 } else { 0 }
    if is_refused {
      expect since.was_logged("error: the state folder can't be written")
      expect since.exit_codes() == [1] and not since.was_logged("restored")
      expect own.map(path => scenarios.read_file_bytes("{path}")) == saved
      _ = restart()
    }

    expect since.was_logged("info: restored ring=1 backlog=1")
    expect own.all(path => mode_of(path) == 0o600) and mode_of("state/state.bak") == 0o666
  })
}
