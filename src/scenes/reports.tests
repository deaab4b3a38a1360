// Which reports are forwarded, and which are absorbed or malformed.
import tasks
import server/scenarios { checkpoint, send_sigterm, wait }
import ./steps {
  close_pipeline, corrected, final_totals, forwarded, gatwick, heathrow, send_from, start_collector,
  start_pipeline, totals, with_collector,
}

with scenarios

test "a report that's sent several times is forwarded once, from whichever address" {
  with_collector(() => {
    start_pipeline()
    since = checkpoint()
    send_from("a", heathrow)
    send_from("a", heathrow)
    send_from("b", gatwick)
    send_from("relay", "{heathrow}\n")
    expect forwarded() == [heathrow, gatwick]
    expect since.log_lines().count(line => line.contains("absorbed a duplicate")) == 2
    expect since.was_logged("report=\"{heathrow}\"")
  })
}

test "stations that resend at the same time each have their report forwarded once" {
  with_collector(() => {
    start_pipeline()
    _ = simulate(only: [], () => tasks.map_index(4, i => {
      for _ in 0..2 {
        send_from("radio-{i}", if i % 2 == 0 { heathrow } else { gatwick })
      }
    }))

    expect forwarded().sorted() == [gatwick, heathrow]
  })
}

test "a late correction is forwarded once, and a straggling original doesn't undo it" {
  with_collector(() => {
    start_pipeline()
    send_from("a", heathrow)
    wait(5m)
    since = checkpoint()
    for line in [corrected, heathrow, corrected] { send_from("a", line) }
    expect forwarded() == [heathrow, corrected]
    expect since.was_logged("forwarding a correction")
    expect since.was_logged("absorbed an original that has been corrected")

    expect final_totals() == totals(forwarded: 2, corrections: 1, duplicates: 1, superseded: 1)
  })
}

test "a correction that overtakes its original is forwarded in its place" {
  with_collector(() => {
    start_pipeline()
    for line in [corrected, heathrow] { send_from("a", line) }
    expect forwarded() == [corrected]
  })
}

test "a station can correct a correction, and then correct it back" {
  with_collector(() => {
    start_pipeline()
    lines = [heathrow, corrected, "COR EGLL 2027-03-01T08:50:00Z temp=5.8", corrected]
    for line in lines { send_from("a", line) }
    expect forwarded().join("\n") == lines.join("\n")
  })
}

test "a full ring forgets the oldest observation" {
  with_collector(["--capacity", "2"], () => {
    start_pipeline()
    oldest = "OBS EGLL 2027-03-01T07:50:00Z temp=6"
    for line in [heathrow, oldest, gatwick, heathrow, gatwick, oldest] { send_from("a", line) }
    expect forwarded() == [heathrow, oldest, gatwick, oldest]
  })
}

test "after a restart, a copy is forwarded again" {
  with_collector(() => {
    start_pipeline()
    send_from("a", heathrow)
    expect forwarded() == [heathrow]
    send_sigterm()
    close_pipeline()
    start_collector()
    start_pipeline()
    send_from("a", heathrow)
    expect forwarded() == [heathrow]
  })
}

test "a station whose clock is years ahead can't crowd the others out of the ring" {
  with_collector(["--capacity", "2"], () => {
    start_pipeline()
    for year in 2072..2075 {
      send_from("broken", "OBS EGSS {year}-03-01T08:50:00Z temp=6")
    }

    for line in [heathrow, gatwick, heathrow, gatwick] { send_from("a", line) }
    expect forwarded() == [heathrow, gatwick]
  })
}

test "malformed datagrams are counted and logged, and not forwarded" {
  with_collector(() => {
    start_pipeline()
    since = checkpoint()
    send_from("a", "hello\nthere")
    send_from("a", heathrow)
    send_from("a", heathrow.pad_end(60_000, 'x'))
    expect since.was_logged(`reason="not_text" begins="hello\x0athere" bytes=11 count=1`)
    expect since.was_logged("bytes=60000 count=2")
    expect forwarded() == [heathrow]

    expect final_totals() == totals(forwarded: 1, malformed: 2)
    expect since.exit_codes() == [0]
  })
}
