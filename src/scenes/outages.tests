// What waits in the backlog while the pipeline is down, and what finds no room there.
import tasks
import server/scenarios { checkpoint, send_sigterm, wait, write_bytes }
import ./steps {
  SmallBacklog, close_pipeline, correction, final_totals, forwarded, gatwick, heathrow, original,
  send_100ms_apart, send_from, stansted, start_pipeline, totals, with_collector,
}

with scenarios

fn overfill_and_correct() {
  send_100ms_apart([original("A"), original("B"), original("C"), original("D")])
  send_100ms_apart([correction("A"), correction("A"), correction("A")])
}

test "reports wait for the pipeline, as far as the backlog has room" {
  with_collector(["--backlog", "1"], () => {
    since = checkpoint()
    send_from("a", heathrow)  // This one is being sent, so it has left the backlog.
    send_from("b", "{gatwick}\r\n")
    send_from("c", stansted)
    expect since.was_logged("the pipeline is unreachable")
    expect since.was_logged("the backlog is full")

    start_pipeline()
    expect forwarded() == [heathrow, gatwick]

    // The dropped report wasn't remembered, so its next copy gets through.
    send_from("c", stansted)
    expect forwarded() == [stansted]
  })
}

test "an outage is logged once when it begins, and once when it ends" {
  with_collector(() => {
    since = checkpoint()
    send_100ms_apart([heathrow, gatwick])
    wait(10s)
    start_pipeline()
    expect forwarded() == [heathrow, gatwick]
    _ = tasks.all(
      () => send_sigterm(),
      () => {
        wait(100ms)
        close_pipeline()
      },
    )

    [began, ended, last_line] = since.log_lines() else panic("the log doesn't have three lines")
    expect began.starts_with("warn: the pipeline is unreachable error=")
    expect ended == "info: the pipeline is reachable again"
    expect last_line == "info: totals {totals(forwarded: 2)}" and since.exit_codes() == [0]
  })
}

test "a pipeline that has been down for long is tried again within 2 seconds" {
  with_collector(() => {
    send_from("a", heathrow)
    wait(each(1m, 61s, 10m) + 250ms * each(0..8), jumps: 10_000)
    start_pipeline()
    expect write_bytes("pipeline", "", 2100ms).bytes() == "{heathrow}\n".bytes
  })
}

test "a correction gets past a backlog that's full of originals" {
  with_collector(["--backlog", "2"], () => {
    overfill_and_correct()
    start_pipeline()
    expect forwarded() == [original("A"), original("B"), original("C"), correction("A")]
    expect final_totals() == totals(forwarded: 4, corrections: 1, duplicates: 2, dropped: 1)
  })
}

test "a correction that finds twice the backlog waiting is dropped, and leaves the ring alone" {
  with_collector(["--backlog", "2"], () => {
    taken = [original("A"), original("B"), original("C"), correction("A"), correction("B")]
    send_100ms_apart(taken)
    since = checkpoint()
    send_100ms_apart([correction("C")])
    expect since.log_lines() is [line]
      and line.starts_with("error: dropped a report, as the backlog is full")
      and line.ends_with("report=\"{correction("C")}\"")

    start_pipeline()
    expect forwarded() == taken
    send_100ms_apart([original("C")])
    expect since.was_logged("absorbed a duplicate")
    send_100ms_apart([correction("C")])
    expect forwarded() == [correction("C")]
    expect final_totals() == totals(forwarded: 6, corrections: 3, duplicates: 1, dropped: 1)
  })
}

test "a correction gets past a full backlog even if the ring doesn't hold its original" {
  with_collector(["--backlog", "2"], () => {
    taken = [original("A"), original("B"), original("C"), correction("D")]
    send_100ms_apart(taken)
    send_100ms_apart([original("D"), original("E")])
    start_pipeline()
    expect forwarded() == taken
    expect final_totals() == totals(forwarded: 4, corrections: 1, superseded: 1, dropped: 1)
  })
}

test "waiting corrections count toward the limit for originals" {
  with_collector(["--backlog", "2"], () => {
    send_100ms_apart([original("A"), correction("A"), correction("B"), original("C")])
    start_pipeline()
    expect forwarded() == [original("A"), correction("A"), correction("B")]
    expect final_totals() == totals(forwarded: 3, corrections: 2, dropped: 1)
  })
}

test "a correction that got past a full backlog counts as unsent at shutdown" {
  with_collector(["--backlog", "2"], () => {
    overfill_and_correct()
    since = checkpoint()
    expect final_totals() == totals(forwarded: 4, corrections: 1, duplicates: 2, dropped: 1)
    expect since.log_lines().has("error: reports were left unsent count=4")
    expect since.exit_codes() == [1]
  })
}

test "the largest backlog is allowed, and takes both kinds of report" {
  with_collector(["--backlog", "1000000000"], () => {
    lines = [original("A"), original("B"), correction("A")]
    send_100ms_apart(lines)
    start_pipeline()
    expect forwarded() == lines
  })
}

type Arrival = new_original | correction_of_previous | correction_of_unseen
type Outage = List<Arrival> where it.size <= 12

// No two of these are copies, and no original follows its correction.
fn Arrival.line(self, number: Int) -> Text {
  match self {
    :new_original => original("S{number}")
    :correction_of_previous => "{correction("S{number - 1}")} revision={number}"
    :correction_of_unseen => correction("S{number}")
  }
}

test "in any outage, originals have the backlog's room and corrections twice that" (
  limit: SmallBacklog,
  outages: [Outage; 2],
) {
  with_collector(["--backlog", "{limit}"], () => {
    var sent_count = 0, taken_count = 0
    for outage in outages {
      var taken = List<Text>()
      for arrival in outage {
        line = arrival.line(sent_count)
        send_from("a", line)
        sent_count += 1
        waiting = max(taken.size - 1, 0)  // The first is being sent.
        if waiting < (if arrival is :new_original { limit } else { 2 * limit }) { taken.push(line) }
      }

      start_pipeline()
      received = forwarded()
      close_pipeline()
      expect received == taken
      taken_count += taken.size

      // However many originals there were, they haven't cost the first corrections their place.
      expect received.count(line => line.starts_with("COR"))
        >= min(outage.count(arrival => arrival is not :new_original), limit)
    }

    logged = final_totals()
    expect logged.starts_with("forwarded={taken_count} ")
    expect logged.ends_with(" dropped={sent_count - taken_count} stale=0")
  })
}
