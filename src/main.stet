// collector --listen HOST:PORT --forward HOST:PORT [--capacity REPORTS] [--backlog REPORTS]
//           [--max-age HOURS] [--state FOLDER]
//
// Receives weather reports over UDP, and forwards each one once over TCP. It never replies to a
// station, since a sender's address can be forged.

must only panic explicitly

import cli
import logging
import net
import serving
import settings
import tasks
import ./backlog { Limit, Queue }
import ./collector { Collector, MaxAge, Totals }
import ./fingerprint { SecretKey }
import ./journal { Journal, Ledger }
import ./link
import ./losses
import ./pipeline { Backlog }
import ./ring { Capacity }
import ./saver
import ./state
import ./summary { Summary }

// No report gets past the collector's rules.
claim never uses pipeline.forward except [Collector.receive]
claim never uses Backlog except [pipeline.forward, pipeline.close_backlog, pipeline.deliver]
claim never uses Backlog.offer except [pipeline.forward]
claim never uses link.Link.write_line except [pipeline.deliver]

// Only the disk's word lets a line be sent.
claim never uses link.Link.write_line except [pipeline.send]
claim never uses Journal.confirm except [saver.save_changes]

// Nothing is sent to a station.
claim never uses Udp.reply
claim never uses Udp.send

// No datagram is larger. With a smaller limit, a long one would be dropped before it was counted.
const max_udp_size = 65_536

// More datagrams than the socket's buffer holds. Without a limit, a flood could hold off a
// shutdown.
const max_waiting_datagrams = 10_000

// How long the backlog has to reach the pipeline, once the collector has stopped receiving.
const shutdown_timeout = 4s

// Receives weather reports over UDP, and forwards each one once over TCP.
data Options {
  listen: net.Address,  // where stations send their reports
  forward: settings.Peer,  // where the ingest pipeline listens
  capacity: Capacity = 100_000,  // how many reports the ring remembers
  backlog: Limit = 100_000,  // how many reports may wait, or twice that for a correction
  max_age: MaxAge?,  // how many hours old an original may be when it arrives
  state: cli.File?,  // the folder that keeps the ring, the key and the backlog across restarts
}

Options is cli.Cli { max_age as "--max-age HOURS", state as "--state FOLDER" }

fn hand_over(datagram: [u8], sender: net.Peer, edit collector: Collector) {
  collector.receive(datagram, sender.endpoint()?.text() else "unknown", Clock.now())
}

// Returns true if it was canceled, and false if the socket failed.
fn receive_datagrams(socket: net.Socket, edit collector: Collector) -> Bool {
  var datagram = List<u8>()
  datagram.reserve(max_udp_size + 1)
  loop {
    datagram.clear()
    match Udp.receive(socket, edit datagram, max_udp_size) {
      :ok(_, sender) => hand_over(datagram, sender, edit collector)
      :refused | :timed_out => {}
      :canceled => return true
      :closed | :malformed => return false
    }
  }
}

// Receives the datagrams that have already arrived. Returns false if the socket failed.
fn empty_socket(socket: net.Socket, edit collector: Collector) -> Bool {
  for _ in 0..max_waiting_datagrams {
    var datagram = List<u8>()
    match Udp.receive_now(socket, edit datagram, max_udp_size) {
      :ok(_, sender) => hand_over(datagram, sender, edit collector)
      :empty | :refused => break
      :closed => return false
    }

    _ = tasks.sleep(0s)  // This lets the backlog be delivered meanwhile.
  }

  true
}

fn wait_for_stop() {
  _ = tasks.race(
    () => Signal.wait_for_term(),
    () => journal.failed.wait_until(forever, () => Journal.has_failed()),
  )
}

// How the socket fared, up to when the collector stopped receiving.
data Reception { has_failed: Bool, lost_datagrams: Int }

// Receives until it's told to stop, and then gives the backlog time to empty.
fn collect(socket: net.Socket, edit collector: Collector) -> Reception {
  // No failure of the socket passes for a clean stop.
  claim result.has_failed
    == (Udp.receive returned :closed | :malformed or Udp.receive_now returned :closed)
  claim if result.has_failed { logging.error called }

  (was_told_to_stop, _, lost_earlier) = tasks.race(
    () => receive_datagrams(socket, edit collector),
    wait_for_stop,
    () => losses.watch(socket),
  )
  has_failed = not (was_told_to_stop and empty_socket(socket, edit collector))
  if has_failed { logging.error("the socket failed") }
  lost_datagrams = losses.count(socket, lost_earlier)

  pipeline.close_backlog()
  _ = tasks.sleep(shutdown_timeout)  // This is canceled as soon as the backlog has been delivered.
  Reception { has_failed, lost_datagrams }
}

// Returns once it's canceled. SIGHUP does no harm before or after that either, since a program that
// uses `Reload` catches it from `serving.begin` on.
fn log_hangups() {
  var seen = 0
  while not tasks.is_canceled() {
    if Reload.wait(seen) is :again(total) {
      logging.info("ignored SIGHUP")
      seen = total
    }
  }
}

// `undelivered` counts the lines that are unwritten, or still in transit.
data Outcome { reception: Reception, undelivered: Int }

fn serve(
  socket: net.Socket,
  options: Options,
  edit collector: Collector,
  first_line: Frozen<Text>? = none,
) -> Outcome {
  port = LocalPort.of_socket(socket) else panic("an open UDP socket has a port")
  Console.line("listening on {options.listen.line_with_port(port)}")
  (reception, undelivered, _) = tasks.race(
    () => collect(socket, edit collector),
    () => pipeline.deliver(options.forward, first_line),
    log_hangups,
  )
  Outcome { reception, undelivered }
}

// What a run with --state has, beside its collector and its backlog.
data Restored {
  folder: state.Folder,
  first_line: Frozen<Text>?,  // the one that the last run was sending
  ring_size: Size,
  backlog_size: Size,
}

// Returns none if the folder can't be written.
fn serve_and_save(
  socket: net.Socket,
  options: Options,
  edit collector: Collector,
  take restored: Restored,
) -> Outcome? {
  Restored { folder, first_line, ring_size, backlog_size } = take restored
  saver.save_during(folder, () => {
    logging.log(:info, "restored", numbers: [("ring", ring_size), ("backlog", backlog_size)])
    serve(socket, options, edit collector, first_line)
  })
}

// Call this once saving has ended. Without --state, the journal counts no lines, so all that are
// undelivered are unsent.
fn summarize(totals: Totals, outcome: Outcome) -> Summary {
  require outcome.undelivered >= 0

  Summary {
    totals,
    lost_datagrams: outcome.reception.lost_datagrams,
    unsent: outcome.undelivered - Journal.unwritten(),
    kept: Journal.kept(),
    has_failed: outcome.reception.has_failed or Journal.has_failed(),
  }
}

// Nothing is saved until the socket is open, so a start that can't listen loses nothing.
fn run(
  options: Options,
  take collector: Collector,
  take queue: Queue,
  take restored: Restored? = none,
) -> u8 {
  socket = net.listen_udp(options.listen.host, options.listen.port)
  ledger = if restored is some(saved) { Ledger.new(saved.backlog_size) } else { Ledger.off() }
  with Backlog = take queue, Journal = take ledger {
    outcome = match take restored {
      some(saved) => serve_and_save(socket, options, edit collector, saved) else return 1
      none => serve(socket, options, edit collector)
    }

    ending = summarize(collector.totals, outcome)
    ending.publish()
    ending.exit_code()
  }
}

// Nothing is saved until the backlog fits, so a refusal loses nothing.
fn restore_and_run(options: Options, path: Path) -> u8 {
  folder = state.open(path, options.capacity) else return 1
  var image = folder.restored()
  (ring_size, backlog_size) = (image.ring.size(), image.lines.size)
  first_line = image.lines.pop_front()?.line
  smallest = backlog.smallest_limit(image.lines)
  queue = Queue.restore(options.backlog, take image.lines) else {
    logging.log(
      :error,
      "the saved reports don't fit: the smallest --backlog that fits is {smallest}",
    )
    return 2
  }

  collector = Collector.restore(SecretKey.from_saved(image.key), take image.ring, options.max_age)
  run(options, collector, queue, Restored { folder, first_line, ring_size, backlog_size })
}

// The exit code is 2 for a bad option, and 1 for any other failure.
fn main() -> u8 {
  options = cli.read<Options>("collector")
  _serving = serving.begin()
  if options.state is some(folder) { return restore_and_run(options, folder.path()) }
  collector = Collector.new(SecretKey.random(), options.capacity, options.max_age)
  run(options, collector, Queue.new(options.backlog))
}
