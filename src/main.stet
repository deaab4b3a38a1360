// collector --listen HOST:PORT --forward HOST:PORT [--capacity REPORTS] [--backlog REPORTS]
//           [--max-age HOURS] [--state FOLDER]
//
// Receives weather reports over UDP, and forwards each one once over TCP. It never replies to a
// station, since a sender's address can be forged.

must only panic explicitly

import cli
import logging
import net
import serving
import settings
import tasks
import ./backlog { Limit, Queue }
import ./collector { Collector, MaxAge }
import ./fingerprint { SecretKey }
import ./journal { Journal, Ledger }
import ./link
import ./losses
import ./pipeline { Backlog }
import ./ring { Capacity }
import ./state
import ./summary

// No report gets past the collector's rules.
claim never uses pipeline.forward except [Collector.receive]
claim never uses Backlog except [pipeline.forward, pipeline.close_backlog, pipeline.deliver]
claim never uses Backlog.offer except [pipeline.forward]
claim never uses link.Link.write_line except [pipeline.deliver]

// Only the disk's word lets a line be sent.
claim never uses link.Link.write_line except [pipeline.send]
claim never uses Journal.confirm except [state.save_changes]

// Nothing is sent to a station.
claim never uses Udp.reply
claim never uses Udp.send

// No datagram is larger. With a smaller limit, a long one would be dropped before it was counted.
const max_udp_size = 65_536

// More datagrams than the socket's buffer holds. Without a limit, a flood could hold off a
// shutdown.
const max_waiting_datagrams = 10_000

// How long the backlog has to reach the pipeline, once the collector has stopped receiving.
const shutdown_timeout = 4s

// Receives weather reports over UDP, and forwards each one once over TCP.
data Options {
  listen: net.Address,  // where stations send their reports
  forward: settings.Peer,  // where the ingest pipeline listens
  capacity: Capacity = 100_000,  // how many reports the ring remembers
  backlog: Limit = 100_000,  // how many reports may wait, or twice that for a correction
  max_age: MaxAge?,  // how many hours old an original may be when it arrives
  state: cli.File?,  // the folder that keeps the ring, the key and the backlog across restarts
}

Options is cli.Cli { max_age as "--max-age HOURS", state as "--state FOLDER" }

fn hand_over(datagram: [u8], sender: net.Peer, edit collector: Collector) {
  collector.receive(datagram, sender.endpoint()?.text() else "unknown", Clock.now())
}

// Returns true if it was canceled, and false if the socket failed.
fn receive_datagrams(socket: net.Socket, edit collector: Collector) -> Bool {
  var datagram = List<u8>()
  datagram.reserve(max_udp_size + 1)
  loop {
    datagram.clear()
    match Udp.receive(socket, edit datagram, max_udp_size) {
      :ok(_, sender) => hand_over(datagram, sender, edit collector)
      :refused | :timed_out => {}
      :canceled => return true
      :closed | :malformed => return false
    }
  }
}

// Receives the datagrams that have already arrived. Returns false if the socket failed.
fn empty_socket(socket: net.Socket, edit collector: Collector) -> Bool {
  for _ in 0..max_waiting_datagrams {
    var datagram = List<u8>()
    match Udp.receive_now(socket, edit datagram, max_udp_size) {
      :ok(_, sender) => hand_over(datagram, sender, edit collector)
      :empty | :refused => break
      :closed => return false
    }

    _ = tasks.sleep(0s)  // This lets the backlog be delivered meanwhile.
  }

  true
}

fn wait_for_stop() {
  _ = tasks.race(
    () => Signal.wait_for_term(),
    () => journal.failed.wait_until(forever, () => Journal.has_failed()),
  )
}

// Receives until it's told to stop, and then gives the backlog time to empty. Returns whether the
// socket lasted, and how many datagrams had been lost there when it stopped receiving.
fn collect(socket: net.Socket, edit collector: Collector) -> (Bool, Int) {
  // No failure of the socket passes for a clean stop.
  claim result.0
    == not (Udp.receive returned :closed | :malformed or Udp.receive_now returned :closed)
  claim result.0 or logging.error called

  (was_told_to_stop, _, lost_earlier) = tasks.race(
    () => receive_datagrams(socket, edit collector),
    wait_for_stop,
    () => losses.watch(socket),
  )
  has_stopped_cleanly = was_told_to_stop and empty_socket(socket, edit collector)
  if not has_stopped_cleanly { logging.error("the socket failed") }
  lost = losses.count(socket, lost_earlier)

  pipeline.close_backlog()
  _ = tasks.sleep(shutdown_timeout)  // This is canceled as soon as the backlog has been delivered.
  (has_stopped_cleanly, lost)
}

// Returns once it's canceled. SIGHUP does no harm before or after that either, since a program that
// uses `Reload` catches it from `serving.begin` on.
fn log_hangups() {
  var seen = 0
  while not tasks.is_canceled() {
    if Reload.wait(seen) is :again(total) {
      logging.info("ignored SIGHUP")
      seen = total
    }
  }
}

data Outcome {
  has_stopped_cleanly: Bool,  // The socket lasted.
  lost: Int,                  // datagrams that the system dropped at the socket
  undelivered: Int,           // lines that weren't sent, or are still in transit
}

fn serve(
  socket: net.Socket,
  options: Options,
  edit collector: Collector,
  first_line: Frozen<Text>? = none,
) -> Outcome {
  port = LocalPort.of_socket(socket) else panic("an open UDP socket has a port")
  Console.line("listening on {options.listen.line_with_port(port)}")
  ((has_stopped_cleanly, lost), undelivered, _) = tasks.race(
    () => collect(socket, edit collector),
    () => pipeline.deliver(options.forward, first_line),
    log_hangups,
  )
  Outcome { has_stopped_cleanly, lost, undelivered }
}

fn run_in_memory(options: Options) -> u8 {
  socket = net.listen_udp(options.listen.host, options.listen.port)
  var collector = Collector.new(SecretKey.random(), options.capacity, options.max_age)
  with Backlog = Queue.new(options.backlog) {
    Outcome { has_stopped_cleanly, lost, undelivered } = serve(socket, options, edit collector)
    summary.publish(collector.totals, lost, undelivered)
    if has_stopped_cleanly and undelivered == 0 { 0 } else { 1 }
  }
}

// Nothing is saved until the backlog fits and the socket is open, so a refusal loses nothing.
fn run_with_state(options: Options, path: Path) -> u8 {
  folder = state.open(path, options.capacity) else return 1
  var image = folder.restored()
  (ring_size, backlog_size) = (image.ring.size(), image.lines.size)
  first_line = image.lines.pop_front()?.line
  smallest = backlog.smallest_limit(image.lines)
  queue = Queue.restore(options.backlog, take image.lines) else {
    logging.log(
      :error,
      "the saved reports don't fit: the smallest --backlog that fits is {smallest}",
    )
    return 2
  }

  socket = net.listen_udp(options.listen.host, options.listen.port)
  var collector =
    Collector.restore(SecretKey.from_saved(image.key), take image.ring, options.max_age)
  with Backlog = take queue, Journal = Ledger.new(backlog_size) {
    Outcome { has_stopped_cleanly, lost, undelivered } = folder.save_during(() => {
      logging.log(:info, "restored", numbers: [("ring", ring_size), ("backlog", backlog_size)])
      serve(socket, options, edit collector, first_line)
    }) else return 1

    in_transit = undelivered - Journal.unsent()
    kept = if Journal.has_failed() { 0 } else { Journal.unsent() }
    summary.publish(collector.totals, lost, in_transit, kept)
    if has_stopped_cleanly and in_transit == 0 and not Journal.has_failed() { 0 } else { 1 }
  }
}

// The exit code is 2 for a bad option, and 1 for any other failure.
fn main() -> u8 {
  options = cli.read<Options>("collector")
  _serving = serving.begin()
  match options.state {
    some(folder) => run_with_state(options, folder.path())
    none => run_in_memory(options)
  }
}
