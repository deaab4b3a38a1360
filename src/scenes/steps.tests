// What the scenes share. A scene runs the real main on a simulated network, disk and clock. Its
// date is 2027-03-01, just after 09:00 UTC.
import server/scenarios { checkpoint, listen_at, send_sigterm, udp_connect_to, wait, write_bytes }
import ../main

// Reports

pub const heathrow = "OBS EGLL 2027-03-01T08:50:00Z temp=7.5"
pub const gatwick = "OBS EGKK 2027-03-01T08:50:00Z temp=7.5"
pub const corrected = "COR EGLL 2027-03-01T08:50:00Z temp=5.7"
pub const stansted = "OBS EGSS 2027-03-01T08:50:00Z temp=6"
pub const three_reports: List<Text> = [heathrow, gatwick, stansted]

pub fn original(station: Str) -> Text { "OBS {station} 2027-01-06T07:50:00Z temp=75" }
pub fn correction(station: Str) -> Text { "COR {station} 2027-01-06T07:50:00Z temp=7.5" }

// The collector

pub type SmallBacklog = Int where 1 <= it <= 3

pub fn arguments(options: [Str]) -> List<Str> {
  addresses: List<Str> = ["--listen", "127.0.0.1:8090", "--forward", "127.0.0.1:9000"]
  addresses + options
}

// The pipeline is down until the scene calls `start_pipeline`.
pub fn with_collector(options: [Str] = [], scene: fn()) {
  scenarios.run(main.main, settings: arguments(options), scene)
}

pub fn with_state(options: [Str] = [], scene: fn()) {
  with_collector(["--state", "state"] + options, scene)
}

// Stops the collector if it's running, and starts it with just these options.
pub fn start_collector(options: [Str] = []) {
  scenarios.start(arguments(options).map(word => copy word))
}

// Starts the collector on the folder with just these other options, whatever it had before.
// Returns what it logged at first, apart from an unreachable pipeline.
pub fn restart(options: [Str] = [], folder: Str = "state") -> List<Text> {
  since = checkpoint()
  start_collector(["--state", folder] + options)
  wait(100ms)
  since.log_lines().filter(line => not line.contains("unreachable"))
}

// Sends four reports and stops the collector, which has `--state`, `--backlog 2` and no pipeline.
// Returns the reports.
pub fn keep_four() -> List<Text> {
  lines = [original("A"), original("B"), original("C"), correction("A")]
  send_100ms_apart(lines)
  since = checkpoint()
  send_sigterm()
  expect since.log_lines().has("info: reports were kept for the next start count=4")
  expect not since.was_logged("unsent") and since.exit_codes() == [0]
  lines
}

// Stops the collector, and returns the totals that its log ends with.
pub fn final_totals() -> Text {
  since = checkpoint()
  send_sigterm()
  last_line = since.log_lines().last() else panic("the collector logged nothing")
  last_line.strip_prefix("info: totals ") else panic("the log didn't end with the totals")
}

// The totals as the log spells them. Those that aren't given are 0.
pub fn totals(
  forwarded: Int = 0,
  corrections: Int = 0,
  duplicates: Int = 0,
  superseded: Int = 0,
  malformed: Int = 0,
  dropped: Int = 0,
  stale: Int = 0,
) -> Text {
  "forwarded={forwarded} corrections={corrections} duplicates={duplicates} "
    + "superseded={superseded} malformed={malformed} dropped={dropped} stale={stale}"
}

// The stations

// Each named radio has its own address. It listens for 10 ms, and must get no reply.
pub fn send_from(radio: Str, datagram: [u8]) {
  udp_connect_to(radio, 8090)
  expect write_bytes(radio, datagram, 10ms).end is :gave_up
}

pub fn send_100ms_apart(datagrams: [Text]) {
  for datagram in datagrams {
    send_from("a", datagram)
    wait(90ms)
  }
}

// No time passes, so the collector has handled none of them when this returns.
pub fn send_at_one_instant(datagrams: [Text]) {
  :ok(radio) = Udp.connect("127.0.0.1", 8090) else panic("there's no UDP socket")
  for datagram in datagrams { expect Udp.write(radio, datagram) is :sent }
}

// These go at one instant too, but the collector may be down and the network may be failing.
pub fn try_send_and_wait_1s(datagrams: [Text]) {
  :ok(radio) = Udp.connect("127.0.0.1", 8090) else return
  for datagram in datagrams { _ = Udp.write(radio, datagram) }
  wait(1s)
}

// The collector is already waiting for this datagram, so it's the wait after it that fails.
pub fn send_and_break_socket(datagram: Str) {
  Udp.receive.answer_next(each(:closed, :malformed))
  send_at_one_instant([datagram])
}

// The pipeline

pub fn start_pipeline() { listen_at("pipeline", 9000) }

pub fn close_pipeline() { scenarios.close("pipeline") }

// Returns the lines that have reached the pipeline since the last call.
pub fn forwarded() -> List<Text> {
  write_bytes("pipeline", "", 3s).bytes().utf8_lossy().lines().map(line => copy line)
}
