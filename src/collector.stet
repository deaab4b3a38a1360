// Decides what becomes of each datagram, and counts and logs it.
import logging
import ./report

// This much of a malformed datagram is logged.
const excerpt_size = 80

pub data Totals { reports: Int = 0, malformed: Int = 0 }

pub type Collector { pub readonly totals: Totals }

pub fn Collector.new() -> Collector { Collector { totals: Totals {} } }

pub fn Collector.receive(edit self, datagram: [u8], sender: Str) {
  _ = report.parse(datagram) catch reason {
    @totals.malformed += 1
    return log_malformed(datagram, sender, reason, @totals.malformed)
  }

  @totals.reports += 1
}

fn log_malformed(datagram: [u8], sender: Str, reason: report.Malformed, count: Int) {
  excerpt = datagram.first_items(excerpt_size).utf8_lossy()
  logging.log(
    :warn,
    "malformed datagram",
    fields: [("from", "{sender}"), ("reason", "{reason.name}"), ("begins", "{excerpt}")],
    numbers: [("bytes", datagram.size), ("count", count)],
  )
}

pub fn Totals.log(self) {
  logging.log(:info, "totals", numbers: [("reports", @reports), ("malformed", @malformed)])
}
