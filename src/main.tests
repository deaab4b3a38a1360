// These tests run the real main on a simulated network and clock. Its date is 2027-03-01, just
// after 09:00 UTC.
import server/scenarios { checkpoint, send_sigterm, udp_connect_to, write_bytes }

with scenarios

const heathrow = "OBS EGLL 2027-03-01T08:50:00Z temp=7.5"

fn with_collector(scene: fn()) {
  scenarios.run(main, settings: ["--listen", "127.0.0.1:8090"], scene)
}

// Sends one datagram from the named station, which never gets a reply.
fn send(station: Str, datagram: [u8]) {
  udp_connect_to(station, 8090)
  expect write_bytes(station, datagram, 10ms).end is :gave_up
}

test "malformed datagrams are counted and logged" {
  with_collector(() => {
    since = checkpoint()
    send("a", "hello\nthere")
    send("a", heathrow)
    send("a", heathrow.pad_end(60_000, 'x'))
    expect since.was_logged(`reason="not_text" begins="hello\x0athere" bytes=11 count=1`)
    expect since.was_logged("bytes=60000 count=2")

    send_sigterm()
    expect since.was_logged("totals reports=1 malformed=2")
    expect since.exit_codes() == [0]
  })
}
