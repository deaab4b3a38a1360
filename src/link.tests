import fake_net

with fake_net

test "a cancel while replies are being discarded isn't taken for the connection's end" {
  listener = net.listen("127.0.0.1", 9000)
  link = Link.open(settings.parse_peer("127.0.0.1:9000") else panic("that's an address"))
  :ok(pipeline) = listener.next_client() else panic("the collector didn't connect")
  pipeline.add("ok\n")
  _ = tasks.sleep(1s)
  expect not tasks.limit_waits(0s, () => link.has_ended())
}
