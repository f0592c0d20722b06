fn Relay.sent(edit self, pids: [Int]) -> Text {
  due = @deliveries(pids.map(pid => Id { start_ticks: 0, pid }))
  due.map(delivery => "{delivery.kind}>{delivery.to.pid}").join(" ")
}

test "signals are held through a handover, and then reach all of a tie in order" {
  var relay = Relay.new()
  for kind in [SignalKind.hup, :chld, :usr1] { relay.receive(kind) }
  expect relay.sent([]) == ""
  expect relay.sent([2, 3]) == "hup>2 usr1>2 hup>3 usr1>3"
  expect relay.sent([2, 3, 4]) == ""
}

test "a request to stop reaches each successor once" {
  var relay = Relay.new()
  expect relay.sent([2]) == ""
  relay.receive(:term)
  expect relay.sent([2]) == "term>2"
  expect relay.sent([2, 3]) == "term>3"
  expect relay.sent([3]) == ""
  relay.receive(:term)
  expect relay.sent([3]) == "term>3"
}
