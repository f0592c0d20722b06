import ./samples { ended, top }

fn Relay.send(edit self, pids: [Int]) -> Text {
  due = @deliveries(pids.map(pid => Id { start_ticks: 0, pid }), departed: [], now: 0s)
  due.map(delivery => "{delivery.kind}>{delivery.to.pid}").join(" ")
}

test "signals are held through a handover, and then reach all of a tie in order" {
  var relay = Relay.new()
  for kind in [SignalKind.hup, :chld, :usr1] { relay.receive(kind) }
  expect relay.send([]) == ""
  expect relay.send([2, 3]) == "hup>2 usr1>2 hup>3 usr1>3"
  expect relay.send([2, 3, 4]) == ""
}

test "a request to stop reaches each successor once" {
  var relay = Relay.new()
  expect relay.send([2]) == ""
  relay.receive(:term)
  expect relay.send([2]) == "term>2"
  expect relay.send([2, 3]) == "term>3"
  expect relay.send([3]) == ""
  relay.receive(:term)
  expect relay.send([3]) == "term>3"
}

test "a request to stop that's passed on isn't also repeated" {
  var relay = Relay.new()
  relay.receive(:term)
  expect relay.send([2, 2]) == "term>2"
  relay.pass_on([Forwarded { kind: :term, last_look: 0s }], to: Id { start_ticks: 0, pid: 3 })
  expect relay.send([3]) == "term>3"
  expect relay.send([3]) == ""
}

test "a signal that was sent twice killed its process the second time" {
  var relay = Relay.new()
  for kind in [SignalKind.hup, :usr1, :hup, :usr2] { relay.receive(kind) }
  expect relay.send([2]) == "hup>2 usr1>2 hup>2 usr2>2"
  expect relay.last_signals(ended(top(2), :killed(1))).map(each => each.kind) == [:hup, :usr2]
}

test "the usual signals are forwarded, and those that NOTES.md leaves out aren't" {
  expect is_forwarded(each(:hup, :int, :quit, :term, :usr1, :usr2, :alrm, :cont, :winch))
  kept = SignalKind.all.filter(kind => kind.can_be_received and not is_forwarded(kind))
  expect Set.of(kept) == Set.of([SignalKind.chld, :tstp, :xcpu, :prof, :vtalrm])
}
