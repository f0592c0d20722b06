import ./samples { below, ended, in_group, top }

fn Groups.send(
  edit self,
  fresh: [SignalKind],
  due: [(SignalKind, Int)],
  members: [Member],
) -> Text {
  var roster = Roster.new()
  roster.update(0s, members)
  owed = due.map(((kind, pid)) => Delivery { to: top(pid).id, kind })
  @deliveries(fresh, owed, roster, Losers.new()).map(each => "{each.kind}>{each.to.pid}").join(" ")
}

test "the awaited go first, and then those that are running in their groups, from the top down" {
  script = below(top(7), 4)
  members = [ended(top(2)), below(script, 3), script, in_group(top(5), 5), top(6), top(7), top(8)]
  var groups = Groups.new()
  expect groups.send([:hup], [(:hup, 7), (:hup, 8)], members) == "hup>7 hup>8 hup>6 hup>4 hup>3"
}

test "each signal that the wrapper gets is a new one" {
  members = [top(2), top(3)]
  var groups = Groups.new()
  expect groups.send([:hup], [(:hup, 2)], members) == "hup>2 hup>3"
  expect groups.send([:hup, :int, :hup], [(:hup, 2), (:int, 2), (:hup, 2)], members)
    == "hup>2 int>2 hup>2 hup>3 int>3 hup>3"
}

test "a signal that's owed later only goes to those that haven't had it" {
  var groups = Groups.new()
  for _ in 0..3 {
    expect groups.send([:hup], [(:hup, 2)], [top(2), top(3)]) == "hup>2 hup>3"
    groups.forget_superseded()
  }

  expect groups.sent.size == 2
  members = [top(3), top(4), top(5)]
  expect groups.send([], [(:hup, 3)], members) == ""
  expect groups.send([], [(:hup, 5)], members) == "hup>5 hup>4"
}

test "a service's many short children aren't remembered" {
  var groups = Groups.new()
  for pid in 3..500 {
    _ = groups.send([:hup], [(:hup, 2)], [top(2), below(top(2), pid)])
    groups.forget_superseded()
  }

  expect groups.sent.size + groups.reached.size < 10
}
