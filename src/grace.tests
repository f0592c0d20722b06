import unix { SignalKind }
import ./samples { ended, top }

fn roster_of_three() -> Roster {
  var roster = Roster.new()
  roster.update(0s, [top(2), top(3), ended(top(4))])
  roster
}

fn Graces.send(edit self, kind: SignalKind, pid: Int, time: Duration) {
  @note_sent(Delivery { to: top(pid).id, kind }, time)
}

fn Graces.overdue_pids(self, now: Duration) -> List<Int> {
  @overdue(roster_of_three(), now).map(id => Int(id.pid))
}

test "each running process has its own clock, which a second SIGTERM doesn't restart" {
  var graces = Graces.new(5s)
  for (pid, time) in [(4, 0s), (3, 1s), (2, 2s), (3, 3s)] { graces.send(:term, pid, time) }
  expect graces.overdue_pids(6s - 1us) == []
  expect graces.overdue_pids(6s) == [3]
  expect graces.overdue_pids(7s) == [3, 2]
  expect [0s, 6s, 7s].map(now => graces.next_end(roster_of_three(), now)) == [6s, 7s, none]
  graces.send(:kill, 3, 7s)
  expect graces.overdue_pids(1h) == [2]
}

test "no other signal starts a clock, and nor does a SIGTERM that's refused" {
  var graces = Graces.new(5s)
  graces.send(each(:int, :hup, :quit), 2, 0s)
  graces.note_refused(Delivery { to: top(3).id, kind: :term })
  expect graces.overdue_pids(1h) == []
}

test "nothing is killed if there's no grace" {
  var graces = Graces.new(none)
  graces.send(:term, 2, 0s)
  expect graces.overdue_pids(1h) == []
}

test "a process that has been forgotten has no grace to finish" {
  var graces = Graces.new(5s)
  graces.send(:term, 9, 0s)
  expect graces.overdue_pids(1h) == []
  expect graces.next_end(roster_of_three(), 0s) is none
}
