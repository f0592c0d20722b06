// A forwarded signal that kills the launcher.
import unix { SignalKind }
import ./drills { Drill, Hint }
import ./ending { Ending }
import ./member { Member, Signs }
import ./samples { below, ended, top }
import ./stories { Story, listening, no_hints, with_name, with_pid_file }
import ./trees { Node, expected_fate }
import ./worlds { launcher }

test "a signal that kills the launcher reaches its child, and the result is no success" {
  kind = each(SignalKind.term, :hup)
  var story = Story.new()
  story.expect_awaited([launcher, below(launcher, 2)], [1])
  expect story.send([kind]) == "{kind}>1"
  story.expect_awaited([ended(launcher, :killed(kind.number)), top(2)], [2])
  expect story.send() == "{kind}>2"
  expect story.see([ended(top(2))]) == :killed(kind.number)
}

test "cancelling a launcher that a hint points to is no success, though no child takes its place" {
  rules = each(with_name, with_pid_file)
  hinted = top(1, Signs { is_named: rules.expects_name })
  server = top(3, Signs { ..hinted.signs, is_listening: true })
  var story = Story.new(rules)
  story.write_pid_file(1)
  story.expect_awaited([hinted, below(hinted, 2), server], [1])
  expect story.send([:term]) == "term>1"
  expect story.glimpse([ended(hinted, :killed(15)), top(2), server]) is none
  story.write_pid_file(3)
  story.expect_awaited([top(2), server], [3])
  expect story.send() == "term>3"
  expect story.see([top(2), ended(server)]) == :killed(15)
}

test "a launcher that doesn't die of a forwarded signal hasn't been cancelled" {
  how = each(Ending.exited(0), :exited(129), :killed(15))
  var story = Story.new()
  story.expect_awaited([launcher, below(launcher, 2)], [1])
  expect story.send([:hup]) == "hup>1"
  expect story.glimpse([ended(launcher, how), top(2)]) is none
  expect story.send([:term]) == ""
  story.expect_awaited([top(2)], [2])
  expect story.send() == "term>2"
  expect story.see([ended(top(2))]) == :exited(0)
}

test "an unknown result stands when the launcher is cancelled" {
  var story = Story.new(each(with_name, with_pid_file))
  story.expect_awaited([launcher, below(launcher, 2)], [1])
  expect story.send([:term]) == "term>1"
  story.expect_awaited([ended(launcher, :killed(15)), top(2)], [2])
  expect story.see([ended(top(2))]) == :unknown
}

test "a server beneath a cancelled launcher's child is picked and signalled, even if that stays" {
  step = below(launcher, 2)
  var story = Story.new()
  story.expect_awaited([launcher, step, below(step, 3)], [1])
  expect story.send([:hup]) == "hup>1"
  expect story.glimpse([ended(launcher, :killed(1)), top(2), below(top(2), 3)]) is none
  expect story.send([:usr1]) == "hup>2 usr1>2"
  if each(true, false) {
    story.expect_awaited([top(2), below(top(2), 3, listening)], [2, 3])
  } else {
    story.expect_awaited([ended(top(2), :exited(1)), top(3, listening)], [3])
  }

  expect story.send() == "hup>3 usr1>3"
}

test "the signal that killed the launcher reaches a daemon whose pid file names its parent" {
  var story = Story.new(with_pid_file)
  story.write_pid_file(2)
  story.expect_awaited([launcher, ended(top(2)), top(3)], [1])
  expect story.send([:hup]) == "hup>1"
  expect story.glimpse([ended(launcher, :killed(1)), top(3)]) is none
  var sent = ""
  for _ in 0..20 {
    sent += story.send()
    expect story.glimpse([top(3)]) is none
  }

  expect sent == "hup>3"
}

test "a launcher that outlasts its grace is cancelled, and its step and daemon get SIGTERM" {
  var story = Story.new()
  story.expect_awaited([launcher, below(launcher, 2), top(3, listening)], [1])
  expect story.send([:term]) == "term>1"
  story.kill(launcher)
  expect story.glimpse([ended(launcher, :killed(9)), top(2), top(3, listening)]) is none
  expect story.send() == "term>2"
  story.expect_awaited([top(2), top(3, listening)], [2, 3])
  expect story.send() == "term>3"
  expect story.see([ended(top(2)), ended(top(3))]) == :killed(9)
}

test "when a signal kills the launcher, the work beneath it and its daemon get it and are awaited" (
  descendants: [Node; 5],
  is_stop: Bool,
  is_to_group: Bool,
  hint: Hint,
  is_daemon_clean: Bool,
) {
  kind = if is_stop { SignalKind.term } else { SignalKind.hup }
  rules = match hint {
    :no_hint => no_hints
    :name | :late_name => with_name
    :pid_file | :late_pid_file => with_pid_file
  }

  var drill = Drill { story: Story.new(rules) }
  daemon = drill.start(launcher, Signs { is_named: hint is :name })
  drill.world.parents.clear()
  if hint is :pid_file { drill.story.write_pid_file(daemon.id.pid) }

  var tree: List<Node> = [Node { parent: 0, reaction: :dies, delay: 0, is_helper: false }]
  tree.extend(descendants)
  var processes: List<Member> = [launcher]
  for at in 1..tree.size {
    signs = Signs { is_helper: tree[at].is_helper }
    processes.push(drill.start(processes[tree[at].parent % at], signs))
  }

  (reached, _) = expected_fate(tree, 0, kind, has_shell: false)
  mortal = reached.filter(at => tree[at].reaction is :dies).map(at => copy processes[at])
  jobs = reached.filter(at => tree[at].reaction is not :dies).sorted_by(at => tree[at].delay)
  drill.expect_waiting(2)
  drill.receive(kind)
  if is_to_group {
    for each in mortal.reversed() { drill.world.end(each, :killed(kind.number)) }
  }

  drill.expect_waiting(mortal.size + 1, mortal)
  for at in jobs { expect drill.signals_to(processes[at]) == [kind] }
  for at in jobs.filter(at => tree[at].delay == 0) {
    drill.world.wind_up(processes[at], tree[at].reaction is :succeeds_later)
  }

  drill.expect_waiting(10)
  if hint is :late_name { drill.world.running[0].signs.is_named = true }
  if hint is :late_pid_file { drill.story.write_pid_file(daemon.id.pid) }
  drill.expect_waiting(2)
  drill.world.exit(daemon, is_daemon_clean)
  for at in jobs.filter(at => tree[at].delay > 0) {
    drill.expect_waiting(10)
    drill.world.wind_up(processes[at], tree[at].reaction is :succeeds_later)
  }

  // `reached` lists each process after the work beneath it, and ends with the launcher.
  blamed = reached.first_where(at => tree[at].reaction is not :succeeds_later) else 0
  expect drill.outcome()
    == if not is_daemon_clean {
      :exited(u8(daemon.id.pid))
    } else if tree[blamed].reaction is :dies {
      :killed(kind.number)
    } else {
      :exited(u8(processes[blamed].id.pid))
    }

  work = jobs.map(at => copy processes[at]) + [daemon] + if is_to_group { [] } else { mortal }
  expect work.all(each => drill.signals_to(each) == [kind]) and drill.sent.size == work.size
}
