import ./drills { Drill, Event, Hint, Link, Slot, play_until_over }
import ./member { Signs }
import ./samples { below, ended, exiting, in_group, top }
import ./stories {
  Story, hup_and_term, listening, named, no_hints, with_groups, with_name, with_pid_file,
}
import ./trees { Node, expected_fate }
import ./worlds { World, launcher }

test "the program's status is given, and not the launcher's" {
  var story = Story.new()
  story.expect_awaited([launcher, below(launcher, 2)], [1])
  story.expect_awaited([ended(launcher, :exited(each(0, 9))), top(2)], [2])
  expect story.see([ended(top(2), :exited(7))]) == :exited(7)
}

test "a program may appear a little after the launcher has ended" {
  var story = Story.new()
  expect story.glimpse([ended(launcher)]) is none
  expect story.glimpse([]) is none
  story.expect_awaited([top(2)], [2])
}

test "all of a tie are awaited, and an early failure is kept" {
  var story = Story.new()
  story.expect_awaited([ended(launcher), top(2), top(3)], [2, 3])
  story.expect_awaited([ended(top(2), :exited(4)), top(3)], [3])
  expect story.see([ended(top(3))]) == :exited(4)
}

test "a program that vanishes has an unknown ending" {
  var story = Story.new()
  story.expect_awaited([ended(launcher), top(2)], [2])
  expect story.see([]) == :unknown
}

test "a vanished program that's seen again gets a new settling time when it next vanishes" {
  var story = Story.new()
  story.expect_awaited([ended(launcher), top(2)], [2])
  for _ in 0..2 {
    expect story.glimpse([]) is none
    story.expect_awaited([top(2)], [2])
  }
}

test "one of a tie that was out of sight for a while still ends the wait" {
  var story = Story.new()
  story.expect_awaited([ended(launcher), top(2), top(3)], [2, 3])
  story.expect_awaited([top(3)], [3])
  story.expect_awaited([top(2), ended(top(3))], [2])
  expect story.see([ended(top(2), :exited(7))]) == :exited(7)
}

test "a program that was out of sight is awaited again, beside its supposed successor" {
  var story = Story.new()
  story.expect_awaited([ended(launcher), top(2)], [2])
  story.expect_awaited([top(3)], [3])
  story.expect_awaited([top(2), top(3)], [3, 2])
  expect story.send([:usr1]) == "usr1>3 usr1>2"
  story.expect_awaited([top(2), ended(top(3))], [2])
  expect story.see([ended(top(2), :exited(7))]) == :exited(7)
}

test "a successor in a tie gets a signal that came during its handover" {
  var story = Story.new()
  story.expect_awaited([ended(launcher), top(2), top(3)], [2, 3])
  expect story.glimpse([ended(top(2)), top(3), top(4)]) is none
  expect story.send([:hup]) == "hup>3"
  story.expect_awaited([top(3), top(4)], [3, 4])
  expect story.send() == "hup>4"
  expect story.send() == ""
}

test "a signal from a handover reaches a successor after a double fork, and one that loses by age" {
  var story = Story.new()
  late = top(6, start_ticks: 900)
  story.expect_awaited([ended(launcher), top(2), top(3), below(top(2), 4)], [2, 3])
  expect story.glimpse([ended(top(2)), top(3), top(4), below(top(4), 5), late]) is none
  expect story.send([:hup]) == "hup>3"
  story.expect_awaited([top(3), ended(top(4)), top(5), late], [3, 5])
  expect story.send() == "hup>5 hup>6"
}

test "a successor that had a handover's signal while it was awaited before doesn't get it again" {
  var story = Story.new(with_pid_file)
  story.expect_awaited([ended(launcher), top(2), top(3)], [2, 3])
  expect story.glimpse([ended(top(2)), top(3)]) is none
  expect story.send([:hup]) == "hup>3"
  for pid in [2, 3] {
    story.write_pid_file(pid)
    expect story.glimpse([top(3)]) is none
    expect story.send() == ""
  }
}

test "a predecessor's zombie may be adopted just as the wait ends" {
  var story = Story.new()
  program = below(top(2), 3, listening)
  story.expect_awaited([ended(launcher), top(2), program], [3])
  story.expect_awaited([top(2), ended(program, :unknown), top(4)], [4])
  expect story.glimpse([top(2), ended(program, :unknown), ended(top(4))]) is none
  story.now += 1s
  expect story.glimpse([ended(top(2)), exiting(top(3))]) == :unknown
}

test "a go-between's child takes its place in a tie at once, and misses no signal" {
  var story = Story.new()
  story.expect_awaited([ended(launcher), top(2), top(3), below(top(2), 4)], [2, 3])
  expect story.send([:winch]) == "winch>2 winch>3"
  expect story.send([:term, :cont]) == "term>2 cont>2 term>3 cont>3"
  expect story.glimpse([ended(top(2), :killed(15)), top(3), top(4)]) is none
  expect story.send([:usr1]) == "usr1>3 term>4 cont>4 usr1>4"
  story.expect_awaited([ended(top(3), :exited(3)), top(4)], [4])
  expect story.send() == ""
  expect story.see([ended(top(4), :exited(7))]) == :exited(7)
}

test "a go-between's child that has had the signal only gets it again if the wrapper did" {
  is_repeated = each(true, false)
  var story = Story.new(with_pid_file)
  parent = below(top(2), 3)
  story.expect_awaited([ended(launcher), top(2), parent, below(parent, 4, named)], [4])
  expect story.send([:term]) == "term>4"
  story.write_pid_file(2)
  story.expect_awaited([ended(top(2)), top(3), below(top(3), 4)], [3])
  if is_repeated { story.succession.receive(:term) }
  expect story.send() == "term>3"
  story.expect_awaited([ended(top(3), :killed(15)), top(4)], [4])
  expect story.send() == if is_repeated { "term>4" } else { "" }
}

test "one of a tie can still hand over when the other turns out to be a go-between" {
  var story = Story.new()
  story.expect_awaited(
    [ended(launcher), top(2), top(3), below(top(2), 4), below(top(3), 5)],
    [2, 3],
  )
  expect story.send([:hup]) == "hup>2 hup>3"
  story.expect_awaited([ended(top(2), :killed(1)), ended(top(3)), top(4), top(5)], [4, 5])
  expect story.send() == "hup>4"
}

test "a go-between's child isn't said to tie with one that has long since ended" {
  var story = Story.new()
  story.expect_awaited([ended(launcher), top(2), top(3), below(top(2), 4)], [2, 3])
  story.expect_awaited([top(2), ended(top(3)), below(top(2), 4)], [2])
  expect story.send([:hup]) == "hup>2"
  story.expect_awaited([ended(top(2), :killed(1)), top(4)], [4])
  expect not story.succession.stage.is_tie()
}

test "a program that a hint pointed to, or that fails in another way, is no go-between" {
  rules = each(no_hints, with_name, with_pid_file)
  how: Ending = if rules == no_hints { each(Ending.killed(9), :exited(129)) } else { :killed(1) }
  program = top(2, Signs { is_named: rules.expects_name })
  var story = Story.new(rules)
  story.write_pid_file(2)
  story.expect_awaited([ended(launcher), program, below(program, 3)], [2])
  expect story.send([:hup]) == "hup>2"
  expect story.see([ended(program, how), top(3)]) == how
  expect story.send() == ""
}

test "a program beneath a shell is no go-between if it could survive the signal as it was sent" {
  var story = Story.new()
  server = below(top(2), 3, listening)
  story.expect_awaited([ended(launcher), top(2), server, below(server, 4)], [3])
  expect story.send([:term]) == "term>3"
  story.expect_awaited(
    [top(2), Member { ..server, fatal_signals: hup_and_term }, below(server, 4)],
    [3],
  )
  expect story.send() == ""
  expect story.see([ended(top(2)), top(4)]) == :unknown
}

test "a guess that has taken the expected name by the time that it dies is no go-between" {
  var story = Story.new(with_name)
  story.expect_awaited([ended(launcher), top(2), below(top(2), 3)], [2])
  expect story.send([:hup]) == "hup>2"
  renamed = Member { ..top(2, named), name: "server" }
  expect story.see([ended(renamed, :killed(1)), top(3)]) == :killed(1)
}

test "a program that was dead before the signal came is no go-between" {
  var story = Story.new()
  story.expect_awaited([ended(launcher), top(2), below(top(2), 3)], [2])
  expect story.glimpse([ended(top(2), :killed(15)), top(3)]) is none
  expect story.send([:term]) == ""
  expect story.see([top(3)]) == :killed(15)
}

test "a signal to the whole group may kill go-betweens before it's forwarded" {
  var story = Story.new()
  inner = below(top(2), 3)
  story.expect_awaited([ended(launcher), top(2), inner, below(inner, 4)], [2])
  expect story.send() == ""
  story.succession.receive(:hup)
  story.expect_awaited([ended(top(2), :killed(1)), ended(top(3), :killed(1)), top(4)], [4])
  expect story.send() == "hup>4"
  expect story.see([ended(top(4), :exited(7))]) == :exited(7)
}

test "neither an earlier orphan nor a child that had ended takes a go-between's place" {
  var story = Story.new()
  story.expect_awaited([ended(launcher), top(2)], [2])
  expect story.glimpse([top(2), top(3), ended(below(top(2), 4), :unknown), below(top(2), 5)])
    is none
  expect story.send([:hup]) == "hup>2"
  story.expect_awaited([ended(top(2), :killed(1)), top(3), ended(top(4), :exited(4)), top(5)], [5])
  expect story.see([top(3), ended(top(5))]) == :killed(1)
}

test "a signal that kills the launcher reaches its child, and the result is no success" {
  kind = each(SignalKind.term, :hup)
  var story = Story.new()
  story.expect_awaited([launcher, below(launcher, 2)], [1])
  expect story.send([kind]) == "{kind}>1"
  story.expect_awaited([ended(launcher, :killed(kind.number)), top(2)], [2])
  expect story.send() == "{kind}>2"
  expect story.see([ended(top(2))]) == :killed(kind.number)
}

test "cancelling a launcher that a hint points to is no success, though no child takes its place" {
  rules = each(with_name, with_pid_file)
  hinted = top(1, Signs { is_named: rules.expects_name })
  server = top(3, Signs { ..hinted.signs, is_listening: true })
  var story = Story.new(rules)
  story.write_pid_file(1)
  story.expect_awaited([hinted, below(hinted, 2), server], [1])
  expect story.send([:term]) == "term>1"
  expect story.glimpse([ended(hinted, :killed(15)), top(2), server]) is none
  story.write_pid_file(3)
  story.expect_awaited([top(2), server], [3])
  expect story.send() == "term>3"
  expect story.see([top(2), ended(server)]) == :killed(15)
}

test "a launcher that doesn't die of a forwarded signal hasn't been cancelled" {
  how = each(Ending.exited(0), :exited(129), :killed(15))
  var story = Story.new()
  story.expect_awaited([launcher, below(launcher, 2)], [1])
  expect story.send([:hup]) == "hup>1"
  expect story.glimpse([ended(launcher, how), top(2)]) is none
  expect story.send([:term]) == ""
  story.expect_awaited([top(2)], [2])
  expect story.send() == "term>2"
  expect story.see([ended(top(2))]) == :exited(0)
}

test "an unknown result stands when the launcher is cancelled" {
  var story = Story.new(each(with_name, with_pid_file))
  story.expect_awaited([launcher, below(launcher, 2)], [1])
  expect story.send([:term]) == "term>1"
  story.expect_awaited([ended(launcher, :killed(15)), top(2)], [2])
  expect story.see([ended(top(2))]) == :unknown
}

test "a server beneath a cancelled launcher's child is picked and signalled, even if that stays" {
  step = below(launcher, 2)
  var story = Story.new()
  story.expect_awaited([launcher, step, below(step, 3)], [1])
  expect story.send([:hup]) == "hup>1"
  expect story.glimpse([ended(launcher, :killed(1)), top(2), below(top(2), 3)]) is none
  expect story.send([:usr1]) == "hup>2 usr1>2"
  if each(true, false) {
    story.expect_awaited([top(2), below(top(2), 3, listening)], [2, 3])
  } else {
    story.expect_awaited([ended(top(2), :exited(1)), top(3, listening)], [3])
  }

  expect story.send() == "hup>3 usr1>3"
}

test "the signal that killed the launcher reaches a daemon whose pid file names its parent" {
  var story = Story.new(with_pid_file)
  story.write_pid_file(2)
  story.expect_awaited([launcher, ended(top(2)), top(3)], [1])
  expect story.send([:hup]) == "hup>1"
  expect story.glimpse([ended(launcher, :killed(1)), top(3)]) is none
  var sent = ""
  for _ in 0..20 {
    sent += story.send()
    expect story.glimpse([top(3)]) is none
  }

  expect sent == "hup>3"
}

test "a go-between that outlasts its grace passes on SIGTERM, and has failed" {
  code: u8 = each(0, 7)
  var story = Story.new()
  story.expect_awaited([ended(launcher), top(2), below(top(2), 3)], [2])
  expect story.send([:term, :hup]) == "term>2 hup>2"
  story.kill(top(2))
  story.expect_awaited([ended(top(2), :killed(9)), top(3)], [3])
  expect story.send() == "term>3"
  expect story.see([ended(top(3), :exited(code))])
    == if code == 0 { :killed(9) } else { :exited(7) }
}

test "a go-between that outlasts its grace beneath a shell passes on SIGTERM, and stays unknown" {
  var story = Story.new()
  server = below(top(2), 3, listening)
  story.expect_awaited([ended(launcher), top(2), server, below(server, 4)], [3])
  expect story.send([:term]) == "term>3"
  story.kill(server)
  story.expect_awaited([ended(top(2)), top(4)], [4])
  expect story.send() == "term>4"
  expect story.see([ended(top(4))]) == :unknown
}

test "a program that SIGKILL ends is no go-between if it's hinted, or if someone else sent that" {
  is_named = each(true, false)
  program = top(2, Signs { is_named })
  var story = Story.new(with_name)
  story.expect_awaited([ended(launcher), program, below(program, 3)], [2])
  expect story.send([:term]) == "term>2"
  if is_named { story.kill(program) }
  expect story.see([ended(program, :killed(9)), top(3)]) == :killed(9)
}

test "a launcher that outlasts its grace is cancelled, and its step and daemon get SIGTERM" {
  var story = Story.new()
  story.expect_awaited([launcher, below(launcher, 2), top(3, listening)], [1])
  expect story.send([:term]) == "term>1"
  story.kill(launcher)
  expect story.glimpse([ended(launcher, :killed(9)), top(2), top(3, listening)]) is none
  expect story.send() == "term>2"
  story.expect_awaited([top(2), top(3, listening)], [2, 3])
  expect story.send() == "term>3"
  expect story.see([ended(top(2)), ended(top(3))]) == :killed(9)
}

const deadline = 1m
const with_deadline = Rules { ..no_hints, deadline }

test "a launcher or a program that's running at the deadline gets one SIGTERM, and has timed out" {
  members: List<Member> = if each(true, false) { [launcher] } else { [ended(launcher), top(2)] }
  awaited = members[members.size - 1]
  var story = Story.new(with_deadline)
  expect story.see(members) is none
  story.now = deadline - 1us
  expect not story.times_out()
  story.now = deadline
  expect story.times_out() and not story.times_out()
  expect story.send() == "term>{awaited.id.pid}"
  how = story.see([ended(awaited, each(Ending.exited(0), :exited(7), :unknown))])
  expect how.map(own => story.succession.outcome(own)) == :timed_out
}

test "a launch that has been sent SIGTERM doesn't time out, but no other signal saves it" {
  kind = each(SignalKind.term, :int)
  var story = Story.new(with_deadline)
  story.expect_awaited([ended(launcher), top(2)], [2])
  expect story.send([kind]) == "{kind}>2"
  story.now = deadline
  expect story.times_out() == (kind is :int)
}

test "a deadline in the settling time only counts if a running successor is then picked" {
  is_helper = each(true, false)
  orphan = top(3, Signs { is_helper })
  var story = Story.new(with_deadline)
  story.expect_awaited([ended(launcher), top(2)], [2])
  story.now = deadline - 200ms
  for _ in 0..4 {
    expect story.glimpse([ended(top(2)), orphan]) is none and not story.times_out()
  }

  _ = story.see([orphan])
  expect story.times_out() == not is_helper
}

test "a deadline in the settling time counts if a signal makes a late worker awaited" {
  late = top(3, start_ticks: 900)
  var story = Story.new(with_deadline)
  story.expect_awaited([ended(launcher), top(2), late], [2])
  story.now = deadline
  expect story.glimpse([ended(top(2), :exited(2)), late]) is none and not story.times_out()
  expect story.send([:hup]) == "hup>3" and story.times_out()
}

test "a go-between's child only gets its signal if the group didn't bring it" {
  var story = Story.new(with_groups)
  moved = in_group(below(top(2), 4), 4)
  story.expect_awaited([ended(launcher), top(2), below(top(2), 3), moved], [2])
  expect story.send([:hup]) == "hup>2 hup>3"
  apart = [top(4), below(top(4), 5)].map(each => in_group(each, 4))
  story.expect_awaited([ended(top(2), :killed(1)), top(3)] + apart, [3, 4])
  expect story.send() == "hup>4 hup>5"
  expect story.see([ended(top(3), :exited(7)), ended(top(4))]) == :exited(7)
}

test "a held signal goes to the group that the program is in by the time that it's sent" {
  var story = Story.new(with_groups)
  expect story.glimpse([ended(launcher), top(2, listening), top(3), in_group(top(4), 4)]) is none
  expect story.send([:hup]) == ""
  story.expect_awaited([in_group(top(2, listening), 4), top(3), in_group(top(4), 4)], [2])
  expect story.send() == "hup>2 hup>4"
}

test "a successor in a tie gets just those of the kept signals that the group didn't bring" {
  var story = Story.new(with_groups)
  story.expect_awaited([ended(launcher), top(2), top(3)], [2, 3])
  expect story.glimpse([ended(top(2)), top(3)]) is none
  expect story.send([:hup, :hup]) == "hup>3 hup>3"
  expect story.glimpse([top(3), top(4)]) is none
  expect story.send([:hup, :term]) == "hup>3 term>3 hup>4 term>4"
  story.expect_awaited([top(3), top(4)], [3, 4])
  expect story.send() == "hup>4 hup>4"
}

test "a rival that becomes a late worker after its group was cancelled is awaited all the same" {
  var story = Story.new(Rules { ..with_groups, expects_name: true })
  story.expect_awaited([ended(launcher), top(2, named), top(3)], [2])
  expect story.send([:term]) == "term>2 term>3"
  story.expect_awaited([top(2, named), top(3, named)], [2])
  expect story.send() == ""
  story.expect_awaited([ended(top(2, named), :exited(2)), top(3, named)], [3])
}

test "a rival that only gets a signal through the group isn't awaited, and doesn't count" {
  var story = Story.new(with_groups)
  story.expect_awaited([ended(launcher), top(2, listening), top(3), top(4)], [2])
  expect story.send([:term]) == "term>2 term>3 term>4"
  expect story.see([ended(top(2)), ended(top(3), :killed(15)), top(4)]) == :exited(0)
}

test "a job takes a slow go-between's place if the signal killed the subshell between them" {
  is_helper = each(false, true)
  inner = below(top(2), 3, Signs { is_helper })
  job = in_group(top(4), 4)
  var story = Story.new(with_groups)
  story.expect_awaited([ended(launcher), top(2), inner, in_group(below(inner, 4), 4)], [2])
  expect story.send([:term]) == "term>2 term>3"

  // The subshell is either collected and forgotten, or left as a zombie for the wrapper.
  zombies: List<Member> = if each(false, true) { [inner] } else { [] }
  for _ in 0..10 {
    expect story.glimpse([top(2), job] + zombies.map(each => ended(each, :unknown))) is none
  }

  expect story.send([:term]) == "term>2"
  dead = [top(2)] + zombies.map(each => top(each.id.pid))
  outcome = story.see(dead.map(each => ended(each, :killed(15))) + [job])
  if is_helper {
    expect outcome == :killed(15)
  } else {
    expect outcome is none and story.send() == "term>4"
    expect story.see([ended(job, :exited(7))]) == :exited(7)
  }
}

test "a job takes no go-between's place if the subshell between them only had some other signal" {
  inner = below(top(2), 3)
  var story = Story.new(with_groups)
  story.expect_awaited([ended(launcher), top(2), inner, below(inner, 4)], [2])
  expect story.send([:winch]) == "winch>2 winch>3 winch>4"
  story.expect_awaited([top(2), top(4)], [2])
  expect story.send([:term]) == "term>2 term>4"
  expect story.see([ended(top(2), :killed(15)), top(4)]) == :killed(15)
}

test "a job takes the place of the nearest go-between, when that collects a subshell as it dies" {
  outer = below(top(2), 3)
  inner = below(outer, 4)
  var story = Story.new(with_groups)
  story.expect_awaited([ended(launcher), top(2), outer, inner, below(inner, 5)], [2])
  expect story.send([:term]) == "term>2 term>3 term>4 term>5"
  story.expect_awaited([ended(top(2), :killed(15)), ended(top(3), :killed(15)), top(5)], [5])
  expect story.see([ended(top(5), :exited(7))]) == :exited(7)
}

test "a subshell that dies just before the launcher doesn't hide its job's failure" {
  inner = below(launcher, 2)
  var story = Story.new(with_groups)
  story.expect_awaited([launcher, inner, below(inner, 3)], [1])
  expect story.send([:term]) == "term>1 term>2 term>3"
  expect story.glimpse([launcher, ended(inner, :unknown), top(3)]) is none
  story.expect_awaited([ended(launcher, :killed(15)), ended(top(2), :killed(15)), top(3)], [3])
  expect story.see([ended(top(3), :exited(7))]) == :exited(7)
}

type PlainEvent = Event
  where it is :fork(_, _) | :exit(_, _) | :write_pid(_) | :signal(true) | :wait(_)

test "whatever happens, the wait ends, and with an honest status" (
  events: [PlainEvent; 24],
  has_pid_file: Bool,
) {
  var drill = Drill { story: Story.new(if has_pid_file { with_pid_file } else { no_hints }) }
  _ = drill.start(launcher)
  var observed: List<Ending> = [:unknown], was_launcher_in_file = false
  outcome = play_until_over(200, turn => {
    event = events.get(turn) else :exit(0, is_clean: true)
    drill.apply(event, lowest_pid: 1)
    if event is :write_pid(0) { was_launcher_in_file = has_pid_file }
    observed += drill.world.collected.filter_map(each => each.ending)
    drill.look()
  })

  succession = drill.story.succession
  expect observed.has(outcome)
  expect outcome != :exited(1) or was_launcher_in_file
  expect not drill.world.running.any(each => succession.stage.awaited.has(each.id))
  expect not drill.world.running.any(each => succession.holders().has(each.id))
}

// The launcher starts the first few in a row. Those that listen are picked over their parents.
test "nothing is sent twice, left untold or given up, when signals kill and /proc hides" (
  first: [(Slot, Bool); 4],
  events: [Event; 30],
  has_pid_file: Bool,
  launcher_stays: Bool,
  signals_groups: Bool,
) {
  hints = if has_pid_file { with_pid_file } else { no_hints }
  var drill = Drill { story: Story.new(Rules { ..hints, signals_groups }) }
  for (slot, is_listening) in first { drill.apply(:fork(slot, Signs { is_listening })) }
  if not launcher_stays { drill.world.exit(launcher, is_clean: false) }
  outcome = play_until_over(300, turn => {
    drill.apply(events.get(turn) else :exit(0, is_clean: true))

    // Every third process survives its signals.
    mortal = drill.world.running.filter(each => each.id.pid % 3 != 0)
    drill.turn(mortal)
  })

  succession = drill.story.succession
  in_sight = drill.in_sight()
  expect outcome != :exited(1)
  expect not (outcome.is_success() and drill.sent.any(each => each.to == launcher.id))
  expect not (drill.received.has(:term) and in_sight.any(id => succession.late_workers.has(id)))
  expect not in_sight.any(id => succession.answerable.has(id) or succession.holders().has(id))
}

test "a signal reaches the work beneath whatever it kills, and that work is awaited" (
  descendants: [Node; 6],
  unseen_count: Slot,
  is_stop: Bool,
  is_beneath_shell: Bool,
) {
  kind = if is_stop { SignalKind.term } else { SignalKind.hup }
  var tree: List<Node> = [Node { parent: 0, reaction: :dies, delay: 0, is_helper: false }]
  tree.extend(descendants)
  var story = Story.new(), world = World {}
  world.fork(launcher, Signs {}, 0s)
  world.exit(launcher, is_clean: true)

  // The shell collects the first node, and then exits.
  shell = copy world.running[0]
  if is_beneath_shell { world.fork(shell, listening, 0s) }
  first = world.running.size - 1
  world.running[first].fatal_signals = hup_and_term

  // The last few are started between the wrapper's last look and its signal.
  _ = story.see(world.survey())
  for at in 1..tree.size {
    signs = Signs { is_helper: tree[at].is_helper }
    world.fork(world.running[first + tree[at].parent % at], signs, story.now)
    if tree[at].reaction is :dies { world.running[first + at].fatal_signals = hup_and_term }
    if at < tree.size - unseen_count { _ = story.glimpse(world.survey()) }
  }

  processes = copy world.running[first..]
  (reached, expected) = expected_fate(tree, 0, kind, is_beneath_shell)
  var got = List<Delivery>(), exit_turns = Map<Int, Int>()
  story.succession.receive(kind)
  outcome = play_until_over(100, turn => {
    for delivery in story.succession.deliveries(story.now) {
      got.push(delivery)
      at = delivery.to.pid - processes[0].id.pid
      if tree[at].reaction is :dies {
        world.end(processes[at], :killed(kind.number))
        if at == 0 and is_beneath_shell { world.exit(shell, is_clean: true) }
      } else {
        exit_turns[at] = turn + 4 * tree[at].delay
      }
    }

    for at, exit_turn in exit_turns {
      if exit_turn == turn {
        world.wind_up(processes[at], tree[at].reaction is :succeeds_later)
      }
    }

    story.glimpse(world.survey())
  })

  work = reached.sorted().map(at => processes[at].id)
  expect got.sorted_by(each => each.to) == work.map(to => Delivery { to, kind })
  expect not world.running.any(each => work.has(each.id))
  expect outcome == expected
}

data Interruption { after: Slot, is_reload: Bool }

test "each line of a tie gets each signal once and in order, whenever it hands over" (
  lines: [Link?; 3],
  interruptions: [Interruption; 4],
  is_named: Bool,
  signals_groups: Bool,
  group_numbers: [Slot; 3],
) {
  hints = if is_named { with_name } else { no_hints }
  var drill = Drill { story: Story.new(Rules { ..hints, signals_groups }) }
  tie = group_numbers.map(group => drill.start(in_group(launcher, group), Signs { is_named }))
  drill.world.exit(launcher, is_clean: true)
  drill.expect_waiting(10)

  var successors = Map<Int, Member>(), received_before = Map<Int, Size>()
  for turn in 0..30 {
    for at, handover in lines {
      link = handover else continue
      if turn == 3 * link.lifetime + if link.is_seen_forking { 0 } else { 1 } {
        successors[at] = drill.start(tie[at], tie[at].signs)
        received_before[at] = drill.received.size
      }

      if turn == 3 * link.lifetime + 1 { drill.world.exit(tie[at], is_clean: true) }
    }

    for each in interruptions.filter(each => turn == 4 * each.after) {
      drill.receive(if each.is_reload { :hup } else { :usr1 })
    }

    drill.expect_waiting(1)
    for each in tie {
      if drill.world.running.has(each) { expect drill.signals_to(each) == drill.received }
    }
  }

  for at, successor in successors {
    if signals_groups {
      expect drill.signals_to(successor) == drill.received[received_before[at]..]
    } else {
      expect drill.signals_to(tie[at]) + drill.signals_to(successor) == drill.received
    }
  }
}

test "when a signal kills the launcher, the work beneath it and its daemon get it and are awaited" (
  descendants: [Node; 5],
  is_stop: Bool,
  is_to_group: Bool,
  hint: Hint,
  is_daemon_clean: Bool,
) {
  kind = if is_stop { SignalKind.term } else { SignalKind.hup }
  rules = match hint {
    :no_hint => no_hints
    :name | :late_name => with_name
    :pid_file | :late_pid_file => with_pid_file
  }

  var drill = Drill { story: Story.new(rules) }
  daemon = drill.start(launcher, Signs { is_named: hint is :name })
  drill.world.parents.clear()
  if hint is :pid_file { drill.story.write_pid_file(daemon.id.pid) }

  var tree: List<Node> = [Node { parent: 0, reaction: :dies, delay: 0, is_helper: false }]
  tree.extend(descendants)
  var processes: List<Member> = [launcher]
  for at in 1..tree.size {
    signs = Signs { is_helper: tree[at].is_helper }
    processes.push(drill.start(processes[tree[at].parent % at], signs))
  }

  (reached, _) = expected_fate(tree, 0, kind, has_shell: false)
  mortal = reached.filter(at => tree[at].reaction is :dies).map(at => copy processes[at])
  jobs = reached.filter(at => tree[at].reaction is not :dies).sorted_by(at => tree[at].delay)
  drill.expect_waiting(2)
  drill.receive(kind)
  if is_to_group {
    for each in mortal.reversed() { drill.world.end(each, :killed(kind.number)) }
  }

  drill.expect_waiting(mortal.size + 1, mortal)
  for at in jobs { expect drill.signals_to(processes[at]) == [kind] }
  for at in jobs.filter(at => tree[at].delay == 0) {
    drill.world.wind_up(processes[at], tree[at].reaction is :succeeds_later)
  }

  drill.expect_waiting(10)
  if hint is :late_name { drill.world.running[0].signs.is_named = true }
  if hint is :late_pid_file { drill.story.write_pid_file(daemon.id.pid) }
  drill.expect_waiting(2)
  drill.world.exit(daemon, is_daemon_clean)
  for at in jobs.filter(at => tree[at].delay > 0) {
    drill.expect_waiting(10)
    drill.world.wind_up(processes[at], tree[at].reaction is :succeeds_later)
  }

  // `reached` lists each process after the work beneath it, and ends with the launcher.
  blamed = reached.first_where(at => tree[at].reaction is not :succeeds_later) else 0
  expect drill.outcome()
    == if not is_daemon_clean {
      :exited(u8(daemon.id.pid))
    } else if tree[blamed].reaction is :dies {
      :killed(kind.number)
    } else {
      :exited(u8(processes[blamed].id.pid))
    }

  work = jobs.map(at => copy processes[at]) + [daemon] + if is_to_group { [] } else { mortal }
  expect work.all(each => drill.signals_to(each) == [kind]) and drill.sent.size == work.size
}

// Each ends `delay` after its signal. So one that dies may outlast its children, as a shell does
// that cleans up and then raises the signal again.
test "in whatever order a group's signal ends them, the work beneath a go-between is awaited" (
  descendants: [(Node, Bool); 6],
  delay: Slot,
  is_stop: Bool,
  is_launcher: Bool,
) {
  kind = if is_stop { SignalKind.term } else { SignalKind.hup }
  var drill = Drill { story: Story.new(with_groups) }
  var tree: List<Node> = [Node { parent: 0, reaction: :dies, delay, is_helper: false }]
  var processes: List<Member> = [if is_launcher { launcher } else { drill.start(launcher) }]
  if not is_launcher { drill.world.exit(launcher, is_clean: true) }
  for (node, moves) in descendants {
    parent = copy processes[node.parent % tree.size]
    signs = Signs { is_helper: node.is_helper }
    processes.push(
      if moves { drill.start_apart(parent, signs) } else { drill.start(parent, signs) }
    )
    tree.push(node)
  }

  drill.expect_waiting(10)
  drill.receive(kind)
  drill.expect_waiting(1)
  expect drill.sent[0].to == processes[0].id
  expect processes.all(each => drill.signals_to(each).is_empty() == (each.group != 0))

  var last_turns = Map<Int, Int>()
  outcome = play_until_over(200, turn => {
    for at, each in processes {
      if drill.signals_to(each).is_empty() { continue }
      expect drill.signals_to(each) == [kind]
      if last_turns.get_or_insert(at, turn + 4 * tree[at].delay) != turn { continue }
      match tree[at].reaction {
        :dies => drill.world.end(each, :killed(kind.number))
        :succeeds_later => drill.world.exit(each, is_clean: true)
        :fails_later => drill.world.exit(each, is_clean: false)
      }
    }

    // One that ends well may leave a successor, which is owed no SIGHUP and ends in its own time.
    if turn == 150 {
      for each in processes.filter(each => drill.signals_to(each).is_empty()) {
        drill.world.exit(each, is_clean: true)
      }
    }

    drill.turn()
  })

  succession = drill.story.succession

  // An early orphan may first be picked as the successor of one that ended well after SIGHUP.
  var due = expected_fate(tree, 0, kind, has_shell: false).0
  for at in 1..tree.size {
    id = processes[at].id
    if not is_stop and succession.on_record.has(id) and not succession.replaced.has(id) {
      due.retain(other => not expected_fate(tree, at, kind, has_shell: false).0.has(other))
    }
  }

  work = due.map(at => copy processes[at])
  expect work.all(each => drill.signals_to(each) == [kind])
  expect not drill.world.running.any(each => work.any(job => job.id == each.id))

  // Nobody takes a place over the head of an ancestor that has taken one.
  for at, each in processes {
    go_between = succession.replaced.get(each.id) else continue
    var above = tree[at].parent % at
    while processes[above].id != go_between {
      expect above > 0 and not succession.replaced.has(processes[above].id)
      above = tree[above].parent % above
    }
  }

  // An unknown stands if a launcher leaves no program, or one that a helper then collects.
  is_unseen = is_launcher and succession.doubt() is some(:no_program | :unobserved)
  expect if is_unseen { outcome is :unknown } else { outcome.is_failure() }
}
