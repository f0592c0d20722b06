import ./drills { Drill, Slot, play_until_over }
import ./member { Signs }
import ./samples { below, ended, in_group, top }
import ./stories {
  Story, hup_and_term, listening, named, no_hints, with_groups, with_name, with_pid_file,
}
import ./trees { Node, expected_fate }
import ./worlds { World, launcher }

test "a go-between's child takes its place in a tie at once, and misses no signal" {
  var story = Story.new()
  story.expect_awaited([ended(launcher), top(2), top(3), below(top(2), 4)], [2, 3])
  expect story.send([:winch]) == "winch>2 winch>3"
  expect story.send([:term, :cont]) == "term>2 cont>2 term>3 cont>3"
  expect story.glimpse([ended(top(2), :killed(15)), top(3), top(4)]) is none
  expect story.send([:usr1]) == "usr1>3 term>4 cont>4 usr1>4"
  story.expect_awaited([ended(top(3), :exited(3)), top(4)], [4])
  expect story.send() == ""
  expect story.see([ended(top(4), :exited(7))]) == :exited(7)
}

test "a go-between's child that has had the signal only gets it again if the wrapper did" {
  is_repeated = each(true, false)
  var story = Story.new(with_pid_file)
  parent = below(top(2), 3)
  story.expect_awaited([ended(launcher), top(2), parent, below(parent, 4, named)], [4])
  expect story.send([:term]) == "term>4"
  story.write_pid_file(2)
  story.expect_awaited([ended(top(2)), top(3), below(top(3), 4)], [3])
  if is_repeated { story.succession.receive(:term) }
  expect story.send() == "term>3"
  story.expect_awaited([ended(top(3), :killed(15)), top(4)], [4])
  expect story.send() == if is_repeated { "term>4" } else { "" }
}

test "one of a tie can still hand over when the other turns out to be a go-between" {
  var story = Story.new()
  story.expect_awaited(
    [ended(launcher), top(2), top(3), below(top(2), 4), below(top(3), 5)],
    [2, 3],
  )
  expect story.send([:hup]) == "hup>2 hup>3"
  story.expect_awaited([ended(top(2), :killed(1)), ended(top(3)), top(4), top(5)], [4, 5])
  expect story.send() == "hup>4"
}

test "a go-between's child isn't said to tie with one that has long since ended" {
  var story = Story.new()
  story.expect_awaited([ended(launcher), top(2), top(3), below(top(2), 4)], [2, 3])
  story.expect_awaited([top(2), ended(top(3)), below(top(2), 4)], [2])
  expect story.send([:hup]) == "hup>2"
  story.expect_awaited([ended(top(2), :killed(1)), top(4)], [4])
  expect not story.succession.stage.is_tie()
}

test "a program that a hint pointed to, or that fails in another way, is no go-between" {
  rules = each(no_hints, with_name, with_pid_file)
  how: Ending = if rules == no_hints { each(Ending.killed(9), :exited(129)) } else { :killed(1) }
  program = top(2, Signs { is_named: rules.expects_name })
  var story = Story.new(rules)
  story.write_pid_file(2)
  story.expect_awaited([ended(launcher), program, below(program, 3)], [2])
  expect story.send([:hup]) == "hup>2"
  expect story.see([ended(program, how), top(3)]) == how
  expect story.send() == ""
}

test "a program beneath a shell is no go-between if it could survive the signal as it was sent" {
  var story = Story.new()
  server = below(top(2), 3, listening)
  story.expect_awaited([ended(launcher), top(2), server, below(server, 4)], [3])
  expect story.send([:term]) == "term>3"
  story.expect_awaited(
    [top(2), Member { ..server, fatal_signals: hup_and_term }, below(server, 4)],
    [3],
  )
  expect story.send() == ""
  expect story.see([ended(top(2)), top(4)]) == :unknown
}

test "a guess that has taken the expected name by the time that it dies is no go-between" {
  var story = Story.new(with_name)
  story.expect_awaited([ended(launcher), top(2), below(top(2), 3)], [2])
  expect story.send([:hup]) == "hup>2"
  renamed = Member { ..top(2, named), name: "server" }
  expect story.see([ended(renamed, :killed(1)), top(3)]) == :killed(1)
}

test "a program that was dead before the signal came is no go-between" {
  var story = Story.new()
  story.expect_awaited([ended(launcher), top(2), below(top(2), 3)], [2])
  expect story.glimpse([ended(top(2), :killed(15)), top(3)]) is none
  expect story.send([:term]) == ""
  expect story.see([top(3)]) == :killed(15)
}

test "a signal to the whole group may kill go-betweens before it's forwarded" {
  var story = Story.new()
  inner = below(top(2), 3)
  story.expect_awaited([ended(launcher), top(2), inner, below(inner, 4)], [2])
  expect story.send() == ""
  story.succession.receive(:hup)
  story.expect_awaited([ended(top(2), :killed(1)), ended(top(3), :killed(1)), top(4)], [4])
  expect story.send() == "hup>4"
  expect story.see([ended(top(4), :exited(7))]) == :exited(7)
}

test "neither an earlier orphan nor a child that had ended takes a go-between's place" {
  var story = Story.new()
  story.expect_awaited([ended(launcher), top(2)], [2])
  expect story.glimpse([top(2), top(3), ended(below(top(2), 4), :unknown), below(top(2), 5)])
    is none
  expect story.send([:hup]) == "hup>2"
  story.expect_awaited([ended(top(2), :killed(1)), top(3), ended(top(4), :exited(4)), top(5)], [5])
  expect story.see([top(3), ended(top(5))]) == :killed(1)
}

test "a go-between that outlasts its grace passes on SIGTERM, and has failed" {
  code: u8 = each(0, 7)
  var story = Story.new()
  story.expect_awaited([ended(launcher), top(2), below(top(2), 3)], [2])
  expect story.send([:term, :hup]) == "term>2 hup>2"
  story.kill(top(2))
  story.expect_awaited([ended(top(2), :killed(9)), top(3)], [3])
  expect story.send() == "term>3"
  expect story.see([ended(top(3), :exited(code))])
    == if code == 0 { :killed(9) } else { :exited(7) }
}

test "a go-between that outlasts its grace beneath a shell passes on SIGTERM, and stays unknown" {
  var story = Story.new()
  server = below(top(2), 3, listening)
  story.expect_awaited([ended(launcher), top(2), server, below(server, 4)], [3])
  expect story.send([:term]) == "term>3"
  story.kill(server)
  story.expect_awaited([ended(top(2)), top(4)], [4])
  expect story.send() == "term>4"
  expect story.see([ended(top(4))]) == :unknown
}

test "a program that SIGKILL ends is no go-between if it's hinted, or if someone else sent that" {
  is_named = each(true, false)
  program = top(2, Signs { is_named })
  var story = Story.new(with_name)
  story.expect_awaited([ended(launcher), program, below(program, 3)], [2])
  expect story.send([:term]) == "term>2"
  if is_named { story.kill(program) }
  expect story.see([ended(program, :killed(9)), top(3)]) == :killed(9)
}

test "a job takes a slow go-between's place if the signal killed the subshell between them" {
  is_helper = each(false, true)
  inner = below(top(2), 3, Signs { is_helper })
  job = in_group(top(4), 4)
  var story = Story.new(with_groups)
  story.expect_awaited([ended(launcher), top(2), inner, in_group(below(inner, 4), 4)], [2])
  expect story.send([:term]) == "term>2 term>3"

  // The subshell is either collected and forgotten, or left as a zombie for the wrapper.
  zombies: List<Member> = if each(false, true) { [inner] } else { [] }
  for _ in 0..10 {
    expect story.glimpse([top(2), job] + zombies.map(each => ended(each, :unknown))) is none
  }

  expect story.send([:term]) == "term>2"
  dead = [top(2)] + zombies.map(each => top(each.id.pid))
  outcome = story.see(dead.map(each => ended(each, :killed(15))) + [job])
  if is_helper {
    expect outcome == :killed(15)
  } else {
    expect outcome is none and story.send() == "term>4"
    expect story.see([ended(job, :exited(7))]) == :exited(7)
  }
}

test "a job takes no go-between's place if the subshell between them only had some other signal" {
  inner = below(top(2), 3)
  var story = Story.new(with_groups)
  story.expect_awaited([ended(launcher), top(2), inner, below(inner, 4)], [2])
  expect story.send([:winch]) == "winch>2 winch>3 winch>4"
  story.expect_awaited([top(2), top(4)], [2])
  expect story.send([:term]) == "term>2 term>4"
  expect story.see([ended(top(2), :killed(15)), top(4)]) == :killed(15)
}

test "a job takes the place of the nearest go-between, when that collects a subshell as it dies" {
  outer = below(top(2), 3)
  inner = below(outer, 4)
  var story = Story.new(with_groups)
  story.expect_awaited([ended(launcher), top(2), outer, inner, below(inner, 5)], [2])
  expect story.send([:term]) == "term>2 term>3 term>4 term>5"
  story.expect_awaited([ended(top(2), :killed(15)), ended(top(3), :killed(15)), top(5)], [5])
  expect story.see([ended(top(5), :exited(7))]) == :exited(7)
}

test "a subshell that dies just before the launcher doesn't hide its job's failure" {
  inner = below(launcher, 2)
  var story = Story.new(with_groups)
  story.expect_awaited([launcher, inner, below(inner, 3)], [1])
  expect story.send([:term]) == "term>1 term>2 term>3"
  expect story.glimpse([launcher, ended(inner, :unknown), top(3)]) is none
  story.expect_awaited([ended(launcher, :killed(15)), ended(top(2), :killed(15)), top(3)], [3])
  expect story.see([ended(top(3), :exited(7))]) == :exited(7)
}

test "a signal reaches the work beneath whatever it kills, and that work is awaited" (
  descendants: [Node; 6],
  unseen_count: Slot,
  is_stop: Bool,
  is_beneath_shell: Bool,
) {
  kind = if is_stop { SignalKind.term } else { SignalKind.hup }
  var tree: List<Node> = [Node { parent: 0, reaction: :dies, delay: 0, is_helper: false }]
  tree.extend(descendants)
  var story = Story.new(), world = World {}
  world.fork(launcher, Signs {}, 0s)
  world.exit(launcher, is_clean: true)

  // The shell collects the first node, and then exits.
  shell = copy world.running[0]
  if is_beneath_shell { world.fork(shell, listening, 0s) }
  first = world.running.size - 1
  world.running[first].fatal_signals = hup_and_term

  // The last few are started between the wrapper's last look and its signal.
  _ = story.see(world.survey())
  for at in 1..tree.size {
    signs = Signs { is_helper: tree[at].is_helper }
    world.fork(world.running[first + tree[at].parent % at], signs, story.now)
    if tree[at].reaction is :dies { world.running[first + at].fatal_signals = hup_and_term }
    if at < tree.size - unseen_count { _ = story.glimpse(world.survey()) }
  }

  processes = copy world.running[first..]
  (reached, expected) = expected_fate(tree, 0, kind, is_beneath_shell)
  var got = List<Delivery>(), exit_turns = Map<Int, Int>()
  story.succession.receive(kind)
  outcome = play_until_over(100, turn => {
    for delivery in story.succession.deliveries(story.now) {
      got.push(delivery)
      at = delivery.to.pid - processes[0].id.pid
      if tree[at].reaction is :dies {
        world.end(processes[at], :killed(kind.number))
        if at == 0 and is_beneath_shell { world.exit(shell, is_clean: true) }
      } else {
        exit_turns[at] = turn + 4 * tree[at].delay
      }
    }

    for at, exit_turn in exit_turns {
      if exit_turn == turn {
        world.wind_up(processes[at], tree[at].reaction is :succeeds_later)
      }
    }

    story.glimpse(world.survey())
  })

  work = reached.sorted().map(at => processes[at].id)
  expect got.sorted_by(each => each.to) == work.map(to => Delivery { to, kind })
  expect not world.running.any(each => work.has(each.id))
  expect outcome == expected
}

// Each ends `delay` after its signal. So one that dies may outlast its children, as a shell does
// that cleans up and then raises the signal again.
test "in whatever order a group's signal ends them, the work beneath a go-between is awaited" (
  descendants: [(Node, Bool); 6],
  delay: Slot,
  is_stop: Bool,
  is_launcher: Bool,
) {
  kind = if is_stop { SignalKind.term } else { SignalKind.hup }
  var drill = Drill { story: Story.new(with_groups) }
  var tree: List<Node> = [Node { parent: 0, reaction: :dies, delay, is_helper: false }]
  var processes: List<Member> = [if is_launcher { launcher } else { drill.start(launcher) }]
  if not is_launcher { drill.world.exit(launcher, is_clean: true) }
  for (node, moves) in descendants {
    parent = copy processes[node.parent % tree.size]
    signs = Signs { is_helper: node.is_helper }
    processes.push(
      if moves { drill.start_apart(parent, signs) } else { drill.start(parent, signs) }
    )
    tree.push(node)
  }

  drill.expect_waiting(10)
  drill.receive(kind)
  drill.expect_waiting(1)
  expect drill.sent[0].to == processes[0].id
  expect processes.all(each => drill.signals_to(each).is_empty() == (each.group != 0))

  var last_turns = Map<Int, Int>()
  outcome = play_until_over(200, turn => {
    for at, each in processes {
      if drill.signals_to(each).is_empty() { continue }
      expect drill.signals_to(each) == [kind]
      if last_turns.get_or_insert(at, turn + 4 * tree[at].delay) != turn { continue }
      match tree[at].reaction {
        :dies => drill.world.end(each, :killed(kind.number))
        :succeeds_later => drill.world.exit(each, is_clean: true)
        :fails_later => drill.world.exit(each, is_clean: false)
      }
    }

    // One that ends well may leave a successor, which is owed no SIGHUP and ends in its own time.
    if turn == 150 {
      for each in processes.filter(each => drill.signals_to(each).is_empty()) {
        drill.world.exit(each, is_clean: true)
      }
    }

    drill.turn()
  })

  succession = drill.story.succession

  // An early orphan may first be picked as the successor of one that ended well after SIGHUP.
  var due = expected_fate(tree, 0, kind, has_shell: false).0
  for at in 1..tree.size {
    id = processes[at].id
    if not is_stop and succession.on_record.has(id) and not succession.replaced.has(id) {
      due.retain(other => not expected_fate(tree, at, kind, has_shell: false).0.has(other))
    }
  }

  work = due.map(at => copy processes[at])
  expect work.all(each => drill.signals_to(each) == [kind])
  expect not drill.world.running.any(each => work.any(job => job.id == each.id))

  // Nobody takes a place over the head of an ancestor that has taken one.
  for at, each in processes {
    go_between = succession.replaced.get(each.id) else continue
    var above = tree[at].parent % at
    while processes[above].id != go_between {
      expect above > 0 and not succession.replaced.has(processes[above].id)
      above = tree[above].parent % above
    }
  }

  // An unknown stands if a launcher leaves no program, or one that a helper then collects.
  is_unseen = is_launcher and succession.doubt() is some(:no_program | :unobserved)
  expect if is_unseen { outcome is :unknown } else { outcome.is_failure() }
}
