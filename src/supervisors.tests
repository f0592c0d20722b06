// Ancestors that outlive the program, and may start it again.
import unix { SignalKind }
import ./drills { Drill, Slot, play_until_over }
import ./member { Member, Signs }
import ./samples { below, ended, in_group, top }
import ./stories { Story, hup_and_term, listening, named, with_both_hints, with_groups, with_name }
import ./trees { Node, expected_fate }
import ./worlds { launcher }

test "a parent that outlives the program is awaited, but doesn't speak for it" {
  var story = Story.new()
  story.expect_awaited([ended(launcher), top(2), below(top(2), 3, listening)], [3])
  story.expect_awaited([top(2)], [2])
  expect story.see([ended(top(2), :exited(each(0, 1)))]) == :unknown
  expect story.succession.doubt() == :unobserved
}

test "a supervisor is still awaited if the program left a successor" {
  var story = Story.new()
  story.expect_awaited([ended(launcher), top(2), below(top(2), 3, listening)], [3])
  story.expect_awaited([top(2), top(4), below(top(2), 5, listening)], [4])
  story.expect_awaited([top(2), ended(top(4)), below(top(2), 5, listening)], [2])
  expect story.see([ended(top(2))]) == :unknown
}

test "a supervisor doesn't speak for the program by having its name" {
  var story = Story.new(with_name)
  parent = top(2, named)
  program = below(parent, 3, Signs { ..named, is_listening: true })
  story.expect_awaited([ended(launcher), parent, program], [3])
  story.expect_awaited([parent], [2])
  expect story.see([ended(parent)]) == :unknown
}

test "restarts are followed, until the supervisor itself has to be stopped" {
  var story = Story.new()
  story.expect_awaited([ended(launcher), top(2), below(top(2), 3, named)], [3])
  story.expect_awaited([top(2), below(top(2), 4, named)], [4])
  story.succession.receive(:term)
  story.expect_awaited([top(2), below(top(2), 5, named)], [2])
}

test "a restart is followed by its name, though its supervisor lost with that name" {
  supervisor = top(2, named)
  var story = Story.new(with_both_hints)
  story.write_pid_file(3)
  story.expect_awaited([ended(launcher), supervisor, below(supervisor, 3, named)], [3])
  story.expect_awaited([supervisor, below(supervisor, 4, named)], [4])
}

test "the supervisor of a program that a hint pointed to is no go-between" {
  var story = Story.new(with_name)
  story.expect_awaited([ended(launcher), top(2), below(top(2), 3, named)], [3])
  story.expect_awaited([top(2), below(top(2), 4)], [2])
  expect story.send([:hup]) == "hup>2"
  expect story.see([ended(top(2), :killed(1)), top(4)]) == :unknown
}

test "a restart beneath the supervisor of a guess is stopped too, but doesn't speak for it" {
  var story = Story.new()
  story.expect_awaited([ended(launcher), top(2), below(top(2), 3, listening)], [3])
  expect story.send([:term]) == "term>3"
  story.expect_awaited([top(2), below(top(2), 4, listening)], [2])
  expect story.send() == "term>2"
  story.expect_awaited([ended(top(2), :killed(15)), top(4, listening)], [4])
  expect story.send() == "term>4"
  expect story.see([ended(top(4))]) == :unknown
}

test "the job of a go-between beneath a restart loop is stopped, and then the loop" {
  var story = Story.new()
  server = Member { ..below(top(2), 3, listening), fatal_signals: hup_and_term }
  story.expect_awaited([ended(launcher), top(2), server, below(server, 4)], [3])
  expect story.send([:term]) == "term>3"
  story.expect_awaited([top(2), top(4)], [4])
  expect story.send() == "term>4" and not story.succession.stage.is_tie()
  story.expect_awaited([top(2), ended(top(4))], [2])
  expect story.send() == "term>2"
  expect story.see([ended(top(2), :killed(15))]) == :unknown
}

test "the job of a supervisor that the group's signal kills gets it, and is awaited" {
  job = in_group(top(4), 4)
  var story = Story.new(with_groups)
  tree = [top(2), below(top(2), 3, listening), in_group(below(top(2), 4), 4)]
  story.expect_awaited([ended(launcher)] + tree, [3])
  expect story.send([:term]) == "term>3 term>2"
  story.expect_awaited([ended(top(2), :killed(15)), top(3), job], [3, 4])
  expect story.send() == "term>4" and not story.succession.stage.is_tie()
  story.expect_awaited([ended(top(3)), job], [4])
  expect story.see([ended(job, :exited(7))]) == :exited(0)
}

// The server is beneath a chain of shells, which die in any order. Each node is beneath one of
// those or an earlier node, and may be in a group of its own.
test "in whatever order a group's signal kills a server's supervisors, their work is awaited" (
  shell_delays: [Slot; 2],
  descendants: [(Node, Bool); 5],
  server_delay: Slot,
  is_clean: Bool,
  is_stop: Bool,
) {
  kind = if is_stop { SignalKind.term } else { SignalKind.hup }
  var drill = Drill { story: Story.new(with_groups) }
  var tree = List<Node>(), processes = List<Member>()
  for delay in shell_delays {
    processes.push(drill.start(processes.last() else launcher))
    tree.push(Node { parent: 0, reaction: :dies, delay, is_helper: false })
  }

  server = drill.start(processes[1], listening)
  for (node, moves) in descendants {
    parent = copy processes[node.parent % tree.size]
    signs = Signs { is_helper: node.is_helper }
    processes.push(
      if moves { drill.start_apart(parent, signs) } else { drill.start(parent, signs) }
    )
    tree.push(node)
  }

  drill.world.exit(launcher, is_clean: true)
  for edit shell in drill.world.running[..2] { shell.fatal_signals = hup_and_term }
  drill.expect_waiting(10)
  drill.receive(kind)

  var last_turns = Map<Int, Int>()
  outcome = play_until_over(200, turn => {
    for at, each in processes {
      if drill.signals_to(each).is_empty() { continue }
      if last_turns.get_or_insert(at, turn + 4 * tree[at].delay) != turn { continue }
      if not drill.world.running.any(other => other.id == each.id) { continue }
      if tree[at].reaction is :dies {
        drill.world.end(each, :killed(kind.number))
      } else {
        drill.world.wind_up(each, tree[at].reaction is :succeeds_later)
      }
    }

    if turn == 1 + 4 * server_delay { drill.world.exit(server, is_clean) }
    conclusion = drill.turn()

    // The play stops early if the server has a successor.
    if drill.story.succession.answerable == [server.id] { conclusion } else { :unknown }
  })

  // After SIGHUP, one that ends well hands over, and any orphan may be taken for its successor.
  succession = drill.story.succession
  if succession.answerable != [server.id] {
    expect not is_stop and not succession.answerable.any(id => succession.replaced.has(id))
    return
  }

  work = expected_fate(tree, 0, kind, has_shell: false).0.map(at => copy processes[at])
  expect (work + [server]).all(each => drill.signals_to(each) == [kind])
  expect not drill.world.running.any(each => work.any(job => job.id == each.id))
  code = if is_clean { u8(0) } else { u8(server.id.pid) }
  is_seen = shell_delays[1] <= server_delay
  expect outcome == if is_seen { :exited(code) } else { :unknown }
}
