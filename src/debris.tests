import ./drills { Slot, play_until_over }
import ./member { Signs }
import ./samples { below, ended, exiting, top }
import ./stories { Story, named, no_hints, with_groups, with_name, with_pid_file }
import ./worlds { World, launcher }

test "a crashed program's workers aren't its successors" {
  var story = Story.new()
  story.expect_awaited([ended(launcher), top(2), below(top(2), 3)], [2])
  expect story.see([ended(top(2), :killed(11)), top(3)]) == :killed(11)
}

test "a crashed program's workers aren't the successors of the other in its tie" {
  var story = Story.new()
  story.expect_awaited([ended(launcher), top(2), top(3), below(top(2), 4)], [2, 3])
  story.expect_awaited([ended(top(2), :killed(11)), top(3), top(4)], [3])
  expect story.see([ended(top(3)), top(4)]) == :killed(11)
}

test "workers of the same name don't displace their master, even when it crashes" {
  var story = Story.new()
  story.expect_awaited([ended(launcher), top(2, named), below(top(2), 3, named)], [2])
  expect story.see([ended(top(2, named), :killed(11)), top(3, named)]) == :killed(11)
}

test "a named orphan that's seen one look before its master's failure is no late worker" {
  master = top(2, named)
  var story = Story.new(with_name)
  story.expect_awaited([ended(launcher), master, below(master, 3, named)], [2])
  expect story.send([:term]) == "term>2"
  expect story.glimpse([exiting(master), top(3, named)]) is none
  expect story.send() == ""
  expect story.see([ended(master, :killed(15)), top(3, named)]) == :killed(15)
}

test "debris that takes the name after a later choice is no late worker" {
  crasher = top(3, named)
  var story = Story.new(with_name)
  story.expect_awaited([ended(launcher), top(2, named), crasher, below(crasher, 4)], [2, 3])
  story.expect_awaited([top(2, named), ended(crasher, :exited(3)), top(4)], [2])
  story.expect_awaited([ended(top(2, named)), top(4), top(5, named)], [5])
  story.expect_awaited([top(4, named), top(5, named)], [5])
  expect story.see([top(4, named), ended(top(5, named))]) == :exited(3)
}

test "a cancelled launcher's child leaves only debris if it fails or obeys, and is no go-between" {
  rules = each(no_hints, with_name, with_pid_file)
  how: Ending = if rules == no_hints { each(Ending.exited(0), :exited(7)) } else { :killed(15) }
  signs = Signs { is_named: rules.expects_name }
  step = below(launcher, 2, signs)
  var story = Story.new(rules)
  story.write_pid_file(2)
  story.expect_awaited([launcher, step, below(step, 3, signs)], [1])
  expect story.send([:term]) == "term>1"
  expect story.glimpse([ended(launcher, :killed(15)), top(2, signs), below(top(2), 3, signs)])
    is none
  expect story.send() == "term>2"
  outcome = story.see([ended(top(2, signs), how), top(3, signs)])
  expect outcome == if how.is_success() { :killed(15) } else { how }
}

test "a step that obeys its group's SIGTERM before it's awaited leaves only debris" {
  step = below(launcher, 2)
  var story = Story.new(with_groups)
  story.expect_awaited([launcher, step, below(step, 3)], [1])
  expect story.send([:term]) == "term>1 term>2 term>3"
  expect story.see([ended(launcher, :killed(15)), ended(top(2)), top(3)]) == :killed(15)
}

data Parent { lifetime: Slot, is_clean: Bool }

test "in a tie, just the children of those that end well are awaited, in whatever order they end" (
  parents: [Parent; 3],
) {
  var story = Story.new(), world = World {}
  for _ in parents { world.fork(launcher, Signs {}, 0s) }
  world.exit(launcher, is_clean: true)
  tie = copy world.running
  for each in tie { world.fork(each, Signs {}, 0s) }
  children = copy world.running[tie.size..]
  expect story.see(world.survey()) is none

  outcome = play_until_over(100, turn => {
    for at, parent in parents {
      if turn == 4 * parent.lifetime { world.exit(tie[at], parent.is_clean) }
      if turn == 50 and parent.is_clean { world.exit(children[at], is_clean: true) }
    }

    story.glimpse(world.survey())
  })

  expect world.running.size == parents.count(parent => not parent.is_clean)
  expect outcome.is_success() == world.running.is_empty()
}
