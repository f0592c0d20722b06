import ./drills { Drill, Slot }
import ./member { Signs }
import ./samples { below, ended, top }
import ./stories { Story, listening, users_helper, with_name, with_pid_file }
import ./worlds { launcher }

test "a helper's child may be the program if that's the launcher, or only a known helper" {
  is_launcher = each(true, false)
  helper = if is_launcher { top(1, users_helper) } else { top(2, Signs { is_helper: true }) }
  above: List<Member> = if is_launcher { [helper] } else { [launcher, helper] }
  var story = Story.new()
  story.expect_awaited(above + [below(helper, 3), top(4)], [1])
  story.expect_awaited(above.map(each => ended(each)) + [top(3), top(4)], [3, 4])
}

test "a helper or its child can hand over once a hint points to it" {
  (pid, is_named) = (each(2, 3), each(true, false))
  helper = top(2, users_helper)
  var tree: List<Member> = [helper, below(helper, 3), below(below(helper, 3), 4)]
  var story = Story.new(if is_named { with_name } else { with_pid_file })
  story.expect_awaited([ended(launcher), top(5)] + tree, [5])
  story.write_pid_file(pid)
  tree[pid - 2].signs.is_named = is_named
  story.expect_awaited(tree, [pid])
  if pid == 2 {
    story.expect_awaited([ended(top(2)), top(3), below(top(3), 4)], [3])
  }

  story.expect_awaited([ended(top(2)), ended(top(3)), top(4)], [4])
}

test "a program whose parent only turns into a helper later can still hand over" {
  server = below(top(2), 3, listening)
  var story = Story.new()
  story.expect_awaited([ended(launcher), top(2), server], [3])
  story.expect_awaited([top(2, users_helper), server, below(server, 4)], [3])
  story.expect_awaited([top(2, users_helper), top(4)], [4])
}

// Its parent is one of those before it, of which the first is the helper.
data Descendant { parent: Slot, is_listening: Bool, lifetime: Slot?, is_clean: Bool }

test "nothing beneath one of the user's helpers is awaited, signalled or counted" (
  descendants: [Descendant; 5],
  has_job: Bool,
  hands_over: Bool,
  is_cancelled: Bool,
) {
  var drill = Drill { story: Story.new() }
  var helpers: List<Member> = [drill.start(launcher, users_helper)]
  for Descendant { parent, is_listening, .. } in descendants[1..] {
    helpers.push(drill.start(helpers[parent % helpers.size], Signs { is_listening }))
  }

  var job = if has_job { drill.start(launcher) } else { launcher }
  for turn in 0..20 {
    drill.expect_waiting(1)
    for at, each in descendants {
      if each.lifetime.map(time => 4 * time) == turn {
        drill.world.exit(helpers[at], each.is_clean)
      }
    }

    if turn == 4 { drill.world.exit(launcher, is_clean: true) }
    if turn == 8 and not has_job {
      expect drill.outcome() == :unknown
      return
    }
  }

  if hands_over { job = drill.hand_over(job, is_seen_forking: false) }
  if is_cancelled { drill.receive(:term) }
  drill.expect_waiting(10)
  drill.world.exit(job, is_clean: true)
  expect drill.outcome() == :exited(0)
  expect drill.sent == if is_cancelled { [Delivery { to: job.id, kind: :term }] } else { [] }
}
