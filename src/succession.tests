import ./samples { below, ended, top }

const launcher = top(1)

type Story { line: Succession, now: Duration = 0s }

fn Story.new(trusts_lone_launcher: Bool = true) -> Story {
  Story { line: Succession.new(Rules { settle: 500ms, trusts_lone_launcher }, launcher.id) }
}

// Takes one survey, a tenth of a second after the last.
fn Story.glimpse(edit self, members: [Member]) -> Ending? {
  @now += 100ms
  @line.advance(Survey { now: @now, members })
}

// Sees these processes, and then nothing changes for three seconds.
fn Story.see(edit self, members: [Member]) -> Ending? {
  var outcome = @glimpse(members)
  for _ in 0..30 {
    if outcome is none { outcome = @glimpse(members.filter(m => m.is_running())) }
  }

  outcome
}

fn Story.expect_awaited(edit self, members: [Member], pids: [Int]) {
  expect @see(members) is none
  expect @line.incumbents().map(id => Int(id.pid)) == pids
}

test "the program's status is given, and not the launcher's" {
  var story = Story.new()
  story.expect_awaited([launcher, below(launcher, 2)], [1])
  story.expect_awaited([ended(launcher, :exited(each(0, 9))), top(2)], [2])
  expect story.see([ended(top(2), :exited(7))]) == :exited(7)
}

test "a double fork that's over before the first look" {
  var story = Story.new()
  expect story.see([ended(launcher), ended(top(2)), ended(top(3), :exited(7))]) == :exited(7)
}

test "a daemon that fails long before its launcher ends isn't forgotten" {
  var story = Story.new()
  story.expect_awaited([launcher, ended(top(2), :exited(7))], [1])
  expect story.see([ended(launcher)]) == :exited(7)
}

test "a program may appear a little after the launcher has ended" {
  var story = Story.new()
  expect story.glimpse([ended(launcher)]) is none
  expect story.glimpse([]) is none
  story.expect_awaited([top(2)], [2])
}

test "all of a tie are awaited, and an early failure is kept" {
  var story = Story.new()
  story.expect_awaited([ended(launcher), top(2), top(3)], [2, 3])
  story.expect_awaited([ended(top(2), :exited(4)), top(3)], [3])
  expect story.see([ended(top(3))]) == :exited(4)
}

test "a program that vanishes has an unknown ending" {
  var story = Story.new()
  story.expect_awaited([ended(launcher), top(2)], [2])
  expect story.see([]) == :unknown
}

test "a launcher is only the program if nothing else could have been" {
  is_trusted = each(true, false)
  may_have_reaped = each(true, false)
  code: u8 = each(0, 3)
  var story = Story.new(is_trusted)
  outcome = story.see([Member { ..launcher, may_have_reaped, ending: :exited(code) }])
  expect outcome == if is_trusted and not may_have_reaped { :exited(code) } else { :unknown }
}

test "a service's many short children aren't kept" {
  var story = Story.new()
  story.expect_awaited([ended(launcher), top(2)], [2])
  for pid in 3..500 { _ = story.glimpse([top(2), below(top(2), pid)]) }
  expect story.line.roster.members.size < 12
}
