import ./member { Signs }
import ./samples { ended, top }
import ./stories { Story, with_name, with_pid_file }
import ./worlds { launcher }

test "a successor's success doesn't cover for an unknown ending" {
  var story = Story.new()
  story.expect_awaited([ended(launcher), top(2)], [2])
  story.expect_awaited([top(3)], [3])
  expect story.see([ended(top(3))]) == :unknown
}

test "a process that a pid file named, and that was never seen, casts doubt on a success" {
  var story = Story.new(with_pid_file)
  story.write_pid_file(9)
  story.expect_awaited([ended(launcher), top(2)], [2])
  expect story.see([ended(top(2))]) == :unknown
  expect story.succession.doubt() == :missed_program
}

test "a pid file that's never written casts doubt on a success, though a failure stands" {
  code: u8 = each(0, 4)
  var story = Story.new(with_pid_file)
  story.expect_awaited([ended(launcher), top(2)], [2])
  outcome = story.see([ended(top(2), :exited(code))])
  expect outcome == if code == 0 { :unknown } else { :exited(code) }
}

test "a helper's success doesn't stand in for a program that was missed" {
  helper = Signs { is_helper: true }
  var script = Story.new(), agent = Story.new()
  expect script.see([ended(launcher), ended(top(2, helper))]) == :unknown
  expect agent.see([ended(top(1, helper)), ended(top(2, helper))]) == :exited(0)
}

test "the success of a process with the wrong name doesn't stand in for the program" {
  var story = Story.new(with_name)
  story.expect_awaited([ended(launcher), top(2)], [2])
  expect story.see([ended(top(2))]) == :unknown
  expect story.succession.doubt() == :name_not_found
}
