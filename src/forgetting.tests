import ./samples { below, ended, top }
import ./stories { Story, named, with_name }
import ./worlds { launcher }

test "a daemon that fails long before its launcher ends isn't forgotten" {
  var story = Story.new()
  story.expect_awaited([launcher, ended(top(2), :exited(7))], [1])
  expect story.see([ended(launcher)]) == :exited(7)
}

test "a successor's failure counts if its predecessor ends within the settling time, and no later" {
  looks = each(4, 7)
  var story = Story.new()
  story.expect_awaited([ended(launcher), top(2)], [2])
  expect story.glimpse([top(2), ended(top(3), :exited(9))]) is none
  for _ in 0..looks { expect story.glimpse([top(2)]) is none }
  expect story.see([ended(top(2))]) == if looks == 4 { :exited(9) } else { :exited(0) }
}

test "a service's many short children aren't kept" {
  var story = Story.new()
  story.expect_awaited([ended(launcher), top(2)], [2])
  for pid in 3..500 { _ = story.glimpse([top(2), below(top(2), pid)]) }
  expect story.succession.roster.members.size < 12
}

test "the workers of a launcher that stays in the foreground aren't all kept" {
  var story = Story.new(with_name)
  for pid in 2..500 { _ = story.glimpse([launcher, below(launcher, pid, named)]) }
  expect story.succession.roster.members.size < 12
}
