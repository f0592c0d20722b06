const written = system.FileTime.from_seconds(1)
const daemon = Id { start_ticks: 50, pid: 7 }
const reuser = Id { start_ticks: 900, pid: 7 }

fn names_seven(owner: Id?) -> Reading { Reading { contents: :number(7, written), owner } }

test "reads the number on the first line" {
  expect parse(each("7", " 7\r\n", "7\n/var/lib/data\n"), written) == :number(7, written)
  expect parse(each("", "\n"), written) == :nothing
  expect parse(each("0", "-1", "+7", "7 8", "x", "4194305", "9".repeat(30)), written) == :malformed
}

test "a process of the launch is accepted, even if it has ended" {
  var file = PidFile.new("pid")
  file.update(names_seven(each(some(daemon), none)), 1s, [daemon])
  expect file.verdict == :accepted(daemon)
  file.update(Reading { contents: :nothing }, 2s, [daemon])
  expect file.holder == daemon and file.verdict == :accepted(daemon)
}

test "a stranger is refused until there's evidence" {
  var file = PidFile.new("pid")
  file.update(names_seven(daemon), 1s, [])
  expect file.holder is none and file.verdict == :stranger(7)
  file.update(names_seven(daemon), 2s, [daemon])
  expect file.holder == daemon
}

test "a process that's later given the number isn't accepted" {
  var file = PidFile.new("pid")
  file.update(names_seven(none), 1s, [])
  file.update(names_seven(reuser), 10s, [reuser])
  expect file.holder is none and file.verdict == :never_seen(7)
}

test "a stranger isn't mistaken for a process of the launch that had its number" {
  var file = PidFile.new("pid")
  file.update(names_seven(reuser), 10s, [daemon])
  expect file.holder is none and file.verdict == :stranger(7)
}

test "a file that's written again may name a later process with the same number" {
  var file = PidFile.new("pid")
  file.update(names_seven(daemon), 1s, [daemon])
  rewritten = Contents.number(7, system.FileTime.from_seconds(10))
  file.update(Reading { contents: rewritten, owner: reuser }, 10s, [daemon, reuser])
  expect file.holder == reuser
}

test "a file that's refused says why, and doesn't unseat its holder" {
  (contents, verdict) = each(
    (Contents.stale, Verdict.stale),
    (Contents.unreadable, Verdict.unreadable),
    (Contents.malformed, Verdict.malformed),
  )
  var file = PidFile.new("pid")
  file.update(names_seven(daemon), 1s, [daemon])
  file.update(Reading { contents }, 2s, [daemon])
  expect file.holder == daemon and file.verdict == verdict
}
