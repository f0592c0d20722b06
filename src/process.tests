fn stat_line(
  name: Str = "cat",
  state: Str = "S",
  child_faults: Int = 0,
  threads: Int = 1,
  ignored: Int = 0,
  blocked: Int = 0,
  caught: Int = 0,
  group: Int = 405,
) -> Text {
  "412 ({name}) {state} 400 {group} 400 0 -1 4194304 81 {child_faults} 0 0 0 0 0 0 20 0 {threads} 0 "
    + "9150 2703360 287 18446744073709551615 1 2 3 0 0 0 {blocked} {ignored} {caught} 0 0 0 17 3 0 0 0 0 0 "
    + "4 5 6 7 8 7000 7900 0\n"
}

test "reads a process" {
  expect parse_stat(stat_line()) == Stat {
    id: Id { start_ticks: 9150, pid: 412 },
    parent: 400,
    group: 405,
    name: "cat",
    fatal_signals: SignalSet { bits: deadly_signals },
    environment_span: (7000, 7900),
  }
}

test "reads one that has lost its group by being collected" {
  expect parse_stat(stat_line(state: "X", group: -1))?.group == -1
}

test "a name can't pose as other fields" {
  name = each("", "a b", "x) Z 1 (y", "two\nlines")
  expect parse_stat(stat_line(name)) is some(stat)
    and stat.name == name
    and stat.parent == 400
    and not stat.is_zombie
}

test "a process has only ended once all of its threads have" {
  expect parse_stat(stat_line(state: "Z"))?.is_zombie == true
  expect parse_stat(stat_line(state: "Z", threads: 2))?.is_zombie == false
}

test "notices that a child's status may have been lost" {
  expect parse_stat(stat_line(child_faults: 30))?.may_have_reaped == true
  expect parse_stat(stat_line(ignored: 0x10000))?.may_have_reaped == true
  expect parse_stat(stat_line(ignored: 6))?.may_have_reaped == false
}

fn is_fatal(kind: unix.SignalKind, line: Str) -> Bool {
  (parse_stat(line) else panic("it's a whole line")).fatal_signals.has(kind)
}

test "a signal is known to kill unless it's harmless, real-time, caught, ignored or blocked" {
  kind = each(unix.SignalKind.all)
  is_harmless = kind is :chld | :cont | :stop | :tstp | :ttin | :ttou | :urg | :winch
  expect is_fatal(kind, stat_line()) == (kind.number < 32 and not is_harmless)

  line = each(stat_line(caught: 0x4000), stat_line(ignored: 0x4000), stat_line(blocked: 0x4000))
  expect is_fatal(:hup, line) and not is_fatal(:term, line)
}

test "a line that's cut short is refused" {
  expect parse_stat(stat_line().first_bytes(each(0..120))) is none
}

test "ids sort by birth, even when the numbers have wrapped" {
  expect Id { start_ticks: 5, pid: 32_000 } < Id { start_ticks: 6, pid: 300 }
}

test "a process has become another program if its name or its environment has changed" {
  shell = Stat { id: Id { start_ticks: 0, pid: 7 }, parent: 6, name: "sh" }
  expect shell.is_same_program(Stat { ..shell, parent: 1 })
  expect not shell.is_same_program(Stat { ..shell, name: "perl" })
  expect not shell.is_same_program(Stat { ..shell, environment_span: (1, 2) })
}
