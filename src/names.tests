fn is_named(expected: Str, short_name: Str, command: Str = "") -> Bool {
  command_line = command.bytes.map(byte => if byte == ' ' { u8(0) } else { byte })
  Names { expected: [expected] }.signs(short_name, command_line).is_named
}

test "a name is the kernel's, the program's or the script's" {
  expect is_named("nginx", "nginx", "nginx: master")
  expect is_named("java", "main", "/usr/bin/java -jar app.jar")
  expect is_named("app.py", "python3.12", "/usr/bin/python3.12 -u /srv/app.py")
  expect is_named("a-rather-long-program", "a-rather-long-p")
}

test "an argument or a part of a name doesn't count" {
  expect not is_named("app", "tail", "tail /var/log/app")
  expect not is_named("app", "sh", "sh -c /srv/app")
  expect not is_named("app", "sh", "sh start.sh app")
  expect not is_named("app", "apple", "apple")
}

test "the user's helpers are added to the known ones" {
  names = Names { helpers: ["sidecar"] }
  expect names.signs(each("tee", "sidecar"), []).is_helper
  expect not names.signs("sleep", []).is_helper
  expect names.signs("sidecar", []).is_users_helper and not names.signs("tee", []).is_users_helper
}

test "neither code nor an option's value is taken for the script" {
  expect not is_named("app", "sh", "sh -ec /srv/app")
  expect is_named("app.py", "python3", "python3 -W ignore app.py")
}

// Each interpreter, some of its options, and the ways to give it code, from its manual.
const usages: List<(Text, List<Text>, List<Text>)> = [
  ("sh", ["-e", "-o errexit", "+x"], ["-c", "-ec", "-ce", "-s", "-"]),
  ("bash", ["-euxo pipefail", "-O extglob", "+o history", "--norc", "--rcfile rc"], ["-c", "-lc"]),
  ("python3.12", ["-u", "-W ignore", "-Werror", "-X dev", "-Xtracemalloc"], ["-c", "-uc", "-"]),
  ("perl", ["-w", "-I lib", "-Ivendor", "-Mfeature=say", "-i.save", "-c"], ["-e", "-E", "-lne"]),
  ("ruby", ["-w", "-I lib", "-r set", "-rdate", "-C dir", "-Wverbose"], ["-e", "-ne"]),
  ("node", ["--inspect", "-r hook", "--require hook", "--import=x"], ["-e", "-p", "--eval"]),
  ("php", ["-n", "-c php.ini", "-d memory_limit=1G", "-derror_log=x"], ["-r", "-nr"]),
  ("lua5.4", ["-W", "-l socket"], ["-e"]),
]

test "an interpreter goes by its script and by no other word, whatever its options" {
  (program, options, code_options) = each(usages)
  start = "{program} {each(options)} {each(options)}"
  run = "{start} /srv/app last"
  expect is_named("app", program, run)
  expect run.split(' ').all(word => word == program or not is_named(word, program, run))
  expect not is_named("app", program, "{start} {each(code_options)} /srv/app")
}

test "a helper's long name doesn't make a helper of a program whose name begins alike" {
  names = Names { helpers: ["backup-database-monitor"] }
  expect not names.signs("backup-database", "./backup-database-main").is_helper
}

const long_names = ["backup-database-main", "backup-database-main2", "backup-database-monitor"]

test "a long name only matches its owner, however that was started" {
  (given, actual) = (each(long_names), each(long_names))
  command = each("{actual}", "/bin/{actual} -v", "/bin/sh ./{actual}", "{actual}: master")
  expect is_named(given, "backup-database", command) == (given == actual)

  // The short name is still what `ps` shows.
  expect is_named("backup-database", "backup-database", command)
}
