fn is_named(expected: Str, short_name: Str, command: Str = "") -> Bool {
  command_line = command.bytes.map(byte => if byte == ' ' { u8(0) } else { byte })
  Names { expected: [expected] }.signs(short_name, command_line).is_named
}

test "a name is the kernel's, the program's or the script's" {
  expect is_named("nginx", "nginx", "nginx: master")
  expect is_named("java", "main", "/usr/bin/java -jar app.jar")
  expect is_named("app.py", "python3.12", "/usr/bin/python3.12 -u /srv/app.py")
  expect is_named("a-rather-long-program", "a-rather-long-p")
}

test "an argument or a part of a name doesn't count" {
  expect not is_named("app", "tail", "tail /var/log/app")
  expect not is_named("app", "sh", "sh -c /srv/app")
  expect not is_named("app", "sh", "sh start.sh app")
  expect not is_named("app", "apple", "apple")
}

test "the user's helpers are added to the known ones" {
  names = Names { helpers: ["sidecar"] }
  expect names.signs(each("tee", "sidecar"), []).is_helper
  expect not names.signs("sleep", []).is_helper
}

test "neither code nor an option's value is taken for the script" {
  expect not is_named("app", "sh", "sh -ec /srv/app")
  expect is_named("app.py", "python3", "python3 -W ignore app.py")
}
