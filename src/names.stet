// What a process's name says about it.
import system
import ./member { Signs }

// Launch scripts often start these beside the real program, and leave them running.
const known_helpers: List<Text> = [
  "cat", "tee", "tail", "logger", "systemd-cat", "rotatelogs", "ssh-agent", "gpg-agent", "dirmngr",
  "dbus-daemon", "dbus-launch", "Xvfb", "epmd",
]

const interpreters: List<Text> = [
  "sh", "bash", "dash", "ksh", "zsh", "python", "perl", "ruby", "node", "php", "lua",
]

const version_characters = ascii_set("0123456789.")

// Linux keeps only this many bytes of a process's name.
const short_name_size = 15

pub data Names { expected: List<Text> = [], helpers: List<Text> = [] }

// `command_line` has a zero byte after each argument, as /proc gives it.
pub fn Names.signs(self, short_name: Str, command_line: [u8]) -> Signs {
  long_names = names_in(command_line)
  Signs {
    is_named: @expected.any(name => goes_by(name, short_name, long_names)),
    is_helper: (known_helpers + @helpers).any(name => goes_by(name, short_name, long_names)),
  }
}

fn goes_by(name: Str, short_name: Str, long_names: [Text]) -> Bool {
  long_names.has(name)
    or system.raw_name_bytes(name).first_items(short_name_size).utf8_lossy() == short_name
}

// The name of the program's file, and of its script if it's an interpreter.
fn names_in(command_line: [u8]) -> List<Text> {
  words = command_line.split(0).list()
  program = file_name(words.first() else return [])
  if not interpreters.has(program.trim_chars(version_characters)) { return [program] }

  // After -c comes code, which may end in the name of any program that it runs.
  script = words[1..].first_where(word => word == "-c" or not word.starts_with("-"))
  if script is some(word) and word != "-c" { [program, file_name(word)] } else { [program] }
}

fn file_name(path: [u8]) -> Text { system.decode_file_name(path.cut_last('/').1 else path) }
