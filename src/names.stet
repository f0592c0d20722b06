// What a process's name says about it.
import system
import ./member { Signs }

// Launch scripts often start these beside the real program, and leave them running.
const known_helpers: List<Text> = [
  "cat", "tee", "tail", "logger", "systemd-cat", "rotatelogs", "ssh-agent", "gpg-agent", "dirmngr",
  "dbus-daemon", "dbus-launch", "Xvfb", "epmd",
]

// The letters of the options that run code in place of a script, of those that take a value, and of
// those that only take one in the same word.
table Interpreter | code: Str | valued: Str | attached: Str {
  sh              | "cs"      | "oO"        | ""
  python          | "c"       | "WX"        | ""
  perl            | "eE"      | "I"         | "CDFMVdimx"
  ruby            | "e"       | "CEIr"      | "FWix"
  node            | "ep"      | "Cr"        | ""
  php             | "BERr"    | "cdz"       | ""
  lua             | "e"       | "l"         | ""
}

const other_shells: List<Text> = ["bash", "dash", "ksh", "zsh"]
const long_code_options: List<Text> = ["--eval", "--print"]
const long_valued_options: List<Text> = ["--require", "--import", "--rcfile", "--init-file"]

const version_characters = ascii_set("0123456789.")

// Linux keeps only this many bytes of a process's name.
const short_name_size = 15

pub data Names { expected: List<Text> = [], helpers: List<Text> = [] }

// `command_line` has a zero byte after each argument, as /proc gives it.
pub fn Names.signs(self, short_name: Str, command_line: [u8]) -> Signs {
  long_names = names_in(command_line)
  is_users_helper = @helpers.any(name => goes_by(name, short_name, long_names))
  Signs {
    is_named: @expected.any(name => goes_by(name, short_name, long_names)),
    is_helper: is_users_helper or known_helpers.any(name => goes_by(name, short_name, long_names)),
    is_users_helper,
  }
}

fn goes_by(name: Str, short_name: Str, long_names: [Text]) -> Bool {
  if long_names.has(name) { return true }
  if shortened(name) != short_name { return false }
  if name == short_name { return true }

  // Only the start has matched, so the arguments decide if they have the rest. A server may have
  // added to it there, as in `nginx: master`.
  fuller = long_names.filter(each => shortened(each) == short_name)
  fuller.is_empty()
    or fuller.any(each => each.starts_with("{name}:") or each.starts_with("{name} "))
}

fn shortened(name: Str) -> Text {
  system.raw_name_bytes(name).first_items(short_name_size).utf8_lossy()
}

// The name of the program's file, and of its script if it's an interpreter.
fn names_in(command_line: [u8]) -> List<Text> {
  words = command_line.split(0).list()
  program = file_name(words.first() else return [])
  kind = program.trim_chars(version_characters)
  interpreter =
    Interpreter.from_name(if other_shells.has(kind) { "sh" } else { kind }) else return [program]

  var at = 1
  while words.get(at) is some(word) {
    match interpreter.meaning(word) {
      :flag => at += 1
      :takes_value => at += 2
      :script => return [program, file_name(word)]
      // Code may end in the name of any program that it runs.
      :runs_code => break
    }
  }

  [program]
}

type Meaning = script | flag | takes_value | runs_code

fn Interpreter.meaning(self, word: [u8]) -> Meaning {
  if word == "-" or long_code_options.any(option => word.cut('=').0 == option) { return :runs_code }
  if long_valued_options.any(option => word == option) { return :takes_value }
  if word.starts_with("--") { return :flag }
  if not word.starts_with("-") and not (self is :sh and word.starts_with("+")) { return :script }

  // Several options may share a word, as in `-euo pipefail`.
  for at, letter in word {
    if @code.has(letter) { return :runs_code }
    if @valued.has(letter) and at == word.size - 1 { return :takes_value }
    if @valued.has(letter) or @attached.has(letter) { break }
  }

  :flag
}

fn file_name(path: [u8]) -> Text { system.decode_file_name(path.cut_last('/').1 else path) }
