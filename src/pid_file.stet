// Decides whether to believe a file that names a process by its number.
import system
import ./process { Id, Pid }

// What a file held at one moment.
pub type Contents =
  | nothing
  | stale
  | unreadable
  | malformed
  | number(Pid, modified: system.FileTime)

// `owner` is the process that had the file's number just afterward, if any had.
pub data Reading { contents: Contents, owner: Id? = none }

pub type Verdict =
  | unwritten
  | stale
  | unreadable
  | malformed
  | stranger(Pid)
  | never_seen(Pid)
  | accepted(Id)

// Some programs, such as Postgres, write more lines below the number.
pub fn parse(bytes: [u8], modified: system.FileTime) -> Contents {
  if bytes.trim().is_empty() { return :nothing }
  digits = bytes.cut('\n').0.trim().parse_digits(10) else return :malformed
  :number(Pid.of(digits) else return :malformed, modified)
}

pub type PidFile {
  pub readonly name: Text,
  pub readonly verdict: Verdict = :unwritten,
  // The last process that was accepted. A daemon often removes its file some time before it ends.
  pub readonly holder: Id? = none,
  contents: Contents = :nothing,
  first_read: Duration = 0s,
}

pub fn PidFile.new(name: Str) -> PidFile { PidFile { name } }

// `kin` lists the processes that are known to belong to the launch, even if they've just ended.
pub fn PidFile.update(edit self, reading: Reading, now: Duration, kin: [Id]) {
  claim @holder == old @holder
    or (@holder is some(id)
      and kin.has(id)
      and reading.contents is :number(pid, _)
      and id.pid == pid)

  is_news = reading.contents != @contents
  if is_news {
    @contents = reading.contents
    @first_read = now
  }

  verdict = judge(reading, @first_read, kin)
  if verdict is :accepted(id) { @holder = id }
  if verdict is :accepted(_) or (is_news and verdict is not :unwritten) { @verdict = verdict }
}

// Each is listed once, even if several of the files name it.
pub fn holders(files: [PidFile]) -> List<Id> {
  claim every id: Id { result.has(id) == files.any(file => file.holder == id) }

  Set.of(files.filter_map(file => file.holder)).keys()
}

fn judge(reading: Reading, written_by: Duration, kin: [Id]) -> Verdict {
  claim if result is :accepted(id) { kin.has(id) and id.started() <= written_by }

  pid = match reading.contents {
    :nothing => return :unwritten
    :stale => return :stale
    :unreadable => return :unreadable
    :malformed => return :malformed
    :number(number, _) => number
  }

  // A process that started after the file was written has only been given the same number.
  meant =
    kin.filter(id => id.pid == pid and id.started() <= written_by).max_by(id => id.start_ticks)
  if meant is some(id) and (reading.owner is none or reading.owner == id) { return :accepted(id) }
  if reading.owner is none { :never_seen(pid) } else { :stranger(pid) }
}
