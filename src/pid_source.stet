// Reads a pid file from the disk.
import file_details
import io
import system
import ./pid_file { Contents }

// Only the first line matters, and this is far more than a number needs.
const head_bytes = 4096

pub type PidSource { pub readonly name: Text, path: Path, before_launch: system.Stat? }

// Call this before the launch. A file from an earlier run may name one of this launch's processes
// by chance, which is likely in a container, where the numbers start again each time.
pub fn PidSource.new(name: Str, path: Path) -> PidSource {
  PidSource { name, path, before_launch: io.stat(path) }
}

pub fn PidSource.read(self) -> Contents {
  @read_or_fail() catch e {
    if e.reason is :missing { :nothing } else { :unreadable }
  }
}

fn PidSource.read_or_fail(self) -> Contents {
  // Reading a named pipe could block forever.
  file = file_details.open_regular_file(@path)
  stat = file.stat()
  if stat == @before_launch { return :stale }

  var head = List<u8>()
  file.read_with(max_bytes: head_bytes, chunk => head.extend(chunk))

  // It's being written, so the next survey will have a better look.
  if file.stat() != stat { return :nothing }
  pid_file.parse(head, stat.modified)
}
