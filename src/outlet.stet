// Writes lines to standard error without waiting for the reader. The launch shares that stream and
// may fill it, and signals have to be forwarded all the same.
import exec
import net
import unix

pub type Outlet {
  // This is none if the system has no way to write there without waiting.
  stream: net.ConnId?,
  backlog: Deque<List<u8>> = Deque(),
}

pub fn Outlet.new() -> Outlet {
  Outlet { stream: if Exec.standard_stream(:error) is :ok(stream) { stream } else { none } }
}

pub fn Outlet.add(edit self, line: Str) { @backlog.push_back(concat(["waitreal: ", line, "\n"])) }

// Writes what there's room for. It goes a line at a time, so that the launch's output can't land in
// the middle of one.
pub fn Outlet.write_some(edit self) {
  stream = @stream else return @write_all()
  while @backlog.pop_front() is some(line) {
    // If the stream has broken, there's nowhere to say so.
    :sent(count) = Net.write_some(stream, line) else continue
    if count < line.size { return @backlog.push_front(copy line[count..]) }
  }
}

// This waits for the reader.
pub fn Outlet.write_all(edit self) {
  while @backlog.pop_front() is some(line) { _ = Stderr.write(line) }
}
