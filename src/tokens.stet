// The marker and the pipe that a launch inherits. They identify a process that some other program
// has started on the launcher's behalf, and that isn't among the wrapper's descendants.
import codec
import error
import exec
import net
import system
import unix
import ./family { Evidence }
import ./open_files { Descriptor, FileId }
import ./process { Pid }
import ./procfs

// It holds the markers of all the wrappers above a process, with colons between them.
const marker_variable = "WAITREAL_LAUNCH"

// This is well above the numbers that shell scripts use for themselves.
const preferred_descriptor = 63

const max_extra_descriptors = 64  // This is exec.Start's limit.

pub type Tokens {
  marker: Text,
  read_end: net.Conn,
  write_end: net.Conn,
  pipe: FileId?,
  // The descriptors above 2 that the wrapper was started with, in order.
  inherited: List<Int>,
  is_pipe_held: Bool = true,
}

pub fn Tokens.new() -> Tokens {
  before = procfs.descriptors(Process.pid())
  (read_end, write_end) = match take Exec.pipe() {
    :ok(reader, writer) => (reader, writer)
    :failed(cause) => fail error.other("can't make a pipe: {cause}")
  }

  inherited = before.filter(each => each.number > 2 and not each.closes_on_exec)
  Tokens {
    marker: codec.hex(Random.bytes(16)),
    read_end,
    write_end,
    pipe: new_pipe(before, procfs.descriptors(Process.pid())),
    inherited: inherited.map(each => each.number).sorted(),
  }
}

// The pipe is the one new file that's open twice.
fn new_pipe(before: [Descriptor], after: [Descriptor]) -> FileId? {
  files =
    after.filter_map(each => each.file).filter(file => not before.any(had => had.file == file))
  copy files.first_where(file => files.count(other => other == file) > 1)
}

// Has the child that's started with `options` inherit the marker and the pipe.
pub fn Tokens.add_to(self, edit options: exec.Start) {
  value = if Env.get(marker_variable) is some(outer) { "{outer}:{@marker}" } else { @marker }
  options.env.push(exec.Variable { name: marker_variable, value })

  // The caller's descriptors matter more than the pipe, which is left out if it would cost one.
  plan = place_pipe(@inherited)
  if plan.carried.size >= max_extra_descriptors { return }
  var extra = List<net.ConnId>()
  for number in plan.carried {
    :ok(conn) = Exec.inherited(system.any_setting("{number}")) else return
    extra.push(conn.into_id())
  }

  options.extra_fds = extra + [@write_end.id()]
  options.first_extra_fd = plan.number - plan.carried.size
}

// A child gets no inherited descriptors below its extra ones. So the pipe goes below all of those
// if there's room, and otherwise those that are in the way are `carried` as extra ones too.
data Placement { number: Int, carried: List<Int> }

fn place_pipe(inherited: [Int]) -> Placement {
  lowest = inherited.first() else return Placement { number: preferred_descriptor, carried: [] }
  if lowest > 3 {
    return Placement { number: min(lowest - 1, preferred_descriptor), carried: [] }
  }

  var carried = List<Int>()
  while inherited.has(3 + carried.size) { carried.push(3 + carried.size) }
  Placement { number: 3 + carried.size, carried }
}

// Call this once the launcher has its own copy, so that the pipe ends when the launch lets go.
pub fn Tokens.close_write_end(self) { Net.close(@write_end) }

// Notices whether anyone still has the pipe, and discards what's written so that nobody blocks.
pub fn Tokens.check_pipe(edit self) {
  var discarded = List<u8>()
  discarded.reserve(1 << 16)
  @is_pipe_held = Net.read_some(@read_end, edit discarded, 1 << 16) is :ok(_)
}

pub fn Tokens.found_on(self, pid: Pid) -> Evidence? {
  if has_marker(procfs.environment(pid), @marker) { return :marker }
  if not @is_pipe_held { return none }
  pipe = try @pipe
  if procfs.descriptors(pid).any(each => each.file == pipe) { :pipe } else { none }
}

fn has_marker(environment: [u8], marker: Str) -> Bool {
  environment.split(0).any(entry => {
    (name, value) = entry.cut('=')
    name == marker_variable and value is some(markers) and markers.split(':').has(marker.bytes)
  })
}
