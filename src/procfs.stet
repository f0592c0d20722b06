// Reads /proc. Any process may end between two reads, or belong to a user who hides it.
import error
import io
import unix
import ./open_files { Descriptor, Listeners, Protocol }
import ./process { Pid, Stat }

// A zombie whose parent is outside the wrapper's pid namespace shows no parent for good.
const max_looks = 5

// Every process that can be seen. They're read in order of number, so that a parent usually comes
// first, and a child isn't recorded under a parent that then can't be found.
pub fn table() -> List<Stat> {
  pids = io.list_names("/proc").filter_map(name => Pid.of(try name.to_int())).sorted()
  pids.filter_map(pid => stat(pid))
}

pub fn stat(pid: Pid) -> Stat? {
  steady_stat(() => {
    line = try read(pid, "/proc/{pid}/stat")
    process.parse_stat(line) else fail error.other("can't understand /proc/{pid}/stat")
  })
}

// A process loses its parent in the moment that it's collected. But so does its first thread when
// another thread calls exec, and then the next look finds the process running.
fn steady_stat<E>(look: fn() -> Stat? fails E) -> Stat? {
  for _ in 0..max_looks {
    found = try look()
    if not found.is_zombie or found.parent != 0 { return found }
  }

  none
}

// These two are empty if the process has ended or is hidden.
pub fn command_line(pid: Pid) -> List<u8> { read(pid, "/proc/{pid}/cmdline") else [] }
pub fn environment(pid: Pid) -> List<u8> { read(pid, "/proc/{pid}/environ") else [] }

// Stet's runtime doesn't let a program read the links in /proc/PID/fd, so this uses fdinfo.
pub fn descriptors(pid: Pid) -> List<Descriptor> {
  names = io.list_names("/proc/{pid}/fdinfo") catch e {
    if is_out_of_sight(pid, e) { return [] } else { fail e }
  }

  names.filter_map(name => {
    number = try name.to_int()
    open_files.parse_descriptor(number, (try read(pid, "/proc/{pid}/fdinfo/{number}")).utf8_lossy())
  })
}

// The listening sockets of the wrapper's own network namespace.
pub fn listeners() -> Listeners {
  pid = Process.pid()
  var found = Listeners.new(io.read("/proc/{pid}/mountinfo").utf8_lossy())
  for protocol in Protocol.all {
    // A kernel may be built without IPv6.
    sockets = read(pid, "/proc/{pid}/net/{protocol.name}") else continue
    found.add_table(protocol, sockets.utf8_lossy())
  }

  found
}

fn read(pid: Pid, path: Path) -> List<u8>? {
  io.read(path) catch e {
    if is_out_of_sight(pid, e) { return none } else { fail e }
  }
}

// Any other failure has to be reported, or a process that's running would be taken to have ended.
fn is_out_of_sight(pid: Pid, failure: io.Error) -> Bool {
  if failure.reason is :missing | :denied { return true }

  // ESRCH also comes from a process that's there but has no memory, as a zombie or a kernel thread.
  FileInfo.take_cause(failure.reason)?.name() == "ESRCH" or not Process.is_alive(pid)
}

pub fn time_since_boot() -> Duration { 1us * (Process.read_clock(:since_boot) / 1000) }
