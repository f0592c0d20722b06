// Starts the launcher, and collects exit statuses.
import error
import exec
import system
import ./ending { Ending }
import ./process { Id, Pid }
import ./procfs
import ./tokens { Tokens }

pub data CannotStart { exit_code: u8, reason: LogLine }

pub type Launch {
  pub readonly id: Id,
  // The start time in `id` is rounded down, so a limit that counted from that could pass early.
  pub readonly began: Duration,
  // The wrapper has other children if a shell started some, and then turned into it by `exec`.
  pub readonly is_only_child: Bool,
  pub tokens: Tokens,
  // This is none once the launcher's status has been collected.
  launcher: exec.ChildId?,
}

pub fn Launch.start(program: Setting, arguments: [Text]) -> Launch {
  // Only a parent can see an exit status, so orphans have to become the wrapper's own children.
  if Exec.adopt_orphans() is :failed(cause) { fail error.other("can't adopt orphans: {cause}") }

  is_only_child = running_orphans().is_empty() and ended_orphans().is_empty()
  var options = exec.Start {
    input: :inherit,
    output: :inherit,
    error: :inherit,
    passes_inherited_fds: true,
  }

  given = Tokens.new()
  given.add_to(edit options)

  // It's detached so that the work doesn't die with the wrapper.
  launcher = match exec.start_detached(exec.any_program(program, arguments), options) {
    :started(child) => child
    :not_runnable => fail CannotStart { exit_code: 126, reason: "it isn't a program" }
    :failed(:missing) => fail CannotStart { exit_code: 127, reason: "not found" }
    :failed(cause) => fail CannotStart { exit_code: 126, reason: "{cause}" }
  }

  began = procfs.time_since_boot()
  given.close_write_end()
  stat = procfs.stat(Exec.pid(launcher)) else fail error.other("/proc doesn't show the launcher")
  Launch { id: stat.id, began, is_only_child, tokens: given, launcher }
}

pub fn Launch.running_children(self) -> List<Pid> {
  var running = running_orphans()
  if @launcher is some(child) and not Exec.has_ended(child) { running.push(@id.pid) }
  running
}

// The wrapper's children that have ended. They stay in /proc until they're collected.
pub fn Launch.ended_children(self) -> List<Pid> {
  var ended = ended_orphans()
  if @launcher is some(child) and Exec.has_ended(child) { ended.push(@id.pid) }
  ended
}

fn running_orphans() -> List<Pid> {
  match Exec.adopted() {
    :ok(pids) => pids.map(pid => Pid(pid))
    :failed(cause) => fail error.other("can't list the orphans: {cause}")
  }
}

fn ended_orphans() -> List<Pid> {
  match Exec.unreaped() {
    :ok(pids) => pids.map(pid => Pid(pid))
    :failed(cause) => fail error.other("can't list the orphans that have ended: {cause}")
  }
}

// `pid` has to be one of `ended_children`.
pub fn Launch.collect(edit self, pid: Pid) -> Ending {
  if pid == @id.pid and @launcher.take() is some(child) { return ending_of(child) }

  match take Exec.take_adopted(pid) {
    // Dropping a Child would kill the group that it leads, where its successor may be running.
    :ok(child) => ending_of(child.into_id())
    :failed(cause) => fail error.other("can't collect process {pid}: {cause}")
  }
}

fn ending_of(child: exec.ChildId) -> Ending {
  match exec.wait_for_end(child) {
    :exited(code) => :exited(u8(code))
    :killed(signal) => :killed(signal)
    :gone | :timed_out => :unknown
  }
}
