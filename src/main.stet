import cli
import error
import io
import sockets
import unix
import ./launch { Launch }
import ./names { Names }
import ./outlet { Outlet }
import ./pid_source { PidSource }
import ./relay
import ./report
import ./watch

const own_failure_exit_code: u8 = 125
const default_grace = 10s

// Runs a launcher, works out which of its descendants is the real program, and waits for that.
data Options {
  launcher: cli.Setting,
  arguments: cli.Rest,
  pid_file: List<cli.File>,  // where the launch writes the real program's process number
  name: List<Name>,          // what the real program is called
  helper: List<Name>,        // a program that only runs beside the real one
  settle: Settle = 500ms,    // how long a successor has to appear, after an awaited process ends
  timeout: Period?,          // send SIGTERM if the work is still running this long after the launch
  grace: Period?,            // send SIGKILL to a process this long after its SIGTERM
  group: Bool,               // also signal the launch's processes in an awaited one's process group
  stop_leftovers: Bool,      // stop all of the launch's processes once the work is over
  report: cli.File?,         // keep a report in JSON here
  quiet: Bool,               // don't tell the succession on standard error
}

type Name = Text where not it.is_empty() and not it.contains("/"), "takes a name with no folder"
type Settle = Duration where it >= 0s, "can't be negative"
type Period = Duration where it > 0s, "must be above zero"

Options is cli.Cli {
  launcher as "LAUNCHER",
  arguments as "ARGUMENT",
  pid_file as "-p --pid-file FILE",
  name as "-n --name NAME",
  helper as "--helper NAME",
  quiet as "-q --quiet"
}

fn Options.grace_or_default(self) -> Duration? {
  if @grace is some(given) { return given }
  if @timeout is not none or @stop_leftovers { default_grace } else { none }
}

fn run(options: Options, signals: sockets.SignalQueue, edit errors: Outlet) -> u8 {
  wishes = watch.Wishes {
    pid_sources: options.pid_file.map(file => PidSource.new(file.text(), file.path())),
    names: Names { expected: options.name, helpers: options.helper },
    settle: options.settle,
    timeout: options.timeout,
    grace: options.grace_or_default(),
    signals_groups: options.group,
    stops_leftovers: options.stop_leftovers,
    is_quiet: options.quiet,
    report_file: options.report?.path(),
  }

  // This finds a bad path before anything runs, and does away with an earlier run's result.
  if wishes.report_file is some(path) { io.save(path, report.before_launch()) }

  launched = Launch.start(options.launcher.setting(), options.arguments.texts())
  watch.follow(launched, wishes, signals, edit errors).exit_code()
}

fn main() -> u8 {
  options = cli.read<Options>("waitreal") catch e {
    return if cli.report(e) == 0 { 0 } else { own_failure_exit_code }
  }

  caught = unix.SignalKind.all.filter(kind => kind is :chld or relay.is_forwarded(kind))
  var errors = Outlet.new()
  exit_code = sockets.receive_signals(
    caught,
    signals => run(options, signals, edit errors),
  ) catch e {
    errors.write_all()
    return match e {
      launch.CannotStart(why) =>
        io.report(why.exit_code, "waitreal: can't run {options.launcher.text()}: {why.reason}")
      io.Error(why) => io.report(own_failure_exit_code, "waitreal: {why}")
      error.Error(why) => io.report(own_failure_exit_code, "waitreal: {why}")
    }
  }

  // Signals are no longer caught, so a stalled reader can't keep the wrapper from being stopped.
  errors.write_all()
  exit_code
}
