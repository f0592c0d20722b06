import cli
import error
import io
import sockets
import ./launch { Launch }

const own_failure_exit_code: u8 = 125

// Runs a launcher, works out which of its descendants is the real program, and waits for that.
data Options { launcher: cli.Setting, arguments: cli.Rest }

Options is cli.Cli { launcher as "LAUNCHER", arguments as "ARGUMENT" }

fn run(options: Options, signals: sockets.SignalQueue) -> u8 {
  var launched = Launch.start(options.launcher.setting(), options.arguments.texts())
  while not launched.ended_children().has(launched.pid) { _ = signals.next() }
  launched.collect(launched.pid).exit_code()
}

fn main() -> u8 {
  options = cli.read<Options>("waitreal") catch e {
    return if cli.report(e) == 0 { 0 } else { own_failure_exit_code }
  }

  sockets.receive_signals([:chld], signals => run(options, signals)) catch e {
    match e {
      launch.CannotStart(why) =>
        io.report(why.exit_code, "waitreal: can't run {options.launcher.text()}: {why.reason}")
      error.Error(why) => io.report(own_failure_exit_code, "waitreal: {why}")
    }
  }
}
