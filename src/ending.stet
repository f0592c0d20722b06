// How a process ended, and what the wrapper's own exit code says about that.
import unix

pub type Ending = exited(u8) | killed(unix.SignalNumber) | unknown

// This is just below the codes that timeout, env and the shell keep for themselves.
pub const unknown_exit_code: u8 = 123

// This is the one that timeout gives.
const timed_out_exit_code: u8 = 124

pub fn Ending.is_success(self) -> Bool { self is :exited(0) }

// An unknown ending is neither a success nor a failure.
pub fn Ending.is_failure(self) -> Bool { self is not :exited(0) | :unknown }

pub fn Ending.exit_code(self) -> u8 {
  claim (result == 0) == (self is :exited(0))
  claim if self is :exited(code) { result == code }

  match self {
    :exited(code) => code
    :killed(signal) => u8(128 + signal)
    :unknown => unknown_exit_code
  }
}

// What the wrapper's caller is told. Work that has timed out has no ending of its own.
pub type Outcome = ended(Ending) | timed_out

pub fn Outcome.exit_code(self) -> u8 {
  claim (result == 0) == (self is :ended(:exited(0)))
  claim if self is :timed_out { result == 124 }

  match self {
    :ended(how) => how.exit_code()
    :timed_out => timed_out_exit_code
  }
}

// The ending of work that several processes shared. One failure is enough to say that it failed,
// but it only succeeded if each of them was seen to.
pub fn combine(endings: [Ending]) -> Ending {
  claim (result is :exited(0)) == (endings.size > 0 and endings.all(each => each is :exited(0)))
  claim result is :unknown or endings.has(result)
  claim result.is_failure() == endings.any(each => each.is_failure())

  if endings.first_where(each => each.is_failure()) is some(failure) { return failure }
  if endings.is_empty() or endings.has(:unknown) { :unknown } else { :exited(0) }
}
