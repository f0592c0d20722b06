// What's known about one process of the launch.
import ./ending { Ending }
import ./family { Evidence }
import ./process { Id, SignalSet }

pub data Member {
  id: Id,
  name: Text,
  evidence: Evidence = :descent,
  // Its topmost ancestor in the launch, which is itself if it has none, and how far up that is.
  elder: Id,
  depth: Size = 0,
  // The last parent that it was seen to have in the launch.
  parent: Id? = none,
  // Once it's an orphan, the last topmost ancestor that it was seen beneath.
  former_elder: Id? = none,
  // The number of its process group.
  group: Int = 0,
  signs: Signs = Signs {},
  may_have_reaped: Bool = false,
  // The signals that would kill it, since it doesn't catch, ignore or block them.
  fatal_signals: SignalSet = SignalSet {},
  // It has let go of its memory, so its arguments can't be read. Its ending may not be known yet.
  is_exiting: Bool = false,
  // This is none while it's running.
  ending: Ending? = none,
}

// What speaks for or against its being the real program.
pub data Signs {
  // It has the expected name. After the first choice, ask `Losers.has_name` whether that counts.
  is_named: Bool = false,
  is_helper: Bool = false,
  // `--helper` names it. A helper that's only known, such as ssh-agent, may run the program itself.
  is_users_helper: Bool = false,
  is_listening: Bool = false,
  holds_lock: Bool = false,
}

pub fn Member.is_running(self) -> Bool { @ending is none }

pub fn Member.has_succeeded(self) -> Bool { @ending is some(how) and how.is_success() }

pub fn Member.has_failed(self) -> Bool { @ending is some(how) and how.is_failure() }

// It's gone without a complaint, as the middle process of a double fork is.
pub fn Member.has_stepped_aside(self) -> Bool { not @is_running() and not @has_failed() }
