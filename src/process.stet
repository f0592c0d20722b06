// A process as /proc/PID/stat describes it.
import unix

// Linux never gives out a higher number (PID_MAX_LIMIT).
pub type Pid = Int where 1 <= it <= 4_194_304

// Names one process, even after its number has been reused. Ids sort in order of birth.
pub data Id {
  start_ticks: Size,  // hundredths of a second since the machine booted
  pid: Pid,
}

pub Id is Ordered

// Every time in this program is measured from the machine's boot.
pub fn Id.started(self) -> Duration { Duration.from_ms(@start_ticks * 10) }

// Signal 1 is the lowest bit.
pub data SignalSet { bits: u64 = 0 }

pub fn SignalSet.has(self, kind: unix.SignalKind) -> Bool {
  ((@bits >> (kind.number - 1)) & 1) == 1
}

// Those that end a process by default, as signal(7) lists them. A stat line stops at signal 31.
const deadly_signals: u64 = 0b111_0111_1000_0000_0111_1111_1111_1111

pub data Stat {
  id: Id,
  parent: Int,
  // Its process group. That's -1 in the moment that it's collected.
  group: Int = 0,
  name: Text = "",
  // It has ended, and its parent hasn't collected it yet.
  is_zombie: Bool = false,
  // It may have had a child whose exit status is now lost.
  may_have_reaped: Bool = false,
  // The signals that would kill it, since it doesn't catch, ignore or block them.
  fatal_signals: SignalSet = SignalSet {},
  // Where its environment is in memory. That moves when it turns into another program.
  environment_span: (u64, u64) = (0, 0),
}

pub fn Stat.is_same_program(self, later: Stat) -> Bool {
  @name == later.name and @environment_span == later.environment_span
}

pub fn parse_stat(line: [u8]) -> Stat? {
  // A process chooses its own name, which can have spaces and parentheses in it.
  (head, tail) = line.cut_last(')')
  (pid, name) = head.cut('(')
  fields = (try tail).words().list()
  state = try fields.first()

  // A process whose first thread has exited looks like a zombie while the others run on.
  thread_count = try number(fields, 20)
  is_zombie = (state == "Z" or state == "X") and thread_count <= 1

  // Each child that's collected adds its page faults here. Ignoring SIGCHLD discards them instead.
  child_faults = try number(fields, 11)
  ignored = SignalSet { bits: try number(fields, 33) }
  blocked = try number(fields, 32)
  caught = try number(fields, 34)

  Stat {
    id: Id {
      start_ticks: try Size.of(try number(fields, 22)),
      pid: try Pid.of(try pid.trim().to_int()),
    },
    parent: try Int.of(try number(fields, 4)),
    group: try (try field(fields, 5)).to_int(),
    name: (try name).utf8_lossy(),
    is_zombie,
    may_have_reaped: child_faults > 0 or ignored.has(:chld),
    fatal_signals: SignalSet { bits: deadly_signals & ~(blocked | ignored.bits | caught) },
    environment_span: (try number(fields, 50), try number(fields, 51)),
  }
}

// `position` counts as proc(5) does, where the first field after the name is the third.
fn field(fields: [[u8]], position: Int) -> [u8]? { fields.get(position - 3) }

fn number(fields: [[u8]], position: Int) -> u64? { (try field(fields, position)).to_u64() }
