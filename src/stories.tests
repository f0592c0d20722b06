// Launches that are written out look by look, for the tests of the succession.
import system
import unix { SignalKind }
import ./ending { Ending }
import ./member { Member, Signs }
import ./pid_file { Reading }
import ./process { SignalSet }
import ./succession { Rules, Succession, Survey }
import ./worlds { launcher }

pub const named = Signs { is_named: true }

pub const listening = Signs { is_listening: true }

pub const users_helper = Signs { is_helper: true, is_users_helper: true }

pub const hup_and_term = SignalSet { bits: 0x4001 }

pub const no_hints = Rules { settle: 500ms }

pub const with_name = Rules { settle: 500ms, expects_name: true }

pub const with_pid_file = Rules { settle: 500ms, pid_file_names: ["pid"] }

pub const with_both_hints = Rules { ..with_pid_file, expects_name: true }

pub const with_groups = Rules { ..no_hints, signals_groups: true }

// A succession, and the time and the pid file that its next look will have.
pub data Story {
  succession: Succession,
  now: Duration = 0s,
  reading: Reading = Reading { contents: :nothing },
}

pub fn Story.new(rules: Rules = no_hints) -> Story {
  Story { succession: Succession.new(rules, launcher.id) }
}

pub fn Story.write_pid_file(edit self, pid: Int) {
  @reading.contents = :number(pid, system.FileTime.from_seconds(@now.seconds()))
}

// Takes one survey, a tenth of a second after the last.
pub fn Story.glimpse(edit self, members: [Member]) -> Ending? {
  @now += 100ms
  @succession.advance(Survey {
    now: @now,
    members,
    readings: @succession.pid_files.map(_ => @reading),
  })
}

// Sees these processes, and then nothing changes for three seconds.
pub fn Story.see(edit self, members: [Member]) -> Ending? {
  var outcome = @glimpse(members)
  for _ in 0..30 {
    if outcome is none { outcome = @glimpse(members.filter(m => m.is_running())) }
  }

  outcome
}

pub fn Story.expect_awaited(edit self, members: [Member], pids: [Int]) {
  expect @see(members) is none
  expect @succession.incumbents().map(id => Int(id.pid)) == pids
}

pub fn Story.send(edit self, kinds: [SignalKind] = []) -> Text {
  for kind in kinds { @succession.receive(kind) }
  @succession.deliveries(@now).map(delivery => "{delivery.kind}>{delivery.to.pid}").join(" ")
}

pub fn Story.kill(edit self, process: Member) { @succession.note_killed([process.id], @now) }

pub fn Story.times_out(edit self) -> Bool { @succession.enforce_deadline(@now) }
