// The succession as JSON, for a scheduler to read.
import json { Json }
import ./ending { Ending, Outcome }
import ./member { Member }
import ./pid_file { Verdict }
import ./roster { Roster }
import ./succession { Role, Stage, Succession }
import ./sweep { Sweep }

data Report is Json {
  succession: List<StageEntry> = [],
  pid_files: List<PidFileEntry> = [],
  // This is left out unless leftovers are stopped, and then until the work is over.
  stopped: List<ProcessEntry>? = none,
  // These two are left out until the wait is over.
  left_running: List<ProcessEntry>? = none,
  result: EndingEntry? = none,
}

data StageEntry {
  role: Text,
  after_ms: Int,
  reason: Text?,
  is_tie: Bool,
  processes: List<ProcessEntry>,
  // The late workers. This is left out if there are none.
  latecomers: List<ProcessEntry>?,
}

data ProcessEntry { pid: Int, name: Text, evidence: Text, replaces_pid: Int?, ending: EndingEntry? }

data EndingEntry {
  status: Text,
  code: Int? = none,
  signal: Int? = none,
  why: Text? = none,
  pid_files: List<Text>? = none,
}

data PidFileEntry { file: Text, verdict: Text, accepted_pid: Int? }

pub fn before_launch() -> Text { json.encode(Report {}) + "\n" }

pub fn render(succession: Succession, outcome: Outcome?, cleanup: read Sweep? = none) -> Text {
  latest = cleanup?.roster else succession.roster
  var report = Report {
    succession: succession.stages_from(0).map(stage => stage_entry(succession, latest, stage)),
    pid_files: succession.pid_files.map(file => PidFileEntry {
      file: file.name,
      verdict: verdict_name(file.verdict),
      accepted_pid: file.holder?.pid,
    }),
    stopped: cleanup.map(done => done.stopped.map(id => process_entry(succession, latest.get(id)))),
  }

  if outcome is some(known) {
    report.left_running = latest.running().map(each => process_entry(succession, each))
    report.result = result_entry(succession, known)
  }

  json.encode(report) + "\n"
}

fn result_entry(succession: Succession, outcome: Outcome) -> EndingEntry {
  :ended(how) = outcome else return EndingEntry { status: "timed_out" }
  files = succession.doubted_files()
  EndingEntry {
    ..ending_entry(how),
    why: succession.doubt()?.name,
    pid_files: if files.is_empty() { none } else { files },
  }
}

fn stage_entry(succession: Succession, latest: Roster, stage: Stage) -> StageEntry {
  late_workers = stage.late_workers.map(id => process_entry(succession, latest.get(id)))
  StageEntry {
    role: role_name(stage.role),
    after_ms: (stage.began - succession.launcher.started()).ms(),
    reason: if stage.role is :program(reason) { reason.name } else { none },
    is_tie: stage.is_tie(),
    processes: stage.awaited.map(id => process_entry(succession, latest.get(id))),
    latecomers: if late_workers.is_empty() { none } else { late_workers },
  }
}

fn process_entry(succession: Succession, process: Member) -> ProcessEntry {
  ProcessEntry {
    pid: process.id.pid,
    name: process.name,
    evidence: process.evidence.name,
    replaces_pid: succession.replaced.get(process.id)?.pid,
    ending: process.ending.map(how => ending_entry(how)),
  }
}

fn ending_entry(how: Ending) -> EndingEntry {
  match how {
    :exited(code) => EndingEntry { status: "exited", code }
    :killed(signal) => EndingEntry { status: "killed", signal }
    :unknown => EndingEntry { status: "unknown" }
  }
}

table role_name(role: Role) -> Str {
  :launcher   => "launcher"
  :program(_) => "program"
  :supervisor => "supervisor"
}

table verdict_name(verdict: Verdict) -> Str {
  :unwritten     => "unwritten"
  :stale         => "stale"
  :unreadable    => "unreadable"
  :malformed     => "malformed"
  :stranger(_)   => "stranger"
  :never_seen(_) => "never_seen"
  :accepted(_)   => "accepted"
}
