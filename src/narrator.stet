// Tells the succession as it happens, a line at a time.
import printf
import unix
import ./ending { Ending, Outcome }
import ./member { Member }
import ./pid_file { PidFile }
import ./process { Id }
import ./roster { Roster }
import ./succession { Stage, Succession }
import ./sweep { Sweep }

pub type Narrator {
  stages_told: Size = 0,
  introduced: Set<Id> = Set(),
  late_workers_told: Set<Id> = Set(),
  leftovers_told: Set<Id> = Set(),
  endings_told: Map<Id, Ending> = Map(),
  // The last thing said against each pid file, by its position.
  objections_told: Map<Int, Text> = Map(),
  is_timeout_told: Bool = false,
}

pub fn Narrator.new() -> Narrator { Narrator {} }

// What has happened since the last call.
pub fn Narrator.news(edit self, succession: Succession) -> List<Text> {
  var news = @new_endings(succession.roster)
  news += @new_objections(succession.pid_files)
  for stage in succession.stages_from(@stages_told) {
    news += @new_replacements(succession, stage)
    news.push(describe_stage(stage, succession.roster.get_all(stage.awaited)))
    for late_worker in succession.roster.get_all(stage.late_workers) {
      news.push("{label(late_worker)} lost by age alone, so its ending counts too")
    }

    @stages_told += 1
    @introduced.extend(stage.awaited + stage.late_workers)
    @late_workers_told.extend(stage.late_workers)
    news += @new_endings(succession.roster)
  }

  // Those that take the launcher's place have no stage of their own.
  news += @new_replacements(succession, succession.stage)
  @introduced.extend(succession.stage.awaited)

  for id in succession.late_workers {
    if @late_workers_told.has(id) or succession.stage.awaited.has(id) { continue }
    @introduced.add(id)
    worker = succession.roster.get(id)
    is_named = succession.losers.has_name(worker)
    why = if is_named { "has the expected name" } else { "was left by a late worker" }
    news.push("{label(worker)} {why}, so its ending counts too")
  }

  // One that a name has ruled out is news again if it takes that name.
  @late_workers_told = Set.of(succession.late_workers)
  news + @new_endings(succession.roster) + @new_timeout(succession)
}

// The same, once the work is over and its leftovers are being stopped.
pub fn Narrator.sweep_news(edit self, cleanup: Sweep) -> List<Text> {
  found = cleanup.stopped.keys().filter(id => not @leftovers_told.has(id))
  @leftovers_told.extend(found)
  @introduced.extend(found)
  news = cleanup.roster.get_all(found).map(each => "stopping a leftover: {label(each)}")
  news + @new_endings(cleanup.roster)
}

fn Narrator.new_timeout(edit self, succession: Succession) -> List<Text> {
  if @is_timeout_told or not succession.has_timed_out { return [] }
  @is_timeout_told = true
  ["timed out, so sending SIGTERM"]
}

fn Narrator.new_endings(edit self, roster: Roster) -> List<Text> {
  var news = List<Text>()
  for id in @introduced {
    process = roster.get(id)
    if process.ending is some(how) and @endings_told.get(id) != how {
      @endings_told[id] = how
      news.push("{label(process)} ended: {describe_ending(how)}")
    }
  }

  news
}

fn Narrator.new_replacements(self, succession: Succession, stage: Stage) -> List<Text> {
  stage.awaited.filter(id => not @introduced.has(id)).filter_map(id => {
    go_between = succession.roster.get(try succession.replaced.get(id))
    "{label(succession.roster.get(id))} takes the place of {label(go_between)}"
  })
}

fn Narrator.new_objections(edit self, files: [PidFile]) -> List<Text> {
  var news = List<Text>()
  for at, file in files {
    if objection(file) is some(why) and @objections_told.get(at) != why {
      @objections_told[at] = why
      news.push("ignoring {printf.replace_control_chars(file.name)}: {why}")
    }
  }

  news
}

fn objection(file: PidFile) -> Text? {
  match file.verdict {
    :unwritten | :accepted(_) => none
    :stale => "it's from before this launch"
    :unreadable => "it can't be read"
    :malformed => "it doesn't hold a process number"
    :stranger(pid) => "no evidence that process {pid} belongs to this launch"
    :never_seen(pid) => "process {pid} isn't running, and wasn't seen in this launch"
  }
}

pub fn kills(killed: [Member]) -> List<Text> {
  killed.map(each => "sent SIGKILL to {label(each)}, whose grace is over")
}

// `latest` is the roster as of the very last look.
pub fn closing(succession: Succession, latest: Roster, outcome: Outcome) -> List<Text> {
  leftovers = latest.running().map(each => "left running: {label(each)}")
  unwritten = succession.pid_files
    .filter(file => file.verdict is :unwritten)
    .map(file => "{printf.replace_control_chars(file.name)} was never written")
  unwritten + leftovers + ["result: {describe_outcome(succession, outcome)}"]
}

fn describe_outcome(succession: Succession, outcome: Outcome) -> Text {
  :ended(how) = outcome else return "timed out"
  files = succession.doubted_files().map(name => printf.replace_control_chars(name))
  see = if files.is_empty() { "" } else { "; see {files.join(", ")}" }
  why = if succession.doubt() is some(doubt) { " ({doubt.description}{see})" } else { "" }
  "{describe_ending(how)}{why}"
}

fn describe_stage(stage: Stage, awaited: [Member]) -> Text {
  who = awaited.map(each => label(each)).join(", ")
  match stage.role {
    :launcher => "launched {label(awaited[0])}"
    :supervisor => "waiting for {who}: may start the program again"
    :program(_) if stage.is_tie() => "tie, so waiting for all of {who}"
    :program(reason) => "waiting for {who}: {reason.description}; {awaited[0].evidence.description}"
  }
}

fn describe_ending(how: Ending) -> Text {
  match how {
    :exited(code) => "exit code {code}"
    :killed(number) => "killed by {signal_name(number)}"
    :unknown => "exit status unknown"
  }
}

pub fn signal_name(number: Int) -> Text {
  kind = unix.SignalKind.of_number(number) else return "signal {number}"
  "SIG{kind.name.upper_ascii()}"
}

// A process chooses its own name, so it mustn't be able to forge a line or control the terminal.
fn label(process: Member) -> Text {
  "{printf.replace_control_chars(process.name)}[{process.id.pid}]"
}
