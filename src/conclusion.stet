// Works out how the work ended, once there's nobody left to wait for.
part of succession

// Why the ending of the work is unknown.
pub table Doubt  | description: Str {
  no_program     | "no real program was found, and the launcher's status doesn't speak for one"
  unobserved     | "only the parent of the real program could see it"
  missed_program | "a pid file named a process that ended unseen"
  no_holder      | "a pid file never named a process of the launch"
  name_not_found | "no process had the expected name"
}

fn Succession.conclusion(self) -> Ending? {
  claim (result is none) == @is_waiting()
  claim result is none or every id in @stage.awaited { not @roster.get(id).is_running() }
  claim if result is some(how) and how is not :unknown {
    @is_cancellation(how) or any id in @answerable + @late_workers { @roster.get(id).ending == how }
  }

  claim if result is some(how) {
    every id in @answerable + @late_workers {
      if @roster.members.get(id) is some(each) and each.ending is some(own) {
        (how.is_failure() or not own.is_failure()) and (own.is_success() or not how.is_success())
      }
    }
  }

  claim if result is some(:exited(0)) {
    every id in @answerable { @roster.get(id).has_succeeded() }
  }

  claim @cancelled_by is none or result is not some(:exited(0))
  claim if result is some(:exited(0)) {
    every file in @pid_files { file.holder is not none }
  }

  if not @incumbents().is_empty() or @is_unsettled() { return none }
  if @doubt() is not none { return :unknown }
  how = @combined_ending()
  if how.is_success() and @cancelled_by is some(kind) { :killed(kind.number) } else { how }
}

fn Succession.combined_ending(self) -> Ending {
  ending.combine(@counted().map(id => @roster.get(id).ending else panic("it was awaited")))
}

// Those whose endings make up the ending of the work, oldest first.
fn Succession.counted(self) -> List<Id> {
  claim every id in result { @answerable.has(id) or @late_workers.has(id) }
  claim every id in @answerable { result.has(id) }
  claim every id in @late_workers { @roster.get(id).is_running() or result.has(id) }

  ended = @late_workers.filter(id => not @roster.get(id).is_running())
  (@answerable + ended).sorted_by(id => @seniority(id))
}

// A process that took the place of a go-between ranks as that one did, unless that was the
// launcher.
fn Succession.seniority(self, id: Id) -> Id {
  var first = id
  while @replaced.get(first) is some(go_between) and go_between != @launcher { first = go_between }
  first
}

// Ask this once `advance` has returned an ending.
pub fn Succession.doubt(self) -> Doubt? {
  if @counted().is_empty() { return :no_program }
  match @combined_ending() {
    :unknown => :unobserved
    :exited(0) if @pid_files.any(file => file.verdict is :never_seen(_)) => :missed_program
    :exited(0) if @pid_files.any(file => file.holder is none) => :no_holder
    :exited(0) if @rules.expects_name and @hinted.is_empty() => :name_not_found
    else => none
  }
}

// The names of the pid files that the doubt is about.
pub fn Succession.doubted_files(self) -> List<Text> {
  if @doubt() is not some(:missed_program | :no_holder) { return [] }
  @pid_files
    .filter(file => file.holder is none or file.verdict is :never_seen(_))
    .map(file => copy file.name)
}

// `how` is the ending that `advance` returned.
pub fn Succession.outcome(self, how: Ending) -> Outcome {
  if @has_timed_out { :timed_out } else { :ended(how) }
}
