// Looks at the machine, and describes the launch's processes.
import error
import unix
import ./ending { Ending }
import ./family { Evidence, Family, Kin }
import ./launch { Launch }
import ./member { Member }
import ./names { Names }
import ./open_files { Listeners }
import ./pid_file { Contents, Reading }
import ./pid_source { PidSource }
import ./process { Id, Pid, Stat }
import ./procfs
import ./succession { Survey }
import ./tokens { Tokens }

pub type Observer {
  family: Family,
  names: Names,
  pid_sources: List<PidSource>,
  // The processes that had no token. Until there's a choice to make, one is only searched again if
  // it becomes another program.
  searched: Map<Id, Stat> = Map(),
}

pub fn Observer.new(launched: Launch, names: Names, pid_sources: [PidSource]) -> Observer {
  Observer {
    family: Family.new(Process.pid(), launched.id, launched.is_only_child),
    names,
    pid_sources,
  }
}

// A busy server has many open files, so those are only read while `is_choosing`. A child that /proc
// hides is a failure until `is_work_over`, since it may be the real program.
pub fn Observer.survey(
  edit self,
  edit launched: Launch,
  is_choosing: Bool,
  is_work_over: Bool = false,
) -> Survey {
  claim if succeeds {
    any Family.trace returned kin {
      result.members.all(each => kin.any(found => found.stat.id == each.id))
    }
  }

  // A status is only given for a process that the wrapper has collected.
  claim if succeeds {
    every each in result.members {
      if each.ending is some(how) and how is not :unknown {
        any Launch.collect(_, pid) returned status { pid == each.id.pid and status == how }
      }
    }
  }

  // When there's a choice to make, no stranger is left out on the word of an earlier search.
  claim if succeeds and is_choosing {
    any Family.unproven returned strangers {
      every each in strangers { Tokens.found_on(pid: each.id.pid) called }
    }
  }

  // These come first, so that any process that they name has started by the time /proc is read.
  contents = @pid_sources.map(source => source.read())

  // A child is collected only after /proc is read, so that even one that lived
  // for an instant is seen. And it had ended before, so whatever it started is seen too.
  now = procfs.time_since_boot()
  running = launched.running_children()
  ended = launched.ended_children()
  table = procfs.table()
  visible = Set.of(table.map(stat => stat.id.pid))
  for pid in running + ended {
    if not visible.has(pid) and not is_work_over {
      fail error.other("/proc hides process {pid}, so it can't be followed")
    }
  }

  launched.tokens.check_pipe()

  // A process can be handed the pipe at any time.
  if is_choosing { @searched.clear() }
  relatives = @find_kin(table, launched.tokens)
  var collected = Map<Pid, Ending>()
  for pid in ended {
    invariant every child, how in collected {
      any Launch.collect(_, asked) returned status { asked == child and status == how }
    }

    collected[pid] = launched.collect(pid)
  }

  var members = relatives.map(each => @describe(each, collected))
  if is_choosing and members.any(each => each.is_running()) {
    listeners = procfs.listeners()
    for edit each in members { add_open_files(edit each, listeners) }
  }

  Survey { now, members, readings: contents.map(each => with_owner(each, table)) }
}

fn with_owner(contents: Contents, table: [Stat]) -> Reading {
  :number(pid, _) = contents else return Reading { contents }
  Reading { contents, owner: table.first_where(stat => stat.id.pid == pid)?.id }
}

fn Observer.find_kin(edit self, table: [Stat], given: Tokens) -> List<Kin> {
  claim if succeeds {
    any Family.trace returned kin { identical(kin, result) }
  }

  // A process is only said to have a token if one was found on it.
  claim before Family.trace(_, _, claimed) {
    every id, _ in claimed { Tokens.found_on(pid: id.pid) returned some(_) }
  }

  claim if succeeds and (old @searched).is_empty() {
    any Family.unproven returned suspects {
      every each in suspects { Tokens.found_on(pid: each.id.pid) called }
    }
  }

  earlier = replace(edit @searched, Map())
  var tokens = Map<Id, Evidence>()
  strangers = @family.unproven(table)
  for at, stat in strangers {
    invariant every each in strangers[..at] {
      earlier.has(each.id) or Tokens.found_on(pid: each.id.pid) called
    }

    @searched[stat.id] = stat
    if earlier.get(stat.id) is some(was) and was.is_same_program(stat) { continue }
    if given.found_on(stat.id.pid) is some(evidence) { tokens[stat.id] = evidence }
  }

  @family.trace(table, tokens)
}

fn add_open_files(edit holder: Member, listeners: Listeners) {
  descriptors = procfs.descriptors(holder.id.pid)
  holder.signs.is_listening = descriptors.any(each => listeners.has(each))
  holder.signs.holds_lock = descriptors.any(each => each.is_locked)
}

fn Observer.describe(self, kin: Kin, collected: Map<Pid, Ending>) -> Member {
  claim if succeeds { result.id == kin.stat.id }

  claim if succeeds and result.ending is some(how) and how is not :unknown {
    collected.get(kin.stat.id.pid) == how
  }

  stat = kin.stat
  command_line = procfs.command_line(stat.id.pid)

  // One of the wrapper's own zombies counts as running until the next survey collects it.
  is_lost = stat.is_zombie and stat.parent != Process.pid()
  Member {
    id: stat.id,
    name: stat.name,
    evidence: kin.evidence,
    elder: kin.elder,
    depth: kin.depth,
    parent: kin.parent,
    group: stat.group,
    signs: @names.signs(stat.name, command_line),
    may_have_reaped: stat.may_have_reaped,
    fatal_signals: stat.fatal_signals,
    is_exiting: command_line.is_empty(),
    ending: if is_lost { :unknown } else { collected.get(stat.id.pid) },
  }
}
