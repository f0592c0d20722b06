// Looks at the machine, and describes the launch's processes.
import error
import unix
import ./ending { Ending }
import ./family { Family, Kin }
import ./launch { Launch }
import ./member { Member }
import ./names { Names }
import ./process { Pid }
import ./procfs
import ./succession { Survey }

pub type Observer { family: Family, names: Names }

pub fn Observer.new(launched: Launch, names: Names) -> Observer {
  Observer { family: Family.new(Process.pid(), launched.id, launched.is_only_child), names }
}

pub fn Observer.survey(edit self, edit launched: Launch) -> Survey {
  // The order matters. A child is collected only after /proc is read, so that even one that lived
  // for an instant is seen. And it had ended before, so whatever it started is seen too.
  now = procfs.time_since_boot()
  running = launched.running_children()
  ended = launched.ended_children()
  table = procfs.table()
  visible = Set.of(table.map(stat => stat.id.pid))
  for pid in running + ended {
    if not visible.has(pid) {
      fail error.other("/proc hides process {pid}, so it can't be followed")
    }
  }

  kin = @family.trace(table, _ => none)
  var collected = Map<Pid, Ending>()
  for pid in ended { collected[pid] = launched.collect(pid) }
  Survey { now, members: kin.map(each => @describe(each, collected)) }
}

fn Observer.describe(self, kin: Kin, collected: Map<Pid, Ending>) -> Member {
  stat = kin.stat

  // One of the wrapper's own zombies counts as running until the next survey collects it.
  is_lost = stat.is_zombie and stat.parent != Process.pid()
  Member {
    id: stat.id,
    name: stat.name,
    evidence: kin.evidence,
    elder: kin.elder,
    depth: kin.depth,
    signs: @names.signs(stat.name, procfs.command_line(stat.id.pid)),
    may_have_reaped: stat.may_have_reaped,
    ending: if is_lost { :unknown } else { collected.get(stat.id.pid) },
  }
}
