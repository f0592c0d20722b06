// Processes for the tests of other modules.
import ./ending { Ending }
import ./member { Member, Signs }
import ./process { Id, Pid }

// A process with no parent in the launch.
pub fn top(pid: Pid, signs: Signs = Signs {}, start_ticks: Size = 0) -> Member {
  id = Id { start_ticks, pid }
  Member { id, name: "p{pid}", elder: id, signs }
}

pub fn below(parent: Member, pid: Pid, signs: Signs = Signs {}) -> Member {
  Member { ..top(pid, signs), elder: parent.elder, depth: parent.depth + 1, parent: parent.id }
}

pub fn in_group(process: Member, group: Int) -> Member { Member { ..process, group } }

pub fn ended(process: Member, how: Ending = :exited(0)) -> Member {
  Member { ..process, ending: how }
}

pub fn exiting(process: Member) -> Member {
  Member { ..process, signs: Signs {}, is_exiting: true }
}

pub fn pids(members: [Member]) -> List<Int> { members.map(each => Int(each.id.pid)) }
