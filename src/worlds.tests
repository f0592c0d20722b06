// Process trees that change, for the tests of other modules.
import ./ending { Ending }
import ./member { Member, Signs }
import ./process { Id }
import ./samples { ended, in_group, top }

pub const launcher = top(1)

// A model of the kernel, in which the wrapper only sees the status of a process with no parent.
pub data World {
  running: List<Member> = [launcher],
  parents: Map<Id, Id> = Map(),
  collected: List<Member> = [],
  last_pid: Int = 1,
}

pub fn World.fork(edit self, parent: Member, signs: Signs, now: Duration) {
  @last_pid += 1
  child = in_group(top(@last_pid, signs, now.ms() / 10), parent.group)
  @parents[child.id] = parent.id
  @running.push(child)
}

// A process that fails exits with its own number, so that a status can be traced to its source.
pub fn World.exit(edit self, process: Member, is_clean: Bool) {
  @end(process, :exited(if is_clean { u8(0) } else { u8(process.id.pid) }))
}

pub fn World.end(edit self, process: Member, how: Ending) {
  may_have_reaped = @running.any(each => each.id == process.id and each.may_have_reaped)
  zombie = ended(Member { ..process, may_have_reaped }, how)
  if not @parents.has(process.id) { @collected.push(zombie) }
  for edit each in @running {
    if @parents.get(process.id) == each.id { each.may_have_reaped = true }
  }

  @running.retain(each => each.id != process.id)
  @parents.retain((_, parent) => parent != process.id)
}

// The process stops its own descendants before it exits.
pub fn World.wind_up(edit self, process: Member, is_clean: Bool) {
  children = @running.filter(each => @parents.get(each.id) == process.id)
  for child in children { @wind_up(child, is_clean: true) }
  @exit(process, is_clean)
}

pub fn World.survey(edit self) -> List<Member> {
  var members = replace(edit @collected, []) + @running
  for edit each in members {
    each.parent = @parents.get(each.id)
    while @parents.get(each.elder) is some(parent) {
      each.elder = parent
      each.depth += 1
    }
  }

  members
}
