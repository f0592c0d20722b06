// Picks the likeliest real program from several candidates.
import unix { SignalKind }
import ./member { Member }
import ./process { Id }

// Processes that start within two seconds are as old as each other. A launcher starts
// several in a row, and their order then says nothing about which one matters.
const age_margin_ticks = 200

pub table Reason | description: Str {
  no_rival       | "no other candidate"
  pid_file       | "named in a pid file"
  go_between     | "a forwarded signal killed its parent"
  signaled       | "a late worker, and a signal came for it"
  named          | "has the expected name"
  not_a_helper   | "the others are helpers"
  listening      | "listens on a socket"
  topmost        | "the others are further down the process tree"
  lock           | "holds a file lock"
  lasting        | "the others only passed through"
  age            | "older than the others"
}

// Weights are compared field by field, so each field outweighs all those below it.
pub data Weight {
  is_named: Bool,
  is_not_helper: Bool,
  is_listening: Bool,
  height: Int,
  holds_lock: Bool,
}

pub Weight is Ordered

pub fn weight(candidate: Member) -> Weight {
  Weight {
    is_named: candidate.signs.is_named,
    is_not_helper: not candidate.signs.is_helper,
    is_listening: candidate.signs.is_listening,
    height: -candidate.depth,
    holds_lock: candidate.signs.holds_lock,
  }
}

// This is README.md's points 2 to 6, written without the code's weights.
pub spec fn outweighs(rival: Member, other: Member) -> Bool {
  if rival.signs.is_named != other.signs.is_named { return rival.signs.is_named }
  if rival.signs.is_helper != other.signs.is_helper { return other.signs.is_helper }
  if rival.signs.is_listening != other.signs.is_listening { return rival.signs.is_listening }
  if rival.depth != other.depth { return rival.depth < other.depth }
  rival.signs.holds_lock and not other.signs.holds_lock
}

// It would outweigh the other even if neither had a socket or a lock.
pub spec fn outweighs_without_files(rival: Member, other: Member) -> Bool {
  if rival.signs.is_named != other.signs.is_named { return rival.signs.is_named }
  if rival.signs.is_helper != other.signs.is_helper { return other.signs.is_helper }
  rival.depth < other.depth
}

// It outweighs the other, or they're both running and only age sets them apart.
pub spec fn beats(rival: Member, other: Member) -> Bool {
  is_older = rival.id.start_ticks + 200 < other.id.start_ticks
  outweighs(rival, other)
    or (not outweighs(other, rival) and rival.is_running() and other.is_running() and is_older)
}

// Returns the best candidate, or all of the best if they tie.
pub fn leaders(candidates: [Member]) -> List<Member> {
  claim result.is_empty() == candidates.is_empty()
  claim every leader in result { candidates.has(leader) }
  claim every leader in result {
    every other in candidates { not beats(other, leader) }
  }

  // A tie is never settled by chance: a candidate that nobody beats is a leader, unless it has gone
  // without a complaint.
  claim every other in candidates {
    if not other.has_stepped_aside() and not candidates.any(rival => beats(rival, other)) {
      result.has(other)
    }
  }

  contenders = heaviest(candidates)
  lasting = contenders.filter(each => not each.has_stepped_aside())
  if lasting.is_empty() { contenders } else { without_the_much_younger(lasting) }
}

fn heaviest(candidates: [Member]) -> List<Member> {
  claim result.is_empty() == candidates.is_empty()
  claim every each in result {
    candidates.has(each) and not candidates.any(rival => outweighs(rival, each))
  }

  claim every each in candidates {
    result.has(each) or candidates.any(rival => outweighs(rival, each))
  }

  best = candidates.max_by(each => weight(each)) else return []
  candidates.filter(each => weight(each) == weight(best))
}

// Only running processes are compared, or a failed first attempt would beat the retry that worked.
fn without_the_much_younger(candidates: [Member]) -> List<Member> {
  running = candidates.filter(each => each.is_running())
  oldest = running.min_by(each => each.id.start_ticks) else return candidates
  latest_start = oldest.id.start_ticks + age_margin_ticks
  candidates.filter(each => not each.is_running() or each.id.start_ticks <= latest_start)
}

// What set a leader apart from the best of the candidates that lost.
pub fn reason(leader: Member, losers: [Member]) -> Reason {
  claim result is not :pid_file

  won = weight(leader)
  lost = weight(
    losers.max_by(each => weight(each)) else return if won.is_named { :named } else { :no_rival }
  )
  if won.is_named != lost.is_named { return :named }
  if won.is_not_helper != lost.is_not_helper { return :not_a_helper }
  if won.is_listening != lost.is_listening { return :listening }
  if won.height != lost.height { return :topmost }
  if won.holds_lock != lost.holds_lock { return :lock }
  if losers.any(each => lost_by_age(each, leader)) { :age } else { :lasting }
}

// Whether age is all that set a candidate that lost apart from a leader.
pub fn lost_by_age(loser: Member, leader: Member) -> Bool {
  claim result
    == (loser.is_running() and not outweighs(leader, loser) and not outweighs(loser, leader))

  loser.is_running() and weight(loser) == weight(leader)
}

// Whether a candidate that lost had failed, and would have tied with a leader but for open files. A
// dead process has none to show. One that SIGTERM killed is taken to have been stopped on purpose.
fn crashed_unweighed(loser: Member, leader: Member) -> Bool {
  loser.has_failed()
    and loser.ending != :killed(SignalKind.term.number)
    and loser.signs.is_named == leader.signs.is_named
    and loser.signs.is_helper == leader.signs.is_helper
    and loser.depth <= leader.depth
}

// A winner that has already gone may have been one more launcher, though not of a process beneath
// an older rival.
pub fn may_have_started(winner: Member, other: Member) -> Bool {
  winner.has_stepped_aside() and winner.id < other.id and winner.elder <= other.elder
}

// `late` has those that lost by age alone, and `undecided` all that may yet follow a leader.
pub data Choice { picked: List<Member>, reason: Reason, late: List<Member>, undecided: Set<Id> }

// A candidate that's in a line is only weighed against the others in that line, and one that's in
// none is weighed against all.
pub spec fn faces(line: Id?, rival: Member, lines: Map<Id, Id>) -> Bool {
  line is none or lines.get(rival.id) == line
}

pub spec fn is_beaten(each: Member, candidates: [Member], lines: Map<Id, Id>) -> Bool {
  candidates.any(rival => faces(lines.get(each.id), rival, lines) and beats(rival, each))
}

pub spec fn is_outweighed(each: Member, candidates: [Member], lines: Map<Id, Id>) -> Bool {
  candidates.any(rival => faces(lines.get(each.id), rival, lines) and outweighs(rival, each))
}

pub fn choose(candidates: [Member], lines: Map<Id, Id>, everyone: [Member]) -> Choice {
  require not candidates.is_empty()
  claim not result.picked.is_empty()
  claim every each in result.picked + result.late { candidates.has(each) }
  claim every each in result.picked { each.has_failed() or not is_beaten(each, candidates, lines) }
  claim every each in candidates {
    each.has_stepped_aside() or is_beaten(each, candidates, lines) or result.picked.has(each)
  }

  claim every each in candidates {
    if each.is_running() and not is_outweighed(each, candidates, lines) {
      result.picked.has(each) or result.late.has(each)
    }
  }

  claim every each in candidates {
    if each.has_failed() and each.ending != :killed(15) {
      result.picked.has(each) or candidates.any(rival => outweighs_without_files(rival, each))
    }
  }

  best = leaders_by_line(candidates, lines)
  prove every each in candidates {
    each.has_stepped_aside()
      or is_beaten(each, candidates, lines)
      or best[lines.get(each.id)].has(each)
  } by {
    prove are_leaders(best[lines.get(each.id)], lines.get(each.id), candidates, lines)
  }

  losers = candidates.filter(each => not best[lines.get(each.id)].has(each))
  picked = candidates.filter(each => {
    ahead = best[lines.get(each.id)]
    ahead.has(each) or crashed_unweighed(each, ahead[0])
  })

  undecided =
    everyone.filter(each => best[lines.get(each.id)].any(leader => may_follow(each, leader)))
  prove every each in candidates {
    leader = best[lines.get(each.id)][0]
    candidates.has(leader)
      and faces(lines.get(each.id), leader, lines)
      and not outweighs(each, leader)
  }

  spec first = best[lines.get(candidates[0].id)][0]
  prove picked.has(best[lines.get(first.id)][0])
  Choice {
    picked,
    reason: reason(best[none][0], losers),
    late: losers.filter(each => lost_by_age(each, best[lines.get(each.id)][0])),
    undecided: Set.of(undecided.map(each => each.id)),
  }
}

fn leaders_by_line(candidates: [Member], lines: Map<Id, Id>) -> Map<Id?, List<Member>> {
  require not candidates.is_empty()
  claim every each in candidates { result.has(lines.get(each.id)) }
  claim every line, best in result { are_leaders(best, line, candidates, lines) }

  var fields = candidates.group_by(each => copy lines.get(each.id))
  fields[none] = candidates
  prove every line, field in fields {
    not field.is_empty() and every each: Member {
      field.has(each) == (candidates.has(each) and faces(line, each, lines))
    }
  }

  var best = Map<Id?, List<Member>>()
  for line, field in fields {
    invariant every other, found in best { are_leaders(found, other, candidates, lines) }
    invariant every other, _ in fields { _rest.has(other) or best.has(other) }

    ahead = leaders(field)
    prove every each: Member {
      field.has(each) == (candidates.has(each) and faces(line, each, lines))
    }

    prove are_leaders(ahead, line, candidates, lines)
    best[line] = ahead
  }

  best
}

spec fn are_leaders(best: [Member], line: Id?, candidates: [Member], lines: Map<Id, Id>) -> Bool {
  not best.is_empty()
    and (every each in best { candidates.has(each) and faces(line, each, lines) })
    and (every each in best {
      every rival in candidates { not (faces(line, rival, lines) and beats(rival, each)) }
    })
    and every each in candidates {
      if faces(line, each, lines) and not each.has_stepped_aside() and not best.has(each) {
        candidates.any(rival => faces(line, rival, lines) and beats(rival, each))
      }
    }
}

// Age decides who goes first, but is too weak a reason to stop waiting for the younger.
fn may_follow(other: Member, leader: Member) -> Bool {
  may_have_started(leader, other) or lost_by_age(other, leader)
}
