// A model of what a signal does to a tree of go-betweens, which shares nothing with the real code.
import unix { SignalKind }
import ./drills { Slot }
import ./ending { Ending }

pub type Reaction = dies | succeeds_later | fails_later

// A process in a tree, whose parent is one of those before it. The first one is awaited.
pub data Node { parent: Slot, reaction: Reaction, delay: Slot, is_helper: Bool }

fn children_to_tell(tree: [Node], at: Int) -> List<Int> {
  List
    .filled_by(tree.size, child => child)
    .filter(child => child > 0 and tree[child].parent % child == at and not tree[child].is_helper)
}

// The nodes that a signal has to reach from this one, and how their work then ends.
pub fn expected_fate(
  tree: [Node],
  at: Int,
  kind: SignalKind,
  has_shell: Bool,
) -> (List<Int>, Ending) {
  if tree[at].reaction is :succeeds_later { return ([at], :exited(0)) }
  pid = at + if has_shell { 3 } else { 2 }
  if tree[at].reaction is :fails_later { return ([at], :exited(u8(pid))) }
  fates = children_to_tell(tree, at).map(child => expected_fate(tree, child, kind, has_shell))
  failures = fates.map(fate => fate.1).filter(how => how != :exited(0))
  death: Ending = if at == 0 and has_shell { :unknown } else { :killed(kind.number) }
  (fates.flat_map(fate => copy fate.0) + [at], failures.first() else death)
}
