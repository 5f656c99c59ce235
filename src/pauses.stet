// Sets apart the long pauses in dropouts, in which nothing shows that the side is still dead.
import parallel
import ./blocks { Blocks }
import ./dropouts { are_harmless, is_split_at_pauses }
import ./passage { Passage }
import ./runs { Run }

// Returns one of the passages, in pieces if it's a dropout that has long pauses.
fn split_at_pauses(passages: [Passage], at: Size, blocks: Blocks) -> List<Passage> {
  claim if are_harmless(passages, blocks) { are_harmless(result, blocks) }
  claim every piece in result { is_split_at_pauses(piece, blocks) }

  dropout = passages[at]
  if dropout.kind != :dropout { return [dropout] }

  var around = dropout.run
  for neighbor in passages[max(at - 1, 0)..min(at + 2, passages.size)] {
    if neighbor.kind != :dropout or neighbor.weaker_side() != dropout.weaker_side() { continue }
    around = Run {
      first: min(around.first, neighbor.run.first),
      end: max(around.end, neighbor.run.end),
    }
  }

  dropouts.split_at_pauses(dropout, around, blocks)
}

fn looks_healthy(passage: Passage) -> Bool {
  passage.kind is :sound | :edge | :even_pause and passage.suspect() is none
}

// An even pause or an edge is one passage with any healthy sound beside it.
fn join_even_pauses(passages: [Passage]) -> List<Passage> {
  claim every group in result {
    if group.kind == :dropout {
      any passage in passages { identical(passage, group) }
    }
  }

  var groups = List<Passage>()
  for at, passage in passages {
    invariant if at > 0 {
      groups.size > 0
        and (groups[groups.size - 1].kind == :dropout) == (passages[at - 1].kind == :dropout)
    }

    belongs = at > 0
      and looks_healthy(passages[at - 1])
      and looks_healthy(passage)
      and not (passages[at - 1].kind.has_evidence and passage.kind.has_evidence)
    if belongs { groups[groups.size - 1].absorb(passage) } else { groups.push(passage) }
  }

  groups
}

pub fn set_apart(passages: [Passage], blocks: Blocks) -> List<Passage> {
  claim if are_harmless(passages, blocks) { are_harmless(result, blocks) }
  claim every passage in result { is_split_at_pauses(passage, blocks) }

  pieces = parallel.filled_by(passages.size, at => split_at_pauses(passages, at, blocks))
  join_even_pauses(pieces.flatten())
}
