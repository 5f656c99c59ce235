// Runs of blocks, and the one way in which they're cut into pieces.

// The blocks from `first` up to, but not including, `end`.
pub data Run { first: Size, end: Size }

pub fn Run.count(self) -> Int { @end - @first }

// Whether none of the runs is empty, and each ends before the next begins or just as it does.
pub spec fn are_in_order(runs: [Run]) -> Bool {
  every j in 0..runs.size {
    runs[j].first < runs[j].end and every i in 0..j { runs[i].end <= runs[j].first }
  }
}

pub spec fn is_in_any(at: Int, runs: [Run]) -> Bool {
  any run in runs { run.first <= at < run.end }
}

// A piece of a run that's been cut. It's all inside one of the runs that it was cut at, or else
// outside them all.
pub data Piece { run: Run, is_inside: Bool }

// Whether a piece is a part of `whole`, and is only called outside the runs if it's clear of them.
pub spec fn Piece.is_cut_from(self, whole: Run, runs: [Run]) -> Bool {
  whole.first <= @run.first
    and @run.end <= whole.end
    and if are_in_order(runs) and not @is_inside {
      every run in runs { run.end <= @run.first or @run.end <= run.first }
    }
}

// Cuts this run at the ends of `runs`, which are in order and may go on beyond it.
pub fn Run.cut(self, runs: [Run]) -> List<Piece> {
  claim every piece in result { piece.is_cut_from(self, runs) }

  var pieces = List<Piece>(), rest = self
  for at in runs.partition_point(each => each.end <= @first)..runs.size {
    invariant @first <= rest.first and rest.end == @end
    invariant if are_in_order(runs) and rest.first < rest.end {
      every i in 0..at { runs[i].end <= rest.first }
    }

    run = runs[at]
    if run.first >= @end { break }
    inside = Run { first: max(run.first, rest.first), end: min(run.end, @end) }
    if inside.count() <= 0 { continue }
    if rest.first < inside.first {
      pieces.push(Piece { run: Run { ..rest, end: inside.first }, is_inside: false })
    }

    pieces.push(Piece { run: inside, is_inside: true })
    rest.first = inside.end
  }

  if rest.first < rest.end { pieces.push(Piece { run: rest, is_inside: false }) }
  pieces
}

// Returns what `runs` leave of this one.
pub fn Run.without(self, runs: [Run]) -> List<Run> {
  @cut(runs).filter_map(piece => if piece.is_inside { none } else { piece.run })
}

// Returns the same blocks as runs that are in order, and neither overlap nor touch.
pub fn merged(runs: [Run]) -> List<Run> {
  var all = List<Run>()
  for run in runs.filter(each => each.count() > 0).sorted_by(each => each.first) {
    if edit all.last() is some(previous) and run.first <= previous.end {
      previous.end = max(previous.end, run.end)
    } else {
      all.push(run)
    }
  }

  all
}
