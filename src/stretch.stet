// A part of the recording that has one finding, and is one row of the report.
import ./diagnosis { Finding }
import ./measure { Energy }
import ./repair { Repair }
import ./runs { Run }

// The blocks from `first` up to `end`. `energy` is what the finding was based on: the sound of the
// whole passage, which may go on beyond a pause. If the editor's spans have left only a part of a
// stretch, `cut_from` is the whole of it.
pub data Stretch {
  first: Size,
  end: Size,
  finding: Finding,
  energy: Energy = Energy {},
  cut_from: Run? = none,
}

pub fn Stretch.run(self) -> Run { Run { first: @first, end: @end } }

// Returns the same finding for other blocks.
pub fn Stretch.moved_to(self, run: Run) -> Stretch {
  Stretch { ..self, first: run.first, end: run.end }
}

// Returns the repair that's made, and none if there's only a proposal.
pub fn Stretch.repair(self) -> Repair? {
  match @finding {
    :certain(fault) => fault.repair(@energy)
    :decided(:repair(chosen)) => chosen
    :silent | :healthy | :uncertain(_, _) | :decided(:keep) => none
  }
}

pub fn Stretch.cut(self, first: Size, end: Size) -> Stretch {
  if first == @first and end == @end { return self }
  Stretch { ..self, first, end, cut_from: @run() }
}

// Whether the stretches cover that many blocks, each once and in order.
pub fn divide(stretches: [Stretch], count: Size) -> Bool {
  (every i in 0..stretches.size {
    stretches[i].first < stretches[i].end <= count
      and stretches[i].first == if i == 0 { 0 } else { stretches[i - 1].end }
  }) and count == if stretches.size == 0 { 0 } else { stretches[stretches.size - 1].end }
}
