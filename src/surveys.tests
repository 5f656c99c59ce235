// Surveys some blocks, for the tests of what's found in them.
import ./diagnosis { Fault, Finding }
import ./measure { Block }
import ./signals { packed }
import ./stretch { Stretch }
import ./survey

pub const dead = Finding.certain(:dead_side)

pub data Survey { stretches: List<Stretch> }

pub fn surveyed(blocks: [Block], block_seconds: F64 = 0.02, leave: [Fault] = []) -> Survey {
  Survey { stretches: survey.find_stretches(packed(blocks, block_seconds), leave) }
}

pub fn Survey.findings(self) -> List<Finding> { @stretches.map(stretch => stretch.finding) }

// Returns where each stretch ends, and its finding.
pub fn Survey.outline(self) -> List<(Int, Finding)> {
  @stretches.map(stretch => (Int(stretch.end), stretch.finding))
}

pub fn Survey.stretch_at(self, block: Int) -> Stretch {
  @stretches.first_where(stretch => block < stretch.end) else panic("every block is covered")
}
