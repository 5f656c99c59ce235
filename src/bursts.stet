// Finds where raising a weak side would make a burst, because it isn't weak there.
//
// A loose contact can close for less time than it takes to notice a change of image. Only the level
// that would come out tells that from a note that's panned to the weak side, and should be raised.
import ./blocks { Blocks }
import ./measure { Energy }
import ./runs { Run }

// A burst has this many times the power of anything that was recorded nearby, which is 6 dB.
const burst_ratio = 4.0
const nearby_seconds = 0.5

// `reach` is how many blocks each way are nearby.
fn is_burst(blocks: Blocks, at: Size, passage: Energy, reach: Int) -> Bool {
  (energy, weak, usual) = (blocks.energy(at), passage.weaker_side(), passage.louder_level())
  raised = energy.level(weak) * usual / passage.level(weak)

  // Nearly every block is settled by its own level. The hiss in a pause is raised with the rest.
  if raised <= max(usual, burst_ratio * energy.louder_level()) or energy.is_silent() {
    return false
  }

  for near in max(at - reach, 0)..min(at + reach + 1, blocks.count()) {
    if raised <= burst_ratio * blocks.energy(near).louder_level() { return false }
  }

  true
}

// Returns the bursts in `part`, in order, if its levels were evened out by the energy of its
// `passage`. Two with little sound between them are one, so that the gain doesn't flutter.
pub fn find(blocks: Blocks, part: Run, passage: Energy) -> List<Run> {
  reach = blocks.count_for(nearby_seconds)
  var bursts = List<Run>(), sounding_since = 0
  for at in part.first..part.end {
    if not is_burst(blocks, at, passage, reach) {
      sounding_since += Int(not blocks.energy(at).is_silent())
      continue
    }

    if bursts.is_empty() or sounding_since >= reach { bursts.push(Run { first: at, end: at }) }
    bursts[bursts.size - 1].end = at + 1
    sounding_since = 0
  }

  bursts
}
