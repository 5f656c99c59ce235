// Carries out a plan.
import io
import ./changes { Run }
import ./measure { Block, Energy }
import ./mix { Ramp }
import ./plan { Plan }
import ./recording { Recording }
import ./wav { Format }

// Repairs one block's bytes in place, and returns their new energy.
fn repair_block(ramp: Ramp?, recorded: Block, format: Format, edit bytes: [u8]) -> Energy {
  claim if ramp is none { bytes == old bytes }

  changing = ramp else return recorded.energy
  energy = changing.measure(format.encoding, format.block_frames(), bytes)
  peak = changing.apply(format.encoding, format.block_frames(), edit bytes)
  if not (peak is some(highest) and F32(highest) <= F32(max(recorded.peaks.highest(), 1.0))) {
    panic("the plan leaves room for every peak")
  }

  energy
}

// Passes the whole repaired file to `add`, and returns each block's energy after the repair.
pub fn repair(
  source: Recording,
  blocks: [Block],
  repairs: Plan,
  add: fn([u8]) fails io.Error,
) -> List<Energy> {
  var energies = List<Energy>()
  source.copy_header(add)
  source.each_block(Run { first: 0, end: blocks.size }, (at, edit bytes) => {
    energy = repair_block(repairs.ramp(at), blocks[at], source.layout.format, edit bytes)
    energies.push(energy)
    add(bytes)
  })

  source.copy_trailer(add)
  energies
}
