// Carries out a plan.
import io
import ./measure { Block, Energy }
import ./mix { Ramp }
import ./pcm { Channels }
import ./plan { Plan }
import ./recording { Recording }
import ./wav { Format }

// Repairs one block's bytes in place, and returns their new energy.
fn repair_block(
  ramp: Ramp?,
  recorded: Block,
  format: Format,
  edit bytes: [u8],
  edit scratch: Channels,
) -> Energy {
  claim if ramp is none { bytes == old bytes }

  changing = ramp else return recorded.energy
  scratch.decode(format.encoding, bytes)
  changing.apply(format.block_frames(), edit scratch)
  repaired = measure.block(scratch)

  fits = scratch.encode(format.encoding, edit bytes)
  if not fits or F32(repaired.peaks.highest()) > F32(max(recorded.peaks.highest(), 1.0)) {
    panic("the plan leaves room for every peak")
  }

  repaired.energy
}

// Passes the whole repaired file to `add`, and returns each block's energy after the repair.
pub fn repair(
  source: Recording,
  blocks: [Block],
  repairs: Plan,
  add: fn([u8]) fails io.Error,
) -> List<Energy> {
  var energies = List<Energy>(), scratch = Channels {}
  source.copy_header(add)
  source.each_block((at, edit bytes) => {
    energy =
      repair_block(repairs.ramp(at), blocks[at], source.layout.format, edit bytes, edit scratch)
    energies.push(energy)
    add(bytes)
  })

  source.copy_trailer(add)
  energies
}
