// Carries out a plan.
import cores
import parallel
import ./blocks { Blocks, Run }
import ./measure { Energy, Peaks }
import ./mix { Ramp }
import ./plan { Plan }
import ./recording { Recording }
import ./saving
import ./survey { Stretch }
import ./wav { Format }

// Repairs one block's bytes in place.
fn repair_block(ramp: Ramp?, recorded: Peaks, format: Format, edit bytes: [u8]) {
  claim if ramp is none { bytes == old bytes }

  changing = ramp else return
  peak = changing.apply(format.encoding, format.block_frames(), edit bytes)
  if not (peak is some(highest) and F32(highest) <= F32(max(recorded.highest(), 1.0))) {
    panic("the plan leaves room for every peak")
  }
}

// Saves the repaired recording, with all the bytes around its samples as they were.
pub fn save(path: Path, source: Recording, blocks: Blocks, repairs: Plan) {
  saving.save(path, source.size(), source.piece_size(), (start, end, edit buffer) => {
    source.read_edited(start, end, edit buffer, (at, edit bytes) => {
      repair_block(repairs.ramp(at), blocks.peaks(at), source.layout.format, edit bytes)
    })
  })
}

fn measure_mixed(source: Recording, repairs: Plan, part: Run) -> Energy {
  format = source.layout.format
  var energy = Energy {}
  source.each_block(part, (at, bytes) => {
    ramp = repairs.ramp(at) else panic("only mixed blocks are read")
    energy.add(ramp.measure(format.encoding, format.block_frames(), bytes))
  })

  energy
}

// Returns the energy after the repair of those blocks in `part` whose mix is steady, and the runs
// of the others.
fn steady_energy(blocks: Blocks, repairs: Plan, part: Run) -> (Energy, List<Run>) {
  var energy = Energy {}, changing = List<Run>()
  repairs.each_run(part, (run, ramp) => {
    if ramp?.from == ramp?.to {
      recorded = blocks.total(run)
      energy.add(ramp?.from.applied_to(recorded) else recorded)
    } else if changing.last()?.end == run.first {
      changing[changing.size - 1].end = run.end
    } else {
      changing.push(run)
    }
  })

  (energy, changing)
}

// Returns each stretch's energy after the repair. Only the blocks in which the mix changes have to
// be read again for that.
pub fn energies_after(
  source: Recording,
  blocks: Blocks,
  stretches: [Stretch],
  repairs: Plan,
) -> List<Energy> {
  var energies = List<Energy>(), to_read = List<(Size, Run)>()
  for index, (energy, changing) in parallel.map(
    stretches,
    each => steady_energy(blocks, repairs, each.run()),
  ) {
    energies.push(energy)
    for run in changing { to_read += source.shares(run).map(share => (index, share)) }
  }

  measured = cores.map(to_read, ((_, share)) => measure_mixed(source, repairs, share))
  for at, (index, _) in to_read { energies[index].add(measured[at]) }
  energies
}
