// Carries out a plan.
part render_rules, proofs/render

import cores
import parallel
import ./blocks { Blocks }
import ./measure { Energy, Peaks, Side }
import ./mix { Ramp }
import ./pcm
import ./plan { Plan }
import ./recording { Recording }
import ./runs { Run }
import ./saving
import ./stretch { Stretch }
import ./wav { Format, Layout }

// Repairs one block's bytes in place.
fn repair_block(ramp: Ramp?, recorded: Peaks, format: Format, edit bytes: [u8]) {
  proved require if ramp is some(changing) { changing.is_moderate() }
  claim if ramp is none { bytes == old bytes }
  claim is_repair(ramp, format, old bytes, bytes)
  claim is_clean(ramp, recorded, format, old bytes, bytes)

  changing = ramp else return
  peak = changing.apply(format.encoding, format.block_frames(), edit bytes)
  limit = F32(max(recorded.highest(), 1.0))

  // The prover doesn't know that a float rounds alike on both sides of zero, so both are tested.
  if not (peak is some(highest) and -limit <= F32(-highest) and F32(highest) <= limit) {
    panic("the plan leaves room for every peak")
  }
}

// `bytes` are the file's from the offset `from` on, and include those blocks.
fn repair_blocks(
  layout: Layout,
  blocks: Blocks,
  repairs: Plan,
  part: Run,
  from: Int,
  edit bytes: [u8],
) {
  proved require part.first <= part.end <= layout.block_count()
  proved require 0 <= from <= layout.start_of(part.first)
    and layout.start_of(part.end) <= from + bytes.size
  claim every original: List<u8> {
    if layout.start_of(layout.block_count()) <= original.size
        and from + bytes.size <= original.size
        and old bytes == original[from..from + bytes.size] {
      is_repaired_up_to(part.end, part.first, from, bytes, original, layout, blocks, repairs)
    }
  }

  for block in part.first..part.end {
    // The blocks so far are the repaired file's, and all the other bytes are still the original's.
    invariant every original: List<u8> {
      if layout.start_of(layout.block_count()) <= original.size
          and from + bytes.size <= original.size
          and old bytes == original[from..from + bytes.size] {
        is_repaired_up_to(block, part.first, from, bytes, original, layout, blocks, repairs)
      }
    }

    (start, end) = (layout.block_offset(block) - from, layout.block_offset(block + 1) - from)
    spec before = bytes
    repair_block(repairs.ramp(block), blocks.peaks(block), layout.format, edit bytes[start..end])
    prove every original: List<u8> {
      if layout.start_of(layout.block_count()) <= original.size
          and is_repaired_up_to(
            block, part.first, from, before, original, layout, blocks, repairs,
          ) {
        is_repaired_up_to(block + 1, part.first, from, bytes, original, layout, blocks, repairs)
      }
    } by {
      one_more_block(block, part.first, from, before, bytes, original, layout, blocks, repairs)
    }
  }
}

// Reads the file's bytes from `start` up to `end`, and the rest of any block that they're part of.
// Repairs those blocks, and returns where `start` is in the buffer.
fn make_piece(
  source: Recording,
  blocks: Blocks,
  repairs: Plan,
  start: Int,
  end: Int,
  edit buffer: List<u8>,
) -> Size {
  require 0 <= start < end <= source.size()
  claim never uses files except [files.read]
  claim if succeeds { result + end - start <= buffer.size }
  claim every original: List<u8> {
    if succeeds and source.holds(original) {
      is_piece(
        start,
        buffer[result..result + end - start],
        original,
        source.layout,
        blocks,
        repairs,
      )
    }
  }

  layout = source.layout
  some((first, after)) = layout.blocks_between(start, end) else {
    source.read(start, end, edit buffer)
    prove every original: List<u8> {
      if source.holds(original) {
        is_piece(start, buffer[0..end - start], original, layout, blocks, repairs)
      }
    } by {
      piece_without_samples(start, buffer[0..end - start], original, layout, blocks, repairs)
    }

    return 0
  }

  proof wav.blocks_are_in_order(layout, after, layout.block_count())
  proof wav.blocks_are_in_order(layout, 0, first)
  from = min(start, layout.block_offset(first))
  source.read(from, max(end, layout.block_offset(after)), edit buffer)
  repair_blocks(layout, blocks, repairs, Run { first, end: after }, from, edit buffer)
  prove every original: List<u8> {
    if source.holds(original) {
      is_piece(start, buffer[start - from..end - from], original, layout, blocks, repairs)
    }
  } by {
    piece_of_blocks(start, end, first, after, from, buffer, original, layout, blocks, repairs)
  }

  start - from
}

// Whether these bytes came from `make_piece`, for this place in the file.
spec fn was_made(at: Int, bytes: [u8], source: Recording, blocks: Blocks, repairs: Plan) -> Bool {
  any make_piece(from, measured, plan, start, end, buffer) returned offset {
    identical(from, source)
      and identical(measured, blocks)
      and identical(plan, repairs)
      and start == at
      and start + bytes.size == end
      and appears_at(buffer, bytes, offset)
  }
}

// Saves the repaired recording, with all the bytes around its samples as they were.
pub fn save(path: Path, source: Recording, blocks: Blocks, repairs: Plan) {
  claim before saving.save(to, size, _, _) { to == path and size == source.size() }

  // Nothing is written but pieces of the repaired file, each in its place.
  claim before saving.write_piece(_, at, bytes) { was_made(at, bytes, source, blocks, repairs) }
  claim before saving.add_piece(_, at, bytes) { was_made(at, bytes, source, blocks, repairs) }

  saving.save(path, source.size(), source.piece_size(), (start, end, edit buffer) => {
    make_piece(source, blocks, repairs, start, end, edit buffer)
  })
}

fn measure_mixed(source: Recording, repairs: Plan, part: Run) -> Energy {
  format = source.layout.format
  var energy = Energy {}
  source.each_block(part, (at, bytes) => {
    ramp = repairs.ramp(at) else panic("only mixed blocks are read")
    energy.add(ramp.measure(format.encoding, format.block_frames(), bytes))
  })

  energy
}

// Returns the energy after the repair of those blocks in `part` whose mix is steady, and the runs
// of the others.
fn steady_energy(blocks: Blocks, repairs: Plan, part: Run) -> (Energy, List<Run>) {
  var energy = Energy {}, changing = List<Run>()
  repairs.each_run(part, (run, ramp) => {
    if ramp?.from == ramp?.to {
      recorded = blocks.total(run)
      energy.add(ramp?.from.applied_to(recorded) else recorded)
    } else if changing.last()?.end == run.first {
      changing[changing.size - 1].end = run.end
    } else {
      changing.push(run)
    }
  })

  (energy, changing)
}

// Returns each stretch's energy after the repair. Only the blocks in which the mix changes have to
// be read again for that.
pub fn energies_after(
  source: Recording,
  blocks: Blocks,
  stretches: [Stretch],
  repairs: Plan,
) -> List<Energy> {
  var energies = List<Energy>(), to_read = List<(Size, Run)>()
  for index, (energy, changing) in parallel.map(
    stretches,
    each => steady_energy(blocks, repairs, each.run()),
  ) {
    energies.push(energy)
    for run in changing { to_read += source.shares(run).map(share => (index, share)) }
  }

  measured = cores.map(to_read, ((_, share)) => measure_mixed(source, repairs, share))
  for at, (index, _) in to_read { energies[index].add(measured[at]) }
  energies
}
