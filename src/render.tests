import io
import system { FakeDisk }
import ./channels { decoded }
import ./diagnosis { Finding }
import ./measurements { energy_with }
import ./pcm { Encoding }
import ./plain
import ./plain_repair
import ./signals { Wiring, noise }
import ./wav_files { chunk, format_of, riff, wav_file }

with Fs, Disk, FileInfo, FileControl = FakeDisk.new()

const header_size = 44
const block_frames = 160

// From less than a block to several.
type ReadSize = Int where 1 <= it <= 4000

// Saves a block of sound for each wiring, and returns the samples' bytes.
fn save_input(encoding: Encoding, wirings: [Wiring], peak: F64 = 0.999) -> List<u8> {
  samples = wirings.flat_map(wiring => noise(wiring, block_frames, peak).encoded(encoding))
  io.save("in.wav", wav_file(format_of(encoding), samples))
  samples
}

test "the output keeps every rule, whatever was found" (
  encoding: Encoding,
  parts: [(Wiring, Finding); 4],
  read_size: ReadSize,
) {
  input = save_input(encoding, parts.map(part => part.0))
  source = recording.open("in.wav", read_size)
  blocks = source.measure_blocks()
  energy = energy_with(0.001, 1.0)
  stretches =
    List.filled_by(4, at => Stretch { first: at, end: at + 1, finding: parts[at].1, energy })
  repairs = Plan(stretches, blocks, pcm.ceiling(encoding))

  save("out.wav", source, blocks, repairs)
  file = io.read("out.wav")
  expect file.size == header_size + input.size

  size = block_frames * encoding.frame_size
  for at, stretch in stretches {
    (before, after) = (input[at * size..][..size], file[header_size + at * size..][..size])
    match stretch.finding {
      :healthy | :uncertain(_, _) | :decided(:keep) => expect after == before
      :silent => expect after == before or repairs.crossfades.has(at)
      :certain(_) | :decided(:repair(_)) => {}
    }

    ramp = repairs.ramp(at) else Ramp { from: mix.unchanged, to: mix.unchanged }
    exact = plain.mixed(plain.samples(encoding, before), ramp, block_frames)
    expect plain.agree(plain.samples(encoding, after), exact)
    expect exact.all(sample => sample.round().abs() <= plain.full_scale(encoding))
  }
}

type Length = Int where 1 <= it <= 3
type Missing = Int where 0 <= it < block_frames

// A stretch of sound, and what's found there, which needn't be true.
data Part { wiring: Wiring, is_loud: Bool, blocks: Length, finding: Finding, is_left_weak: Bool }

test "the output is the plain repair, wherever the pieces end and whatever is around the samples" (
  encoding: Encoding,
  parts: [Part; 4],
  missing: Missing,
  notes: (List<u8>, List<u8>),
  read_size: ReadSize,
) {
  var samples = List<u8>(), stretches = List<Stretch>()
  for part in parts {
    peak = if part.is_loud { 0.999 } else { 0.01 }
    samples += noise(part.wiring, part.blocks * block_frames, peak).encoded(encoding)
    (left, right) = if part.is_left_weak { (0.001, 1.0) } else { (0.5, 0.03) }
    first = stretches.last()?.end else 0
    energy = energy_with(left, right)
    stretches.push(Stretch { first, end: first + part.blocks, finding: part.finding, energy })
  }

  samples.truncate(samples.size - missing * encoding.frame_size)
  head = chunk("fmt ", format_of(encoding)) + chunk("bext", notes.0)
  input = riff(head + chunk("data", samples) + notes.1)
  io.save("in.wav", input)

  source = recording.open("in.wav", read_size)
  blocks = source.measure_blocks()
  repairs = Plan(stretches, blocks, pcm.ceiling(encoding))
  save("out.wav", source, blocks, repairs)

  (output, start, end) = (io.read("out.wav"), 20 + head.size, 20 + head.size + samples.size)
  expected = plain_repair.repair(encoding, samples, stretches, block_frames)
  expect output[..start] == input[..start] and output[end..] == input[end..]
  expect plain.agree(plain.samples(encoding, output[start..end]), expected.samples)
  expect repairs.crossfades == expected.crossfades
}

test "the blocks are measured in order, however the cores share them" (
  encoding: Encoding,
  wirings: [Wiring; 5],
  read_size: ReadSize,
) {
  input = save_input(encoding, List.filled_by(37, at => wirings[at % 5]))
  plain_blocks = input.chunks(block_frames * encoding.frame_size)
    .map(bytes => decoded(encoding, bytes).measured())
  blocks = recording.open("in.wav", read_size).measure_blocks()
  expect blocks.list(blocks.all()) == plain_blocks
}

test "the energy after a repair is that of the mixed samples, though few are read again" (
  encoding: Encoding,
  parts: [(Wiring, Finding); 3],
  is_loud: Bool,
  read_size: ReadSize,
) {
  wirings = parts.flat_map(part => List.filled(4, part.0))
  input = save_input(encoding, wirings, peak: if is_loud { 0.999 } else { 0.01 })
  source = recording.open("in.wav", read_size)
  blocks = source.measure_blocks()
  energy = energy_with(0.001, 1.0)
  stretches = List.filled_by(3, at => Stretch {
    first: 4 * at,
    end: 4 * at + 4,
    finding: parts[at].1,
    energy,
  })

  repairs = Plan(stretches, blocks, pcm.ceiling(encoding))

  size = block_frames * encoding.frame_size
  for index, after in energies_after(source, blocks, stretches, repairs) {
    var exact = Energy {}
    for at in stretches[index].first..stretches[index].end {
      ramp = repairs.ramp(at) else Ramp { from: mix.unchanged, to: mix.unchanged }
      exact.add(
        decoded(encoding, input[at * size..][..size]).mixed(ramp, block_frames).measured().energy
      )
    }

    rounding = 1e-12 * (exact.left + exact.right)
    expect after.frames == exact.frames and after.cross.is_near(exact.cross, rounding)
    expect after.left.is_near(exact.left, rounding) and after.right.is_near(exact.right, rounding)
  }
}

// A sample in a float recording of two blocks and three frames.
type Place = Int where 0 <= it < 2 * (2 * block_frames + 3)

// The claim of one step covers floats up to 32768, so no others may get as far as a mix.
test "a recording is measured just if its floats are within 32768, wherever they are" (
  place: Place,
  bits: u32,
  read_size: ReadSize,
) {
  limit = F32(32768.0).bits()
  for magnitude in [bits & 0x7fff_ffff, limit, limit + 1] {
    sample = magnitude | (bits & 0x8000_0000)
    var samples = noise(:healthy, 2 * block_frames + 3).encoded(:float32)
    samples.store_le32(4 * place, sample)
    io.save("in.wav", wav_file(format_of(:float32), samples))

    source = recording.open("in.wav", read_size)
    count: Size? = source.measure_blocks().count() catch _ { none }
    expect count == if F32.from_bits(sample).abs() <= 32768.0 { 3 } else { none }
  }
}

test "a recording that changes while it's open is refused" {
  _ = save_input(:int16, [:healthy])
  source = recording.open("in.wav")
  io.open_to_write("in.wav").add("more")
  expect source.measure_blocks() fails io.Error { reason: :changed, .. }
}

test "a folder is refused as a folder" {
  io.make_folders("takes")
  expect recording.open("takes") fails io.Error { reason: :is_folder, .. }
}
