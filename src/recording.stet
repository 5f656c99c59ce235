// Reads a WAV file a block at a time, so that its sound is never all in memory.
import cores
import io
import ./blocks { Blocks }
import ./measure { Block }
import ./runs { Run }
import ./wav { Layout }

// A read of up to this size takes one system call, and is still in the cache when it's used.
const default_read_size = 256 * 1024

// A core takes this many reads at a time.
const reads_per_share = 16

// Where a mix cancels a float that's any larger, rounding might leave more than a step.
const largest_sample = 32768.0

pub data SampleTooLarge {}

pub type Recording {
  file: io.File,
  opened_as: io.Stat,
  pub readonly layout: Layout,
  read_size: Int,
}
  claim @layout.offset + @layout.frames * @layout.format.encoding.frame_size <= @opened_as.size

pub fn open(path: Path, read_size: Int = default_read_size) -> Recording {
  // It's the file at that path, and its size is the one that the system gives.
  claim if succeeds {
    any io.open(opened) returned file { opened == path and identical(file, result.file) }
  }

  claim if succeeds {
    any io.File.stat(file) returned stat {
      identical(file, result.file) and stat.size == result.size()
    }
  }

  file = io.open(path)
  opened_as = file.stat()
  if opened_as.kind == :folder { fail file.error(:is_folder) }

  // A pipe won't do, since the sound is read twice.
  if opened_as.kind != :file { fail file.error(:not_file) }

  layout = wav.find_layout(opened_as.size, (at, size) => file.read_exact(at, size))
  Recording { file, opened_as, layout, read_size }
}

pub fn Recording.size(self) -> Size { @opened_as.size }

// Whether these are the file's bytes, going by its size and by every read so far.
pub spec fn Recording.holds(self, original: [u8]) -> Bool {
  original.size == @size() and io.holds(@file.name, original)
}

// Replaces what's in `buffer` with the bytes from `start` up to `end`.
pub fn Recording.read(self, start: Int, end: Int, edit buffer: List<u8>) {
  claim never uses files except [files.read]
  claim if succeeds { buffer.size == end - start }
  claim every original: List<u8> {
    if succeeds and @holds(original) and 0 <= start <= end <= original.size {
      buffer == original[start..end]
    }
  }

  buffer.truncate(end - start)
  buffer.grow_to(end - start, 0)

  // A plan is only safe for the samples that were measured.
  count = @file.read_at(start, edit buffer)
  if count < buffer.size or @file.stat() != @opened_as { fail @file.error(:changed) }
}

fn Recording.blocks_per_read(self) -> Int { max(@read_size / @layout.format.block_size(), 1) }

// Passes on the number of each block in `part`, and its bytes.
pub fn Recording.each_block<E>(self, part: Run, handle: fn(Size, [u8]) fails E) {
  block_size = @layout.format.block_size()
  blocks_per_read = @blocks_per_read()
  var buffer = List<u8>()
  for first in part.first..part.end by blocks_per_read {
    end = min(first + blocks_per_read, part.end)
    @read(@layout.block_offset(first), @layout.block_offset(end), edit buffer)
    for at in 0..buffer.size by block_size {
      handle(first + at / block_size, buffer[at..min(at + block_size, buffer.size)])
    }
  }
}

// How many bytes to copy at a time. That isn't a number of blocks, since writes at round offsets
// take a third less time.
pub fn Recording.piece_size(self) -> Int { @layout.format.block_size().round_up(@read_size) }

// Divides the blocks in `part` into jobs for the cores.
pub fn Recording.shares(self, part: Run) -> List<Run> {
  size = reads_per_share * @blocks_per_read()
  var shares = List<Run>()
  for first in part.first..part.end by size {
    shares.push(Run { first, end: min(first + size, part.end) })
  }

  shares
}

fn Recording.measure_share(self, share: Run) -> List<Block> {
  var blocks = List<Block>()
  @each_block(share, (_, bytes) => {
    block = measure.block(@layout.format.encoding, bytes)
    if block.peaks.highest() > largest_sample { fail SampleTooLarge {} }
    blocks.push(block)
  })

  blocks
}

pub fn Recording.measure_blocks(self) -> Blocks {
  cores.fold(
    @shares(Run { first: 0, end: @layout.block_count() }),
    :in_order,
    Blocks(@layout.format.encoding, @layout.format.block_seconds(), @layout.block_count()),
    share => @measure_share(share),
    (edit blocks, take more) => for block in more { blocks.push(block) },
  )
}
