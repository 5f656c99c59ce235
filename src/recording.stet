// Reads a WAV file a block at a time, so that its sound is never all in memory.
import cores
import io
import ./changes { Run }
import ./measure { Block }
import ./wav { Layout }

// A read of up to this size takes one system call, and is still in the cache when it's used.
const read_size = 256 * 1024

// A core takes about this many bytes of sound at a time.
const default_share_size = 16 * read_size

pub type Recording {
  file: io.File,
  opened_as: io.Stat,
  pub readonly layout: Layout,
  share_size: Int,
}

pub fn open(path: Path, share_size: Int = default_share_size) -> Recording {
  file = io.open(path)
  opened_as = file.stat()
  if opened_as.kind == :folder { fail file.error(:is_folder) }

  // A pipe won't do, since the sound is read twice.
  if opened_as.kind != :file { fail file.error(:not_file) }

  layout = wav.find_layout(file.size(), (at, size) => file.read_exact(at, size))
  Recording { file, opened_as, layout, share_size }
}

// Passes on the bytes from `start` up to `end`, in pieces of `piece_size` and then what's left.
fn Recording.read<E>(self, start: Int, end: Int, piece_size: Int, handle: fn(edit [u8]) fails E) {
  var buffer = List.filled(min(piece_size, end - start), u8(0))
  for at in start..end by piece_size {
    buffer.truncate(end - at)

    // A plan is only safe for the samples that were measured.
    count = @file.read_at(at, edit buffer)
    if count < buffer.size or @file.stat() != @opened_as { fail @file.error(:changed) }
    handle(edit buffer)
  }
}

// Passes on the number of each block in `part`, and a copy of its bytes to edit.
pub fn Recording.each_block<E>(self, part: Run, handle: fn(Size, edit [u8]) fails E) {
  block_size = @layout.format.block_size()
  (start, end) = (@layout.block_offset(part.first), @layout.block_offset(part.end))
  var number = part.first
  @read(start, end, max(read_size / block_size, 1) * block_size, (edit piece) => {
    for at in 0..piece.size by block_size {
      handle(number, edit piece[at..min(at + block_size, piece.size)])
      number += 1
    }
  })
}

// Divides the blocks in `part` into jobs for the cores.
pub fn Recording.shares(self, part: Run) -> List<Run> {
  size = @share_size.ceil_div(@layout.format.block_size())
  var shares = List<Run>()
  for first in part.first..part.end by size {
    shares.push(Run { first, end: min(first + size, part.end) })
  }

  shares
}

pub fn Recording.copy_header(self, add: fn([u8]) fails io.Error) {
  @read(0, @layout.offset, read_size, (edit piece) => add(piece))
}

// Copies whatever follows the last whole frame, such as markers and tags.
pub fn Recording.copy_trailer(self, add: fn([u8]) fails io.Error) {
  @read(@layout.end(), @opened_as.size, read_size, (edit piece) => add(piece))
}

fn Recording.measure_share(self, share: Run) -> List<Block> {
  var blocks = List<Block>()
  @each_block(share, (_, edit bytes) => blocks.push(measure.block(@layout.format.encoding, bytes)))
  blocks
}

pub fn Recording.measure_blocks(self) -> List<Block> {
  cores.fold(
    @shares(Run { first: 0, end: @layout.block_count() }),
    :in_order,
    List<Block>(),
    share => @measure_share(share),
    (edit blocks, take more) => blocks.append(more),
  )
}
