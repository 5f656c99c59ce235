// Reads a WAV file a block at a time, so that its sound is never all in memory.
import io
import ./measure { Block }
import ./wav { Layout }

// A read of about this size is still in the processor's cache when it's used.
const read_size = 256 * 1024

pub type Recording { file: io.File, opened_as: io.Stat, pub readonly layout: Layout }

pub fn open(path: Path) -> Recording {
  file = io.open(path)
  opened_as = file.stat()
  if opened_as.kind == :folder { fail file.error(:is_folder) }

  // A pipe won't do, since the sound is read twice.
  if opened_as.kind != :file { fail file.error(:not_file) }

  layout = wav.find_layout(file.size(), (at, size) => file.read_exact(at, size))
  Recording { file, opened_as, layout }
}

// Passes on the bytes from `start` up to `end`, in pieces of `piece_size` and then what's left.
fn Recording.read<E>(self, start: Int, end: Int, piece_size: Int, handle: fn(edit [u8]) fails E) {
  var buffer = List.filled(min(piece_size, end - start), u8(0))
  for at in start..end by piece_size {
    buffer.truncate(end - at)

    // A plan is only safe for the samples that were measured.
    count = @file.read_at(at, edit buffer)
    if count < buffer.size or @file.stat() != @opened_as { fail @file.error(:changed) }
    handle(edit buffer)
  }
}

// Passes on each block's number, and a copy of its bytes to edit.
pub fn Recording.each_block<E>(self, handle: fn(Size, edit [u8]) fails E) {
  block_size = @layout.format.block_frames() * @layout.format.encoding.frame_size
  var number: Size = 0
  @read(@layout.offset, @layout.end(), read_size.round_up(block_size), (edit piece) => {
    for at in 0..piece.size by block_size {
      handle(number, edit piece[at..min(at + block_size, piece.size)])
      number += 1
    }
  })
}

pub fn Recording.copy_header(self, add: fn([u8]) fails io.Error) {
  @read(0, @layout.offset, read_size, (edit piece) => add(piece))
}

// Copies whatever follows the last whole frame, such as markers and tags.
pub fn Recording.copy_trailer(self, add: fn([u8]) fails io.Error) {
  @read(@layout.end(), @opened_as.size, read_size, (edit piece) => add(piece))
}

pub fn Recording.measure_blocks(self) -> List<Block> {
  var blocks = List<Block>()
  @each_block((_, edit bytes) => blocks.push(measure.block(@layout.format.encoding, bytes)))
  blocks
}
