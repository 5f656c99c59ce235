// Finds the samples in a WAV file. Nothing here writes one, since a repair copies all the bytes
// around the samples as they are.
import ./pcm { Encoding }

pub type SampleRate = u32 where it > 0
pub data Format { encoding: Encoding, rate: SampleRate }

// Sound is measured and mixed in blocks of 20 ms. Below 8 kHz they're longer, to hold enough
// frames.
pub fn Format.block_frames(self) -> Size { max(Int(@rate) / 50, 160) }

pub fn Format.block_size(self) -> Int { @block_frames() * @encoding.frame_size }

pub fn Format.block_seconds(self) -> F64 { F64(@block_frames()) / F64(@rate) }

// The frames begin `offset` bytes into the file.
pub data Layout { format: Format, offset: Size, frames: Size }

pub fn Layout.end(self) -> Int { @offset + @frames * @format.encoding.frame_size }

// The last block may be short.
pub fn Layout.block_count(self) -> Size { @frames.ceil_div(@format.block_frames()) }

// Where a block starts in the file. Past the last one, that's where the samples end.
pub spec fn Layout.start_of(self, block: Int) -> Int {
  opaque
  @offset + min(block * @format.block_frames(), @frames) * @format.encoding.frame_size
}

pub fn Layout.block_offset(self, block: Size) -> Int {
  claim result == @start_of(block)

  min(@offset + block * @format.block_size(), @end())
}

pub proof fn blocks_are_in_order(layout: Layout, earlier: Int, later: Int) {
  require 0 <= earlier <= later
  claim layout.offset <= layout.start_of(earlier) <= layout.start_of(later)
  claim layout.start_of(later) <= layout.offset + layout.frames * layout.format.encoding.frame_size
}

pub proof fn last_block_ends_the_samples(layout: Layout) {
  claim layout.start_of(layout.block_count())
    == layout.offset + layout.frames * layout.format.encoding.frame_size
}

pub proof fn block_is_not_empty(layout: Layout, block: Int) {
  require 0 <= block < layout.block_count()
  claim layout.start_of(block) < layout.start_of(block + 1)
}

// Returns the first block that has any of the file's bytes from `start` up to `end`, and the one
// after the last.
pub fn Layout.blocks_between(self, start: Int, end: Int) -> (Size, Size)? {
  proved require 0 <= start < end
  claim if result is some((first, after)) {
    first <= after <= @block_count()
      and @start_of(first) <= max(start, @offset)
      and min(end, @start_of(@block_count())) <= @start_of(after)
  } else {
    end <= @offset or start >= @start_of(@block_count())
  }

  if end <= @offset or start >= @end() { return none }
  size = @format.block_size()
  (max(start - @offset, 0) / size, (min(end, @end()) - @offset).ceil_div(size))
}

pub table Problem | message: Str {
  not_wav         | "it isn't a WAV file"
  cut_short       | "the file is cut short"
  bad_header      | "its header is damaged"
  unfinished      | "its header gives the sound a size of 0, but the file goes on"
  not_stereo      | "it doesn't have exactly two channels"
  unsupported     | "its samples aren't 16, 24 or 32-bit integers, or 32-bit floats"
}

const integer_tag = 1
const float_tag = 3
const extensible_tag = 0xfffe

// An extensible format ends with a GUID, which is the real tag followed by these bytes.
const guid_ending: [u8; 14] = [0, 0, 0, 0, 0x10, 0, 0x80, 0, 0, 0xaa, 0, 0x38, 0x9b, 0x71]
const extensible_format_size = 40

// RF64 gives the data chunk this size, and so does a program that writes to a pipe.
const unknown_size = 0xffff_ffff

fn encoding_for(tag: u16, bits: u16) -> Encoding? {
  if tag == float_tag and bits == 32 { return :float32 }
  if tag != integer_tag { return none }
  match bits {
    16 => :int16
    24 => :int24
    32 => :int32
    else => none
  }
}

fn parse_format(chunk: [u8]) -> Format {
  if chunk.size < 16 { fail Problem.bad_header }
  var tag = chunk.load_le16(0)
  if tag == extensible_tag {
    if chunk.size < extensible_format_size { fail Problem.bad_header }
    if not chunk[26..].starts_with(guid_ending) { fail Problem.unsupported }
    tag = chunk.load_le16(24)
  }

  if chunk.load_le16(2) != 2 { fail Problem.not_stereo }
  encoding = encoding_for(tag, chunk.load_le16(14)) else fail Problem.unsupported
  rate = SampleRate.of(chunk.load_le32(4)) else fail Problem.bad_header
  if chunk.load_le16(12) != encoding.frame_size { fail Problem.bad_header }
  Format { encoding, rate }
}

// Walks a file's chunks as far as its samples. `fetch(at, size)` returns that part of the file, or
// none if the file ends first.
pub fn find_layout<E>(file_size: Size, fetch: fn(Int, Int) -> List<u8>? fails E) -> Layout {
  claim never panics

  // Every frame that's reported is really in the file.
  claim if succeeds {
    result.offset + result.frames * result.format.encoding.frame_size <= file_size
  }

  riff = fetch(0, 12) else fail Problem.not_wav
  is_riff = riff.starts_with("RIFF") or riff.starts_with("RF64") or riff.starts_with("BW64")
  if not (is_riff and riff.ends_with("WAVE")) { fail Problem.not_wav }

  var at = 12, format: Format? = none, long_size: Size? = none
  while at <= file_size - 8 {
    header = fetch(at, 8) else fail Problem.cut_short
    size = Int(header.le32(4) else fail Problem.cut_short)
    body = at + 8
    if header.starts_with("fmt ") {
      chunk = fetch(body, min(size, extensible_format_size)) else fail Problem.cut_short
      format = parse_format(chunk)
    } else if header.starts_with("ds64") {
      chunk = fetch(body, min(size, 16)) else fail Problem.cut_short
      long_size = Size.of(chunk.le64(8) else fail Problem.bad_header) else fail Problem.cut_short
    } else if header.starts_with("data") {
      found = format else fail Problem.bad_header
      data_size = if size == unknown_size { long_size else (file_size - body) } else { size }
      if data_size > file_size - body { fail Problem.cut_short }

      // A recorder fills in the size when it stops, so one that crashed leaves 0.
      if data_size == 0 and body < file_size { fail Problem.unfinished }
      return Layout { format: found, offset: body, frames: data_size / found.encoding.frame_size }
    }

    at = body + size + size % 2  // A chunk is padded to an even size.
  }

  fail Problem.cut_short
}
