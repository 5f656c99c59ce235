// Builds WAV files and their layouts, for other tests.
import ./pcm { Encoding }
import ./wav { Format, Layout, SampleRate }

pub fn chunk(name: Str, body: [u8]) -> List<u8> {
  var out = copy name.bytes
  out.put_le32(u32(body.size))
  out.extend(body)
  if body.size % 2 == 1 { out.push(0) }
  out
}

pub fn format_body(tag: u16 = 1, channels: u16 = 2, bits: u16 = 16, rate: u32 = 8000) -> List<u8> {
  frame_size = channels * bits / 8
  var out = List<u8>()
  out.put_le16(tag)
  out.put_le16(channels)
  out.put_le32(rate)
  out.put_le32(rate * frame_size)
  out.put_le16(frame_size)
  out.put_le16(bits)
  out
}

pub fn format_of(encoding: Encoding, rate: u32 = 8000) -> List<u8> {
  tag: u16 = if encoding == :float32 { 3 } else { 1 }
  format_body(tag: tag, bits: u16(4 * encoding.frame_size), rate: rate)
}

pub fn riff(chunks: [u8]) -> List<u8> { chunk("RIFF", concat(["WAVE", chunks])) }

pub fn wav_file(format: [u8], samples: [u8]) -> List<u8> {
  riff(chunk("fmt ", format) + chunk("data", samples))
}

// The layout of a 16-bit file with a plain header. At the default rate, a block is 100 ms.
pub fn layout_of(frames: Size, rate: SampleRate = 1600) -> Layout {
  Layout { format: Format { encoding: :int16, rate }, offset: 44, frames }
}
