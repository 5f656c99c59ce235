import ./wav_files { chunk, format_body, riff, wav_file }

fn layout_in(file: [u8]) -> Layout {
  find_layout(file.size, (at, size) => file.slice(at, at + size).map(part => copy part))
}

fn zeros(size: Size) -> List<u8> { List.filled(size, u8(0)) }

test "each encoding is recognized, in a plain or an extensible header" {
  (tag, bits, encoding, frames) = each(
    (1, 16, Encoding.int16, 6),
    (1, 24, Encoding.int24, 4),
    (1, 32, Encoding.int32, 3),
    (3, 32, Encoding.float32, 3),
  )
  format = Format { encoding, rate: 8000 }
  plain = format_body(tag: u16(tag), bits: u16(bits))
  expect layout_in(wav_file(plain, zeros(24))) == Layout { format, offset: 44, frames }

  var extensible = format_body(tag: 0xfffe, bits: u16(bits))
  extensible.extend([22, 0, u8(bits), 0, 3, 0, 0, 0, u8(tag), 0])
  extensible.extend([0, 0, 0, 0, 0x10, 0, 0x80, 0, 0, 0xaa, 0, 0x38, 0x9b, 0x71])
  expect layout_in(wav_file(extensible, zeros(24))) == Layout { format, offset: 68, frames }
}

test "other chunks are skipped, with their padding, and part of a frame isn't counted" {
  file = riff(chunk("bext", "odd") + chunk("fmt ", format_body()) + chunk("data", zeros(9)))
  expect layout_in(file) is Layout { offset: 56, frames: 2, .. }
}

test "data of unknown size ends with the file, or where RF64 says" {
  rest = concat([chunk("fmt ", format_body()), "data", [0xff, 0xff, 0xff, 0xff], zeros(40)])
  expect layout_in(riff(rest)).frames == 10

  var sizes = zeros(28)
  sizes.store_le64(8, 12)
  expect layout_in(concat(["RF64....WAVE", chunk("ds64", sizes), rest])).frames == 3
}

test "a file that can't be used is refused with the reason" {
  expect layout_in("") fails Problem.not_wav
  expect layout_in("RIFF....AVI LIST") fails Problem.not_wav
  expect layout_in(wav_file(format_body(channels: 1), [])) fails Problem.not_stereo
  expect layout_in(wav_file(format_body(channels: 6), [])) fails Problem.not_stereo
  expect layout_in(wav_file(format_body(bits: 8), [])) fails Problem.unsupported
  expect layout_in(wav_file(format_body(tag: 85), [])) fails Problem.unsupported
  expect layout_in(wav_file(format_body(rate: 0), [])) fails Problem.bad_header
  expect layout_in(wav_file(format_body(tag: 0xfffe), [])) fails Problem.bad_header
  expect layout_in(riff(chunk("data", zeros(4)))) fails Problem.bad_header
}

test "a file that ends early is refused, wherever it ends" {
  file = wav_file(format_body(), zeros(8))
  expect layout_in(file[..each(12..52)]) fails Problem.cut_short
}

// Where a header gives the size of its sound. RF64 has two places, and the data chunk's own is the
// one that counts, unless it's unknown.
type Sizing = plain | rf64 | rf64_in_chunk

fn header_giving(size: u8, sizing: Sizing, ignored: u8) -> List<u8> {
  var sizes = zeros(28)
  sizes.store_le64(8, if sizing == :rf64 { size } else { ignored })
  var header = if sizing == :plain {
    riff([])
  } else {
    concat(["RF64....WAVE", chunk("ds64", sizes)])
  }

  header += concat([chunk("fmt ", format_body()), "data"])
  header.put_le32(if sizing == :rf64 { 0xffff_ffff } else { size })
  header
}

test "a size of 0 is only believed if the file ends there, and any other size is believed" (
  sizing: Sizing,
  size: u8,
  ignored: u8,
  rest: List<u8>,
) {
  expect layout_in(header_giving(0, sizing, ignored)).frames == 0
  for given in [0, size] {
    file = header_giving(given, sizing, ignored) + zeros(given) + rest
    frames: Int? = layout_in(file).frames catch problem {
      expect problem.message.contains("header")
      none
    }

    expect frames == if given == 0 and not rest.is_empty() { none } else { Int(given) / 4 }
  }
}
