import ./channels { Channels }

test "blocks come back exactly as they were measured" (encoding: Encoding, frames: List<[u8; 8]>) {
  // The largest sum and difference come first.
  lowest: List<u8> = List.filled(encoding.frame_size / 2 - 1, u8(0)) + [0x80]
  highest: List<u8> = List.filled(encoding.frame_size / 2 - 1, u8(0xff)) + [0x7e]
  bytes = concat([
    lowest,
    lowest,
    lowest,
    highest,
    frames.flat_map(frame => copy frame[..encoding.frame_size]),
  ])

  var blocks = Blocks(encoding, 0.02, 0), measured = List<Block>()
  for piece in bytes.chunks(3 * encoding.frame_size) {
    block = measure.block(encoding, piece) catch _ { continue }
    blocks.push(block)
    measured.push(block)
  }

  expect blocks.list(blocks.all()) == measured
  expect blocks.total(blocks.all()) == measure.total(measured.map(block => block.energy))
}

test "an offset is the mean of the samples, though the last block is short" {
  var blocks = Blocks(:int16, 0.02, 2)
  for frames in [List.filled(3, 0.5), List.filled(1, -0.25)] {
    blocks.push(Channels { left: frames, right: frames.map(x => -x / 2.0) }.measured())
  }

  expect blocks.offset(:left, blocks.all()) == 0.3125
  expect blocks.offset(:right, Run { first: 1, end: 2 }) == 0.125
}

test "a time takes as many blocks as cover it" {
  blocks = Blocks(:int16, 0.125, 0)
  expect blocks.seconds(4) == 0.5 and blocks.count_for(0.5) == 4 and blocks.count_for(0.51) == 5
}
