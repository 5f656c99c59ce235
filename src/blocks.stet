// Every block of a recording, in as little memory as holds its measurements exactly.
import ./measure { Block, Energy, Offsets, Peaks, Side }
import ./pcm { Encoding }
import ./runs { Piece, Run }

// The rest of an energy follows from these.
type Sums { left: F64, right: F64, cross: F64 }

// An F32 holds any sample of up to 24 bits, and the sum of any two. It holds a float sample too,
// but not the sum of two.
type FloatPeaks { left: F32, right: F32, sum: F64, difference: F64 }
type PeakList = narrow(List<[F32; 4]>) | floats(List<FloatPeaks>) | wide(List<Peaks>)

// Every block has as many frames as the first, apart from the last.
pub type Blocks {
  pub readonly block_seconds: F64,
  sums: List<Sums> = [],
  all_peaks: PeakList,
  offsets: List<Offsets> = [],
  frames: Int = 0,
  last_frames: Int = 0,
}
  claim @sums.size == @offsets.size
  claim @sums.size == match @all_peaks {
    :narrow(list) => list.size
    :floats(list) => list.size
    :wide(list) => list.size
  }

// Returns no blocks, but room for `count` that were measured in this encoding.
pub fn Blocks.new(encoding: Encoding, block_seconds: F64, count: Size) -> Blocks {
  var blocks = Blocks {
    block_seconds,
    all_peaks: match encoding {
      :int16 | :int24 => :narrow([])
      :float32 => :floats([])
      :int32 => :wide([])
    },
  }

  blocks.sums.reserve(count)
  blocks.offsets.reserve(count)
  match edit blocks.all_peaks {
    :narrow(list) => list.reserve(count)
    :floats(list) => list.reserve(count)
    :wide(list) => list.reserve(count)
  }

  blocks
}

pub fn Blocks.push(edit self, block: Block) {
  require @last_frames == @frames

  Block { energy, peaks, offsets } = block
  if @sums.is_empty() { @frames = energy.frames }
  @last_frames = energy.frames
  @sums.push(Sums { left: energy.left, right: energy.right, cross: energy.cross })
  @offsets.push(offsets)

  Peaks { left, right, sum, difference } = peaks
  match edit @all_peaks {
    :narrow(list) => list.push([F32(left), F32(right), F32(sum), F32(difference)])
    :floats(list) => list.push(FloatPeaks { left: F32(left), right: F32(right), sum, difference })
    :wide(list) => list.push(peaks)
  }
}

pub inline fn Blocks.count(self) -> Size { @sums.size }

pub fn Blocks.all(self) -> Run { Run { first: 0, end: @count() } }

// How long so many blocks last.
pub inline fn Blocks.seconds(self, count: Int) -> F64 { F64(count) * @block_seconds }

// The fewest blocks that last so long.
pub fn Blocks.count_for(self, seconds: F64) -> Int {
  (seconds / @block_seconds).ceil().to_int() else panic("a block takes some time")
}

pub inline fn Blocks.energy(self, at: Int) -> Energy {
  Sums { left, right, cross } = @sums[at]
  frames = if at == @count() - 1 { @last_frames } else { @frames }
  Energy { frames, left, right, cross, together: (left * right).sqrt() }
}

pub inline fn Blocks.peaks(self, at: Int) -> Peaks {
  match @all_peaks {
    :narrow(list) => {
      four = list[at]
      Peaks { left: F64(four[0]), right: F64(four[1]), sum: F64(four[2]), difference: F64(four[3]) }
    }
    :floats(list) => {
      FloatPeaks { left, right, sum, difference } = list[at]
      Peaks { left: F64(left), right: F64(right), sum, difference }
    }
    :wide(list) => list[at]
  }
}

pub fn Blocks.block(self, at: Int) -> Block {
  Block { energy: @energy(at), peaks: @peaks(at), offsets: @offsets[at] }
}

pub fn Blocks.list(self, part: Run) -> List<Block> {
  List.filled_by(part.end - part.first, at => @block(part.first + at))
}

pub fn Blocks.total(self, part: Run) -> Energy {
  var sum = Energy {}
  for at in part.first..part.end { sum.add(@energy(at)) }
  sum
}

// Passes on the number of each block in `part` that isn't silent, and its energy.
pub inline fn Blocks.each_sounding(self, part: Run, handle: fn(Size, Energy)) {
  for at in part.first..part.end {
    energy = @energy(at)
    if not energy.is_silent() { handle(at, energy) }
  }
}

// Returns the total of the blocks in `part` that aren't silent, and how many they are.
pub fn Blocks.sound(self, part: Run) -> (Energy, Int) {
  var sum = Energy {}, count = 0
  for at in part.first..part.end {
    if @energy(at).is_silent() { continue }
    sum.add(@energy(at))
    count += 1
  }

  (sum, count)
}

pub fn Blocks.sound_seconds(self, part: Run) -> F64 { @seconds(@sound(part).1) }

// Returns `part` without any silence at its ends, or none if it's all silent.
pub fn Blocks.trimmed(self, part: Run) -> Run? {
  claim if result is some(sound) { part.first <= sound.first and sound.end <= part.end }

  var sound = part
  while sound.first < sound.end and @energy(sound.first).is_silent() { sound.first += 1 }
  if sound.first == sound.end { return none }
  while @energy(sound.end - 1).is_silent() { sound.end -= 1 }
  sound
}

// Cuts `part` at `runs`. If any of them is in it, the silence at each piece's ends is left out.
pub fn Blocks.cut_sound(self, part: Run, runs: [Run]) -> List<Piece> {
  claim every piece in result { piece.is_cut_from(part, runs) }

  pieces = part.cut(runs)
  if not pieces.any(piece => piece.is_inside) { return pieces }
  pieces.filter_map(piece => Piece { ..piece, run: try @trimmed(piece.run) })
}

// The mean of one side's samples in `part`.
pub fn Blocks.offset(self, side: Side, part: Run) -> F64 {
  var sum = 0.0, frames = 0.0
  for at in part.first..part.end {
    (offsets, size) = (@offsets[at], F64(@energy(at).frames))
    sum += size * F64(if side == :left { offsets.left } else { offsets.right })
    frames += size
  }

  sum / frames
}
