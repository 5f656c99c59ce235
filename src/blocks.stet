// Every block of a recording, in as little memory as holds its measurements exactly.
import ./measure { Block, Energy, Offsets, Peaks, Side }
import ./pcm { Encoding }
import ./runs { Run }

// The rest of an energy follows from these.
type Sums { left: F64, right: F64, cross: F64 }

// An F32 holds any sample of up to 24 bits, and the sum of any two. It holds a float sample too,
// but not the sum of two.
type FloatPeaks { left: F32, right: F32, sum: F64, difference: F64 }
type PeakList = narrow(List<[F32; 4]>) | floats(List<FloatPeaks>) | wide(List<Peaks>)

// Every block has as many frames as the first, apart from the last.
pub type Blocks {
  pub readonly block_seconds: F64,
  sums: List<Sums> = [],
  all_peaks: PeakList,
  offsets: List<Offsets> = [],
  frames: Int = 0,
  last_frames: Int = 0,
}
  claim @sums.size == @offsets.size
  claim @sums.size == match @all_peaks {
    :narrow(list) => list.size
    :floats(list) => list.size
    :wide(list) => list.size
  }

// Returns no blocks, but room for `count` that were measured in this encoding.
pub fn Blocks.new(encoding: Encoding, block_seconds: F64, count: Size) -> Blocks {
  var blocks = Blocks {
    block_seconds,
    all_peaks: match encoding {
      :int16 | :int24 => :narrow([])
      :float32 => :floats([])
      :int32 => :wide([])
    },
  }

  blocks.sums.reserve(count)
  blocks.offsets.reserve(count)
  match edit blocks.all_peaks {
    :narrow(list) => list.reserve(count)
    :floats(list) => list.reserve(count)
    :wide(list) => list.reserve(count)
  }

  blocks
}

pub fn Blocks.push(edit self, block: Block) {
  require @last_frames == @frames

  Block { energy, peaks, offsets } = block
  if @sums.is_empty() { @frames = energy.frames }
  @last_frames = energy.frames
  @sums.push(Sums { left: energy.left, right: energy.right, cross: energy.cross })
  @offsets.push(offsets)

  Peaks { left, right, sum, difference } = peaks
  match edit @all_peaks {
    :narrow(list) => list.push([F32(left), F32(right), F32(sum), F32(difference)])
    :floats(list) => list.push(FloatPeaks { left: F32(left), right: F32(right), sum, difference })
    :wide(list) => list.push(peaks)
  }
}

pub inline fn Blocks.count(self) -> Size { @sums.size }

pub fn Blocks.all(self) -> Run { Run { first: 0, end: @count() } }

// How long so many blocks last.
pub inline fn Blocks.seconds(self, count: Int) -> F64 { F64(count) * @block_seconds }

// The fewest blocks that last so long.
pub fn Blocks.count_for(self, seconds: F64) -> Int {
  (seconds / @block_seconds).ceil().to_int() else panic("a block takes some time")
}

pub inline fn Blocks.energy(self, at: Int) -> Energy {
  Sums { left, right, cross } = @sums[at]
  frames = if at == @count() - 1 { @last_frames } else { @frames }
  Energy { frames, left, right, cross, together: (left * right).sqrt() }
}

pub inline fn Blocks.peaks(self, at: Int) -> Peaks {
  match @all_peaks {
    :narrow(list) => {
      four = list[at]
      Peaks { left: F64(four[0]), right: F64(four[1]), sum: F64(four[2]), difference: F64(four[3]) }
    }
    :floats(list) => {
      FloatPeaks { left, right, sum, difference } = list[at]
      Peaks { left: F64(left), right: F64(right), sum, difference }
    }
    :wide(list) => list[at]
  }
}

pub fn Blocks.block(self, at: Int) -> Block {
  Block { energy: @energy(at), peaks: @peaks(at), offsets: @offsets[at] }
}

pub fn Blocks.list(self, part: Run) -> List<Block> {
  List.filled_by(part.end - part.first, at => @block(part.first + at))
}

pub fn Blocks.total(self, part: Run) -> Energy {
  var sum = Energy {}
  for at in part.first..part.end { sum.add(@energy(at)) }
  sum
}

// Returns the total of the blocks in `part` that aren't silent, and how many they are.
pub fn Blocks.sound(self, part: Run) -> (Energy, Int) {
  var sum = Energy {}, count = 0
  for at in part.first..part.end {
    if @energy(at).is_silent() { continue }
    sum.add(@energy(at))
    count += 1
  }

  (sum, count)
}

pub fn Blocks.sound_seconds(self, part: Run) -> F64 { @seconds(@sound(part).1) }

// Divides `part` wherever `marks` changes, into runs that begin and end with sound. There's a mark
// for each of its blocks.
pub fn Blocks.split(self, part: Run, marks: [Bool]) -> List<Run> {
  require marks.size == part.end - part.first
  claim every run in result {
    part.first <= run.first < run.end <= part.end
      and every at in run.first..run.end { marks[at - part.first] == marks[run.first - part.first] }
  }

  var runs = List<Run>(), is_open = false
  for at in part.first..part.end {
    invariant every run in runs {
      part.first <= run.first < run.end <= at and every each in run.first..run.end {
        marks[each - part.first] == marks[run.first - part.first]
      }
    }

    invariant if is_open {
      runs.size > 0 and every each in runs[runs.size - 1].first..at {
        marks[each - part.first] == marks[runs[runs.size - 1].first - part.first]
      }
    }

    if is_open and marks[at - part.first] != marks[at - part.first - 1] { is_open = false }
    if @energy(at).is_silent() { continue }
    if not is_open { runs.push(Run { first: at, end: at + 1 }) }
    runs[runs.size - 1].end = at + 1
    is_open = true
  }

  runs
}

// The mean of one side's samples in `part`.
pub fn Blocks.offset(self, side: Side, part: Run) -> F64 {
  var sum = 0.0, frames = 0.0
  for at in part.first..part.end {
    (offsets, size) = (@offsets[at], F64(@energy(at).frames))
    sum += size * F64(if side == :left { offsets.left } else { offsets.right })
    frames += size
  }

  sum / frames
}
