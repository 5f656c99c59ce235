// Finds the blocks at which the stereo image changes and stays changed.
//
// Each block is a point, by its balance and its correlation. Single blocks of real sound scatter
// widely, so this looks for the cheapest way to describe them all as runs of a few fixed images.
// Each block costs its distance from its run's image, and each new run costs a penalty. That's the
// Viterbi algorithm, and it takes time in proportion to the recording's length.
import ./blocks { Blocks }
import ./measure { Energy }
import ./pcm { higher, lower }
import ./runs { Run }

// A point's coordinates go this far each way from zero.
const balance_reach = 1408
const correlation_reach = 500

const balance_spacing = 88  // About 1 dB near the center.
const correlation_spacing = 250

// A run pays for itself after about half a second of flipped polarity, or a second of a 6 dB gap.
const change_penalty = 10_000

type Coordinate = i16 where -2048 <= it < 2048
pub type Point { balance: Coordinate, correlation: Coordinate }

// A silent block has no image, and is passed over.
const silence = Point { balance: 0, correlation: -2048 }

pub fn Point.is_silent(self) -> Bool { @correlation == silence.correlation }

// Wide gaps in level are squeezed together, as they vary more and their exact size matters less.
fn balance_by_formula(energy: Energy) -> Int {
  (500.0 * (energy.balance() / 6.0).asinh()).to_int_clamped(-balance_reach, balance_reach)
}

// The formula takes two logarithms, so it's looked up instead. A balance of n or -n is for the
// ratios of the louder side to the other from `ratios[n]` up to the next.
const ratios: List<F64> = List.filled_by(balance_reach + 2, n => {
  if n == 0 { return 0.0 }
  if n > balance_reach { F64.infinity() } else { 10.0.pow(0.6 * (F64(n) / 500.0).sinh()) }
})

// Ratios from 1 up are put in buckets by their top bits, 512 to each doubling, which is fine enough
// that a bucket has at most two balances. This has the lower for each.
const bucket_shift = 52 - 9
const top_ratio = F64(1 << 17)

const lower_balances: List<u16> = List.filled_by(17 * 512 + 1, bucket => {
  ratio = F64.from_bits(1.0.bits() + (u64(bucket) << bucket_shift))
  u16(ratios.partition_point(each => each <= ratio) - 1)
})

inline fn balance_of(energy: Energy) -> Int {
  ratio = lower(higher(energy.left, energy.right) / lower(energy.left, energy.right), top_ratio)
  var size = Int(lower_balances[Int((ratio.bits() - 1.0.bits()) >> bucket_shift)])
  size += Int(ratio >= ratios[size + 1])

  // Right at a boundary, the formula's own rounding decides.
  if not (ratios[size] * (1.0 + 1e-9) < ratio < ratios[size + 1] * (1.0 - 1e-9)) {
    return balance_by_formula(energy)
  }

  size * (2 * Int(energy.left > energy.right) - 1)
}

fn point_of(energy: Energy) -> Point {
  if energy.is_silent() { return silence }

  correlation = F64(correlation_reach) * energy.correlation()
  Point {
    balance: i16(balance_of(energy)),
    correlation: i16(correlation.to_int_clamped(-correlation_reach, correlation_reach)),
  }
}

// Returns a point for each block.
pub fn points_of(blocks: Blocks) -> List<Point> {
  var points = List.filled(blocks.count(), silence)
  points.parallel_chunks(4096, (first, edit chunk) => {
    for at in 0..chunk.size { chunk[at] = point_of(blocks.energy(first + at)) }
  })

  points
}

fn grid() -> List<Point> {
  var points = List<Point>()
  for balance in -balance_reach..=balance_reach by balance_spacing {
    for correlation in -correlation_reach..=correlation_reach by correlation_spacing {
      points.push(Point { balance: i16(balance), correlation: i16(correlation) })
    }
  }

  points
}

const images: List<Point> = grid()

// The images are spread over rows of 16-bit lanes, and the spare lanes repeat the first few.
const lanes = 32
const rows = 6

type Rows<T> = [[T; lanes]; rows]

fn in_rows(coordinate: fn(Point) -> Coordinate) -> Rows<Coordinate> {
  var all: Rows<Coordinate> = [[0; lanes]; rows]
  for at in 0..rows * lanes {
    all[at / lanes][at % lanes] = coordinate(images[at % images.size])
  }

  all
}

const balances = in_rows(image => image.balance)
const correlations = in_rows(image => image.correlation)

// For each image, `costs` has how much worse the best description that ends with it is, and
// `starts` has where that one's last run starts.
//
// To fit in a lane, a start is a code, and codes are in the same order as the blocks that they
// stand for. Those under `first_new_code` are for blocks before the batch that's being taken in.
type Trellis { costs: Rows<u16> = [[0; lanes]; rows], starts: Rows<u16> = [[0; lanes]; rows] }

const first_new_code = rows * lanes
const largest_batch = 65_536 - first_new_code

// From the block `at` on, the best description's last run starts at `start`.
type Lead { at: Size, start: Size }

// Takes in a batch of points. The leads count from the start of the batch, and have codes.
simd fn Trellis.advance(edit self, points: [Point]) -> List<Lead> {
  require points.size <= largest_batch

  var costs = @costs, starts = @starts, leads = List<Lead>(), leader = -1
  for at, point in points {
    if point.is_silent() { continue }

    code = u16(first_new_code + at)
    var lows = [u16.max_value(); lanes]
    for row in 0..rows {
      for k in 0..lanes {
        distance = (point.balance - balances[row][k]).abs()
          + (point.correlation - correlations[row][k]).abs()
        starts[row][k] = if costs[row][k] > change_penalty { code } else { starts[row][k] }
        costs[row][k] = min(costs[row][k], change_penalty) + distance
        lows[k] = min(lows[k], costs[row][k])
      }
    }

    var lowest = u16.max_value(), earliest = [code; lanes]
    for k in 0..lanes { lowest = min(lowest, lows[k]) }
    for row in 0..rows {
      for k in 0..lanes {
        costs[row][k] = costs[row][k] -% lowest  // None is lower, so this never wraps.
        earliest[k] = if costs[row][k] == 0 {
          min(earliest[k], starts[row][k])
        } else {
          earliest[k]
        }
      }
    }

    var best = code
    for k in 0..lanes { best = min(best, earliest[k]) }
    if best != leader {
      leads.push(Lead { at, start: best })
      leader = best
    }
  }

  (@costs, @starts) = (costs, starts)
  leads
}

// `part` has to begin with sound.
fn leads_in(points: [Point], part: Run, batch_size: Size) -> List<Lead> {
  var trellis = Trellis {}, leads = List<Lead>()
  var earlier: List<Size> = [part.first]  // The blocks that the low codes stand for.
  for first in part.first..part.end by batch_size {
    for lead in trellis.advance(points[first..min(first + batch_size, part.end)]) {
      leads.push(Lead { at: first + lead.at, start: block_for(lead.start, earlier, first) })
    }

    if first + batch_size >= part.end { break }
    var in_use = trellis.starts.flat_map(row => copy row[..]).sorted()
    in_use.dedup()
    earlier = in_use.map(code => block_for(code, earlier, first))
    for edit row in trellis.starts {
      for edit code in row { code = u16(in_use.partition_point(other => other < code)) }
    }
  }

  leads
}

fn block_for(code: Size, earlier: [Size], batch_first: Size) -> Size {
  if code < first_new_code { earlier[code] } else { batch_first + code - first_new_code }
}

// Divides the sound in `part` into runs that each have a steady image, and begin and end with
// sound.
pub fn steady_runs(points: [Point], part: Run, batch_size: Size = largest_batch) -> List<Run> {
  start = part.first
    + (points[part.first..part.end].find_where(point => not point.is_silent()) else return [])
  leads = leads_in(points, Run { first: start, end: part.end }, batch_size)

  var runs = List<Run>(), end = part.end
  while end > start {
    while points[end - 1].is_silent() { end -= 1 }
    first = leads[leads.partition_point(lead => lead.at < end) - 1].start
    runs.push(Run { first, end })
    end = first
  }

  runs.reverse()
  runs
}
