// Finds the blocks at which the stereo image changes and stays changed.
//
// Each block is a point, by its balance and its correlation. Single blocks of real sound scatter
// widely, so this looks for the cheapest way to describe them all as runs of a few fixed images.
// Each block costs its distance from its run's image, and each new run costs a penalty. That's the
// Viterbi algorithm, and it takes time in proportion to the recording's length.
import ./blocks { Run }
import ./measure { Energy }

// A point's coordinates go this far each way from zero.
const balance_reach = 1408
const correlation_reach = 500

const balance_spacing = 88  // About 1 dB near the center.
const correlation_spacing = 250

// A run pays for itself after about half a second of flipped polarity, or a second of a 6 dB gap.
const change_penalty = 10_000

data Point { balance: i16, correlation: i16 }

// Wide gaps in level are squeezed together, as they vary more and their exact size matters less.
fn point_of(energy: Energy) -> Point {
  balance = 500.0 * (energy.balance() / 6.0).asinh()
  correlation = F64(correlation_reach) * energy.correlation()
  Point {
    balance: i16(balance.to_int_clamped(-balance_reach, balance_reach)),
    correlation: i16(correlation.to_int_clamped(-correlation_reach, correlation_reach)),
  }
}

fn grid() -> List<Point> {
  var points = List<Point>()
  for balance in -balance_reach..=balance_reach by balance_spacing {
    for correlation in -correlation_reach..=correlation_reach by correlation_spacing {
      points.push(Point { balance: i16(balance), correlation: i16(correlation) })
    }
  }

  points
}

const images: List<Point> = grid()

inline fn distance(a: Point, b: Point) -> i32 {
  i32((i32(a.balance) - i32(b.balance)).abs() + (i32(a.correlation) - i32(b.correlation)).abs())
}

// Takes in the point at index `at`, and returns where the best description's last run now starts.
// For each image, `costs` has how much worse the best description that ends with it is, and
// `starts` has where that one's last run starts.
simd fn advance(edit costs: [i32], edit starts: [i32], point: Point, at: i32) -> i32 {
  require costs.size == images.size, starts.size == images.size

  // No cost exceeds the penalty plus one distance, so nothing here wraps.
  var lowest = i32.max_value()
  for i in 0..costs.size {
    starts[i] = if costs[i] > change_penalty { at } else { starts[i] }
    costs[i] = min(costs[i], change_penalty) +% distance(point, images[i])
    lowest = min(lowest, costs[i])
  }

  var best_start = at
  for i in 0..costs.size {
    costs[i] = costs[i] -% lowest
    best_start = min(best_start, if costs[i] == 0 { starts[i] } else { at })
  }

  best_start
}

fn cheapest_runs(points: [Point]) -> List<Run> {
  var costs = List.filled(images.size, i32(0)), starts = List.filled(images.size, i32(0))
  var best_starts = List<i32>()
  for at, point in points {
    best_starts.push(advance(edit costs, edit starts, point, i32(at)))
  }

  var runs = List<Run>(), end = points.size
  while end > 0 {
    first = Int(best_starts[end - 1])
    runs.push(Run { first, end })
    end = first
  }

  runs.reverse()
  runs
}

// Divides blocks, none of which is silent, into runs that each have a steady image.
pub fn steady_runs(energies: [Energy]) -> List<Run> { cheapest_runs(energies.map(point_of)) }
