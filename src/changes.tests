import ./measurements { energy_with }

fn alike(count: Size, right: F64, correlation: F64) -> List<Energy> {
  List.filled(count, energy_with(1.0, right, correlation))
}

fn cheapest_runs(points: [Point]) -> List<Run> {
  steady_runs(points, Run { first: 0, end: points.size })
}

fn ends(energies: [Energy]) -> List<Int> {
  cheapest_runs(energies.map(point_of)).map(run => run.end)
}

test "a lasting change is found at its exact block" {
  healthy = alike(100, 1.0, 0.9)
  (right, correlation) = each((1.0, -0.9), (0.25, 0.9), (0.0, 0.0), (0.1, 0.0))
  expect ends(healthy + alike(77, right, correlation) + healthy) == [100, 177, 277]
}

test "a passing change isn't one" {
  healthy = alike(100, 1.0, 0.9)
  expect ends(healthy + alike(5, 1.0, -0.9) + healthy) == [205]
  expect ends([]) == []
}

fn distance(a: Point, b: Point) -> Int {
  (Int(a.balance) - Int(b.balance)).abs() + (Int(a.correlation) - Int(b.correlation)).abs()
}

fn run_cost(points: [Point]) -> Int {
  costs = images.map(image => points.sum(point => distance(point, image)))
  change_penalty + (costs.min() else panic("there are images"))
}

// Tries every way to divide the points at multiples of `step`.
fn lowest_cost(points: [Point], step: Int) -> Int {
  var lowest = run_cost(points)
  for cut in step..points.size by step {
    lowest = min(lowest, run_cost(points[..cut]) + lowest_cost(points[cut..], step))
  }

  lowest
}

test "the runs cover every point, and no other division is cheaper" (corners: [(u8, u8); 3]) {
  var points = List<Point>()
  for (x, y) in corners {
    point = Point { balance: i16(x % 5) * 700 - 1400, correlation: i16(y % 3) * 480 - 480 }
    points.grow_by(7, point)
  }

  runs = cheapest_runs(points)
  expect runs.flat_map(run => copy points[run.first..run.end]) == points
  expect runs.sum(run => run_cost(points[run.first..run.end])) == lowest_cost(points, 7)
}

// The plain version drops the silent points first, and keeps whole numbers for every one that's
// left.
fn plain_runs(points: [Point], part: Run) -> List<Run> {
  var positions = List<Size>(), best_starts = List<Int>()
  var costs = List.filled(images.size, 0), starts = List.filled(images.size, 0)
  for position in part.first..part.end {
    if points[position] == silence { continue }
    at = positions.size
    positions.push(position)
    for i, image in images {
      if costs[i] > change_penalty { (costs[i], starts[i]) = (change_penalty, at) }
      costs[i] += distance(points[position], image)
    }

    lowest = costs.min() else panic("there are images")
    var best_start = at
    for i in 0..images.size {
      costs[i] -= lowest
      if costs[i] == 0 { best_start = min(best_start, starts[i]) }
    }

    best_starts.push(best_start)
  }

  var runs = List<Run>(), end = positions.size
  while end > 0 {
    first = best_starts[end - 1]
    runs.insert(0, Run { first: positions[first], end: positions[end - 1] + 1 })
    end = first
  }

  runs
}

type BatchSize = Int where 1 <= it <= 100

test "the runs are exactly the plain version's, even where descriptions tie" (
  parts: [(u8, u8, u8); 6],
  skipped: u8,
  batch_size: BatchSize,
) {
  // These lie on the images and halfway between them, and some distances divide the penalty.
  var points = List<Point>()
  for (x, y, count) in parts {
    balance = if x < 128 { 0 } else { i16(x % 65) * 44 - 1408 }
    point = Point { balance, correlation: i16(y % 9) * 125 - 500 }
    points.grow_by(count % 25, if count > 200 { silence } else { point })
  }

  part = Run { first: min(Int(skipped % 4), points.size), end: points.size }
  expect steady_runs(points, part, batch_size) == plain_runs(points, part)
}

test "changes are found at the ends of a full batch, and long after it" {
  (same, flipped) =
    (Point { balance: 0, correlation: 500 }, Point { balance: 0, correlation: -500 })
  var points = List.filled(2 * largest_batch + 100, silence)
  change = largest_batch + each(-1, 0)
  points[..20].fill(same)
  points[change - 20..change].fill(same)
  points[change..change + 20].fill(flipped)
  points[points.size - 1] = flipped
  expect cheapest_runs(points)
    == [Run { first: 0, end: change }, Run { first: change, end: points.size }]
}

fn check_balance(ratio: F64) {
  for (left, right) in [(ratio * 0.3, 0.3), (0.7, ratio * 0.7)] {
    energy = energy_with(left, right)
    expect balance_of(energy) == balance_by_formula(energy)
  }
}

test "the balance that's looked up is the formula's, at every boundary and on both sides of it" {
  for boundary in ratios[1..balance_reach + 1] {
    for nudge in [-2e-9, -2e-16, 0.0, 3e-16, 2e-9] { check_balance(boundary * (1.0 + nudge)) }
  }

  for ratio in [0.0, 1e-300, 1.0, top_ratio, 1e300] { check_balance(ratio) }
}

test "the balance that's looked up is the formula's at any ratio" (doublings: u8, fraction: u16) {
  check_balance(2.0.pow(F64(doublings % 20) + F64(fraction) / 65536.0))
}
