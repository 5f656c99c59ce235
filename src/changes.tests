fn blocks(count: Size, right: F64, correlation: F64) -> List<Energy> {
  List.filled(count, Energy { frames: 1, left: 1.0, right, cross: correlation * right.sqrt() })
}

fn ends(energies: [Energy]) -> List<Int> { steady_runs(energies).map(run => run.end) }

test "a lasting change is found at its exact block" {
  healthy = blocks(100, 1.0, 0.9)
  (right, correlation) = each((1.0, -0.9), (0.25, 0.9), (0.0, 0.0), (0.1, 0.0))
  expect ends(healthy + blocks(77, right, correlation) + healthy) == [100, 177, 277]
}

test "a passing change isn't one" {
  healthy = blocks(100, 1.0, 0.9)
  expect ends(healthy + blocks(5, 1.0, -0.9) + healthy) == [205]
  expect ends([]) == []
}

fn run_cost(points: [Point]) -> Int {
  costs = images.map(image => points.sum(point => Int(distance(point, image))))
  change_penalty + (costs.min() else panic("there are images"))
}

// Tries every way to divide the points at multiples of `step`.
fn lowest_cost(points: [Point], step: Int) -> Int {
  var lowest = run_cost(points)
  for cut in step..points.size by step {
    lowest = min(lowest, run_cost(points[..cut]) + lowest_cost(points[cut..], step))
  }

  lowest
}

test "the runs cover every point, and no other division is cheaper" (corners: [(u8, u8); 3]) {
  var points = List<Point>()
  for (x, y) in corners {
    point = Point { balance: i16(x % 5) * 700 - 1400, correlation: i16(y % 3) * 480 - 480 }
    points.grow_by(7, point)
  }

  runs = cheapest_runs(points)
  expect runs.flat_map(run => copy points[run.first..run.end]) == points
  expect runs.sum(run => run_cost(points[run.first..run.end])) == lowest_cost(points, 7)
}
