// Finds where the two sides clearly rise and fall together, as a sum and its difference do.
//
// Noise on the right is as unrelated to the left as a difference is, and may be as far below it.
// Only how its level moves tells the two apart.
import parallel
import sorted
import ./blocks { Blocks }
import ./diagnosis { Fault }
import ./measure { Side, faintest_power }
import ./moments
import ./runs { Run }

// The least standard deviation of each side's level in decibels, and the least correlation of the
// two levels.
type Likeness { deviation: F64, correlation: F64 }

const clear = Likeness { deviation: 1.5, correlation: 0.4 }

// Every window has to show this much. It's low, since music's parts often go their own ways.
const slight = Likeness { deviation: 0.5, correlation: 0.05 }
const window_seconds = 4.0

// A block's two levels, in decibels.
type Levels { at: Size, left: F32, right: F32 }

fn levels_at(blocks: Blocks, at: Size) -> Levels {
  energy = blocks.energy(at)
  Levels {
    at,
    left: F32(measure.decibels(max(energy.level(:left), faintest_power))),
    right: F32(measure.decibels(max(energy.level(:right), faintest_power))),
  }
}

// Returns the levels of each block in a passage that's neither silent nor in a loud moment. It's
// quickest to work them all out on the cores, and then close up the gaps.
fn usual_levels(blocks: Blocks, passage: Run) -> List<Levels> {
  var levels = parallel.filled_by(passage.count(), at => levels_at(blocks, passage.first + at))
  var kept: Size = 0
  for run in passage.without(moments.loud_runs(Side.all, blocks, passage)) {
    blocks.each_sounding(run, (at, _) => {
      levels[kept] = levels[at - passage.first]
      kept += 1
    })
  }

  levels.truncate(kept)
  levels
}

type Sums {
  count: F64 = 0.0,
  left: F64 = 0.0,
  right: F64 = 0.0,
  left_squares: F64 = 0.0,
  right_squares: F64 = 0.0,
  products: F64 = 0.0,
}

// A weight of -1 takes those levels out again.
fn Sums.add(edit self, levels: Levels, weight: F64 = 1.0) {
  (left, right) = (F64(levels.left), F64(levels.right))
  @count += weight
  @left += weight * left
  @right += weight * right
  @left_squares += weight * left * left
  @right_squares += weight * right * right
  @products += weight * left * right
}

fn Sums.show(self, least: Likeness) -> Bool {
  left = @left_squares - @left * @left / @count
  right = @right_squares - @right * @right / @count
  cross = @products - @left * @right / @count
  min(left, right) >= @count * least.deviation * least.deviation
    and cross >= least.correlation * (left * right).sqrt()
}

// Returns the values that a tenth of them are below, and a tenth above.
fn usual_range(levels: [Levels], on_side: fn(Levels) -> F32) -> (F32, F32) {
  var all = levels.map(on_side)
  (low, high) = (all.size / 10, all.size - 1 - all.size / 10)
  sorted.select_nth(edit all, low, (a, b) => a < b)
  lowest = all[low]
  sorted.select_nth(edit all, high, (a, b) => a < b)
  (lowest, all[high])
}

// The extremes are held to the usual range, or one shared knock or fade would outweigh the rest.
fn clearly_move_together(levels: [Levels]) -> Bool {
  (left, right) = (usual_range(levels, each => each.left), usual_range(levels, each => each.right))
  var sums = Sums {}
  for each in levels {
    sums.add(Levels {
      ..each,
      left: each.left.clamp(left.0, left.1),
      right: each.right.clamp(right.0, right.1),
    })
  }

  sums.show(clear)
}

// Returns what's left of `levels`, as ranges of its positions, without each window that doesn't
// even show a slight likeness.
fn between_unlike_windows(levels: [Levels], window: Int) -> List<(Int, Int)> {
  var ranges = List<(Int, Int)>(), first = 0, sums = Sums {}
  for at, each in levels {
    start = at + 1 - window
    sums.add(each)
    if start > 0 { sums.add(levels[start - 1], -1.0) }
    if start < 0 or sums.show(slight) { continue }

    if first < start { ranges.push((first, start)) }
    first = at + 1
  }

  if first < levels.size { ranges.push((first, levels.size)) }
  ranges
}

// Returns the parts of a passage in which the sides rise and fall together, in order. Each begins
// and ends with sound, and neither silence nor a rare, loud moment is evidence either way.
pub fn find(blocks: Blocks, passage: Run) -> List<Run> {
  levels = usual_levels(blocks, passage)
  window = blocks.count_for(window_seconds)
  var runs = List<Run>()
  for (first, end) in between_unlike_windows(levels, window) {
    run = Run {
      first: if first == 0 { passage.first } else { levels[first].at },
      end: if end == levels.size { passage.end } else { levels[end - 1].at + 1 },
    }

    is_enough = blocks.sound_seconds(run) >= Fault.sum_difference.seconds_needed
    if is_enough and clearly_move_together(levels[first..end]) { runs.push(run) }
  }

  runs
}
