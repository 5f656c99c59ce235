// The plain version of a whole repair, from the findings to the samples. It follows README.md and
// NOTES.md a block at a time, and shares none of the program's planning or mixing.
import ./channels { Channels }
import ./repair { Repair }
import ./diagnosis { Fault }
import ./measure { Energy }
import ./pcm { Encoding }
import ./plain
import ./stretch { Stretch }

// How much of the left and the right go into the left, and then into the right.
type Weights = [F64; 4]

const as_recorded: Weights = [1.0, 0.0, 0.0, 1.0]

fn weights_for(fault: Fault, energy: Energy) -> Weights {
  is_right_weak = energy.right < energy.left
  (left_gain, right_gain) = if is_right_weak {
    (1.0, (energy.left / energy.right).sqrt())
  } else {
    ((energy.right / energy.left).sqrt(), 1.0)
  }

  match fault {
    :flipped => [1.0, 0.0, 0.0, -1.0]
    :dead_side => if is_right_weak { [1.0, 0.0, 1.0, 0.0] } else { [0.0, 1.0, 0.0, 1.0] }
    :uneven => [left_gain, 0.0, 0.0, right_gain]
    :flipped_and_uneven => [left_gain, 0.0, 0.0, -right_gain]
    :sum_difference => [1.0, 1.0, 1.0, -1.0]
  }
}

// What a repair that the editor asked for makes of one frame.
fn decided_frame(repair: Repair, left: F64, right: F64) -> (F64, F64) {
  match repair {
    :invert(side) => if side == :left { (-left, right) } else { (left, -right) }
    :raise(raise) => if raise.side == :left {
      (left * raise.gain, right)
    } else {
      (left, right * raise.gain)
    }
    :invert_and_raise(side, raise) => {
      inverted = decided_frame(:invert(side), left, right)
      decided_frame(:raise(raise), inverted.0, inverted.1)
    }
    :copy_from(side) => if side == :left { (left, left) } else { (right, right) }
    :swap_sides => (right, left)
    :decode(:left) => (left + right, left - right)
    :decode(:right) => decided_frame(:decode(:left), right, left)
  }
}

fn decided_weights(repair: Repair) -> Weights {
  (of_left, of_right) = (decided_frame(repair, 1.0, 0.0), decided_frame(repair, 0.0, 1.0))
  [of_left.0, of_right.0, of_left.1, of_right.1]
}

// Whether a side has more in a silent block, or much less, than in the dead blocks nearby.
fn is_alive(block: Channels, is_right: Bool, nearby: [Channels]) -> Bool {
  (level, peak) = level_and_peak(block, is_right)
  dead = nearby
    .filter(each => min(level_and_peak(each, false).0, level_and_peak(each, true).0) <= 1e-6)
    .map(each => level_and_peak(each, is_right))
  is_like_them = dead.any(each => level <= 1.2 * each.0)
    and dead.any(each => peak <= 1.2 * each.1)
    and dead.any(each => each.0 <= 1.2 * max(level, 1e-6))
  level > 0.0 and not is_like_them
}

fn level_and_peak(block: Channels, is_right: Bool) -> (F64, F64) {
  (energy, peaks) = (block.measured().energy, block.measured().peaks)
  (power, peak) = if is_right { (energy.right, peaks.right) } else { (energy.left, peaks.left) }
  (power / F64(energy.frames), peak)
}

type Role = kept | silent | repaired(Weights)

fn roles_of(stretches: [Stretch], spans: [Stretch], blocks: [Channels]) -> List<Role> {
  var roles = List.filled(blocks.size, Role.kept)
  for stretch in stretches + spans {
    role: Role = match stretch.finding {
      :healthy | :uncertain(_, _) | :decided(:keep) => :kept
      :silent => :silent
      :certain(fault) => :repaired(weights_for(fault, stretch.energy))
      :decided(:repair(repair)) => :repaired(decided_weights(repair))
    }

    for at in stretch.first..stretch.end { roles[at] = role }
  }

  for stretch in stretches {
    if stretch.finding != :certain(:dead_side) { continue }
    (dead, is_right) =
      (blocks[stretch.first..stretch.end], stretch.energy.right < stretch.energy.left)
    for (at, beside, nearby) in [
      (stretch.first - 1, stretch.first, dead.first_items(25)),
      (stretch.end, Size(stretch.end - 1), dead.last_items(25)),
    ] {
      if spans.any(span => span.first <= beside < span.end) { continue }
      if roles.get(at) == :silent and is_alive(blocks[at], is_right, nearby) { roles[at] = :kept }
    }
  }

  roles
}

// Two weights meet halfway, unless that would be a higher raise than one of them makes.
fn meeting(a: F64, b: F64) -> F64 {
  halfway = (a + b) / 2.0
  size = min(halfway.abs(), min(max(a.abs(), 1.0), max(b.abs(), 1.0)))
  if halfway < 0.0 { -size } else { size }
}

fn aim_between(before: Role, after: Role) -> Weights? {
  match (before, after) {
    (:repaired(a), :repaired(b)) => [
      meeting(a[0], b[0]),
      meeting(a[1], b[1]),
      meeting(a[2], b[2]),
      meeting(a[3], b[3]),
    ]
    (:repaired(only), :silent) | (:silent, :repaired(only)) => only
    else => none
  }
}

// The most that two weights could make of a block, going by its peaks. What they have in common
// meets the peak of the sum or the difference, and the rest meets one side's.
fn reach(of_left: F64, of_right: F64, block: Channels) -> F64 {
  peaks = block.measured().peaks
  both = if of_left * of_right > 0.0 { peaks.sum } else { peaks.difference }
  (left, right) = (of_left.abs(), of_right.abs())
  if left > right {
    right * both + (left - right) * peaks.left
  } else {
    left * both + (right - left) * peaks.right
  }
}

fn headroom(aim: Weights, block: Channels, encoding: Encoding) -> F64 {
  peak = max(block.measured().peaks.left, block.measured().peaks.right)
  top = if encoding == :float32 { max(peak, 1.0) } else { 1.0 - 1.0 / plain.full_scale(encoding) }
  min(1.0, top / max(reach(aim[0], aim[1], block), reach(aim[2], aim[3], block)))
}

// Each edge is as loud as it can be, if the gain only changes by 0.5 dB in a block.
fn gains_at(aims: [Weights?], blocks: [Channels], encoding: Encoding) -> List<F64> {
  var gains = List.filled(aims.size, 1.0)
  for at, block in blocks {
    for edge in [at, at + 1] {
      aim = aims[edge] else continue
      room = headroom(aim, block, encoding)
      for other, edit gain in gains { gain = min(gain, room * 1.059.powi((other - edge).abs())) }
    }
  }

  gains
}

// `samples` are in steps, left and right by turns, and aren't rounded.
pub data Repaired { samples: List<F64> = [], crossfades: List<Size> = [] }

// `spans` are the editor's, and take the place of the stretches under them.
pub fn repair(
  encoding: Encoding,
  bytes: [u8],
  stretches: [Stretch],
  block_frames: Int,
  spans: [Stretch] = [],
) -> Repaired {
  blocks =
    bytes.chunks(block_frames * encoding.frame_size).map(each => channels.decoded(encoding, each))
  roles = roles_of(stretches, spans, blocks)
  aims = List.filled_by(blocks.size + 1, edge => {
    (before, after) = (roles.get(edge - 1) else :silent, roles.get(edge) else :silent)
    aim = aim_between(before, after)

    // A repair that changes nothing has the same mix as sound that's left alone.
    if aim == as_recorded and [before, after].has(:repaired(as_recorded)) { none } else { aim }
  })

  gains = gains_at(aims, blocks, encoding)
  var repaired = Repaired {}
  for at, block in blocks {
    if aims[at] != aims[at + 1] or (aims[at] is some(aim) and roles[at] != :repaired(aim)) {
      repaired.crossfades.push(at)
    }

    for frame in 0..block.left.size {
      progress = F64(frame) / F64(block_frames)
      for side in [0, 2] {
        var sample = 0.0
        for (edge, share) in [(at, 1.0 - progress), (at + 1, progress)] {
          (weights, gain) = if aims[edge] is some(aim) {
            (aim, gains[edge])
          } else {
            (as_recorded, 1.0)
          }

          mixed = weights[side] * block.left[frame] + weights[side + 1] * block.right[frame]
          sample += share * gain * mixed
        }

        repaired.samples.push(sample * plain.full_scale(encoding))
      }
    }
  }

  repaired
}
