// The steps from the trims that each segment needs to the gain at every edge.
part of plan

spec fn comes_before(edge: Int, other: Int, step: Int) -> Bool {
  if step > 0 { edge < other } else { edge > other }
}

spec fn are_in_order(trims: [Trim], step: Int) -> Bool {
  every j in 0..trims.size {
    every i in 0..j { comes_before(trims[i].edge, trims[j].edge, step) }
  }
}

// Whether the trims leave an edge no more than this gain.
spec fn turn_down(trims: [Trim], edge: Int, most: F64) -> Bool {
  most >= 1.0 or any trim in trims { trim.edge == edge and trim.gain <= most }
}

// The highest gain that a block has room for.
spec fn room_in(block: Int, target: Mix, blocks: Blocks, ceiling: F64) -> F64 {
  if 0 <= block < blocks.count() { safe_trim(target, blocks.peaks(block), ceiling) } else { 1.0 }
}

spec fn make_room(trims: [Trim], edge: Int, target: Mix, blocks: Blocks, ceiling: F64) -> Bool {
  turn_down(trims, edge, room_in(edge - 1, target, blocks, ceiling))
    and turn_down(trims, edge, room_in(edge, target, blocks, ceiling))
}

spec fn make_room_along(trims: [Trim], segment: Segment, blocks: Blocks, ceiling: F64) -> Bool {
  target = segment.target else return true
  every edge in segment.first..segment.end { make_room(trims, edge, target, blocks, ceiling) }
}

proof fn lower_trims_make_room(
  trims: [Trim],
  lower: [Trim],
  segment: Segment,
  blocks: Blocks,
  ceiling: F64,
) {
  require make_room_along(trims, segment, blocks, ceiling)
  require every trim in trims { turn_down(lower, trim.edge, trim.gain) }
  claim make_room_along(lower, segment, blocks, ceiling)
}

proof fn edge_has_room(plan: Plan, edge: Size, blocks: Blocks, ceiling: F64) {
  require segments_cover(plan.segments, blocks.count() + 1), edge <= blocks.count(), ceiling > 0.0
  require every segment in plan.segments { make_room_along(plan.trims, segment, blocks, ceiling) }
  claim if plan.aim(edge) is some(aim) {
    plan.gain(edge) <= room_in(edge - 1, aim, blocks, ceiling)
      and plan.gain(edge) <= room_in(edge, aim, blocks, ceiling)
  }

  if plan.segments.find_where(segment => edge < segment.end) is some(at) {
    if plan.aim(edge) is some(aim) { prove make_room(plan.trims, edge, aim, blocks, ceiling) }
  }
}

proof fn trimmed_blend_fits(
  blend: Blend,
  bound: F64,
  gain: F64,
  ceiling: F64,
  left: F64,
  right: F64,
) {
  require blend.of_left.abs() <= 128.0,
    blend.of_right.abs() <= 128.0,
    left.abs() <= 1.0,
    right.abs() <= 1.0
  require blend.of(left, right).abs() <= bound + 3e-12,
    0.0 <= bound <= 1000.0,
    0.5 <= ceiling <= 1.0
  require 0.0 <= gain <= if bound > ceiling { ceiling / bound } else { 1.0 }
  claim Blend {
    of_left: 0.0 + (blend.of_left - 0.0) * gain,
    of_right: 0.0 + (blend.of_right - 0.0) * gain,
  }.of(left, right).abs() <= ceiling + 1e-11
}

proof fn trimmed_mix_fits(aim: Mix, gain: F64, peaks: Peaks, ceiling: F64, left: F64, right: F64) {
  require aim.is_within(128.0), peaks.hold(left, right), 0.5 <= ceiling <= 1.0
  require 0.0 <= gain <= safe_trim(aim, peaks, ceiling)
  claim aim.scaled(gain).left.of(left, right).abs() <= ceiling + 1e-11
  claim aim.scaled(gain).right.of(left, right).abs() <= ceiling + 1e-11

  mix.peak_bound_holds(aim, peaks, left, right)
  trimmed_blend_fits(aim.left, aim.peak_bound(peaks), gain, ceiling, left, right)
  trimmed_blend_fits(aim.right, aim.peak_bound(peaks), gain, ceiling, left, right)
}

proof fn edge_fits(plan: Plan, edge: Size, peaks: Peaks, ceiling: F64, left: F64, right: F64) {
  require peaks.hold(left, right), 0.5 <= ceiling <= 1.0, left <= ceiling, right <= ceiling
  require if plan.aim(edge) is some(aim) { plan.gain(edge) <= safe_trim(aim, peaks, ceiling) }
  claim -1.0 - 2e-11 <= plan.mix_at(edge).left.of(left, right) <= ceiling + 2e-11
  claim -1.0 - 2e-11 <= plan.mix_at(edge).right.of(left, right) <= ceiling + 2e-11

  if plan.aim(edge) is some(aim) {
    trimmed_mix_fits(aim, plan.gain(edge), peaks, ceiling, left, right)
  }
}

proof fn average_fits(start: F64, end: F64, frame: Size, block_frames: Size, ceiling: F64) {
  spec share = F64(frame) / F64(block_frames)

  require frame < block_frames <= 1 << 32, 0.5 <= ceiling <= 1.0
  require -1.0 - 2e-11 <= start <= ceiling + 2e-11, -1.0 - 2e-11 <= end <= ceiling + 2e-11

  claim -1.0 - 1e-10 <= (1.0 - share) * start + share * end <= ceiling + 1e-10
}

// The plan leaves room for any frame that's within its block's peaks, whatever was found there. The
// margin is a fifth of the finest step.
pub proof fn nothing_clips(
  plan: Plan,
  block: Size,
  peaks: Peaks,
  ceiling: F64,
  block_frames: Size,
  frame: Size,
  is_left: Bool,
  left: F64,
  right: F64,
) {
  require plan.has_room(block, peaks, ceiling),
    0.5 <= ceiling <= 1.0,
    frame < block_frames <= 1 << 32
  require peaks.hold(left, right), left <= ceiling, right <= ceiling
  claim if plan.planned(block) is some(ramp) {
    -1.0 - 1e-10 <= ramp.plain(block_frames, frame, is_left, left, right) <= ceiling + 1e-10
  }

  if plan.planned(block) is some(ramp) {
    edge_fits(plan, block, peaks, ceiling, left, right)
    edge_fits(plan, Size(block + 1), peaks, ceiling, left, right)
    (from, to) = if is_left {
      (ramp.from.left, ramp.to.left)
    } else {
      (ramp.from.right, ramp.to.right)
    }

    average_fits(from.of(left, right), to.of(left, right), frame, block_frames, ceiling)
  }
}

proof fn scaled_copy(live: Side, gain: F64) {
  require 0.0 <= gain <= 1.0
  claim both_from(live).scaled(gain).only_uses(live)
  claim if gain == 1.0 { both_from(live).scaled(gain).copies(live) }
}
