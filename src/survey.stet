// Divides a recording into stretches, and gives each one a finding. `find_stretches` has the stages
// in order.
import parallel
import ./blocks { Blocks }
import ./changes { Point }
import ./diagnosis { Fault }
import ./dropouts { are_harmless }
import ./grouping
import ./judging
import ./passage { Passage, have_no_dropouts }
import ./pauses
import ./runs { Run }
import ./short_sounds
import ./stretch { Stretch }
import ./stretch_rules {
  is_justified, spares_alike_sound, spares_healthy_sound, spares_long_pauses,
}

// Groups the passages that divide up the sound in `part`, with no loud moment deciding a group.
fn grouped(passages: [Passage], part: Run, blocks: Blocks) -> List<Passage> {
  claim if have_no_dropouts(passages) { have_no_dropouts(result) }

  discounted = short_sounds.discount_moments(passages, part, blocks)
  groups = grouping.by_repair(discounted, blocks)
  short_sounds.set_moments_apart(groups, part, blocks)
}

// Each dropout is a passage, and the rest of `whole` is divided up without them.
fn passages_around(found: [Passage], blocks: Blocks, points: [Point], whole: Run) -> List<Passage> {
  proved require are_harmless(found, blocks)
  claim are_harmless(result, blocks)

  between = parallel.filled_by(found.size + 1, at => {
    part = Run {
      first: found.get(at - 1)?.run.end else whole.first,
      end: found.get(at)?.run.first else whole.end,
    }

    grouped(grouping.by_image(blocks, points, part), part, blocks)
  })

  var passages = List<Passage>()
  for at, dropout in found {
    passages.extend(between[at])
    passages.push(dropout)
  }

  passages + between[found.size]
}

// A passage can look dead by its totals, and still have healthy blocks. The first search may have
// missed it by going by other noise, or by a loud moment, so it's searched again by itself.
fn searched_again(passage: Passage, blocks: Blocks, points: [Point]) -> List<Passage> {
  claim if are_harmless([passage], blocks) { are_harmless(result, blocks) }

  if passage.kind == :dropout
      or passage.is_brief()
      or not diagnosis.has_dead_side(passage.energy()) {
    return [passage]
  }

  around = passage.run.without(passage.moments).filter_map(run => blocks.trimmed(run))
  found = dropouts.find(blocks, around)
  if found.is_empty() { return [passage] }
  passages_around(found, blocks, points, passage.run)
}

// Fills the gaps between stretches of sound, up to `count` blocks.
fn with_silences(sounding: [Stretch], count: Size) -> List<Stretch> {
  claim every stretch in result {
    stretch.finding == :silent or any sound in sounding { identical(sound, stretch) }
  }

  var stretches = List<Stretch>(), covered: Size = 0
  for stretch in sounding {
    if covered < stretch.first {
      stretches.push(Stretch { first: covered, end: stretch.first, finding: :silent })
    }

    stretches.push(stretch)
    covered = stretch.end
  }

  if covered < count {
    stretches.push(Stretch { first: covered, end: count, finding: :silent })
  }

  stretches
}

// Returns stretches that cover all the blocks, in order.
pub fn find_stretches(blocks: Blocks, leave: [Fault]) -> List<Stretch> {
  claim every stretch in result { is_justified(stretch, leave) }

  // No healthy block is replaced as dead, however brief it is and whatever is around it.
  claim every stretch in result { spares_healthy_sound(stretch, blocks) }

  // Nor is a side replaced through 2 s in which it's never 10 dB down, whatever it has then.
  claim every stretch in result { spares_long_pauses(stretch, blocks) }

  // No part of half a second whose sides are alike is inverted.
  claim every stretch in result { spares_alike_sound(stretch, blocks) }

  // 1. Divide the sound where its stereo image changes.
  points = changes.points_of(blocks)
  rough = grouping.by_image(blocks, points, blocks.all())

  // 2. Find the dropouts, and group the sound between them by the repair that it needs.
  found = dropouts.find(blocks, rough.map(each => each.run))
  groups = if found.is_empty() {
    grouped(rough, blocks.all(), blocks)
  } else {
    passages_around(found, blocks, points, blocks.all())
  }

  // 3. Search again in each group that looks dead, and set apart the dropouts' long pauses.
  searched = groups.flat_map(group => searched_again(group, blocks, points))
  passages = pauses.set_apart(searched, blocks)

  // 4. Judge each passage. What's left between the stretches of sound is silent.
  with_silences(judging.judge(passages, blocks, leave), blocks.count())
}
