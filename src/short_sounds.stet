// Keeps short sounds from deciding the sound around them, and from getting its repair.
//
// Sound is judged by its totals, in which a short sound either outweighs the rest or is lost. So
// there's a rule for them at each of these stages, in this order:
// 1. Before passages are grouped, `discount_moments` leaves loud moments out of their evidence.
// 2. Once they are, `set_moments_apart` notes the moments that would still decide a group.
// 3. When a passage is judged, those moments and any part that `is_lone_and_healthy` are
//    `left_alone`.
// 4. Last, `split_by_polarity` leaves alone any sound whose polarity plainly isn't what was found.
import parallel
import ./blocks { Blocks }
import ./diagnosis { Evidence }
import ./dropouts
import ./grouping { need_same_repair }
import ./moments { Moments }
import ./passage { Passage, evidence_in, have_no_dropouts }
import ./polarity
import ./runs { Piece, Run, are_in_order, is_in_any }
import ./stretch { Stretch }

// These are in seconds.
const longest_lone_sound = 2.0
const longest_padded = 2.0  // A longer passage has a second of sound beside any moment.

// Speech has this many times the power of the noise in its pauses, at least, which is 10 dB.
const pause_ratio = 10.0

// `passages` divide up the sound in `part`.
fn moments_in(passages: [Passage], at: Size, part: Run, blocks: Blocks) -> Moments? {
  moments.find(blocks, evidence_in(passages[at].run, at, passages.size, part, blocks))
}

// Whether a passage is a word in a noisy pause of its neighbor, which has the same fault.
fn is_word_in_pause(passage: Passage, found: Moments, neighbor: read Passage?) -> Bool {
  speech = neighbor else return false
  found.is_noise
    and speech.suspect() is not none
    and need_same_repair(speech, passage)
    and speech.energy().louder_level() > pause_ratio * found.around.energy.louder_level()
}

// Leaves the loud moments out of each passage's evidence, so that none joins it to a neighbor.
pub fn discount_moments(passages: [Passage], part: Run, blocks: Blocks) -> List<Passage> {
  claim if have_no_dropouts(passages) { have_no_dropouts(result) }

  parallel.filled_by(passages.size, at => {
    passage = passages[at]
    found = moments_in(passages, at, part, blocks) else return passage
    is_word = [at - 1, at + 1].any(near => is_word_in_pause(passage, found, passages.get(near)))
    if is_word { passage } else { Passage { ..passage, evidence: found.around } }
  })
}

// Beside a flipped moment, there may be too little healthy sound to judge without it. That sound
// then mustn't make up the second that a sure flip needs.
fn unpadded(passage: Passage, blocks: Blocks) -> Passage {
  if passage.seconds() >= longest_padded or passage.suspect()?.has_flip != true { return passage }

  seconds = min(passage.seconds(), polarity.unalike_seconds(blocks, passage.run))
  Passage { ..passage, evidence: Evidence { ..passage.evidence, seconds } }
}

// A moment is only set apart if it decides its whole group, or it would be a needless hole.
pub fn set_moments_apart(groups: [Passage], part: Run, blocks: Blocks) -> List<Passage> {
  claim if have_no_dropouts(groups) { have_no_dropouts(result) }

  parallel.filled_by(groups.size, at => {
    found = moments_in(groups, at, part, blocks) else return unpadded(groups[at], blocks)
    Passage { ..groups[at], evidence: found.around, moments: found.runs }
  })
}

// Judges a short sound by itself. Whatever is wrong with it is only reported.
pub fn left_alone(part: Run, blocks: Blocks) -> Stretch {
  claim result.finding is not :certain(_)

  (energy, count) = blocks.sound(part)
  is_steady = diagnosis.has_dead_side(energy, is_steady: true)
    and dropouts.find(blocks, [part]).any(dropout => dropout.evidence.is_steady)
  finding = diagnosis.only_report(Evidence { energy, seconds: blocks.seconds(count), is_steady })
  Stretch { first: part.first, end: part.end, finding, energy }
}

// Whether a part that long silences have cut off from its passage is short, and healthy by itself.
pub fn is_lone_and_healthy(part: Run, blocks: Blocks) -> Bool {
  (energy, count) = blocks.sound(part)
  blocks.seconds(count) < longest_lone_sound and diagnosis.suspect(energy) is none
}

// Returns a stretch in pieces, with the sound in `apart` left alone.
fn set_apart(stretch: Stretch, apart: [Run], blocks: Blocks) -> List<Stretch> {
  claim every piece in result {
    if piece.finding is :certain(_) {
      identical(piece, stretch.moved_to(piece.run()))
        and Piece { run: piece.run(), is_inside: false }.is_cut_from(stretch.run(), apart)
    }
  }

  blocks.cut_sound(stretch.run(), apart).map(piece => {
    if piece.is_inside { left_alone(piece.run, blocks) } else { stretch.moved_to(piece.run) }
  })
}

// Returns a stretch in pieces, if it has short sounds whose polarity plainly isn't what was found.
pub fn split_by_polarity(stretch: Stretch, alike: [Run], blocks: Blocks) -> List<Stretch> {
  claim every piece in result {
    if piece.finding is :certain(fault) {
      piece.finding == stretch.finding
        and identical(piece.energy, stretch.energy)
        and if fault.has_flip {
          every at in piece.first..piece.end { not (are_in_order(alike) and is_in_any(at, alike)) }
        } else {
          identical(piece, stretch)
        }
    }
  }

  match stretch.finding {
    :certain(fault) | :uncertain(fault, _) if fault.has_flip => set_apart(stretch, alike, blocks)
    :healthy => set_apart(stretch, polarity.flipped_runs(blocks, stretch.run()), blocks)
    else => [stretch]
  }
}
