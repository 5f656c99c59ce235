// Lays the editor's spans over the stretches that were judged.
import ./survey { Stretch }

// Whether the spans are in order and within that many blocks, and none is empty or overlaps
// another.
fn are_apart(spans: [Stretch], count: Size) -> Bool {
  every i in 0..spans.size {
    spans[i].first < spans[i].end <= count and (i == 0 or spans[i - 1].end <= spans[i].first)
  }
}

// Returns stretches that cover the blocks in order: each span, and what they leave of `judged`.
pub fn apply(spans: [Stretch], judged: [Stretch], count: Size) -> List<Stretch> {
  require are_apart(spans, count), survey.divide(judged, count)

  var stretches = List<Stretch>(), next = 0, covered: Size = 0
  for whole in judged {
    while covered < whole.end {
      next_start = spans.get(next)?.first else count
      if covered == next_start {
        stretches.push(spans[next])
        (covered, next) = (spans[next].end, next + 1)
      } else {
        end = min(whole.end, next_start)
        stretches.push(whole.cut(covered, end))
        covered = end
      }
    }
  }

  stretches
}
