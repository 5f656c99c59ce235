import ./stretch { Stretch, divide }

// Lays the editor's spans over the stretches that were judged.

// Whether the spans are in order and within that many blocks, and none is empty or overlaps
// another.
fn are_apart(spans: [Stretch], count: Size) -> Bool {
  every i in 0..spans.size {
    spans[i].first < spans[i].end <= count and (i == 0 or spans[i - 1].end <= spans[i].first)
  }
}

// Whether a stretch is a part of `whole` that was judged just the same.
spec fn is_part_of(part: Stretch, whole: Stretch) -> Bool {
  whole.first <= part.first
    and part.end <= whole.end
    and identical(part.finding, whole.finding)
    and identical(part.energy, whole.energy)
}

// Returns stretches that cover the blocks in order: each span, and what they leave of `judged`.
pub fn apply(spans: [Stretch], judged: [Stretch], count: Size) -> List<Stretch> {
  require are_apart(spans, count), divide(judged, count)
  claim divide(result, count)

  // Each span is one stretch, and all else is as it was judged.
  claim every span in spans {
    any stretch in result { identical(stretch, span) }
  }

  claim every stretch in result {
    (any span in spans { identical(stretch, span) })
      or any whole in judged { is_part_of(stretch, whole) }
  }

  claim if spans.is_empty() { identical(result, judged) }

  var stretches = List<Stretch>(), next = 0, covered: Size = 0
  for at, whole in judged {
    invariant covered >= if at == 0 { 0 } else { judged[at - 1].end }
    invariant 0 <= next <= spans.size and covered <= (spans.get(next)?.first else count)
    invariant divide(stretches, covered)

    while covered < whole.end {
      invariant 0 <= next <= spans.size and covered <= (spans.get(next)?.first else count)
      invariant if spans.is_empty() {
        (identical(stretches, judged[..at]) and covered == whole.first)
          or (identical(stretches, judged[..at + 1]) and covered == whole.end)
      }

      next_start = spans.get(next)?.first else count
      if covered == next_start {
        stretches.push(spans[next])
        (covered, next) = (spans[next].end, next + 1)
      } else {
        end = min(whole.end, next_start)
        stretches.push(whole.cut(covered, end))
        covered = end
      }
    }
  }

  stretches
}
