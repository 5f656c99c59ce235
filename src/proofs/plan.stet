// The steps from the stretches, by way of parts and segments, to what each edge aims for.
part of plan

spec fn parts_cover(parts: [Part], count: Int) -> Bool {
  (every i, part in parts {
    part.first < part.end <= count and part.first == if i == 0 { 0 } else { parts[i - 1].end }
  }) and count == if parts.size == 0 { 0 } else { parts[parts.size - 1].end }
}

// Whether each part has the need of the stretch that it's in, though a silence may be kept.
spec fn parts_suit(parts: [Part], stretches: [Stretch]) -> Bool {
  every part in parts {
    every stretch in stretches {
      if part.first < stretch.end and stretch.first < part.end {
        suits(part.need, stretch)
          and (stretch.finding == :silent
            or (part.first == stretch.first and part.end == stretch.end))
      }
    }
  }
}

spec fn suits(need: Need, stretch: Stretch) -> Bool {
  match stretch.finding {
    :healthy | :uncertain(_, _) | :decided(:keep) => need is :untouched
    :silent => need is :untouched | :free
    :decided(:repair(repair)) => if need is :repair(chosen) {
      identical(chosen, repair.mix())
    } else {
      need is :idle and repair.mix() == mix.unchanged
    }
    :certain(fault) =>
      need is :repair(chosen) and identical(chosen, fault.repair(stretch.energy).mix())
  }
}

spec fn segments_cover(segments: [Segment], edges: Int) -> Bool {
  (every i, segment in segments {
    segment.first < segment.end <= edges
      and segment.first == if i == 0 { 0 } else { segments[i - 1].end }
  }) and edges == if segments.size == 0 { 0 } else { segments[segments.size - 1].end }
}

// Whether the edges of a part with this need may aim for the target.
spec fn allows(need: Need, target: Mix?, is_inside: Bool) -> Bool {
  match need {
    :untouched => target is none
    :free | :idle => if is_inside { target is none }
    :repair(wanted) => if is_inside { target is some(aim) and identical(aim, wanted) }
  }
}

spec fn segments_suit(segments: [Segment], parts: [Part]) -> Bool {
  every segment in segments {
    every part in parts {
      if segment.first <= part.end and part.first < segment.end {
        allows(
          part.need,
          segment.target,
          segment.first < part.end and part.first + 1 < segment.end and part.first + 1 < part.end,
        )
      }
    }
  }
}

proof fn segment_has_target(segments: [Segment], edges: Int, at: Int, edge: Int) {
  require segments_cover(segments, edges),
    0 <= at < segments.size,
    segments[at].first <= edge < segments[at].end
  claim identical(target_in(segments, edge), segments[at].target)

  prove every j in 0..segments.size {
    every i in 0..j { segments[i].end <= segments[j].first }
  }
}

proof fn stretches_are_apart(stretches: [Stretch], count: Size) {
  require divide(stretches, count)
  claim every j in 0..stretches.size {
    every i in 0..j { stretches[i].end <= stretches[j].first }
  }
}

proof fn some_part_has(parts: [Part], count: Int, at: Int) {
  require parts_cover(parts, count), 0 <= at < count
  claim any part in parts { part.first <= at < part.end }
}

proof fn edge_is_allowed(segments: [Segment], edges: Int, parts: [Part], part: Part, edge: Int) {
  require segments_cover(segments, edges), segments_suit(segments, parts), edge < edges
  require any each in parts { identical(each, part) }
  require part.first <= edge <= part.end
  claim allows(part.need, target_in(segments, edge), part.first < edge < part.end)
}

proof fn block_suits(
  segments: [Segment],
  parts: [Part],
  stretches: [Stretch],
  count: Int,
  index: Int,
  at: Int,
) {
  require parts_cover(parts, count), parts_suit(parts, stretches)
  require segments_cover(segments, count + 1), segments_suit(segments, parts)
  require 0 <= index < stretches.size, stretches[index].first <= at < stretches[index].end <= count
  claim aims_suit(segments, stretches[index], at)

  some_part_has(parts, count, at)
  if parts.first_where(part => part.first <= at < part.end) is some(part) {
    edge_is_allowed(segments, count + 1, parts, part, at)
    edge_is_allowed(segments, count + 1, parts, part, at + 1)
  }
}

spec fn aims_suit(segments: [Segment], stretch: Stretch, at: Int) -> Bool {
  match stretch.finding {
    :healthy | :uncertain(_, _) | :decided(:keep) =>
      target_in(segments, at) is none and target_in(segments, at + 1) is none
    :silent => true
    :decided(:repair(repair)) =>
      at == stretch.first or (target_in(segments, at) else mix.unchanged) == repair.mix()
    :certain(fault) => at == stretch.first
      or (target_in(segments, at) is some(aim)
        and identical(aim, fault.repair(stretch.energy).mix()))
  }
}
