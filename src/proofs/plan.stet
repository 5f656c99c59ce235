// The steps from the stretches, by way of parts and spans, to what each edge aims for.
part of plan

spec fn parts_cover(parts: [Part], count: Int) -> Bool {
  (every i, part in parts {
    part.first < part.end <= count and part.first == if i == 0 { 0 } else { parts[i - 1].end }
  }) and count == if parts.size == 0 { 0 } else { parts[parts.size - 1].end }
}

// Whether each part has the need of the stretch that it's in, though a silence may be kept.
spec fn parts_suit(parts: [Part], stretches: [Stretch]) -> Bool {
  every part in parts {
    every stretch in stretches {
      if part.first < stretch.end and stretch.first < part.end {
        suits(part.need, stretch)
          and (stretch.finding == :silent
            or (part.first == stretch.first and part.end == stretch.end))
      }
    }
  }
}

spec fn suits(need: Need, stretch: Stretch) -> Bool {
  match stretch.finding {
    :healthy | :uncertain(_, _) | :decided(:keep) => need is :untouched
    :silent => need is :untouched | :free
    :decided(:repair(repair)) => if need is :repair(chosen) {
      identical(chosen, repair.mix())
    } else {
      need is :idle and repair.mix() == mix.unchanged
    }
    :certain(fault) =>
      need is :repair(chosen) and identical(chosen, fault.repair(stretch.energy).mix())
  }
}

spec fn spans_cover(spans: [Span], edges: Int) -> Bool {
  (every i, span in spans {
    span.first < span.end <= edges and span.first == if i == 0 { 0 } else { spans[i - 1].end }
  }) and edges == if spans.size == 0 { 0 } else { spans[spans.size - 1].end }
}

// Whether the edges of a part with this need may aim for the target.
spec fn allows(need: Need, target: Mix?, is_inside: Bool) -> Bool {
  match need {
    :untouched => target is none
    :free | :idle => if is_inside { target is none }
    :repair(wanted) => if is_inside { target is some(aim) and identical(aim, wanted) }
  }
}

spec fn spans_suit(spans: [Span], parts: [Part]) -> Bool {
  every span in spans {
    every part in parts {
      if span.first <= part.end and part.first < span.end {
        allows(
          part.need,
          span.target,
          span.first < part.end and part.first + 1 < span.end and part.first + 1 < part.end,
        )
      }
    }
  }
}

proof fn span_has_target(spans: [Span], edges: Int, at: Int, edge: Int) {
  require spans_cover(spans, edges), 0 <= at < spans.size, spans[at].first <= edge < spans[at].end
  claim identical(target_in(spans, edge), spans[at].target)

  prove every j in 0..spans.size {
    every i in 0..j { spans[i].end <= spans[j].first }
  }
}

proof fn stretches_are_apart(stretches: [Stretch], count: Size) {
  require survey.divide(stretches, count)
  claim every j in 0..stretches.size {
    every i in 0..j { stretches[i].end <= stretches[j].first }
  }
}

proof fn some_part_has(parts: [Part], count: Int, at: Int) {
  require parts_cover(parts, count), 0 <= at < count
  claim any part in parts { part.first <= at < part.end }
}

proof fn edge_is_allowed(spans: [Span], edges: Int, parts: [Part], part: Part, edge: Int) {
  require spans_cover(spans, edges), spans_suit(spans, parts), edge < edges
  require any each in parts { identical(each, part) }
  require part.first <= edge <= part.end
  claim allows(part.need, target_in(spans, edge), part.first < edge < part.end)
}

proof fn block_suits(
  spans: [Span],
  parts: [Part],
  stretches: [Stretch],
  count: Int,
  index: Int,
  at: Int,
) {
  require parts_cover(parts, count), parts_suit(parts, stretches)
  require spans_cover(spans, count + 1), spans_suit(spans, parts)
  require 0 <= index < stretches.size, stretches[index].first <= at < stretches[index].end <= count
  claim aims_suit(spans, stretches[index], at)

  some_part_has(parts, count, at)
  if parts.first_where(part => part.first <= at < part.end) is some(part) {
    edge_is_allowed(spans, count + 1, parts, part, at)
    edge_is_allowed(spans, count + 1, parts, part, at + 1)
  }
}

spec fn aims_suit(spans: [Span], stretch: Stretch, at: Int) -> Bool {
  match stretch.finding {
    :healthy | :uncertain(_, _) | :decided(:keep) =>
      target_in(spans, at) is none and target_in(spans, at + 1) is none
    :silent => true
    :decided(:repair(repair)) =>
      at == stretch.first or (target_in(spans, at) else mix.unchanged) == repair.mix()
    :certain(fault) => at == stretch.first
      or (target_in(spans, at) is some(aim) and identical(aim, fault.repair(stretch.energy).mix()))
  }
}
