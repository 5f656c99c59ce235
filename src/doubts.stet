// Writes the repairs that are only proposed as a list of decisions, for the editor to prune.
import ./blocks { Blocks }
import ./decision_list
import ./report
import ./runs { Run }
import ./stretch { Stretch }
import ./wav { Layout }

// Returns a decision for those blocks, as a comment unless it would be read back as just them.
fn decision_line(run: Run, repair: Str, layout: Layout, blocks: Blocks) -> Text {
  line = "{report.time_at(layout, run.first)}  {report.time_at(layout, run.end)}  {repair}"

  // Even a line that's accepted can miss its row, if its To only prints as the length.
  if decision_list.span_of(line, layout, blocks) == run { line } else { "# {line}" }
}

// Returns none if the stretch's row proposes nothing.
fn line_for(stretch: Stretch, layout: Layout, blocks: Blocks) -> Text? {
  claim if stretch.finding is :uncertain(_, _) { result is not none }
  claim if stretch.finding is :silent | :healthy | :decided(_) { result is none }
  claim if result is some(written) {
    written.starts_with("# ") or decision_list.span_of(written, layout, blocks) == stretch.run()
  }

  repair = try report.proposal(stretch)
  decision_line(stretch.run(), repair, layout, blocks)
}

pub fn text(layout: Layout, stretches: [Stretch], blocks: Blocks) -> Text {
  var lines = ""
  for stretch in stretches {
    if line_for(stretch, layout, blocks) is some(line) { lines.add("{line}\n") }
  }

  lines
}
