// Says what was found, what was done about it, and how the sound survives in mono.
import parallel
import unicode
import ./blocks { Blocks }
import ./repair { Raise, Repair }
import ./diagnosis { Fault }
import ./measure { Energy, decibels }
import ./plan { Plan }
import ./stretch { Stretch }
import ./wav { Layout }

// A stretch, with its energy before and after the repair.
type Row { stretch: Stretch, before: Energy, after: Energy, lowest_trim: F64 }

type Survival = survives | thin | vanishes

// How many decibels quieter the average of the channels is than they are. Equal channels lose none,
// and unrelated ones lose 3.
fn mono_loss(energy: Energy) -> F64 {
  kept = 0.5 + energy.cross / (energy.left + energy.right)
  decibels(1.0 / kept.clamp(0.0, 1.0))  // Rounding can take it just past either end.
}

fn survival(energy: Energy) -> Survival? {
  if energy.is_silent() { return none }
  loss = mono_loss(energy)
  if loss <= 4.5 { :survives } else if loss <= 10.0 { :thin } else { :vanishes }
}

fn decibel_text(amount: F64) -> Text { "{amount.abs().to_fixed(1)} dB" }

fn loss_text(energy: Energy) -> Text {
  if energy.is_silent() { return "-" }
  loss = mono_loss(energy)
  if loss > 60.0 { "all" } else { decibel_text(loss) }
}

fn time_text(frames: Int, rate: Int) -> Text {
  (seconds, milliseconds) = (frames / rate, frames % rate * 1000 / rate)
  ending = "{(seconds % 60).zero_pad(2)}.{milliseconds.zero_pad(3)}"
  if seconds < 3600 { return "{seconds / 60}:{ending}" }
  "{seconds / 3600}:{(seconds / 60 % 60).zero_pad(2)}:{ending}"
}

fn frame_at(layout: Layout, block: Int) -> Int {
  min(block * layout.format.block_frames(), layout.frames)
}

pub fn time_at(layout: Layout, block: Int) -> Text {
  time_text(frame_at(layout, block), layout.format.rate)
}

fn fault_text(fault: Fault, energy: Energy) -> Text {
  match fault {
    :flipped => "flipped polarity"
    :dead_side => "dead {energy.weaker_side().name}"
    :uneven => "uneven levels"
    :flipped_and_uneven => "flipped and uneven"
    :sum_difference => "sum and difference"
  }
}

fn raise_text(raise: Raise) -> Text { "raise {raise.side.name} {decibel_text(raise.decibels)}" }

// These are also the words of a decision, so a list of doubts can be read back as one.
fn repair_text(repair: Repair) -> Text {
  match repair {
    :invert(side) => "invert {side.name}"
    :raise(raise) => raise_text(raise)
    :invert_and_raise(side, raise) => "invert {side.name}, {raise_text(raise)}"
    :copy_from(side) => "copy {side.name} to {side.other().name}"
    :swap_sides => "swap sides"
    :decode(:left) => "decode to left and right"
    :decode(:right) => "decode with the sum on the right"
  }
}

// A flip can be sure while the levels are in doubt, or left.
fn is_only_partly_repaired(stretch: Stretch) -> Bool {
  stretch.finding == :certain(:flipped) and diagnosis.suspect(stretch.energy) != :flipped
}

// Returns the whole repair that's proposed for a stretch, if its row says `would`.
pub fn proposal(stretch: Stretch) -> Text? {
  match stretch.finding {
    :uncertain(fault, _) => repair_text(fault.repair(stretch.energy))
    :certain(_) if is_only_partly_repaired(stretch) =>
      repair_text(Fault.flipped_and_uneven.repair(stretch.energy))
    :silent | :healthy | :certain(_) | :decided(_) => none
  }
}

fn Row.with_note_on_peaks(self, repair: Str) -> Text {
  trim = decibels(@lowest_trim * @lowest_trim)
  if trim > -0.05 { return repair }  // It would print as 0.0 dB.
  "{repair}; peaks turned down by up to {decibel_text(trim)}"
}

fn Row.finding_and_repair(self) -> (Text, Text) {
  energy = @stretch.energy
  match @stretch.finding {
    :silent => ("silent", "none")
    :healthy => ("healthy", "none")
    :uncertain(fault, doubt) => {
      proposed = repair_text(fault.repair(energy))
      ("{fault_text(fault, energy)}?", "none, as {doubt.reason} (would {proposed})")
    }
    :certain(fault) => {
      (name, made) = (fault_text(fault, energy), repair_text(fault.repair(energy)))
      if not is_only_partly_repaired(@stretch) { return (name, @with_note_on_peaks(made)) }
      raise = repair_text(Fault.uneven.repair(energy))
      ("{name}, uneven?", @with_note_on_peaks("{made} (would also {raise})"))
    }
    :decided(:keep) => ("your decision", "none")
    :decided(:repair(repair)) => ("your decision", @with_note_on_peaks(repair_text(repair)))
  }
}

fn stretch_table(layout: Layout, rows: [Row]) -> Text {
  var cells: List<List<Text>> = [["From", "To", "Mono loss", "After", "Finding", "Repair"]]
  for row in rows {
    (from, to) = (time_at(layout, row.stretch.first), time_at(layout, row.stretch.end))
    (finding, repair) = row.finding_and_repair()
    cells.push([from, to, loss_text(row.before), loss_text(row.after), finding, repair])
  }

  unicode.format_table(cells, [:right, :right, :right, :right])
}

// The words that declare a crossfade, with the first and last frames of its block.
spec fn declaration(layout: Layout, block: Int) -> [u8] {
  frames = layout.format.block_frames()
  (first, end) = (min(block * frames, layout.frames), min((block + 1) * frames, layout.frames))
  ", frames ".bytes + signed_decimal(first) + " to ".bytes + signed_decimal(end - 1) + ['\n']
}

pub spec fn declares(report: [u8], layout: Layout, crossfades: [Size]) -> Bool {
  opaque
  every block in crossfades {
    any at in 0..=report.size { appears_at(report, declaration(layout, block), at) }
  }
}

proof fn still_declares(above: [u8], lines: [u8], below: [u8], layout: Layout, crossfades: [Size]) {
  require declares(lines, layout, crossfades)
  claim declares(above + lines + below, layout, crossfades)

  prove every block in crossfades {
    every at in 0..=lines.size {
      if appears_at(lines, declaration(layout, block), at) {
        appears_at(above + lines + below, declaration(layout, block), above.size + at)
      }
    }
  }
}

fn crossfade_lines(layout: Layout, crossfades: [Size]) -> Text {
  claim declares(result.bytes, layout, crossfades)

  if crossfades.is_empty() { return "No crossfades.\n" }

  var lines = ""
  for block in crossfades {
    (first, last) = (frame_at(layout, block), frame_at(layout, block + 1) - 1)
    lines.add("Crossfade at {time_at(layout, block)}")
    spec before = lines
    lines.add(", frames {first} to {last}\n")
    prove appears_at(lines.bytes, declaration(layout, block), before.size)
  }

  lines
}

fn mono_summary(
  title: Str,
  layout: Layout,
  rows: [Row],
  energy_of: fn(Row) -> Energy,
) -> List<Text> {
  sounding = rows.map(energy_of).filter(energy => not energy.is_silent())
  var cells: List<Text> = [title, loss_text(measure.total(sounding))]
  for verdict in Survival.all {
    frames = rows
      .filter(row => survival(energy_of(row)) == verdict)
      .sum(row => frame_at(layout, row.stretch.end) - frame_at(layout, row.stretch.first))
    cells.push(time_text(frames, layout.format.rate))
  }

  cells
}

fn mono_table(layout: Layout, rows: [Row]) -> Text {
  cells: List<List<Text>> = [
    ["In mono", "Loss", "Survives", "Sounds thin", "Nearly vanishes"],
    mono_summary("As recorded", layout, rows, row => row.before),
    mono_summary("With repairs", layout, rows, row => row.after),
  ]

  unicode.format_table(cells, [:left, :right, :right, :right, :right])
}

// `repaired` has each stretch's energy after the repair.
pub fn text(
  layout: Layout,
  stretches: [Stretch],
  repairs: Plan,
  blocks: Blocks,
  repaired: [Energy],
) -> Text {
  claim declares(result.bytes, layout, repairs.crossfades)

  rows = parallel.filled_by(stretches.size, at => {
    stretch = stretches[at]
    Row {
      stretch,
      before: blocks.total(stretch.run()),
      after: repaired[at],
      lowest_trim: repairs.lowest_trim(stretch),
    }
  })

  length = time_text(layout.frames, layout.format.rate)
  heading =
    "{length}, {layout.frames} frames, {layout.format.rate} Hz, {layout.format.encoding.title}\n"
  above = "{heading}\n{stretch_table(layout, rows)}\n"
  declared = crossfade_lines(layout, repairs.crossfades)
  below = "\n{mono_table(layout, rows)}"
  proof still_declares(above.bytes, declared.bytes, below.bytes, layout, repairs.crossfades)
  above + declared + below
}
