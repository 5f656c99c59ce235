// The command line, and what each failure prints and exits with.
import cli
import io
import sockets
import system
import ./decision_list
import ./diagnosis { Fault }
import ./doubts
import ./measure
import ./overlay
import ./pcm
import ./plan { Plan }
import ./recording
import ./render
import ./report
import ./saving
import ./survey
import ./wav

// Finds flipped polarity, a dead side, uneven levels and sum-and-difference channels in a stereo
// WAV file, and repairs those that it's sure of.
data Options {
  input: cli.File,
  out: cli.File?,        // write the repaired recording here
  leave: List<Fault>,    // report this kind of fault, but don't repair it
  decisions: cli.File?,  // follow this list, whose lines are like: 1:02.400 1:31 keep
  doubts: cli.File?,     // write the repairs that are only proposed here, as such a list
}

Options is cli.Cli {
  input as "FILE"
  out as "-o --out FILE"
  leave as "--leave"
  decisions as "--decisions FILE"
  doubts as "--doubts FILE"
}

// An output is a file that has to be kept.
table Clash        | message: LogLine {
  output_is_input  | "--out would overwrite the original"
  output_is_list   | "--out would overwrite the decisions"
  output_is_doubts | "--out would overwrite the doubts"
  doubts_are_input | "--doubts would overwrite the original"
  doubts_are_list  | "--doubts would overwrite the decisions"
}

// After a signal, a slow disk has this long to finish a sync and remove the draft.
const time_to_clean_up = 60s

// No file changes except by a save, which only replaces the one at its path. The recording's own
// claims say so, and the library says so for the doubts.
claim never uses files except [files.read, saving.save, io.save]
claim never uses saving.save except [render.save]
claim never uses render.save except [run]
claim never uses io.save except [run]

// Whether two paths name one file, which needn't exist yet.
fn is_one_place(one: Path, other: Path) -> Bool {
  io.is_same_file(one, other) or (io.is_within(one, other) and io.is_within(other, one))
}

fn run(input: Path, output: Path?, leave: [Fault], decisions: Path?, doubts_file: Path?) {
  // The original is never overwritten, and nor is the list of decisions.
  claim before saving.save(path, _, _, _) {
    output == path and io.is_same_file(input, path) returned false
  }

  claim before saving.save(path, _, _, _) {
    if decisions is some(list) { io.is_same_file(list, path) returned false }
  }

  claim before io.save(path, _, _) {
    doubts_file == path
      and io.is_same_file(input, path) returned false
      and if decisions is some(list) { io.is_same_file(list, path) returned false }
  }

  claim before recording.open(path, _) { path == input }
  claim if output is none { saving.save never called }

  // What's saved is the recording that was opened and measured, and a run that ends well saved it.
  claim before render.save(_, source, blocks, _) {
    (any recording.open(_, _) returned opened { identical(opened, source) })
      and any recording.Recording.measure_blocks(measured) returned all {
        identical(measured, source) and identical(all, blocks)
      }
  }

  claim if succeeds and output is not none { saving.save returned _ }

  // What's kept, or judged healthy or uncertain, comes out as it went in, and so does silence
  // outside a crossfade. The report gives those same findings.
  claim before render.save(_, source, _, repairs) {
    any overlay.apply(_, _, _) returned stretches {
      every stretch in stretches {
        repairs.follows(stretch) and render.keeps(stretch, source.layout, repairs)
      }
    }
  }

  // Those findings are the list's spans, over what was judged without them.
  claim before render.save(_, _, blocks, _) {
    any survey.find_stretches(measured, _) returned _ { identical(measured, blocks) }
  }

  claim before overlay.apply(_, judged, _) {
    any survey.find_stretches(_, left) returned found { identical(found, judged) and left == leave }
  }

  claim before overlay.apply(spans, _, _) {
    if decisions is some(list) {
      any decision_list.read(path, _, _) returned listed {
        path == list and identical(listed, spans)
      }
    } else {
      spans.is_empty()
    }
  }

  // The plan that's saved leaves room for the peaks that were measured, in the file's own encoding.
  claim before render.save(_, source, blocks, repairs) {
    every block in 0..blocks.count() {
      repairs.has_room(block, blocks.peaks(block), pcm.ceiling(source.layout.format.encoding))
    }
  }

  claim survey.find_stretches.calls.size <= 1 and overlay.apply.calls.size <= 1
  claim before report.text(_, reported, _, _, _) {
    any overlay.apply(_, _, _) returned stretches { identical(stretches, reported) }
  }

  // The doubts are those of the stretches that are reported, so the recording and the list have
  // been accepted by then.
  claim before io.save(_, saved, _) {
    any doubts.text(_, listed, _) returned lines {
      saved == lines.bytes
        and any overlay.apply(_, _, _) returned stretches { identical(stretches, listed) }
    }
  }

  // Until they're saved, no recording is saved and no report is printed.
  claim before saving.save(path, _, _, _) {
    if doubts_file is some(saved) {
      io.save(saved, _, _) returned _ and last io.is_same_file(saved, path) returned false
    }
  }

  claim before io.write_stdout(_) {
    if doubts_file is some(saved) { io.save(saved, _, _) returned _ }
  }

  // Every crossfade is declared, in a run that ends well.
  claim if succeeds {
    after render.save(_, source, _, repairs) returned _ {
      any io.write_stdout(printed) returned _ {
        report.declares(printed, source.layout, repairs.crossfades)
      }
    }
  }

  if output is some(path) {
    if io.is_same_file(input, path) { fail Clash.output_is_input }
    if decisions is some(list) and io.is_same_file(list, path) { fail Clash.output_is_list }
  }

  if doubts_file is some(path) {
    if io.is_same_file(input, path) { fail Clash.doubts_are_input }
    if decisions is some(list) and io.is_same_file(list, path) { fail Clash.doubts_are_list }
    if output is some(out) and is_one_place(path, out) { fail Clash.output_is_doubts }
  }

  source = recording.open(input)
  blocks = source.measure_blocks()
  spans = if decisions is some(list) { decision_list.read(list, source.layout, blocks) } else { [] }
  judged = survey.find_stretches(blocks, leave)
  stretches = overlay.apply(spans, judged, blocks.count())
  repairs = Plan(stretches, blocks, pcm.ceiling(source.layout.format.encoding))
  prove every stretch in stretches { render.keeps(stretch, source.layout, repairs) } by {
    render.plan_keeps(stretch, source.layout, repairs)
  }

  repaired = render.energies_after(source, blocks, stretches, repairs)
  if output is not none or doubts_file is not none {
    // A signal cancels the save, which removes its draft. At other times there's nothing to remove.
    (_, received) = sockets.until_signal([:int, :term, :hup], time_to_clean_up, () => {
      if doubts_file is some(path) { io.save(path, doubts.text(source.layout, stretches, blocks)) }
      if output is some(path) {
        // A link that led to nothing may lead to the doubts by now.
        if doubts_file is some(saved) and io.is_same_file(saved, path) {
          fail Clash.output_is_doubts
        }

        render.save(path, source, blocks, repairs)
      }
    })

    // The save was already whole, so it's still reported.
    if received is some(signal) { Signals.exit_with_signal(signal) }
  }

  io.write_stdout(report.text(source.layout, stretches, repairs, blocks, repaired))
  if output is none {
    written = if doubts_file is none { "Nothing was" } else { "Only the doubts were" }
    io.write_stdout("\n{written} written. Add --out FILE to save the result.\n")
  }
}

fn refuse_input(reason: Str) -> u8 {
  io.report(1, "untangle: can't use this recording: {system.unquoted_line(reason)}")
}

// `cli.read` only keeps the last of a repeated option. Its `reject_repeats` would refuse any other
// option too, and its help says of a List that it can be repeated.
fn count_lists() -> Int {
  var count = 0
  for word in Env.args() {
    if word == "--" { break }
    count += Int(word.cut('=').0 == "--decisions")
  }

  count
}

pub fn main() -> u8 {
  options = cli.read<Options>("untangle") catch e { return cli.report(e) }
  if count_lists() > 1 {
    return cli.report(cli.invalid("untangle", "--decisions can only be given once"))
  }

  run(
    options.input.path(),
    options.out?.path(),
    options.leave,
    options.decisions?.path(),
    options.doubts?.path(),
  ) catch e {
    return match e {
      Clash(clash) => cli.report(cli.invalid("untangle", clash.message))
      decision_list.BadLine(line) => io.report(
        1,
        "untangle: can't use the decisions: line {line.number}: {system.unquoted_line(line.reason)}",
      )
      wav.Problem(problem) => refuse_input(problem.message)
      measure.NotFinite(_) | recording.SampleTooLarge(_) => refuse_input(
        "it has a sample that's infinite or not a number, or over 32768 times full scale"
      )
      io.Error { reason: :canceled, .. } => 1  // The run then ends by the signal that canceled it.
      io.Error(error) => io.report(1, "untangle: {error}")
    }
  }

  0
}
