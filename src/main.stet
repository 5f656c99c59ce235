// The command line, and what each failure prints and exits with.
import cli
import io
import system
import ./wav

// Diagnoses a stereo WAV file.
data Options { input: cli.File }

Options is cli.Cli { input as "FILE" }

fn run(options: Options) {
  file = io.open(options.input.path())
  layout = wav.find_layout(file.size(), (at, size) => file.read_exact(at, size))
  Console.print("{layout.frames} frames, {layout.format.rate} Hz, {layout.format.encoding.title}")
}

fn refuse_input(reason: Str) -> u8 {
  io.report(1, "untangle: can't use this recording: {system.unquoted_line(reason)}")
}

fn main() -> u8 {
  options = cli.read<Options>("untangle") catch e { return cli.report(e) }
  run(options) catch e {
    return match e {
      wav.Problem(problem) => refuse_input(problem.message)
      io.Error(error) => io.report(1, "untangle: {error}")
    }
  }

  0
}
