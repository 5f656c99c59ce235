// Runs the real main on a simulated machine and makes its inputs, for the tests in main*.tests.
import server/scenarios { CommandResult, read_file_bytes, run_command, write_file }
import ./channels { Channels }
import ./main
import ./mix { Blend, Mix, Ramp }
import ./pcm { Encoding }
import ./signals { Wiring, sure_noise }
import ./takes
import ./wav_files { format_body, format_of, wav_file }

// A low rate keeps these tests quick. A block is then 160 frames, or 80 ms.
pub const rate = 2000
pub const block_frames = 160

pub fn with_input(contents: [u8], scene: fn()) {
  scenarios.run(main.main, autostart: false, () => {
    write_file("in.wav", contents)
    scene()
  })
}

pub fn sound(encoding: Encoding, wiring: Wiring, frames: Size) -> List<u8> {
  sure_noise(wiring, frames).encoded(encoding)
}

pub fn file_of(wiring: Wiring, frames: Size) -> List<u8> {
  wav_file(format_of(:int16, rate), sound(:int16, wiring, frames))
}

pub fn repaired(options: Str = "") -> List<u8> {
  expect run_command("in.wav -o out.wav {options}").exit_code == 0
  read_file_bytes("out.wav") else panic("it was written")
}

pub fn file_names() -> List<Text> {
  scenarios.main_host().edit_disk(disk => disk.files.keys().sorted())
}

// This is in milliseconds.
pub type Delay = Int where 0 <= it <= 30_000

pub fn file_with(left: List<F64>, right: List<F64>, hertz: u32 = takes.rate) -> List<u8> {
  wav_file(format_body(rate: hertz), Channels { left, right }.encoded(:int16))
}

// Each part lasts so many blocks, and repeats its frames, which are in steps.
pub fn file_in_steps(parts: [(Int, List<(Int, Int)>)], hertz: u32 = takes.rate) -> List<u8> {
  frames = parts.flat_map(((blocks, pattern)) => {
    List.filled_by(blocks * takes.block_frames, at => pattern[at % pattern.size])
  })

  file_with(
    frames.map(frame => F64(frame.0) / 32768.0),
    frames.map(frame => F64(frame.1) / 32768.0),
    hertz,
  )
}

// Returns 80 frames in which each side has two values, and `agreeing` of them have the same one of
// the two on both sides.
pub fn square(left: (Int, Int), right: (Int, Int), agreeing: Int) -> List<(Int, Int)> {
  List.filled_by(80, at => {
    (is_high, agrees) = (at % 2 == 1, at < agreeing)
    (if is_high { left.1 } else { left.0 }, if is_high == agrees { right.1 } else { right.0 })
  })
}

// In these two, the sides have a correlation of 0.9 and -0.9, and swing by so many steps.
pub fn alike(swing: Int) -> List<(Int, Int)> { square((79, 79 + swing), (79, 79 + swing), 76) }

pub fn opposed(swing: Int) -> List<(Int, Int)> { square((79, 79 + swing), (79, 79 + swing), 4) }

// Returns a 16-bit file as the plain version mixes it. `rows` has where each row ends, in blocks,
// and its mix.
pub fn mixed_by(input: [u8], rows: [(Int, Mix)]) -> List<u8> {
  var output = copy input[..44]
  for block, bytes in input[44..].chunks(4 * takes.block_frames).list() {
    (_, wanted) = rows.first_where(row => block < row.0) else panic("the rows cover it")
    ramp = Ramp { from: wanted, to: wanted }
    output += channels.decoded(:int16, bytes).mixed(ramp, takes.block_frames).encoded(:int16)
  }

  output
}

pub const inverted = mix.gains(1.0, -1.0)

// Returns the report, which has to be the same with and without --out. The output has to be
// exactly `mended`, outside the crossfades that the report declares.
pub fn checked_report(input: [u8], mended: [u8], options: Str = "", list: Str? = none) -> Text {
  var report = ""
  with_input(input, () => {
    var command = "in.wav {options}"
    if list is some(lines) {
      write_file("mine.txt", lines)
      command.add(" --decisions mine.txt")
    }

    result = run_command("{command} -o out.wav")
    report = result.stdout
    expect result == CommandResult { stdout: report }
    expect run_command(command).stdout
      == "{report}\nNothing was written. Add --out FILE to save the result.\n"

    output = read_file_bytes("out.wav") else panic("it was written")
    var expected = copy mended
    for first in crossfades_in(report) {
      (start, end) = (44 + 4 * first, 44 + 4 * (first + takes.block_frames))
      expected[start..end].copy_from(output[start..end])
    }

    expect output == expected
  })

  report
}

// Returns the first frame of each crossfade, and checks that it takes one block.
fn crossfades_in(report: Str) -> List<Int> {
  report.lines().filter(line => line.starts_with("Crossfade")).map(line => {
    ["Crossfade", "at", _, "frames", from, "to", to] = line.words().list() else panic("it has both")
    first = from.to_int() else panic("it's a frame")
    expect to.to_int() == first + takes.block_frames - 1
    first
  })
}

// Checks a run whose report has these rows, and crossfades that start at these frames.
pub fn check_take(input: [u8], mended: [u8], rows: Str, crossfades: [Int], options: Str = "") {
  report = checked_report(input, mended, options)
  [_, table, _, _] = report.split_text("\n\n").list() else panic("it has four parts")
  expect table.lines()[1..].join("\n") == rows and crossfades_in(report) == crossfades
}

pub fn weights(left: (F64, F64), right: (F64, F64)) -> Mix {
  Mix {
    left: Blend { of_left: left.0, of_right: left.1 },
    right: Blend { of_left: right.0, of_right: right.1 },
  }
}
