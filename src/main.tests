// These tests run the real main on a simulated machine.
import server/scenarios {
  CommandResult, check_all_or_nothing, read_file, read_file_bytes, run_command, write_file,
}
import unix
import ./channels { Channels }
import ./mix { Blend, Mix, Ramp }
import ./pcm { Encoding }
import ./plain
import ./plain_repair
import ./signals { Wiring, sure_noise }
import ./takes { steady, zeroed }
import ./wav_files { chunk, format_body, format_of, riff, wav_file }

// A low rate keeps these tests quick. A block is then 160 frames, or 80 ms.
const rate = 2000
const block_frames = 160

fn with_input(contents: [u8], scene: fn()) {
  scenarios.run(main, autostart: false, () => {
    write_file("in.wav", contents)
    scene()
  })
}

fn sound(encoding: Encoding, wiring: Wiring, frames: Size) -> List<u8> {
  sure_noise(wiring, frames).encoded(encoding)
}

fn file_of(wiring: Wiring, frames: Size) -> List<u8> {
  wav_file(format_of(:int16, rate), sound(:int16, wiring, frames))
}

fn repaired(options: Str = "") -> List<u8> {
  expect run_command("in.wav -o out.wav {options}").exit_code == 0
  read_file_bytes("out.wav") else panic("it was written")
}

test "a flipped stretch is repaired, and every byte around it is kept" with scenarios {
  encoding = each(Encoding.all)
  healthy = sound(encoding, :healthy, 20 * block_frames)
  flipped = sound(encoding, :flipped, 20 * block_frames + 7)
  (before, after) =
    (chunk("fmt ", format_of(encoding, rate)) + chunk("bext", "take 3"), chunk("cue ", "x"))
  input = riff(before + chunk("data", concat([healthy, flipped, "?"])) + after)
  start = 12 + before.size + 8 + healthy.size
  (faded, end) = (start + block_frames * encoding.frame_size, start + flipped.size)

  with_input(input, () => {
    output = repaired()
    expect output[..start] == input[..start] and output[end..] == input[end..]
    expect output[faded..end] == sound(encoding, :healthy, 20 * block_frames + 7)[faded - start..]

    var fade = plain.samples(encoding, input[start..faded])
    for i in 0..block_frames { fade[2 * i + 1] *= 1.0 - 2.0 * F64(i) / F64(block_frames) }
    expect plain.agree(plain.samples(encoding, output[start..faded]), fade)
  })
}

test "every fault in a loud recording comes out as the plain version has it" with scenarios {
  encoding = each(Encoding.all)
  wirings = [Wiring.weak_flipped_right, :weak_right, :dead_right, :muted, :sum_difference, :flipped]
  var loud = Channels {}
  for wiring in wirings {
    part = sure_noise(wiring, 28 * block_frames, peak: 0.999)
    loud = Channels { left: loud.left + part.left, right: loud.right + part.right }
  }

  // Raising the first, and inverting the second, would clip.
  (loud.right[1000], loud.right[loud.right.size - 1000]) = (0.5, -1.0)
  samples = loud.encoded(encoding)
  blocks = samples.chunks(block_frames * encoding.frame_size)
    .map(bytes => channels.decoded(encoding, bytes).measured())
  stretches = survey.find_stretches(signals.packed(blocks), 0.08, [])
  expect stretches.count(stretch => stretch.finding is :certain(_)) == 5
  expected = plain_repair.repair(encoding, samples, stretches, block_frames)

  with_input(wav_file(format_of(encoding, rate), samples), () => {
    expect plain.agree(plain.samples(encoding, repaired()[44..]), expected.samples)
  })
}

test "a healthy, silent, uncertain or tiny recording is copied exactly" with scenarios {
  (wiring, frames) = each(
    (Wiring.healthy, 5000),
    (Wiring.muted, 5000),
    (Wiring.flipped_hiss, 5000),
    (Wiring.slightly_weak_right, 5000),
    (Wiring.flipped, 1000),
    (Wiring.flipped, 1),
    (Wiring.flipped, 0),
  )
  input = file_of(wiring, frames)
  with_input(input, () => { expect repaired() == input })
}

test "the report has every stretch, every crossfade, and the result in mono" with scenarios {
  wirings = [Wiring.healthy, :flipped, :muted, :dead_left, :sum_difference, :slightly_weak_right]
  samples = wirings.flat_map(wiring => sound(:int16, wiring, 30 * block_frames))
  with_input(wav_file(format_of(:int16, rate), samples), () => {
    expect run_command("in.wav") == CommandResult { stdout: full_report }
  })
}

const full_report = """
  0:14.400, 28800 frames, 2000 Hz, 16-bit

      From        To  Mono loss   After  Finding             Repair
  0:00.000  0:02.400     0.5 dB  0.5 dB  healthy             none
  0:02.400  0:04.800     9.9 dB  0.5 dB  flipped polarity    invert right
  0:04.800  0:07.200          -       -  silent              none
  0:07.200  0:09.600     3.0 dB  0.0 dB  dead left           copy right to left
  0:09.600  0:12.000     3.0 dB  0.5 dB  sum and difference  decode to left and right
  0:12.000  0:14.400     0.7 dB  0.7 dB  uneven levels?      none, as the measurements are borderline (would raise right 4.0 dB)

  Crossfade at 0:02.400, frames 4800 to 4959
  Crossfade at 0:04.800, frames 9600 to 9759
  Crossfade at 0:07.120, frames 14240 to 14399
  Crossfade at 0:09.520, frames 19040 to 19199
  Crossfade at 0:09.600, frames 19200 to 19359
  Crossfade at 0:11.920, frames 23840 to 23999

  In mono         Loss  Survives  Sounds thin  Nearly vanishes
  As recorded   2.4 dB  0:09.600     0:02.400         0:00.000
  With repairs  0.4 dB  0:12.000     0:00.000         0:00.000

  Nothing was written. Add --out FILE to save the result.

  """

test "--leave stops that kind of repair, and no other" with scenarios {
  input = file_of(:dead_left, 2400)
  with_input(input, () => {
    expect repaired("--leave dead-side") == input
    expect repaired("--leave uneven --leave flipped") != input
  })
}

test "--leave flipped-and-uneven leaves the polarity too, even if the levels are in doubt"
    with scenarios {
  input = file_of(:weak_flipped_right, Size(each(4800, 3200)))
  with_input(input, () => { expect repaired("--leave flipped-and-uneven") == input })
}

test "uneven levels are still reported where only the polarity is repaired" with scenarios {
  (frames, options) = each((4800, "--leave uneven"), (3200, ""))
  with_input(file_of(:weak_flipped_right, Size(frames)), () => {
    report = run_command("in.wav {options}").stdout
    expect report.contains("flipped polarity, uneven?  invert right (would also raise right 12.")
  })
}

test "the original can't be overwritten" with scenarios {
  input = file_of(:flipped, 2400)
  with_input(input, () => {
    result = run_command("in.wav -o ./in.wav")
    expect result.exit_code == 2 and result.stderr.contains("would overwrite the original")
    expect read_file_bytes("in.wav") == input
  })
}

test "the original can't be overwritten by a name that ends like a folder's" with scenarios {
  input = file_of(:flipped, 2400)
  with_input(input, () => {
    expect run_command("in.wav -o {each("in.wav/", "in.wav/.", "in.wav//")}").exit_code != 0
    expect read_file_bytes("in.wav") == input
  })
}

test "whatever fails, the output is the old one or the whole new one" with scenarios {
  with_input(file_of(:flipped, 2100), () => {
    write_file("out.wav", "an earlier repair")
    check_all_or_nothing("in.wav -o out.wav")
  })
}

// These are in milliseconds.
type Delay = Int where 0 <= it <= 30_000

test "a signal at any moment ends the run, and leaves the old output or the whole new one alone" (
  delay: Delay,
) with scenarios {
  signal = each(unix.SignalKind.int, :term, :hup)
  with_input(file_of(:flipped, 2100), () => {
    whole = repaired()
    write_file("out.wav", "an earlier repair")
    names = file_names()

    // The disk is slow, so that the signal can come in any part of the save.
    scenarios.set_disk_fault(:slow(10s), optional: true)
    process = scenarios.start_command("in.wav -o out.wav")
    scenarios.wait(Duration.from_ms(delay))
    is_running = process.exit_code() is none
    process.signal(signal)

    expect process.wait_for_exit(11s) == if is_running { Int(signal.exit_code()) } else { 0 }
    expect file_names() == names and process.stderr() == ""
    expect read_file("out.wav") == "an earlier repair" or read_file_bytes("out.wav") == whole
  })
}

fn file_names() -> List<Text> {
  scenarios.main_host().edit_disk(disk => disk.files.keys().sorted())
}

test "a file that's missing or isn't a recording is refused" with scenarios {
  with_input("some words, and no sound", () => {
    expect run_command("in.wav") == CommandResult {
      exit_code: 1,
      stderr: "untangle: can't use this recording: it isn't a WAV file\n",
    }

    expect run_command("x")
      == CommandResult { exit_code: 1, stderr: "untangle: \"x\": no such file or folder\n" }
  })
}

test "a sample that isn't a number is refused, and nothing is written" with scenarios {
  with_input(wav_file(format_of(:float32, rate), [0xff; 8]), () => {
    result = run_command("in.wav -o out.wav")
    expect result.exit_code == 1 and result.stderr.contains("not a number")
    expect read_file_bytes("out.wav") is none
  })
}

// Checks that a run prints no report and writes nothing, with or without --out.
fn check_refused(input: [u8], reason: Str) {
  with_input(input, () => {
    for options in ["", "-o out.wav"] {
      result = run_command("in.wav {options}")
      expect result.exit_code == 1 and result.stdout == "" and result.stderr.contains(reason)
    }

    expect read_file_bytes("out.wav") is none
  })
}

test "a take that a crashed recorder left with a size of 0 is refused" with scenarios {
  check_refused(file_of(:healthy, 0) + sound(:int16, :healthy, 8000), "header")
}

fn float_file(samples: [F32]) -> List<u8> {
  wav_file(format_of(:float32, rate), samples.flat_map(sample => copy sample.bits().le_bytes()[..]))
}

test "a float that's over 32768 is refused, and 32768 itself isn't" with scenarios {
  check_refused(float_file([0.5, 0.125, 0.125, 32768.004, 0.5, 0.5]), "full scale")
  check_refused(float_file([0.5, F32(-F64.infinity())]), "full scale")

  input = float_file([32768.0, 32768.0])
  with_input(input, () => { expect repaired() == input })
}

fn file_with(left: List<F64>, right: List<F64>) -> List<u8> {
  wav_file(format_body(rate: takes.rate), Channels { left, right }.encoded(:int16))
}

// Returns the report, which has to be the same with and without --out. The output has to be
// exactly `mended`, outside the crossfades that the report declares.
fn checked_report(input: [u8], mended: [u8], options: Str = "", list: Str? = none) -> Text {
  var report = ""
  with_input(input, () => {
    var command = "in.wav {options}"
    if list is some(lines) {
      write_file("mine.txt", lines)
      command.add(" --decisions mine.txt")
    }

    result = run_command("{command} -o out.wav")
    report = result.stdout
    expect result == CommandResult { stdout: report }
    expect run_command(command).stdout
      == "{report}\nNothing was written. Add --out FILE to save the result.\n"

    output = read_file_bytes("out.wav") else panic("it was written")
    var expected = copy mended
    for first in crossfades_in(report) {
      (start, end) = (44 + 4 * first, 44 + 4 * (first + takes.block_frames))
      expected[start..end].copy_from(output[start..end])
    }

    expect output == expected
  })

  report
}

// Returns the first frame of each crossfade, and checks that it takes one block.
fn crossfades_in(report: Str) -> List<Int> {
  report.lines().filter(line => line.starts_with("Crossfade")).map(line => {
    ["Crossfade", "at", _, "frames", from, "to", to] = line.words().list() else panic("it has both")
    first = from.to_int() else panic("it's a frame")
    expect to.to_int() == first + takes.block_frames - 1
    first
  })
}

// Checks a run whose report has these rows, and crossfades that start at these frames.
fn check_take(input: [u8], mended: [u8], rows: Str, crossfades: [Int], options: Str = "") {
  report = checked_report(input, mended, options)
  [_, table, _, _] = report.split_text("\n\n").list() else panic("it has four parts")
  expect table.lines()[1..].join("\n") == rows and crossfades_in(report) == crossfades
}

test "a right side that cuts out and comes back inside blocks is dead" with scenarios {
  music = steady(1, -22.0)
  right = zeroed(music, 1930, 6070)
  rows = """
    0:00.000  0:01.300     0.1 dB  0.1 dB  healthy     none
    0:01.300  0:03.700     3.0 dB  0.0 dB  dead right  copy left to right
    0:03.700  0:05.000     0.1 dB  0.1 dB  healthy     none
    """
  mended = takes.spliced(right, 2080, 5920, music)
  check_take(file_with(music, right), file_with(music, mended), rows, [2080, 5760])
}

test "a left side that cuts out for good is dead" with scenarios {
  music = steady(1, -22.0)
  left = zeroed(music, 2410, 8000)
  rows = """
    0:00.000  0:01.600     0.1 dB  0.1 dB  healthy    none
    0:01.600  0:05.000     3.0 dB  0.0 dB  dead left  copy right to left
    """
  mended = takes.spliced(left, 2560, 8000, music)
  check_take(file_with(left, music), file_with(mended, music), rows, [2560])
}

const all_dead_right = "0:00.000  0:05.000     3.0 dB  0.0 dB  dead right  copy left to right"

test "a click doesn't bring a dead side to life" with scenarios {
  music = steady(1, -22.0)
  var right = List.filled(8000, 0.0)
  right[4050] = 0.3125
  check_take(file_with(music, right), file_with(music, music), all_dead_right, [])
}

test "healthy sound between two dropouts is kept" with scenarios {
  music = steady(1, -22.0)
  right = zeroed(zeroed(music, 0, 2720), 5280, 8000)
  rows = """
    0:00.000  0:01.700     3.0 dB  0.0 dB  dead right  copy left to right
    0:01.700  0:03.300     0.0 dB  0.0 dB  healthy     none
    0:03.300  0:05.000     3.0 dB  0.0 dB  dead right  copy left to right
    """
  check_take(file_with(music, right), file_with(music, music), rows, [2560, 5280])
}

test "speech on the left, with hiss on both sides and a pause, has a dead right" with scenarios {
  syllables = takes.cycled([-23.0, -23.0, -32.6, -32.6, -26.6, -26.6, -36.2, -36.2], 17)
  speech = takes.sound(1, syllables + List.filled(16, -57.0) + syllables)
  check_take(file_with(speech, steady(2, -57.0)), file_with(speech, speech), all_dead_right, [])
}

test "hum on either side is dead, unless it's to be left" with scenarios {
  (music, hum) =
    (steady(1, -12.0), List.filled_by(8000, at => if at % 32 < 16 { 0.0078 } else { -0.0078 }))
  (input, mended) = (file_with(hum, music), file_with(music, music))
  match each(0..3) {
    0 => check_take(file_with(music, hum), mended, all_dead_right, [])
    1 => {
      row = "0:00.000  0:05.000     3.0 dB  0.0 dB  dead left  copy right to left"
      check_take(input, mended, row, [])
    }
    else => {
      row = "0:00.000  0:05.000     3.0 dB  3.0 dB  dead left?  "
        + "none, as you asked to leave it (would copy right to left)"
      check_take(input, input, row, [], "--leave dead-side")
    }
  }
}

test "a narrow difference that rises and falls with the sum is still decoded" with scenarios {
  // These samples are whole steps, so that adding them is exact.
  in_steps = [(1, -19.2, -32.6), (2, -42.2, -57.1)].map(((seed, loud, soft)) => {
    levels = takes.cycled([loud, loud, loud, soft, soft, soft], 50)
    takes.sound(u8(seed), levels).map(sample => (sample * 32768.0).round() / 32768.0)
  })

  (sum, difference) = (in_steps[0], in_steps[1])
  decoded =
    file_with(takes.added(sum, difference), takes.added(sum, takes.scaled(difference, -1.0)))
  row = "0:00.000  0:05.000     3.0 dB  0.0 dB  sum and difference  decode to left and right"
  check_take(file_with(sum, difference), decoded, row, [])
}

test "a raise that would multiply a constant offset is only reported" with scenarios {
  music = takes.shifted(steady(1, measure.decibels(1.0 / 256.0)), 0.0625)
  input = file_with(music, takes.shifted(takes.scaled(music, 0.125), 0.01))
  row = "0:00.000  0:05.000     2.1 dB  2.1 dB  uneven levels?  "
    + "none, as it would raise a constant offset (would raise right 18.1 dB)"
  check_take(input, input, row, [])
}

test "a smaller offset is raised with the sound" with scenarios {
  music = steady(1, measure.decibels(1.0 / 1024.0))
  (left, right) =
    (takes.shifted(music, 1.0 / 32.0), takes.shifted(takes.scaled(music, 0.25), 1.0 / 96.0))
  input = file_with(left, right)
  raised = takes.scaled(channels.decoded(:int16, input[44..]).right, 4.0)
  row = "0:00.000  0:05.000     1.3 dB  0.0 dB  uneven levels  raise right 12.0 dB"
  check_take(input, file_with(left, raised), row, [])
}

test "a flip is still repaired where the offset keeps the levels from it" with scenarios {
  music = steady(1, measure.decibels(1.0 / 256.0))
  right = takes.shifted(takes.scaled(music, 0.125), 1.0 / 64.0)
  row = "0:00.000  0:05.000     4.2 dB  2.1 dB  flipped polarity, uneven?  "
    + "invert right (would also raise right 18.1 dB)"
  check_take(file_with(music, takes.scaled(right, -1.0)), file_with(music, right), row, [])
}

// A square wave at -36 dBFS.
fn hum_of(blocks: Size) -> List<F64> {
  List.filled_by(blocks * takes.block_frames, at => if at % 32 < 16 { 0.015625 } else { -0.015625 })
}

test "a side that comes back from hum in ambience that's as quiet is kept" with scenarios {
  (music, ambience) = (steady(1, -12.0, 104), takes.cycled([-36.0, -33.0, -36.0, -42.0], 104))
  left = takes.spliced(music, 4800, 11200, takes.sound(2, ambience))
  right = hum_of(30) + steady(3, -36.0, 40) + music[11200..]
  rows = """
    0:00.000  0:03.000     3.0 dB  0.0 dB  dead right  copy left to right
    0:03.000  0:10.400     0.0 dB  0.0 dB  healthy     none
    """
  mended = takes.spliced(right, 0, 4800, left)
  check_take(file_with(left, right), file_with(left, mended), rows, [4640])
}

test "music with only hum or a buzz on the right isn't decoded" with scenarios {
  input = match each(0..2) {
    0 => {
      levels = takes.cycled([-19.0, -19.0, -19.0, -23.0, -23.0, -23.0], 50)
      file_with(takes.sound(1, levels), hum_of(50))
    }
    else =>
      file_with(steady(1, -13.0), takes.sound(2, takes.cycled([-36.0, -33.0, -36.0, -42.0], 50)))
  }

  row = "0:00.000  0:05.000     3.0 dB  3.0 dB  sum and difference?  "
    + "none, as the sides may hold different things (would decode to left and right)"
  check_take(input, input, row, [])
}

// Each part lasts so many blocks, and repeats its frames, which are in steps.
fn file_in_steps(parts: [(Int, List<(Int, Int)>)]) -> List<u8> {
  frames = parts.flat_map(((blocks, pattern)) => {
    List.filled_by(blocks * takes.block_frames, at => pattern[at % pattern.size])
  })

  file_with(
    frames.map(frame => F64(frame.0) / 32768.0),
    frames.map(frame => F64(frame.1) / 32768.0),
  )
}

fn healthy_then_silent() -> List<u8> {
  healthy: List<(Int, Int)> = [(5455, 6479), (6479, 5455), (10063, 11087), (11087, 10063)]
  file_in_steps([(25, healthy), (25, [(8271, 8271)])])
}

test "a list with a fault is refused by its line, with no report and no output" with scenarios {
  (list, reason) = each(
    (
      "0:02 0:03 keep\n# and before that\n0:01 0:02.1 swap sides\n0:04 end keep\n",
      "line 3: the span overlaps one on an earlier line",
    ),
    ("\n0:01 0:05.001 keep\n", "line 2: a time is past the end of the recording"),
    (
      "0:00 0:01 raise left 40 dB\n0:01 0:01.1 keep\n0:01.1 0:01.4 even levels\n"
        + "0:03 end invert right, even levels\n",
      "line 4: there's nothing but silence to even",
    ),
  )
  with_input(healthy_then_silent(), () => {
    write_file("mine.txt", list)
    expect run_command("in.wav --decisions mine.txt {each("", "-o out.wav")}")
      == CommandResult { exit_code: 1, stderr: "untangle: can't use the decisions: {reason}\n" }
    expect read_file_bytes("out.wav") is none
  })
}

test "a list that's missing is refused, and one that's there can't be overwritten" with scenarios {
  with_input(healthy_then_silent(), () => {
    expect run_command("in.wav --decisions mine.txt -o out.wav")
      == CommandResult { exit_code: 1, stderr: "untangle: \"mine.txt\": no such file or folder\n" }
    expect read_file_bytes("out.wav") is none

    write_file("mine.txt", "0:00 end keep")
    result = run_command("in.wav --decisions mine.txt -o ./mine.txt")
    expect result.exit_code == 2 and result.stdout == ""
    expect read_file("mine.txt") == "0:00 end keep"
  })
}

test "a second list is refused, so the first is neither dropped nor emptied" with scenarios {
  with_input(file_of(:flipped, 10_000), () => {
    write_file("mine.txt", "0:01 0:02 keep\n")
    write_file("more.txt", "0:03 0:04 swap sides\n")
    names = file_names()
    result =
      run_command("in.wav --decisions mine.txt --decisions more.txt --doubts mine.txt -o out.wav")
    expect result.exit_code == 2 and result.stdout == "" and result.stderr.contains("--decisions")
    expect read_file("mine.txt") == "0:01 0:02 keep\n" and file_names() == names
  })
}

type FileOption = decisions | doubts | out
type FileName = mine | more | new

test "whatever the options, each list is followed and kept, or else nothing is done" (
  options: [(FileOption, FileName, Bool)?; 4],
) with scenarios {
  given = options.filter_map(option => option)
  words = given.map(((option, file, is_joined)) => {
    "--{option.name}{if is_joined { "=" } else { " " }}{file.name}"
  })

  lists = given.filter(each => each.0 == :decisions).map(each => each.1)
  with_input(file_of(:flipped, 800), () => {
    write_file("mine", "0:00 0:00.08 keep")
    write_file("more", "0:00.24 end keep")
    (names, before) = (file_names(), lists.map(list => read_file(list.name)))
    result = run_command("in.wav {words.join(" ")}")
    expect lists.map(list => read_file(list.name)) == before
    if result.exit_code == 0 {
      expect result.stdout.count("your decision") == lists.size
    } else {
      expect result.stdout == "" and file_names() == names
    }
  })
}

test "a list with no decisions changes nothing, and keeping everything copies it" with scenarios {
  input = file_of(:flipped, 2407)
  with_input(input, () => {
    write_file("mine.txt", each("", "# nothing yet\n"))
    expect run_command("in.wav --decisions mine.txt") == run_command("in.wav")
    expect repaired("--decisions mine.txt") == repaired() and repaired() != input

    write_file("mine.txt", "0:00 end keep")
    expect repaired("--decisions mine.txt") == input
  })
}

// Returns a 16-bit file as the plain version mixes it. `rows` has where each row ends, in blocks,
// and its mix.
fn mixed_by(input: [u8], rows: [(Int, Mix)]) -> List<u8> {
  var output = copy input[..44]
  for block, bytes in input[44..].chunks(4 * takes.block_frames).list() {
    (_, wanted) = rows.first_where(row => block < row.0) else panic("the rows cover it")
    ramp = Ramp { from: wanted, to: wanted }
    output += channels.decoded(:int16, bytes).mixed(ramp, takes.block_frames).encoded(:int16)
  }

  output
}

const inverted = mix.gains(1.0, -1.0)

fn weights(left: (F64, F64), right: (F64, F64)) -> Mix {
  Mix {
    left: Blend { of_left: left.0, of_right: left.1 },
    right: Blend { of_left: right.0, of_right: right.1 },
  }
}

test "a solo that's kept is spared, and the rest keeps the whole stretch's gain" with scenarios {
  music: List<(Int, Int)> = [(335, 79), (2383, 591)]
  input = file_in_steps([(20, music), (25, [(79, 79), (2639, 591)]), (5, music)])
  report = """
    0:05.000, 8000 frames, 1600 Hz, 16-bit

        From        To  Mono loss   After  Finding        Repair
    0:00.000  0:02.000     1.3 dB  0.0 dB  uneven levels  raise right 13.1 dB
    0:02.000  0:04.500     1.6 dB  1.6 dB  your decision  none
    0:04.500  0:05.000     1.3 dB  0.1 dB  uneven levels  raise right 13.1 dB

    Crossfade at 0:01.900, frames 3040 to 3199
    Crossfade at 0:04.500, frames 7200 to 7359

    In mono         Loss  Survives  Sounds thin  Nearly vanishes
    As recorded   1.5 dB  0:05.000     0:00.000         0:00.000
    With repairs  0.6 dB  0:05.000     0:00.000         0:00.000

    """
  raised = mix.gains(1.0, 20.5.sqrt())
  rows = [(20, raised), (45, mix.unchanged), (50, raised)]
  list = "# the solo is meant\n\n0:01.95  0:04.549  keep\n"
  expect checked_report(input, mixed_by(input, rows), list: list) == report
}

test "a lean that was only reported is evened by the span's own gap" with scenarios {
  input = file_in_steps([
    (10, [(3151, 6479), (5711, 4943), (10831, 11599), (13391, 10063)]),
    (40, [(2895, 6479), (5455, 4943), (11087, 11599), (13647, 10063)]),
  ])
  report = """
    0:05.000, 8000 frames, 1600 Hz, 16-bit

        From        To  Mono loss   After  Finding         Repair
    0:00.000  0:01.000     0.6 dB  0.6 dB  uneven levels?  none, as the measurements are borderline (would raise right 4.0 dB)
    0:01.000  0:05.000     0.6 dB  0.4 dB  your decision   raise right 4.1 dB

    Crossfade at 0:01.000, frames 1600 to 1759

    In mono         Loss  Survives  Sounds thin  Nearly vanishes
    As recorded   0.6 dB  0:05.000     0:00.000         0:00.000
    With repairs  0.4 dB  0:05.000     0:00.000         0:00.000

    """
  rows = [(10, mix.unchanged), (50, mix.gains(1.0, (281.0 / 109.0).sqrt()))]
  list = "0:01\t0:05.000\teven levels\r\n"
  expect checked_report(input, mixed_by(input, rows), list: list) == report
}

test "hum in a long pause is replaced, with no crossfade to the same repair" with scenarios {
  music: List<(Int, Int)> = [(12367, 20047), (12367, 21071), (28751, 20047), (28751, 21071)]
  pause: List<(Int, Int)> = [(20519, 20047), (20519, 21071), (20599, 20047), (20599, 21071)]
  input = file_in_steps([(35, music), (30, pause), (39, music)])
  report = """
    0:10.400, 16640 frames, 1600 Hz, 16-bit

        From        To  Mono loss   After  Finding        Repair
    0:00.000  0:03.500     3.0 dB  0.0 dB  dead right     copy left to right
    0:03.500  0:06.500     3.0 dB  0.0 dB  your decision  copy left to right
    0:06.500  0:10.400     3.0 dB  0.0 dB  dead right     copy left to right

    No crossfades.

    In mono         Loss  Survives  Sounds thin  Nearly vanishes
    As recorded   3.0 dB  0:10.400     0:00.000         0:00.000
    With repairs  0.0 dB  0:10.400     0:00.000         0:00.000

    """
  rows = [(104, weights((1.0, 0.0), (1.0, 0.0)))]
  list = "0:03.500 0:06.500 copy left to right\n"
  expect checked_report(input, mixed_by(input, rows), list: list) == report
}

test "spans in any order get their own repairs, whatever --leave says" with scenarios {
  input = file_in_steps([(50, [(5455, 10063), (6479, 11087), (10063, 5455), (11087, 6479)])])
  list = """
    0:03 0:04 swap sides
    0:00 0:01 invert left, raise right 3 dB
    0:02 0:03 decode with the sum on the right
    0:01 0:02 invert right
    """
  report = """
    0:05.000, 8000 frames, 1600 Hz, 16-bit

        From        To  Mono loss    After  Finding            Repair
    0:00.000  0:01.000    13.3 dB   0.7 dB  your decision      invert left, raise right 3.0 dB
    0:01.000  0:02.000    13.3 dB   0.8 dB  your decision      invert right
    0:02.000  0:03.000    13.3 dB   3.0 dB  your decision      decode with the sum on the right
    0:03.000  0:04.000    13.3 dB  12.2 dB  your decision      swap sides
    0:04.000  0:05.000    13.3 dB  13.3 dB  flipped polarity?  none, as you asked to leave it (would invert right)

    Crossfade at 0:00.900, frames 1440 to 1599
    Crossfade at 0:01.000, frames 1600 to 1759
    Crossfade at 0:01.900, frames 3040 to 3199
    Crossfade at 0:02.000, frames 3200 to 3359
    Crossfade at 0:02.900, frames 4640 to 4799
    Crossfade at 0:03.000, frames 4800 to 4959
    Crossfade at 0:03.900, frames 6240 to 6399

    In mono          Loss  Survives  Sounds thin  Nearly vanishes
    As recorded   13.3 dB  0:00.000     0:00.000         0:05.000
    With repairs   3.0 dB  0:03.000     0:00.000         0:02.000

    """
  rows = [
    (10, mix.gains(-1.0, 10.0.pow(0.15))),
    (20, inverted),
    (30, weights((1.0, 1.0), (-1.0, 1.0))),
    (40, weights((0.0, 1.0), (1.0, 0.0))),
    (50, mix.unchanged),
  ]
  expect checked_report(input, mixed_by(input, rows), "--leave flipped", list) == report
}

test "a silence that's kept holds no crossfade" with scenarios {
  flipped: List<(Int, Int)> = [(5711, 9807), (6735, 10831), (9807, 5711), (10831, 6735)]
  input = file_in_steps([(37, flipped), (30, [(0, 0)]), (37, flipped)])
  report = """
    0:10.400, 16640 frames, 1600 Hz, 16-bit

        From        To  Mono loss    After  Finding           Repair
    0:00.000  0:03.700    12.3 dB   0.4 dB  flipped polarity  invert right
    0:03.700  0:05.000          -        -  your decision     none
    0:05.000  0:06.700          -        -  silent            none
    0:06.700  0:09.000    12.3 dB   0.5 dB  flipped polarity  invert right
    0:09.000  0:10.400    12.3 dB  12.3 dB  your decision     none

    Crossfade at 0:03.600, frames 5760 to 5919
    Crossfade at 0:06.600, frames 10560 to 10719
    Crossfade at 0:08.900, frames 14240 to 14399

    In mono          Loss  Survives  Sounds thin  Nearly vanishes
    As recorded   12.3 dB  0:00.000     0:00.000         0:07.400
    With repairs   1.3 dB  0:06.000     0:00.000         0:01.400

    """
  rows = [(37, inverted), (67, mix.unchanged), (90, inverted), (104, mix.unchanged)]
  list = "0:03.7 0:05 keep\n0:09 end keep\n"
  expect checked_report(input, mixed_by(input, rows), list: list) == report
}

test "a raise of 40 dB is turned down as far as it would clip" with scenarios {
  input = file_in_steps([(5, [(3277, 1000), (-3277, -1000)])])
  with_input(input, () => {
    write_file("mine.txt", "0:00 end raise left 40 dB")
    expect run_command("in.wav --decisions mine.txt").stdout
      .contains("your decision  raise left 40.0 dB; peaks turned down by up to 20.0 dB")
    expect repaired("--decisions mine.txt") == file_in_steps([(5, [(32767, 100), (-32767, -100)])])
  })
}

// Its first 3.7 s lean a little to the left, and its last 3.7 s are flipped.
fn leaning_then_flipped() -> List<u8> {
  leaning: List<(Int, Int)> = [(2895, 6479), (5455, 4943), (11087, 11599), (13647, 10063)]
  flipped: List<(Int, Int)> = [(5711, 9807), (6735, 10831), (9807, 5711), (10831, 6735)]
  file_in_steps([(37, leaning), (30, [(0, 0)]), (37, flipped)])
}

const doubted_lean = "0:00.000  0:03.700  raise right 4.1 dB\n"

test "the doubts replace what was there, and change only the report's last line" with scenarios {
  with_input(leaning_then_flipped(), () => {
    (report, whole) = (run_command("in.wav -o out.wav").stdout, repaired())
    write_file("doubts.txt", "0:03.000  0:04.000  swap sides\n".repeat(9))
    expect run_command("in.wav --doubts doubts.txt") == CommandResult {
      stdout: "{report}\nOnly the doubts were written. Add --out FILE to save the result.\n",
    }

    expect read_file("doubts.txt") == doubted_lean
    expect run_command("in.wav --doubts more.txt -o new.wav") == CommandResult { stdout: report }
    expect read_file("more.txt") == doubted_lean and read_file_bytes("new.wav") == whole
  })
}

test "if the doubts can't be written, there's no report and no recording" with scenarios {
  with_input(leaning_then_flipped(), () => {
    expect run_command("in.wav --doubts missing/doubts.txt {each("", "-o out.wav")}")
      == CommandResult {
        exit_code: 1,
        stderr: "untangle: \"missing/doubts.txt\": no such file or folder\n",
      }

    expect read_file_bytes("out.wav") is none
  })
}

test "the doubts are saved first, and stay if the recording can't be" with scenarios {
  with_input(leaning_then_flipped(), () => {
    result = run_command("in.wav --doubts doubts.txt -o missing/out.wav")
    expect result.exit_code == 1 and result.stdout == "" and read_file("doubts.txt") == doubted_lean
  })
}

test "a refused recording or list saves no doubts" with scenarios {
  with_input(leaning_then_flipped(), () => {
    write_file("mine.txt", "nonsense")
    write_file("nan.wav", wav_file(format_of(:float32, rate), [0xff; 8]))
    write_file("doubts.txt", "earlier")
    command = each("mine.txt", "nan.wav", "in.wav --decisions mine.txt", "in.wav --decisions x")
    expect run_command("{command} --doubts doubts.txt").exit_code == 1
    expect read_file("doubts.txt") == "earlier"
  })
}

test "the doubts can't be the original, the list or the output" with scenarios {
  (options, message) = each(
    ("--doubts ./in.wav", "--doubts would overwrite the original"),
    ("--doubts ./mine.txt --decisions mine.txt", "--doubts would overwrite the decisions"),
    ("--doubts ./mine.txt -o mine.txt", "--out would overwrite the doubts"),
    ("--doubts ./new -o new", "--out would overwrite the doubts"),
  )
  input = leaning_then_flipped()
  with_input(input, () => {
    write_file("mine.txt", "0:00 0:01 keep")
    names = file_names()
    expect run_command("in.wav {options}")
      == CommandResult { exit_code: 2, stderr: "untangle: {message} (see --help)\n" }
    expect read_file_bytes("in.wav") == input and read_file("mine.txt") == "0:00 0:01 keep"
    expect file_names() == names
  })
}

test "whatever fails, the doubts are the old ones or all the new ones" with scenarios {
  with_input(file_of(:flipped, 500), () => {
    write_file("doubts.txt", "earlier")
    check_all_or_nothing("in.wav --doubts doubts.txt")
  })
}

test "a signal leaves no draft of the doubts, and no new recording without them" (delay: Delay)
    with scenarios {
  (signal, options) = (each(unix.SignalKind.int, :term, :hup), each("", "-o out.wav"))
  with_input(file_of(:flipped, 500), () => {
    whole = repaired()
    write_file("out.wav", "earlier")
    write_file("doubts.txt", "earlier")
    names = file_names()

    // There are two saves to wait for.
    scenarios.set_disk_fault(:slow(10s), optional: true)
    process = scenarios.start_command("in.wav --doubts doubts.txt {options}")
    scenarios.wait(Duration.from_ms(2 * delay))
    is_running = process.exit_code() is none
    process.signal(signal)

    expect process.wait_for_exit(11s) == if is_running { Int(signal.exit_code()) } else { 0 }
    expect file_names() == names and process.stderr() == ""
    if read_file("doubts.txt") == "0:00.000  0:00.250  invert right\n" {
      expect read_file("out.wav") == "earlier" or read_file_bytes("out.wav") == whole
    } else {
      expect read_file("doubts.txt") == "earlier" and read_file("out.wav") == "earlier"
    }
  })
}

test "doubts that were uncertain or left are repaired when they're given back" with scenarios {
  with_input(leaning_then_flipped(), () => {
    expect run_command("in.wav --doubts doubts.txt --leave flipped").stdout == """
      0:10.400, 16640 frames, 1600 Hz, 16-bit

          From        To  Mono loss    After  Finding            Repair
      0:00.000  0:03.700     0.6 dB   0.6 dB  uneven levels?     none, as the measurements are borderline (would raise right 4.1 dB)
      0:03.700  0:06.700          -        -  silent             none
      0:06.700  0:10.400    12.3 dB  12.3 dB  flipped polarity?  none, as you asked to leave it (would invert right)

      No crossfades.

      In mono         Loss  Survives  Sounds thin  Nearly vanishes
      As recorded   1.8 dB  0:03.700     0:00.000         0:03.700
      With repairs  1.8 dB  0:03.700     0:00.000         0:03.700

      Only the doubts were written. Add --out FILE to save the result.

      """
    expect read_file("doubts.txt") == "{doubted_lean}0:06.700  0:10.400  invert right\n"
    expect run_command("in.wav --decisions doubts.txt -o out.wav").stdout == """
      0:10.400, 16640 frames, 1600 Hz, 16-bit

          From        To  Mono loss   After  Finding        Repair
      0:00.000  0:03.700     0.6 dB  0.4 dB  your decision  raise right 4.1 dB
      0:03.700  0:06.700          -       -  silent         none
      0:06.700  0:10.400    12.3 dB  0.3 dB  your decision  invert right

      Crossfade at 0:03.700, frames 5920 to 6079
      Crossfade at 0:06.600, frames 10560 to 10719

      In mono         Loss  Survives  Sounds thin  Nearly vanishes
      As recorded   1.8 dB  0:03.700     0:00.000         0:03.700
      With repairs  0.4 dB  0:07.400     0:00.000         0:00.000

      """
  })
}

test "levels that were left come with their flip, and a short row is a comment" with scenarios {
  input = file_in_steps([(50, [(1103, 3151), (3151, 3663), (13391, 79), (15439, 591)])])
  with_input(input, () => {
    write_file("mine.txt", "0:02 0:04.8 keep\n")
    command = "in.wav --doubts doubts.txt --decisions mine.txt --leave uneven -o out.wav"
    expect run_command(command).stdout == """
      0:05.000, 8000 frames, 1600 Hz, 16-bit

          From        To  Mono loss   After  Finding                    Repair
      0:00.000  0:02.000     5.6 dB  1.5 dB  flipped polarity, uneven?  invert right (would also raise right 12.0 dB)
      0:02.000  0:04.800     5.6 dB  5.6 dB  your decision              none
      0:04.800  0:05.000     5.6 dB  2.2 dB  flipped polarity, uneven?  invert right (would also raise right 12.0 dB)

      Crossfade at 0:01.900, frames 3040 to 3199
      Crossfade at 0:04.800, frames 7680 to 7839

      In mono         Loss  Survives  Sounds thin  Nearly vanishes
      As recorded   5.6 dB  0:00.000     0:05.000         0:00.000
      With repairs  3.3 dB  0:02.200     0:02.800         0:00.000

      """
    expect read_file("doubts.txt") == """
      0:00.000  0:02.000  invert right, raise right 12.0 dB
      # 0:04.800  0:05.000  invert right, raise right 12.0 dB

      """
    expect run_command("in.wav --decisions doubts.txt --leave uneven").stdout == """
      0:05.000, 8000 frames, 1600 Hz, 16-bit

          From        To  Mono loss   After  Finding                    Repair
      0:00.000  0:02.000     5.6 dB  0.1 dB  your decision              invert right, raise right 12.0 dB
      0:02.000  0:05.000     5.6 dB  1.4 dB  flipped polarity, uneven?  invert right (would also raise right 12.0 dB)

      Crossfade at 0:01.900, frames 3040 to 3199

      In mono         Loss  Survives  Sounds thin  Nearly vanishes
      As recorded   5.6 dB  0:00.000     0:05.000         0:00.000
      With repairs  0.7 dB  0:05.000     0:00.000         0:00.000

      Nothing was written. Add --out FILE to save the result.

      """
  })
}

test "with no doubts the file is emptied, and giving it back changes nothing" with scenarios {
  healthy: List<(Int, Int)> = [(5711, 6735), (6735, 5711), (9807, 10831), (10831, 9807)]
  flipped: List<(Int, Int)> = [(5711, 9807), (6735, 10831), (9807, 5711), (10831, 6735)]
  with_input(file_in_steps([(37, healthy), (30, [(0, 0)]), (37, flipped)]), () => {
    write_file("doubts.txt", "0:01.000  0:02.000  swap sides\n")
    expect run_command("in.wav --doubts doubts.txt").exit_code == 0
    expect read_file("doubts.txt") == ""
    expect run_command("in.wav --decisions doubts.txt") == run_command("in.wav")
  })
}

test "a doubt is a comment if its To would take in one more frame" with scenarios {
  // A block is 20 ms at this rate, and one frame by itself is silent.
  with_input(wav_file(format_body(rate: 8000), sound(:int16, :flipped, 801)), () => {
    expect run_command("in.wav --doubts doubts.txt").stdout.contains("0:00.100  0:00.100")
    expect read_file("doubts.txt") == "# 0:00.000  0:00.100  invert right\n"
  })
}

// Returns the cells of each row that has `word`.
fn rows_with(word: Str, report: Str) -> List<List<Text>> {
  report.lines().filter(line => line.contains(word)).map(line => {
    line.split_text("  ").filter(cell => not cell.is_blank()).map(cell => "{cell.trim()}")
  })
}

// This is in frames.
type PartLength = Int where 1 <= it <= 5000

test "each doubt that's given back becomes its own row, and asking for them changes nothing" (
  parts: [(Wiring, PartLength); 4],
  leave: Fault?,
) with scenarios {
  samples = parts.flat_map(((wiring, frames)) => sound(:int16, wiring, frames))
  options = if leave is some(fault) { "--leave {fault.name.replace("_", "-")}" } else { "" }
  with_input(wav_file(format_of(:int16, rate), samples), () => {
    result = run_command("in.wav -o plain.wav {options}")
    expect run_command("in.wav -o out.wav --doubts doubts.txt {options}") == result
    expect read_file_bytes("out.wav") == read_file_bytes("plain.wav")

    list = read_file("doubts.txt") else panic("it was written")
    expect rows_with(":", list.replace("# ", "")).map(line => line[..2].join(" "))
      == rows_with("would", result.stdout).map(row => row[..2].join(" "))

    again = run_command("in.wav --decisions doubts.txt")
    expect again.exit_code == 0
    expect rows_with("your decision", again.stdout)
        .map(row => "{row[0]}  {row[1]}  {row[5].cut(';').0}")
      == list.lines().filter(line => not line.starts_with("#")).map(line => "{line}")
  })
}

test "an interview keeps its sides, though one speaker is quiet" with scenarios {
  input = file_in_steps([(52, [(79, 39), (1615, 119)]), (52, [(53, 79), (105, 1103)])])
  reason = "none, as the sound moves from side to side, which may be meant"
  rows = """
    0:00.000  0:05.200     2.6 dB  2.6 dB  uneven levels?  {reason} (would raise right 25.7 dB)
    0:05.200  0:10.400     2.6 dB  2.6 dB  dead left?      {reason} (would copy right to left)
    """
  check_take(input, input, rows, [])
}

// Returns 80 frames in which each side has two values, and `agreeing` of them have the same one of
// the two on both sides.
fn square(left: (Int, Int), right: (Int, Int), agreeing: Int) -> List<(Int, Int)> {
  List.filled_by(80, at => {
    (is_high, agrees) = (at % 2 == 1, at < agreeing)
    (if is_high { left.1 } else { left.0 }, if is_high == agrees { right.1 } else { right.0 })
  })
}

test "room sound doesn't get the raise of a loud line between its takes" with scenarios {
  room = square((4, 124), (24, 104), 58)
  input = file_in_steps([(37, room), (30, [(0, 0), (3072, 256)]), (37, room)])
  mended = file_in_steps([(37, room), (30, [(0, 0), (3072, 3072)]), (37, room)])
  left = "none, as the measurements are borderline (would decode to left and right)"
  rows = """
    0:00.000  0:03.700     1.5 dB  1.5 dB  sum and difference?  {left}
    0:03.700  0:06.700     2.3 dB  0.0 dB  uneven levels        raise right 21.6 dB
    0:06.700  0:10.400     1.5 dB  1.5 dB  sum and difference?  {left}
    """
  check_take(input, mended, rows, [5920, 10560])
}

// In these two, the sides have a correlation of 0.9 and -0.9, and swing by so many steps.
fn alike(swing: Int) -> List<(Int, Int)> { square((79, 79 + swing), (79, 79 + swing), 76) }

fn opposed(swing: Int) -> List<(Int, Int)> { square((79, 79 + swing), (79, 79 + swing), 4) }

test "a short healthy sound isn't inverted with the louder, flipped ones beside it" with scenarios {
  samples = file_in_steps([(40, opposed(10_240)), (40, alike(4096)), (40, opposed(10_240))])[44..]
  report = """
    0:02.400, 19200 frames, 8000 Hz, 16-bit

        From        To  Mono loss   After  Finding        Repair
    0:00.000  0:00.800    13.0 dB  0.3 dB  your decision  invert right
    0:00.800  0:01.600     0.2 dB  0.2 dB  healthy        none
    0:01.600  0:02.400    13.0 dB  0.3 dB  your decision  invert right

    Crossfade at 0:00.780, frames 6240 to 6399
    Crossfade at 0:01.600, frames 12800 to 12959

    In mono         Loss  Survives  Sounds thin  Nearly vanishes
    As recorded   9.3 dB  0:00.800     0:00.000         0:01.600
    With repairs  0.3 dB  0:02.400     0:00.000         0:00.000

    """
  input = wav_file(format_body(rate: 8000), samples)
  mended = mixed_by(input, [(40, inverted), (80, mix.unchanged), (120, inverted)])
  list = "0:00 0:00.8 invert right\n0:01.6 end invert right\n"
  expect checked_report(input, mended, list: list) == report
}

test "a lone healthy sound between flipped takes is healthy" with scenarios {
  flipped = opposed(8192)
  pause: List<(Int, Int)> = [(0, 0)]
  input = file_in_steps([(25, flipped), (25, pause), (3, alike(8192)), (25, pause), (26, flipped)])
  rows = """
    0:00.000  0:02.500    13.0 dB  0.2 dB  flipped polarity  invert right
    0:02.500  0:05.000          -       -  silent            none
    0:05.000  0:05.300     0.2 dB  0.2 dB  healthy           none
    0:05.300  0:07.800          -       -  silent            none
    0:07.800  0:10.400    13.0 dB  0.2 dB  flipped polarity  invert right
    """
  mended = mixed_by(input, [(25, inverted), (78, mix.unchanged), (104, inverted)])
  check_take(input, mended, rows, [4000, 12320])
}

test "a flipped thump doesn't get a quiet take inverted" with scenarios {
  input = file_in_steps([(50, alike(1024)), (2, opposed(20_480)), (52, alike(1024))])
  left = "none, as there's too little sound to be sure (would invert right)"
  rows = """
    0:00.000  0:05.000     0.2 dB   0.2 dB  healthy            none
    0:05.000  0:05.200    13.0 dB  13.0 dB  flipped polarity?  {left}
    0:05.200  0:10.400     0.2 dB   0.2 dB  healthy            none
    """
  check_take(input, input, rows, [])
}

test "a healthy beep doesn't hide flipped sound" with scenarios {
  input = file_in_steps([(50, opposed(1024)), (3, alike(20_480)), (51, opposed(1024))])
  rows = """
    0:00.000  0:05.000    13.0 dB  0.3 dB  flipped polarity  invert right
    0:05.000  0:05.300     0.2 dB  0.2 dB  healthy           none
    0:05.300  0:10.400    13.0 dB  0.3 dB  flipped polarity  invert right
    """
  mended = mixed_by(input, [(50, inverted), (53, mix.unchanged), (104, inverted)])
  check_take(input, mended, rows, [7840, 8480])
}

test "a loud note on the left doesn't get a real right side replaced" with scenarios {
  (quiet, note) =
    (square((20_303, 21_071), (20_600, 20_800), 40), square((8527, 32_591), (20_600, 20_800), 40))
  left = "none, as the sides may hold different things (would decode to left and right)"
  report = """
    0:10.400, 16640 frames, 1600 Hz, 16-bit

        From        To  Mono loss   After  Finding              Repair
    0:00.000  0:04.800     3.0 dB  3.0 dB  sum and difference?  {left}
    0:04.800  0:05.500     3.0 dB  3.0 dB  your decision        none
    0:05.500  0:10.400     3.0 dB  3.0 dB  sum and difference?  {left}

    No crossfades.

    In mono         Loss  Survives  Sounds thin  Nearly vanishes
    As recorded   3.0 dB  0:10.400     0:00.000         0:00.000
    With repairs  3.0 dB  0:10.400     0:00.000         0:00.000

    """
  input = file_in_steps([(50, quiet), (3, note), (51, quiet)])
  expect checked_report(input, input, list: "0:04.8 0:05.5 keep\n") == report
}
