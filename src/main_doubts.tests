// The command with --doubts.
import unix
import server/scenarios {
  CommandResult, check_all_or_nothing, read_file, read_file_bytes, run_command, write_file,
}
import ./commands { Delay, file_in_steps, file_names, file_of, rate, repaired, sound, with_input }
import ./diagnosis { Fault }
import ./signals { Wiring }
import ./wav_files { format_body, format_of, wav_file }

// Its first 3.7 s lean a little to the left, and its last 3.7 s are flipped.
fn leaning_then_flipped() -> List<u8> {
  leaning: List<(Int, Int)> = [(2895, 6479), (5455, 4943), (11087, 11599), (13647, 10063)]
  flipped: List<(Int, Int)> = [(5711, 9807), (6735, 10831), (9807, 5711), (10831, 6735)]
  file_in_steps([(37, leaning), (30, [(0, 0)]), (37, flipped)])
}

const doubted_lean = "0:00.000  0:03.700  raise right 4.1 dB\n"

test "the doubts replace what was there, and change only the report's last line" with scenarios {
  with_input(leaning_then_flipped(), () => {
    (report, whole) = (run_command("in.wav -o out.wav").stdout, repaired())
    write_file("doubts.txt", "0:03.000  0:04.000  swap sides\n".repeat(9))
    expect run_command("in.wav --doubts doubts.txt") == CommandResult {
      stdout: "{report}\nOnly the doubts were written. Add --out FILE to save the result.\n",
    }

    expect read_file("doubts.txt") == doubted_lean
    expect run_command("in.wav --doubts more.txt -o new.wav") == CommandResult { stdout: report }
    expect read_file("more.txt") == doubted_lean and read_file_bytes("new.wav") == whole
  })
}

test "if the doubts can't be written, there's no report and no recording" with scenarios {
  with_input(leaning_then_flipped(), () => {
    expect run_command("in.wav --doubts missing/doubts.txt {each("", "-o out.wav")}")
      == CommandResult {
        exit_code: 1,
        stderr: "untangle: \"missing/doubts.txt\": no such file or folder\n",
      }

    expect read_file_bytes("out.wav") is none
  })
}

test "the doubts are saved first, and stay if the recording can't be" with scenarios {
  with_input(leaning_then_flipped(), () => {
    result = run_command("in.wav --doubts doubts.txt -o missing/out.wav")
    expect result.exit_code == 1 and result.stdout == "" and read_file("doubts.txt") == doubted_lean
  })
}

test "a refused recording or list saves no doubts" with scenarios {
  with_input(leaning_then_flipped(), () => {
    write_file("mine.txt", "nonsense")
    write_file("nan.wav", wav_file(format_of(:float32, rate), [0xff; 8]))
    write_file("doubts.txt", "earlier")
    command = each("mine.txt", "nan.wav", "in.wav --decisions mine.txt", "in.wav --decisions x")
    expect run_command("{command} --doubts doubts.txt").exit_code == 1
    expect read_file("doubts.txt") == "earlier"
  })
}

test "the doubts can't be the original, the list or the output" with scenarios {
  (options, message) = each(
    ("--doubts ./in.wav", "--doubts would overwrite the original"),
    ("--doubts ./mine.txt --decisions mine.txt", "--doubts would overwrite the decisions"),
    ("--doubts ./mine.txt -o mine.txt", "--out would overwrite the doubts"),
    ("--doubts ./new -o new", "--out would overwrite the doubts"),
  )
  input = leaning_then_flipped()
  with_input(input, () => {
    write_file("mine.txt", "0:00 0:01 keep")
    names = file_names()
    expect run_command("in.wav {options}")
      == CommandResult { exit_code: 2, stderr: "untangle: {message} (see --help)\n" }
    expect read_file_bytes("in.wav") == input and read_file("mine.txt") == "0:00 0:01 keep"
    expect file_names() == names
  })
}

test "whatever fails, the doubts are the old ones or all the new ones" with scenarios {
  with_input(file_of(:flipped, 500), () => {
    write_file("doubts.txt", "earlier")
    check_all_or_nothing("in.wav --doubts doubts.txt")
  })
}

test "a signal leaves no draft of the doubts, and no new recording without them" (delay: Delay)
    with scenarios {
  (signal, options) = (each(unix.SignalKind.int, :term, :hup), each("", "-o out.wav"))
  with_input(file_of(:flipped, 500), () => {
    whole = repaired()
    write_file("out.wav", "earlier")
    write_file("doubts.txt", "earlier")
    names = file_names()

    // There are two saves to wait for.
    scenarios.set_disk_fault(:slow(10s), optional: true)
    process = scenarios.start_command("in.wav --doubts doubts.txt {options}")
    scenarios.wait(Duration.from_ms(2 * delay))
    is_running = process.exit_code() is none
    process.signal(signal)

    expect process.wait_for_exit(11s) == if is_running { Int(signal.exit_code()) } else { 0 }
    expect file_names() == names and process.stderr() == ""
    if read_file("doubts.txt") == "0:00.000  0:00.250  invert right\n" {
      expect read_file("out.wav") == "earlier" or read_file_bytes("out.wav") == whole
    } else {
      expect read_file("doubts.txt") == "earlier" and read_file("out.wav") == "earlier"
    }
  })
}

test "doubts that were uncertain or left are repaired when they're given back" with scenarios {
  with_input(leaning_then_flipped(), () => {
    expect run_command("in.wav --doubts doubts.txt --leave flipped").stdout == """
      0:10.400, 16640 frames, 1600 Hz, 16-bit

          From        To  Mono loss    After  Finding            Repair
      0:00.000  0:03.700     0.6 dB   0.6 dB  uneven levels?     none, as the measurements are borderline (would raise right 4.1 dB)
      0:03.700  0:06.700          -        -  silent             none
      0:06.700  0:10.400    12.3 dB  12.3 dB  flipped polarity?  none, as you asked to leave it (would invert right)

      No crossfades.

      In mono         Loss  Survives  Sounds thin  Nearly vanishes
      As recorded   1.8 dB  0:03.700     0:00.000         0:03.700
      With repairs  1.8 dB  0:03.700     0:00.000         0:03.700

      Only the doubts were written. Add --out FILE to save the result.

      """
    expect read_file("doubts.txt") == "{doubted_lean}0:06.700  0:10.400  invert right\n"
    expect run_command("in.wav --decisions doubts.txt -o out.wav").stdout == """
      0:10.400, 16640 frames, 1600 Hz, 16-bit

          From        To  Mono loss   After  Finding        Repair
      0:00.000  0:03.700     0.6 dB  0.4 dB  your decision  raise right 4.1 dB
      0:03.700  0:06.700          -       -  silent         none
      0:06.700  0:10.400    12.3 dB  0.3 dB  your decision  invert right

      Crossfade at 0:03.700, frames 5920 to 6079
      Crossfade at 0:06.600, frames 10560 to 10719

      In mono         Loss  Survives  Sounds thin  Nearly vanishes
      As recorded   1.8 dB  0:03.700     0:00.000         0:03.700
      With repairs  0.4 dB  0:07.400     0:00.000         0:00.000

      """
  })
}

test "levels that were left come with their flip, and a short row is a comment" with scenarios {
  input = file_in_steps([(50, [(1103, 3151), (3151, 3663), (13391, 79), (15439, 591)])])
  with_input(input, () => {
    write_file("mine.txt", "0:02 0:04.8 keep\n")
    command = "in.wav --doubts doubts.txt --decisions mine.txt --leave uneven -o out.wav"
    expect run_command(command).stdout == """
      0:05.000, 8000 frames, 1600 Hz, 16-bit

          From        To  Mono loss   After  Finding                    Repair
      0:00.000  0:02.000     5.6 dB  1.5 dB  flipped polarity, uneven?  invert right (would also raise right 12.0 dB)
      0:02.000  0:04.800     5.6 dB  5.6 dB  your decision              none
      0:04.800  0:05.000     5.6 dB  2.2 dB  flipped polarity, uneven?  invert right (would also raise right 12.0 dB)

      Crossfade at 0:01.900, frames 3040 to 3199
      Crossfade at 0:04.800, frames 7680 to 7839

      In mono         Loss  Survives  Sounds thin  Nearly vanishes
      As recorded   5.6 dB  0:00.000     0:05.000         0:00.000
      With repairs  3.3 dB  0:02.200     0:02.800         0:00.000

      """
    expect read_file("doubts.txt") == """
      0:00.000  0:02.000  invert right, raise right 12.0 dB
      # 0:04.800  0:05.000  invert right, raise right 12.0 dB

      """
    expect run_command("in.wav --decisions doubts.txt --leave uneven").stdout == """
      0:05.000, 8000 frames, 1600 Hz, 16-bit

          From        To  Mono loss   After  Finding                    Repair
      0:00.000  0:02.000     5.6 dB  0.1 dB  your decision              invert right, raise right 12.0 dB
      0:02.000  0:05.000     5.6 dB  1.4 dB  flipped polarity, uneven?  invert right (would also raise right 12.0 dB)

      Crossfade at 0:01.900, frames 3040 to 3199

      In mono         Loss  Survives  Sounds thin  Nearly vanishes
      As recorded   5.6 dB  0:00.000     0:05.000         0:00.000
      With repairs  0.7 dB  0:05.000     0:00.000         0:00.000

      Nothing was written. Add --out FILE to save the result.

      """
  })
}

test "with no doubts the file is emptied, and giving it back changes nothing" with scenarios {
  healthy: List<(Int, Int)> = [(5711, 6735), (6735, 5711), (9807, 10831), (10831, 9807)]
  flipped: List<(Int, Int)> = [(5711, 9807), (6735, 10831), (9807, 5711), (10831, 6735)]
  with_input(file_in_steps([(37, healthy), (30, [(0, 0)]), (37, flipped)]), () => {
    write_file("doubts.txt", "0:01.000  0:02.000  swap sides\n")
    expect run_command("in.wav --doubts doubts.txt").exit_code == 0
    expect read_file("doubts.txt") == ""
    expect run_command("in.wav --decisions doubts.txt") == run_command("in.wav")
  })
}

test "a doubt is a comment if its To would take in one more frame" with scenarios {
  // A block is 20 ms at this rate, and one frame by itself is silent.
  with_input(wav_file(format_body(rate: 8000), sound(:int16, :flipped, 801)), () => {
    expect run_command("in.wav --doubts doubts.txt").stdout.contains("0:00.100  0:00.100")
    expect read_file("doubts.txt") == "# 0:00.000  0:00.100  invert right\n"
  })
}

// Returns the cells of each row that has `word`.
fn rows_with(word: Str, report: Str) -> List<List<Text>> {
  report.lines().filter(line => line.contains(word)).map(line => {
    line.split_text("  ").filter(cell => not cell.is_blank()).map(cell => "{cell.trim()}")
  })
}

// This is in frames.
type PartLength = Int where 1 <= it <= 5000

test "each doubt that's given back becomes its own row, and asking for them changes nothing" (
  parts: [(Wiring, PartLength); 4],
  leave: Fault?,
) with scenarios {
  samples = parts.flat_map(((wiring, frames)) => sound(:int16, wiring, frames))
  options = if leave is some(fault) { "--leave {fault.name.replace("_", "-")}" } else { "" }
  with_input(wav_file(format_of(:int16, rate), samples), () => {
    result = run_command("in.wav -o plain.wav {options}")
    expect run_command("in.wav -o out.wav --doubts doubts.txt {options}") == result
    expect read_file_bytes("out.wav") == read_file_bytes("plain.wav")

    list = read_file("doubts.txt") else panic("it was written")
    expect rows_with(":", list.replace("# ", "")).map(line => line[..2].join(" "))
      == rows_with("would", result.stdout).map(row => row[..2].join(" "))

    again = run_command("in.wav --decisions doubts.txt")
    expect again.exit_code == 0
    expect rows_with("your decision", again.stdout)
        .map(row => "{row[0]}  {row[1]}  {row[5].cut(';').0}")
      == list.lines().filter(line => not line.starts_with("#")).map(line => "{line}")
  })
}
