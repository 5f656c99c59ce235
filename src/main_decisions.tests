// The command with --decisions.
import server/scenarios { CommandResult, read_file, read_file_bytes, run_command, write_file }
import ./commands {
  alike, checked_report, file_in_steps, file_names, file_of, inverted, mixed_by, opposed, repaired,
  square, weights, with_input,
}
import ./mix

fn healthy_then_silent() -> List<u8> {
  healthy: List<(Int, Int)> = [(5455, 6479), (6479, 5455), (10063, 11087), (11087, 10063)]
  file_in_steps([(25, healthy), (25, [(8271, 8271)])])
}

test "a list with a fault is refused by its line, with no report and no output" with scenarios {
  (list, reason) = each(
    (
      "0:02 0:03 keep\n# and before that\n0:01 0:02.1 swap sides\n0:04 end keep\n",
      "line 3: the span overlaps one on an earlier line",
    ),
    ("\n0:01 0:05.001 keep\n", "line 2: a time is past the end of the recording"),
    (
      "0:00 0:01 raise left 40 dB\n0:01 0:01.1 keep\n0:01.1 0:01.4 even levels\n"
        + "0:03 end invert right, even levels\n",
      "line 4: there's nothing but silence to even",
    ),
  )
  with_input(healthy_then_silent(), () => {
    write_file("mine.txt", list)
    expect run_command("in.wav --decisions mine.txt {each("", "-o out.wav")}")
      == CommandResult { exit_code: 1, stderr: "untangle: can't use the decisions: {reason}\n" }
    expect read_file_bytes("out.wav") is none
  })
}

test "a list that's missing is refused, and one that's there can't be overwritten" with scenarios {
  with_input(healthy_then_silent(), () => {
    expect run_command("in.wav --decisions mine.txt -o out.wav")
      == CommandResult { exit_code: 1, stderr: "untangle: \"mine.txt\": no such file or folder\n" }
    expect read_file_bytes("out.wav") is none

    write_file("mine.txt", "0:00 end keep")
    result = run_command("in.wav --decisions mine.txt -o ./mine.txt")
    expect result.exit_code == 2 and result.stdout == ""
    expect read_file("mine.txt") == "0:00 end keep"
  })
}

test "a second list is refused, so the first is neither dropped nor emptied" with scenarios {
  with_input(file_of(:flipped, 10_000), () => {
    write_file("mine.txt", "0:01 0:02 keep\n")
    write_file("more.txt", "0:03 0:04 swap sides\n")
    names = file_names()
    result =
      run_command("in.wav --decisions mine.txt --decisions more.txt --doubts mine.txt -o out.wav")
    expect result.exit_code == 2 and result.stdout == "" and result.stderr.contains("--decisions")
    expect read_file("mine.txt") == "0:01 0:02 keep\n" and file_names() == names
  })
}

type FileOption = decisions | doubts | out
type FileName = mine | more | new

test "whatever the options, each list is followed and kept, or else nothing is done" (
  options: [(FileOption, FileName, Bool)?; 4],
) with scenarios {
  given = options.filter_map(option => option)
  words = given.map(((option, file, is_joined)) => {
    "--{option.name}{if is_joined { "=" } else { " " }}{file.name}"
  })

  lists = given.filter(each => each.0 == :decisions).map(each => each.1)
  with_input(file_of(:flipped, 800), () => {
    write_file("mine", "0:00 0:00.08 keep")
    write_file("more", "0:00.24 end keep")
    (names, before) = (file_names(), lists.map(list => read_file(list.name)))
    result = run_command("in.wav {words.join(" ")}")
    expect lists.map(list => read_file(list.name)) == before
    if result.exit_code == 0 {
      expect result.stdout.count("your decision") == lists.size
    } else {
      expect result.stdout == "" and file_names() == names
    }
  })
}

test "a list with no decisions changes nothing, and keeping everything copies it" with scenarios {
  input = file_of(:flipped, 2407)
  with_input(input, () => {
    write_file("mine.txt", each("", "# nothing yet\n"))
    expect run_command("in.wav --decisions mine.txt") == run_command("in.wav")
    expect repaired("--decisions mine.txt") == repaired() and repaired() != input

    write_file("mine.txt", "0:00 end keep")
    expect repaired("--decisions mine.txt") == input
  })
}

test "a solo that's kept is spared, and the rest keeps the whole stretch's gain" with scenarios {
  music: List<(Int, Int)> = [(335, 79), (2383, 591)]
  input = file_in_steps([(20, music), (25, [(79, 79), (2639, 591)]), (5, music)])
  report = """
    0:05.000, 8000 frames, 1600 Hz, 16-bit

        From        To  Mono loss   After  Finding        Repair
    0:00.000  0:02.000     1.3 dB  0.0 dB  uneven levels  raise right 13.1 dB
    0:02.000  0:04.500     1.6 dB  1.6 dB  your decision  none
    0:04.500  0:05.000     1.3 dB  0.1 dB  uneven levels  raise right 13.1 dB

    Crossfade at 0:01.900, frames 3040 to 3199
    Crossfade at 0:04.500, frames 7200 to 7359

    In mono         Loss  Survives  Sounds thin  Nearly vanishes
    As recorded   1.5 dB  0:05.000     0:00.000         0:00.000
    With repairs  0.6 dB  0:05.000     0:00.000         0:00.000

    """
  raised = mix.gains(1.0, 20.5.sqrt())
  rows = [(20, raised), (45, mix.unchanged), (50, raised)]
  list = "# the solo is meant\n\n0:01.95  0:04.549  keep\n"
  expect checked_report(input, mixed_by(input, rows), list: list) == report
}

test "a lean that was only reported is evened by the span's own gap" with scenarios {
  input = file_in_steps([
    (10, [(3151, 6479), (5711, 4943), (10831, 11599), (13391, 10063)]),
    (40, [(2895, 6479), (5455, 4943), (11087, 11599), (13647, 10063)]),
  ])
  report = """
    0:05.000, 8000 frames, 1600 Hz, 16-bit

        From        To  Mono loss   After  Finding         Repair
    0:00.000  0:01.000     0.6 dB  0.6 dB  uneven levels?  none, as the measurements are borderline (would raise right 4.0 dB)
    0:01.000  0:05.000     0.6 dB  0.4 dB  your decision   raise right 4.1 dB

    Crossfade at 0:01.000, frames 1600 to 1759

    In mono         Loss  Survives  Sounds thin  Nearly vanishes
    As recorded   0.6 dB  0:05.000     0:00.000         0:00.000
    With repairs  0.4 dB  0:05.000     0:00.000         0:00.000

    """
  rows = [(10, mix.unchanged), (50, mix.gains(1.0, (281.0 / 109.0).sqrt()))]
  list = "0:01\t0:05.000\teven levels\r\n"
  expect checked_report(input, mixed_by(input, rows), list: list) == report
}

test "hum in a long pause is replaced, with no crossfade to the same repair" with scenarios {
  music: List<(Int, Int)> = [(12367, 20047), (12367, 21071), (28751, 20047), (28751, 21071)]
  pause: List<(Int, Int)> = [(20519, 20047), (20519, 21071), (20599, 20047), (20599, 21071)]
  input = file_in_steps([(35, music), (30, pause), (39, music)])
  report = """
    0:10.400, 16640 frames, 1600 Hz, 16-bit

        From        To  Mono loss   After  Finding        Repair
    0:00.000  0:03.500     3.0 dB  0.0 dB  dead right     copy left to right
    0:03.500  0:06.500     3.0 dB  0.0 dB  your decision  copy left to right
    0:06.500  0:10.400     3.0 dB  0.0 dB  dead right     copy left to right

    No crossfades.

    In mono         Loss  Survives  Sounds thin  Nearly vanishes
    As recorded   3.0 dB  0:10.400     0:00.000         0:00.000
    With repairs  0.0 dB  0:10.400     0:00.000         0:00.000

    """
  rows = [(104, weights((1.0, 0.0), (1.0, 0.0)))]
  list = "0:03.500 0:06.500 copy left to right\n"
  expect checked_report(input, mixed_by(input, rows), list: list) == report
}

test "spans in any order get their own repairs, whatever --leave says" with scenarios {
  input = file_in_steps([(50, [(5455, 10063), (6479, 11087), (10063, 5455), (11087, 6479)])])
  list = """
    0:03 0:04 swap sides
    0:00 0:01 invert left, raise right 3 dB
    0:02 0:03 decode with the sum on the right
    0:01 0:02 invert right
    """
  report = """
    0:05.000, 8000 frames, 1600 Hz, 16-bit

        From        To  Mono loss    After  Finding            Repair
    0:00.000  0:01.000    13.3 dB   0.7 dB  your decision      invert left, raise right 3.0 dB
    0:01.000  0:02.000    13.3 dB   0.8 dB  your decision      invert right
    0:02.000  0:03.000    13.3 dB   3.0 dB  your decision      decode with the sum on the right
    0:03.000  0:04.000    13.3 dB  12.2 dB  your decision      swap sides
    0:04.000  0:05.000    13.3 dB  13.3 dB  flipped polarity?  none, as you asked to leave it (would invert right)

    Crossfade at 0:00.900, frames 1440 to 1599
    Crossfade at 0:01.000, frames 1600 to 1759
    Crossfade at 0:01.900, frames 3040 to 3199
    Crossfade at 0:02.000, frames 3200 to 3359
    Crossfade at 0:02.900, frames 4640 to 4799
    Crossfade at 0:03.000, frames 4800 to 4959
    Crossfade at 0:03.900, frames 6240 to 6399

    In mono          Loss  Survives  Sounds thin  Nearly vanishes
    As recorded   13.3 dB  0:00.000     0:00.000         0:05.000
    With repairs   3.0 dB  0:03.000     0:00.000         0:02.000

    """
  rows = [
    (10, mix.gains(-1.0, 10.0.pow(0.15))),
    (20, inverted),
    (30, weights((1.0, 1.0), (-1.0, 1.0))),
    (40, weights((0.0, 1.0), (1.0, 0.0))),
    (50, mix.unchanged),
  ]
  expect checked_report(input, mixed_by(input, rows), "--leave flipped", list) == report
}

test "a silence that's kept holds no crossfade" with scenarios {
  flipped: List<(Int, Int)> = [(5711, 9807), (6735, 10831), (9807, 5711), (10831, 6735)]
  input = file_in_steps([(37, flipped), (30, [(0, 0)]), (37, flipped)])
  report = """
    0:10.400, 16640 frames, 1600 Hz, 16-bit

        From        To  Mono loss    After  Finding           Repair
    0:00.000  0:03.700    12.3 dB   0.4 dB  flipped polarity  invert right
    0:03.700  0:05.000          -        -  your decision     none
    0:05.000  0:06.700          -        -  silent            none
    0:06.700  0:09.000    12.3 dB   0.5 dB  flipped polarity  invert right
    0:09.000  0:10.400    12.3 dB  12.3 dB  your decision     none

    Crossfade at 0:03.600, frames 5760 to 5919
    Crossfade at 0:06.600, frames 10560 to 10719
    Crossfade at 0:08.900, frames 14240 to 14399

    In mono          Loss  Survives  Sounds thin  Nearly vanishes
    As recorded   12.3 dB  0:00.000     0:00.000         0:07.400
    With repairs   1.3 dB  0:06.000     0:00.000         0:01.400

    """
  rows = [(37, inverted), (67, mix.unchanged), (90, inverted), (104, mix.unchanged)]
  list = "0:03.7 0:05 keep\n0:09 end keep\n"
  expect checked_report(input, mixed_by(input, rows), list: list) == report
}

test "a raise of 40 dB is turned down as far as it would clip" with scenarios {
  input = file_in_steps([(5, [(3277, 1000), (-3277, -1000)])])
  with_input(input, () => {
    write_file("mine.txt", "0:00 end raise left 40 dB")
    expect run_command("in.wav --decisions mine.txt").stdout
      .contains("your decision  raise left 40.0 dB; peaks turned down by up to 20.0 dB")
    expect repaired("--decisions mine.txt") == file_in_steps([(5, [(32767, 100), (-32767, -100)])])
  })
}

test "a raise of 40 dB turns both sides down, and its row says how far" with scenarios {
  input = file_in_steps([(50, alike(2048))])
  trim = 32_767.0 / 212_700.0
  mended = mixed_by(input, [(50, mix.gains(100.0 * trim, trim))])
  expect checked_report(input, mended, list: "0:00 end raise left 40 dB\n") == """
    0:05.000, 8000 frames, 1600 Hz, 16-bit

        From        To  Mono loss   After  Finding        Repair
    0:00.000  0:05.000     0.2 dB  2.9 dB  your decision  raise left 40.0 dB; peaks turned down by up to 16.2 dB

    No crossfades.

    In mono         Loss  Survives  Sounds thin  Nearly vanishes
    As recorded   0.2 dB  0:05.000     0:00.000         0:00.000
    With repairs  2.9 dB  0:05.000     0:00.000         0:00.000

    """
}

test "a short healthy sound isn't inverted with the louder, flipped ones beside it" with scenarios {
  input = file_in_steps([(40, opposed(10_240)), (40, alike(4096)), (40, opposed(10_240))], 8000)
  report = """
    0:02.400, 19200 frames, 8000 Hz, 16-bit

        From        To  Mono loss   After  Finding        Repair
    0:00.000  0:00.800    13.0 dB  0.3 dB  your decision  invert right
    0:00.800  0:01.600     0.2 dB  0.2 dB  healthy        none
    0:01.600  0:02.400    13.0 dB  0.3 dB  your decision  invert right

    Crossfade at 0:00.780, frames 6240 to 6399
    Crossfade at 0:01.600, frames 12800 to 12959

    In mono         Loss  Survives  Sounds thin  Nearly vanishes
    As recorded   9.3 dB  0:00.800     0:00.000         0:01.600
    With repairs  0.3 dB  0:02.400     0:00.000         0:00.000

    """
  mended = mixed_by(input, [(40, inverted), (80, mix.unchanged), (120, inverted)])
  list = "0:00 0:00.8 invert right\n0:01.6 end invert right\n"
  expect checked_report(input, mended, list: list) == report
}

test "a loud note on the left doesn't get a real right side replaced" with scenarios {
  (quiet, note) =
    (square((20_303, 21_071), (20_600, 20_800), 40), square((8527, 32_591), (20_600, 20_800), 40))
  left = "none, as the sides may hold different things (would decode to left and right)"
  report = """
    0:10.400, 16640 frames, 1600 Hz, 16-bit

        From        To  Mono loss   After  Finding              Repair
    0:00.000  0:04.800     3.0 dB  3.0 dB  sum and difference?  {left}
    0:04.800  0:05.500     3.0 dB  3.0 dB  your decision        none
    0:05.500  0:10.400     3.0 dB  3.0 dB  sum and difference?  {left}

    No crossfades.

    In mono         Loss  Survives  Sounds thin  Nearly vanishes
    As recorded   3.0 dB  0:10.400     0:00.000         0:00.000
    With repairs  3.0 dB  0:10.400     0:00.000         0:00.000

    """
  input = file_in_steps([(50, quiet), (3, note), (51, quiet)])
  expect checked_report(input, input, list: "0:04.8 0:05.5 keep\n") == report
}
