// What the command finds and repairs, from a file's samples to the report and the output.
import server/scenarios
import ./channels
import ./commands {
  checked_report, weights, alike, check_take, file_in_steps, file_with, inverted, mixed_by, opposed,
  square,
}
import ./measure
import ./mix
import ./takes { steady, zeroed }

test "a right side that cuts out and comes back inside blocks is dead" with scenarios {
  music = steady(1, -22.0)
  right = zeroed(music, 1930, 6070)
  rows = """
    0:00.000  0:01.300     0.1 dB  0.1 dB  healthy     none
    0:01.300  0:03.700     3.0 dB  0.0 dB  dead right  copy left to right
    0:03.700  0:05.000     0.1 dB  0.1 dB  healthy     none
    """
  mended = takes.spliced(right, 2080, 5920, music)
  check_take(file_with(music, right), file_with(music, mended), rows, [2080, 5760])
}

test "a left side that cuts out for good is dead" with scenarios {
  music = steady(1, -22.0)
  left = zeroed(music, 2410, 8000)
  rows = """
    0:00.000  0:01.600     0.1 dB  0.1 dB  healthy    none
    0:01.600  0:05.000     3.0 dB  0.0 dB  dead left  copy right to left
    """
  mended = takes.spliced(left, 2560, 8000, music)
  check_take(file_with(left, music), file_with(mended, music), rows, [2560])
}

const all_dead_right = "0:00.000  0:05.000     3.0 dB  0.0 dB  dead right  copy left to right"

test "a click doesn't bring a dead side to life" with scenarios {
  music = steady(1, -22.0)
  var right = List.filled(8000, 0.0)
  right[4050] = 0.3125
  check_take(file_with(music, right), file_with(music, music), all_dead_right, [])
}

test "healthy sound between two dropouts is kept" with scenarios {
  music = steady(1, -22.0)
  right = zeroed(zeroed(music, 0, 2720), 5280, 8000)
  rows = """
    0:00.000  0:01.700     3.0 dB  0.0 dB  dead right  copy left to right
    0:01.700  0:03.300     0.0 dB  0.0 dB  healthy     none
    0:03.300  0:05.000     3.0 dB  0.0 dB  dead right  copy left to right
    """
  check_take(file_with(music, right), file_with(music, music), rows, [2560, 5280])
}

test "speech on the left, with hiss on both sides and a pause, has a dead right" with scenarios {
  syllables = takes.cycled([-23.0, -23.0, -32.6, -32.6, -26.6, -26.6, -36.2, -36.2], 17)
  speech = takes.sound(1, syllables + List.filled(16, -57.0) + syllables)
  check_take(file_with(speech, steady(2, -57.0)), file_with(speech, speech), all_dead_right, [])
}

test "hum on either side is dead, unless it's to be left" with scenarios {
  (music, hum) =
    (steady(1, -12.0), List.filled_by(8000, at => if at % 32 < 16 { 0.0078 } else { -0.0078 }))
  (input, mended) = (file_with(hum, music), file_with(music, music))
  match each(0..3) {
    0 => check_take(file_with(music, hum), mended, all_dead_right, [])
    1 => {
      row = "0:00.000  0:05.000     3.0 dB  0.0 dB  dead left  copy right to left"
      check_take(input, mended, row, [])
    }
    else => {
      row = "0:00.000  0:05.000     3.0 dB  3.0 dB  dead left?  "
        + "none, as you asked to leave it (would copy right to left)"
      check_take(input, input, row, [], "--leave dead-side")
    }
  }
}

test "a narrow difference that rises and falls with the sum is still decoded" with scenarios {
  // These samples are whole steps, so that adding them is exact.
  in_steps = [(1, -19.2, -32.6), (2, -42.2, -57.1)].map(((seed, loud, soft)) => {
    levels = takes.cycled([loud, loud, loud, soft, soft, soft], 50)
    takes.sound(u8(seed), levels).map(sample => (sample * 32768.0).round() / 32768.0)
  })

  (sum, difference) = (in_steps[0], in_steps[1])
  decoded =
    file_with(takes.added(sum, difference), takes.added(sum, takes.scaled(difference, -1.0)))
  row = "0:00.000  0:05.000     3.0 dB  0.0 dB  sum and difference  decode to left and right"
  check_take(file_with(sum, difference), decoded, row, [])
}

test "a raise that would multiply a constant offset is only reported" with scenarios {
  music = takes.shifted(steady(1, measure.decibels(1.0 / 256.0)), 0.0625)
  input = file_with(music, takes.shifted(takes.scaled(music, 0.125), 0.01))
  row = "0:00.000  0:05.000     2.1 dB  2.1 dB  uneven levels?  "
    + "none, as it would raise a constant offset (would raise right 18.1 dB)"
  check_take(input, input, row, [])
}

test "a smaller offset is raised with the sound" with scenarios {
  music = steady(1, measure.decibels(1.0 / 1024.0))
  (left, right) =
    (takes.shifted(music, 1.0 / 32.0), takes.shifted(takes.scaled(music, 0.25), 1.0 / 96.0))
  input = file_with(left, right)
  raised = takes.scaled(channels.decoded(:int16, input[44..]).right, 4.0)
  row = "0:00.000  0:05.000     1.3 dB  0.0 dB  uneven levels  raise right 12.0 dB"
  check_take(input, file_with(left, raised), row, [])
}

test "a flip is still repaired where the offset keeps the levels from it" with scenarios {
  music = steady(1, measure.decibels(1.0 / 256.0))
  right = takes.shifted(takes.scaled(music, 0.125), 1.0 / 64.0)
  row = "0:00.000  0:05.000     4.2 dB  2.1 dB  flipped polarity, uneven?  "
    + "invert right (would also raise right 18.1 dB)"
  check_take(file_with(music, takes.scaled(right, -1.0)), file_with(music, right), row, [])
}

// A square wave at -36 dBFS.
fn hum_of(blocks: Size) -> List<F64> {
  List.filled_by(blocks * takes.block_frames, at => if at % 32 < 16 { 0.015625 } else { -0.015625 })
}

test "a side that comes back from hum in ambience that's as quiet is kept" with scenarios {
  (music, ambience) = (steady(1, -12.0, 104), takes.cycled([-36.0, -33.0, -36.0, -42.0], 104))
  left = takes.spliced(music, 4800, 11200, takes.sound(2, ambience))
  right = hum_of(30) + steady(3, -36.0, 40) + music[11200..]
  rows = """
    0:00.000  0:03.000     3.0 dB  0.0 dB  dead right  copy left to right
    0:03.000  0:10.400     0.0 dB  0.0 dB  healthy     none
    """
  mended = takes.spliced(right, 0, 4800, left)
  check_take(file_with(left, right), file_with(left, mended), rows, [4640])
}

test "music with only hum or a buzz on the right isn't decoded" with scenarios {
  input = match each(0..2) {
    0 => {
      levels = takes.cycled([-19.0, -19.0, -19.0, -23.0, -23.0, -23.0], 50)
      file_with(takes.sound(1, levels), hum_of(50))
    }
    else =>
      file_with(steady(1, -13.0), takes.sound(2, takes.cycled([-36.0, -33.0, -36.0, -42.0], 50)))
  }

  row = "0:00.000  0:05.000     3.0 dB  3.0 dB  sum and difference?  "
    + "none, as the sides may hold different things (would decode to left and right)"
  check_take(input, input, row, [])
}

test "an interview keeps its sides, though one speaker is quiet" with scenarios {
  input = file_in_steps([(52, [(79, 39), (1615, 119)]), (52, [(53, 79), (105, 1103)])])
  reason = "none, as the sound moves from side to side, which may be meant"
  rows = """
    0:00.000  0:05.200     2.6 dB  2.6 dB  uneven levels?  {reason} (would raise right 25.7 dB)
    0:05.200  0:10.400     2.6 dB  2.6 dB  dead left?      {reason} (would copy right to left)
    """
  check_take(input, input, rows, [])
}

test "room sound doesn't get the raise of a loud line between its takes" with scenarios {
  room = square((4, 124), (24, 104), 58)
  input = file_in_steps([(37, room), (30, [(0, 0), (3072, 256)]), (37, room)])
  mended = file_in_steps([(37, room), (30, [(0, 0), (3072, 3072)]), (37, room)])
  left = "none, as the measurements are borderline (would decode to left and right)"
  rows = """
    0:00.000  0:03.700     1.5 dB  1.5 dB  sum and difference?  {left}
    0:03.700  0:06.700     2.3 dB  0.0 dB  uneven levels        raise right 21.6 dB
    0:06.700  0:10.400     1.5 dB  1.5 dB  sum and difference?  {left}
    """
  check_take(input, mended, rows, [5920, 10560])
}

test "a lone healthy sound between flipped takes is healthy" with scenarios {
  flipped = opposed(8192)
  pause: List<(Int, Int)> = [(0, 0)]
  input = file_in_steps([(25, flipped), (25, pause), (3, alike(8192)), (25, pause), (26, flipped)])
  rows = """
    0:00.000  0:02.500    13.0 dB  0.2 dB  flipped polarity  invert right
    0:02.500  0:05.000          -       -  silent            none
    0:05.000  0:05.300     0.2 dB  0.2 dB  healthy           none
    0:05.300  0:07.800          -       -  silent            none
    0:07.800  0:10.400    13.0 dB  0.2 dB  flipped polarity  invert right
    """
  mended = mixed_by(input, [(25, inverted), (78, mix.unchanged), (104, inverted)])
  check_take(input, mended, rows, [4000, 12320])
}

test "a flipped thump doesn't get a quiet take inverted" with scenarios {
  input = file_in_steps([(50, alike(1024)), (2, opposed(20_480)), (52, alike(1024))])
  left = "none, as there's too little sound to be sure (would invert right)"
  rows = """
    0:00.000  0:05.000     0.2 dB   0.2 dB  healthy            none
    0:05.000  0:05.200    13.0 dB  13.0 dB  flipped polarity?  {left}
    0:05.200  0:10.400     0.2 dB   0.2 dB  healthy            none
    """
  check_take(input, input, rows, [])
}

test "a healthy beep doesn't hide flipped sound" with scenarios {
  input = file_in_steps([(50, opposed(1024)), (3, alike(20_480)), (51, opposed(1024))])
  rows = """
    0:00.000  0:05.000    13.0 dB  0.3 dB  flipped polarity  invert right
    0:05.000  0:05.300     0.2 dB  0.2 dB  healthy           none
    0:05.300  0:10.400    13.0 dB  0.3 dB  flipped polarity  invert right
    """
  mended = mixed_by(input, [(50, inverted), (53, mix.unchanged), (104, inverted)])
  check_take(input, mended, rows, [7840, 8480])
}

test "a flipped take with a weak left has its right inverted and its left raised" with scenarios {
  input = file_in_steps([(50, square((79, 591), (79, 2127), 4))])
  expect checked_report(input, mixed_by(input, [(50, mix.gains(4.0, -1.0))])) == """
    0:05.000, 8000 frames, 1600 Hz, 16-bit

        From        To  Mono loss   After  Finding             Repair
    0:00.000  0:05.000     5.4 dB  0.2 dB  flipped and uneven  invert right, raise left 12.0 dB

    No crossfades.

    In mono         Loss  Survives  Sounds thin  Nearly vanishes
    As recorded   5.4 dB  0:00.000     0:05.000         0:00.000
    With repairs  0.2 dB  0:05.000     0:00.000         0:00.000

    """
}

// The sides have a correlation of 0.9, and each swings by so many steps.
fn leaning(left: Int, right: Int) -> List<(Int, Int)> {
  square((79, 79 + left), (79, 79 + right), 76)
}

test "a block in which a weak side is back at full level is left out of the raise" with scenarios {
  input = file_in_steps([(60, leaning(2048, 512)), (1, alike(2048)), (59, leaning(2048, 512))])
  raised = mix.gains(1.0, (128.0 / 9.0).sqrt())
  mended = mixed_by(input, [(60, raised), (61, mix.unchanged), (120, raised)])
  expect checked_report(input, mended) == """
    0:12.000, 19200 frames, 1600 Hz, 16-bit

        From        To  Mono loss   After  Finding         Repair
    0:00.000  0:06.000     1.5 dB  0.2 dB  uneven levels   raise right 11.5 dB
    0:06.000  0:06.100     0.2 dB  0.2 dB  uneven levels?  none, as it would come out far too loud (would raise right 11.5 dB)
    0:06.100  0:12.000     1.5 dB  0.2 dB  uneven levels   raise right 11.5 dB

    Crossfade at 0:05.900, frames 9440 to 9599
    Crossfade at 0:06.100, frames 9760 to 9919

    In mono         Loss  Survives  Sounds thin  Nearly vanishes
    As recorded   1.5 dB  0:12.000     0:00.000         0:00.000
    With repairs  0.2 dB  0:12.000     0:00.000         0:00.000

    """
}

test "hum stays in a long pause of a dead stretch, which is only reported" with scenarios {
  music = square((12_367, 28_751), (20_047, 21_071), 40)
  pause = square((20_519, 20_599), (20_047, 21_071), 40)
  input = file_in_steps([(35, music), (30, pause), (39, music)])
  copied = weights((1.0, 0.0), (1.0, 0.0))
  mended = mixed_by(input, [(35, copied), (65, mix.unchanged), (104, copied)])
  expect checked_report(input, mended) == """
    0:10.400, 16640 frames, 1600 Hz, 16-bit

        From        To  Mono loss   After  Finding      Repair
    0:00.000  0:03.500     3.0 dB  0.0 dB  dead right   copy left to right
    0:03.500  0:06.500     3.0 dB  3.0 dB  dead right?  none, as there's too little sound to be sure (would copy left to right)
    0:06.500  0:10.400     3.0 dB  0.0 dB  dead right   copy left to right

    Crossfade at 0:03.400, frames 5440 to 5599
    Crossfade at 0:06.500, frames 10400 to 10559

    In mono         Loss  Survives  Sounds thin  Nearly vanishes
    As recorded   3.0 dB  0:10.400     0:00.000         0:00.000
    With repairs  0.0 dB  0:10.400     0:00.000         0:00.000

    """
}

test "a brief, loud lean the other way puts a take in doubt" with scenarios {
  input = file_in_steps([(110, leaning(2048, 512)), (42, leaning(2048, 8192))], 8000)
  expect checked_report(input, input) == """
    0:03.040, 24320 frames, 8000 Hz, 16-bit

        From        To  Mono loss   After  Finding         Repair
    0:00.000  0:02.200     1.5 dB  1.5 dB  uneven levels?  none, as the sound moves from side to side, which may be meant (would raise right 12.0 dB)
    0:02.200  0:03.040     1.5 dB  1.5 dB  uneven levels?  none, as there's too little sound to be sure (would raise left 12.0 dB)

    No crossfades.

    In mono         Loss  Survives  Sounds thin  Nearly vanishes
    As recorded   1.5 dB  0:03.040     0:00.000         0:00.000
    With repairs  1.5 dB  0:03.040     0:00.000         0:00.000

    """
}

test "a short, silent pause is inverted with its stretch, though its sides are alike"
    with scenarios {
  input = file_in_steps([(47, opposed(4096)), (10, [(59, 59), (99, 99)]), (47, opposed(4096))])
  expect checked_report(input, mixed_by(input, [(104, inverted)])) == """
    0:10.400, 16640 frames, 1600 Hz, 16-bit

        From        To  Mono loss   After  Finding           Repair
    0:00.000  0:10.400    13.0 dB  0.2 dB  flipped polarity  invert right

    No crossfades.

    In mono          Loss  Survives  Sounds thin  Nearly vanishes
    As recorded   13.0 dB  0:00.000     0:00.000         0:10.400
    With repairs   0.2 dB  0:10.400     0:00.000         0:00.000

    """
}

test "a flipped sound of under half a second among healthy ones has its own row" with scenarios {
  input = file_in_steps([(60, alike(4096)), (22, opposed(4096)), (60, alike(4096))], 8000)
  expect checked_report(input, input) == """
    0:02.840, 22720 frames, 8000 Hz, 16-bit

        From        To  Mono loss    After  Finding            Repair
    0:00.000  0:01.200     0.2 dB   0.2 dB  healthy            none
    0:01.200  0:01.640    13.0 dB  13.0 dB  flipped polarity?  none, as there's too little sound to be sure (would invert right)
    0:01.640  0:02.840     0.2 dB   0.2 dB  healthy            none

    No crossfades.

    In mono         Loss  Survives  Sounds thin  Nearly vanishes
    As recorded   0.9 dB  0:02.400     0:00.000         0:00.440
    With repairs  0.9 dB  0:02.400     0:00.000         0:00.440

    """
}
