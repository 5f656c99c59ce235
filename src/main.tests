// The command's options, report, refusals and saving. The files named main_*.tests have the rest.
import unix
import server/scenarios {
  CommandResult, check_all_or_nothing, read_file, read_file_bytes, run_command, write_file,
}
import ./channels { Channels }
import ./commands { Delay, block_frames, file_names, file_of, rate, repaired, sound, with_input }
import ./pcm { Encoding }
import ./plain
import ./plain_repair
import ./signals { Wiring, sure_noise }
import ./wav_files { chunk, format_of, riff, wav_file }

test "a flipped stretch is repaired, and every byte around it is kept" with scenarios {
  encoding = each(Encoding.all)
  healthy = sound(encoding, :healthy, 20 * block_frames)
  flipped = sound(encoding, :flipped, 20 * block_frames + 7)
  (before, after) =
    (chunk("fmt ", format_of(encoding, rate)) + chunk("bext", "take 3"), chunk("cue ", "x"))
  input = riff(before + chunk("data", concat([healthy, flipped, "?"])) + after)
  start = 12 + before.size + 8 + healthy.size
  (faded, end) = (start + block_frames * encoding.frame_size, start + flipped.size)

  with_input(input, () => {
    output = repaired()
    expect output[..start] == input[..start] and output[end..] == input[end..]
    expect output[faded..end] == sound(encoding, :healthy, 20 * block_frames + 7)[faded - start..]

    var fade = plain.samples(encoding, input[start..faded])
    for i in 0..block_frames { fade[2 * i + 1] *= 1.0 - 2.0 * F64(i) / F64(block_frames) }
    expect plain.agree(plain.samples(encoding, output[start..faded]), fade)
  })
}

test "every fault in a loud recording comes out as the plain version has it" with scenarios {
  encoding = each(Encoding.all)
  wirings = [Wiring.weak_flipped_right, :weak_right, :dead_right, :muted, :sum_difference, :flipped]
  var loud = Channels {}
  for wiring in wirings {
    part = sure_noise(wiring, 28 * block_frames, peak: 0.999)
    loud = Channels { left: loud.left + part.left, right: loud.right + part.right }
  }

  // Raising the first, and inverting the second, would clip.
  (loud.right[1000], loud.right[loud.right.size - 1000]) = (0.5, -1.0)
  samples = loud.encoded(encoding)
  blocks = samples.chunks(block_frames * encoding.frame_size)
    .map(bytes => channels.decoded(encoding, bytes).measured())
  stretches = survey.find_stretches(signals.packed(blocks, 0.08), [])
  expect stretches.count(stretch => stretch.finding is :certain(_)) == 5
  expected = plain_repair.repair(encoding, samples, stretches, block_frames)

  with_input(wav_file(format_of(encoding, rate), samples), () => {
    expect plain.agree(plain.samples(encoding, repaired()[44..]), expected.samples)
  })
}

test "a healthy, silent, uncertain or tiny recording is copied exactly" with scenarios {
  (wiring, frames) = each(
    (Wiring.healthy, 5000),
    (Wiring.muted, 5000),
    (Wiring.flipped_hiss, 5000),
    (Wiring.slightly_weak_right, 5000),
    (Wiring.flipped, 1000),
    (Wiring.flipped, 1),
    (Wiring.flipped, 0),
  )
  input = file_of(wiring, frames)
  with_input(input, () => { expect repaired() == input })
}

test "the report has every stretch, every crossfade, and the result in mono" with scenarios {
  wirings = [Wiring.healthy, :flipped, :muted, :dead_left, :sum_difference, :slightly_weak_right]
  samples = wirings.flat_map(wiring => sound(:int16, wiring, 30 * block_frames))
  with_input(wav_file(format_of(:int16, rate), samples), () => {
    expect run_command("in.wav") == CommandResult { stdout: full_report }
  })
}

const full_report = """
  0:14.400, 28800 frames, 2000 Hz, 16-bit

      From        To  Mono loss   After  Finding             Repair
  0:00.000  0:02.400     0.5 dB  0.5 dB  healthy             none
  0:02.400  0:04.800     9.9 dB  0.5 dB  flipped polarity    invert right
  0:04.800  0:07.200          -       -  silent              none
  0:07.200  0:09.600     3.0 dB  0.0 dB  dead left           copy right to left
  0:09.600  0:12.000     3.0 dB  0.5 dB  sum and difference  decode to left and right
  0:12.000  0:14.400     0.7 dB  0.7 dB  uneven levels?      none, as the measurements are borderline (would raise right 4.0 dB)

  Crossfade at 0:02.400, frames 4800 to 4959
  Crossfade at 0:04.800, frames 9600 to 9759
  Crossfade at 0:07.120, frames 14240 to 14399
  Crossfade at 0:09.520, frames 19040 to 19199
  Crossfade at 0:09.600, frames 19200 to 19359
  Crossfade at 0:11.920, frames 23840 to 23999

  In mono         Loss  Survives  Sounds thin  Nearly vanishes
  As recorded   2.4 dB  0:09.600     0:02.400         0:00.000
  With repairs  0.4 dB  0:12.000     0:00.000         0:00.000

  Nothing was written. Add --out FILE to save the result.

  """

test "--leave stops that kind of repair, and no other" with scenarios {
  input = file_of(:dead_left, 2400)
  with_input(input, () => {
    expect repaired("--leave dead-side") == input
    expect repaired("--leave uneven --leave flipped") != input
  })
}

test "--leave flipped-and-uneven leaves the polarity too, even if the levels are in doubt"
    with scenarios {
  input = file_of(:weak_flipped_right, Size(each(4800, 3200)))
  with_input(input, () => { expect repaired("--leave flipped-and-uneven") == input })
}

test "uneven levels are still reported where only the polarity is repaired" with scenarios {
  (frames, options) = each((4800, "--leave uneven"), (3200, ""))
  with_input(file_of(:weak_flipped_right, Size(frames)), () => {
    report = run_command("in.wav {options}").stdout
    expect report.contains("flipped polarity, uneven?  invert right (would also raise right 12.")
  })
}

test "the original can't be overwritten" with scenarios {
  input = file_of(:flipped, 2400)
  with_input(input, () => {
    result = run_command("in.wav -o ./in.wav")
    expect result.exit_code == 2 and result.stderr.contains("would overwrite the original")
    expect result.stdout == ""
    expect read_file_bytes("in.wav") == input
  })
}

test "the original can't be overwritten by a name that ends like a folder's" with scenarios {
  input = file_of(:flipped, 2400)
  with_input(input, () => {
    expect run_command("in.wav -o {each("in.wav/", "in.wav/.", "in.wav//")}").exit_code != 0
    expect read_file_bytes("in.wav") == input
  })
}

test "the last --out or --doubts wins" with scenarios {
  with_input(file_of(:flipped, 500), () => {
    expect run_command("in.wav -o a --doubts b -o c --doubts d").exit_code == 0
    expect ["a", "b", "c", "d"].filter(name => read_file_bytes(name) is not none) == ["c", "d"]
  })
}

test "whatever fails, the output is the old one or the whole new one" with scenarios {
  with_input(file_of(:flipped, 2100), () => {
    write_file("out.wav", "an earlier repair")
    check_all_or_nothing("in.wav -o out.wav")
  })
}

test "a signal at any moment ends the run, and leaves the old output or the whole new one alone" (
  delay: Delay,
) with scenarios {
  signal = each(unix.SignalKind.int, :term, :hup)
  with_input(file_of(:flipped, 2100), () => {
    whole = repaired()
    write_file("out.wav", "an earlier repair")
    names = file_names()

    // The disk is slow, so that the signal can come in any part of the save.
    scenarios.set_disk_fault(:slow(10s), optional: true)
    process = scenarios.start_command("in.wav -o out.wav")
    scenarios.wait(Duration.from_ms(delay))
    is_running = process.exit_code() is none
    process.signal(signal)

    expect process.wait_for_exit(11s) == if is_running { Int(signal.exit_code()) } else { 0 }
    expect file_names() == names and process.stderr() == ""
    expect read_file("out.wav") == "an earlier repair" or read_file_bytes("out.wav") == whole
  })
}

test "a file that's missing or isn't a recording is refused" with scenarios {
  with_input("some words, and no sound", () => {
    expect run_command("in.wav") == CommandResult {
      exit_code: 1,
      stderr: "untangle: can't use this recording: it isn't a WAV file\n",
    }

    expect run_command("x")
      == CommandResult { exit_code: 1, stderr: "untangle: \"x\": no such file or folder\n" }
  })
}

test "a sample that isn't a number is refused, and nothing is written" with scenarios {
  with_input(wav_file(format_of(:float32, rate), [0xff; 8]), () => {
    result = run_command("in.wav -o out.wav")
    expect result.exit_code == 1 and result.stderr.contains("not a number")
    expect read_file_bytes("out.wav") is none
  })
}

// Checks that a run prints no report and writes nothing, with or without --out.
fn check_refused(input: [u8], reason: Str) {
  with_input(input, () => {
    for options in ["", "-o out.wav"] {
      result = run_command("in.wav {options}")
      expect result.exit_code == 1 and result.stdout == "" and result.stderr.contains(reason)
    }

    expect read_file_bytes("out.wav") is none
  })
}

test "a take that a crashed recorder left with a size of 0 is refused" with scenarios {
  check_refused(file_of(:healthy, 0) + sound(:int16, :healthy, 8000), "header")
}

fn float_file(samples: [F32]) -> List<u8> {
  wav_file(format_of(:float32, rate), samples.flat_map(sample => copy sample.bits().le_bytes()[..]))
}

test "a float that's over 32768 is refused, and 32768 itself isn't" with scenarios {
  check_refused(float_file([0.5, 0.125, 0.125, 32768.004, 0.5, 0.5]), "full scale")
  check_refused(float_file([0.5, F32(-F64.infinity())]), "full scale")

  input = float_file([32768.0, 32768.0])
  with_input(input, () => { expect repaired() == input })
}
