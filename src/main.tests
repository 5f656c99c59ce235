// These tests run the real main on a simulated machine.
import server/scenarios { CommandResult, run_command, write_file }
import ./wav_files { format_body, wav_file }

fn with_input(contents: [u8], scene: fn()) {
  scenarios.run(main, autostart: false, () => {
    write_file("in.wav", contents)
    scene()
  })
}

test "a recording's format is printed" with scenarios {
  with_input(wav_file(format_body(), [0; 8]), () => {
    expect run_command("in.wav") == CommandResult { stdout: "2 frames, 8000 Hz, 16-bit\n" }
  })
}

test "a file that's missing or isn't a recording is refused" with scenarios {
  with_input("some words, and no sound", () => {
    expect run_command("in.wav") == CommandResult {
      exit_code: 1,
      stderr: "untangle: can't use this recording: it isn't a WAV file\n",
    }

    expect run_command("x")
      == CommandResult { exit_code: 1, stderr: "untangle: \"x\": no such file or folder\n" }
  })
}
