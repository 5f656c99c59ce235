import server/scenarios {
  check_all_or_nothing, main_host, read_file_bytes, run_command, write_file,
}

fn counting(start: Int, end: Int) -> List<u8> {
  List.filled_by(end - start, at => u8((start + at) % 251))
}

// With pieces of one byte, this has enough shares for a sync on the way.
const size = 300

// Saves to the path that it's given. Any second argument makes a piece in the middle fail.
fn save_counting() -> u8 {
  if cores.count() == 1 { panic("these tests are of several cores") }
  args = Env.args()
  is_failing = args.size > 1
  save("{args[0]}", size, 1, (start, end, edit buffer) => {
    if is_failing and start == 200 { fail io.error("source", :changed) }
    buffer = [9, 9] + counting(start, end)
    2
  }) catch e {
    return io.report(1, "{e}")
  }

  0
}

test "the cores write every piece in its place, or the old file stays" with scenarios {
  scenarios.run(save_counting, autostart: false, () => {
    write_file("out", "earlier")
    result = run_command("out failing")
    expect result.exit_code == 1 and result.stderr.starts_with("\"source\"")
    expect read_file_bytes("out") == copy "earlier".bytes

    expect run_command("out").exit_code == 0
    expect read_file_bytes("out") == counting(0, size)
  })
}

test "whatever fails while the cores write, the file is the old one or the whole new one"
    with scenarios {
  set_time_limit(120s)
  scenarios.run(save_counting, autostart: false, () => {
    write_file("out", "earlier")
    check_all_or_nothing("out")
  })
}
