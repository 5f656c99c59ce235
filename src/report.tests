fn energy(left: F64, right: F64, cross: F64) -> Energy { Energy { frames: 1, left, right, cross } }

test "the loss in mono" {
  expect loss_text(energy(1.0, 1.0, 1.0)) == "0.0 dB"
  expect loss_text(energy(1.0, 1.0, 0.0)) == "3.0 dB"
  expect loss_text(energy(1.0, 0.0, 0.0)) == "3.0 dB"
  expect loss_text(energy(1.0, 1.0, -0.98)) == "20.0 dB"
  expect loss_text(energy(1.0, 1.0, each(-1.0, -1.0000001))) == "all"
  expect loss_text(energy(0.0, 0.0, 0.0)) == "-"
}

test "how sound survives in mono" {
  expect survival(energy(1.0, 1.0, 0.0)) == :survives
  expect survival(energy(1.0, 1.0, -0.5)) == :thin
  expect survival(energy(1.0, 1.0, -0.9)) == :vanishes
  expect survival(energy(0.0, 0.0, 0.0)) is none
}

test "times" {
  expect time_text(61 * 44100 + 882, 44100) == "1:01.020"
  expect time_text(3723 * 48000, 48000) == "1:02:03.000"
}
