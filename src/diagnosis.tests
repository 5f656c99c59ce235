import ./measurements { energy_with, power_of }

// The levels are in dBFS.
fn sound(left_level: F64, right_level: F64, correlation: F64, tracking: F64 = 1.0) -> Energy {
  energy = energy_with(power_of(left_level), power_of(right_level), correlation)
  Energy { ..energy, together: tracking * energy.together }
}

fn finding(energy: Energy, seconds: F64 = 10.0, leave: [Fault] = []) -> Finding {
  judge(Evidence { energy, seconds }, Context { is_dropout: true }, leave)
}

test "mono, ordinary and very wide stereo are healthy" {
  expect finding(sound(-20.0, each(-22.5, -20.0, -17.5), each(1.0, 0.6, 0.0, -0.2))) == :healthy
}

test "each fault is recognized" {
  expect finding(sound(-20.0, -20.0, -0.8)) == :certain(:flipped)
  expect finding(sound(-20.0, -F64.infinity(), 0.0)) == :certain(:dead_side)
  expect finding(sound(-70.0, -45.0, 0.0)) == :certain(:dead_side)
  expect finding(sound(-10.0, -55.0, 0.0)) == :certain(:dead_side)
  expect finding(sound(-26.0, -20.0, 0.8)) == :certain(:uneven)
  expect finding(sound(-20.0, -30.0, -0.8)) == :certain(:flipped_and_uneven)
  expect finding(sound(-20.0, -30.0, 0.1)) == :certain(:sum_difference)
}

test "silence is no fault, whatever it looks like" {
  expect finding(sound(-61.0, each(-61.0, -70.0, -F64.infinity()), each(-1.0, 0.0, 1.0))) == :silent
}

test "weak evidence is uncertain" {
  expect finding(sound(-20.0, -20.0, -0.35)) == :uncertain(:flipped, :borderline)
  expect finding(sound(-20.0, -24.0, 0.9)) == :uncertain(:uneven, :borderline)
  expect finding(sound(-30.0, -20.0, 0.0)) == :uncertain(:uneven, :borderline)
  expect finding(sound(-20.0, -30.0, 0.4)) == :uncertain(:sum_difference, :borderline)
  expect finding(sound(-20.0, -20.0, -1.0), seconds: 0.9) == :uncertain(:flipped, :too_short)
  expect finding(sound(-20.0, -30.0, 0.0, tracking: 0.5)) == :uncertain(:sum_difference, :unrelated)
}

test "polarity is repaired even where the levels are in doubt" {
  energy = sound(-20.0, -30.0, -0.9)
  expect finding(energy, seconds: 1.5) == :certain(:flipped)
  expect finding(energy, leave: [:uneven]) == :certain(:flipped)
  expect judge(Evidence { energy, seconds: 10.0 }, Context { takes_turns: true }, [])
    == :certain(:flipped)
  expect finding(energy, leave: [:flipped]) == :uncertain(:flipped_and_uneven, :overruled)
}

fn mirror(a: Energy, b: Energy) -> Bool {
  are_mirror_images(Evidence { energy: a, seconds: 10.0 }, Evidence { energy: b, seconds: 10.0 })
}

test "a mirror image leans the other way, and is otherwise alike" {
  expect mirror(sound(-20.0, -30.0, 0.9), sound(-28.0, -20.0, 0.8))
  expect not mirror(sound(-20.0, -30.0, 0.9), sound(-20.0, -20.0, 0.9))
  expect not mirror(sound(-20.0, -30.0, 0.0), sound(-30.0, -20.0, 0.9))
  expect not mirror(sound(-20.0, -30.0, 0.0), sound(-90.0, -20.0, 0.0))
}

test "a steady side is dead if it's 20 dB down and unrelated" {
  steady = Evidence { energy: sound(-20.0, -40.1, 0.2), seconds: 10.0, is_steady: true }
  context = Context { is_dropout: true }
  expect judge(steady, context, []) == :certain(:dead_side)
  expect judge(Evidence { ..steady, is_steady: false }, context, []) == :certain(:sum_difference)
  expect judge(Evidence { ..steady, energy: sound(-20.0, -39.9, 0.2) }, context, [])
    == :certain(:sum_difference)
  expect judge(Evidence { ..steady, energy: sound(-20.0, -45.0, 0.9) }, context, [])
    == :certain(:uneven)
}

test "steady noise takes turns with a lean that's nearly as wide" {
  steady = Evidence { energy: sound(-45.0, -20.0, 0.0), seconds: 10.0, is_steady: true }
  expect are_mirror_images(steady, Evidence { energy: sound(-27.0, -45.0, 0.0), seconds: 10.0 })
  expect not are_mirror_images(steady, Evidence { energy: sound(-20.0, -25.0, 0.0), seconds: 10.0 })
}

test "a side is dead before its raise would be over 40 dB" {
  (gap, correlation) = (each(-40.0, 40.0) + each(-1e-6, -1e-14, 0.0, 1e-14, 1e-6), each(-0.9, 0.9))
  energy = sound(-10.0, -10.0 - gap, correlation)
  fault = suspect(energy) else panic("the levels are uneven")
  expect fault.repair(energy).mix().is_within(100.000001)
}

// This is in decibels.
type Gap = Int where -50 <= it <= 50

test "sound that's only reported gets the finding that it would if it were too short" (
  gap: Gap,
  tenths: i8,
  is_steady: Bool,
) {
  energy = sound(each(-20.0, -70.0), -20.0 - F64(gap), F64(tenths % 11) / 10.0)
  expect only_report(Evidence { energy, seconds: 10.0, is_steady })
    == judge(Evidence { energy, seconds: 0.1, is_steady }, Context {}, [])
}
