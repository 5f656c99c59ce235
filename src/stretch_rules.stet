// The rules that every stretch of the program's own keeps. Only claims use these.
import ./blocks { Blocks }
import ./diagnosis { Fault }
import ./dropouts
import ./polarity
import ./stretch { Stretch }

// Whether a sure finding fits the energy that its repair is worked out from.
pub spec fn is_justified(stretch: Stretch, leave: [Fault]) -> Bool {
  :certain(fault) = stretch.finding else return true
  not stretch.energy.is_silent()
    and not leave.has(fault)
    and (fault != :dead_side or stretch.energy.balance().abs() >= 20.0)
}

pub spec fn spares_healthy_sound(stretch: Stretch, blocks: Blocks) -> Bool {
  stretch.finding != :certain(:dead_side)
    or dropouts.has_nothing_healthy(blocks, stretch.first, stretch.end)
}

pub spec fn spares_long_pauses(stretch: Stretch, blocks: Blocks) -> Bool {
  stretch.finding != :certain(:dead_side)
    or dropouts.has_no_long_pause(blocks, stretch.energy.weaker_side(), stretch.first, stretch.end)
}

pub spec fn spares_alike_sound(stretch: Stretch, blocks: Blocks) -> Bool {
  :certain(fault) = stretch.finding else return true
  not fault.has_flip
    or every at in stretch.first..stretch.end { not polarity.is_in_alike_sound(blocks, at) }
}
