// The scale of the jaw's close-up. Heights are in micrometers.
import ../rules/cams { Micrometers, full_lift }
import ../rules/levers { Jaw }
import ./plots

// The close-up never zooms in further than this, so that a small shake is seen to be small.
const least_reach = 500

// How much of the picture's height the reach takes, out of 100. The rest is for the jaw's own size.
const reach_percent = 38.0

// The scale is marked this far above the seal line, and as far below.
pub data Gauge { reach: Int }

pub fn Gauge.new(jaw: Jaw) -> Gauge {
  claim every step in 0..jaw.flex.size {
    if jaw.machine.cam.timing.hold > 0 and jaw.is_sealing(step) {
      20_000 - result.reach <= jaw.height(step) <= 20_000 + result.reach
    }
  }

  Gauge { reach: plots.round_number_from(max(jaw.shake() else 0, least_reach)) }
}

// How far down the picture a height is, from 0 to 100. The seal line is in the middle.
pub fn Gauge.depth(self, height: Micrometers) -> F64 {
  (50.0 - reach_percent * (height - F64(full_lift)) / F64(@reach)).round_to(2)
}
