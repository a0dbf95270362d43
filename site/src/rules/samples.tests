// Cams for the other tests to try.
import ./cams { Cam }
import ./laws { Law }
import ./timing

pub fn cam_of(law: Law, rise: Int, hold: Int, fall: Int) -> Cam {
  Cam { law, timing: timing.usual.resized(:fall, fall).resized(:hold, hold).resized(:rise, rise) }
}

// A test's parameter, from which any cam can be made.
pub data AnyCam { law: Law, rise: timing.Stroke, hold: timing.Dwell, fall: timing.Stroke }

pub fn AnyCam.cam(self) -> Cam { cam_of(@law, @rise, @hold, @fall) }
