// The reader's own cam, which one chapter hands on to the next.
import ./rules/cams
import ./rules/laws { Law }
import ./rules/timing { Timing }

pub var cam = cams.usual

pub live description =
  "{@cam.law.label} cam, rising in {@cam.timing.rise}° and returning in {@cam.timing.fall}°"

pub fn choose_law(law: Law) { @cam.law = law }

pub fn retime(shares: Timing) { @cam.timing = shares }
