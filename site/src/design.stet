// The reader's own cam, which one chapter hands on to the next.
import ./rules/cams
import ./rules/laws { Law }
import ./rules/timing { Timing }

pub var cam = cams.usual

pub fn choose_law(law: Law) { @cam.law = law }

pub fn retime(shares: Timing) { @cam.timing = shares }
