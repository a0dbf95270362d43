// The reader's own cam, which one chapter hands on to the next.
import ./rules/cams
import ./rules/laws { Law }

pub var cam = cams.usual

pub fn choose_law(law: Law) { @cam.law = law }
