// The reader's own cam, which one chapter hands on to the next.
import ./rules/cams
import ./rules/laws { Law }
import ./rules/timing { Timing }

// The draft follows every move of a drag. Redrawing the later chapters that often would make the
// drag stutter, so their cam catches up when it pauses.
pub var draft = cams.usual
pub var cam = cams.usual

pub live description =
  "{@cam.law.label} cam, rising in {@cam.timing.rise}° and returning in {@cam.timing.fall}°"

pub fn choose_law(law: Law) {
  @draft.law = law
  @cam = @draft
}

pub action retime(shares: Timing) {
  restart if running

  @draft.timing = shares
  await sleep(250ms)
  @cam = @draft
}
