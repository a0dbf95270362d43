import test_tabs { BrowserTab, css, wait }
import ./page_helpers { open_still, pick, set }
import ./rules/contact
import ./rules/laws { Law }
import ./rules/samples { cam_of }

with test_tabs

// All that a reader can do to a round of guessing.
type Move = press_button | take_slider | wait_for_answer | change_rise | change_law

data Reader { tab: BrowserTab, law: Law = :cycloidal, rise: Int = 45 }

fn Reader.make(edit self, move: Move) {
  match move {
    :press_button => @tab.click(css(".desk .row button:first-child"))
    :take_slider => {
      if @tab.is_visible("Just show me") { @tab.click("Just show me") }
      set(@tab, "guessing", "Machine speed", 120)
    }
    :wait_for_answer => wait(2.5s)
    :change_rise => {
      @rise = if @rise == 45 { 40 } else { 45 }
      set(@tab, "reshaping", "Rise", @rise)
      wait(300ms)
    }
    :change_law => {
      @law = Law.all[(Int(@law) + 1) % Law.all.size]
      pick(@tab, "reshaping", @law)
    }
  }
}

// This reads the whole page, so it would also catch a speed that some later figure let out.
fn Reader.check(self) {
  verdict = @tab.texts(css(".verdict")).join("")
  is_answered = verdict.starts_with("Contact fails at") or verdict.starts_with("A trick question")
  lowest = contact.jump_speed(cam_of(@law, @rise, 60, 120).turn(), 4) else panic("it never jumps")
  answer = if @law == :ramp { "any speed" } else { "{lowest} rpm" }
  expect @tab.has_text(css("main"), answer) == is_answered
  expect @tab.has_text(css("#stiffening"), answer) == is_answered
  expect @tab.count(css("#closing td", text: "Guess first")) == if is_answered { 0 } else { 5 }
}

test "whatever two things a reader does in a row, the speeds show just when the answer does" {
  set_time_limit(120s)
  var reader = Reader { tab: open_still() }
  set(reader.tab, "reshaping", "Rise", 45)
  wait(300ms)
  first = each(Move.all)
  for second in Move.all {
    for move in [first, second] {
      reader.make(move)
      reader.check()
    }
  }
}
