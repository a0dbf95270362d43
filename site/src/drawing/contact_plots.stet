// The charts of what happens between a cam and its follower at speed. A journey of several turns is
// drawn with one turn over another.
import ../rules/cams { Peak, Sides, Step }
import ../rules/contact
import ../rules/machines { Machine }
import ./plots { Plot, Scale, Trace }
import ./traces
import ./units

pub fn height(machine: Machine) -> Plot {
  claim result.lost == machine.lost
  claim (result.summary == "stays on the cam") == machine.lost.is_empty()

  Plot {
    name: "height",
    title: "Follower height",
    unit: "mm",
    summary: gap_summary(machine),
    least_scale: Scale { low: -2.0, high: 27.0 },
    traces: [traces.of_lift(:main, machine.turn), flight_trace(machine)],
    lost: machine.lost,
  }
}

fn gap_summary(machine: Machine) -> Text {
  if machine.lost.is_empty() { return "stays on the cam" }
  gap = units.millimeters(machine.widest_gap())
  if gap < 0.1 { "jumps by under 0.1 mm" } else { "jumps by {gap.to_fixed(1)} mm" }
}

fn flight_trace(machine: Machine) -> Trace {
  traces.of_distance(:flight, machine.journey.size, step => {
    if machine.journey[step].came_by_air() { machine.follower_height(step) } else { none }
  })
}

pub fn force(machine: Machine) -> Plot {
  claim result.lost == machine.lost and result.impacts == machine.blows()
  claim if machine.peak_load() == :impact { result.summary == "peak: impact" }
  claim result.is_alarming == (machine.peak_load() == :impact)

  peak = machine.peak_load()
  Plot {
    name: "force",
    title: "Force on the cam",
    unit: "N",
    summary: "peak: {load_text(peak)}",
    is_alarming: peak == :impact,
    least_scale: Scale { low: -80.0, high: 250.0 },
    traces: [
      traces.of_sides(:main, machine.journey.size, step => push(machine, step), units.newtons),
      traces.of_sides(:pull, machine.turn.size, step => missing_pull(machine, step), units.newtons),
    ],
    impacts: machine.blows(),
    lost: machine.lost,
  }
}

// The ghost is the force that the earlier machine needed, so its dip below zero still shows.
pub fn force_compared(machine: Machine, earlier: Machine) -> Plot {
  claim result.lost == machine.lost and result.impacts == machine.blows()
  claim if machine.peak_load() == :impact { result.summary == "peak: impact" }
  claim result.is_alarming == (machine.peak_load() == :impact)

  var plot = force(machine)
  ghost = traces.of_sides(:ghost, earlier.turn.size, step => needed(earlier, step), units.newtons)
  plot.traces.insert(0, ghost)
  plot
}

// A load is rounded up, so that one that's over a limit never reads as being on it.
pub fn load_text(load: Peak) -> Text {
  match load {
    :finite(most) => "{units.newtons(most).ceil().to_int_clamped().with_commas()} N"
    :impact => "impact"
  }
}

// What the cam really feels at this step of the journey, or none if it's struck.
fn push(machine: Machine, step: Int) -> Sides? {
  require 0 <= step < machine.journey.size

  claim (result is none) == machine.is_struck(step)
  claim if result is some(felt) { felt.before >= 0 and felt.after >= 0 }

  // A follower in the air puts nothing on the cam, and one on the cam all of the push that it
  // needs.
  claim if machine.journey[step] is :flying(_) { result == Sides { before: 0, after: 0 } }
  claim if machine.journey[step] is not :flying(_) and result is some(felt) {
    contact.force(machine.turn[step % 720], machine.rpm, machine.spring) is :finite(asked)
      and felt.before == max(asked.before, 0)
      and felt.after == max(asked.after, 0)
  }

  if machine.is_struck(step) { return none }
  if machine.journey[step].flight_at_step() is not none { return Sides { before: 0, after: 0 } }
  sides = try needed(machine, step)
  Sides { before: max(sides.before, 0), after: max(sides.after, 0) }
}

// The pull that would have kept the follower on the cam.
fn missing_pull(machine: Machine, step: Step) -> Sides? {
  claim (result is not none)
    == (contact.covers(machine.lost, step) and machine.turn[step].acceleration is :finite(_))

  sides = try needed(machine, step)
  if sides.before >= 0 and sides.after >= 0 { return none }
  Sides { before: min(sides.before, 0), after: min(sides.after, 0) }
}

fn needed(machine: Machine, step: Int) -> Sides? {
  :finite(sides) = contact.force(machine.motion(step), machine.rpm, machine.spring) else return none
  sides
}
