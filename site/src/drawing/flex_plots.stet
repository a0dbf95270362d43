// The chart of a lever's flex. A journey of several turns is drawn with one turn over another.
import ../rules/cams { steps_a_turn }
import ../rules/levers { Jaw }
import ./outline { Point, degrees_at }
import ./plots { Plot, Scale, Trace }
import ./units

pub fn flex(jaw: Jaw) -> Plot {
  // The marks and the arrows are the force chart's, whatever the lever.
  claim result.lost == jaw.machine.lost and result.impacts == jaw.machine.blows()

  shake = jaw.shake()
  Plot {
    name: "flex",
    title: "Lever flex",
    unit: "mm",
    summary: if shake is none { shake_text(shake) } else { "shake: {shake_text(shake)}" },
    least_scale: Scale { low: -0.3, high: 0.3 },
    traces: [flex_trace(jaw)],
    impacts: jaw.machine.blows(),
    lost: jaw.machine.lost,
  }
}

pub fn shake_text(shake: Int?) -> Text {
  distance = shake else return "no hold"
  "{units.millimeters(distance).to_fixed(3)} mm"
}

// An impact only puts a kink in the flex, so unlike the force's curve this has no break there.
fn flex_trace(jaw: Jaw) -> Trace {
  var points = List<Point?>()
  for step, flex in jaw.flex {
    if step % steps_a_turn == 0 { points.push(none) }
    points.push(Point { x: degrees_at(step), y: flex / 1000.0 })
  }

  Trace(:main, points)
}
