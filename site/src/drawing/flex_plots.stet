// The chart of a lever's flex. A journey of several turns is drawn with one turn over another.
import ../rules/levers { Jaw }
import ./plots { Plot, Scale }
import ./traces
import ./units

pub fn flex(jaw: Jaw) -> Plot {
  // The marks and the arrows are the force chart's, whatever the lever.
  claim result.lost == jaw.machine.lost and result.impacts == jaw.machine.blows()

  shake = jaw.shake()
  Plot {
    name: "flex",
    title: "Lever flex",
    unit: "mm",
    summary: if shake is none { shake_text(shake) } else { "shake: {shake_text(shake)}" },
    least_scale: Scale { low: -0.3, high: 0.3 },
    // An impact only puts a kink in the flex, so unlike the force's curve this has no break there.
    traces: [traces.of_distance(:main, jaw.flex.size, step => jaw.flex[step])],
    impacts: jaw.machine.blows(),
    lost: jaw.machine.lost,
  }
}

pub fn shake_text(shake: Int?) -> Text {
  distance = shake else return "no hold"
  "{units.millimeters(F64(distance)).to_fixed(3)} mm"
}
