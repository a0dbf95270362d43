import ../rules/machines { Machine }
import ../rules/samples { cam_of }

test shake_text {
  none   => "no hold"
  0      => "0.000 mm"
  70     => "0.070 mm"
  11_603 => "11.603 mm"
}

test "the flex is charted in millimeters, with the shake as its summary" {
  plot = flex(Jaw(Machine(cam_of(:harmonic, 90, 60, 120), 300, 4), 65))
  curve = plot.traces[0].strokes[0]
  expect plot.summary == "shake: 0.270 mm" and curve.size == 720
  for (degrees, wanted) in [(14, -0.433), (90, 0.27), (104, -0.228)] {
    expect curve[2 * degrees].x == F64(degrees) and curve[2 * degrees].y.is_near(wanted, 0.001)
  }
}

test "a bounce of two turns is drawn with one over the other, and unbroken by its impacts" {
  plot = flex(Jaw(Machine(cam_of(:cycloidal, 30, 60, 120), 800, 2), 65))
  expect plot.traces[0].strokes.map(stroke => stroke.size) == [720, 720] and plot.impacts.size == 2
}
