// How a machine fits into its picture. The picture's units are millimeters until it zooms out, and
// y runs down from the center of the shaft.
import ../rules/machines { Machine }
import ./outline { Point, base_radius }
import ./units { Millimeters }

pub const top = -136.0
pub const bottom = 68.0
pub const width = 152.0
pub const height = bottom - top

// The spring pushes against a frame along the picture's top, which is this thick at any zoom.
const frame_thickness = 14.0

// A follower can go this many millimeters up before its spring needs more room.
const usual_room = 50.0

// `peak` is the follower's greatest height.
pub data Stage { peak: Millimeters }

pub fn Stage.new(machine: Machine) -> Stage {
  // No step of any turn is higher than the peak.
  claim every step in 0..machine.journey.size {
    not (machine.follower_height(step) / 1000.0 > result.peak)
  }

  // And the picture never makes room for a height that the follower doesn't reach.
  claim result.peak >= 0.0
  claim result.peak == 0.0
    or any step in 0..machine.journey.size { machine.follower_height(step) / 1000.0 == result.peak }

  var peak = 0.0
  for step in 0..machine.journey.size {
    reached = units.millimeters(machine.follower_height(step))
    if reached > peak { peak = reached }
  }

  Stage { peak }
}

// The picture zooms out from its bottom edge, until the top of the throw is where 50 mm was.
pub fn Stage.zoom(self) -> F64 {
  claim if @peak <= 50.0 { result == 1.0 }

  if @peak <= usual_room { return 1.0 }
  (bottom + base_radius + usual_room) / (bottom + base_radius + @peak)
}

// Where a point of the machine is in the picture.
pub fn Stage.place(self, y: F64) -> F64 { bottom + (y - bottom) * @zoom() }

// How far across and down the picture a point of the machine is, from 0 to 100.
pub fn Stage.percent_across(self, point: Point) -> Point {
  Point {
    x: (50.0 + 100.0 * point.x * @zoom() / width).round_to(2),
    y: (100.0 * (@place(point.y) - top) / height).round_to(2),
  }
}

// The point of the machine that's drawn at this place in the picture.
fn Stage.point_at(self, place: F64) -> F64 { bottom + (place - bottom) / @zoom() }

pub fn Stage.frame_top(self) -> F64 { @point_at(top) }

pub fn Stage.frame_bottom(self) -> F64 { @point_at(top + frame_thickness) }

// The spring's two ends, on the follower's collar and under the frame.
pub fn Stage.spring_ends(self, tip_y: F64) -> (F64, F64) { (tip_y - 17.0, @frame_bottom() + 1.0) }

// A thick wire gets fewer than ten bends if they would run together at the top of the throw.
pub fn Stage.spring_bends(self, wire: F64) -> Int {
  (foot, head) = @spring_ends(-base_radius - @peak)
  min(((foot - head) / wire).floor().to_int_clamped(), 10)
}

// However far the picture has zoomed out, the spring stays under the frame, and is never drawn
// shorter than it is for a 50 mm throw. The bound of a meter is five times the highest throw.
pub proof fn spring_has_room(stage: Stage, lifted: Millimeters) {
  require 0.0 <= lifted <= stage.peak <= 1000.0

  spec ends = stage.spring_ends(-base_radius - lifted)
  claim top < stage.place(stage.frame_bottom()) < stage.place(ends.1)
  claim stage.place(ends.0) - stage.place(ends.1) >= 11.99
  claim stage.place(ends.0) < stage.place(-base_radius - lifted) < bottom
}
