// What a chart shows. A point's x is the cam's angle in degrees, and its y is in the chart's unit.
import ../rules/cams { Impact }
import ../rules/contact { Span }
import ./outline { Point }

pub data Plot {
  name: Literal,
  title: Text,
  unit: Text,
  summary: Text,
  // The summary tells of an impact.
  is_alarming: Bool = false,
  // The axis covers at least this much, so that a curve is seen to grow and shrink.
  least_scale: Scale,
  traces: List<Trace>,
  impacts: List<Impact> = [],
  lost: List<Span> = [],
}

// A ghost is an earlier design, for comparison.
pub type Pen = ghost | main | flight | pull

// A curve that may have breaks in it.
pub data Trace { key pen: Pen, strokes: List<List<Point>> }

// Joins up the points, and leaves a break at each none.
pub fn Trace.new(pen: Pen, points: [Point?]) -> Trace {
  var strokes: List<List<Point>> = [[]]
  for entry in points {
    if entry is some(point) {
      edit stroke = strokes[strokes.size - 1]
      if stroke.last() != point { stroke.push(point) }
    } else {
      strokes.push([])
    }
  }

  Trace { pen, strokes: strokes.filter(stroke => not stroke.is_empty()) }
}

pub fn Trace.line(self, scale: Scale) -> Text {
  @strokes.map(stroke => outline.line_through(stroke.map(point => scale.place(point)))).join("")
}

// The area between the curve and zero.
pub fn Trace.area(self, scale: Scale) -> Text {
  grounded = @strokes.map(stroke => {
    var closed: List<Point> = [Point { x: stroke[0].x, y: 0.0 }]
    closed.extend(stroke)
    closed.push(Point { x: stroke[stroke.size - 1].x, y: 0.0 })
    closed
  })

  Trace { pen: @pen, strokes: grounded }.line(scale)
}

pub data Scale { low: F64, high: F64 }

const headroom = 1.1

pub fn Plot.scale(self) -> Scale {
  var low = @least_scale.low, high = @least_scale.high
  for stroke in @traces.flat_map(trace => trace.strokes) {
    for point in stroke {
      low = min(low, point.y * headroom)
      high = max(high, point.y * headroom)
    }
  }

  if @impacts.is_empty() { return Scale { low, high } }

  // An impact's arrow starts at zero, and mustn't look small for lack of room.
  Scale { low: min(low, -high / 3.0), high: max(high, -low / 2.0) }
}

// How far down the chart a value is, from 0 to 100.
pub fn Scale.depth(self, value: F64) -> F64 { (@high - value) / (@high - @low) * 100.0 }

fn Scale.place(self, point: Point) -> Point { Point { x: point.x, y: @depth(point.y) } }

// A few round numbers to label the axis with. They're counted in hundredths, so that each prints
// without a tail of digits.
pub fn Scale.ticks(self) -> List<F64> {
  (low, high) = (@low * 100.0, @high * 100.0)
  gap = round_number_from(((high - low) / 5.0).ceil().to_int_clamped())
  first = (low / F64(gap)).ceil().to_int_clamped()
  last = (high / F64(gap)).floor().to_int_clamped()
  List.filled_by(last - first + 1, i => F64((first + i) * gap) / 100.0)
}

pub fn round_number_from(least: Int) -> Int {
  claim result >= least

  var power = 1
  loop {
    for digit in [1, 2, 5] {
      if digit * power >= least { return digit * power }
    }

    power *= 10
  }
}
