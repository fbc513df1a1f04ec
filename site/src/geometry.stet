// Where to draw a regular polygon's edges, in a square that has 0, 0 at its center.

const radius = 92.0
const label_distance = 25.0

// A polygon with two edges is drawn as a lens, which bulges this far on each side.
const lens_bulge = 52.0

pub data Point { x: F64, y: F64 }

pub fn Point.text(self) -> Text { "{@x.to_fixed(1)} {@y.to_fixed(1)}" }

// `heading` is the way that the edge runs, in degrees clockwise from due right.
pub data Side { start: Point, bend: Point, end: Point, middle: Point, label: Point, heading: F64 }

// The edges go clockwise. A polygon rests on one of them, so a triangle points up.
pub fn side(index: Int, count: Int) -> Side {
  step = 360.0 / F64(count)
  outward = step * F64(index) - 90.0 + if count % 2 == 1 { step / 2.0 } else { 0.0 }
  reach = if count == 2 { lens_bulge } else { radius * (step / 2.0).to_radians().cos() }
  Side {
    start: polar(radius, outward - step / 2.0),
    bend: polar(if count == 2 { 2.0 * reach } else { reach }, outward),
    end: polar(radius, outward + step / 2.0),
    middle: polar(reach, outward),
    label: polar(reach + label_distance, outward),
    heading: outward + 90.0,
  }
}

pub fn Side.path(self) -> Text { "M {@start.text()} {@curve()}" }

fn Side.curve(self) -> Text { "Q {@bend.text()} {@end.text()}" }

pub fn outline(count: Size) -> Text {
  curves = List.filled_by(count, i => side(i, count).curve())
  "M {side(0, count).start.text()} {curves.join(" ")} Z"
}

fn polar(distance: F64, degrees: F64) -> Point {
  Point { x: distance * degrees.to_radians().cos(), y: distance * degrees.to_radians().sin() }
}

// A square's first edge runs along its top, from left to right.
expect side(0, 4).start.text() == "-65.1 -65.1" and side(0, 4).end.text() == "65.1 -65.1"
expect side(0, 4).heading == 0.0 and side(1, 4).heading == 90.0
