// Plane geometry, in millimetres, with y pointing up.
import math { tau }
import vectors { Vec2 }

pub type Point = Vec2<F64>
pub type Line = List<Point>

pub fn xy(x: F64, y: F64) -> Point { Vec2 { x, y } }

pub fn distance(a: Point, b: Point) -> F64 { (b - a).length() }

// The number of steps of at most `step` that cover `length`.
pub fn steps_in(length: F64, step: F64) -> Int {
  max(1, (length / step).ceil().to_int() else panic("a length is finite"))
}

// Where a drawing's origin goes, and where one unit along each of its axes goes.
pub data Frame {
  origin: Point = xy(0.0, 0.0),
  across: Point = xy(1.0, 0.0),
  up: Point = xy(0.0, 1.0),
}

pub fn shifted(x: F64, y: F64, scale: F64 = 1.0) -> Frame {
  Frame { origin: xy(x, y), across: xy(scale, 0.0), up: xy(0.0, scale) }
}

pub fn turned(origin: Point, across: Point) -> Frame {
  Frame { origin, across, up: across.perpendicular() }
}

pub fn Frame.moved(self, offset: Point) -> Frame { Frame { ..self, origin: @origin + offset } }

pub fn Frame.place(self, point: Point) -> Point { @origin + @across * point.x + @up * point.y }

pub fn Frame.place_all(self, points: [Point]) -> Line { points.map(point => @place(point)) }

pub fn rectangle(left: F64, bottom: F64, right: F64, top: F64) -> Line {
  [xy(left, bottom), xy(right, bottom), xy(right, top), xy(left, top)]
}

// Samples a curve from 0 to 1, including both ends.
pub fn curve(steps: Int, point_at: fn(F64) -> Point) -> Line {
  List.filled_by(steps + 1, step => point_at(F64(step) / F64(steps)))
}

pub fn bend(from: Point, control: Point, to: Point) -> Line {
  curve(8, t => from.mix(control, t).mix(control.mix(to, t), t))
}

pub fn circle(centre: Point, radius: F64) -> Line {
  curve(24, t => centre + xy((t * tau).cos(), (t * tau).sin()) * radius)
}

// Goes smoothly from 0 at `from` to 1 at `to`, and stays level beyond them.
pub fn ease(x: F64, from: F64, to: F64) -> F64 {
  t = ((x - from) / (to - from)).clamp(0.0, 1.0)
  t * t * (3.0 - 2.0 * t)
}

expect turned(xy(1.0, 1.0), xy(0.0, 1.0)).place(xy(2.0, 3.0)) == xy(-2.0, 3.0)
