// Soft chalk on slate. It's made of plain strokes, with no filters, so it prints the same anywhere.
import random { Rng }
import ./drawing { Colour, Drawing, Pen }
import ./geometry { Line, Point, distance, steps_in, xy }

pub const white: Colour = 0xf4f1e8
pub const slate: Colour = 0x47525b

pub type Chalk { rng: Rng, pub marks: Drawing = [] }

pub fn Chalk.new(seed: u64) -> Chalk { Chalk { rng: random.new(seed) } }

pub fn Chalk.between(edit self, low: F64, high: F64) -> F64 { low + (high - low) * @rng.float() }

fn Chalk.near(edit self, point: Point, reach: F64) -> Point {
  point + xy(@between(-reach, reach), @between(-reach, reach))
}

// The same line as a hand would draw it.
fn Chalk.waver(edit self, line: Line, reach: F64) -> Line {
  var wavering: Line = [@near(line[0], reach)]
  for at in 1..line.size {
    steps = steps_in(distance(line[at - 1], line[at]), 2.5)
    for step in 1..=steps {
      wavering.push(@near(line[at - 1].mix(line[at], F64(step) / F64(steps)), reach))
    }
  }

  wavering
}

// Draws a haze of dust, the line itself, and two broken threads where the chalk caught the grain.
pub fn Chalk.draw(edit self, lines: [Line], width: F64 = 0.5, pressure: F64 = 1.0) {
  @marks.push(:stroke(lines, Pen { colour: white, width: width * 2.8, opacity: 0.08 * pressure }))
  @marks.push(:stroke(lines, Pen { colour: white, width, opacity: 0.5 * pressure }))
  for _ in 0..2 {
    var dashes = List<F64>(), threads = List<Line>()
    for _ in 0..7 { dashes += [@between(0.05, 2.0), @between(0.3, 1.0)] }
    for line in lines { threads.push(@waver(line, width * 0.42)) }
    pen = Pen { colour: white, width: width * 0.5, opacity: 0.72 * pressure, dashes }
    @marks.push(:stroke(threads, pen))
  }
}

// Rubs with the side of the stick, which leaves a broad smear and loose specks.
pub fn Chalk.rub(edit self, lines: [Line], width: F64, pressure: F64 = 1.0) {
  for share in [1.0, 0.75, 0.5, 0.25] {
    @marks.push(:stroke(lines, Pen {
      colour: white,
      width: width * share,
      opacity: 0.04 * pressure,
    }))
  }

  var specks = List<Point>()
  for line in lines {
    for _ in 0..steps_in(width, 2.5) { specks += @waver(line, width * 0.5) }
  }

  @dot(specks, 0.24, min(0.45 * pressure, 1.0))
}

pub fn Chalk.dot(edit self, points: [Point], width: F64, opacity: F64 = 0.8) {
  dots: List<Line> = points.map(point => [point, point + xy(0.08, 0.04)])
  @marks.push(:stroke(dots, Pen { colour: white, width, opacity }))
}

test "chalk stays close to the line that it was given" (seed: u64) {
  var chalk = Chalk(seed)
  chalk.draw([[xy(0.0, 0.0), xy(50.0, 0.0)]])
  for mark in chalk.marks {
    expect mark is :stroke(lines, _) and lines[0].all(point => point.y.abs() < 0.25)
  }
}
