// Chalks a standing wave: its crests, its curls and the sand that rises under it.
import math { pi }
import ./chalk { Chalk }
import ./drawing { Colour }
import ./geometry { Line, Point, bend, circle, curve, ease, steps_in, xy }
import ./shore

pub data Crest { x: F64, height: F64, length: F64 }

// Scatters crests from the open sea to the shallows, about `spacing` apart.
pub fn crests(edit chalk: Chalk, spacing: F64, height: F64) -> List<Crest> {
  var found = List<Crest>(), x = spacing * chalk.between(0.7, 1.0)
  while x < 200.0 {
    found.push(Crest { x, height: height * chalk.between(0.7, 1.0), length: spacing })
    x += spacing * chalk.between(0.92, 1.2)
  }

  found
}

// A crest leans toward the beach, with a long back and a short face.
pub fn lift(peaks: [Crest], x: F64) -> F64 {
  peaks.sum(crest => {
    back = ease(x, crest.x - crest.length * 0.65, crest.x)
    crest.height * (back * back - ease(x, crest.x, crest.x + crest.length * 0.3))
  })
}

fn sea_bed(x: F64) -> F64 { shore.sand_height * ease(x, 160.0, 244.0) }

// Lines that sweep up a wave's back and wind into its crest.
pub fn curl(edit chalk: Chalk, top: Point, radius: F64, ground: Colour) {
  centre = top - xy(0.0, radius + 1.6)
  chalk.marks.push(:fill([circle(centre, radius * 0.85)], ground))

  var lines = List<Line>()
  for (share, turns) in [(1.0, 1.45), (0.8, 0.3), (1.2, 0.1)] {
    spiral = curve(36, t => {
      angle = pi * (0.72 - 2.0 * turns * t)
      centre + xy(angle.cos() * 1.15, angle.sin()) * radius * share * (1.0 - 0.6 * turns * t)
    })

    tail = centre + xy(-radius * 3.6 * share, -radius * (1.9 - share))
    lines.push(bend(tail, spiral[0] - xy(radius * 1.2, radius * 1.1), spiral[0]) + spiral)
  }

  chalk.rub(lines[..1], radius * 0.6)
  chalk.draw(lines[..1], 0.5)
  chalk.draw(lines[1..], 0.3, 0.7)
}

// Broken lines that follow the surface near the top, and flatten toward the sea bed.
fn currents(edit chalk: Chalk, top: Line) {
  for layer in 1..=7 {
    share = 1.0 - F64(layer) * 0.125
    var lines = List<Line>(), from = steps_in(chalk.between(0.0, 20.0), 1.0)
    while from < 205 {
      to = min(from + steps_in(chalk.between(16.0, 55.0), 1.0), 218)
      lines.push(
        top[from..to]
          .map(point => {
            surface = point.y * share + top[0].y * (1.0 - share)
            xy(point.x, (surface - 1.0) * share + sea_bed(point.x) * (1.0 - share))
          })
          .filter(point => point.y > sea_bed(point.x) + 0.5)
      )
      from = to + steps_in(chalk.between(5.0, 8.0 + 5.0 * F64(layer)), 1.0)
    }

    chalk.draw(lines.filter(line => line.size > 1), 0.3, 0.2 + 0.45 * share)
  }
}

fn sand(edit chalk: Chalk) {
  bed = curve(45, t => xy(160.0 + 90.0 * t, sea_bed(160.0 + 90.0 * t) - 1.0))
  chalk.draw([bed], 0.4, 0.7)

  var grains = List<Point>()
  for _ in 0..620 {
    grain = xy(chalk.between(160.0, 250.0), chalk.between(0.0, shore.sand_height))
    if grain.y < sea_bed(grain.x) - 1.5 { grains.push(grain) }
  }

  chalk.dot(grains, 0.3, 0.55)
}

// `top` is the wave's upper edge, with a point at each millimetre.
pub fn water(edit chalk: Chalk, top: Line, is_choppy: Bool) {
  currents(edit chalk, top)
  sand(edit chalk)
  chalk.rub([top[..232].map(point => point - xy(0.0, 2.0))], 5.0, 1.4)
  chalk.draw([top.map(point => point - xy(0.0, 1.0))], 0.6)

  var foam = List<Point>(), flecks = List<Line>()
  for point in top[..228] {
    foam.push(point - xy(chalk.between(-0.5, 0.5), 1.6 + chalk.between(0.0, 1.9).powi(2)))
    if is_choppy and point.x < 180.0 and chalk.between(0.0, 1.0) < 0.2 {
      peak = xy(point.x, point.y * chalk.between(0.2, 0.85))
      flecks.push(bend(peak - xy(2.4, 1.0), peak - xy(0.7, 1.0), peak) + [peak + xy(1.0, -1.0)])
    }
  }

  chalk.dot(foam, 0.42, 0.7)
  chalk.draw(flecks, 0.3, 0.8)
}
