// The backdrop: gulls over the sea, and Saint-Louis behind the beach. It's one picture, as long as
// the whole shore, that's cut into two pieces.
import math { pi, tau }
import ./chalk { Chalk }
import ./drawing { Colour, Drawing }
import ./geometry { Line, Point, bend, circle, curve, rectangle, turned, xy }
import ./piece { Piece }
import ./sea { Sea, Weather }
import ./shore { half_length, sand_height }

const ground: Colour = 0x59646d
const bottom = sand_height - 7.0
const top = 106.0
const horizon = 52.0
const street = sand_height + 7.0

pub fn gull(edit chalk: Chalk, at: Point, span: F64) {
  bank = chalk.between(-0.45, 0.45)
  beat = chalk.between(-0.15, 0.5)
  var lines: List<Line> = [bend(xy(-0.16, -0.1), xy(0.0, -0.12), xy(0.2, 0.02))]
  for side in [-1.0, 1.0] {
    wrist = xy(0.45 * side, 0.25 + beat * 0.4)
    lines.push(
      bend(xy(0.0, 0.0), xy(0.15 * side, wrist.y), wrist)
        + bend(wrist, xy(0.75 * side, wrist.y + 0.05), xy(side, beat))
    )
    lines.push(bend(xy(0.0, -0.06), xy(0.25 * side, wrist.y - 0.12), xy(0.6 * side, wrist.y)))
  }

  frame = turned(at, xy(bank.cos(), bank.sin()) * span)
  chalk.draw(lines.map(line => frame.place_all(line)), 0.22 + span * 0.04)
}

// Wipes whatever is behind a shape, and then chalks its outline.
fn solid(edit chalk: Chalk, outline: Line) {
  chalk.marks.push(:fill([outline], ground))
  chalk.draw([outline], 0.38, 0.6)
}

fn cloud(edit chalk: Chalk, from: Point, length: F64) {
  for layer in 0..3 {
    start = from + xy(chalk.between(0.0, 16.0), 2.4 * F64(layer))
    end = start + xy(length * (1.0 - 0.25 * F64(layer)), 0.0)
    chalk.rub([bend(start, start + xy(length * 0.4, 2.0), end)], 4.5, 0.8)
  }
}

fn weather(edit chalk: Chalk, kind: Weather) {
  disc = xy(chalk.between(40.0, 190.0), if kind is :low_sun { horizon + 7.0 } else { 86.0 })
  match kind {
    :sun | :low_sun => {
      chalk.rub([circle(disc, 2.5), circle(disc, 6.0)], 6.0, 1.8)
      chalk.draw([circle(disc, 9.0)], 0.6)
      rays = circle(xy(0.0, 0.0), 1.0).filter(ray => disc.y + ray.y * 16.0 > horizon)
      chalk.draw(rays.map(ray => curve(1, t => disc + ray * (11.5 + 4.5 * t))), 0.35, 0.6)
    }
    :moon => {
      rim = curve(20, t => xy((t * pi).sin(), (t * pi).cos()) * 8.0)
      arcs = [1.0, 0.82, 0.64, 0.46].map(width => rim.map(p => disc + xy(p.x * width, p.y)))
      chalk.draw(arcs, 0.8)
      var stars = List<Point>()
      for _ in 0..150 {
        stars.push(xy(chalk.between(0.0, 500.0), chalk.between(58.0, top)))
      }

      chalk.dot(stars, 0.5)
    }
    :haze => {
      chalk.draw([circle(disc, 8.0)], 0.6, 0.4)
      for at in 0..14 {
        cloud(edit chalk, xy(34.0 * F64(at) - 20.0, chalk.between(50.0, 92.0)), 90.0)
      }
    }
    :rain => {
      var drops = List<Line>()
      for _ in 0..330 {
        start = xy(chalk.between(0.0, 500.0), chalk.between(horizon, top - 8.0))
        drops.push([start, start + xy(1.0, -1.8) * chalk.between(1.5, 3.5)])
      }

      chalk.draw(drops, 0.25, 0.45)
      for at in 0..11 {
        cloud(edit chalk, xy(46.0 * F64(at) - 20.0, chalk.between(93.0, 99.0)), 80.0)
      }
    }
  }

  for x in [10.0, 215.0, 390.0] { cloud(edit chalk, xy(x, chalk.between(72.0, 94.0)), 75.0) }
}

// The arches of the Faidherbe bridge, across the river behind the beach.
fn bridge(edit chalk: Chalk) {
  var lines: List<Line> = [[xy(226.0, horizon), xy(326.0, horizon)]]
  for span in 0..5 {
    x = 226.0 + 20.0 * F64(span)
    arch = bend(xy(x, horizon), xy(x + 10.0, horizon + 13.0), xy(x + 20.0, horizon))
    truss =
      List.filled_by(arch.size, at => if at % 2 == 1 { arch[at] } else { xy(arch[at].x, horizon) })
    lines += [arch, truss, [xy(x, horizon), xy(x, horizon - 3.5)]]
  }

  chalk.draw(lines, 0.3, 0.5)
}

fn archway(foot: Point, width: F64, height: F64) -> Line {
  spring = foot + xy(0.0, height - width / 2.0)
  [foot]
    + bend(spring, spring + xy(width / 2.0, width), spring + xy(width, 0.0))
    + [foot + xy(width, 0.0)]
}

fn house(edit chalk: Chalk, left: F64, bays: Int) {
  right = left + 6.0 * F64(bays) + 2.0
  eaves = street + chalk.between(21.0, 30.0)
  solid(edit chalk, [xy(left, street), xy(left, eaves), xy(right, eaves), xy(right, street)])
  if chalk.between(0.0, 1.0) < 0.6 {
    roof: Line = [
      xy(left - 1.5, eaves),
      xy(left + 3.0, eaves + 4.0),
      xy(right - 3.0, eaves + 4.0),
      xy(right + 1.5, eaves),
    ]
    solid(edit chalk, roof + [roof[0]])
    chalk.rub([[xy(left + 3.0, eaves + 2.0), xy(right - 3.0, eaves + 2.0)]], 3.5, 1.6)
  }

  balcony = eaves - 10.5
  var lines: List<Line> = [rectangle(left, balcony, right, balcony + 2.4)]
  for post in curve(bays * 4, t => xy(left + (right - left) * t, balcony)) {
    lines.push([post, post + xy(0.0, 2.4)])
  }

  for bay in 0..bays {
    x = left + 2.6 + 6.0 * F64(bay)
    lines += [archway(xy(x, balcony + 2.4), 2.8, 5.4), archway(xy(x, street), 2.8, 7.0)]
  }

  chalk.draw(lines, 0.28, 0.45)
}

fn minaret(edit chalk: Chalk, x: F64) {
  gallery = xy(x, street + 44.0)
  solid(edit chalk, archway(xy(x - 2.2, street), 4.4, 52.0))
  solid(edit chalk, [
    xy(x - 3.6, street),
    gallery - xy(3.6, 0.0),
    gallery + xy(3.6, 0.0),
    xy(x + 3.6, street),
  ])
  crescent = curve(
    10,
    t => gallery + xy(((0.2 + 0.7 * t) * tau).cos(), 8.0 + ((0.2 + 0.7 * t) * tau).sin()) * 1.3,
  )
  chalk.draw([archway(gallery - xy(1.2, 8.0), 2.4, 5.0), crescent], 0.3, 0.6)
}

fn palm(edit chalk: Chalk, x: F64) {
  crown = xy(x + chalk.between(2.0, 8.0), street + chalk.between(40.0, 52.0))
  chalk.draw([bend(xy(x, street), xy(x - 1.0, street + 26.0), crown)], 0.9, 0.6)

  var lines = List<Line>()
  for way in curve(6, t => xy((t * 3.7 - 0.28).cos(), (t * 3.7 - 0.28).sin())) {
    frond = bend(crown, crown + way * 7.0 + xy(0.0, 2.5), crown + way * 12.0 - xy(0.0, 3.0))
    for rib in frond[2..] { lines.push([rib, rib + xy(way.x * 0.5 + 0.4, -2.0)]) }
    lines.push(frond)
  }

  chalk.draw(lines, 0.32, 0.65)
}

fn town(edit chalk: Chalk) {
  bridge(edit chalk)
  for x in [328.0, 352.0, 470.0] { palm(edit chalk, x + chalk.between(-4.0, 4.0)) }
  mosque = chalk.between(385.0, 425.0)
  for x in [mosque, mosque + 17.0] { minaret(edit chalk, x) }

  var left = 322.0
  while left < 495.0 {
    bays = geometry.steps_in(chalk.between(1.1, 4.0), 1.0)
    house(edit chalk, left, bays)
    left += 6.0 * F64(bays) + 3.5
  }

  dune = bend(xy(240.0, sand_height + 1.0), xy(280.0, street), xy(322.0, street))
  chalk.draw([dune + [xy(500.0, street)]], 0.4, 0.6)
}

fn picture(sea: Sea) -> Drawing {
  var chalk = Chalk(sea.seed +% 11), water = List<Line>()
  weather(edit chalk, sea.weather)
  chalk.marks.push(:fill([rectangle(0.0, bottom, 500.0, horizon)], ground))
  chalk.draw([[xy(0.0, horizon), xy(226.0, horizon)]], 0.4, 0.6)
  for _ in 0..70 {
    start = xy(chalk.between(0.0, 305.0), chalk.between(street + 2.0, horizon - 1.5))
    water.push([start, start + xy(chalk.between(3.0, 12.0), 0.0)])
  }

  chalk.draw(water, 0.25, 0.4)
  town(edit chalk)

  // Gulls gather toward the place where the boat will land.
  for at in 0..15 {
    x = 20.0 + 285.0 * (F64(at) / 14.0).pow(0.75)
    y = 68.0 + 11.0 * F64(at % 3) + chalk.between(0.0, 7.0)
    gull(edit chalk, xy(x, y), chalk.between(3.5, 9.0))
  }

  chalk.marks
}

// The sky over the sea, and the sky over the town.
pub fn halves(sea: Sea) -> (Piece, Piece) {
  paint = picture(sea)
  var seaward = half("Sky over the sea", "M2", 0.0, paint)
  var landward = half("Sky over the town", "M3", half_length, paint)
  seaward.flap("M1", xy(half_length, bottom), xy(half_length, top), crease: none)
  landward.seam("M1", xy(half_length, bottom), xy(half_length, top))
  (seaward, landward)
}

fn half(name: Str, seam: Str, left: F64, take paint: Drawing) -> Piece {
  right = left + half_length
  var card = Piece { name, outline: rectangle(left, bottom, right, top), ground, paint }
  card.landing(seam, xy(left, sand_height), xy(right, sand_height), xy(0.0, bottom - sand_height))
  card
}

test "the two halves are cut from one picture, which depends on the weather" {
  sea = Sea { weather: each(Weather.all) }
  (seaward, landward) = halves(sea)
  expect seaward.paint == landward.paint
  expect (seaward.paint == picture(Sea {})) == (sea.weather is :sun)
}
