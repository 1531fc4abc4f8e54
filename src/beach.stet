// The land half of a shore: a box whose top is the sand, with two rails for the crew's strip.
import math { tau }
import ./chalk { Chalk }
import ./drawing { Colour, Drawing }
import ./geometry { Line, Point, bend, curve, rectangle, xy }
import ./piece { Piece, flap_depth }
import ./sea { Sea }
import ./shore { depth, half_length, lane_depth, sand_height }
import ./tray { Row }

pub const sled_width = 18.0

// A rail's hem is folded under it. That lifts the rest of the rail by one thickness of card, to
// make a lip that the sled slides beneath.
pub const rail_width = flap_depth + 4.0
pub const rail_offset = sled_width / 2.0 + 0.5 + flap_depth  // from the lane to a rail's fold

// The beach's front continues the near wave, so it's the same slate.
pub const ground: Colour = Row.near.ground

fn grains(edit chalk: Chalk, size: Point) {
  var points = List<Point>()
  for _ in 0..geometry.steps_in(size.x * size.y, 5.0) {
    points.push(xy(chalk.between(0.0, size.x), chalk.between(0.0, size.y)))
  }

  chalk.dot(points, 0.3, 0.5)
}

// A line that the tide left. It's one stroke up the front, over the sand and down the back. It
// crosses both folds at `x` on every shore, so it also runs on across a whole fleet.
fn tide_line(x: F64, edit chalk: Chalk) -> Line {
  bulge = chalk.between(4.0, 9.0)
  wander = chalk.between(-2.0, 2.0)
  over_sand = curve(40, t => {
    xy(
      x + bulge * (1.0 - (t * tau).cos()) + wander * (1.0 - (2.0 * t * tau).cos()),
      sand_height + t * depth,
    )
  })

  front = bend(xy(x - 9.0, 0.0), xy(x, sand_height / 2.0), xy(x, sand_height))
  front
    + over_sand
    + front.reversed().map(point => xy(point.x, 2.0 * sand_height + depth - point.y))
}

fn footprints(edit chalk: Chalk, from: Point) {
  var toes = List<Line>(), heel = from
  for step in 0..11 {
    heel += xy(chalk.between(4.0, 5.5), if step % 2 == 0 { 2.2 } else { -2.2 })
    for spread in [-1.2, 0.0, 1.2] { toes.push([heel, heel + xy(2.0, spread)]) }
  }

  chalk.draw(toes, 0.3, 0.8)
}

// The day's catch, laid out along the front.
fn fish(edit chalk: Chalk, nose: Point) {
  tail = xy(13.0, 0.0)
  lines: List<Line> = [
    bend(xy(0.0, 0.0), xy(4.0, 5.0), tail)
      + [xy(16.0, -2.2), xy(15.0, 0.0), xy(16.0, 2.2)]
      + bend(tail, xy(4.0, -5.0), xy(0.0, 0.0)),
    bend(xy(3.4, 2.0), xy(4.6, 0.0), xy(3.4, -2.0)),
    [xy(2.0, 0.5), xy(2.1, 0.5)],
    [xy(5.5, 0.3), xy(11.0, 0.0)],
  ]

  tilt = chalk.between(-0.3, 0.3)
  frame = geometry.turned(nose, xy(tilt.cos(), tilt.sin()))
  chalk.draw(lines.map(line => frame.place_all(line)), 0.4)
}

// From the bottom of the sheet: the front, the sand, and the back.
const unfolded = xy(half_length, 2.0 * sand_height + depth)

fn sand_paint(sea: Sea) -> Drawing {
  var chalk = Chalk(sea.seed +% 5)
  grains(edit chalk, unfolded)
  for at, x in [10.0, 26.0, 50.0, 86.0] {
    line = tide_line(x, edit chalk)
    chalk.rub([line], 6.0, 1.2 - 0.25 * F64(at))
    chalk.draw([line], 0.45, 0.9 - 0.15 * F64(at))
  }

  footprints(edit chalk, xy(118.0, sand_height + 4.5))
  footprints(edit chalk, xy(176.0, sand_height + 51.0))
  for at in 0..5 {
    fish(edit chalk, xy(128.0 + 21.0 * F64(at), 11.0 + 5.0 * F64(at % 2)))
  }

  chalk.marks
}

pub fn sand(sea: Sea) -> Piece {
  outline = rectangle(0.0, 0.0, half_length, unfolded.y)
  var card = Piece { name: "Beach", outline, ground, paint: sand_paint(sea) }
  levels = [0.0, sand_height, sand_height + depth, unfolded.y]
  for y in levels[1..3] { card.fold(xy(0.0, y), xy(half_length, y), :mountain) }
  for at in 0..3 {
    card.seam("H{3 - at}", xy(0.0, levels[at + 1]), xy(0.0, levels[at]))
    card.seam("H{4 + at}", xy(half_length, levels[at]), xy(half_length, levels[at + 1]))
  }

  card.seam("M3", xy(0.0, levels[2]), xy(half_length, levels[2]))
  for rail in Rail.all {
    y = rail.fold_line()
    card.landing(rail.seam, xy(0.0, y), xy(half_length, y), xy(0.0, rail.facing * flap_depth))
  }

  card
}

fn end_wall(name: Str, first_seam: Int, sea: Sea) -> Piece {
  var chalk = Chalk(sea.seed +% 6)
  grains(edit chalk, xy(depth, sand_height))

  outline = rectangle(0.0, 0.0, depth, sand_height)
  var card = Piece { name, outline, ground, paint: chalk.marks }
  for at in 0..3 {
    card.flap("H{first_seam + at}", outline[(4 - at) % 4], outline[3 - at])
  }

  card
}

pub fn land_end(sea: Sea) -> Piece { end_wall("Land end", 4, sea) }

// The end of the beach that the waves are glued to. It faces the sea, so the front is on its right.
pub fn bank(sea: Sea) -> Piece {
  var card = end_wall("Bank", 1, sea)
  card.flap("J5", xy(depth, 0.0), xy(0.0, 0.0), :valley)
  for row in Row.all {
    x = depth - row.depth
    card.landing("J{row.number}", xy(x, 0.0), xy(x, sand_height), xy(-row.flap_reach(), 0.0))
  }

  card
}

pub table Rail | title: Str  | seam: Str | facing: F64 {
  near         | "Near rail" | "L1"      | 1.0
  far          | "Far rail"  | "L2"      | -1.0
}

fn Rail.fold_line(self) -> F64 { sand_height + lane_depth - @facing * rail_offset }

// A rail is painted with the very sand that it covers, so the tide lines run on over it.
pub fn Rail.piece(self, sea: Sea) -> Piece {
  fold = @fold_line()
  lip = fold + @facing * rail_width
  outline = rectangle(0.0, min(fold, lip), half_length, max(fold, lip))
  var card = Piece { name: @title, outline, ground, paint: sand_paint(sea) }
  card.flap(@seam, xy(0.0, fold), xy(half_length, fold))
  card
}
