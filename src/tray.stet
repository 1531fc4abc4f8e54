// The sea half of a shore: four waves that stand on a floor, one behind another.
import ./chalk { Chalk }
import ./drawing { Colour }
import ./geometry { Line, Point, curve, ease, rectangle, steps_in, xy }
import ./piece { Piece }
import ./sea { Sea }
import ./shore { depth, half_length, sand_height, sea_end_height }
import ./slot { Slot }
import ./surf
import ./swell

// From front to back. The farther a wave is, the paler its slate.
pub table Row | title: Str           | number: Int | depth: F64         | ground: Colour {
  near        | "Near wave"          | 1           | 0.0                | 0x37414a
  screen      | "Hiding wave"        | 2           | shore.screen_depth | 0x414c55
  slotted     | "Slotted wave"       | 3           | shore.wall_depth   | 0x4b565f
  far         | "Floor and far wave" | 4           | shore.depth        | 0x545f68
}

// Flaps fold toward the back, out of sight, apart from the far wave's, which has nothing behind it.
pub fn Row.flap_reach(self) -> F64 {
  if self is :far { -piece.flap_depth } else { piece.flap_depth }
}

// A point on a wave's upper edge. It ends level with the sand, whatever the sea.
fn skyline_at(x: F64, height: F64, level_off_from: F64) -> Point {
  ashore = ease(x, level_off_from, half_length)
  xy(x, height * (1.0 - ashore) + sand_height * ashore)
}

// A point on the upper edge of a far wave that has another shore's boat behind it. `lift` is what
// its crests add there.
fn lowered_top(x: F64, lift: F64) -> Point {
  require 0.0 <= x <= half_length, -0.0001 <= lift <= 6.0

  // It never stands above the sand. From 20° above, any boat's name shows over that.
  claim result.y <= 28.001

  skyline_at(x, 22.0 + lift, 200.0)
}

// The near and far waves are only scenery, so they can be steeper than any slot.
fn breakers(row: Row, sea: Sea, is_lowered: Bool, edit chalk: Chalk) -> Line {
  growth = if is_lowered { 0.8 } else { 1.7 }
  height = 2.5 + growth * F64(sea.height)
  crests = surf.crests(edit chalk, 30.0 + 8.0 * F64(Int(sea.rhythm)), height)
  level = if row is :near { sea_end_height } else { 35.0 + F64(sea.height) }
  top = List.filled_by(slot.stations, station => {
    x = F64(station)
    if is_lowered { return lowered_top(x, surf.lift(crests, x)) }

    over_sand = max(22.0 - level, 0.0) * ease(x, 165.0, 220.0)
    skyline_at(x, level + over_sand + surf.lift(crests, x), 200.0)
  })

  surf.water(edit chalk, top, sea.is_choppy)
  for crest in crests {
    surf.curl(edit chalk, top[steps_in(crest.x - 1.0, 1.0)], 2.2 + crest.height * 0.34, row.ground)
  }

  top
}

// A point on the upper edge of a wave beside the boat. `lift` is what its small crests add there.
fn swell_top(row: Row, track: Slot, station: Int, lift: F64) -> Point {
  require 0 <= station < slot.stations, -0.0001 <= lift <= 10.0

  // The slot ends at 242 mm, and its upper edge is 2.6 mm above its centre line. So both waves
  // stand 7.4 mm above it.
  claim result.x == F64(station)
  claim if station <= 242 { result.y >= F64(track.heights[station]) / 1000.0 + 9.999 }

  // The band over the slot is long, and held only at its ends, so most of it is 12.4 mm deep.
  claim if row is :slotted and station <= 200 {
    result.y >= F64(track.heights[station]) / 1000.0 + 14.999
  }

  x = F64(station)
  level = swell.millimetres(track.heights[station]) + shore.screen_cover
  extra = if row is :slotted { 5.0 } else { 0.0 }
  height = level + extra * (1.0 - ease(x, 200.0, 236.0)) + lift
  skyline_at(x, height, swell.millimetres(slot.landward_end))
}

// The waves on each side of the boat follow the slot, so the boat seems to ride on them.
fn day_swell(row: Row, sea: Sea, track: Slot, edit chalk: Chalk) -> Line {
  crests = if sea.is_choppy {
    surf.crests(edit chalk, 11.0, 1.8)
  } else {
    surf.crests(edit chalk, 26.0, 1.0)
  }

  top = List.filled_by(slot.stations, at => swell_top(row, track, at, surf.lift(crests, F64(at))))
  surf.water(edit chalk, top, sea.is_choppy)
  peak = top[..160].max_by(point => point.y) else panic("a wave has a top")
  surf.curl(edit chalk, peak - xy(0.0, 1.0), 3.5 + 1.3 * F64(sea.height), row.ground)
  top
}

// Whether a point is within a micrometre of a place that's given in micrometres.
spec fn is_at(point: Point, x: Int, y: Int) -> Bool {
  (point.x - F64(x) / 1000.0).abs() <= 0.001 and (point.y - F64(y) / 1000.0).abs() <= 0.001
}

// The slot's lower edge toward the beach, and then its upper edge back.
fn slot_cut(track: Slot) -> Line {
  // It's cut 2.6 mm on each side of the centre line that the tabs are proved to fit.
  claim result.size == 2 * 229
  claim every at in 14..=242 {
    is_at(result[at - 14], at * 1000, track.heights[at] - 2_600)
      and is_at(result[471 - at], at * 1000, track.heights[at] + 2_600)
  }

  count = (slot.landward_end - slot.seaward_end) / slot.mm + 1
  centre = List.filled_by(count, at => swell.point_at(track, slot.seaward_end + at * slot.mm))
  half = xy(0.0, swell.millimetres(slot.half_height))
  centre.map(point => point - half) + centre.reversed().map(point => point + half)
}

// Only the farthest shore of a fleet has a tall far wave, with a sky glued behind it.
pub fn wave(row: Row, sea: Sea, track: Slot, is_farthest: Bool = true) -> Piece {
  var chalk = Chalk(sea.seed +% u64(row.number))
  top = match row {
    :near | :far => breakers(row, sea, row is :far and not is_farthest, edit chalk)
    :screen | :slotted => day_swell(row, sea, track, edit chalk)
  }

  sea_foot = xy(0.0, 0.0)
  sea_top = xy(0.0, sea_end_height)
  land_foot = xy(half_length, 0.0)
  land_top = xy(half_length, sand_height)
  floor: Line = if row is :far { [xy(0.0, -depth), xy(half_length, -depth)] } else { [] }
  var outline = floor + [land_foot] + top.reversed() + [sea_top, sea_foot]
  outline.dedup()

  var card = Piece { name: row.title, outline, ground: row.ground }
  if row is :slotted { card.holes.push(slot_cut(track)) }
  if row is :far {
    card.fold(sea_foot, land_foot, :valley)
    card.flap("G{row.number}", sea_foot, sea_top, :valley, :back)
    card.flap("J{row.number}", land_foot, land_top, :valley, :back)
    if is_farthest { card.seam("M2", xy(0.0, sand_height), land_top) }
    mark_floor(edit card, edit chalk)
  } else {
    card.flap("F{row.number}", sea_foot, land_foot)
    card.flap("G{row.number}", sea_foot, sea_top)
    card.flap("J{row.number}", land_foot, land_top)
  }

  Piece { ..card, paint: chalk.marks }
}

pub fn ripples(edit chalk: Chalk, low: Point, high: Point, count: Int) {
  var lines = List<Line>()
  for _ in 0..count {
    start = xy(chalk.between(low.x, high.x - 14.0), chalk.between(low.y + 2.0, high.y - 2.0))
    length = chalk.between(7.0, 14.0)
    lines.push(curve(14, t => start + xy(length * t, 0.5 * (t * length).sin())))
  }

  chalk.draw(lines, 0.3, 0.5)
}

// The floor lies below the far wave on the sheet, so its front edge is at y = -depth.
fn mark_floor(edit card: Piece, edit chalk: Chalk) {
  ripples(edit chalk, xy(0.0, -depth), xy(half_length, 0.0), 60)
  for row in [Row.near, Row.screen, Row.slotted] {
    y = row.depth - depth
    card.landing("F{row.number}", xy(0.0, y), xy(half_length, y), xy(0.0, row.flap_reach()))
  }

  card.seam("G5", xy(0.0, -depth), xy(0.0, 0.0))
  card.seam("J5", xy(half_length, -depth), xy(half_length, 0.0))
}

// It's folded double, so that it's stiff and shows slate on both sides.
pub fn sea_end(sea: Sea) -> Piece {
  var chalk = Chalk(sea.seed)
  ripples(edit chalk, xy(0.0, sea_end_height), xy(depth, 2.0 * sea_end_height), 9)

  outline = rectangle(0.0, 0.0, depth, 2.0 * sea_end_height)
  var card = Piece { name: "Sea end", outline, paint: chalk.marks }
  card.fold(xy(0.0, sea_end_height), xy(depth, sea_end_height), :mountain)
  card.flap("G5", xy(0.0, 0.0), xy(depth, 0.0), :valley)
  for row in Row.all {
    reach = xy(row.flap_reach(), 0.0)
    card.landing("G{row.number}", xy(row.depth, 0.0), xy(row.depth, sea_end_height), reach)
  }

  card
}
