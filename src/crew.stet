// The crew, and the strip that they stand on. Its narrow part is the rope, and its wide part is a
// sled that slides between the beach's rails.
import ./beach
import ./chalk { Chalk }
import ./drawing { Drawing }
import ./geometry { Frame, Line, Point, bend, circle, curve, rectangle, xy }
import ./hull { rope_width }
import ./piece { Piece, flap_depth }
import ./sea { Sea }
import ./sheet
import ./shore

// With the boat at the start of the slot, this puts the crew at the water's edge.
pub const rope_length = 217.0

pub type Haulers = Int where 3 <= it <= 10, "must be a whole number from 3 to 10"
pub const usual: Haulers = 5

const spacing = 11.6

// How much longer than the usual crew this one is, at its landward end.
fn growth(haulers: Haulers) -> F64 { spacing * F64(haulers - usual) }

pub fn sled_length(haulers: Haulers) -> F64 { 68.0 + growth(haulers) }

// How far the sled passes the end of the sand as she lands. The usual crew stop just short of it.
pub fn overhang(haulers: Haulers) -> F64 { max(growth(haulers), 0.0) }

// How far along the shore the sled begins, with the rope taut.
pub fn sled_position(pose: Frame) -> F64 {
  knot = pose.place(hull.hitch)
  knot.x + (rope_length.powi(2) - (knot.y - shore.sand_height).powi(2)).sqrt()
}

// The rope is longer than a sheet, so its first stretch is a separate piece, the towline. Both are
// measured from the hitch and share one painting, so the strands run on across the splice. The
// towline goes on top, since a cut end underneath would catch on the edge of the sand.
fn splice_for(haulers: Haulers) -> F64 {
  // A long sled leaves less room for rope on its row of the sheet, so the towline takes the rest.
  max(55.0, rope_length + sled_length(haulers) + flap_depth - sheet.row_width)
}

const half_rope = xy(0.0, rope_width / 2.0)

fn rope_paint(sea: Sea) -> Drawing {
  var chalk = Chalk(sea.seed +% 9), strands = List<Line>()
  for twist in curve(86, t => xy(t * (rope_length - 2.0), 0.0)) {
    for sign in [-1.0, 1.0] {
      strands.push(bend(twist, twist + xy(0.4, 1.6) * sign, twist + xy(2.0, 1.6) * sign))
    }
  }

  chalk.rub([[xy(0.0, 0.0), xy(rope_length, 0.0)]], 3.6, 2.0)
  chalk.draw(strands)
  chalk.marks
}

pub fn towline(sea: Sea, haulers: Haulers) -> Piece {
  splice = splice_for(haulers)
  outline = rectangle(-flap_depth, -half_rope.y, splice, half_rope.y)
  var card = Piece { name: "Towline", outline, ground: beach.ground, paint: rope_paint(sea) }
  card.fold(-half_rope, half_rope, :mountain)
  card.landing("D1", -half_rope, half_rope, xy(-flap_depth, 0.0))
  card.seam("D2", xy(splice, 0.0) - half_rope, xy(splice, 0.0) + half_rope)
  card
}

pub fn strip(sea: Sea, haulers: Haulers) -> Piece {
  splice = splice_for(haulers)
  end = rope_length + sled_length(haulers)
  half: Line = [
    xy(splice - flap_depth, half_rope.y),
    xy(rope_length - 1.0, half_rope.y),
    xy(rope_length + 5.0, beach.sled_width / 2.0),
    xy(end - 4.0, beach.sled_width / 2.0),
    xy(end, beach.sled_width / 2.0 - 4.0),
  ]

  outline = half.map(point => xy(point.x, -point.y)) + half.reversed()
  var card = Piece { name: "Rope and sled", outline, ground: beach.ground, paint: rope_paint(sea) }
  card.landing("D2", xy(splice, 0.0) - half_rope, xy(splice, 0.0) + half_rope, xy(-flap_depth, 0.0))
  foot = -flap_depth / 2.0
  card.landing("K", xy(rope_length, foot), xy(end, foot), xy(0.0, flap_depth))
  card
}

// The rope climbs from the strip into the first pair of hands, and then runs nearly level.
fn rope_at(x: F64) -> Point { xy(x, 12.5 * (1.0 - (-x / 4.0).exp()) + x * 0.035) }

// Someone who faces the sea and leans back on the rope. Returns where their head is.
fn hauler(edit chalk: Chalk, x: F64, wears_robe: Bool) -> Point {
  lean = chalk.between(0.3, 0.58)
  spine = xy(lean.sin(), lean.cos())
  across = spine.perpendicular()
  hip = xy(x, chalk.between(9.2, 10.6))
  neck = hip + spine * chalk.between(9.0, 10.6)
  head = neck + spine * 2.6 + across * 0.3
  shoulder = neck - spine * 1.2

  hem: Line = if wears_robe {
    [hip + xy(2.4, -4.6), hip + xy(-4.6, -3.6)]
  } else {
    [hip - across * 1.7, hip + across * 1.7]
  }

  shirt = bend(shoulder + across * 1.8, neck + spine * 0.8, shoulder - across * 1.8)
    + hem
    + [shoulder + across * 1.8]
  var limbs: List<Line> = [
    [hem[1].mix(hem[0], 0.25), xy(x - 4.0, 4.8), xy(x - 6.2, 0.9), xy(x - 7.8, 1.7)],
    [hem[0].mix(hem[1], 0.3), xy(x - 0.6, 4.8), xy(x + 1.8, 0.9), xy(x + 0.2, 0.7)],
  ]

  for grip in [x - 3.6, x - 1.0] {
    hand = rope_at(grip)
    limbs.push([shoulder, shoulder.mix(hand, 0.5) + xy(0.3, (x - 3.8 - grip) * 0.6), hand])
  }

  chalk.rub([[hem[0].mix(hem[1], 0.5) + spine, shoulder]], 3.4, 3.0)
  chalk.draw([shirt, circle(head, 1.9)], 0.42)
  chalk.draw(limbs, 0.7)
  chalk.draw(
    [bend(head + xy(-1.6, 1.2), head + xy(0.8, 3.4), head + xy(2.0, 0.3))],
    if wears_robe { 1.0 } else { 0.6 },
  )
  head
}

// The crew are cut out together, with a margin, so that nobody has an arm to lose.
pub fn figures(sea: Sea, haulers: Haulers) -> Piece {
  var chalk = Chalk(sea.seed +% 10), heads = List<Point>()
  for at in 0..haulers {
    heads.push(hauler(edit chalk, 10.5 + spacing * F64(at), at % 2 == 1))
  }

  length = sled_length(haulers)
  slack = rope_at(length - 11.0)
  taut = curve(8 * haulers, t => rope_at(t * slack.x))
  chalk.draw([taut + bend(slack, xy(length - 3.0, 13.0), xy(length - 2.5, 1.0))], 0.45)

  top = curve(geometry.steps_in(length, 1.0), t => {
    x = length * (1.0 - t)
    over_heads = heads.map(head => head.y + 4.2 - 0.06 * (x - head.x).powi(2))
    xy(x, max(over_heads.max_by(y => y) else panic("there's a crew"), min(8.0 + 1.3 * x, 18.0)))
  })

  (left, right) = (xy(0.0, 0.0), xy(length, 0.0))
  var card = Piece {
    name: "Crew",
    outline: [left, right] + top,
    ground: beach.ground,
    paint: chalk.marks,
  }

  card.flap("K", left, right)
  card
}
