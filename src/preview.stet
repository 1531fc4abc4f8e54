// A moving picture of the finished shore or fleet, put together from the pieces that are printed.
import ./beach
import ./chalk
import ./crew { Haulers }
import ./drawing { Drawing, Mark, Pen }
import ./geometry { Frame, Point, rectangle, shifted, xy }
import ./hull
import ./kit { Kit }
import ./piece { Piece }
import ./shore { depth, half_length, lane_depth, sand_height }
import ./sky
import ./slot
import ./swell
import ./tray

// How far something moves in the picture for each millimetre that it's farther back.
const recede = xy(0.25, 0.36)

// The part of a piece between two corners, without its flaps.
fn panel(card: Piece, low: Point, high: Point) -> Drawing {
  [:clipped([rectangle(low.x, low.y, high.x, high.y)], card.face())]
}

fn standing(x: F64, back: F64) -> Frame { Frame { origin: xy(x, 0.0) + recede * back } }

fn wave(kit: Kit, row: tray.Row) -> Mark {
  :placed(standing(0.0, row.depth), panel(kit.wave(row), xy(0.0, 0.0), xy(half_length, 99.0)))
}

fn end_wall(card: Piece, x: F64, height: F64) -> Mark {
  :placed(
    Frame { origin: xy(x, 0.0), across: recede },
    panel(card, xy(0.0, 0.0), xy(depth, height)),
  )
}

// The boat's pose at each step of the haul, with a rest on the beach.
fn haul(kit: Kit) -> List<Frame> {
  var poses = List<Frame>()
  for progress in slot.launch..=slot.landing by slot.mm / 2 {
    poses.push(swell.pose(kit.track, progress))
  }

  poses.grow_by(70, poses[poses.size - 1])
  poses
}

// How many steps each crew is ahead of the one in front. It's the golden section of a haul, which
// scatters any number of boats.
const stagger = 165

// Each boat's haul, as a loop. The front one's begins where her bow is highest, since that's all
// that a viewer without animation will show.
fn hauls(kits: [Kit]) -> List<List<Frame>> {
  whole = kits.map(haul)
  proudest =
    whole[0][..200].find_max_by(pose => pose.place(xy(70.0, 0.0)).y) else panic("a haul has steps")
  List.filled_by(kits.size, at => {
    start = (proudest + at * stagger) % whole[at].size
    whole[at][start..] + whole[at][..start]
  })
}

// The near side is drawn flat, with the white inside of the far one showing above it.
fn boat(kit: Kit) -> Drawing {
  var gunwale = geometry.curve(40, t => {
    along = hull.stem * (2.0 * t - 1.0)
    xy(along, kit.shape.sheer(along) + hull.keel_depth)
  })

  gunwale += gunwale.reversed().map(point => {
    point
      + recede * 2.0 * hull.half_beam
        * geometry.ease(point.x.abs(), hull.stem + 2.0, hull.shoulder - 6.0)
  })

  [:fill([gunwale], chalk.white), kit.near_side()]
}

fn rope_frame(pose: Frame) -> Frame {
  knot = pose.place(hull.hitch)
  across = (xy(crew.sled_position(pose), sand_height) - knot) / crew.rope_length
  Frame { origin: knot, across, up: recede }.moved(recede * lane_depth)
}

fn crew_on_sled(kit: Kit) -> Drawing {
  sled = panel(crew.strip(kit.sea, kit.haulers), xy(crew.rope_length, -5.5), xy(999.0, 5.5))
  right = 99.0 + crew.overhang(kit.haulers)
  figures = panel(crew.figures(kit.sea, kit.haulers), xy(0.0, 0.0), xy(right, 99.0))
  [
    :placed(Frame { origin: xy(-crew.rope_length, 0.0), up: recede }, sled),
    :placed(standing(0.0, -piece.flap_depth / 2.0), figures),
  ]
}

fn backdrop(kit: Kit) -> Drawing {
  if not kit.is_farthest() { return [] }

  (sea_sky, town_sky) = sky.halves(kit.sea)
  [:placed(standing(0.0, depth), sea_sky.face() + town_sky.face())]
}

// From back to front.
fn scene(kit: Kit, poses: [Frame]) -> Drawing {
  sand = beach.sand(kit.sea)
  floor = panel(kit.wave(:far), xy(0.0, -depth), xy(half_length, 0.0))
  sand_top = Frame { origin: xy(half_length, sand_height), up: recede }.moved(recede * -sand_height)
  rope = crew.towline(kit.sea, kit.haulers).face()
    + panel(crew.strip(kit.sea, kit.haulers), xy(0.0, -3.0), xy(crew.rope_length, 3.0))
  hauling = Mark.moving(
    poses.map(pose => shifted(crew.sled_position(pose), sand_height).moved(recede * lane_depth)),
    crew_on_sled(kit),
  )

  behind = backdrop(kit) + [
    :placed(Frame { origin: recede * depth, up: recede }, floor),
    wave(kit, :far),
    end_wall(tray.sea_end(kit.sea), 0.0, shore.sea_end_height),
    wave(kit, :slotted),
    :placed(sand_top, panel(sand, xy(0.0, sand_height), xy(half_length, sand_height + depth))),
    :moving(poses.map(rope_frame), rope),
    :moving(
      poses.map(pose => pose.moved(recede * (shore.wall_depth - 2.0 * hull.half_beam))),
      boat(kit),
    ),
  ]

  in_front: Drawing = [
    wave(kit, :screen),
    :placed(
      sand_top,
      panel(sand, xy(0.0, sand_height), xy(half_length, sand_height + shore.screen_depth)),
    ),
    wave(kit, :near),
    :placed(standing(half_length, 0.0), panel(sand, xy(0.0, 0.0), xy(half_length, sand_height))),
    end_wall(beach.land_end(kit.sea), 2.0 * half_length, sand_height),
    beach_edges(),
  ]

  // Those who pass the end of the sand stand over its wall, which mustn't hide their legs.
  passes_the_end = crew.overhang(kit.haulers) > 0.0
  if passes_the_end { behind + in_front + [hauling] } else { behind + [hauling] + in_front }
}

// The light on the beach's folds.
fn beach_edges() -> Mark {
  corner = xy(2.0 * half_length, sand_height)
  ends = [xy(half_length, sand_height), xy(corner.x, 0.0), corner + recede * depth]
  :stroke(ends.map(end => geometry.curve(1, t => corner.mix(end, t))), Pen {
    colour: chalk.white,
    width: 0.3,
    opacity: 0.3,
  })
}

fn picture_size(shores: Int, haulers: Haulers) -> Point {
  xy(580.0 + crew.overhang(haulers), 165.0) + recede * depth * F64(shores - 1)
}

fn on_table(shores_in_front: Int) -> Frame {
  shifted(35.0, 18.0).moved(recede * depth * F64(shores_in_front))
}

// The farthest is drawn first.
fn joined_shores(kits: [Kit]) -> Drawing {
  var marks: Drawing = []
  for at, poses in reverse hauls(kits) { marks.push(:placed(on_table(at), scene(kits[at], poses))) }
  marks
}

// `kits` run from the front shore to the farthest, and their crews are all of one size.
pub fn to_svg(kits: [Kit]) -> Text {
  size = picture_size(kits.size, kits[0].haulers)
  table_top = Mark.fill([rectangle(0.0, 0.0, size.x, size.y)], 0x1f252a)
  title = kits.map(kit => kit.name).join(", ")
  drawing.to_svg(title, size, [table_top] + joined_shores(kits), :fit_window)
}
