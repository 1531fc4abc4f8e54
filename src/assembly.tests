// These tests build a shore in three dimensions, as the lesson says to. Each piece is
// folded along its own printed creases, in the direction that they show.
import math { pi }
import vectors { Vec3, vec3 }
import ./crew { Haulers }
import ./geometry { Point, xy }
import ./hull
import ./kit { Kit }
import ./piece { Fold, Piece }
import ./samples { either_shore, piece_named, pieces_of }
import ./sea { Sea }
import ./slot
import ./strength
import ./swell

type Spot = Vec3<F64>

const landward: Spot = vec3(1.0, 0.0, 0.0)
const skyward: Spot = vec3(0.0, 1.0, 0.0)
const backward: Spot = vec3(0.0, 0.0, -1.0)

fn spot(along: F64, height: F64, depth: F64) -> Spot { vec3(along, height, -depth) }

// Where a piece's origin and axes go. `held` is a point on the panel that isn't folded.
data Placing {
  origin: Spot,
  across: Spot = landward,
  up: Spot = skyward,
  held: Point = xy(1.0, 1.0),
}

table placing(name: Str) -> Placing? {
  "Hull"                       => Placing { origin: spot(38.0, 24.0, 28.7), up: -backward }
  "Deck"                       => Placing { origin: spot(38.0, 38.0, 28.7), up: backward }
  "Keel"                       => Placing { origin: spot(38.0, 14.0, 33.7) }
  "Keeper"                     => Placing { origin: spot(38.0, 14.0, 35.2), across: -landward }
  "Towline" or "Rope and sled" => Placing { origin: spot(35.0, 24.0, 29.7), up: backward }
  "Crew"                       => Placing { origin: spot(252.0, 24.0, 26.2) }
  "Near wave"                  => Placing { origin: spot(0.0, 0.0, 0.0) }
  "Hiding wave"                => Placing { origin: spot(0.0, 0.0, 22.0) }
  "Slotted wave"               => Placing { origin: spot(0.0, 0.0, 34.0) }
  "Floor and far wave"         => Placing { origin: spot(0.0, 0.0, 60.0) }
  "Sky over the sea"           => Placing { origin: spot(0.0, 0.0, 60.0) }
  "Sky over the town"          => Placing { origin: spot(0.0, 0.0, 60.0) }
  "Sea end"                    => Placing { origin: spot(0.0, 0.0, 0.0), across: backward }
  "Bank"                       => Placing { origin: spot(250.0, 0.0, 60.0), across: -backward }
  "Land end"                   => Placing { origin: spot(500.0, 0.0, 0.0), across: backward }
  "Beach"                      => on_sand
  "Near rail" or "Far rail"    => on_sand
  else                         => none
}

const on_sand = Placing { origin: spot(250.0, 28.0, -28.0), up: backward, held: xy(1.0, 58.0) }

// How far from `held` to `target` a crease's line is crossed, in millionths of the way.
fn crossing(fold: Fold, held: Point, target: Point) -> Int? {
  along = fold.to - fold.from
  (along.cross(fold.from - held) / along.cross(target - held) * 1e6).round().to_int(1, 999_999)
}

fn creased(point: Spot, fold: Fold, held: Point, angle: F64) -> Spot {
  square = (fold.to - fold.from).normalize_or_zero().perpendicular()
  outward = if square.dot(held - fold.from) < 0.0 { square } else { -square }
  reach = (point.xy() - fold.from).dot(outward)
  turn = if fold.crease is :valley { angle } else { -angle }
  swung = xy(reach, point.z).rotate(xy(turn.cos(), turn.sin()))
  Vec3.of(point.xy() + outward * (swung.x - reach), swung.y)
}

fn built(card: Piece, point: Point, on_panel: Point) -> Spot {
  place = placing(card.name) else panic("every piece with a seam has a place")
  var folds = card.folds.filter(fold => crossing(fold, place.held, on_panel) is not none)
  folds.sort_by(fold => crossing(fold, place.held, on_panel) else 0)
  folds.dedup_by(fold => crossing(fold, place.held, on_panel))

  var folded = Vec3.of(point, 0.0)
  for fold in reverse folds {
    is_shoulder = card.name == "Hull" and fold.from.x == fold.to.x
    folded = creased(folded, fold, place.held, if is_shoulder { 0.25.atan() } else { pi / 2.0 })
  }

  place.origin
    + place.across * folded.x
    + place.up * folded.y
    + place.across.cross(place.up) * folded.z
}

test "when the shore is built, each glued edge lies exactly along its partner" (
  sea: Sea,
  haulers: Haulers,
) {
  var edges = Map<Text, List<(Spot, Spot)>>()
  kit = either_shore(sea, haulers)
  for card in pieces_of(kit) {
    for seam in card.seams {
      middle = seam.from.mix(seam.to, 0.5)
      edges.get_or_insert(seam.name, [])
        .push((built(card, seam.from, middle), built(card, seam.to, middle)))
      for end in [seam.from, seam.to] {
        expect geometry.circle(end, 0.01).any(point => strength.encloses(card.outline, point))
      }
    }
  }

  // The sky has three seams. Without it, nothing is glued to the back of the beach.
  if not kit.is_farthest() { expect edges.swap_remove("M3")?.size == 1 }
  expect edges.size == if kit.is_farthest() { 38 } else { 35 }
  for name, pair in edges {
    expect (name, pair.size) == (name, 2)
    gap = (pair[0].0 - pair[1].0).length() + (pair[0].1 - pair[1].1).length()
    expect (name, gap < 0.001) == (name, true)
  }
}

// How far from the front of the built shore a point of a piece is.
fn depth_of(card: Piece, point: Point) -> F64 { -built(card, point, point).z }

// The nearest and farthest that a piece that lies flat reaches, from the front of the built shore.
fn reach_of(card: Piece) -> (F64, F64) {
  place = placing(card.name) else panic("the piece has a place")
  (low, high) = card.bounds()
  (low.y - place.origin.z, high.y - place.origin.z)
}

test "the sled slides between the rails' hems and under their lips, and the crew pass between" {
  (sled_front, sled_back) = reach_of(piece_named("Rope and sled"))
  figures = piece_named("Crew")
  for (name, inward) in [("Near rail", 1.0), ("Far rail", -1.0)] {
    rail = piece_named(name)
    fold = depth_of(rail, rail.folds[0].from)
    (front, back) = reach_of(rail)
    (sled, lip, flat_hem) = if inward > 0.0 {
      (sled_front, back, front)
    } else {
      (sled_back, front, back)
    }

    hem = 2.0 * fold - flat_hem
    play = (sled - hem) * inward
    expect 0.4 < play < 1.0

    // Even when the sled is hard against the other hem, this lip holds it down.
    expect (lip - sled) * inward - play > 2.0
    for point in figures.outline { expect (depth_of(figures, point) - lip) * inward > play }
  }
}

// Whether there's a glue patch just here on the printed side, so that another piece lies on it.
fn is_covered_at(card: Piece, point: Point) -> Bool {
  card.guides.any(mark => mark is :fill([patch], _) and strength.encloses(patch, point))
}

test "no cut end on the underside of the rope is dragged against the edge of the sand" (
  sea: Sea,
  haulers: Haulers,
) {
  kit = Kit("Ndar", sea, haulers: haulers)
  knot = swell.pose(kit.track, slot.launch).place(hull.hitch)

  // These lie flat, printed side up, and are measured from the hitch.
  dragged = pieces_of(kit).filter(card => placing(card.name) == placing("Towline"))
  expect dragged.size >= 2
  for card in dragged {
    end = card.bounds().1.x
    if knot.x + end > 250.0 { continue }

    // An end that starts at sea has to ride onto the sand on top of the next piece.
    lap = xy(end - 3.0, 0.0)
    is_on_top = not is_covered_at(card, lap) and dragged.any(other => is_covered_at(other, lap))
    expect (card.name, is_on_top) == (card.name, true)
  }
}

test "the boat runs between its two waves, and the keeper doesn't pinch the slotted one" {
  screen = depth_of(piece_named("Hiding wave"), xy(99.0, 9.0))
  wall = depth_of(piece_named("Slotted wave"), xy(99.0, 9.0))
  shell = piece_named("Hull")
  for point in shell.outline { expect screen + 1.0 < depth_of(shell, point) < wall }

  // Between keel and keeper go the wave, half of each of them, and at least as much again in play.
  keel = depth_of(piece_named("Keel"), xy(0.0, 5.0))
  keeper = depth_of(piece_named("Keeper"), xy(0.0, 5.0))
  expect keel < wall < keeper and 1.2 <= keeper - keel <= 2.0
}
