// The pirogue's shape, and the pieces that make it. A point on a side is measured along the card
// from amidships toward the bow, and up from the flat bottom.
import random { Rng }
import ./geometry { Frame, Line, Point, bend, curve, rectangle, shifted, xy }
import ./piece { Piece }
import ./slot
import ./swell { millimetres }

pub const half_beam = 5.0
pub const side_height = 18.0
pub const deck_height = 14.0

// The sides are parallel as far as the shoulders, then close in to the stems. Beyond those they're
// glued back to back.
pub const shoulder = 30.0
pub const taper = 20.0
pub const stem = shoulder + (taper * taper + half_beam * half_beam).sqrt()

// From the tabs up to the bottom. It's short enough that the hull sits down between two waves,
// which keep it upright.
pub const keel_depth = 10.0

// The keel also reaches below the tabs, and bears on the slotted wave if the boat starts to lean.
const skirt_depth = 8.0

const tab_middle = millimetres(slot.tab_spacing) / 2.0
const half_tab = millimetres(slot.tab_width) / 2.0
const tab_neck = 1.5  // room for the slotted wave, the keeper and a little play
const tab_end = 6.0

// The rope is glued under the middle of the boat. Tied at the bow, it would lever a climbing boat's
// rear tab into the top of the slot, and wedge it there.
pub const hitch = xy(-3.0, keel_depth)
pub const rope_width = 6.0

// One end of the boat: a beak that reaches out and up, and perhaps the spur of the keel below it.
pub data End { reach: F64, lift: F64, has_spur: Bool }

pub data Hull { bow: End, stern: End, sweep: F64 }

pub fn Hull.invent(edit rng: Rng) -> Hull {
  bow = End {
    reach: 72.0 + 9.0 * rng.float(),
    lift: 9.0 + 6.0 * rng.float(),
    has_spur: rng.chance(0.75),
  }

  stern = End {
    reach: 66.0 + 6.0 * rng.float(),
    lift: 7.5 + 4.0 * rng.float(),
    has_spur: rng.chance(0.4),
  }

  Hull { bow, stern, sweep: 1.9 + 0.5 * rng.float() }
}

// The height of the side's upper edge, which is level amidships, where the name goes.
pub fn Hull.sheer(self, along: F64) -> F64 {
  end = if along < 0.0 { @stern } else { @bow }
  side_height + end.lift * (max(along.abs() - 16.0, 0.0) / (end.reach - 16.0)).pow(@sweep)
}

fn End.tip(self) -> Point { xy(@reach + 1.0, side_height + @lift - 4.6) }

// The lower edge, from a shoulder out to the blunt tip of the beak.
fn End.underside(self) -> Line {
  start = xy(shoulder, 0.0)
  tip = @tip()
  if not @has_spur { return bend(start, xy(stem + 2.0, 1.0), tip) }

  throat = xy(stem + 5.0, 12.4)
  spur = bend(start, xy(stem - 4.0, 1.0), xy(stem + 12.5, 9.2))
  spur + [xy(stem + 12.5, 13.6)] + bend(throat, throat.mix(tip, 0.5) - xy(0.0, 0.4), tip)
}

// A side's edge, from the foot of the bow's shoulder, over the top, to the foot of the stern's.
pub fn Hull.profile(self) -> Line {
  top = curve(60, t => {
    along = @bow.reach - t * (@bow.reach + @stern.reach)
    xy(along, @sheer(along))
  })

  @bow.underside() + top + @stern.underside().reversed().map(point => xy(-point.x, point.y))
}

// On the sheet the bottom lies in the middle, with the near side above it and the far side below.
pub table Side | sign: F64 {
  near         | 1.0
  far          | -1.0
}

pub fn Side.frame(self) -> Frame {
  Frame { origin: xy(0.0, @sign * half_beam), up: xy(0.0, @sign) }
}

fn Side.deck_seam(self, panel: Int) -> Text { "B{Int(self) * 3 + panel + 1}" }

pub fn Hull.shell(self) -> Piece {
  profile = @profile()
  outline = Side.near.frame().place_all(profile) + Side.far.frame().place_all(profile.reversed())
  var card = Piece { name: "Hull", outline }
  for side in Side.all {
    frame = side.frame()
    card.fold(frame.place(xy(-shoulder, 0.0)), frame.place(xy(shoulder, 0.0)), :mountain)

    // The ends are glued on their blank side, so their letter goes in the waste under each beak.
    for (end, outward) in [(@bow, 1.0), (@stern, -1.0)] {
      under_beak = end.tip() - xy(0.6, 6.5)
      card.write("A", frame.place(xy(outward * under_beak.x, under_beak.y)), piece.ink)
    }

    creases = [-stem, -shoulder, shoulder, stem]
    for at, along in creases {
      [foot, head] = frame.place_all(upright(profile, along)) else panic("an upright has two ends")
      is_stem = along.abs() == stem
      card.fold(foot, head, if is_stem { :valley } else { :mountain })
      if is_stem {
        card.seam(if along > 0.0 { "A1" } else { "A2" }, foot, head)
      }

      if at > 0 {
        from = frame.place(xy(creases[at - 1], deck_height))
        card.seam(side.deck_seam(at - 1), from, frame.place(xy(along, deck_height)))
      }
    }
  }

  keel_end = tab_middle + half_tab
  card.landing("C", xy(-keel_end, -half_beam), xy(keel_end, -half_beam), xy(0.0, piece.flap_depth))
  card
}

// The lowest and highest points at which an upright line meets a side's edge.
fn upright(profile: Line, along: F64) -> Line {
  var crossings: Line = []
  for at in 1..profile.size {
    a = profile[at - 1]
    b = profile[at]
    if a.x != b.x and min(a.x, b.x) <= along <= max(a.x, b.x) {
      crossings.push(xy(along, a.mix(b, (along - a.x) / (b.x - a.x)).y))
    }
  }

  crossings.sort_by(point => point.y)
  [crossings[0], crossings[crossings.size - 1]]
}

// One edge of the deck, from stern to bow, as it's seen from above.
pub fn deck_edge(side: Side) -> Line {
  y = -side.sign * half_beam
  [xy(-shoulder - taper, 0.0), xy(-shoulder, y), xy(shoulder, y), xy(shoulder + taper, 0.0)]
}

// The deck holds the sides apart.
pub fn deck() -> Piece {
  var card = Piece { name: "Deck", outline: deck_edge(:near) + deck_edge(:far)[1..3].reversed() }
  for side in Side.all {
    edge = deck_edge(side)
    for panel in 0..3 {
      card.flap(side.deck_seam(panel), edge[panel], edge[panel + 1])
    }
  }

  card
}

// It hangs from the far edge of the bottom, and its origin is the boat's: midway between the tabs.
pub fn keel() -> Piece {
  outer = tab_middle + half_tab
  inner = tab_middle - half_tab
  tip = -tab_neck - tab_end
  right: Line = [
    xy(inner - 2.5, -skirt_depth),
    xy(inner - 1.5, 0.0),
    xy(inner, 0.0),
    xy(inner, tip),
    xy(outer, tip),
    xy(outer, keel_depth),
  ]

  var card = Piece { name: "Keel", outline: right + right.reversed().map(p => xy(-p.x, p.y)) }
  card.flap("C", xy(-outer, keel_depth), xy(outer, keel_depth), :valley, :back)
  flap_edge = hitch + xy(0.0, piece.flap_depth)
  card.landing("D1", flap_edge, flap_edge - xy(0.0, rope_width), xy(-piece.flap_depth, 0.0))
  for (name, x) in [("E1", tab_middle), ("E2", -tab_middle)] {
    card.fold(xy(x - half_tab, 0.0), xy(x + half_tab, 0.0), :mountain)
    card.fold(xy(x - half_tab, -tab_neck), xy(x + half_tab, -tab_neck), :valley)
    card.seam(name, xy(x - half_tab, -tab_neck), xy(x + half_tab, -tab_neck))
    card.glue_patch(name, rectangle(x - half_tab, tip, x + half_tab, -tab_neck))
  }

  card
}

// It rides behind the slotted wave, facing away from it, so that the tabs can't come out.
pub fn keeper() -> Piece {
  var card = Piece { name: "Keeper", outline: rectangle(-28.0, -7.0, 28.0, 7.0) }
  for (name, x) in [("E1", -tab_middle), ("E2", tab_middle)] {
    card.holes.push(rectangle(x - half_tab - 0.3, -0.4, x + half_tab + 0.3, 0.4))
    card.seam(name, xy(x + half_tab, 0.0), xy(x - half_tab, 0.0))
    card.glue_patch(name, rectangle(x - half_tab, -tab_end, x + half_tab, -1.2))
  }

  card
}
