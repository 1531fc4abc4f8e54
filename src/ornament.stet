// Invents a boat's painting: its colours, its bands and its diamonds, around its name.
import random { Rng }
import ./drawing { Colour, Drawing, Mark }
import ./geometry { Line, Point, circle, curve, distance, rectangle, steps_in, xy }
import ./hull { Hull, Side }
import ./nameplate { Band }

const pale_colours: List<Colour> = [0xffd21f, 0xffa526, 0x5fd4e8, 0xa6dc45, 0xff9db4]
const deep_colours: List<Colour> = [0xdc2626, 0x0b8a45, 0x1450b8, 0x14204f, 0xa3155f, 0x007f8c]
const white: Colour = 0xfffaf0
const black: Colour = 0x15151c

// Pale colours are only ever set against deep ones, so that any choice of them stands out.
data Palette { pale: List<Colour>, deep: List<Colour> }

fn Palette.alternating(self, at: Int) -> Colour {
  if at % 2 == 0 { @deep[at / 2 % 3] } else { @pale[at / 2 % 3] }
}

type Frieze = teeth | diamonds | checks | slashes
type Panel = nested | harlequin | quartered | star | hourglass

pub type Livery {
  palette: Palette,
  upper: Frieze,
  lower: Frieze,
  panels: List<Panel>,
  has_pale_field: Bool,
  chevron_width: F64,
}

pub fn Livery.invent(edit rng: Rng) -> Livery {
  var pale = rng.sample(pale_colours, 2) + [white], deep = rng.sample(deep_colours, 3)
  var friezes = rng.sample(Frieze.all, 2), panels = rng.sample(Panel.all, 3)
  rng.shuffle(edit pale)
  rng.shuffle(edit deep)
  rng.shuffle(edit friezes)
  rng.shuffle(edit panels)
  Livery {
    palette: Palette { pale, deep },
    upper: friezes[0],
    lower: friezes[1],
    panels,
    has_pale_field: rng.chance(0.65),
    chevron_width: 1.7 + 1.5 * rng.float(),
  }
}

// The main paint on her bottom.
pub fn Livery.hull_colour(self) -> Colour { @palette.deep[0] }

data Patch { outline: Line, colour: Colour }

// Shapes on a straight plank, in the order that they're painted.
type Plank { patches: List<Patch> = [] }

fn Plank.paint(edit self, take outline: Line, colour: Colour) {
  @patches.push(Patch { outline, colour })
}

fn Plank.band(edit self, bottom: F64, top: F64, colour: Colour) {
  @paint(rectangle(-85.0, bottom, 85.0, top), colour)
}

fn diamond(centre: Point, half: Point) -> Line {
  [
    centre - xy(half.x, 0.0),
    centre - xy(0.0, half.y),
    centre + xy(half.x, 0.0),
    centre + xy(0.0, half.y),
  ]
}

fn Plank.frieze(edit self, kind: Frieze, bottom: F64, top: F64, ground: Colour, figure: Colour) {
  @band(bottom, top, ground)
  for repeat in -17..=17 {
    x = F64(repeat) * 3.0
    outline: Line = match kind {
      :teeth => [xy(x - 1.5, top), xy(x, bottom), xy(x + 1.5, top)]
      :diamonds => diamond(xy(x, (bottom + top) / 2.0), xy(1.5, (top - bottom) / 2.0))
      :checks => rectangle(x - 0.75, bottom, x + 0.75, top)
      :slashes => [xy(x - 1.5, bottom), xy(x, bottom), xy(x + 1.5, top), xy(x, top)]
    }

    @paint(outline, figure)
  }
}

// `tone` is where in the palette the panel's colours start.
fn Plank.panel(edit self, kind: Panel, centre: Point, half: Point, palette: Palette, tone: Int) {
  box = rectangle(centre.x - half.x, centre.y - half.y, centre.x + half.x, centre.y + half.y)
  tips = diamond(centre, half)
  @paint(box, palette.alternating(tone))
  for at in 0..4 {
    next = (at + 1) % 4
    contrast = palette.alternating(tone + 1 + at % 2 * 2)
    match kind {
      :nested =>
        @paint(diamond(centre, half * (1.0 - 0.22 * F64(at))), palette.alternating(tone + 1 + at))
      :harlequin => @paint(diamond(centre.mix(box[at], 0.5), half / 2.0), contrast)
      :quartered => @paint([centre, tips[at], tips[next]], contrast)
      :star => @paint(
        [centre, centre.mix(box[at], 0.3), tips[at], centre.mix(box[(at + 3) % 4], 0.3)],
        contrast,
      )
      :hourglass => if at % 2 == 1 {
        @paint([centre, box[at], box[next]], palette.alternating(tone + at))
      }
    }
  }

  if kind is not :nested {
    @paint(diamond(centre, half * 0.26), palette.alternating(tone + 2))
  }
}

// The name's field runs between these depths below the gunwale.
const field_top = -3.7
const field_bottom = -11.9

// Where the girdles pass around the hull, on each side of the name.
const girdle = 31.8

// A side, with the gunwale along y = 0 and everything else below it.
fn Livery.side(self) -> Plank {
  Palette { pale, deep } = @palette
  var plank = Plank {}
  plank.band(-40.0, 1.0, deep[0])
  plank.frieze(@upper, -3.2, -1.1, pale[1], deep[1])
  plank.band(field_bottom, field_top, if @has_pale_field { pale[0] } else { deep[2] })
  plank.frieze(@lower, -14.4, -12.4, deep[2], pale[2])
  plank.band(-15.9, -15.1, pale[1])

  for sign in [-1.0, 1.0] {
    for stripe in 0..24 {
      x = 46.0 + F64(stripe) * @chevron_width
      chevron = [
        xy(x, 1.0),
        xy(x + 5.0, -7.8),
        xy(x - 4.0, -24.0),
        xy(130.0, -24.0),
        xy(130.0, 1.0),
      ]
      plank.paint(chevron.map(point => xy(point.x * sign, point.y)), @palette.alternating(stripe))
    }

    half = xy(4.5, (field_top - field_bottom) / 2.0)
    for at in 0..2 {
      centre = xy((girdle + half.x * F64(1 + 2 * at)) * sign, field_bottom + half.y)
      plank.panel(@panels[at], centre, half, @palette, 2 + 3 * at)
    }
  }

  plank.eye(xy(57.0, -4.6), deep[1])
  plank
}

fn Plank.eye(edit self, centre: Point, iris: Colour) {
  for (half, colour) in [(xy(5.2, 3.0), black), (xy(4.2, 2.3), white)] {
    lid = curve(12, t => xy(half.x * (2.0 * t - 1.0), half.y * 4.0 * t * (1.0 - t)))
    @paint(lid.map(point => centre + point) + lid.map(point => centre - point), colour)
  }

  @paint(circle(centre, 1.8), iris)
  @paint(circle(centre, 0.9), black)
}

// Bends a patch to follow the gunwale.
fn Patch.on_side(self, shape: Hull) -> Mark {
  var bent: Line = []
  for at, from in @outline {
    to = @outline[(at + 1) % @outline.size]
    edge = curve(steps_in((to.x - from.x).abs(), 2.5), t => from.mix(to, t))
    bent += edge[1..].map(point => point + xy(0.0, shape.sheer(point.x)))
  }

  :fill([bent], @colour)
}

// The heights, from `middle`, that are just inside the field for the whole width of a name and its
// shadow. The field bends up with the gunwale, so its bottom is highest at one of the name's ends.
// Its top needs a wider margin, or a whole row of capitals would seem to hang from it.
fn name_band(shape: Hull, middle: F64) -> Band {
  end = nameplate.width / 2.0 + 0.5
  Band {
    bottom: max(shape.sheer(-end), shape.sheer(end)) + field_bottom + 0.02 - middle,
    top: hull.side_height + field_top - 0.3 - middle,
  }
}

// Both sides are one painting and its mirror image, so their bands meet at the bow and the stern.
// The girdles run straight across the sheet, from one gunwale around the bottom to the other.
pub fn Livery.hull_paint(self, shape: Hull, name: Str) -> Drawing {
  side_paint = @side().patches.map(patch => patch.on_side(shape))
  var marks: Drawing = [:fill([rectangle(-85.0, -10.0, 85.0, 10.0)], @hull_colour())]
  for side in Side.all {
    marks.push(:placed(side.frame(), [:clipped([rectangle(-85.0, 0.0, 85.0, 40.0)], side_paint)]))
  }

  for stripe in 0..3 {
    outer = girdle - 1.2 * F64(stripe)
    stripes = [-1.0, 1.0].map(sign => rectangle(outer * sign, -40.0, (outer - 1.2) * sign, 40.0))
    marks.push(:fill(stripes, @palette.alternating(2 + stripe % 2)))
  }

  (letters, shadow) = if @has_pale_field {
    (@palette.deep[2], if @palette.pale[0] == white { @palette.pale[1] } else { white })
  } else {
    (white, black)
  }

  middle = hull.side_height + (field_top + field_bottom) / 2.0 + 0.1
  plate = nameplate.paint(name, name_band(shape, middle), letters, shadow)
  for side in Side.all {
    // The far name is turned half around, and not mirrored, so that it reads from its own side.
    marks.push(
      :placed(geometry.turned(side.frame().place(xy(0.0, middle)), xy(side.sign, 0.0)), plate)
    )
  }

  marks
}

// Painted boards between the thwarts, two of which continue the hull's girdles.
pub fn Livery.deck_paint(self) -> Drawing {
  var plank = Plank {}
  plank.band(-6.0, 6.0, @palette.deep[0])
  for at in 0..8 {
    centre = xy(10.0 * F64(at) - 35.0, 0.0)
    plank.panel(@panels[2], centre, xy(4.4, 3.8), @palette, 2 + 3 * (at % 2))
  }

  for x in [-hull.shoulder, hull.shoulder] {
    plank.paint(rectangle(x - 1.8, -6.0, x + 1.8, 6.0), @palette.alternating(2))
    plank.paint(rectangle(x - 0.6, -6.0, x + 0.6, 6.0), @palette.alternating(3))
  }

  plank.patches.map(patch => Mark.fill([patch.outline], patch.colour))
}
