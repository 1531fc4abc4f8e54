// A piece of card as it lies on the sheet: what's cut, folded, glued and painted.
import ./chalk
import ./drawing { Colour, Drawing, Pen }
import ./geometry { Line, Point, xy }
import ./lettering

pub const flap_depth = 7.0

// Seen from the printed side, a mountain folds away from you and a valley toward you.
pub type Crease = mountain | valley

pub data Fold { from: Point, to: Point, crease: Crease }

// An edge that's glued. The edge that it meets has the same name, and runs the same way.
pub data Seam { name: Text, from: Point, to: Point }

pub data Piece {
  name: Text,
  outline: Line,  // It runs anticlockwise.
  holes: List<Line> = [],
  folds: List<Fold> = [],
  seams: List<Seam> = [],
  ground: Colour = chalk.slate,
  paint: Drawing = [],
  guides: Drawing = [],  // These are for the builder, and most are covered once the shore is glued.
}

pub type GlueSide = printed | back

const glue_colour: Colour = 0xc9ced2
pub const ink: Colour = 0x20262b

pub fn Piece.fold(edit self, from: Point, to: Point, crease: Crease) {
  @folds.push(Fold { from, to, crease })
}

pub fn Piece.seam(edit self, name: Str, from: Point, to: Point) {
  @seams.push(Seam { name, from, to })
}

pub fn Piece.write(edit self, text: Str, middle: Point, colour: Colour = glue_colour) {
  @guides.push(:stroke(lettering.centred(text, middle, 2.6), Pen { colour, width: 0.32 }))
}

pub fn Piece.glue_patch(edit self, name: Str, area: Line) {
  @guides.push(:fill([area], glue_colour))
  @write(name, area[0].mix(area[2], 0.5).mix(area[1].mix(area[3], 0.5), 0.5), ink)
}

// Marks where another piece's flap lands. The flap reaches `reach` from the seam.
pub fn Piece.landing(edit self, name: Str, from: Point, to: Point, reach: Point) {
  @seam(name, from, to)
  inset = (to - from).normalize_or_zero() * min(3.0, geometry.distance(from, to) * 0.18)
  @glue_patch(name, [from, to, to + reach * 0.8 - inset, from + reach * 0.8 + inset])
}

// Grows a glue flap from the edge between two neighbouring corners of the outline.
pub fn Piece.flap(
  edit self,
  name: Str,
  from: Point,
  to: Point,
  crease: Crease? = :mountain,
  glue: GlueSide = :printed,
) {
  corners = @outline.size
  edge = List
    .filled_by(corners, at => (@outline[at], @outline[(at + 1) % corners]))
    .find_where(ends => ends == (from, to) or ends == (to, from))
  at = edge else panic("a flap grows from an edge")
  first = @outline[at]
  second = @outline[(at + 1) % corners]

  along = (second - first).normalize_or_zero()
  outward = -along.perpendicular() * flap_depth
  area: Line = [first, first + outward + along * 2.5, second + outward - along * 2.5, second]
  @outline.insert(at + 1, area[1])
  @outline.insert(at + 2, area[2])

  @seam(name, from, to)
  if crease is some(kind) { @fold(from, to, kind) }
  match glue {
    :printed => @glue_patch(name, area)
    :back => @write(name, from.mix(to, 0.5) + outward * 0.5)
  }
}

// The bottom left and top right corners of the box around the piece.
pub fn Piece.bounds(self) -> (Point, Point) {
  var low = @outline[0], high = @outline[0]
  for point in @outline {
    low = low.min(point)
    high = high.max(point)
  }

  (low, high)
}

pub fn Piece.cuts(self) -> List<Line> { [@outline] + @holes }

pub fn Crease.dashes(self) -> List<F64> {
  match self {
    :mountain => [2.4, 1.8]
    :valley => [0.1, 1.1]
  }
}

// The painted card, without the builder's marks.
pub fn Piece.face(self) -> Drawing { [:fill(@cuts(), @ground), :clipped(@cuts(), @paint)] }

pub fn Piece.printed(self) -> Drawing {
  var marks = @face() + @guides
  for fold in @folds {
    // A light line on a dark one shows on paint of any colour.
    lines: List<Line> = [[fold.from, fold.to]]
    dashes = fold.crease.dashes()
    weight = if fold.crease is :valley { 1.7 } else { 1.0 }
    marks.push(:stroke(lines, Pen { colour: ink, width: 0.34 * weight, dashes }))
    marks.push(:stroke(lines, Pen { colour: 0xffffff, width: 0.16 * weight, dashes }))
  }

  marks + [:stroke(@cuts().map(cut => cut + [cut[0]]), Pen { colour: 0, width: 0.15 })]
}

test "a flap grows outward, whichever way its seam runs" {
  ends = each((xy(0.0, 0.0), xy(20.0, 0.0)), (xy(20.0, 0.0), xy(0.0, 0.0)))
  var piece = Piece { name: "card", outline: geometry.rectangle(0.0, 0.0, 20.0, 10.0) }
  piece.flap("A", ends.0, ends.1)
  expect piece.outline[..4] == [xy(0.0, 0.0), xy(2.5, -7.0), xy(17.5, -7.0), xy(20.0, 0.0)]
  expect piece.seams == [Seam { name: "A", from: ends.0, to: ends.1 }]
  expect piece.folds == [Fold { from: ends.0, to: ends.1, crease: :mountain }]
}
