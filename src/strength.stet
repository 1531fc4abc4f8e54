// Looks for places where a piece's cuts would leave it too frail to use.
import ./geometry { Line, Point, distance, steps_in }
import ./piece { Piece }

// The narrowest neck of card that's allowed, in millimetres.
const narrowest = 4.0

// Card also narrows toward any corner. That isn't a neck unless the way around is more than this
// many times the way across, which allows corners down to about 40°.
const longest_detour = 3.0

const sample_spacing = 0.5

// A point on a cut. `inward` points into the card.
data Sample { point: Point, inward: Point, cut: Int, along: F64 }

fn signed_area(cut: Line) -> F64 {
  List.filled_by(cut.size, at => cut[at].cross(cut[(at + 1) % cut.size])).sum() / 2.0
}

pub fn encloses(cut: [Point], point: Point) -> Bool {
  var is_inside = false
  for at, a in cut {
    b = cut[(at + 1) % cut.size]
    if (a.y > point.y) != (b.y > point.y) and point.x < a.mix(b, (point.y - a.y) / (b.y - a.y)).x {
      is_inside = not is_inside
    }
  }

  is_inside
}

// Returns points along every cut, and the length of each cut.
fn sample(piece: Piece) -> (List<Sample>, List<F64>) {
  var samples = List<Sample>(), lengths = List<F64>()
  for cut, corners in piece.cuts() {
    has_card_on_left = (signed_area(corners) > 0.0) == (cut == 0)
    var along = 0.0
    for at, from in corners {
      to = corners[(at + 1) % corners.size]
      left = (to - from).normalize_or_zero().perpendicular()
      inward = if has_card_on_left { left } else { -left }
      steps = steps_in(distance(from, to), sample_spacing)
      for step in 0..=steps {
        share = F64(step) / F64(steps)
        point = from.mix(to, share)
        samples.push(Sample { point, inward, cut, along: along + share * distance(from, to) })
      }

      along += distance(from, to)
    }

    lengths.push(along)
  }

  (samples, lengths)
}

// Returns a place where the piece has a narrow neck, a sliver or a stray hole, if there is one.
pub fn weak_point(piece: Piece) -> Point? {
  for hole in piece.holes {
    if hole.first_where(corner => not encloses(piece.outline, corner)) is some(stray) {
      return stray
    }
  }

  (unsorted, lengths) = sample(piece)
  samples = unsorted.sorted_by(each => each.point.x)
  for at, a in samples {
    for b in samples[at + 1..] {
      gap = b.point - a.point
      if gap.x >= narrowest { break }

      crosses_card = gap.dot(a.inward) > 0.001 and gap.dot(b.inward) < -0.001
      if not crosses_card or gap.length() >= narrowest { continue }

      one_way = (a.along - b.along).abs()
      around = min(one_way, lengths[a.cut] - one_way)
      is_corner = a.cut == b.cut and around <= longest_detour * gap.length()
      if not is_corner { return a.point.mix(b.point, 0.5) }
    }
  }

  none
}
