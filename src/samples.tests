// Kits, hulls and poses that the tests of several modules share.
import random
import ./crew { Haulers }
import ./geometry { Frame, Point, turned }
import ./hull { End, Hull }
import ./kit { Kit, Place }
import ./piece { Piece }
import ./sea { Sea }

// For a test in which the name and the sea don't matter.
pub fn plain_kit() -> Kit { Kit("Ndar", Sea {}) }

// A fleet's lesson is drawn with the shore that has this place.
pub fn front_of(shores: Int) -> Place { Place { number: 1, shores } }

// A shore by itself, and the same one with another behind it.
pub fn either_shore(sea: Sea, haulers: Haulers = crew.usual) -> Kit {
  is_alone = each(true, false)
  Kit("Ndar", sea, haulers: haulers, place: if is_alone { none } else { front_of(2) })
}

// In the order that they're printed.
pub fn pieces_of(kit: Kit) -> List<Piece> { kit.sheets().flat_map(sheet => sheet.pieces()) }

pub fn piece_named(name: Str) -> Piece {
  pieces_of(plain_kit()).first_where(card => card.name == name) else panic("a kit has this piece")
}

pub fn any_hull(seed: u64) -> Hull {
  var rng = random.new(seed)
  Hull.invent(edit rng)
}

pub type Limit = least | most

fn Limit.of_range(self, least: F64, most: F64) -> F64 {
  if self is :least { least } else { most }
}

// The ranges are stated here, and not taken from `Hull.invent`, so that a slip there can't move
// them.
pub fn hull_at_limits(reach: Limit, lift: Limit, sweep: Limit, has_spur: Bool = true) -> Hull {
  Hull {
    bow: End { reach: reach.of_range(72.0, 81.0), lift: lift.of_range(9.0, 15.0), has_spur },
    stern: End { reach: reach.of_range(66.0, 72.0), lift: lift.of_range(7.5, 11.5), has_spur },
    sweep: sweep.of_range(1.9, 2.4),
  }
}

// A boat with the middles of her tabs at these two points.
pub fn pose_through(rear: Point, front: Point) -> Frame {
  turned(rear.mix(front, 0.5), (front - rear).normalize_or_zero())
}
