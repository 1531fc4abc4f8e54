import ./strength

test "no piece of the beach is frail" {
  sea = Sea {}
  card = each(sand(sea), bank(sea), land_end(sea), Rail.near.piece(sea), Rail.far.piece(sea))
  expect strength.weak_point(card) is none
}

// Where the long chalk lines cross a level of the unfolded beach.
fn crossings(sea: Sea, y: F64) -> List<F64> {
  var found = List<F64>()
  for mark in sand(sea).paint {
    :stroke(lines, _) = mark else continue
    for line in lines {
      for point in line {
        if point.y == y { found.push_unique(point.x) }
      }
    }
  }

  found
}

test "the tide lines leave the back of one shore where they enter the front of any other" (
  near: Sea,
  far: Sea,
) {
  expect crossings(near, sand_height + depth) == crossings(far, sand_height)
  expect crossings(far, sand_height).size == 4
}
