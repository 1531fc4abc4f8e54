import ./geometry { rectangle, xy }

fn is_sturdy(take outline: Line, take holes: List<Line> = []) -> Bool {
  weak_point(Piece { name: "card", outline, holes }) is none
}

const card = rectangle(0.0, 0.0, 40.0, 20.0)

test "a strip has to be 4 mm wide" {
  expect is_sturdy(rectangle(0.0, 0.0, 50.0, 4.1))
  expect not is_sturdy(rectangle(0.0, 0.0, 50.0, 3.9))
  expect not is_sturdy(rectangle(0.0, 0.0, 3.9, 50.0).reversed())
}

test "a corner is allowed, and a spike isn't" {
  expect is_sturdy([xy(0.0, 0.0), xy(30.0, 0.0), xy(0.0, 30.0)])
  expect not is_sturdy([xy(0.0, 0.0), xy(60.0, 0.0), xy(0.0, 20.0)])
}

// The card, with something standing on its top edge.
fn topped_with(stub: Line) -> Line { card[..3] + stub + card[3..] }

test "a short spike is as frail as a long one" {
  expect not is_sturdy(topped_with([xy(21.0, 20.0), xy(20.5, 25.0), xy(20.0, 20.0)]))
}

test "a point is frail if it's sharper than 35°, and sturdy if it's blunter than 45°, at any size" {
  length = each(1.5, 2.0, 3.0, 5.0, 8.0, 13.0)
  degrees = each(5.0, 20.0, 34.0, 46.0, 60.0, 90.0)
  half = length * (degrees / 2.0).to_radians().tan()
  point: Line = [xy(20.0 + half, 20.0), xy(20.0, 20.0 + length), xy(20.0 - half, 20.0)]
  expect is_sturdy(topped_with(point)) == (degrees > 45.0)
}

test "a tongue under 4 mm wide is frail once it's longer than it's wide" {
  width = each(0.5, 1.0, 2.0, 3.0, 3.9, 4.1)
  top = 20.0 + width * each(1.2, 2.0, 5.0)
  tongue: Line = [xy(20.0 + width, 20.0), xy(20.0 + width, top), xy(20.0, top), xy(20.0, 20.0)]
  expect is_sturdy(topped_with(tongue)) == (width > 4.0)
}

test "a hole may be narrow, but has to keep away from the edge and from other holes" {
  slit = rectangle(10.0, 9.0, 20.0, 10.0)
  expect is_sturdy(card, [slit])
  expect not is_sturdy(card, [rectangle(10.0, 3.0, 20.0, 10.0)])
  expect not is_sturdy(card, [slit, rectangle(23.0, 9.0, 30.0, 10.0)])
  expect not is_sturdy(card, [rectangle(50.0, 5.0, 60.0, 10.0)])
}

test "a deep notch leaves a neck" {
  depth = each(15.0, 17.0)
  notch: Line = [xy(25.0, 20.0), xy(20.0, 20.0 - depth), xy(15.0, 20.0)]
  expect is_sturdy(card[..3] + notch + card[3..]) == (depth < 16.0)
}
