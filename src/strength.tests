import ./geometry { rectangle, xy }

fn is_sturdy(take outline: Line, take holes: List<Line> = []) -> Bool {
  weak_point(Piece { name: "card", outline, holes }) is none
}

const card = rectangle(0.0, 0.0, 40.0, 20.0)

test "a strip has to be 4 mm wide" {
  expect is_sturdy(rectangle(0.0, 0.0, 50.0, 4.1))
  expect not is_sturdy(rectangle(0.0, 0.0, 50.0, 3.9))
  expect not is_sturdy(rectangle(0.0, 0.0, 3.9, 50.0).reversed())
}

test "a corner is allowed, and a spike isn't" {
  expect is_sturdy([xy(0.0, 0.0), xy(30.0, 0.0), xy(0.0, 30.0)])
  expect not is_sturdy([xy(0.0, 0.0), xy(60.0, 0.0), xy(0.0, 20.0)])
}

// The card, with something standing on its top edge.
fn topped_with(stub: Line) -> Line { card[..3] + stub + card[3..] }

test "a short spike is as frail as a long one" {
  expect not is_sturdy(topped_with([xy(21.0, 20.0), xy(20.5, 25.0), xy(20.0, 20.0)]))
}

test "a hole may be narrow, but has to keep away from the edge and from other holes" {
  slit = rectangle(10.0, 9.0, 20.0, 10.0)
  expect is_sturdy(card, [slit])
  expect not is_sturdy(card, [rectangle(10.0, 3.0, 20.0, 10.0)])
  expect not is_sturdy(card, [slit, rectangle(23.0, 9.0, 30.0, 10.0)])
  expect not is_sturdy(card, [rectangle(50.0, 5.0, 60.0, 10.0)])
}

test "a deep notch leaves a neck" {
  depth = each(15.0, 17.0)
  notch: Line = [xy(25.0, 20.0), xy(20.0, 20.0 - depth), xy(15.0, 20.0)]
  expect is_sturdy(card[..3] + notch + card[3..]) == (depth < 16.0)
}
