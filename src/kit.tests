import ./geometry { Point }

test "pieces keep clear of each other, and of the margins of A4 and US Letter" (sea: Sea) {
  for page in Kit("Ndar", sea).sheets() {
    var boxes = List<(Point, Point)>()
    offsets = page.offsets()
    for at, card in page.pieces() {
      low = card.bounds().0 + offsets[at]
      high = card.bounds().1 + offsets[at]
      expect 16.0 <= low.x and high.x <= 281.0 and 8.0 <= low.y and high.y <= 192.0
      for (other_low, other_high) in boxes {
        expect low.x >= other_high.x + 4.0 or high.y <= other_low.y - 4.0
      }

      boxes.push((low, high))
    }
  }
}
