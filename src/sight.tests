// These tests stand one shore in front of another, and look over its waves at the boat behind. A
// steeper look only sees more, so they look from 20° above.
import ./geometry { Frame, Line, Point, curve, xy }
import ./kit { Kit }
import ./printout
import ./samples { front_of, pose_through }
import ./sea { Rhythm, Sea }
import ./slot { Slot }
import ./strength
import ./swell
import ./tray { Row }

// The lower edge of the band that the name is painted on, measured from midway between the tabs.
pub const band_edge: Line = curve(28, t => xy(56.4 * t - 28.2, 16.1))

test "the name's band is where these tests look for it" (variation: u32) {
  side = printout.inks([Kit("I", Sea {}, variation).near_side()])
  [field, bottom, below, end, beyond] = printout.colours_at(side, [
    xy(10.0, 20.0),
    xy(10.0, 16.11),
    xy(10.0, 16.09),
    xy(28.19, 20.0),
    xy(28.21, 20.0),
  ]) else panic("each point has a colour")
  expect bottom == field and end == field and below != field and beyond != field
}

// A tab is held at some height above the slot's centre line, or lies on its lower edge.
type Seat = held(F64) | resting

fn Seat.of_tab(self, track: Slot, centre: Point, heading: Point) -> Point {
  if self is :held(height) { return centre + xy(0.0, height) }

  var height = -2.45
  for end in [centre - heading * 2.5, centre + heading * 2.5] {
    x = (end.x * 1000.0).to_int() else panic("a place is finite")
    height = max(height, swell.point_at(track, x).y - 2.45 - end.y)
  }

  centre + xy(0.0, height)
}

fn haul(sea: Sea, rear_seat: Seat, front_seat: Seat) -> List<Frame> {
  track = swell.slot_for(sea)
  List.filled_by(181, step => {
    progress = slot.launch + step * 1000
    rear = swell.point_at(track, track.rear_tab(progress))
    front = swell.point_at(track, progress)
    heading = (front - rear).normalize_or_zero()
    pose_through(rear_seat.of_tab(track, rear, heading), front_seat.of_tab(track, front, heading))
  })
}

// A shore is 60 mm deep, and a boat's near side is 23.7 mm from the front of hers.
fn expect_band_shows(sea_in_front: Sea, rows: [Row], poses: [Frame]) {
  in_front = Kit("Ndar", sea_in_front, place: front_of(2))
  band = poses.flat_map(pose => pose.place_all(band_edge))
  for row in rows {
    card = in_front.wave(row)
    crest = card.bounds().1.y
    rise = xy(0.0, (60.0 - row.depth + 23.7) * 20.0.to_radians().tan())
    hidden = band.first_where(point => {
      point.y + rise.y <= crest and strength.encloses(card.outline, point + rise)
    })

    expect (row, hidden) == (row, none)
  }
}

test "whatever the two seas, no wave in front hides the name's band" (in_front: Sea, behind: Sea) {
  expect_band_shows(in_front, Row.all, haul(behind, :held(0.0), :held(0.0)))
}

test "no far wave hides it, however her tabs sit in the slot" (in_front: Sea, behind: Sea) {
  poses = [(-2.6, -2.6), (-2.6, 2.6), (2.6, -2.6)].flat_map(
    ((rear, front)) => haul(behind, :held(rear), :held(front))
  )
  expect_band_shows(in_front, [Row.far], poses)
}

test "nor do the tallest waves of all, as she rides on the slot's lower edge" {
  in_front = Sea { height: 4, rhythm: each(Rhythm.all), is_choppy: true, seed: u64(each(0..4)) }
  var poses = List<Frame>()
  for height in 0..=4 {
    for rhythm in Rhythm.all {
      poses += haul(Sea { height, rhythm, seed: in_front.seed }, :resting, :resting)
    }
  }

  expect_band_shows(in_front, Row.all, poses)
}
