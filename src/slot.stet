// The slot, and how the boat's two tabs sit in it. Lengths here are whole micrometres, so that the
// claims are exact. x runs from the open sea toward the beach, and heights are above the table.

pub const mm = 1000

// The slot's wall is 250 mm long, and the slot's centre line has a height at each millimetre.
pub const stations = 251
pub const half_height = 2_600
pub const seaward_end = 14_000
pub const landward_end = 242_000

// The most that the centre line may rise or fall in a millimetre, which is a slope of 23°. Any
// steeper, and the rope would bear hard enough on a dipping bow to wedge the tabs.
pub const max_step = 420

pub const tab_width = 5_000
pub const tab_spacing = 40_000

// Where the middle of the front tab starts and finishes.
pub const launch = 58_000
pub const landing = 238_000

pub type Height = Int where 12_000 <= it <= 34_000
pub type Place = Int where 0 <= it < 250_000
pub type Progress = Int where launch <= it <= landing

pub type Slot { pub readonly heights: List<Height> }
  claim @heights.size == stations
  claim every i in 1..@heights.size { (@heights[i] - @heights[i - 1]).abs() <= max_step }

// Follows the wanted heights, easing any stretch that's too steep for the tabs.
pub fn Slot.following(wanted: [Height]) -> Slot {
  require wanted.size == stations

  // A swell that's gentle enough is cut just as it is.
  claim if every i in 1..stations { (wanted[i] - wanted[i - 1]).abs() <= max_step } {
    every i in 0..stations { result.heights[i] == wanted[i] }
  }

  var heights: List<Height> = [wanted[0]]
  for at in 1..stations {
    previous = heights[at - 1]
    heights.push(wanted[at].clamp(previous - max_step, previous + max_step))
  }

  Slot { heights }
}

// The centre line's exact height in nanometres. It runs straight from one station to the next.
pub fn Slot.height_nm(self, x: Place) -> Int {
  claim 12_000_000 <= result <= 34_000_000
  claim if x % mm == 0 { result == @heights[x / mm] * 1000 }

  at = x / mm
  @heights[at] * mm + (@heights[at + 1] - @heights[at]) * (x % mm)
}

// The square of the distance between two points on the centre line, in nanometres.
fn Slot.span_squared(self, rear: Place, front: Place) -> Int {
  run = (front - rear) * 1000
  rise = @height_nm(front) - @height_nm(rear)
  run * run + rise * rise
}

const spacing_squared = tab_spacing * 1000 * tab_spacing * 1000

// Where the rear tab sits, when the front one is at `front`.
pub fn Slot.rear_tab(self, front: Progress) -> Place {
  claim never panics
  claim terminates

  // The keel is neither stretched nor buckled, to within a micrometre.
  claim front - tab_spacing <= result < front - 36_000
  claim @span_squared(result + 1, front) < spacing_squared <= @span_squared(result, front)

  var far: Place = front - tab_spacing, near: Place = front - 36_000
  proof is_never_steep(self, near, front)
  while near - far > 1 {
    invariant @span_squared(near, front) < spacing_squared <= @span_squared(far, front)

    middle = (far + near) / 2
    if @span_squared(middle, front) < spacing_squared { near = middle } else { far = middle }
  }

  far
}

// This states the distance apart from the constant and the helper that the search uses.
pub proof fn tabs_are_40_mm_apart(slot: Slot, front: Progress) {
  claim {
    rear = slot.rear_tab(front)
    run = (front - rear) * 1000
    rise = slot.height_nm(front) - slot.height_nm(rear)
    nearer_rise = slot.height_nm(front) - slot.height_nm(rear + 1)
    (run - 1000) * (run - 1000) + nearer_rise * nearer_rise
      < 40_000_000 * 40_000_000
      <= run * run + rise * rise
  }
}

// No stretch of the slot, however long or short, is steeper than the limit. Both tabs are on the
// centre line, so this also limits how far the boat can pitch.
pub proof fn is_never_steep(slot: Slot, from: Place, to: Place) {
  require from <= to

  claim (slot.height_nm(to) - slot.height_nm(from)).abs() <= max_step * (to - from)

  // Whatever the limit is set to, it's under 23°, whose tangent is 0.4245.
  claim (slot.height_nm(to) - slot.height_nm(from)).abs() <= 424 * (to - from)
  decreases to - from

  next_station = (from / mm + 1) * mm
  if next_station <= to { is_never_steep(slot, next_station, to) }
}

// A tab never touches the slot's edges, wherever it is and however the boat is pitched. The point
// of the tab that's `along` from its middle, and so `tilt_nm` above it, has 0.5 mm of room above
// and below. The card reaches less than 0.17 mm each way.
pub proof fn tab_has_room(slot: Slot, middle: Place, along: Int, tilt_nm: Int) {
  require launch - tab_spacing <= middle <= landing
  require -tab_width / 2 <= along <= tab_width / 2
  require -max_step * along.abs() <= tilt_nm <= max_step * along.abs()

  claim seaward_end + mm <= middle + along <= landward_end - mm
  claim (slot.height_nm(middle) + tilt_nm - slot.height_nm(middle + along)).abs() + 500_000
    <= half_height * 1000

  is_never_steep(slot, min(middle, middle + along), max(middle, middle + along))
}

// The stern never has to back up for the bow to go on, which a rope couldn't make it do.
pub proof fn stern_follows_bow(slot: Slot, earlier: Progress, later: Progress) {
  require earlier <= later

  claim slot.rear_tab(earlier) <= slot.rear_tab(later)

  first = slot.rear_tab(earlier)
  second = slot.rear_tab(later)
  if second < first { wider_is_longer(slot, second + 1, first, earlier, later) }
}

proof fn wider_is_longer(slot: Slot, a: Place, b: Place, c: Place, d: Place) {
  require a <= b <= c <= d

  claim slot.span_squared(b, c) <= slot.span_squared(a, d)

  is_never_steep(slot, a, b)
  is_never_steep(slot, b, c)
  is_never_steep(slot, c, d)
  rise = slot.height_nm(c) - slot.height_nm(b)
  whole_rise = slot.height_nm(d) - slot.height_nm(a)
  shallow_steps_add_up((c - b) * 1000, rise, (d - a) * 1000, whole_rise)
}

proof fn shallow_steps_add_up(run: Int, rise: Int, whole_run: Int, whole_rise: Int) {
  require -run <= rise <= run, run - whole_run <= whole_rise - rise <= whole_run - run

  claim run * run + rise * rise <= whole_run * whole_run + whole_rise * whole_rise
}
