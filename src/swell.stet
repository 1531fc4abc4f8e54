// Shapes the slot to the day's sea: open water, a set of waves that builds to the big one, a lull,
// and the run up the beach. Each stretch is a list of lifts, one for each millimetre along it.
import random { Rng }
import ./geometry { Frame, Point, turned, xy }
import ./sea { Level, Rhythm, Sea }
import ./slot { Height, Place, Progress, Slot, max_step }

// Heights of the slot's centre line, in millimetres.
const calm_level = 14
pub const resting_level = 21.0

// How far the centre line is above its calm level, in micrometres.
type Lift = Int where 0 <= it <= 20_000

// The waves lie between where the front tab starts and the lull.
const surf_start = 58
const lull_start = 158

// A wave is measured from foot to foot. Every big wave ends at the lull, so a longer one is well up
// its face where a shorter one has yet to rise.
table big_wave_length(height: Level, rhythm: Rhythm) -> Int {
  0 | :short  => 40
  0 | :steady => 56
  0 | :long   => 74
  1 | :short  => 52
  1 | :steady => 68
  1 | :long   => 84
  2 | :short  => 64
  2 | :steady => 78
  2 | :long   => 92
  3 | :short  => 74
  3 | :steady => 86
  3 | :long   => 98
  4 | :short  => 84
  4 | :steady => 92
  4 | :long   => 100
}

// The least length of its level top.
table big_wave_hang(rhythm: Rhythm) -> Int {
  :short  => 2
  :steady => 6
  :long   => 12
}

// Any shorter, and a wave would be little more than a ripple.
const shortest_wave = 28

// Each of a wave's four corners is rounded for this many millimetres to either side.
const rounding = 3

// Its faces are straight, which allows the tallest wave for the slot's steepness. `rise` and `fall`
// are their slopes, in micrometres for each millimetre.
data Wave { length: Int, height: Lift, rise: Int, fall: Int }

fn Wave.new(length: Int, hang: Int, wanted_height: Lift, edit rng: Rng) -> Wave {
  face = (length - hang) / 2 - 2 * rounding
  height = min(wanted_height, face * max_step)

  // Either face may be a little steeper than it has to be, so that some waves lean.
  gentlest = height.ceil_div(face)
  steepest = min(gentlest + gentlest / 8, max_step)
  rise = rng.between(gentlest, steepest)
  Wave { length, height, rise, fall: rng.between(gentlest, steepest) }
}

fn Wave.unrounded_at(self, x: Int) -> Lift {
  min(@rise * (x - rounding), @fall * (@length - rounding - x)).clamp(0, @height)
}

fn Wave.lift_at(self, x: Int) -> Lift {
  [-3, -2, -1, 0, 1, 2, 3].sum(offset => @unrounded_at(x + offset)) / (2 * rounding + 1)
}

fn Wave.lifts(self) -> List<Lift> { List.filled_by(@length, x => @lift_at(x)) }

fn lesser_wave(length: Int, big_height: Lift, edit rng: Rng) -> List<Lift> {
  Wave(length, 0, big_height * rng.between(65, 80) / 100, edit rng).lifts()
}

// The day's big wave comes last, and up to two lesser ones fill the room before it.
fn wave_set(sea: Sea, edit rng: Rng) -> List<Lift> {
  height = 4_800 + 2_350 * sea.height + rng.below(500)
  length = big_wave_length(sea.height, sea.rhythm)
  big = Wave(length, big_wave_hang(sea.rhythm), height, edit rng).lifts()

  spare = lull_start - surf_start - length
  if spare < shortest_wave { return big }
  if spare < 2 * shortest_wave { return lesser_wave(spare, height, edit rng) + big }
  lesser_wave(spare / 2, height, edit rng) + lesser_wave(spare / 2, height, edit rng) + big
}

// One cycle of a sine. It's far longer than a tab is wide, or the tab would skate over it.
const ripple: List<Lift> = [0, 80, 302, 616, 948, 1224, 1380, 1380, 1224, 948, 616, 302, 80]

// This is just ahead of where the rear tab starts, and leaves room for three before the surf.
const chop_start = 19

// A big wave's faces have no steepness to spare for ripples, so they lie before the first wave.
fn open_water(length: Int, is_choppy: Bool) -> List<Lift> {
  chop_end = if is_choppy { length - (length - chop_start) % ripple.size } else { chop_start }
  List.filled_by(length, x => {
    if chop_start <= x < chop_end { ripple[(x - chop_start) % ripple.size] } else { 0 }
  })
}

const beach_start = 203.0

// The front tab climbs over a berm and drops behind it, so that the hand feels the boat settle.
const berm = 228.0
const berm_height = 1.2

// Goes from 0 to 1 along a straight slope with rounded ends.
fn ramp(x: F64, from: F64, length: F64) -> F64 {
  t = ((x - from) / length).clamp(0.0, 1.0)
  if t < 0.2 { return t * t / 0.32 }
  if t > 0.8 { return 1.0 - (1.0 - t) * (1.0 - t) / 0.32 }
  (t - 0.1) / 0.8
}

fn beach_at(x: F64) -> Lift {
  climb = resting_level - F64(calm_level) + berm_height
  lift = climb * ramp(x, beach_start, berm - beach_start) - berm_height * ramp(x, berm, 6.0)
  (lift * 1000.0).round().to_int() else panic("a beach's height is finite")
}

const lull_and_beach: List<Lift> =
  List.filled_by(slot.stations - lull_start, at => beach_at(F64(lull_start + at)))

pub fn slot_for(sea: Sea) -> Slot {
  var rng = random.new(sea.seed)
  waves = wave_set(sea, edit rng)
  lifts = open_water(lull_start - waves.size, sea.is_choppy) + waves + lull_and_beach
  wanted: List<Height> = lifts.map(lift => calm_level * slot.mm + lift)
  Slot.following(wanted)
}

pub fn millimetres(micrometres: Int) -> F64 { F64(micrometres) / 1000.0 }

// A point on the slot's centre line, in millimetres.
pub fn point_at(track: Slot, x: Place) -> Point {
  xy(millimetres(x), F64(track.height_nm(x)) / 1_000_000.0)
}

// Where the boat is. Its origin is midway between its tabs, and its bow points along x.
pub fn pose(track: Slot, progress: Progress) -> Frame {
  front = point_at(track, progress)
  rear = point_at(track, track.rear_tab(progress))
  turned(rear.mix(front, 0.5), (front - rear).normalize_or_zero())
}
