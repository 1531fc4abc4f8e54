// Shapes the slot to the day's sea: open water, a set of waves that builds to the big one, a lull,
// and the run up the beach. Each stretch is a list of lifts, one for each millimetre along it.
import random { Rng }
import ./geometry { Frame, Point, turned, xy }
import ./sea { Level, Rhythm, Sea }
import ./slot { Height, Place, Progress, Slot, max_step }

// Heights of the slot's centre line, in millimetres.
const calm_level = 14
pub const resting_level = 21.0

// How far the centre line is above its calm level, in micrometres.
type Lift = Int where 0 <= it <= 20_000

// The waves lie between where the front tab starts and the lull.
const surf_start = 58
const lull_start = 158

// A wave is measured from foot to foot. Every big wave ends at the lull, so a longer one is well up
// its face where a shorter one has yet to rise.
table big_wave_length(height: Level, rhythm: Rhythm) -> Int {
  0 | :short  => 40
  0 | :steady => 56
  0 | :long   => 74
  1 | :short  => 52
  1 | :steady => 68
  1 | :long   => 84
  2 | :short  => 64
  2 | :steady => 78
  2 | :long   => 92
  3 | :short  => 74
  3 | :steady => 86
  3 | :long   => 98
  4 | :short  => 84
  4 | :steady => 92
  4 | :long   => 100
}

// The least length of its level top.
table big_wave_hang(rhythm: Rhythm) -> Int {
  :short  => 2
  :steady => 6
  :long   => 12
}

// Any shorter, and a wave would be little more than a ripple.
const shortest_wave = 28

// Each of a wave's four corners is rounded for this many millimetres to either side.
const rounding = 3

// Its faces are straight, which allows the tallest wave for the slot's steepness. `rise` and `fall`
// are their slopes, in micrometres for each millimetre.
type Wave { length: Int, height: Lift, rise: Int, fall: Int }
  claim 14 <= @length <= 100
  claim 0 <= @rise <= max_step and 0 <= @fall <= max_step

  // Both faces reach the full height in time for the middle to be level.
  claim min(@rise, @fall) * (@length / 2 - 2 * rounding) >= @height

fn Wave.new(length: Int, hang: Int, wanted_height: Lift, edit rng: Rng) -> Wave {
  require 0 <= hang, hang + 14 <= length <= 100, wanted_height > 0

  claim result.length == length
  claim result.height == min(wanted_height, ((length - hang) / 2 - 6) * max_step)

  face = (length - hang) / 2 - 2 * rounding
  height = min(wanted_height, face * max_step)

  // Either face may be a little steeper than it has to be, so that some waves lean.
  gentlest = height.ceil_div(face)
  steepest = min(gentlest + gentlest / 8, max_step)
  rise = rng.between(gentlest, steepest)
  Wave { length, height, rise, fall: rng.between(gentlest, steepest) }
}

fn Wave.unrounded_at(self, x: Int) -> Lift {
  min(@rise * (x - rounding), @fall * (@length - rounding - x)).clamp(0, @height)
}

// Taking the mean over `rounding` to either side rounds the corners, and makes nothing steeper.
fn Wave.lift_at(self, x: Int) -> Lift {
  before = @unrounded_at(x - 3) + @unrounded_at(x - 2) + @unrounded_at(x - 1)
  after = @unrounded_at(x + 1) + @unrounded_at(x + 2) + @unrounded_at(x + 3)
  (before + @unrounded_at(x) + after) / 7
}

// A stretch that the slot follows exactly, and that can be joined to calm water at either end.
spec fn is_gentle(lifts: [Lift]) -> Bool {
  lifts.size > 0
    and lifts[0] == 0
    and lifts[lifts.size - 1] <= max_step
    and every x in 1..lifts.size { (lifts[x] - lifts[x - 1]).abs() <= max_step }
}

fn Wave.lifts(self) -> List<Lift> {
  claim result.size == @length and is_gentle(result)
  claim every lift in result { lift <= @height }
  claim result[@length / 2] == @height
  claim every x in 0..=@length / 2 { result[x] >= min(@rise * (x - 3), @height - 3 * max_step) }

  List.filled_by(@length, x => @lift_at(x))
}

fn lesser_wave(length: Int, big_height: Lift, edit rng: Rng) -> List<Lift> {
  require shortest_wave <= length <= 100, big_height >= 4_800

  claim result.size == length and is_gentle(result)
  claim every lift in result { lift <= big_height }

  Wave(length, 0, big_height * rng.between(65, 80) / 100, edit rng).lifts()
}

// What sets a sea's waves apart from any other kind's, in lifts that end at the lull.
spec fn ends_in_big_wave(lifts: [Lift], sea: Sea) -> Bool {
  length = big_wave_length(sea.height, sea.rhythm)
  least_height = 4_800 + 2_350 * sea.height
  length <= lifts.size
    and lifts[lifts.size - length] == 0
    and lifts[lifts.size - length / 2] >= least_height
    and (every lift in lifts { lift < least_height + 500 })
    and every shorter: Rhythm {
      foot = lifts.size - big_wave_length(sea.height, shorter)
      if Int(shorter) < Int(sea.rhythm) { lifts[foot] >= 1_000 }
    }
}

// The day's big wave comes last, and up to two lesser ones fill the room before it.
fn wave_set(sea: Sea, edit rng: Rng) -> List<Lift> {
  claim result.size <= lull_start - surf_start and is_gentle(result)
  claim ends_in_big_wave(result, sea)

  height = 4_800 + 2_350 * sea.height + rng.below(500)
  length = big_wave_length(sea.height, sea.rhythm)
  big = Wave(length, big_wave_hang(sea.rhythm), height, edit rng).lifts()

  spare = lull_start - surf_start - length
  if spare < shortest_wave { return big }
  if spare < 2 * shortest_wave { return lesser_wave(spare, height, edit rng) + big }
  lesser_wave(spare / 2, height, edit rng) + lesser_wave(spare / 2, height, edit rng) + big
}

// One cycle of a sine. It's far longer than a tab is wide, or the tab would skate over it.
const ripple: List<Lift> = [0, 80, 302, 616, 948, 1224, 1380, 1380, 1224, 948, 616, 302, 80]

// This is just ahead of where the rear tab starts, and leaves room for three before the surf.
const chop_start = 19

// A big wave's faces have no steepness to spare for ripples, so they lie before the first wave.
fn open_water(length: Int, is_choppy: Bool) -> List<Lift> {
  require surf_start <= length <= lull_start

  claim result.size == length and is_gentle(result)
  claim every lift in result { lift <= 1_380 }

  // This is the first ripple's crest.
  claim result[25] == if is_choppy { 1_380 } else { 0 }

  chop_end = if is_choppy { length - (length - chop_start) % ripple.size } else { chop_start }
  List.filled_by(length, x => {
    if chop_start <= x < chop_end { ripple[(x - chop_start) % ripple.size] } else { 0 }
  })
}

const beach_start = 203.0

// The front tab climbs over a berm and drops behind it, so that the hand feels the boat settle.
const berm = 228.0
const berm_height = 1.2

// Goes from 0 to 1 along a straight slope with rounded ends.
fn ramp(x: F64, from: F64, length: F64) -> F64 {
  t = ((x - from) / length).clamp(0.0, 1.0)
  if t < 0.2 { return t * t / 0.32 }
  if t > 0.8 { return 1.0 - (1.0 - t) * (1.0 - t) / 0.32 }
  (t - 0.1) / 0.8
}

fn beach_at(x: F64) -> Lift {
  climb = resting_level - F64(calm_level) + berm_height
  lift = climb * ramp(x, beach_start, berm - beach_start) - berm_height * ramp(x, berm, 6.0)
  (lift * 1000.0).round().to_int() else panic("a beach's height is finite")
}

const lull_and_beach: List<Lift> =
  List.filled_by(slot.stations - lull_start, at => beach_at(F64(lull_start + at)))

// Everything before the lull.
fn surf(sea: Sea) -> List<Lift> {
  claim result.size == lull_start and is_gentle(result)
  claim ends_in_big_wave(result, sea)
  claim result[25] == if sea.is_choppy { 1_380 } else { 0 }

  var rng = random.new(sea.seed)
  waves = wave_set(sea, edit rng)
  open_water(lull_start - waves.size, sea.is_choppy) + waves
}

pub fn slot_for(sea: Sea) -> Slot {
  // No wave or ripple is eased away for being too steep, and the lull is level.
  claim every x in 0..158 { result.heights[x] == 14_000 + surf(sea)[x] }
  claim every x in 158..=203 { result.heights[x] == 14_000 }

  lifts = surf(sea) + lull_and_beach
  prove every x in 0..=45 { lull_and_beach[x] == 0 }
  prove every x in 1..251 { (lifts[x] - lifts[x - 1]).abs() <= max_step }

  wanted: List<Height> = lifts.map(lift => calm_level * slot.mm + lift)
  Slot.following(wanted)
}

// Whatever their wording, seas that are called different are 1 mm apart where a tab rides.
pub proof fn different_seas_feel_different(a: Sea, b: Sea) {
  require a.height != b.height or a.rhythm != b.rhythm or a.is_choppy != b.is_choppy

  claim any x in 18..=238 {
    (slot_for(a).heights[x] - slot_for(b).heights[x]).abs() >= 1_000
  }
}

// The beach begins at 203 mm, and may be higher than either sea.
pub proof fn higher_seas_have_taller_waves(low: Sea, high: Sea) {
  require low.height < high.height

  claim any crest in 58..158 {
    every x in 0..=203 {
      slot_for(high).heights[crest] >= slot_for(low).heights[x] + 1_000
    }
  }
}

pub proof fn towering_seas_tower(sea: Sea) {
  require sea.height == 4

  claim any crest in 58..158 {
    slot_for(sea).heights[crest] >= slot_for(sea).heights[180] + 14_000
  }
}

pub fn millimetres(micrometres: Int) -> F64 { F64(micrometres) / 1000.0 }

// A point on the slot's centre line, in millimetres.
pub fn point_at(track: Slot, x: Place) -> Point {
  xy(millimetres(x), F64(track.height_nm(x)) / 1_000_000.0)
}

// Where the boat is. Its origin is midway between its tabs, and its bow points along x.
pub fn pose(track: Slot, progress: Progress) -> Frame {
  front = point_at(track, progress)
  rear = point_at(track, track.rear_tab(progress))
  turned(rear.mix(front, 0.5), (front - rear).normalize_or_zero())
}
