// Shapes the slot to the day's sea: a set of waves, a lull, and the run up the beach.
import math { tau }
import random { Rng }
import ./geometry { Frame, Point, ease, turned, xy }
import ./sea { Rhythm, Sea }
import ./slot { Height, Place, Progress, Slot }

// Heights of the slot's centre line, in millimetres.
pub const calm_level = 14.0
pub const resting_level = 21.0

pub const surf_start = 58.0
pub const beach_start = 203.0

// The front tab climbs over a berm and drops behind it, so that the hand feels the boat settle.
const berm = 228.0
const berm_height = 1.2

// A wave's face rises this much in a millimetre, on average, when it's as steep as the slot allows.
const steepest_face = 0.335

data Wave { start: F64, rise: F64, hang: F64, fall: F64, height: F64 }

table wavelength(rhythm: Rhythm) -> F64 {
  :short  => 29.0
  :steady => 50.0
  :long   => 92.0
}

// Goes from 0 to 1 along a straight slope with rounded ends, which is less steep than a
// sine's and so allows a taller wave.
fn face(x: F64, from: F64, length: F64) -> F64 {
  t = ((x - from) / length).clamp(0.0, 1.0)
  if t < 0.2 { return t * t / 0.32 }
  if t > 0.8 { return 1.0 - (1.0 - t) * (1.0 - t) / 0.32 }
  (t - 0.1) / 0.8
}

fn Wave.new(start: F64, length: F64, wanted_height: F64, edit rng: Rng) -> Wave {
  hang = 3.0 + length * 0.04 * rng.float()
  faces = length - hang
  height = min(wanted_height, faces / 2.0 * steepest_face)

  // Length to spare goes unevenly to the two faces, so that some waves lean.
  shortest = height / steepest_face
  rise = shortest + (faces - 2.0 * shortest) * (0.2 + 0.6 * rng.float())
  Wave { start, rise, hang, fall: faces - rise, height }
}

fn Wave.height_at(self, x: F64) -> F64 {
  @height * (face(x, @start, @rise) - face(x, @start + @rise + @hang, @fall))
}

// The day's big wave takes the room that it needs, and smaller ones fill what's left.
fn wave_set(sea: Sea, room: F64, edit rng: Rng) -> List<Wave> {
  height = 4.8 + 2.7 * F64(sea.height) + rng.float()
  natural = wavelength(sea.rhythm) * (0.9 + 0.2 * rng.float())
  length = min(room, max(natural, 2.0 * height / steepest_face + 6.0))

  spare = room - length
  var sizes: List<(F64, F64)> = [(length, height)]
  if spare >= 1.5 * natural {
    share = 0.42 + 0.16 * rng.float()
    sizes += [(spare * share, height * 0.8), (spare * (1.0 - share), height * 0.6)]
  } else if spare >= 18.0 {
    sizes.push((spare, height * (0.5 + 0.3 * rng.float())))
  }

  rng.shuffle(edit sizes)
  var waves = List<Wave>(), start = surf_start
  for (wave_length, wave_height) in sizes {
    waves.push(Wave(start, wave_length, wave_height, edit rng))
    start += wave_length
  }

  waves
}

fn beach_at(x: F64) -> F64 {
  climb = resting_level - calm_level + berm_height
  climb * face(x, beach_start, berm - beach_start) - berm_height * face(x, berm, 6.0)
}

pub fn slot_for(sea: Sea) -> Slot {
  var rng = random.new(sea.seed)
  lull_start = beach_start - 46.0 - 5.0 * rng.float()
  waves = wave_set(sea, lull_start - surf_start, edit rng)

  // A ripple has to be longer than a tab is wide, or the tab would skate over it.
  ripple_length = 9.0 + 3.0 * rng.float()
  ripple_height = if sea.is_choppy { 0.5 } else { 0.0 }

  wanted: List<Height> = List.filled_by(slot.stations, station => {
    x = F64(station)
    in_surf = ease(x, surf_start, surf_start + 8.0) - ease(x, lull_start - 8.0, lull_start)
    ripple = ripple_height * in_surf * (x * tau / ripple_length).sin()
    height = calm_level + waves.sum(wave => wave.height_at(x)) + ripple + beach_at(x)
    (height * 1000.0).round().to_int() else panic("a swell's height is finite")
  })

  Slot.following(wanted)
}

pub fn millimetres(micrometres: Int) -> F64 { F64(micrometres) / 1000.0 }

// A point on the slot's centre line, in millimetres.
pub fn point_at(track: Slot, x: Place) -> Point {
  xy(millimetres(x), F64(track.height_nm(x)) / 1_000_000.0)
}

// Where the boat is. Its origin is midway between its tabs, and its bow points along x.
pub fn pose(track: Slot, progress: Progress) -> Frame {
  front = point_at(track, progress)
  rear = point_at(track, track.rear_tab(progress))
  turned(rear.mix(front, 0.5), (front - rear).normalize_or_zero())
}
