// The measurements that every shore shares, in millimetres. No sea or boat changes them, which is
// why any two shores fit together. A shore is a tray of waves and then a beach, end to end.
import ./swell

pub const half_length = 250.0
pub const depth = 60.0

// How far back from the front the two waves stand that the boat runs between.
pub const screen_depth = 22.0
pub const wall_depth = 34.0
pub const lane_depth = 29.7  // the rope's centre line

// How far the wave in front of the boat rises above the slot's centre line, at the least.
pub const screen_cover = 10.0

// The hull comes to rest just above this.
pub const sand_height = swell.resting_level + 7.0

// The wall at the seaward end is low enough for the stern to pass over it.
pub const sea_end_height = 14.0
