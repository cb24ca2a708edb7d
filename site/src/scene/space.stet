// Places on the court, whatever the size of the screen.
import ../rules/word { Lane }

// `x` and `height` are in lane widths, with x = 0 down the middle. `depth` goes from 0 at the near
// baseline to 1 at the far one.
pub data Spot { x: F64, depth: F64, height: F64 = 0.0 }

pub const sideline = 2.5

// The net is drawn short of halfway, so that the letters on it don't hide the far court.
pub const net_depth = 0.42

pub fn lane_center(lane: Lane) -> F64 { F64(lane) - 2.0 }

pub fn blend(from: F64, to: F64, share: F64) -> F64 { from + (to - from) * share }

// Goes smoothly from 0 to 1 as `value` goes from `start` to `end`.
pub fn ease(value: F64, start: F64, end: F64) -> F64 {
  share = ((value - start) / (end - start)).clamp(0.0, 1.0)
  share * share * (3.0 - 2.0 * share)
}
