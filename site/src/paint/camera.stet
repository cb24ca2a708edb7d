// The view from behind the near baseline, fitted to a canvas of any shape.
import ../scene/space { Spot, blend }

const perspective = 0.75

pub data Camera { width: F64, height: F64 }

fn shrink(depth: F64) -> F64 { 1.0 / (1.0 + perspective * depth) }

// The width of a lane at this depth, in pixels.
pub fn Camera.scale(self, depth: F64) -> F64 { min(@width / 5.3, @height * 0.19) * shrink(depth) }

pub fn Camera.project(self, spot: Spot) -> (F64, F64) {
  scale = @scale(spot.depth)
  farness = (1.0 - shrink(spot.depth)) / (1.0 - shrink(1.0))
  ground = @height * blend(0.92, 0.3, farness)
  (@width / 2.0 + spot.x * scale, ground - spot.height * scale)
}
