// The court, its walls and the crowd.
import browser
import random { Rng }
import ../rules/word { lane_count }
import ../scene/space { Spot, lane_center, sideline }
import ./brush { Brush }
import ./colors { Venue, chalk, lane_colors }

const side_wall = 3.5
const back_wall = 1.3
const front_edge = -0.2
const wall_height = 0.55
const rows = 7

const shirts = [
  "#e8635a", "#f2b84b", "#e9e4d4", "#5aa9d6", "#8d7ad1", "#59b88a", "#37506e", "#d97fb0",
]

const skins = ["#f3c9a5", "#dba275", "#a9704a", "#6f4630"]

// While the crowd is cheering, `cheer` runs from 0 to 1.
pub fn paint(brush: Brush, venue: Venue, cheer: F64) {
  brush.pen.fill_style = venue.stands
  brush.pen.fill_rect(0, 0, brush.camera.width, brush.camera.height)
  paint_crowd(brush, venue, cheer)
  brush.patch(-side_wall, side_wall, front_edge, back_wall, venue.surround)
  paint_walls(brush, venue)
  paint_court(brush, venue)
  darken_corners(brush)
}

fn paint_crowd(brush: Brush, venue: Venue, cheer: F64) {
  // A fixed seed puts the same people in the same seats every time.
  var rng = random.new(5)
  for row in reverse 0..rows {
    height = wall_height + 0.24 * F64(row)
    edge = side_wall + 0.25 + 0.42 * F64(row)
    for seat in -(10 + row)..=(10 + row) {
      spot = Spot { x: 0.36 * F64(seat) + 0.18 * F64(row % 2), depth: back_wall, height }
      paint_seat(brush, spot, venue, cheer, edit rng)
    }

    for seat in 1..23 {
      for x in [-edge, edge] {
        spot = Spot { x, depth: back_wall - 1.5 * (F64(seat) / 22.0).pow(0.8), height }
        paint_seat(brush, spot, venue, cheer, edit rng)
      }
    }
  }

  // A veil keeps the crowd from competing with the letters.
  brush.pen.fill_style = venue.stands
  brush.faded(0.35, () => brush.pen.fill_rect(0, 0, brush.camera.width, brush.camera.height))
}

fn paint_seat(brush: Brush, seat: Spot, venue: Venue, cheer: F64, edit rng: Rng) {
  brush.at(seat, () => brush.slab(0.0, 2.0, 30.0, 22.0, "#ffffff16", radius: 5.0))
  if rng.chance(venue.attendance) { paint_fan(brush, seat, cheer, edit rng) }
}

fn paint_fan(brush: Brush, seat: Spot, cheer: F64, edit rng: Rng) {
  shirt = shirts[rng.below(shirts.size)]
  skin = skins[rng.below(skins.size)]
  jump = 56.0 * cheer * (1.0 - cheer) * (cheer * 16.0 + rng.float() * 6.0).sin().abs()
  brush.at(seat, () => {
    if jump > 4.0 {
      brush.line([(-16.0, -30.0 - jump), (0.0, 0.0), (16.0, -30.0 - jump)], 5.0, skin)
    }

    brush.slab(0.0, -jump, 26.0, 28.0, shirt)
    brush.disc(0.0, -21.0 - jump, 8.5, skin)
  })
}

fn paint_walls(brush: Brush, venue: Venue) {
  back_left = Spot { x: -side_wall, depth: back_wall }
  back_right = Spot { x: side_wall, depth: back_wall }
  paint_wall(brush, back_left, back_right, venue.wall)
  for corner in [back_left, back_right] {
    paint_wall(brush, corner, Spot { ..corner, depth: front_edge }, venue.wall)
    paint_wall(brush, corner, Spot { ..corner, depth: front_edge }, "#0003")
  }

  brush.at(Spot { x: 0.0, depth: back_wall, height: wall_height / 2.0 }, () => {
    brush.label("FIVE LANE", -215.0, 0.0, 24.0, "#fff6")
    brush.label("WORD TENNIS", 215.0, 0.0, 24.0, "#fff6")
  })
}

fn paint_wall(brush: Brush, from: Spot, to: Spot, color: Str) {
  brush.polygon(
    [from, to, Spot { ..to, height: wall_height }, Spot { ..from, height: wall_height }],
    color,
  )
}

fn paint_court(brush: Brush, venue: Venue) {
  brush.patch(-sideline - 0.035, sideline + 0.035, -0.006, 1.01, chalk)
  brush.patch(-sideline, sideline, 0.0, 1.0, venue.court)
  for lane in 0..lane_count {
    x = lane_center(lane)
    if lane % 2 == 1 { brush.patch(x - 0.5, x + 0.5, 0.0, 1.0, "#ffffff12") }
    if lane > 0 { brush.patch(x - 0.508, x - 0.492, 0.0, 1.0, "#fff8") }
    brush.patch(x - 0.44, x + 0.44, -0.026, -0.016, lane_colors[lane])
    brush.patch(x - 0.44, x + 0.44, 1.03, 1.048, lane_colors[lane])
  }

  brush.patch(-sideline, sideline, 0.17, 0.174, "#fff8")
  brush.patch(-sideline, sideline, 0.78, 0.786, "#fff8")
}

fn darken_corners(brush: Brush) {
  (width, height) = (brush.camera.width, brush.camera.height)
  (x, y) = (width / 2.0, height * 0.58)
  shade = brush.pen.create_radial_gradient(x, y, height * 0.3, x, y, x.hypot(y) * 1.1)
  shade.add_color_stop(0, "#060b1600")
  shade.add_color_stop(1, "#060b16a0")
  brush.pen.fill_style = shade
  brush.pen.fill_rect(0, 0, width, height)
}
