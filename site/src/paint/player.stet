// A tennis player. The origin is between their feet, and they're about 100 units tall.
import browser
import math { pi, tau }
import ../rules/rally { Side }
import ../scene/scene { Figure, baseline }
import ../scene/space { Spot, blend }
import ./brush { Brush }
import ./colors { ball_yellow, chalk, ink }

const shoulder_y = -66.0
const head_y = -87.0

pub data Kit { shirt: Str, trim: Str, skin: Str, hair: Str }

pub const human_kit = Kit { shirt: chalk, trim: ball_yellow, skin: "#dba275", hair: "#47291a" }

pub fn computer_kit(shirt: Str) -> Kit { Kit { shirt, trim: chalk, skin: "#c9d6e4", hair: ink } }

pub fn paint(brush: Brush, side: Side, figure: Figure, kit: Kit) {
  brush.at(Spot { x: figure.x, depth: baseline(side) }, () => {
    // The far player is drawn larger than life, or their poses would be hard to make out.
    if side == :computer { brush.pen.scale(1.25, 1.25) }
    brush.oval(0.0, 0.0, 30.0, 7.0, "#0004")
    brush.pen.translate(0, -5.0 * figure.stride.abs() - 10.0 * figure.tweener)
    paint_legs(brush, figure, kit)
    brush.slab(0.0, -37.0, 33.0, 17.0, ink, radius: 5.0)
    brush.slab(0.0, -57.0, 32.0, 34.0, kit.shirt)
    brush.slab(0.0, -54.0, 32.0, 5.0, kit.trim, radius: 0.0)

    // A tweener is hit with one's back to the net.
    has_turned = figure.tweener > 0.5
    match side {
      :human => paint_human_head(brush, kit, has_turned)
      :computer => paint_robot_head(brush, kit, not has_turned)
    }

    paint_arms(brush, figure, kit)
  })
}

fn paint_legs(brush: Brush, figure: Figure, kit: Kit) {
  for direction in [-1.0, 1.0] {
    foot = direction * blend(15.0 + 11.0 * figure.stride, 33.0, figure.tweener)
    lift = 7.0 * max(direction * figure.stride, 0.0)
    brush.line([(direction * 9.0, -34.0), (foot, -20.0 - lift), (foot, -6.0 - lift)], 9.0, kit.skin)
    brush.slab(foot + direction * 2.0, -3.0 - lift, 17.0, 9.0, chalk, radius: 4.0)
  }
}

fn paint_human_head(brush: Brush, kit: Kit, shows_face: Bool) {
  brush.disc(0.0, head_y + 2.0, 13.0, kit.skin)
  if shows_face {
    brush.oval(0.0, head_y - 8.0, 13.0, 7.0, kit.hair)
    for x in [-5.0, 5.0] { brush.disc(x, head_y + 2.0, 1.8, ink) }
    brush.oval(0.0, head_y + 9.0, 3.0, 2.4, ink)
  } else {
    brush.oval(0.0, head_y - 2.0, 14.0, 13.0, kit.hair)
  }

  brush.slab(0.0, head_y - 4.0, 29.0, 5.0, kit.trim, radius: 2.0)
}

fn paint_robot_head(brush: Brush, kit: Kit, shows_face: Bool) {
  brush.line([(0.0, head_y), (0.0, head_y - 19.0)], 2.5, kit.skin)
  brush.disc(0.0, head_y - 20.0, 3.5, kit.shirt)
  brush.slab(0.0, head_y, 32.0, 26.0, kit.skin, radius: 8.0)
  if not shows_face { return }
  brush.slab(0.0, head_y, 25.0, 14.0, kit.hair, radius: 6.0)
  for x in [-6.0, 6.0] { brush.disc(x, head_y, 2.8, "#6ff3ff") }
}

// Angles go clockwise from pointing right, as the canvas's do.
fn paint_arms(brush: Brush, figure: Figure, kit: Kit) {
  swinging = -0.9 + 1.5 * figure.swing
  racket_angle = blend(blend(swinging, -1.2, figure.arms_up), 1.85, figure.tweener)
  free_angle = blend(2.1 + 0.5 * figure.stride, pi + 1.0, max(figure.arms_up, figure.tweener))
  paint_arm(brush, -16.0, free_angle, kit, false)
  paint_arm(brush, 16.0, racket_angle, kit, true)
}

fn paint_arm(brush: Brush, shoulder_x: F64, angle: F64, kit: Kit, holds_racket: Bool) {
  brush.pen.save()
  brush.pen.translate(shoulder_x, shoulder_y)
  brush.pen.rotate(angle)
  if holds_racket { paint_racket(brush, kit) }
  brush.line([(0.0, 0.0), (13.0, 5.0), (25.0, 0.0)], 7.5, kit.skin)
  brush.disc(0.0, 0.0, 6.5, kit.shirt)
  brush.pen.restore()
}

fn paint_racket(brush: Brush, kit: Kit) {
  brush.line([(24.0, 0.0), (38.0, 0.0)], 4.0, ink)
  for offset in [-6.0, 0.0, 6.0] {
    brush.line([(41.0, offset), (65.0, offset)], 1.0, "#fffa")
    brush.line([(53.0 + offset, -10.0), (53.0 + offset, 10.0)], 1.0, "#fffa")
  }

  brush.pen.begin_path()
  brush.pen.ellipse(53, 0, 15, 11, 0, 0, tau)
  brush.stroke(3.0, kit.trim)
}
