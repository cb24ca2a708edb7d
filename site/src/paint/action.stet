// Everything that moves, painted from the back of the court to the front.
import browser
import math { tau }
import ../scene/entry { Entry }
import ../scene/scene { Scene, baseline }
import ../scene/space { Spot, ease, lane_center, net_depth }
import ./brush { Brush }
import ./colors { Venue, ball_yellow, chalk, ink, lane_colors }
import ./guides
import ./letters
import ./player

const ball_radius = 10.0

pub fn paint(brush: Brush, scene: Scene, venue: Venue, entry: Entry?) {
  ball = scene.trail[0]
  is_tweener = scene.shot?.stroke == :tweener
  light_lane(brush, scene)
  if entry is some(shown) { guides.paint_on_court(brush, shown) }
  if is_tweener { paint_sparks(brush, scene) }
  brush.at(Spot { ..ball, height: 0.0 }, () => brush.oval(0.0, 0.0, ball_radius, 4.0, "#0005"))
  if ball.depth > 1.0 { paint_ball(brush, scene) }
  player.paint(brush, :computer, scene.computer, player.computer_kit(venue.shirt))
  if net_depth < ball.depth <= 1.0 { paint_ball(brush, scene) }
  letters.paint_net(brush)
  letters.paint_word(brush, scene)
  player.paint(brush, :human, scene.human, player.human_kit)
  if ball.depth <= net_depth { paint_ball(brush, scene) }
  if entry?.turn is some(turn) { guides.paint_in_air(brush, scene, turn) }
  if is_tweener { paint_tweener_banner(brush, scene) }
}

// Lights the shot's lane, on the receiver's side of the net.
fn light_lane(brush: Brush, scene: Scene) {
  shot = scene.shot else return
  x = lane_center(shot.lane)
  brush.faded(0.6 * ease(scene.since_hit, 0.0, 250.0), () => {
    brush.patch(x - 0.5, x + 0.5, baseline(scene.receiver), net_depth, lane_colors[shot.lane])
  })
}

fn paint_ball(brush: Brush, scene: Scene) {
  for age, spot in reverse scene.trail {
    freshness = 1.0 - F64(age) / F64(scene.trail.size)
    brush.faded(0.35 * freshness, () => {
      brush.at(spot, () => brush.disc(0.0, -ball_radius, ball_radius * freshness, ball_yellow))
    })
  }

  ball = scene.trail[0]
  brush.at(ball, () => {
    brush.pen.translate(0, -ball_radius)
    brush.pen.rotate(ball.depth * 30.0)
    brush.disc(0.0, 0.0, ball_radius, ball_yellow)
    brush.stroke(1.2, "#4c5a10")
    brush.pen.clip()
    for x in [-12.0, 12.0] {
      brush.pen.begin_path()
      brush.pen.arc(x, 0, 8.5, 0, tau)
      brush.stroke(1.6, chalk)
    }
  })
}

fn paint_sparks(brush: Brush, scene: Scene) {
  hitter = scene.receiver.other()
  figure = if hitter == :human { scene.human } else { scene.computer }
  burst = ease(scene.since_hit, -300.0, 800.0)
  brush.at(Spot { x: figure.x, depth: baseline(hitter), height: 0.3 }, () => {
    for spark in 0..20 {
      angle = tau * F64(spark) / 20.0
      distance = burst * (100.0 + 40.0 * F64(spark % 2))
      color = lane_colors[spark % lane_colors.size]
      brush.disc(distance * angle.cos(), distance * angle.sin(), 10.0 * (1.0 - burst), color)
    }
  })
}

fn paint_tweener_banner(brush: Brush, scene: Scene) {
  size = ease(scene.since_hit, 0.0, 180.0) - ease(scene.since_hit, 1500.0, 1700.0)
  brush.at(Spot { x: 0.0, depth: 1.3, height: 1.3 }, () => {
    brush.pen.scale(1.6 * size, 1.6 * size)
    brush.pen.rotate(-0.04)
    brush.slab(0.0, 0.0, 380.0, 50.0, ball_yellow)
    brush.label("BETWEEN THE LEGS!", 0.0, 0.0, 31.0, ink)
  })
}
