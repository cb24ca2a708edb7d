// The person's letters as they type them, their clock, and the marks that help them aim.
import browser
import math { tau }
import ../rules/word { Lane, lane_count, lanes_between }
import ../scene/entry { Entry, Turn }
import ../scene/scene { Scene }
import ../scene/space { Spot, lane_center, net_depth }
import ./brush { Brush }
import ./colors { alarm_red, ball_yellow, chalk, ink, lane_colors }
import ./letters { capital }

// These lie on the court, so the players and the ball pass in front of them.
pub fn paint_on_court(brush: Brush, entry: Entry) {
  paint_typed_letters(brush, entry)
  if entry.turn is some(turn) { paint_runs(brush, turn) }
}

pub fn paint_in_air(brush: Brush, scene: Scene, turn: Turn) {
  paint_clock(brush, scene.trail[0], turn)
  if not turn.is_stranded { return }
  brush.at(Spot { x: scene.human.x.clamp(-1.9, 1.9), depth: 0.0, height: -0.22 }, () => {
    brush.slab(0.0, 0.0, 124.0, 26.0, ball_yellow)
    brush.label("STRANDED!", 0.0, 0.0, 18.0, ink)
  })
}

fn paint_typed_letters(brush: Brush, entry: Entry) {
  shake = entry.since_refused.map(age => 0.07 * (age / 22.0).sin() * (-age / 200.0).exp()) else 0.0
  for lane in 0..lane_count {
    brush.at(Spot { x: lane_center(lane) + shake, depth: net_depth, height: -0.4 }, () => {
      if lane < entry.typed.size {
        paint_letter(brush, entry, lane)
      } else {
        paint_blank(brush, entry, lane)
      }
    })
  }
}

fn paint_letter(brush: Brush, entry: Entry, lane: Lane) {
  color = letter_color(entry, lane)
  brush.slab(0.0, 0.0, 70.0, 62.0, ink)
  brush.stroke(2.5, color)
  brush.label(capital(entry.typed, lane), 0.0, 0.0, 44.0, color)
}

fn letter_color(entry: Entry, lane: Lane) -> Literal {
  if entry.since_refused is not none { return alarm_red }
  is_change = entry.turn is some(turn) and turn.ball[lane] != entry.typed[lane]
  if is_change { lane_colors[lane] } else { chalk }
}

fn paint_blank(brush: Brush, entry: Entry, lane: Lane) {
  brush.slab(0.0, 0.0, 70.0, 62.0, "#0b132088")
  brush.stroke(2.5, if lane == entry.typed.size { ball_yellow } else { "#fff4" })
  hint = entry.turn?.hint else return
  brush.label(
    capital(hint, lane),
    0.0,
    0.0,
    44.0,
    if hint[lane] == '?' { ball_yellow } else { "#fff6" },
  )
}

// Each far lane gets an arrow for every lane that the opponent would have to run to reach it.
fn paint_runs(brush: Brush, turn: Turn) {
  for lane in 0..lane_count {
    run = lanes_between(turn.opponent_lane, lane)
    point = if lane > turn.opponent_lane { 5.0 } else { -5.0 }
    brush.at(Spot { x: lane_center(lane), depth: 0.885 }, () => {
      for arrow in 0..run {
        x = 17.0 * (F64(arrow) - F64(run - 1) / 2.0)
        brush.line(
          [(x - point, -11.0), (x + point, 0.0), (x - point, 11.0)],
          5.0,
          lane_colors[lane],
        )
      }
    })
  }
}

fn paint_clock(brush: Brush, ball: Spot, turn: Turn) {
  brush.at(ball, () => {
    brush.pen.translate(0, -10)
    brush.pen.rotate(-tau / 4.0)
    brush.pen.begin_path()
    brush.pen.arc(0, 0, 19, 0, tau)
    brush.stroke(8.0, "#0b1320bb")
    brush.pen.begin_path()
    brush.pen.arc(0, 0, 19, 0, tau * turn.share_left)
    brush.stroke(4.5, if turn.is_clock_low() { alarm_red } else { chalk })
  })
}
