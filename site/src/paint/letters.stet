// The net, and the ball's word, which stands on it with one letter over each lane.
import browser
import ../rules/word { Lane, lane_count }
import ../scene/scene { Scene }
import ../scene/space { Spot, ease, lane_center, net_depth }
import ./brush { Brush }
import ./colors { chalk, ink, lane_colors }

pub fn paint_net(brush: Brush) {
  brush.at(Spot { x: 0.0, depth: net_depth }, () => {
    brush.slab(0.0, 7.0, 560.0, 14.0, "#0002", radius: 0.0)
    brush.slab(0.0, -25.0, 560.0, 50.0, "#0b132066", radius: 0.0)
    for x in -280..280 by 10 { brush.line([(F64(x), -50.0), (F64(x), 0.0)], 0.8, "#fff4") }
    for y in -40..=0 by 10 {
      brush.line([(-280.0, F64(y)), (280.0, F64(y))], 0.8, "#fff4")
    }

    brush.line([(-280.0, -50.0), (280.0, -50.0)], 5.0, chalk)
    for x in [-280.0, 280.0] { brush.line([(x, -55.0), (x, 0.0)], 8.0, ink) }
  })
}

pub fn paint_word(brush: Brush, scene: Scene) {
  shot = scene.shot else return
  for lane in 0..lane_count {
    is_new = scene.previous_word.bytes.get(lane) != shot.word[lane]
    color = if is_new and shot.stroke != :serve { lane_colors[lane] } else { chalk }

    // A new letter flips into place.
    openness = if is_new { ease(scene.since_hit, -60.0, 240.0) } else { 1.0 }
    brush.at(Spot { x: lane_center(lane), depth: net_depth, height: 0.46 }, () => {
      brush.pen.scale(1, openness)
      brush.slab(0.0, 5.0, 82.0, 78.0, "#0b1320aa")
      brush.slab(0.0, 0.0, 82.0, 78.0, color)
      brush.label(capital(shot.word, lane), 0.0, 0.0, 58.0, ink)
    })
  }
}

pub fn capital(text: Str, lane: Lane) -> Text { "{Char(text[lane])}".upper_ascii() }
