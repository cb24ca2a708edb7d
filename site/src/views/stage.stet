// The picture is two canvases: the stadium, and the action in front of it.
import browser
import ../paint/action
import ../paint/brush
import ../paint/colors { venue_for }
import ../paint/stadium
import ../rules/dictionary { Level }
import ../state/picture

data Backdrop { size: (Int, Int), pixel_ratio: F64, level: Level, cheer: F64 }

// What the stadium's canvas shows, or none if it's blank.
var painted: Backdrop? = none

// The crowd is hundreds of shapes, so this paints only when something has changed.
fn keep_stadium_painted(canvas: HTMLCanvasElement) {
  is_calm = Window.matches_media("(prefers-reduced-motion: reduce)")

  // A browser that has reset its graphics gives the canvas back blank.
  canvas.on_contextrestored(_ => @painted = none)
  loop {
    _ = await Window.next_frame()
    wanted = Backdrop {
      size: (canvas.client_width, canvas.client_height),
      pixel_ratio: window.device_pixel_ratio,
      level: picture.level,
      cheer: if is_calm { 0.0 } else { picture.cheer },
    }

    if wanted == @painted { continue }
    blank = brush.prepare(canvas) else return
    stadium.paint(blank, venue_for(wanted.level), wanted.cheer)
    @painted = wanted
  }
}

fn keep_action_painted(canvas: HTMLCanvasElement) {
  loop {
    _ = await Window.next_frame()
    blank = brush.prepare(canvas) else return
    action.paint(blank, picture.scene, venue_for(picture.level), picture.entry)
  }
}

pub view Stage() {
  <div class="stage">
    <canvas id="stadium" aria-hidden="true" on.mount={await keep_stadium_painted(element)}></canvas>
    <canvas
      id="action"
      role="img"
      aria-label="The court"
      on.mount={await keep_action_painted(element)}
    ></canvas>
  </div>
}
