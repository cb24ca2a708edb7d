// The canvas.
import browser
import ../paint/brush
import ../paint/colors { venue_for }
import ../paint/stadium

// The crowd is hundreds of shapes, so this paints only when something has changed.
fn keep_stadium_painted(canvas: HTMLCanvasElement) {
  var painted = (0, 0, 0.0)
  loop {
    _ = await Window.next_frame()
    wanted = (canvas.client_width, canvas.client_height, window.device_pixel_ratio)
    if wanted == painted { continue }
    blank = brush.prepare(canvas) else return
    stadium.paint(blank, venue_for(:rookie), 0.0)
    painted = wanted
  }
}

pub view Stage() {
  <div class="stage">
    <canvas id="stadium" aria-hidden="true" on.mount={await keep_stadium_painted(element)}></canvas>
  </div>
}
