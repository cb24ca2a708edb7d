// The few shapes that everything on the canvas is made of.
import browser
import math { tau }
import ../scene/space { Spot }
import ./camera { Camera }

const typeface = "'Avenir Next', 'Segoe UI', 'Helvetica Neue', Arial, sans-serif"

pub data Brush { pen: CanvasRenderingContext2D, camera: Camera }

// Gives a brush for a blank canvas, which has one pixel for each of the screen's.
pub fn prepare(canvas: HTMLCanvasElement) -> Brush? {
  pen = try canvas.get_context("2d")
  camera = Camera { width: F64(canvas.client_width), height: F64(canvas.client_height) }
  ratio = window.device_pixel_ratio
  width = (camera.width * ratio).to_int_clamped()
  height = (camera.height * ratio).to_int_clamped()
  if canvas.width != width { canvas.width = width }
  if canvas.height != height { canvas.height = height }
  pen.set_transform(ratio, 0, 0, ratio, 0, 0)
  pen.clear_rect(0, 0, camera.width, camera.height)
  pen.line_cap = :round
  pen.line_join = :round
  pen.text_align = :center
  Brush { pen, camera }
}

// Runs `paint` with the origin at `spot`, and with 100 units to the width of a lane there.
pub fn Brush.at(self, spot: Spot, paint: fn()) {
  (x, y) = @camera.project(spot)
  scale = @camera.scale(spot.depth) / 100.0
  @pen.save()
  @pen.translate(x, y)
  @pen.scale(scale, scale)
  paint()
  @pen.restore()
}

pub fn Brush.faded(self, opacity: F64, paint: fn()) {
  @pen.save()
  @pen.global_alpha = opacity
  paint()
  @pen.restore()
}

pub fn Brush.polygon(self, corners: [Spot], color: Str) {
  @pen.begin_path()
  for corner in corners {
    (x, y) = @camera.project(corner)
    @pen.line_to(x, y)
  }

  @fill(color)
}

// A rectangle that lies on the ground.
pub fn Brush.patch(self, left: F64, right: F64, near: F64, far: F64, color: Str) {
  corners = [(left, near), (right, near), (right, far), (left, far)]
  @polygon(corners.map(((x, depth)) => Spot { x, depth }), color)
}

pub fn Brush.oval(self, x: F64, y: F64, x_radius: F64, y_radius: F64, color: Str) {
  @pen.begin_path()
  @pen.ellipse(x, y, x_radius, y_radius, 0, 0, tau)
  @fill(color)
}

pub fn Brush.disc(self, x: F64, y: F64, radius: F64, color: Str) {
  @oval(x, y, radius, radius, color)
}

// A rectangle with round corners, centered on x and y.
pub fn Brush.slab(self, x: F64, y: F64, width: F64, height: F64, color: Str, radius: F64 = 10.0) {
  @pen.begin_path()
  @pen.round_rect(x - width / 2.0, y - height / 2.0, width, height, radius)
  @fill(color)
}

pub fn Brush.line(self, points: [(F64, F64)], width: F64, color: Str) {
  @pen.begin_path()
  for (x, y) in points { @pen.line_to(x, y) }
  @stroke(width, color)
}

// Capital letters or digits, centered on x and y.
pub fn Brush.label(self, text: Str, x: F64, y: F64, size: F64, color: Str) {
  @pen.font = "800 {size}px {typeface}"
  @pen.fill_style = color
  @pen.fill_text(text, x, y + size * 0.35)
}

pub fn Brush.stroke(self, width: F64, color: Str) {
  @pen.line_width = width
  @pen.stroke_style = color
  @pen.stroke()
}

fn Brush.fill(self, color: Str) {
  @pen.fill_style = color
  @pen.fill()
}
