// Keeps a canvas moving, as far as the player wants it to.
import browser
import ./art/shapes { Pen }

// A spinning room can make the player dizzy too.
pub fn wants_motion() -> Bool { not Window.matches_media("(prefers-reduced-motion: reduce)") }

// Draws on every frame, and gives `draw` a clock in seconds, which stands still without motion.
pub fn animate(canvas: HTMLCanvasElement, draw: fn(Pen, F64)) {
  pen = canvas.get_context("2d") else return
  loop {
    now = await Window.next_frame()
    match_screen(canvas)
    draw(pen, if wants_motion() { now / 1000.0 } else { 0.0 })
  }
}

// Gives the canvas a pixel for each of the screen's, so that it's sharp at any size.
fn match_screen(canvas: HTMLCanvasElement) {
  pixels = (F64(canvas.client_width) * window.device_pixel_ratio).to_int_clamped(1, 2048)
  if canvas.width == pixels and canvas.height == pixels { return }
  canvas.width = pixels
  canvas.height = pixels
}
