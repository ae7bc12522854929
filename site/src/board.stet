// The plant, which is painted on a canvas.
import browser
import ./game
import ./picture/scene { Scene }

pub view Board() {
  <div class="stage">
    <canvas
      role="img"
      aria-label="A bromeliad, seen from above"
      on.mount={await animate(element)}
    ></canvas>
  </div>
}

fn animate(canvas: HTMLCanvasElement) {
  pen = canvas.get_context("2d") else return
  loop {
    now = await Window.next_frame()
    fit_to_screen(canvas)
    heights = game.attempt.leaves.map(leaf => leaf.map(height => F64(height)) else 0.0)
    shown = Scene { attempt: game.attempt, heights, seconds: now / 1000.0 }
    scene.paint(pen, F64(canvas.width), F64(canvas.height), shown)
  }
}

// More than two pixels to a point costs battery, and can hardly be seen.
fn fit_to_screen(canvas: HTMLCanvasElement) {
  density = min(window.device_pixel_ratio, 2.0)
  width = (F64(canvas.client_width) * density).to_int_clamped(1, 8192)
  height = (F64(canvas.client_height) * density).to_int_clamped(1, 8192)
  if canvas.width != width { canvas.width = width }
  if canvas.height != height { canvas.height = height }
}
