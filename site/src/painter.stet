// Keeps the canvas up to date with the game, and eases the picture from one state to the next.
import browser
import ./drag
import ./game
import ./hand
import ./hint
import ./picture/frame
import ./picture/scene { Scene }
import ./rules/rosette { Rosette }
import ./step

pub fn animate(canvas: HTMLCanvasElement) {
  pen = canvas.get_context("2d") else return
  var painted: Scene? = none
  var last_frame = await Window.next_frame()
  loop {
    now = await Window.next_frame()
    is_calm = Window.matches_media("(prefers-reduced-motion: reduce)")
    var next = current_scene(is_calm, now / 1000.0)
    if painted is some(before) and not is_calm {
      next.ease_from(before, (now - last_frame) / 1000.0)
    }

    last_frame = now

    was_wiped = fit_to_screen(canvas)
    if was_wiped or painted != next { frame.paint(pen, next) }

    painted = next
  }
}

pub fn keep_backdrop(canvas: HTMLCanvasElement) {
  pen = canvas.get_context("2d") else return
  var painted: Rosette? = none
  loop {
    _ = await Window.next_frame()
    if fit_to_screen(canvas) or painted != game.rosette { frame.paint_backdrop(pen, game.rosette) }
    painted = game.rosette
  }
}

// For someone who has asked for less motion, time stands still and no drops fall.
fn current_scene(is_calm: Bool, seconds: F64) -> Scene {
  is_inspecting = hint.traced is not none or hand.selected is not none
  Scene {
    attempt: game.attempt,
    heights: game.attempt.leaves.map(leaf => F64(Int(leaf else 0))),
    depths: game.depths,
    fullness: if game.weather == :dry { 0.0 } else { 1.0 },
    shower: if game.weather == :raining and not is_calm { 1.0 } else { 0.0 },
    overflows: game.overflows,
    joy: if game.is_won and not is_inspecting { 1.0 } else { 0.0 },
    outcomes: game.outcomes,
    traced: hint.traced,
    trace: hint.finding,
    stepped: step.shown?.cell(),
    grounds: step.shown?.grounds() else [],
    selected: hand.selected,
    open_ring: drag.carried?.ring else hand.held?.ring,
    seconds: if is_calm { 0.0 } else { seconds },
  }
}

// Returns true if the canvas had to be resized, which wipes it. More than two pixels to a point
// would cost battery, and could hardly be seen.
fn fit_to_screen(canvas: HTMLCanvasElement) -> Bool {
  density = min(window.device_pixel_ratio, 2.0)
  width = (F64(canvas.client_width) * density).to_int_clamped(1, 8192)
  height = (F64(canvas.client_height) * density).to_int_clamped(1, 8192)
  if canvas.width == width and canvas.height == height { return false }
  canvas.width = width
  canvas.height = height
  true
}
