// The parts of the upright layout that depend on the plant. site/layouts.css has all the layouts,
// and says which windows get each.
import browser
import ./game

var is_upright = false

task follow_window {
  root = document.document_element
  loop {
    @is_upright = window.get_computed_style(root).get_property_value("--is-upright") != ""
    await Window.wait_for(["resize"])
  }
}

// Above the plant, a lesson is on the first screen, and doesn't part the plant from the supply.
pub live is_lesson_on_top = @is_upright and game.plant is :on_trail(_)

// A complete plant's stacks are all empty. After them, Let it rain would be below the screen, and a
// swipe to reach it could drag a leaf instead.
pub live is_rain_first = @is_upright and game.weather == :dry and game.attempt.is_complete()

// While this is true, the page is a window's height longer.
pub var is_stretched = false

// A hint may have pushed the button down, or the player may have scrolled away from the plant.
task show_the_way_to_rain {
  run while @is_rain_first
  restart on game.plant

  await let_the_router_scroll()
  Window.scroll_into_view("rain")
  Window.scroll_into_view("board")
}

// After Back or a reload, the router scrolls to where the page was left. If the page is too short
// for that, it goes on trying, and would undo any scroll of ours. So the page is stretched for its
// first try. That comes as soon as the page is drawn, before any timer can fire, so the shortest
// sleep outlasts it. Stet's guides don't promise that order, so controls.tests checks the result.
fn let_the_router_scroll() {
  @is_stretched = true
  await sleep(0ms)
  @is_stretched = false
}
