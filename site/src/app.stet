import router
import widgets/tooltips { Tooltips }
import ./board { Board }
import ./controls { Controls }
import ./drag { CarriedLeaf }
import ./game
import ./hand
import ./hint
import ./keyboard
import ./legend { Legend }
import ./masthead { Masthead }
import ./report { Report }
import ./supply { Supply }

task follow_address {
  restart on router.url

  plant = game.plant_in_address()

  // The address always names the plant, so that it can be shared and Back can return to it.
  if router.query("plant") != plant.name() { router.replace("?plant={plant.name()}") }
  if plant == game.plant { return }
  hand.reset()
  hint.close()
  game.open(plant)
}

// Whether the panel is under the plant, as in style.css, in a window with some height to spare.
var is_tall_and_narrow = false

task follow_window {
  loop {
    @is_tall_and_narrow = Window.matches_media(
      "(max-width: 50rem) and (orientation: portrait), (width < 40rem)"
    ) and Window.matches_media("(height > 32rem)")
    await Window.wait_for(["resize"])
  }
}

// There, Let it rain would be below the screen, and a swipe to reach it could drag a leaf instead.
live is_rain_first = @is_tall_and_narrow and game.weather == :dry and game.attempt.is_complete()

// After Back or a reload, the router scrolls to where the page was left, and goes on trying for as
// long as the page is too short. So the page is made long enough until that's over.
var is_stretched = false

// A hint may have pushed the button down, or the player may have scrolled away from the plant.
task show_the_way_to_rain {
  run while @is_rain_first
  restart on game.plant

  @is_stretched = true
  await sleep(0ms)
  @is_stretched = false
  Window.scroll_into_view("rain")
  Window.scroll_into_view("board")
}

view Page() {
  // Above the plant, a lesson is on the first screen, and doesn't part the plant from the supply.
  is_lesson_on_top = @is_tall_and_narrow and game.plant is :on_trail(_)

  <main
    class="game dark"
    class.rain-first={@is_rain_first}
    class.stretched={@is_stretched}
    on.keydown={keyboard.press(event)}
  >
    <Masthead/>
    if is_lesson_on_top { <Intro/> }
    <Board/>
    <div class="panel">
      if not is_lesson_on_top { <Intro/> }
      if game.weather == :dry { <Supply/> }
      <Controls/>
      <Report/>
      <Legend/>
    </div>
    <CarriedLeaf/>
    <Tooltips/>
  </main>
}

view Intro() {
  <div class="intro">
    <hgroup><p>{game.plant.caption()}</p><h2>{game.plant.title()}</h2></hgroup>
    <p class="lesson">{game.plant.lesson()}</p>
  </div>
}
