import router
import widgets/tooltips { Tooltips }
import ./arrangement
import ./board { Board }
import ./controls { Controls }
import ./drag { CarriedLeaf }
import ./game
import ./hand
import ./hint
import ./keyboard
import ./legend { Legend }
import ./masthead { Masthead }
import ./report { Report }
import ./supply { Supply }

task follow_address {
  restart on router.url

  plant = game.plant_in_address()

  // The address always names the plant, so that it can be shared and Back can return to it.
  if router.query("plant") != plant.name() { router.replace("?plant={plant.name()}") }
  if plant == game.plant { return }
  hand.reset()
  hint.close()
  game.open(plant)
}

view Page() {
  <main
    class="game dark"
    class.rain-first={arrangement.is_rain_first}
    class.stretched={arrangement.is_stretched}
    on.keydown={keyboard.press(event)}
  >
    <Masthead/>
    if arrangement.is_lesson_on_top { <Intro/> }
    <Board/>
    <div class="panel">
      if not arrangement.is_lesson_on_top { <Intro/> }
      if game.weather == :dry { <Supply/> }
      <Controls/>
      <Report/>
      <Legend/>
    </div>
    <CarriedLeaf/>
    <Tooltips/>
  </main>
}

view Intro() {
  <div class="intro">
    <hgroup><p>{game.plant.caption()}</p><h2>{game.plant.title()}</h2></hgroup>
    <p class="lesson">{game.plant.lesson()}</p>
  </div>
}
