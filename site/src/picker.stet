// Choosing another plant.
import icons { Icon }
import locale
import router
import widgets/dialog { Dialog }
import ./game
import ./rules/plants { Plant, whole_trail, wild_rosettes }
import ./rules/progress { Unfinished }
import ./rules/rosette { Rosette }
import ./thumbnail { Thumbnail }

pub fn go_to(plant: Plant) { router.push("?plant={plant.name()}") }

pub fn new_wild_plant(rosette: Rosette) -> Plant { :wild(rosette, u32(Random.below(1_000_000))) }

pub view Picker(on.close) {
  var today = locale.local_date(Clock.now())
  trail = whole_trail()
  live unfinished = game.progress.unfinished()

  fn choose(plant: Plant) {
    go_to(plant)
    on.close()
  }

  <Dialog class="dark picker" aria-label="Choose a plant" on.close={on.close()}>
    <header>
      <h2>"The trail"</h2>
      <p class="raised-count">
        "{trail.count(plant => game.progress.is_raised(plant))} of {trail.size} raised"
      </p>
      <button class="ghost icon" aria-label="Close" on.click={on.close()}>
        <Icon name={icons.x}/>
      </button>
    </header>
    <div class="stops">
      for plant in trail key plant.name() { <Stop plant={plant} on.choose={choose(plant)}/> }
    </div>
    <h2>"Wild plants"</h2>
    <div class="row">
      if @today is some(today) {
        <button on.click={choose(plants.of_the_day(today))}>
          <Icon name={icons.calendar}/>"Today's plant"
        </button>
      }
      for rosette in wild_rosettes {
        <button on.click={choose(new_wild_plant(rosette))}>
          <Icon name={icons.sprout}/>"Grow a {rosette.name} one"
        </button>
      }
    </div>
    if not @unfinished.is_empty() {
      <h3>"Unfinished"</h3>
      <ul class="unfinished">
        for entry in @unfinished key entry.plant.name() {
          <li><UnfinishedPlant entry={entry} on.choose={choose(entry.plant)}/></li>
        }
      </ul>
    }
  </Dialog>
}

view UnfinishedPlant(entry: Unfinished, on.choose) {
  :wild(rosette, seed) = entry.plant else return
  left = if entry.bare_count == 0 {
    "no leaves left"
  } else {
    entry.bare_count.with_noun("leaf", "leaves")
  }

  <button
    class="plain stop"
    aria-current={if entry.plant == game.plant { "true" }}
    on.click={on.choose()}
  >
    <b>"{rosette.name} {seed}"</b>
    <span>"{left} to place"</span>
  </button>
}

view Stop(plant: Plant, on.choose) {
  is_raised = game.progress.is_raised(plant)

  <button
    class="plain stop"
    aria-label="{plant.name()}. {plant.title()}{if is_raised { ", raised" } else { "" }}"
    aria-current={if plant == game.plant { "true" }}
    on.click={on.choose()}
  >
    <Thumbnail puzzle={plant.puzzle()} is_raised={is_raised}/>
    <span>"{plant.name()}. {plant.title()}"</span>
    if is_raised { <Icon name={icons.check} class="tick"/> }
  </button>
}
