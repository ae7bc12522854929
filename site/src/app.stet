import router
import ./board { Board }
import ./game

task follow_address {
  restart on router.url

  plant = game.plant_in_address()
  if plant != game.plant { game.open(plant) }
}

view Page() {
  <main class="game dark">
    <Board/>
    <div class="panel">
      <h1>"Pools for the Tadpoles"</h1>
      <hgroup><p>{game.plant.caption()}</p><h2>{game.plant.title()}</h2></hgroup>
      <p class="lesson">{game.plant.lesson()}</p>
    </div>
  </main>
}
