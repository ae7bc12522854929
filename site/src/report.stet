// What the page has to tell the player about the attempt.
import icons { Icon }
import ./game
import ./hint
import ./hint_card { HintCard }
import ./notice
import ./picker
import ./step
import ./step_card { StepCard }

pub view Report() {
  <p class="notice" role="alert">{notice.text}</p>
  <div class="report" role="status">
    if game.is_won { <Success/> } else if game.weather == :settled { <Shortfall/> }
    if hint.traced is some(cell) { <HintCard cell={cell}/> }
    if step.shown is some(shown) { <StepCard shown={shown}/> }
  </div>
}

view Success() {
  tadpoles = game.attempt.puzzle.tadpole_count()

  <div class="verdict won">
    <h3>"Every pool is just right"</h3>
    <p>"{tadpoles.with_noun("tadpole has", "tadpoles have")} a home."</p>
    if game.plant.next_on_trail() is some(next) {
      <button on.click={picker.go_to(next)}>"Next plant"<Icon name={icons.arrow_right}/></button>
    } else {
      <button on.click={picker.go_to(picker.new_wild_plant(game.rosette))}>
        "Grow a wild plant"<Icon name={icons.sprout}/>
      </button>
    }
  </div>
}

view Shortfall() {
  clues = game.attempt.puzzle.clue_cells().size
  missed = clues - game.outcomes.count(outcome => outcome == :met)

  <p class="verdict missed">"The rain missed {missed} of {clues.with_noun("clue", "clues")}."</p>
  <p class="advice">"Choose a clue to trace it, or drag leaves to swap them."</p>
}
