// What the page has to tell the player about the attempt.
import ./game
import ./hand
import ./hint
import ./hint_card { HintCard }

pub view Report() {
  <p class="notice" role="alert">{hand.notice}</p>
  <div class="report" role="status">
    if game.is_won { <Success/> } else if game.weather == :settled { <Shortfall/> }
    if hint.traced is some(cell) { <HintCard cell={cell}/> }
  </div>
}

view Success() {
  tadpoles = game.attempt.puzzle.tadpole_count()

  <div class="verdict won">
    <h3>"Every pool is just right"</h3>
    <p>"{tadpoles.with_noun("tadpole has", "tadpoles have")} a home."</p>
  </div>
}

view Shortfall() {
  clues = game.attempt.puzzle.clue_cells().size
  missed = clues - game.outcomes.count(outcome => outcome == :met)

  <p class="verdict missed">"The rain missed {missed} of {clues.with_noun("clue", "clues")}."</p>
}
