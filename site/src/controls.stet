// The buttons under the supply.
import icons { Icon }
import ./game
import ./hand
import ./hint
import ./step

pub view Controls() {
  bare = game.attempt.bare_count()

  <div class="tools">
    <button class="ghost" disabled={not hand.can_take_back} on.click={hand.take_back()}>
      <Icon name={icons.eraser}/>"Take back"
    </button>
    <button
      class="ghost"
      data-tip="She places one leaf, or takes back a wrong one"
      on.click={hand.ask_the_frog()}
    >
      <Icon name={icons.lightbulb}/>"Ask the frog"
    </button>
    <button
      class="ghost icon end"
      aria-label="Undo"
      data-tip="Undo"
      disabled={not game.can_undo}
      on.click={game.undo()}
    >
      <Icon name={icons.undo_2}/>
    </button>
    <button
      class="ghost icon"
      aria-label="Redo"
      data-tip="Redo"
      disabled={not game.can_redo}
      on.click={game.redo()}
    >
      <Icon name={icons.redo_2}/>
    </button>
    <button
      class="ghost icon"
      aria-label="Start over"
      data-tip="Start over"
      disabled={game.is_untouched}
      on.click={game.clear()}
    >
      <Icon name={icons.rotate_ccw}/>
    </button>
  </div>
  <div class="main-buttons">
    <button on.click={hint.show_next()}>
      <Icon name={icons.route}/>
      if hint.traced is none { "Hint" } else { "Next hint" }
    </button>
    <button on.click={step.show()}><Icon name={icons.footprints}/>"Show a step"</button>
    <button
      id="rain"
      class.bright={bare == 0 and not game.is_won}
      disabled={bare > 0}
      on.click={hand.ask_for_rain()}
    >
      <Icon name={icons.cloud_rain}/>
      if bare > 0 { "{bare.with_noun("leaf", "leaves")} to place" } else { "Let it rain" }
    </button>
  </div>
}
