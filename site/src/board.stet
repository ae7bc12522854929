// The plant. It's painted on a canvas, and has a clear button over each cell, for the pointer, the
// keyboard and screen readers.
import browser
import ./drag { DragButton }
import ./game
import ./hand
import ./hint
import ./painter
import ./picture/layout { board_size, cell_radius, center, half_width, tilt }
import ./rules/rosette { Cell }
import ./wording

pub view Board() {
  <div class="stage">
    <canvas role="presentation" on.mount={await painter.keep_backdrop(element)}></canvas>
    <canvas
      id="scene"
      role="presentation"
      on.mount={await painter.animate(element)}
      on.click={hand.let_go()}
    ></canvas>
    <div id="board" role="group" aria-label="The rosette">
      for cell in game.rosette.reading_order() { <CellButton cell={cell}/> }
    </div>
  </div>
}

view CellButton(cell: Cell) {
  height = game.attempt.leaves.get(cell) else return
  top = center(game.rosette, cell, F64((height else 0) + game.depths[cell]))
  radius = cell_radius(game.rosette)
  water = if game.weather == :settled { ", water {game.depths[cell]} deep" } else { "" }

  <DragButton
    source={drag.from_cell(cell)}
    id="cell-{cell}"
    class="plain"
    class.movable={game.is_movable(cell)}
    aria-label={wording.describe_cell(game.attempt, cell) + water}
    aria-pressed={hand.selected == cell}
    tabindex={if hand.last_cell == cell { 0 } else { -1 }}
    style.left="{50.0 + percent(top.x)}%"
    style.top="{50.0 + percent(top.y)}%"
    style.width="{percent(2.0 * half_width * radius)}%"
    style.height="{percent(2.0 * tilt * radius)}%"
    on.choose={choose(cell)}
    on.keyup={if event.key == "Tab" and hand.held is none { hand.select(cell) }}
  />
}

fn choose(cell: Cell) {
  hand.choose_cell(cell)
  if hand.selected == cell { hint.follow(cell) }
}

fn percent(length: F64) -> F64 { length / board_size * 100.0 }
