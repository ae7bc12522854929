// A hint in words, with its route drawn from the side.
import icons { Icon }
import ./game
import ./hint
import ./rules/rosette { Cell }
import ./side_view { SideView }
import ./wording

pub view HintCard(cell: Cell) {
  words = wording.hint(game.attempt, cell, hint.finding?.escape)

  <div class="explanation hint" class.leak={hint.finding?.outcome() == :leaks}>
    <div id="hint-words">
      <header>
        <h3>{words.title}</h3>
        <small>{wording.cell_name(game.rosette, cell)}</small>
        <button class="ghost icon small" aria-label="Close the hint" on.click={hint.close()}>
          <Icon name={icons.x}/>
        </button>
      </header>
      <div class="detail">
        <p>{words.sentence}</p>
        <button class="next" aria-label="Go to the next hint" on.click={hint.show_next()}>
          "Next"
        </button>
      </div>
    </div>
    if hint.finding is some(finding) { <SideView finding={finding}/> }
  </div>
}
