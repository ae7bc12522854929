// A step in words, with the button that makes it.
import icons { Icon }
import ./explaining
import ./game
import ./rules/steps { Step }
import ./step
import ./wording

pub view StepCard(shown: Step) {
  paragraphs = explaining.paragraphs(game.attempt, shown)

  <div id="step-words" class="explanation step" class.chain={paragraphs.size > 1}>
    <header>
      <h3>{explaining.title(shown)}</h3>
      if shown.cell() is some(cell) {
        <small>{wording.cell_name(game.rosette, cell)}</small>
        <button class="do-it" on.click={step.do_it()}>"Do it"</button>
      }
      <button class="ghost icon small" aria-label="Close the step" on.click={step.close()}>
        <Icon name={icons.x}/>
      </button>
    </header>
    <div class="links">
      for at, paragraph in paragraphs key at { <p>{paragraph}</p> }
    </div>
    if not shown.grounds().is_empty() {
      <span class="sr-only">{explaining.describe_grounds(game.attempt, shown.grounds())}</span>
    }
  </div>
}
