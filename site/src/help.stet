import widgets/dialog { Dialog }
import widgets/shortcuts
import ./keyboard
import ./legend { Tadpole }

pub view Help(on.close) {
  <Dialog class="dark" aria-label="How to play" on.close={on.close()}>
    <h2 tabindex="-1" autofocus>"How to play"</h2>
    <p>
      "Bromeliads hold rain among their leaves, and some frogs raise their tadpoles there. Give each bare cell a leaf, so that the rain collects to just the depths that the tadpoles need."
    </p>
    <Cup/>
    <ul>
      <li>
        <b>"Water takes the lowest way out."</b>
        " It can follow any route of touching cells over the rim, and has to rise to the tallest leaf on that route. The lowest such barrier is a cell's level."
      </li>
      <li>
        <b>"Depth is level minus height."</b>
        " A tadpole's number is the depth that it needs, and a dry mark needs none. Other cells may be wet or dry."
      </li>
      <li>
        <b>"Each ring uses exactly its supply."</b>
        " Choose a cell and a leaf in either order, or drag. Drag one leaf onto another to swap them. A leaf whose number is on a dark disk is rooted, and stays put."
      </li>
      <li>
        <b>"Pencil keeps your notes."</b>
        " While it's on, giving a bare cell a height adds that mark, or removes it. Marks mean “one of these”, and never change the water. A leaf covers them, and Take back on a bare cell rubs them out."
      </li>
      <li>
        <b>"Place marks turns single marks into leaves."</b>
        " Press it, or M, and each bare cell that has just one mark gets a leaf of that height, right or wrong, as long as its ring has one left. One Undo takes them all back."
      </li>
      <li>
        <b>"Show a step explains one deduction."</b>
        " It starts from the cell that you've chosen if it can, and points out any mistake first. Its cell is outlined in pink, and those that its reason rests on in white. Nothing changes until you press Do it."
      </li>
    </ul>
    <details>
      <summary>"Keys"</summary>
      <p>"The arrow keys choose a cell, and 1 to 6 give it a leaf, or a mark if Pencil is on."</p>
      <shortcuts.Sheet commands={keyboard.commands}/>
    </details>
    <footer><button class="primary" on.click={on.close()}>"Got it"</button></footer>
  </Dialog>
}

view Cup() {
  <svg
    viewBox="0 0 340 96"
    role="img"
    aria-label="Between leaves of 5 and 3, water stands 2 deep on a leaf of 1"
  >
    <rect x="100" y="41" width="60" height="36" fill="#3fb4e0"/>
    <Tadpole/>
    for at, height in [5, 1, 3] key at {
      <g class="height-{height}">
        <rect
          class="stem"
          x={40 + 60 * at}
          y={95 - 18 * height}
          width="60"
          height={18 * height}
          rx="2"
        />
        <text class="figure" x={70 + 60 * at} y="91">"{height}"</text>
      </g>
    }
    <path class="spill" d="M 160 39 h 60 q 18 0 18 54 m -4 -5 l 4 5 l 4 -5"/>
    <text x="108" y="32">"2 deep"</text>
    <text x="246" y="56">"spills at 3"</text>
  </svg>
}
