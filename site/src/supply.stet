// The leaves that each ring still has to place, in a stack for each height.
import ./drag { DragButton }
import ./game
import ./hand { Leaf }
import ./picture/colors { bed_of }
import ./rules/rosette { Ring, ring_of }
import ./wording

pub view Supply() {
  <section class="supply" aria-label="Supply">
    <div class="lead">
      <p class="prompt">
        {if hand.is_pencil_on { pencil_prompt() } else { prompt() }}
      </p>
      <label class="pencil">
        <input
          type="checkbox"
          role="switch"
          checked={hand.is_pencil_on}
          on.change={hand.toggle_pencil()}
        />
        "Pencil"
      </label>
      <button class="place-marks" disabled={not hand.can_place_marks} on.click={hand.place_marks()}>
        "Place marks"
      </button>
    </div>
    for ring in reverse 1..=game.rosette.rim { <RingSupply ring={ring}/> }
  </section>
}

fn prompt() -> Text {
  if hand.held is some(leaf) { return "Now choose a cell for this {leaf.height}." }
  if game.attempt.is_complete() { return "To swap two leaves, drag one onto the other." }
  cell = hand.selected else return "Choose a leaf and a bare cell, or drag it there."
  if game.attempt.leaves[cell] is none { return "Now choose a leaf from its ring." }
  if game.is_movable(cell) { return "Replace this leaf, or choose a bare cell." }
  "This leaf is rooted, so choose a bare cell."
}

fn pencil_prompt() -> Text {
  if game.attempt.is_complete() { return "No cell is bare, so there's none to mark." }
  if hand.held is some(leaf) { return "Now choose a cell to mark with {leaf.height}." }
  cell = hand.selected else return "Choose a bare cell and a height to mark."
  if game.attempt.leaves[cell] is none { return "Choose heights to mark or unmark." }
  "To make marks, choose a bare cell."
}

view RingSupply(ring: Ring) {
  stacks = game.attempt.stacks(ring)

  if stacks.is_empty() { return }

  is_active = hand.held?.ring == ring or hand.selected.map(ring_of) == ring
  bed = bed_of(game.rosette, ring)

  <div
    class="ring {bed.line.name}"
    class.active={is_active}
    style.background-color={bed.floor}
    style.outline-color={bed.edge}
  >
    <span class="ring-name"><RingIcon ring={ring}/>{wording.ring_name(game.rosette, ring)}</span>
    <div class="stacks">
      for stack in stacks key stack.height {
        <Stack leaf={Leaf { ring, height: stack.height }} left={stack.left}/>
      }
    </div>
  </div>
}

view RingIcon(ring: Ring) {
  <svg viewBox="-10 -10 20 20" aria-hidden="true">
    for other in 0..=game.rosette.rim {
      <circle r={0.8 + 8.0 * F64(other) / F64(game.rosette.rim)} class.this={other == ring}/>
    }
  </svg>
}

view Stack(leaf: Leaf, left: Int) {
  <DragButton
    source={drag.from_stack(leaf)}
    class="plain leaf-stack"
    class.spent={left == 0}
    class.penciling={hand.is_pencil_on}
    aria-label="{wording.ring_name(game.rosette, leaf.ring)}, height {leaf.height}: {left} left"
    aria-pressed={hand.held == leaf}
    on.choose={hand.choose_leaf(leaf)}
  >
    <span class="leaf height-{leaf.height}">"{leaf.height}"</span>
    <small>"×{left}"</small>
  </DragButton>
}
