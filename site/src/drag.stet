// Dragging a leaf. One from the supply is placed, and one on the plant changes places with whatever
// it's dropped on, or goes back to the supply if it's dropped off the plant.
import browser
import page
import ./game
import ./hand { Leaf }
import ./notice
import ./rules/rosette { Cell, ring_of }

// A press that strays less than this many pixels is still a click.
const slack = 8.0

// A press on an empty stack, or on a bare or rooted cell, has no leaf to carry.
data Press { pointer: Int, leaf: Leaf?, from: Cell?, x: F64, y: F64 }

var press: Press? = none

// Where the pointer is, once the press has become a drag.
var position: (F64, F64)? = none

// The browser follows even a drag with a click on the button where it began. This is true once the
// latest press can't count as one, since it was dragged or interrupted, or was a second finger.
var is_spoiled = false

pub live carried: Leaf? = if @position is none { none } else { @press?.leaf }

pub fn start_from_supply(leaf: Leaf, event: PointerEvent) {
  start(if hand.is_in_supply(leaf) { leaf } else { none }, none, event)
}

pub fn start_from_cell(cell: Cell, event: PointerEvent) {
  height = if game.is_movable(cell) { game.attempt.leaves[cell] } else { none }
  start(height.map(found => Leaf { ring: ring_of(cell), height: found }), cell, event)
}

fn start(leaf: Leaf?, from: Cell?, event: PointerEvent) {
  if @is_spoiled or event.button != 0 { return }
  if @position is not none and @press?.pointer != event.id { return }
  @press = Press { pointer: event.id, leaf, from, x: event.client_x, y: event.client_y }
  @position = none
}

pub fn follow(event: PointerEvent) {
  held = @press else return
  if held.pointer != event.id { return }
  if @position is none and (event.client_x - held.x).hypot(event.client_y - held.y) < slack {
    return
  }

  if @position is none and held.leaf is not none { hand.let_go() }
  @position = (event.client_x, event.client_y)
}

pub fn finish(event: PointerEvent) {
  held = @press else return
  if held.pointer != event.id { return }
  was_dragged = @position is not none
  cancel()
  @is_spoiled = was_dragged
  if not was_dragged { return }
  target = cell_under(event.client_x, event.client_y) else cell_near(event.client_x, event.client_y)
  match (held.leaf, held.from) {
    (some(leaf), some(from)) => hand.move_leaf(leaf, from, target)
    (some(leaf), none) => if target is some(cell) { hand.put(leaf, cell) }
    (none, none) => notice.show_refusal(:none_left)

    // A click that slips on a bare or rooted cell still counts, but a drag never changes a mark.
    (none, some(_)) => @is_spoiled = hand.is_pencil_on and hand.held is not none
  }
}

pub fn cancel() {
  if @press is not none { @is_spoiled = true }
  @press = none
  @position = none
}

// A click from the keyboard has no count, and never follows a drag.
pub fn is_plain_click(event: PointerEvent) -> Bool { event.click_count == 0 or not @is_spoiled }

// A tall leaf hides part of the cells behind it, so this asks which one a click would reach.
fn cell_under(x: F64, y: F64) -> Cell? {
  id = try document.element_from_point(x, y)?.id
  game.rosette.cells().first_where(cell => id == "cell-{cell}")
}

// A drop on the wall between two leaves isn't a miss, and goes to the nearest.
fn cell_near(x: F64, y: F64) -> Cell? {
  var nearest: Cell? = none, least = 0.8
  for cell in game.rosette.cells() {
    box = page.rect("#cell-{cell}") else continue
    distance = (box.x + box.width / 2.0 - x).hypot(box.y + box.height / 2.0 - y) / box.width
    if distance < least { (nearest, least) = (cell, distance) }
  }

  nearest
}

// Each press starts afresh, unless it's a second finger, which is for zooming. That may land
// anywhere, so this listens to the whole page, and hears a press before its button does.
task hear_every_press {
  document.on_pointerdown(event => {
    @is_spoiled = not event.is_primary
    if @is_spoiled { cancel() }
  }, capture: true)
}

pub view CarriedLeaf() {
  leaf = @carried else return
  (x, y) = @position else return

  <span
    class="leaf carried height-{leaf.height}"
    aria-hidden="true"
    style.left="{x}px"
    style.top="{y}px"
  >
    "{leaf.height}"
  </span>
}
