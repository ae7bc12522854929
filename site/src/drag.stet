// Dragging a leaf. One from the supply is placed, and one on the plant changes places with whatever
// it's dropped on, or goes back to the supply if it's dropped off the plant.
import browser
import page
import ./game
import ./hand { Leaf }
import ./notice
import ./rules/rosette { Cell, ring_of }

// A press that strays less than this many pixels is still a click.
const slack = 8.0

// What a press can begin on. A cell is fixed if it's bare or rooted.
pub type Source = stack(Leaf) | empty_stack | placed_leaf(Leaf, Cell) | fixed_cell

data Point { x: F64, y: F64 }
data Grip { pointer: Int, source: Source, start: Point }

// How far the latest press has got. The browser follows even a drag with a click on the button
// where it began, so a press that's over says how it ended.
type Press =
  // Nothing is pressed, and a click counts.
  | idle
  // It hasn't strayed, so it may still be a click.
  | down(Grip)
  | dragging(Grip, Point)
  // It ended as a drag, and not as a click that slipped.
  | dropped
  // It was cut short by a second finger, a move, Escape or the browser.
  | interrupted

var press = Press.idle

live is_click_ignored = @press is :dropped | :interrupted

pub live carried: Leaf? = if @press is :dragging(grip, _) { grip.source.leaf() } else { none }

pub fn from_stack(leaf: Leaf) -> Source {
  if hand.is_in_supply(leaf) { :stack(leaf) } else { :empty_stack }
}

pub fn from_cell(cell: Cell) -> Source {
  if game.is_movable(cell) and game.attempt.leaves[cell] is some(height) {
    :placed_leaf(Leaf { ring: ring_of(cell), height }, cell)
  } else {
    :fixed_cell
  }
}

fn Source.leaf(self) -> Leaf? {
  match self {
    :stack(leaf) | :placed_leaf(leaf, _) => leaf
    :empty_stack | :fixed_cell => none
  }
}

// A cell's or a stack's button. It's chosen by a click or a key, and not by the end of a drag.
pub view DragButton(source: Source, on.choose, children: view(), ...button) {
  <button
    on.click={if is_from_keyboard(event) or not @is_click_ignored { on.choose() }}
    on.pointerdown={start(source, event)}
    on.pointermove={follow(event)}
    on.pointerup={finish(event)}
    on.pointercancel={cancel()}
    ...
  >
    children()
  </button>
}

fn is_from_keyboard(click: PointerEvent) -> Bool { click.click_count == 0 }

fn point_of(event: PointerEvent) -> Point { Point { x: event.client_x, y: event.client_y } }

// Each press starts afresh, unless it's a second finger, which is for zooming. That may land
// anywhere, so this listens to the whole page, and hears a press before its button does.
task hear_every_press {
  document.on_pointerdown(event => {
    if not event.is_primary {
      @press = :interrupted
    } else if @press is :dropped | :interrupted {
      @press = :idle
    }
  }, capture: true)
}

fn start(source: Source, event: PointerEvent) {
  if event.button != 0 or @press is :interrupted { return }
  if @press is :dragging(grip, _) and grip.pointer != event.id { return }
  @press = :down(Grip { pointer: event.id, source, start: point_of(event) })
}

fn follow(event: PointerEvent) {
  at = point_of(event)
  match @press {
    :down(grip) if grip.pointer == event.id => {
      if (at.x - grip.start.x).hypot(at.y - grip.start.y) < slack { return }
      if grip.source.leaf() is not none { hand.let_go() }
      @press = :dragging(grip, at)
    }
    :dragging(grip, _) if grip.pointer == event.id => @press = :dragging(grip, at)
    else => {}
  }
}

fn finish(event: PointerEvent) {
  match @press {
    :down(grip) if grip.pointer == event.id => @press = :idle
    :dragging(grip, _) if grip.pointer == event.id => {
      @press = if is_slipped_click(grip.source) { :idle } else { :dropped }
      drop_at(grip.source, point_of(event))
    }
    else => {}
  }
}

// A click that slips on a fixed cell still counts, unless it would mark it, which no drag does.
fn is_slipped_click(source: Source) -> Bool {
  source is :fixed_cell and not (hand.is_pencil_on and hand.held is not none)
}

fn drop_at(source: Source, at: Point) {
  target = cell_under(at) else cell_near(at)
  match source {
    :stack(leaf) => if target is some(cell) { hand.put(leaf, cell) }
    :empty_stack => notice.show_refusal(:none_left)
    :placed_leaf(leaf, from) => hand.move_leaf(leaf, from, target)
    :fixed_cell => {}
  }
}

// The leaf stays where it was.
pub fn cancel() {
  if @press is :down(_) | :dragging(_, _) { @press = :interrupted }
}

// A tall leaf hides part of the cells behind it, so this asks which one a click would reach.
fn cell_under(at: Point) -> Cell? {
  id = try document.element_from_point(at.x, at.y)?.id
  game.rosette.cells().first_where(cell => id == "cell-{cell}")
}

// A drop on the wall between two leaves isn't a miss, and goes to the nearest.
fn cell_near(at: Point) -> Cell? {
  var nearest: Cell? = none, least = 0.8
  for cell in game.rosette.cells() {
    box = page.rect("#cell-{cell}") else continue
    distance = (box.x + box.width / 2.0 - at.x).hypot(box.y + box.height / 2.0 - at.y) / box.width
    if distance < least { (nearest, least) = (cell, distance) }
  }

  nearest
}

pub view CarriedLeaf() {
  :dragging(grip, at) = @press else return
  leaf = grip.source.leaf() else return

  <span
    class="leaf carried height-{leaf.height}"
    aria-hidden="true"
    style.left="{at.x}px"
    style.top="{at.y}px"
  >
    "{leaf.height}"
  </span>
}
