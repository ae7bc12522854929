// What the player has chosen so far. A move takes a cell and a leaf from the supply, in either
// order. With the pencil on, the leaf's height is only marked there.
import ./game
import ./notice
import ./rules/advice
import ./rules/rosette { Cell, Ring, ring_of }
import ./rules/routes { Height }
import ./wording

pub data Leaf { ring: Ring, height: Height }

type Choice = nothing | cell(Cell) | leaf(Leaf)

var choice = Choice.nothing

pub var is_pencil_on = false

// What giving a height to a cell does.
type Giving = placing | marking

live giving: Giving = if @is_pencil_on { :marking } else { :placing }

// Where the keyboard goes back to. Every rosette has a heart, so it starts there.
pub var last_cell: Cell = 0

pub live selected: Cell? = if @choice is :cell(cell) { cell } else { none }
pub live held: Leaf? = if @choice is :leaf(leaf) and can_hold(leaf) { leaf } else { none }

pub live can_take_back = @selected is some(cell)
  and (game.is_movable(cell) or not game.attempt.visible_marks(cell).is_empty())

pub live can_place_marks = game.attempt.single_mark_count() > 0

pub fn is_in_supply(leaf: Leaf) -> Bool { game.attempt.spare(leaf.ring, leaf.height) > 0 }

// A height can be marked even from a stack that has run out.
fn can_hold(leaf: Leaf) -> Bool { @is_pencil_on or is_in_supply(leaf) }

pub fn toggle_pencil() {
  @is_pencil_on = not @is_pencil_on
  if @choice is :leaf(_) and @held is none { let_go() }
}

pub fn let_go() {
  @choice = :nothing
  notice.clear()
}

pub fn reset() {
  let_go()
  @last_cell = 0
}

pub fn select(cell: Cell) {
  @last_cell = cell
  @choice = :cell(cell)
  notice.clear()
}

pub fn choose_cell(cell: Cell) {
  if @held is some(leaf) { give(leaf, cell, @giving) } else { select(cell) }
}

pub fn choose_leaf(leaf: Leaf) {
  if @selected is some(cell) and ring_of(cell) == leaf.ring { return give(leaf, cell, @giving) }
  if @held == leaf { return let_go() }
  if not can_hold(leaf) { return notice.show_refusal(:none_left) }
  @choice = :leaf(leaf)
  notice.clear()
}

// This places the leaf even with the pencil on.
pub fn put(leaf: Leaf, cell: Cell) { give(leaf, cell, :placing) }

// A move that's refused leaves the choice as it was, so that the player can try again.
fn give(leaf: Leaf, cell: Cell, how: Giving) {
  if leaf.ring != ring_of(cell) {
    return match how {
      :placing => notice.show_refusal(:different_rings)
      :marking => notice.show(wording.mark_from_another_ring)
    }
  }

  match how {
    :placing => game.place(cell, leaf.height)
    :marking => game.toggle_mark(cell, leaf.height)
  } catch reason {
    return notice.show_refusal(reason)
  }

  // A cell that was chosen first stays chosen, since it's likely to get more marks.
  if how == :marking and @selected == cell { select(cell) } else { let_go() }
  @last_cell = cell
}

// The cell stays selected, so that the arrow keys go on from there.
pub fn type_height(height: Height) {
  cell = @selected else return
  give(Leaf { ring: ring_of(cell), height }, cell, @giving)
  @choice = :cell(cell)
}

pub fn place_marks() {
  if not @can_place_marks { return notice.show(wording.no_single_mark) }
  placed = game.place_marks()
  notice.show(wording.placed_marks(placed, game.attempt.single_mark_count()))
}

pub fn ask_for_rain() {
  if not game.attempt.is_complete() { return notice.show(wording.too_early_for_rain) }
  let_go()
  game.rain()
}

pub fn take_back() {
  cell = @selected else return
  notice.clear()
  game.take_back(cell) catch reason { notice.show_refusal(reason) }
}

// With nowhere to go, the leaf goes back to the supply. That may have been a swipe to scroll, so
// the player is told.
pub fn move_leaf(leaf: Leaf, from: Cell, to: Cell?) {
  (if to is some(cell) { game.swap(from, cell) } else { game.lift(from) }) catch reason {
    return notice.show_refusal(reason)
  }

  if to is none {
    notice.show(wording.took_back(game.rosette, from, leaf.height))
  }
}

// The frog makes one move, and the cell is selected to show where.
pub fn ask_the_frog() {
  given = advice.advise(game.attempt, @selected)
  match given {
    some(:take_back(cell)) => {
      select(cell)
      take_back()
    }
    some(:place(cell, height)) => {
      put(Leaf { ring: ring_of(cell), height }, cell)
      select(cell)
    }
    none => let_go()
  }

  notice.show(wording.advice(game.rosette, given))
}
