// The leaves that the player has placed, their pencil marks, and the moves that change those.
import ./puzzle { Puzzle, all_grown }
import ./rosette { Cell, Ring, ring_of }
import ./routes { Height, all_heights, tallest }
import ./tally { changes_by_one, fills_up, loose_tally, rooted_leaves_cancel, tally }

pub type Attempt {
  pub readonly puzzle: Puzzle,
  pub readonly leaves: List<Height?>,
  // The heights that are penciled in each cell, from the lowest. A leaf only covers them.
  pub readonly marks: List<List<Height>>,
}
  claim @leaves.size == @marks.size == @puzzle.rosette.cell_count
  claim every cell, is_rooted in @puzzle.is_rooted {
    if is_rooted { @leaves[cell] == @puzzle.answer[cell] }
  }
  // No ring ever has more leaves of a height than it was given.
  claim every ring: Ring, height: Height {
    tally(@leaves, ring, height) <= tally(all_grown(@puzzle.answer), ring, height)
  }
  claim every cell, heights in @marks {
    every height in heights {
      not @puzzle.is_rooted[cell] and @puzzle.given(ring_of(cell), height) > 0
    }
  }

pub type Refusal = rooted | none_left | different_rings | has_leaf | never_given

pub fn Attempt.new(take puzzle: Puzzle) -> Attempt {
  claim identical(result.puzzle, old puzzle)
  claim every cell, leaf in result.leaves { (leaf is not none) == result.puzzle.is_rooted[cell] }
  claim every heights in result.marks { heights.is_empty() }

  leaves = puzzle.rosette.cells()
    .map(cell => if puzzle.is_rooted[cell] { some(puzzle.answer[cell]) } else { none })
  marks = List.filled(leaves.size, List<Height>())
  Attempt { puzzle, leaves, marks }
}

// How many leaves of this height the ring's supply still has.
pub fn Attempt.spare(self, ring: Ring, height: Height) -> Int {
  claim result >= 0
  claim result == @puzzle.given(ring, height) - @placed(ring, height)

  answer = all_grown(@puzzle.answer)
  proof rooted_leaves_cancel(answer, @leaves, @puzzle.is_rooted, ring, height)
  tally(answer, ring, height) - tally(@leaves, ring, height)
}

// How many leaves of this height the player has put in the ring.
spec fn Attempt.placed(self, ring: Ring, height: Height) -> Int {
  loose_tally(@leaves, @puzzle.is_rooted, ring, height)
}

pub data Stack { height: Height, left: Int }

// What the player is offered for a ring: a stack for each height in its supply, from the lowest. A
// stack that has run out keeps its place.
pub fn Attempt.stacks(self, ring: Ring) -> List<Stack> {
  claim every stack in result { stack.left == @spare(ring, stack.height) }
  claim every at in 1..result.size { result[at - 1].height < result[at].height }

  // A spare leaf is one that was given, so none that could be placed is kept from the player.
  claim every height: Height {
    (any stack in result { stack.height == height }) == (@puzzle.given(ring, height) > 0)
  }

  supply = @puzzle.supply(ring)
  prove every height: Height { supply.has(height) == (@puzzle.given(ring, height) > 0) }
  var stacks = List<Stack>()
  for height in 1..tallest + 1 {
    invariant every lower in 1..height {
      (any stack in stacks { stack.height == lower }) == supply.has(lower)
    }

    invariant every stack in stacks { stack.height < height }

    if supply.has(height) { stacks.push(Stack { height, left: @spare(ring, height) }) }
  }

  stacks
}

pub fn Attempt.bare_count(self) -> Int { @leaves.count(leaf => leaf is none) }

pub fn Attempt.is_complete(self) -> Bool {
  claim result == every leaf in @leaves { leaf is not none }

  @bare_count() == 0
}

// Takes a leaf from the ring's supply. A leaf that was in the cell goes back there.
pub fn Attempt.place(edit self, cell: Cell, height: Height) {
  require cell < @leaves.size
  spec given = tally(all_grown((old @puzzle).answer), ring_of(cell), height)
  spec is_available =
    (old @leaves)[cell] == height or tally(old @leaves, ring_of(cell), height) < given
  claim succeeds == (is_available and not @puzzle.is_rooted[cell])
  claim identical(@puzzle, old @puzzle) and @marks == old @marks
  claim @leaves == if fails { old @leaves } else { (old @leaves).with_item_at(cell, height) }

  if @puzzle.is_rooted[cell] { fail Refusal.rooted }
  if @leaves[cell] == height { return }
  if @spare(ring_of(cell), height) == 0 { fail Refusal.none_left }
  proof changes_by_one(@leaves, cell, height)
  @leaves[cell] = height
}

// Returns a cell's leaf to the supply.
pub fn Attempt.lift(edit self, cell: Cell) {
  require cell < @leaves.size
  claim fails == @puzzle.is_rooted[cell]
  claim identical(@puzzle, old @puzzle) and @marks == old @marks
  claim @leaves == if fails { old @leaves } else { (old @leaves).with_item_at(cell, none) }

  if @puzzle.is_rooted[cell] { fail Refusal.rooted }
  @leaves[cell] = none
}

// Exchanges what's in two cells, either of which may be bare.
pub fn Attempt.swap(edit self, a: Cell, b: Cell) {
  require a < @leaves.size and b < @leaves.size
  claim fails == (@puzzle.is_rooted[a] or @puzzle.is_rooted[b] or ring_of(a) != ring_of(b))
  claim identical(@puzzle, old @puzzle) and @marks == old @marks
  claim @leaves
    == if fails {
      old @leaves
    } else {
      (old @leaves).with_item_at(a, old @leaves[b]).with_item_at(b, old @leaves[a])
    }

  if @puzzle.is_rooted[a] or @puzzle.is_rooted[b] { fail Refusal.rooted }
  if ring_of(a) != ring_of(b) { fail Refusal.different_rings }
  (first, second) = (@leaves[a], @leaves[b])
  proof changes_by_one(@leaves, a, second)
  @leaves[a] = second
  proof changes_by_one(@leaves, b, first)
  @leaves[b] = first
}

// Adds a mark to a bare cell, or removes it if it's there.
pub fn Attempt.toggle_mark(edit self, cell: Cell, height: Height) {
  require cell < @leaves.size
  claim succeeds == (@leaves[cell] is none and @puzzle.given(ring_of(cell), height) > 0)
  claim identical(@puzzle, old @puzzle) and @leaves == old @leaves
  claim every other in 0..@marks.size {
    every mark: Height {
      (@marks[other].has(mark) != (old @marks)[other].has(mark))
        == (succeeds and other == cell and mark == height)
    }
  }

  @set_marks(cell, all_heights.filter(mark => @marks[cell].has(mark) != (mark == height)))
}

// Gives a bare cell just these marks.
pub fn Attempt.set_marks(edit self, cell: Cell, heights: [Height]) {
  require cell < @leaves.size
  claim succeeds
    == (@leaves[cell] is none
      and every height in heights { @puzzle.given(ring_of(cell), height) > 0 })
  claim identical(@puzzle, old @puzzle) and @leaves == old @leaves
  claim every other in 0..@marks.size {
    if fails or other != cell { @marks[other] == (old @marks)[other] }
  }

  claim if succeeds {
    every height: Height { @marks[cell].has(height) == heights.has(height) }
  }

  supply = @puzzle.supply(ring_of(cell))
  if @leaves[cell] is not none { fail Refusal.has_leaf }
  if not heights.all(height => supply.has(height)) { fail Refusal.never_given }
  @marks[cell] = all_heights.filter(height => heights.has(height))
}

// Returns a cell's leaf to the supply, or rubs out its marks if it's bare.
pub fn Attempt.take_back(edit self, cell: Cell) {
  require cell < @leaves.size
  claim fails == @puzzle.is_rooted[cell]
  claim identical(@puzzle, old @puzzle)
  claim @leaves == if fails { old @leaves } else { (old @leaves).with_item_at(cell, none) }
  claim @marks
    == if (old @leaves)[cell] is none { (old @marks).with_item_at(cell, []) } else { old @marks }

  if @leaves[cell] is none { @marks[cell] = [] } else { @lift(cell) }
}

// The marks that show, which are none under a leaf.
pub fn Attempt.visible_marks(self, cell: Cell) -> List<Height> {
  if @leaves[cell] is none { @marks[cell] } else { [] }
}

// The cell's mark, if it's bare and has just one.
pub fn Attempt.single_mark(self, cell: Cell) -> Height? {
  require cell < @leaves.size

  [height] = @visible_marks(cell) else return none
  height
}

pub fn Attempt.single_mark_count(self) -> Int {
  claim result
    == range_list(0, @leaves.size).count(cell => @leaves[cell] is none and @marks[cell].size == 1)

  @puzzle.rosette.cells().count(cell => @single_mark(cell) is not none)
}

// Gives each bare cell that has just one mark a leaf of that height, and returns those heights.
// Marks can ask for more leaves than a ring has left, and then its later cells stay bare.
pub fn Attempt.place_marks(edit self) -> List<Height> {
  claim identical(@puzzle, old @puzzle) and @marks == old @marks
  claim result.size == old @bare_count() - @bare_count()

  // The only cells that change were bare, and now have the height of their one mark.
  claim every cell, leaf in @leaves {
    leaf == (old @leaves)[cell]
      or ((old @leaves)[cell] is none and leaf is some(height) and @marks[cell] == [height])
  }

  // A cell with one mark stays bare only if that height has run out, and no later cell of its ring
  // took one. So the answer has no say in which cells get them.
  claim every cell, leaf in @leaves {
    if leaf is none and @marks[cell] is [height] {
      @spare(ring_of(cell), height) == 0 and every later in cell + 1..@leaves.size {
        if ring_of(later) == ring_of(cell) and @leaves[later] == height {
          (old @leaves)[later] == height
        }
      }
    }
  }

  var placed = List<Height>()
  for cell in 0..@leaves.size {
    height = @single_mark(cell) else continue
    @place(cell, height) catch _ { continue }  // A bare cell is only refused when none is left.
    placed.push(height)
  }

  placed
}

// In a complete attempt, each ring has used exactly its supply.
pub proof fn uses_whole_supply(attempt: Attempt, ring: Ring, height: Height) {
  claim if (every leaf in attempt.leaves { leaf is not none }) {
    tally(attempt.leaves, ring, height) == tally(all_grown(attempt.puzzle.answer), ring, height)
  }

  fills_up(attempt.leaves, ring)
  fills_up(all_grown(attempt.puzzle.answer), ring)
}

// A complete attempt has placed just the leaves that `Puzzle.supply` lists.
pub proof fn places_what_was_given(attempt: Attempt, ring: Ring, height: Height) {
  claim if (every leaf in attempt.leaves { leaf is not none }) {
    attempt.placed(ring, height) == attempt.puzzle.given(ring, height)
  }

  uses_whole_supply(attempt, ring, height)
  prove attempt.spare(ring, height) >= 0
}
