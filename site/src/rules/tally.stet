// Counting a ring's leaves, and the facts about those counts that keep each ring to its supply.
import ./rosette { Cell, Ring, ring_of }
import ./routes { Height }

// How many leaves of this height there are in the ring.
pub fn tally(leaves: [Height?], ring: Ring, height: Height) -> Int {
  require leaves.size <= 37
  claim result
    == range_list(0, leaves.size).count(cell => ring_of(cell) == ring and leaves[cell] == height)

  var count = 0
  for cell, leaf in leaves {
    if ring_of(cell) == ring and leaf == height { count += 1 }
  }

  count
}

// The same count, leaving out the leaves that are rooted.
pub spec fn loose_tally(leaves: [Height?], is_rooted: [Bool], ring: Ring, height: Height) -> Int {
  require leaves.size == is_rooted.size <= 37

  range_list(0, leaves.size)
    .count(cell => ring_of(cell) == ring and not is_rooted[cell] and leaves[cell] == height)
}

// Two arrangements that have the same rooted leaves differ only by their loose ones.
pub proof fn rooted_leaves_cancel(
  a: [Height?],
  b: [Height?],
  is_rooted: [Bool],
  ring: Ring,
  height: Height,
) {
  require a.size == b.size and b.size == is_rooted.size <= 37
  require every cell in 0..a.size {
    if is_rooted[cell] { a[cell] == b[cell] }
  }

  claim tally(a, ring, height) - tally(b, ring, height)
    == loose_tally(a, is_rooted, ring, height) - loose_tally(b, is_rooted, ring, height)
}

// Changing a cell's leaf takes one from the old height's tally, and adds one to the new height's.
pub proof fn changes_by_one(leaves: [Height?], cell: Cell, leaf: Height?) {
  require cell < leaves.size <= 37
  claim every ring: Ring, height: Height {
    tally(leaves.with_item_at(cell, leaf), ring, height)
      == tally(leaves, ring, height)
        + if ring_of(cell) == ring { Int(leaf == height) - Int(leaves[cell] == height) } else { 0 }
  } by {
    count_differs_at(
      range_list(0, leaves.size),
      cell,
      other => ring_of(other) == ring and leaves[other] == height,
      other => ring_of(other) == ring and leaves.with_item_at(cell, leaf)[other] == height,
    )
  }
}

pub proof fn fewer_leaves_count_less(some_leaves: [Height?], all_leaves: [Height?]) {
  require some_leaves.size == all_leaves.size <= 37
  require every cell, leaf in some_leaves { leaf is none or leaf == all_leaves[cell] }
  claim every ring: Ring, height: Height {
    tally(some_leaves, ring, height) <= tally(all_leaves, ring, height)
  }
}

// If no cell is bare, a ring's tallies add up to its number of cells.
pub proof fn fills_up(leaves: [Height?], ring: Ring) {
  require leaves.size <= 37
  claim if leaves.all(leaf => leaf is not none) {
    tally(leaves, ring, 1)
        + tally(leaves, ring, 2)
        + tally(leaves, ring, 3)
        + tally(leaves, ring, 4)
        + tally(leaves, ring, 5)
        + tally(leaves, ring, 6)
      == range_list(0, leaves.size).count(cell => ring_of(cell) == ring)
  }
}
