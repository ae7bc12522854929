// A small picture of a plant. It shows only the rooted leaves until the plant has been raised.
import ./picture/layout { half_width }
import ./rules/puzzle { Puzzle, all_grown }
import ./rules/rosette { spot_of }
import ./rules/water

pub view Thumbnail(puzzle: Puzzle, is_raised: Bool) {
  depths = water.depths(puzzle.rosette, all_grown(puzzle.answer))

  <svg viewBox="-6.2 -5.7 12.4 11.4" aria-hidden="true">
    for cell in puzzle.rosette.cells() {
      spot = spot_of(cell)
      <path
        class="height-{puzzle.answer[cell]}"
        class.bare={not is_raised and not puzzle.is_rooted[cell]}
        class.wet={is_raised and depths[cell] > 0}
        d="M {F64(spot.column) * half_width} {F64(spot.row) * 1.5} m 0 -.92 l .8 .46 v .92 l -.8 .46 l -.8 -.46 v -.92 z"
      />
    }
  </svg>
}
