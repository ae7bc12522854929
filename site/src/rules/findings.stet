// Judging an attempt against its clues. Hints and the rain both report what's found here.
import ./answers { is_answer }
import ./attempt { Attempt, uses_whole_supply }
import ./rosette { Cell, Ring }
import ./puzzle { all_grown }
import ./tally { tally }
import ./routes { Escape, Height, holds_up_to, is_level, is_open_at, is_real, is_way_out }
import ./water

// What becomes of the water in a cell that has a clue, going by the leaves that are placed.
pub data Finding { cell: Cell, height: Height, wanted: Int, escape: Escape }

pub type Outcome = leaks | met | too_deep

pub fn Finding.depth(self) -> Int { @escape.barrier - @height }

pub fn Finding.outcome(self) -> Outcome {
  if @depth() < @wanted { :leaks } else if @depth() == @wanted { :met } else { :too_deep }
}

spec fn is_true_of(attempt: Attempt, finding: Finding) -> Bool {
  rosette = attempt.puzzle.rosette
  finding.cell < rosette.cell_count
    and attempt.puzzle.clues[finding.cell] == finding.wanted
    and attempt.leaves[finding.cell] == finding.height
    and is_real(rosette, attempt.leaves, finding.escape, finding.cell)
    and holds_up_to(rosette, attempt.leaves, finding.cell, finding.escape.barrier)
}

// There's an entry for each cell. It's none if the cell has no clue, or no way out as yet.
pub fn findings(attempt: Attempt) -> List<Finding?> {
  claim result.size == attempt.leaves.size
  claim every cell, entry in result {
    if entry is some(finding) { finding.cell == cell and is_true_of(attempt, finding) }
  }

  claim every cell, clue in attempt.puzzle.clues {
    every route: List<Cell>, level: Int {
      if clue is not none
          and is_way_out(attempt.puzzle.rosette, route, cell)
          and is_open_at(attempt.leaves, route, level) {
        result[cell] is not none
      }
    }
  }

  escapes = water.lowest_escapes(attempt.puzzle.rosette, attempt.leaves)
  attempt.puzzle.rosette.cells().map(cell => finding_at(attempt, cell, escapes[cell]))
}

fn finding_at(attempt: Attempt, cell: Cell, escape: Escape?) -> Finding? {
  Finding {
    cell,
    height: try attempt.leaves[cell],
    wanted: try attempt.puzzle.clues[cell],
    escape: try escape,
  }
}

spec fn meets_clue(attempt: Attempt, cell: Int) -> Bool {
  if attempt.puzzle.clues[cell] is some(depth) and attempt.leaves[cell] is some(height) {
    is_level(attempt.puzzle.rosette, attempt.leaves, cell, height + depth)
  } else {
    true
  }
}

// Any arrangement that meets the clues wins. It isn't compared with the puzzle's own answer.
pub fn is_solved(attempt: Attempt) -> Bool {
  claim result
    == (attempt.is_complete()
      and every cell in 0..attempt.leaves.size { meets_clue(attempt, cell) })

  if not attempt.is_complete() { return false }
  depths = water.depths(attempt.puzzle.rosette, attempt.leaves)
  for cell, clue in attempt.puzzle.clues {
    if clue is some(wanted) and depths[cell] != wanted {
      prove not meets_clue(attempt, cell)
      return false
    }
  }

  true
}

// The answers that the solver and the frog go by are just the attempts that win.
pub proof fn an_answer_is_what_wins(attempt: Attempt) {
  claim if is_solved(attempt) returns is_won { is_won == is_answer(attempt.puzzle, attempt.leaves) }

  prove every ring: Ring, height: Height {
    if attempt.is_complete() {
      tally(attempt.leaves, ring, height) == tally(all_grown(attempt.puzzle.answer), ring, height)
    }
  } by {
    uses_whole_supply(attempt, ring, height)
  }
}

// A clue's tick or cross, and a hint's verdict, go by the cell's true level.
pub proof fn an_outcome_goes_by_the_level(attempt: Attempt, finding: Finding, level: Height) {
  require is_true_of(attempt, finding)
  require is_level(attempt.puzzle.rosette, attempt.leaves, finding.cell, level)
  claim (finding.outcome() == :leaks) == (level < finding.height + finding.wanted)
  claim (finding.outcome() == :too_deep) == (level > finding.height + finding.wanted)
}

// Nobody is sent to mend a leak that isn't there. However the bare cells are filled in, the tadpole
// is left with less water than it needs.
pub proof fn a_leak_is_no_false_alarm(
  attempt: Attempt,
  leak: Finding,
  finished: [Height?],
  level: Int,
) {
  require is_true_of(attempt, leak) and leak.outcome() == :leaks
  require finished.size == attempt.leaves.size
  require every cell, leaf in attempt.leaves { leaf is none or finished[cell] == leaf }
  require is_level(attempt.puzzle.rosette, finished, leak.cell, level)
  claim level - leak.height < leak.wanted

  prove is_open_at(finished, leak.escape.route, leak.escape.barrier)
}
