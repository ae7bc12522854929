// The words that the page uses for cells, notices and hints.
import ./rules/advice { Advice }
import ./rules/attempt { Attempt, Refusal }
import ./rules/findings { Finding }
import ./rules/rosette { Cell, Ring, Rosette, ring_of }
import ./rules/routes { Escape, Height, tallest }

pub fn ring_name(rosette: Rosette, ring: Ring) -> Text {
  if ring == rosette.rim { return "Rim" }
  match ring {
    0 => "Heart"
    1 => "Inner ring"
    else => "Middle ring"
  }
}

// A ring's cells are numbered clockwise from the top.
pub fn cell_name(rosette: Rosette, cell: Cell) -> Text {
  ring = ring_of(cell)
  if ring == 0 { return "Heart" }
  "{ring_name(rosette, ring)} {rosette.cells_of(ring).count(other => other <= cell)}"
}

// Such as "1, 3 and 5".
pub fn joined(items: [Text], conjunction: Str) -> Text {
  if items.size < 2 { return items.join("") }
  "{items[..items.size - 1].join(", ")} {conjunction} {items[items.size - 1]}"
}

pub fn listed(heights: [Height], conjunction: Str) -> Text {
  joined(heights.map(height => "{height}"), conjunction)
}

// All that the picture shows of a cell, for someone who can't see it.
pub fn describe_cell(attempt: Attempt, cell: Cell) -> Text {
  puzzle = attempt.puzzle
  leaf = if attempt.leaves[cell] is some(height) { "height {height}" } else { "bare" }
  marks = attempt.visible_marks(cell)
  marked = if marks.is_empty() { "" } else { ", marked {listed(marks, "and")}" }
  rooted = if puzzle.is_rooted[cell] { ", rooted" } else { "" }
  clue = match puzzle.clues[cell] {
    none => ""
    some(0) => ", dry mark"
    some(depth) => ", tadpole needs depth {depth}"
  }

  "{cell_name(puzzle.rosette, cell)}: {leaf}{marked}{rooted}{clue}"
}

pub table refusal(reason: Refusal) -> Str {
  :rooted          => "That leaf is rooted, so it stays where it is."
  :none_left       => "This ring's supply has no leaf of that height left."
  :different_rings => "A leaf can only go in its own ring."
  :has_leaf        => "Only a bare cell can be marked."
  :never_given     => "This ring was given no leaf of that height."
}

pub const mark_from_another_ring = "Mark a cell from its own ring's stacks."
pub const no_single_mark = "No bare cell has just one mark."
pub const too_early_for_rain = "It can only rain once every cell has a leaf."

pub fn took_back(rosette: Rosette, cell: Cell, height: Height) -> Text {
  "Took back the {height} from {cell_name(rosette, cell)}."
}

pub fn placed_marks(placed: Int, left_bare: Int) -> Text {
  done = "Placed {placed.with_noun("leaf", "leaves")}."
  if left_bare == 0 { return done }
  "{done} The supply had none left for {left_bare.with_noun("marked cell", "marked cells")}."
}

pub fn advice(rosette: Rosette, given: Advice?) -> Text {
  match given {
    some(:take_back(cell)) =>
      "The frog takes back the leaf at {cell_name(rosette, cell)}. It doesn't belong there."
    some(:place(cell, height)) => "The frog puts a {height} at {cell_name(rosette, cell)}."
    none => "The frog wouldn't change a thing."
  }
}

pub fn describe_route(attempt: Attempt, route: [Cell]) -> Text {
  "The route: {route.map(cell => cell_name(attempt.puzzle.rosette, cell)).join(", ")}, and out"
}

pub data HintWords { title: Text, sentence: Text }

// `escape` is the cell's lowest way out, if it has one yet.
pub fn hint(attempt: Attempt, cell: Cell, escape: Escape?) -> HintWords {
  claim (result.title == "Too tall a leaf")
    == (attempt.leaves[cell] is some(leaf)
      and attempt.puzzle.clues[cell] is some(clue)
      and leaf + clue > 6)

  height = attempt.leaves[cell] else return HintWords {
    title: "Nothing to trace yet",
    sentence: "Give this cell a leaf, and a hint can follow its water out.",
  }

  if attempt.puzzle.clues[cell] is some(depth) and height + depth > tallest {
    return HintWords {
      title: "Too tall a leaf",
      sentence: "This tadpole needs water {depth} deep, and water can't stand above {tallest}, so its leaf can be {tallest - depth} at most.",
    }
  }

  (some(wanted), some(way_out)) = (attempt.puzzle.clues[cell], escape) else return HintWords {
    title: "No way out yet",
    sentence: "A hint only crosses leaves that are in place, and none lead from here to the rim.",
  }

  finding = Finding { cell, height, wanted, escape: way_out }
  if wanted == 0 {
    dry_mark_hint(finding, attempt.is_complete())
  } else {
    tadpole_hint(finding, attempt.is_complete())
  }
}

fn tadpole_hint(finding: Finding, is_complete: Bool) -> HintWords {
  // No wall could hold water any higher, so the player is never sent to build one.
  proved require finding.height + finding.wanted <= tallest

  needs = "This tadpole needs the water to stand at {finding.height + finding.wanted}"
  lowest = lowest_escape(finding, is_complete)
  match finding.outcome() {
    :leaks => HintWords {
      title: "A leak",
      sentence: "{needs}, but it escapes at {finding.escape.barrier}.",
    }
    :met => HintWords {
      title: if is_complete { "Just right" } else { "Right so far" },
      sentence: "{needs}, and {lowest}.",
    }
    :too_deep => HintWords {
      title: if is_complete { "Too deep" } else { "Too deep so far" },
      sentence: "{needs}, but {lowest}.",
    }
  }
}

fn dry_mark_hint(finding: Finding, is_complete: Bool) -> HintWords {
  if finding.outcome() == :met {
    return HintWords {
      title: "It drains",
      sentence: "Nothing on this route is taller than {finding.height}, so the leaf stays dry.",
    }
  }

  HintWords {
    title: if is_complete { "Under water" } else { "Under water so far" },
    sentence: "To stay dry, this leaf needs a way out at {finding.height}, but {lowest_escape(finding, is_complete)}.",
  }
}

// While some cells are bare, one of them could still open a lower way out.
fn lowest_escape(finding: Finding, is_complete: Bool) -> Text {
  "its lowest escape {if is_complete { "is" } else { "so far is" }} at {finding.escape.barrier}"
}
