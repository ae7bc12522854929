// The words for a step. Each link of a chain is put in the numbers that its reason was checked
// with.
import ./rules/attempt { Attempt, Stack }
import ./rules/outlook { Outlook }
import ./rules/reasons { Inflow, Link, Outflow }
import ./rules/rosette { Cell, ring_of }
import ./rules/routes { Height, tallest }
import ./rules/steps { Step }
import ./wording { cell_name, joined, listed, ring_name }

pub fn title(step: Step) -> Text {
  match step {
    :wrong_leaf(_) => "A wrong leaf"
    :wrong_marks(_) => "Wrong marks"
    :last_height(_, height) => "It's a {height}"
    :deduced(deduction) => "Not {listed(deduction.ruled_out, "or")}"
    :rain => "Every leaf is right"
  }
}

// There's one for each link of a chain, and otherwise just one.
pub fn paragraphs(attempt: Attempt, step: Step) -> List<Text> {
  teller = Teller { outlook: Outlook(attempt), subject: step.cell() }
  match step {
    :wrong_leaf(cell) => ["The leaf at {teller.name(cell)} doesn't belong there."]
    :wrong_marks(cell) => ["The marks at {teller.name(cell)} leave out its right height."]
    :last_height(cell, height) => if attempt.marks[cell].is_empty() {
      ["That's all that {teller.ring(cell)} has left, so {teller.name(cell)} gets a {height}."]
    } else {
      ["Your marks leave {teller.name(cell)} nothing but a {height}."]
    }
    :deduced(deduction) => {
      var told = deduction.links.map(link => teller.link(link))
      if deduction.links.count(link => link.cell == deduction.cell) > 1 {
        told[told.size
          - 1] += " On a {listed(deduction.ruled_out, "or")}, no one level fits all that."
      }

      told[told.size - 1] += " That leaves {listed(deduction.remaining, "or")}."
      told
    }
    :rain => ["Now let it rain."]
  }
}

// The cells that the picture outlines, for someone who can't see it.
pub fn describe_grounds(attempt: Attempt, grounds: [Cell]) -> Text {
  "This rests on {joined(grounds.map(cell => cell_name(attempt.puzzle.rosette, cell)), "and")}."
}

// The step's own cell is named in its heading, so the sentences call it "here".
data Teller { outlook: Outlook, subject: Cell? }

type Kind = tadpole(depth: Int) | dry_mark | rim | plain

fn Teller.kind(self, cell: Cell) -> Kind {
  if @outlook.rosette.is_on_rim(cell) { return :rim }
  depth = @outlook.depths[cell] else return :plain
  if depth == 0 { :dry_mark } else { :tadpole(depth) }
}

fn Teller.name(self, cell: Cell) -> Text {
  if cell == 0 { "the heart" } else { cell_name(@outlook.rosette, cell) }
}

fn Teller.names(self, cells: [Cell]) -> Text {
  if cells.size > 3 { return "{cells.size} outlined cells" }
  joined(cells.map(cell => @name(cell)), "and")
}

fn Teller.ring(self, cell: Cell) -> Text {
  "the {ring_name(@outlook.rosette, ring_of(cell)).lower_ascii()}"
}

fn Teller.at(self, cell: Cell) -> Text {
  if cell == @subject { "here" } else { "at {@name(cell)}" }
}

fn Teller.link(self, link: Link) -> Text {
  (cell, at) = (link.cell, @at(link.cell))
  said = match link.reason {
    :above_tallest => "Water can't stand above {tallest}, since no leaf is taller."
    :spoken_for(stacks, takers) => @supply(cell, stacks, takers)
    :pool(inflow) => "{@pool(inflow)} {@meets_pool(cell, inflow)}"
    :drain(outflow) =>
      "Water {at} can't stand above {outflow.ceiling}. It would leak {@way_out(outflow)}."
    :leak(inflow, outflow) => "{@pool(inflow)} With a leaf lower than {inflow.lowest} {at}, it would leak {@way_out(outflow)}."
    :beside(neighbor, wall, levels) => "The leaf at {@name(neighbor)} is dry and no taller than {wall}, or under water at {listed(levels, "or")}. So water {at} can't be above {wall}, except in that pool."
    :shut_in(basin) => "Water {at} has no way out at {basin.level} or lower, since every route meets a higher leaf or pool. {@is_above(cell, basin.level)}"
    :only_way(source, basin) => "{@drainer(source)} needs a way out at {basin.level} or lower, and would have none if the {@top(cell)} {at} were above {basin.level}. Every other route meets a higher leaf or pool."
  }

  if @kind(cell) is :tadpole(depth) and link.reason is not :spoken_for(_, _) {
    "This tadpole needs depth {depth}. {said}"
  } else {
    said
  }
}

fn Teller.pool(self, inflow: Inflow) -> Text {
  last = inflow.route.size - 1
  spreads = if last == 0 {
    ""
  } else {
    ", and spreads over {@names(inflow.route[..last].reversed())}"
  }

  "The pool {@at(inflow.route[last])} has to stand at {listed(inflow.levels, "or")}{spreads}."
}

fn Teller.meets_pool(self, cell: Cell, inflow: Inflow) -> Text {
  match @kind(cell) {
    :tadpole(_) => "It touches this tadpole, so they share one surface."
    :rim => "It would leak here over any leaf lower than {inflow.lowest}."
    :dry_mark => "A dry leaf next to it can't be lower than {inflow.lowest}."
    :plain => if @outlook.heights(cell).all(height => height < inflow.lowest) {
      "So it covers the leaf {@at(cell)} too."
    } else {
      "So the leaf {@at(cell)} is in that pool, or at least {inflow.lowest} high."
    }
  }
}

fn Teller.way_out(self, outflow: Outflow) -> Text {
  last = outflow.route.size - 1
  across = if last == 0 { "" } else { "across {@names(outflow.route[..last])} and " }
  end = outflow.route[last]
  out = match @kind(end) {
    :rim => "over {@name(end)}"
    :dry_mark => "over the dry mark at {@name(end)}"
    :tadpole(_) => "into the pool at {@name(end)}"
    :plain => "by {@name(end)}"
  }

  "{across}{out}, which can't be higher than {outflow.ceiling}"
}

fn Teller.is_above(self, cell: Cell, level: Height) -> Text {
  match @kind(cell) {
    :tadpole(_) => "So this pool stands above {level}."
    :dry_mark | :rim => "So a leaf that low wouldn't stay dry."
    :plain => "So that leaf, or the water on it, is above {level}."
  }
}

fn Teller.top(self, cell: Cell) -> Text {
  match @kind(cell) {
    :tadpole(_) => "water"
    :dry_mark | :rim => "leaf"
    :plain => "leaf or water"
  }
}

fn Teller.drainer(self, cell: Cell) -> Text {
  match @kind(cell) {
    :tadpole(_) => "The pool {@at(cell)}"
    :dry_mark => "The dry mark {@at(cell)}"
    :rim | :plain => "Water {@at(cell)}"
  }
}

fn Teller.supply(self, cell: Cell, stacks: [Stack], takers: [Cell]) -> Text {
  spent = stacks.filter(stack => stack.left == 0).map(stack => stack.height)
  left = stacks.filter(stack => stack.left > 0).map(counted)
  var said = List<Text>()
  if not spent.is_empty() {
    said.push("There's no {listed(spent, "or")} left for {@ring(cell)}.")
  }

  if not takers.is_empty() {
    need = if takers.size == 1 { "it needs that" } else { "they need them all" }
    said.push(
      "The supply for {@ring(cell)} still has {joined(left, "and")}. Your marks leave {@names(takers)} nothing else, so {need}."
    )
  }

  said.join(" ")
}

// Such as "two 4s".
fn counted(stack: Stack) -> Text {
  count = ["one", "two", "three", "four", "five", "six"].get(stack.left - 1) else "{stack.left}"
  "{count} {stack.height}{if stack.left == 1 { "" } else { "s" }}"
}
