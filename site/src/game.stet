// The plant that's being played, and the weather on it.
import router
import extra/undo
import ./rules/attempt { Attempt }
import ./rules/findings { findings, is_solved }
import ./rules/plants { Plant }
import ./rules/rosette { Cell }
import ./rules/routes { Height }
import ./rules/water

const shower_length = 2.5s

// It's only ever wet while the attempt is complete, since any change to the leaves dries it.
pub type Weather = dry | raining | settled

pub var plant = plant_in_address()
pub var attempt = Attempt(@plant.puzzle())
pub var weather = Weather.dry
var history = undo.History<Attempt>.new()

pub live rosette = @attempt.puzzle.rosette
pub live can_undo = @history.can_undo()
pub live can_redo = @history.can_redo()
pub live is_untouched = @attempt == Attempt(@attempt.puzzle)
pub live found = findings(@attempt)
pub live is_won = @weather == :settled and is_solved(@attempt)

pub live depths = if @weather == :dry {
  List.filled(@rosette.cell_count, 0)
} else {
  water.depths(@rosette, @attempt.leaves)
}

// The player isn't told how a clue has turned out until the rain is over.
pub live outcomes =
  @found.map(finding => if @weather == :settled { finding?.outcome() } else { none })

pub fn plant_in_address() -> Plant {
  plants.from_name(router.query("plant") else "") else :on_trail(1)
}

pub fn open(chosen: Plant) {
  dry_off()
  @history.clear()
  @plant = chosen
  @attempt = Attempt(chosen.puzzle())
}

pub fn place(cell: Cell, height: Height) {
  var next = @attempt
  next.place(cell, height)
  move_on_to(next)
}

pub fn lift(cell: Cell) {
  var next = @attempt
  next.lift(cell)
  move_on_to(next)
}

pub fn clear() { move_on_to(Attempt(@attempt.puzzle)) }

pub fn step_back() {
  if @history.undo(edit @attempt) { dry_off() }
}

pub fn step_forward() {
  if @history.redo(edit @attempt) { dry_off() }
}

fn move_on_to(take next: Attempt) {
  if next == @attempt { return }
  dry_off()
  @history.record(@attempt)
  @attempt = next
}

fn dry_off() {
  rain.stop()
  @weather = :dry
}

pub action rain() {
  skip if running

  if not @attempt.is_complete() { return }
  @weather = :raining
  await sleep(shower_length)
  @weather = :settled
}
