// The plant that's being played, and the weather on it.
import router
import storage
import extra/undo as undo_history
import ./drag
import ./notice
import ./rules/attempt { Attempt }
import ./rules/findings { findings, is_solved }
import ./rules/overflow
import ./rules/plants { Plant }
import ./rules/progress { Progress }
import ./rules/rosette { Cell }
import ./rules/routes { Height }
import ./rules/steps { Step }
import ./rules/water
import ./sound
import ./step

const shower_length = 2.5s

// It's only ever wet while the attempt is complete, since any change to the leaves dries it.
pub type Weather = dry | raining | settled

live saved = storage.slot("progress", Progress {}, on.outside_change: catch_up())
pub live progress = @saved.value

pub var plant = plant_in_address()
pub var attempt = @progress.resume(@plant, @plant.puzzle())
pub var weather = weather_on_arrival()
var history = undo_history.History<Attempt>.new()

pub live rosette = @attempt.puzzle.rosette
pub live can_undo = @history.can_undo()
pub live can_redo = @history.can_redo()
pub live is_untouched = @attempt == Attempt(@attempt.puzzle)
pub live found = findings(@attempt)
pub live is_won = @weather == :settled and is_solved(@attempt)

pub live depths = if @weather == :dry {
  List.filled(@rosette.cell_count, 0)
} else {
  water.depths(@rosette, @attempt.leaves)
}

pub live overflows: List<List<Cell>> = if @weather == :dry {
  []
} else {
  overflow.overflows(@rosette, @attempt.leaves)
}

// The player isn't told how a clue has turned out until the rain is over.
pub live outcomes =
  @found.map(finding => if @weather == :settled { finding?.outcome() } else { none })

// An address that names no plant leads to wherever the player has got to on the trail.
pub fn plant_in_address() -> Plant {
  plants.from_name(router.query("plant") else "") else @progress.next_on_trail() else :on_trail(1)
}

pub fn open(chosen: Plant) {
  @plant = chosen
  take_up(@progress.resume(chosen, chosen.puzzle()))
}

// Another tab may have changed this plant's leaves or marks.
fn catch_up() {
  latest = @progress.resume(@plant, @attempt.puzzle)
  if latest != @attempt { take_up(latest) }
}

fn take_up(take resumed: Attempt) {
  end_what_lasts_until_a_move()
  @history.clear()
  @attempt = resumed
  @weather = weather_on_arrival()
}

// A plant that was left with its tadpoles in it still has its pools.
fn weather_on_arrival() -> Weather {
  if @progress.is_raised(@plant) and is_solved(@attempt) { :settled } else { :dry }
}

pub fn is_movable(cell: Cell) -> Bool {
  @attempt.leaves.get(cell) is some(some(_)) and not @attempt.puzzle.is_rooted[cell]
}

pub fn place(cell: Cell, height: Height) {
  var next = @attempt
  next.place(cell, height)
  sound.leaf(height)
  move_on_to(next)
}

pub fn lift(cell: Cell) {
  var next = @attempt
  next.lift(cell)
  move_on_to(next)
}

pub fn take_back(cell: Cell) {
  var next = @attempt
  next.take_back(cell)
  move_on_to(next)
}

pub fn toggle_mark(cell: Cell, height: Height) {
  var next = @attempt
  next.toggle_mark(cell, height)
  move_on_to(next)
}

// Returns how many leaves it placed.
pub fn place_marks() -> Int {
  var next = @attempt
  placed = next.place_marks()
  if placed.last() is some(height) { sound.leaf(height) }
  move_on_to(next)
  placed.size
}

pub fn swap(a: Cell, b: Cell) {
  var next = @attempt
  next.swap(a, b)
  move_on_to(next)
}

pub fn make(shown: Step) {
  var next = @attempt
  shown.make(edit next) catch _ { panic("a step is never refused") }
  if shown.leaf() is some(height) { sound.leaf(height) }
  move_on_to(next)
}

pub fn clear() { move_on_to(Attempt(@attempt.puzzle)) }

pub fn undo() {
  if @history.undo(edit @attempt) { after_move() }
}

pub fn redo() {
  if @history.redo(edit @attempt) { after_move() }
}

fn move_on_to(take next: Attempt) {
  if next == @attempt { return }
  @history.record(@attempt)
  @attempt = next
  after_move()
}

fn after_move() {
  end_what_lasts_until_a_move()
  (played, latest) = (@plant, @attempt)
  @saved.change(it => it.keep(played, latest))
}

// Each of these is about the leaves and marks as they were. So any change to those ends it for
// good, whether that comes from a move, Undo, Redo, another tab or going to another plant.
fn end_what_lasts_until_a_move() {
  rain.stop()
  @weather = :dry
  notice.clear()
  step.close()
  drag.cancel()
}

pub action rain() {
  skip if running

  if not @attempt.is_complete() { return }
  @weather = :raining
  await sleep(shower_length)
  @weather = :settled
  if not @is_won { return }
  played = @plant
  @saved.change(it => it.mark_raised(played))
  sound.frog_song()
}

task patter {
  run while @weather == :raining

  loop {
    sound.raindrop()
    await sleep(Duration.from_ms(30 + Random.below(90)))
  }
}
