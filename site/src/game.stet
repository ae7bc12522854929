// The plant that's being played.
import router
import ./rules/attempt { Attempt }
import ./rules/plants { Plant }
import ./rules/rosette { Cell }
import ./rules/routes { Height }

pub var plant = plant_in_address()
pub var attempt = Attempt(@plant.puzzle())

pub live rosette = @attempt.puzzle.rosette

pub fn plant_in_address() -> Plant {
  plants.from_name(router.query("plant") else "") else :on_trail(1)
}

pub fn open(chosen: Plant) {
  @plant = chosen
  @attempt = Attempt(chosen.puzzle())
}

pub fn place(cell: Cell, height: Height) { @attempt.place(cell, height) }

pub fn lift(cell: Cell) { @attempt.lift(cell) }
