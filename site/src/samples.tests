// Plants that several files' tests share.
import ./puzzle { Puzzle, from_picture }

// A pool stands at level 3 in the heart and cell 1, and spills by cells 4 and 14. Cell 4 has a dry
// mark. The supplies are 2 for the heart; 1, 3 and 5 for the inner ring; and 2, 4 and 4 for the
// rim.
pub fn pond() -> Puzzle {
  picture = """
        5!  4   4
      6!  5   1?  5!
    5!  4!  2?  4!  6!
      5!  3?  5!  4!
        2   6!  5!
    """
  from_picture(picture) else panic("the picture is a plant")
}
