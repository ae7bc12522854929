// The plants of the trail, in the order they're meant to be played. `puzzle.from_picture` says how
// to read a picture.

pub data Stop { title: Text, lesson: Text, picture: Text }

pub const stops: List<Stop> = [
  Stop {
    title: "First cup",
    lesson: "Rain fills a hollow until it spills over the lowest leaf around it. This tadpole sits on a leaf 1 high and needs water 2 deep, so its pool has to stand at 3.",
    picture: """
        6!  3
      3   1!? 5!
        4!  3
      """,
  },
  Stop {
    title: "Mind the gap",
    lesson: "Each ring has to use all of its supply, even a leaf that's too low to hold anything. Put that one where no pool can reach it.",
    picture: """
          5!  3   4!
        4!  5!  1!? 3
      1   4!  2!? 4!  5!
        3!  6!  5!  2!
          5!  4!  6!
      """,
  },
  Stop {
    title: "One pool, one level",
    lesson: "Wet cells that touch share one surface. So within a pool, the deeper the tadpole, the lower its leaf.",
    picture: """
          5!  4!  6!
        6!  1?  2?  5!
      3!  5   3!? 6!  2!
        4!  5!  3?  5!
          2!  6!  5!
      """,
  },
  Stop {
    title: "The spillway",
    lesson: "A dry mark shows where rain drains away. A pool can overflow across one, and run on to a low leaf on the rim.",
    picture: """
          5!  4   4
        6!  5   1?  5!
      5!  4!  2!? 4!  6!
        5!  3?  5!  4!
          2   6!  5!
      """,
  },
  Stop {
    title: "Two terraces",
    lesson: "Pools that don't touch can stand at different levels. The leaves between them have to hold back the higher one.",
    picture: """
          5!  4!  6!
        4!  1?  1?  4!
      5!  2?  3!? 6   2!
        5!  3!? 1?  2!
          6!  4!  3
      """,
  },
  Stop {
    title: "Counting leaves",
    lesson: "Count the cells of the rim that have to be tall. If they use up the tall leaves, you know where the low ones go.",
    picture: """
          1   1   2!
        4!  3?  3?  4!
      5   1?  5!  2?  6!
        5   1?  2?  6!
          5   5   6!
      """,
  },
  Stop {
    title: "The back door",
    lesson: "A pool needs a way out at just its own level. If only one cell could be that way out, it is.",
    picture: """
          6   4!  5!
        6   2?  2?  6
      6   1?  3!? 3?  2
        6   2?  6!  1!
          6   4!  4!
      """,
  },
  Stop {
    title: "Upstairs, downstairs",
    lesson: "One pool can overflow into another. The lower one's level is still set by its own way out.",
    picture: """
          5   6!  5
        5   1?  2?  5
      1   5   4!? 5   4!
        3!  1?  1?  3!
          3!  2   4!
      """,
  },
  Stop {
    title: "The moat",
    lesson: "There's little rooted here. Begin with the inner ring's supply, and ask which leaves the tadpoles could sit on.",
    picture: """
          6!  4   4
        4   1?  2?  4
      5!  1?  4!  3?  1!
        4   2?  3?  2
          4   6!  2
      """,
  },
  Stop {
    title: "A wider rosette",
    lesson: "There's a third ring now, with a supply of its own. Start where a tadpole is next to a rooted leaf.",
    picture: """
            3!  2!  1!  4!
          4!  1?  5   2!? 6
        3!  1?  1?  1?  1?  5!
      1!  5   4!  1!? 2?  5   1!
        4!  2?  3?  1   5   5!
          5!  4!  5   4!  4!
            1!  3!  3!  6
      """,
  },
  Stop {
    title: "Empty pools",
    lesson: "A cell with no clue may be wet or dry. Not every pool has a tadpole in each of its cells.",
    picture: """
            6   4!  5!  5!
          4!  1   3?  3?  6!
        5!  1?  5   3!? 1?  4!
      5!  3   3!? 6!  1?  1?  3!
        5!  1?  1?  1?  1   3!
          5!  5!  2!? 1?  2
            3!  5!  4!  2
      """,
  },
  Stop {
    title: "The long way round",
    lesson: "Water doesn't mind how far it goes. It takes the lowest way out, even from the far side of the plant.",
    picture: """
            5!  5!  6!  4!
          6!  1?  1?  3?  4
        6!  2   2?  5   2!? 6!
      4   1?  2?  3!  5   3?  2
        6!  2?  6!  5?  1?  5!
          6!  6   2?  6   2
            5!  6   6   5!
      """,
  },
  Stop {
    title: "Three nurseries",
    lesson: "Take one pool at a time. Each leaf that you settle is one fewer for the others to choose from.",
    picture: """
            2!  2!  1   6!
          6   4   2!  3   2
        4!  3?  4   1?  1?  2
      6   2?  1?  5!  1   1?  3!
        6   6!  4   3?  4!  6!
          6   2?  2?  1?  5!
            4!  6   6   5!
      """,
  },
  Stop {
    title: "Cloud forest",
    lesson: "A dry mark next to a pool is at least as tall as that pool's surface.",
    picture: """
            1!  1!  6!  5
          4!  3?  3?  2?  4!
        3!  2?  1?  5?  6?  6!
      4!  4!  2?  4!? 1   2?  6!
        5   6   5   3?  1   6!
          6!  1?  6?  2?  5
            6!  4   5   5
      """,
  },
  Stop {
    title: "The canopy",
    lesson: "This is the top of the trail, and it takes everything that you've learned on the way up.",
    picture: """
            3   6   6   6
          5!  6!  2?  2?  6
        4!  1?  5   1?  1   5!
      6!  2?  4!? 4!? 5   5   1!
        1   6!  1   1?  2?  3
          5!  1   5?  1?  3
            6!  4!  4!  6!
      """,
  },
]
