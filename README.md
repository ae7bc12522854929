# Pools for the Tadpoles

A puzzle of leaves and rain. Give each bare cell of a bromeliad a leaf from its ring's supply, so that the rain collects to just the depths that the tadpoles need. There's a trail of fifteen plants that teaches the game, a plant of the day, and as many wild ones as you care to grow.

It's a web page written in Stet, whose pages are experimental. It has only been tried in Chromium.

    stet run --watch    # serves it at http://127.0.0.1:8080
    stet test           # runs the tests, which need Node 22.15 or later, and Chromium
    stet prove          # proves the claims
    stet release        # writes the site to site/dist

## How to play

- Choose a leaf and a cell in either order, or drag. Drag one leaf onto another to swap them, or off the plant to take it back. The arrow keys and 1 to 6 work too.
- A tadpole's number is the depth that it needs, and a dry mark needs none. A cell with no clue may be wet or dry. A leaf whose number is on a dark disk is rooted.
- **Hint** traces a clue's lowest escape over the rim, from above and from the side, and follows the leaves as you change them.
- **Let it rain** fills any complete attempt, right or wrong. Changing a leaf dries the plant again.
- **Ask the frog** takes back one wrong leaf, or else places a right one.

Your leaves are saved in the browser. The address names the plant, so you can send it to a friend.

## The rules, and what's proved

These are proved for every plant and every arrangement. The claims are in site/src/rules, and routes.stet defines their terms.

- **A cell's level is the lowest barrier on any route out, and its depth is that level minus its height.** A route is a chain of touching cells that ends on the rim, and its barrier is its tallest leaf. The search for it always ends.
- **Each ring uses exactly its supply.** No ring ever has more leaves of a height than it was given, and a complete attempt has none to spare. A rooted leaf never moves. A move is refused only if it would break one of these rules or swap leaves between rings, and it then changes nothing.
- **A reported leak has a real escape route.** It starts at the tadpole, crosses only leaves that are in place, and no route over those is lower. However the bare cells are filled in, that tadpole is left short of water.
- **An attempt counts as solved just when it's complete and meets every clue.**
- **Every puzzle has an arrangement that meets its clues.**

## What's only tested

- That the table of cells makes a hexagon, with six neighbors for each cell inside the rim. The proofs take their routes from that table.
- That a puzzle has just one answer, which needs no guessing. The trail and each wild plant have to pass a solver that only deduces. That solver is tested on random plants, and compared with trying every arrangement on some of the smaller ones. The frog's advice relies on this.
- That a route never visits a cell twice, and never climbs out of a lower pool that it crosses.
- All that the page does and shows: the supply's stacks, the hints' words and routes, dragging, keys, undo and saving. The tests read pools, leaves, marks and a leak's arrow back from the canvas's pixels.

The digits on the canvas, the frog and the falling rain have only been checked by eye. The code for the sounds runs in the tests, but nobody has listened to it.

## Decisions

- The brief doesn't say what a hint means while some cells are bare. Here a route crosses only leaves that are in place, so a leak is certain, while "right" and "too deep" are marked "so far".
- Heights run from 1 to 6. The heart is always rooted, since a ring of one leaves nothing to decide.
- A wild plant is named by its seed, so changing nursery.stet, deduction.stet or the choice among equal routes changes what old links lead to.
- The page uses Stet's look, icons, dialog, tooltips, shortcuts and undo. It leaves out extra/sortable, which reorders a list, since leaves are dropped on fixed cells of a canvas. It leaves out toasts, since a refusal belongs beside the supply, where it doesn't cover the plant.

## The code

| In site/src | What it has |
|-|-|
| rules/ | The rosette, water, puzzles, attempts, the solver and the nursery. There are no vars or views here. |
| picture/ | Painting one frame of the canvas from a `Scene` |
| game, hand, hint, drag | The page's state, and the moves that change it |
| painter | The loop that turns that state into scenes |
| the rest | The views, each with its style sheet, and the keys, words and sounds |
