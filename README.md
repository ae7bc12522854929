# Pools for the Tadpoles

Bromeliads hold rain among their leaves, and some frogs raise their tadpoles there. In this puzzle you give each bare cell of a bromeliad a leaf, so that the rain collects to just the depths that the tadpoles need. There's a trail of fifteen plants that teaches the game, a plant of the day, and as many wild ones as you care to grow.

## How water finds its level

A plant is a hexagon of cells, in rings around a middle cell, the *heart*. The outermost ring is the *rim*. Each leaf has a height from 1 to 6, and each ring has its own *supply* of leaves, which it has to use exactly. A leaf whose number is on a dark disk is *rooted*, and can't be moved.

Water leaves by a *route*, which is a chain of touching cells that ends on the rim. To get out that way it has to rise to the route's tallest leaf, its *barrier*. A cell's *level* is the lowest barrier of any route from it, and its *depth* is that level minus its height. So a leaf of 1 whose lowest way out crosses a 3 lies under water 2 deep, and the rim is always dry.

Some cells have a *clue*. A tadpole's number is the depth that it needs, and a dry mark needs none. A cell with no clue may be wet or dry. You win, or *raise*, a plant when the rain meets all its clues.

## Run it, and raise a plant

It's a web page written in Stet, whose pages are experimental. It has only been tried in Chromium.

    stet run --watch

1. Open http://127.0.0.1:8080/?plant=1. You see "First cup", whose tadpole sits on a leaf of 1 and needs depth 2. Three cells of the rim are bare, and the supply has one stack, of three 3s.
2. Click the stack, and then a bare cell, which gets a 3. Do the same for the other two. The button that said "3 leaves to place" now says "Let it rain".
3. Press it. The heart fills 2 deep, and the page says "Every pool is just right" and "1 tadpole has a home." **Next plant** goes on along the trail.

`stet test` runs the tests, which need Node 22.15 or later, and Chromium. `stet prove` proves the claims, and `stet release` writes the site to site/dist.

## The rules of play

### Moves

Choose a leaf and a cell in either order. With keys, the arrows choose a cell and 1 to 6 give it a leaf. The cell has to come first, since an arrow puts down a leaf that's in hand. **Take back** returns the chosen cell's leaf to the supply. **Ask the frog** takes back one wrong leaf, or else places a right one.

Any change to the leaves or marks is a *move*, including Undo, Redo and Start over.

### Dragging

- Drag a leaf from a stack to place it, even with Pencil on. Drag one leaf onto another to swap them, or off the plant to take it back.
- A dropped leaf goes to the cell that a click there would choose. On a wall, or just outside the rim, it goes to the nearest.
- A drag changes only the cells where it starts and ends, and never a mark.
- With a mouse, a drag from an empty stack is refused, whether or not Pencil is on. One from a bare or rooted cell counts as a click there, unless that would mark it. A finger scrolls the page from all those places.
- A swipe can't be told from a drag, so one finger that starts on a movable leaf drags it, and doesn't scroll.
- A pinch zooms wherever it starts. Two fingers never move a leaf or change a mark.
- A second finger, Escape or a move ends a drag, and its leaf stays where it was.

### Pencil marks

While **Pencil** (P) is on, giving a bare cell a height adds or removes that mark. Marks mean "one of these", and only you change them. The supply, hints, the frog and the rain ignore them.

- A cell can be marked with any height that its ring was given, even with none left. Take back on a bare cell rubs its marks out.
- A leaf covers its cell's marks, and they stay in that cell when the leaf is moved.
- A cell that was chosen first stays chosen, so that more marks can follow. A height that was chosen first is put down after one mark, as a leaf is.
- Pencil stays as it is when you go to another plant, and is off after a reload.

### Place marks

**Place marks** (M) gives each bare cell that has just one mark a leaf of that height, right or wrong, as one move. It leaves the marks, the Pencil switch and what's chosen as they are, and doesn't start the rain.

- If the marks ask for more leaves than a ring has left, the lowest-numbered of those cells get them, counting clockwise from the top. The rest stay bare, and the notice says how many. A press that places nothing isn't a move.
- The button is disabled only while no bare cell has just one mark. It's beside the Pencil switch, and both are hidden with the supply while the plant is wet.

### Notices

A notice is about the last move, made or refused. It says why a move was refused, or what the frog or Place marks did. A leaf that's dragged off the plant gets one too, by finger or mouse, but a swap and Take back don't.

It goes for good at the next move, or when something is chosen or Escape is pressed. It outlasts Hint, Show a step and the Pencil switch.

### Rain

**Let it rain** fills any complete attempt, right or wrong, and any move dries it again. A stream shows only the shortest of the lowest ways out from each wet cell, so the first plant has three leaves of 3 and one stream. Streams have no outline, so in water that's 1 deep only their white flecks show.

### Hints

**Hint** traces a clue's lowest escape over the rim, from above and from the side, and follows the leaves as you change them. Its route crosses only leaves that are in place. So while some cells are bare a leak is certain, but "right" and "too deep" are marked "so far".

Water can't stand above 6. If a tadpole's leaf and depth add up to more, its hint blames the leaf, with or without a way out. Its route, side view, cross and place among the hints are still those of a leak, or of a clue with no way out yet, so the side view can say "needs 7".

### Steps

**Show a step** (S) explains one deduction, or points out a mistake. Nothing changes until **Do it**, which is one move. You're shown the first of these that there is:

1. It names a wrong leaf, or else a bare cell whose marks leave out its right height. Only these rest on the answer, and they don't give it away.
2. At the chosen cell, it gives the last height left, or else the single reason that rules out most.
3. Elsewhere, it gives a cell's last height, or else a single reason that places a leaf, or else any single reason.
4. It gives the shortest chain of reasons that it finds.
5. It says that it's time to let it rain.

A single reason is one of these: the ring's leaves are used up or needed by marked cells, a pool reaches the cell, water would leak from or across it, a neighbor limits its water, it has no way out, it's another cell's only way out, or water would stand above 6. A pool or a leak may cross several cells and still be one reason.

Do it leaves the marks under a leaf that it places. It removes a mark of a height that has run out only when the step's reason covers it.

A hint and a step replace each other. Any move, Escape or the rain closes a step. Choosing another cell doesn't, and a step never changes which cell is chosen.

### Plants and saving

Each move saves your leaves and marks in the browser, and other tabs follow it. The undo history isn't saved. If the save can't be read, every plant starts afresh with no warning. The address names the plant, so you can send it to a friend.

**Plants** lists the unfinished wild plants after the buttons that grow one, and has no heading for them if there are none.

- A wild plant, today's included, is listed from its first move until it's raised, and never again. Looking at it doesn't list it, and Start over doesn't take it off.
- Each entry gives the size, the seed and the number of leaves to place, and opens the plant as it was left.
- The plant with the latest move comes first, and any that an older version saved come after those moved since.

### Small windows

The top of site/layouts.css lists the layouts, and the exact sizes at which each applies.

- A notice is under the buttons, or in a small window at the foot of the plant.
- Whenever a hint opens or moves to another clue, the page scrolls just enough to show its title, its sentence and a way to the next hint with every cell. In a small window those come first in the panel, with a Next button of their own. The side view stays under the buttons, and may need scrolling to.
- A step's words are placed and scrolled to in the same way. In a low, narrow window they're in smaller type, and a chain that's still too long scrolls in its own box.
- In a narrow window under about 370 pixels high, there isn't always room for both words and plant. The plant keeps a size that can be played, and its top goes out of view.
- In a narrow window over 512 pixels high, a trail plant's title and lesson go above the plant, and a complete, dry plant has its buttons before its empty stacks. When a move completes it or it's opened, the page scrolls just enough to show Let it rain with every cell. If both don't fit, the cells win.
- In a window under 368 pixels wide, Pencil's label goes under its switch and the prompt is in smaller type, so that no stack moves down.

## What's proved

These hold for every plant and every arrangement of its leaves. The claims are in site/src/rules, where routes.stet and answers.stet define their terms, and the one about a hint's words is in site/src/wording.stet. No claim says what the page draws, or that a button calls the right rule. Most say that a result is right, and not that there always is one.

The plant and its water:

- **The plant is a hexagon.** Its cells lie in whole rings around the heart, and two touch just when they share a side. The rim is the cells that have fewer than six neighbors.
- **Levels and depths are as described above,** and the search for the lowest route always ends.
- **A reported leak has a real escape route.** It starts at the tadpole, crosses only leaves that are in place, and no route over those is lower. However the bare cells are filled in, that tadpole is left short of water.
- **A clue is judged by its true level** over the leaves in place. It leaks if that's below what it needs, is too deep if it's above, and is otherwise met.
- **A stream that runs from a pool after the rain is a real way out.** It starts under water, goes onto a dry leaf, and reaches the rim over no leaf above that pool's surface.
- **An attempt counts as solved just when it's complete and meets every clue.**
- **Every plant has just one answer,** on the trail or from any seed. Only one way to place its supply meets its clues.

Leaves and marks:

- **Each ring uses exactly its supply.** No ring ever has more leaves of a height than it was given, and a complete attempt has none to spare. A rooted leaf never moves. Placing, taking back or swapping a leaf is refused only if it would break one of these rules or swap between rings, and it then changes nothing.
- **The stacks on offer are that same supply.** A ring has one stack for each height that it was given, and its count is the number given less the number placed. The heart has no stack, and is always rooted, since a ring of one leaves nothing to decide.
- **Moving a leaf changes no mark, and marking changes no leaf.** Marking a height changes just that mark, and is refused just when the cell has a leaf or its ring was given no such height.
- **Place marks fills just the cells described above,** and changes no mark or other leaf. Its counts of leaves placed and of cells that went without are right.

Help:

- **A hint is titled "Too tall a leaf" just when the tadpole's leaf and depth add up to more than 6.** The hints that say where a tadpole's water has to stand are given only if that's 6 or lower.
- **The frog is right.** A leaf that she takes back doesn't belong in that cell, and one that she places does. Her move is never refused, and she has none just when the attempt is solved.
- **A step points out mistakes first.** It names a wrong leaf just when there is one. Marks that it calls wrong do leave out the right height, and nothing is deduced while a bare cell has such marks. It says to let it rain only when every leaf is right.
- **A step's deduction never rules out the right leaf.** What each of its reasons concludes follows from the clues, the supply, and your leaves and marks. The cells, levels and counts that a reason cites are checked on every call.
- **Steps can't go on for ever.** Do it is never refused, and changes only the step's own cell. That cell has its right leaf after at most nine steps there, unless you change it in between.

Saving:

- **A saved attempt comes back with every leaf and mark where it was.** Saving never takes away a win, recording a win changes no leaf or mark, and neither changes what's saved under another plant's name.
- **The Unfinished list has just the wild plants that are saved and not raised.** Each one's name leads back to it, and its number of leaves to place is its number of bare cells.

## What's only tested

Behind the page:

- **A wild plant gets grown at all,** has tadpoles and leaves to place, and can be finished by the solver, which never guesses. A separate search finds one answer each for the whole trail and 77 wild plants.
- **A name goes on leading to the same plant.** rules/record.txt has the whole trail and 65 wild plants, four of which are also grown by the page itself. A change that spared all of those wouldn't be noticed.
- **There's always a step to show.** Steps finish all 80 plants on record, from the start and from generated positions with mistakes in them. On generated plants they cross out all that the solver does.
- **Deductions come in the order given above,** and Do it keeps the marks under its leaf. A slow model checks that no reason from the supply or from a placed neighbor rules out more than the one shown.
- **Every pool has a stream.** A route never visits a cell twice, and never climbs out of a lower pool that it crosses.

On the page:

- **All that it does and says is only tested.** That covers the stacks, buttons, keys, dragging, Undo and Redo, and the sentences and numbers of hints, steps, prompts and notices. It also covers when it saves, the trip to the browser's storage and back, the Unfinished list's order, and that only a right answer raises a plant.
- **Two fingers change nothing and a pinch zooms,** from each pair of seven kinds of place. Touch has only been emulated.
- **Things fit in the window.** The plant is large enough to play from 320 by 240 up. A notice, a hint's words, and a step with its Do it are in view with the plant in eight sizes of window. At 375 by 667, so are each lesson of the trail and Place marks. So is Let it rain, when any trail plant or two wild ones are opened complete, and after each kind of move that completes plant 2 or 15.
- **The canvas shows what it should,** as read back from the pixels of a few plants:
  - Every height and depth is read by its shape on all three sizes of plant. Every "dry", tick and cross is read by its shape too, and no mark or height is partly hidden.
  - A hint's arrow takes every step of its route and no other, on routes of up to eleven cells, and one arrow's head is seen to point away from the plant. Streams are read in the same way, except in water that's 1 deep.
  - Rows of up to five pencil marks are read beside clues and behind tall leaves, and one row at 375 by 667.
  - Pools, leaves, tags, ticks, crosses, rings and a step's outlines have their colors.

The reader of digits and of "dry" has been tried with DejaVu Sans and Liberation Sans. If your system's font gives question marks, adjust the specimens in reading.tests.

The frog's picture, the falling rain, the rings' edges and a row of six marks have only been checked by eye. No test times a step. The code for the sounds runs in the tests, but nobody has listened to it.

## The code

| In site/src | What it has |
|-|-|
| rules/ | The rosette, water, puzzles, attempts, the solver and the nursery. soundness.stet is the solver's proof. For a step, outlook.stet has what's on show, search.stet proposes reasons, reasons.stet checks them and steps.stet chooses one, and validity.stet and step_proofs.stet are their proofs. There are no vars or views here. |
| picture/ | Painting one frame of the canvas from a `Scene` |
| game, hand, hint, step, notice, drag | The page's state, and the moves that change it |
| painter | The loop that turns that state into scenes |
| arrangement | The parts of a layout that depend on the plant |
| playing.tests, screens.tests, rules/samples.tests | The tests' shared steps, checks of what's in view, and sample plants |
| the rest | The views, each with its style sheet, and the keys, words and sounds |

A wild plant is named by its seed. So a change to nursery.stet, deduction.stet, the choice among equal routes or Stet's `random` changes what old links lead to. rules/record.txt is there to catch that, so don't rewrite it to make a test pass.

The page uses Stet's look, icons, dialog, tooltips, shortcuts and undo. It leaves out extra/sortable, which reorders a list, since leaves are dropped on fixed cells of a canvas. It leaves out toasts, since a refusal belongs where it covers neither a cell nor the supply. It leaves out extra/data_table, since the unfinished plants are buttons in one order, with nothing to sort or filter.
