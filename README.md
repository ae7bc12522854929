# Pools for the Tadpoles

A puzzle of leaves and rain. Give each bare cell of a bromeliad a leaf from its ring's supply, so that the rain collects to just the depths that the tadpoles need. There's a trail of fifteen plants that teaches the game, a plant of the day, and as many wild ones as you care to grow.

It's a web page written in Stet, whose pages are experimental. It has only been tried in Chromium.

    stet run --watch    # serves it at http://127.0.0.1:8080
    stet test           # runs the tests, which need Node 22.15 or later, and Chromium
    stet prove          # proves the claims
    stet release        # writes the site to site/dist

## How to play

- Choose a leaf and a cell in either order, or drag. Drag one leaf onto another to swap them, or off the plant to take it back. The arrow keys and 1 to 6 work too.
- On a touch screen, a pinch zooms wherever it starts. Two fingers never move a leaf or change a mark, and a second finger ends a drag, with the leaf left where it was.
- A swipe can't be told from a drag, so one finger that starts on a movable leaf drags it, and doesn't scroll the page. If that takes the leaf off the plant, a notice says so, and Undo puts it back.
- A tadpole's number is the depth that it needs, and a dry mark needs none. A cell with no clue may be wet or dry. A leaf whose number is on a dark disk is rooted.
- **Pencil** (P) makes those same choices into marks, which mean "one of these". Take back on a bare cell rubs them out.
- **Place marks** (M) gives each bare cell that has just one mark a leaf of that height, as long as its ring has one left.
- **Show a step** (S) explains one deduction, or points out a mistake, and **Do it** makes that move.
- **Hint** traces a clue's lowest escape over the rim, from above and from the side, and follows the leaves as you change them.
- **Let it rain** fills any complete attempt, right or wrong. Changing a leaf dries the plant again.
- **Ask the frog** takes back one wrong leaf, or else places a right one.

Your leaves and marks are saved in the browser. The address names the plant, so you can send it to a friend. You win, or *raise*, a plant when the rain meets all its clues. **Plants** lists the wild ones that you've begun and haven't raised.

## The rules, and what's proved

These are proved for every plant and every arrangement of its leaves. The claims are in site/src/rules, where routes.stet and answers.stet define their terms, apart from those about a hint's words, which are in site/src/wording.stet. They have two limits:

- Those aside, they stop at the rules. None says what the page draws or puts into words, that a button calls the right rule with the right plant, or what Undo and Redo do.
- Most say that a result is right, and not that there always is one. That a wild plant gets grown, and that there's always a step to show, are only tested.

The plant and its water:

- **The plant is a hexagon.** Its cells lie in whole rings around a middle cell, the heart, and two touch just when they share a side. The rim is the cells that have fewer than six neighbors.
- **A cell's level is the lowest barrier on any route out, and its depth is that level minus its height.** A route is a chain of touching cells that ends on the rim, and its barrier is its tallest leaf. The search for the lowest route always ends.
- **A reported leak has a real escape route.** It starts at the tadpole, crosses only leaves that are in place, and no route over those is lower. However the bare cells are filled in, that tadpole is left short of water.
- **A clue is judged by its true level** over the leaves in place. It leaks if that's below what it needs, is too deep if it's above, and is otherwise met.
- **A stream that runs from a pool after the rain is a real way out.** It starts under water, goes onto a dry leaf, and reaches the rim over no leaf above that pool's surface. That every pool has one is only tested.
- **An attempt counts as solved just when it's complete and meets every clue.**
- **Every plant has just one answer:** one way to place its supply that meets its clues. That holds for the whole trail, and for a wild plant from any seed.

Leaves and marks:

- **Each ring uses exactly its supply.** No ring ever has more leaves of a height than it was given, and a complete attempt has none to spare. A rooted leaf never moves. Placing, taking back or swapping a leaf is refused only if it would break one of these rules or swap between rings, and it then changes nothing.
- **The stacks on offer are that same supply.** A ring has one stack for each height that it was given, and its count is the number given less the number placed. The heart has no stack, and is always rooted.
- **Moving a leaf changes no mark, and marking changes no leaf.** Marking a height changes just that mark, and is refused just when the cell has a leaf or its ring was given no such height. That Do it keeps the marks under the leaf that it places is only tested.
- **Place marks copies single marks, and does nothing else.** Each leaf that it places goes in a bare cell, and has the height of that cell's one mark. It changes no mark, and no leaf that's already there. Every bare cell with one mark gets its leaf, unless its ring has too few of that height, and then the lowest-numbered cells get them. Its counts of leaves placed and of cells that went without are right.

Help:

- **A hint is titled "Too tall a leaf" just when the tadpole's leaf and depth add up to more than 6.** The hints that say where a tadpole's water has to stand are given only if that's 6 or lower. Their sentences, and the numbers in them, are only tested.
- **The frog is right.** A leaf that she takes back doesn't belong in that cell, and one that she places does. Her move is never refused, and she has none just when the attempt is solved.
- **A step points out mistakes first.** It names a wrong leaf just when there is one. Marks that it calls wrong do leave out the right height, and nothing is deduced while a bare cell has such marks. It says to let it rain only when every leaf is right.
- **A step's deduction never rules out the right leaf.** What each of its reasons concludes follows from the clues, the supply, and your leaves and marks. The cells, levels and counts that a reason cites are checked on every call.
- **Steps can't go on for ever.** Do it is never refused, and changes only the step's own cell. That cell has its right leaf after at most nine steps there, unless you change it in between.

Saving:

- **A saved attempt comes back with every leaf and mark where it was.** Saving never takes away a win, recording a win changes no leaf or mark, and neither changes what's saved under another plant's name. Getting all that into the browser's storage and back is only tested, as is that a name goes on leading to the same plant. The undo history isn't saved, and if the save can't be read, every plant starts afresh with no warning.
- **The Unfinished list has just the wild plants that are saved and not raised.** Each one's name leads back to it, and its number of leaves to place is its number of bare cells. The list's order is only tested, as is that only a move saves a plant.

## What's only tested

- That a wild plant gets grown at all, has tadpoles and leaves to place, and can be finished by the solver, which never guesses. A separate search also counts the answers of the whole trail and of 77 wild plants, and finds one each.
- That a name goes on leading to the same plant. rules/record.txt has the whole trail and 65 wild plants, four of which are also grown by the page itself. A change that spared all of those wouldn't be noticed.
- That there's always a step to show. Steps finish all 80 plants on record, from the start and from generated positions with mistakes in them. On generated plants of any kind they cross out all that the solver does, which is why they should finish any plant that it does. One run by hand also finished 24,000 wild plants, with no chain longer than three links.
- Which deduction is shown: the selected cell's first, the reason that rules out most, and then one that places a leaf. A slow model checks that no reason from the supply or from a placed neighbor rules out more.
- That a route never visits a cell twice, and never climbs out of a lower pool that it crosses.
- All that the page does and shows: drawing the stacks, the words of hints, steps, prompts and notices, the Pencil switch, the Place marks button, dragging, keys, undo, when it saves, and that only a right answer raises a plant.
- That two fingers change nothing and a pinch zooms, from each pair of seven kinds of place. Touch has only been emulated.
- That the plant is large enough to play in windows from 320 by 240 up.
- That Let it rain is in view with every cell at 375 by 667, when any trail plant or two wild ones are opened complete, and after each kind of move that completes plant 2 or 15.
- That a notice, a hint's words, and a step with its Do it are in view with the plant, in eight sizes of window, and that each lesson of the trail, and Place marks, are at 375 by 667.
- What's on the canvas, which the tests read back from its pixels for a few plants:
  - every height and every tadpole's depth, by the shapes of the digits, on all three sizes of plant;
  - the word "dry" on every dry mark, by its shape;
  - every step of a hint's arrow, on routes of up to eleven cells, and that it takes no other step;
  - that the head of one such arrow points away from the plant;
  - the streams in the same way, except in water that's 1 deep, which has their color;
  - every tick and cross, by its shape and color, and that no mark or height is partly hidden;
  - rows of up to five pencil marks, beside clues and behind tall leaves, and one such row at 375 by 667;
  - the outlines of a step's cell and of those that it rests on;
  - pools, leaves, tags, and each ring's color.

The reader of digits and of "dry" has been tried with DejaVu Sans and Liberation Sans. If your system's font gives question marks, adjust the specimens in reading.tests.

The frog's picture, the falling rain, the rings' edges and a row of six marks have only been checked by eye. No test times a step. In one rough run, the longest chains took no more time than a key that does nothing. The code for the sounds runs in the tests, but nobody has listened to it.

## Decisions

- The brief doesn't say what a hint means while some cells are bare. Here a route crosses only leaves that are in place, so a leak is certain, while "right" and "too deep" are marked "so far".
- Water can't stand above 6, so if a tadpole's leaf and depth add up to more, its hint blames the leaf, with or without a way out. Its route, side view, cross and place among the hints are still those of a leak, or of a clue with no way out yet.
- Heights run from 1 to 6. The heart is always rooted, since a ring of one leaves nothing to decide.
- A wild plant is named by its seed, so changing nursery.stet, deduction.stet or the choice among equal routes changes what old links lead to. So would a change to Stet's `random`. The record is there to catch that, so don't rewrite it to make a test pass.
- A leaf that's dropped goes to the cell that a click there would choose. On a wall, or just outside the rim, it goes to the nearest.
- A drag changes only the cells where it starts and ends, and never a mark. With a mouse, one from an empty stack is refused with a notice, whether or not Pencil is on, and one from a bare or rooted cell counts as a click there, unless that would mark it. A finger scrolls the page from those places.
- A leaf that's dragged off the plant gets a notice, by finger or mouse. A swap and Take back get none.
- A notice is about the last move, made or refused. It goes for good when a leaf or a mark next changes, something is chosen or Escape is pressed. Asking for a hint or a step, or switching Pencil, doesn't take it away. It's under the buttons, or in a small window at the foot of the plant.
- Whenever a hint opens or moves to another clue, the page scrolls just enough to show its title, its sentence and a way to the next hint with every cell. In a small window those come first in the panel, with a Next button of their own, so they cover nothing. The side view stays under the buttons, and may need scrolling to. In a narrow window that's under about 370 pixels high there isn't always room for both, so the plant keeps a size that can be played, and its top goes out of view.
- A pool needn't show every equally low way out. A stream takes only the shortest from each wet cell, so the first plant has three leaves of 3, and one stream.
- Streams have no outline, so in water that's 1 deep only their white flecks show.
- The arrow keys put down a leaf that's in hand, so with keys the cell comes first.
- The picker lists unfinished wild plants, after the buttons that grow one. With none, there's no heading.
  - A wild plant, today's included, is listed from its first move until it's raised, and never again. Only looking at it doesn't list it, and Start over doesn't take it off.
  - Each entry gives the size, the seed and the number of leaves to place, and opens the plant as it was left.
  - The plant with the latest move comes first. Undo, Redo and Start over are moves too. Plants that were saved before there was a list come after those moved since.
- Pencil marks mean "one of these", and only the player changes them.
  - A bare cell can be marked with any height that its ring was given, even with none left. A leaf covers its cell's marks, and they stay in that cell when the leaf is moved.
  - Marking is a move, for Undo, Start over, saving, other tabs and the list of unfinished plants. The supply, hints, the frog and the rain take no notice of marks.
  - The Pencil switch isn't saved, so it's off after a reload. Going to another plant leaves it as it is.
  - A cell that was chosen first stays chosen, so that more marks can follow. A height that was chosen first is put down after one mark, as a leaf is. Dragging from a stack places a leaf, even with Pencil on.
- Place marks gives each bare cell that has just one mark a leaf of that height, as one move. It goes by the marks, right or wrong, and leaves them under the leaves. It doesn't change the Pencil switch or what's chosen, and doesn't start the rain.
  - **The ticket doesn't say what happens when the marks ask for more leaves than a ring has left,** as when two cells are marked 2 and there's one 2. Each ring uses exactly its supply, so that rule wins. The leaves that there are go to the lowest-numbered of those cells, clockwise from the top, whether or not they belong there. The rest stay bare and marked, and the notice says how many.
  - The button is disabled only while no bare cell has just one mark. If the supply has a leaf for none of them, a press says so, and isn't a move.
  - It's beside the Pencil switch, so it's hidden with the supply while the plant is wet. In a window under 368 pixels wide, the switch's label goes under it and the prompt is in smaller type, so that no stack moves down.
- A step explains one deduction, and changes nothing until Do it, which is one move. The first of these that there is gets shown:
  1. a wrong leaf, and then a bare cell whose marks leave out its right height. Only these rest on the answer, and they don't give it away;
  2. at the selected cell, its last height, or else the single reason that rules out most;
  3. elsewhere, a cell's last height, then a single reason that places a leaf, and then any single reason;
  4. a short chain;
  5. that it's time to let it rain.
- A single reason is one of these: the ring's leaves are used up or needed by marked cells, a pool reaches the cell, water would leak from or across it, a neighbor limits its water, it has no way out, it's another cell's only way out, or water would stand above 6. A pool or a leak may cross several cells and still be one reason. A chain is shown only when no single reason applies anywhere, and the shortest that's found comes first.
- Do it leaves the marks under a leaf that it places. If a cell is marked with a height that has run out, that mark goes only when a step's reason covers it.
- A step's words are placed and scrolled to as a hint's are. In a low, narrow window they're in smaller type, and a chain longer than any seen so far would scroll in its own box.
- In a narrow window over 512 pixels high, a trail plant's title and lesson go above the plant, so that the supply stays straight under it.
- In such a window, a complete, dry plant has its buttons before its stacks, which are all empty. When a move completes it or it's opened, the page scrolls just enough to show Let it rain with every cell. If both don't fit, the cells win.
- A hint and a step replace each other. Any move, Escape or the rain closes a step. Choosing another cell doesn't, and a step never changes which cell is chosen.
- The page uses Stet's look, icons, dialog, tooltips, shortcuts and undo. It leaves out extra/sortable, which reorders a list, since leaves are dropped on fixed cells of a canvas. It leaves out toasts, since a refusal belongs where it covers neither a cell nor the supply. It leaves out extra/data_table, since the unfinished plants are buttons in one order, with nothing to sort or filter.

## The code

| In site/src | What it has |
|-|-|
| rules/ | The rosette, water, puzzles, attempts, the solver and the nursery. soundness.stet is the solver's proof. For a step, outlook.stet has what's on show, search.stet proposes reasons, reasons.stet checks them and steps.stet chooses one, and validity.stet and step_proofs.stet are their proofs. There are no vars or views here. |
| picture/ | Painting one frame of the canvas from a `Scene` |
| game, hand, hint, step, drag | The page's state, and the moves that change it |
| painter | The loop that turns that state into scenes |
| the rest | The views, each with its style sheet, and the keys, words and sounds |
