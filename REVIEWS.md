# Reviews

## 2027-01-09, at 37ecfd9

There are two small bugs, both in the page. I found none in the water, the supply, hints, steps or Place marks itself.

### Bugs

1. **With Pencil on, dragging from an empty stack changes the marks of a cell that it wasn't dropped on.**
   - Input: on plant 4, with a mouse, give Rim 8 the rim's only 2. Turn Pencil on, choose Rim 1, and mark it 2 and 4. Drag from the rim's empty stack of 2s, and let go on Rim 2.
   - Right: Rim 1 keeps its marks, since nothing was dropped there. README.md says that dragging from a stack places a leaf, even with Pencil on, so this should be refused. With Pencil off, it is: "This ring's supply has no leaf of that height left."
   - Seen: Rim 1 loses its mark of 2, with no notice, and that's saved. If the chosen cell lacks that mark, it gains it. Undo mends it, if the player notices. The same drag by touch changes nothing.
2. **Do it can bring back the notice of a move that was undone.**
   - Input: on plant 4, mark Inner ring 1 with 1, and Rim 1 with 4. Press Place marks, and Undo. Then press Show a step and Do it, twice.
   - Right: no notice, as after any other Do it. That move placed one leaf, and the press that placed two was undone.
   - Seen: the second Do it shows "Placed 2 leaves." The leaves themselves are right.

### For the owner to decide

- **Place marks can fall short of the ticket's "each bare cell".** On plant 4, mark Rim 2 and Rim 8 each with 2, and press M. Rim 2 gets the only 2, and Rim 8, where it belongs, stays bare. The notice says that one cell went without, but not which. README.md has this as a decision.
- **A save that can't be read is set aside without a word.** With its last nine characters cut off by hand, the picker went to "0 of 15 raised" and listed no unfinished plant. The old text is kept under `progress.unread`, but the page offers no way back to it. Full storage, by contrast, gets a warning.
- **Start over doesn't ask, and Undo doesn't outlast the visit.** Press Start over, go to another plant and come back, and the leaves are gone for good. The button is next to Redo.
- **On a phone, a win can scroll the plant's top out of view.** On plant 15, the page jumped about 90 pixels as the verdict appeared. At 375 by 667 every cell still showed, but at 375 by 553 nine of the 37 were cut off or hidden.

### What I tried

All but the last were on the built page, in Chromium.

- 2,250 random keys, clicks and drags on 15 plants of all three sizes, against a separate model of leaves, marks, supply, Place marks, Undo, Redo and reloads. It also checked each hint's route and verdict, the frog, and each step's move. This found the first bug, and nothing else once that drag was left out.
- Two tabs on one plant, with one of them frozen, or brought back by Back. Storage that's full or cut short.
- Double clicks and taps on Place marks, Do it, Hint, Show a step, Let it rain and the close buttons.
- Odd addresses, such as `0`, `16`, `04`, `small-1`, `medium--0`, the largest seed and one more.
- Windows from 320 by 480 to 1366 by 650, with emulated touch in the small ones.
- In a test, 1,000 wild plants with random marks, then Place marks, then steps from random cells. All were finished, in 18,987 steps. I read the words of 19 of those, of different kinds.

I didn't try a real phone, a screen reader, the sound or another browser.
