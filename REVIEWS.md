# Reviews

## 2027-01-09, at 37ecfd9

There are two small bugs, both in the page. I found none in the water, the supply, hints, steps or Place marks itself.

### Bugs

1. **With Pencil on, dragging from an empty stack changes the marks of a cell that it wasn't dropped on.**
   - Input: on plant 4, with a mouse, give Rim 8 the rim's only 2. Turn Pencil on, choose Rim 1, and mark it 2 and 4. Drag from the rim's empty stack of 2s, and let go on Rim 2.
   - Right: Rim 1 keeps its marks, since nothing was dropped there. README.md says that dragging from a stack places a leaf, even with Pencil on, so this should be refused. With Pencil off, it is: "This ring's supply has no leaf of that height left."
   - Seen: Rim 1 loses its mark of 2, with no notice, and that's saved. If the chosen cell lacks that mark, it gains it. Undo mends it, if the player notices. The same drag by touch changes nothing.
2. **Do it can bring back the notice of a move that was undone.**
   - Input: on plant 4, mark Inner ring 1 with 1, and Rim 1 with 4. Press Place marks, and Undo. Then press Show a step and Do it, twice.
   - Right: no notice, as after any other Do it. That move placed one leaf, and the press that placed two was undone.
   - Seen: the second Do it shows "Placed 2 leaves." The leaves themselves are right.

### For the owner to decide

- **Place marks can fall short of the ticket's "each bare cell".** On plant 4, mark Rim 2 and Rim 8 each with 2, and press M. Rim 2 gets the only 2, and Rim 8, where it belongs, stays bare. The notice says that one cell went without, but not which. README.md has this as a decision.
- **A save that can't be read is set aside without a word.** With its last nine characters cut off by hand, the picker went to "0 of 15 raised" and listed no unfinished plant. The old text is kept under `progress.unread`, but the page offers no way back to it. Full storage, by contrast, gets a warning.
- **Start over doesn't ask, and Undo doesn't outlast the visit.** Press Start over, go to another plant and come back, and the leaves are gone for good. The button is next to Redo.
- **On a phone, a win can scroll the plant's top out of view.** On plant 15, the page jumped about 90 pixels as the verdict appeared. At 375 by 667 every cell still showed, but at 375 by 553 nine of the 37 were cut off or hidden.

### What I tried

All but the last were on the built page, in Chromium.

- 2,250 random keys, clicks and drags on 15 plants of all three sizes, against a separate model of leaves, marks, supply, Place marks, Undo, Redo and reloads. It also checked each hint's route and verdict, the frog, and each step's move. This found the first bug, and nothing else once that drag was left out.
- Two tabs on one plant, with one of them frozen, or brought back by Back. Storage that's full or cut short.
- Double clicks and taps on Place marks, Do it, Hint, Show a step, Let it rain and the close buttons.
- Odd addresses, such as `0`, `16`, `04`, `small-1`, `medium--0`, the largest seed and one more.
- Windows from 320 by 480 to 1366 by 650, with emulated touch in the small ones.
- In a test, 1,000 wild plants with random marks, then Place marks, then steps from random cells. All were finished, in 18,987 steps. I read the words of 19 of those, of different kinds.

I didn't try a real phone, a screen reader, the sound or another browser.

## 2027-01-09, at c3d9b62

This second review looked where the one above didn't. It found one small bug, on touch screens. The code hasn't changed since that review, so its two bugs are still open.

### Bugs

1. **A pinch to zoom takes a leaf off the plant, and doesn't zoom.**
   - Input: on plant 4, by touch at 375 by 667, give Rim 2 a 4. Put one finger on the heart and then a second on Rim 2, and spread each by 60 pixels.
   - Right: the page zooms, as it does for the same pinch while Rim 2 is bare. At the least, no leaf moves, since two fingers that spread aren't dragging one.
   - Seen: the page doesn't zoom, Rim 2 is bare with no notice, and that's saved. Undo mends it, if the player notices before leaving the plant. On plant 15, whose figures are small, a pinch from the heart took the leaf from Middle ring 3. A shorter pinch there gave a drag's refusal, such as "A leaf can only go in its own ring." On a raised plant, it took a leaf and dried the pools.

### For the owner to decide

- **Swiping to scroll can take a leaf off too.** With plant 15 complete at 375 by 667, Let it rain is below the screen, and the prompt speaks only of swapping. A swipe up from Middle ring 3 didn't scroll, and took that leaf back with no notice. README.md gives that as the way to take one back.
- **The frog's leaf is easily overwritten.** On plant 4, Ask the frog puts a 1 at Inner ring 1, and leaves that cell chosen. Choose the inner ring's 3 and then Inner ring 4, leaf first. The 3 replaces her 1, and Inner ring 4 stays bare. The prompt did say "Replace this leaf".
- **Two things are awkward with keys alone.** After a missed rain the page says "Choose a clue to trace it", but choosing one with the arrows leaves the hint on the old clue until Enter is pressed. And Do it has no key and drops the focus, so the next Tab starts again from Plants.
- **In high contrast (forced colors), some text can't be read.** In the dark scheme, the current plant's name in the picker is black on dark green. In the light one, the chosen stack's count is cream on white.
- **On a plant that's just been raised, Show a step says "Now let it rain."** That's straight under "Every pool is just right".

### What I tried

All but the last were on the built page, in Chromium. Touch and forced colors were emulated.

- Rain on a shuffled attempt at each of the 80 plants on record, against a separate model: every depth, the count of missed clues, whether the plant was raised, and the route and side view of 629 hints. All agreed.
- Pinches and swipes. Quick repeats of Ask the frog, Undo, Redo and Next hint, and double presses of Next plant in eight sizes of window.
- Keys behind both dialogs, with the Pencil switch focused, with Caps Lock, and as Russian and French keyboards send them. The order of Tab.
- Leaving the plant during the rain, rain or Escape during a drag, and Back and Forward between plants of different sizes.
- Storage that's blocked, cleared by another tab, or holding 2,000 plants. Today's plant in five locales and time zones. Forced colors, and a default font of 24 pixels.
- In a test, 1,460 wild plants, among them every plant of the day for 2027 to 2029, finished by steps, half of them from random marks. In all 27,681 steps, the pools, levels and ways out that the words name were true of the answer, by a separate model. I read each form of sentence that came up.

I didn't try a real phone, a screen reader, the sound or another browser.
