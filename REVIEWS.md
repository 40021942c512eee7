# Reviews

## 2027-01-08, at 0ac14e3

Two bugs, both small. No saved pond was lost, and nothing panicked.

Places are cells on the screen, as (column, row). The window is 1280 by 800, unless it's "sideways" (800 by 390) or "upright" (390 by 800).

### What I tried

I drove the built page in headless Chromium, by mouse, touch and keys.

- 360 random steps of marks, Undo, Redo, choosing and removing ponds, and resizes among seven windows, some in the middle of a mark. Each pond of my own faced the right way, no resize changed the save, and a fresh tab showed as much land each time that I looked.
- Two tabs with storage that was really full, a frozen tab, storage that's denied, and a save that's cut short.
- A stroke that ends over the tools or outside the window, two mouse buttons at once, and Esc in the menu and the list of keys during a mark.
- The walled pool with a bobber outside it, which didn't change by a pixel. Twelve bobbers over shallows and in a small pool, which glowed gold. The pool was a mirror 55 seconds after they started.
- 300 kept ponds, and one pond of 1,000 long strokes.

I didn't try sound, a real phone, another browser, a rollback, or two saves at the same instant.

### Bugs

**1. After a resize, Undo back to a ready-made pond stops its bobbers.**
- Input: sideways, choose Two bobbers, and set a stone at (270, 60). Go upright, where they're still running, and press Undo, about 4 seconds into the run.
- Right answer: they run out their 28 seconds. README.md says that after Undo "a run goes on if one of its bobbers is still there", and that it goes on when "a ready-made one is laid out for a resized window". It does go on if the Undo comes before the turn.
- What it did: both bobbers were still there, within a cell of where they had been, and at rest. Sandbar lens and Two gaps do the same. It needs no turn: set a stone in Two bobbers, narrow the window from 1280 to 1270, and press Undo.

**2. A bank that ends against another is joined right through it, and can remove a bobber on the far side.**
- Input: in Open water, draw a bank from (60, 70) to (60, 150), and set a bobber at (55, 110), to its left. Then draw a bank from (110, 110) to (64.8, 110), on its right.
- Right answer: a plain T, with the bobber still there. README.md says that a join fills the gap between an end and the land, and this end already overlaps the first bank. Ending it at column 62 or 70 leaves the bobber alone.
- What it did: the saved bank has a spur to (58, 110). A knob of turf sticks out 2 cells on the far side of the first bank, and the bobber is gone.

### For the owner to decide

README.md allowed each of these, or didn't say.

1. **Should a ring of stones that looks closed keep ripples out?** In Open water, tap stones at columns 230, 250, 270 and 290 of rows 80 and 129, and at (230, 104.5) and (290, 104.5). They seem to touch all round, but bright ripples get in, through gaps of 2.5 cells that the stones' domes all but hide. With the rows 21 cells apart, the inside stays flat. You called the same thing a fault in banks.
2. **Should the balloon start outside a walled pool?** Choose Walled pool, set a stone well away from it, and reload or turn the phone. The balloon drops on the pool's wall and rolls in. So the pool ripples and the pond around it is the mirror, with no bat from anyone.
3. **Should Undo bring one pond's ripples into another?** Choose Walled pool and then Open water, send the balloon to (213, 112), and press Undo. The pool is full of ripples, above the caption "The pool stays a mirror until you dig a way in."
4. **May Undo mirror the garden?** Sideways, set a stone in Stone garden, go upright and press Undo. The other stones and the sandbar swap sides, left for right. The ticket asks both that nothing is mirrored and that ready-made ponds behave as before.
5. **Should the page say when it can't read the save?** With the save cut short, it opens on Stone garden with none of your ponds, and no warning. The text is kept under "pond.unread", but the page offers no way back to it. README.md says that a rollback does the same.
6. **May another tab cost you work in this one?** Remove a pond, and then just choose a ready-made one in a second tab: Undo is cleared, so that pond is gone for good. And a stroke that the keys have begun is dropped without a word when another tab sets a stone.
7. **Is Undo quick enough in a large pond?** With strokes of 100 points, it froze the page for about 0.5 seconds at 50 strokes, 1.5 at 200 and 7 at 1,000. Opening the pond takes about as long.
8. **Should the keys' ring follow a ready-made pond too?** Sideways, in Open water, take Stone, press Shift and the right arrow 25 times, and go upright. The ring is left beyond the pond's edge, and M, M sets a stone on the lawn at (155, 77.5).

## 2027-01-08, second review, at 36cacbc

Two more bugs, and the first loses saved marks. Nothing panicked. The code hasn't changed since the review above, so I didn't repeat its cases. Places and windows are as there.

### What I tried

I drove the release build in headless Chromium, and ran the balloon and the ready-made ponds through `stet eval`.

- Two tabs while one is busy, side by side and one behind the other. Leaving the page and coming Back after another tab had built, which lost nothing.
- A rollback to 7c0e6a7, from before bobbers, and a tab of that version left open. A save of 2.8 MB, both whole and cut short.
- Sound, which started five notes for five splashes and none when it was off. I didn't hear them.
- Double clicks, keys in the menu and after a button is disabled, Caps Lock, a Russian layout, and the list of keys opened under a held mouse button.
- Windows from 1 by 1 to 5,000 by 300, high contrast, and a reset of the browser's graphics. No controls overlap at 16 widths from 280 to 900, though with a 20-pixel font, Reeds runs off a window of 320.
- 3,000 throws in 150 random ponds of stones and banks, with the waves left out. The balloon always stopped within about 40 seconds. Left alone, each ready-made pond was a mirror within 38, wide or tall.
- A loop with a narrow gap, drawn by finger in a turned pond, with Glow on and two bobbers outside. Its middle didn't change by a pixel.

I didn't try a real phone or another browser.

### Bugs

**1. In a large pond, a mark in a second tab erases marks that the first saved seconds earlier.**
- Input: open a pond of 100 long strokes in two windows, side by side. Mine were shallows, reeds and digs in turn, each of 100 points 2 cells apart. In the first window, tap ten stones along row 185, at columns 50, 74 and so on to 266, two a second. All ten are saved. Wait a second, and tap a stone at (280, 60) in the other window.
- Right answer: eleven stones in both. README.md says that what you build in one tab appears in the others, that a tab which missed a change takes it in when it next saves, and that a change can be lost "if two tabs save within a few milliseconds".
- What it did: the last two or three of the ten were gone from the save, and didn't come back at a reload. There was no warning, and the first window's Undo was cleared. That happened in three runs of three. With 200 strokes, three runs lost 5, 1 and 2 stones.
- It happens with one tab behind the other, too. With 200 strokes, and a pause of 2 seconds before switching, two runs of three lost stones, though the tabs' saves were 6 seconds apart. Another run lost two of the three stones in a new, small pond that was begun just after work on the large one.
- It depends on timing, so repeat it. At 50 strokes, one run of three came out a stone short. Nothing was lost in an empty pond, or after a pause of 30 seconds.

**2. After the browser resets its graphics, the land vanishes, and the grass stays away until a reload.**
- Input: open Stone garden at 800 by 500, with canvases drawn by the GPU (I used SwiftShader). Restart the GPU process, as a driver's reset does. I sent DevTools' `Browser.crashGpuProcess`, and the browser restored all three canvases.
- Right answer: the same picture as before, since the pond hasn't changed.
- What it did: the water and the balloon came back, but the lawn and the stones didn't, so ripples bounced off nothing. Choosing a pond brought the land back with a lawn of bare brown earth, which a resize didn't mend. A reload did.

### For the owner to decide

1. **Should a double click in Ponds also mark the pond?** With Dig in hand, double-click a pond of your own in the menu. The first click opens it and the second digs in it, which removed a stone at (275, 130), under the pointer, and saved that. With Stone, a ready-made pond gains a stone and becomes your own. Undo takes it back, if you notice. The bin already ignores a second click.
2. **Should ponds come back after a rollback is over?** Build two ponds, choose Two bobbers, open the version from before bobbers, and choose Echo oval. Back on today's version, Ponds has none of yours, though "pond.unread" holds them all in a form that it can read. An old tab that's left open does the same to a new one with that one choice, and clears its Undo. README.md warns of both.
3. **What should the page do with a large save that it can't read?** With one of 2.8 MB, there's no room for the copy, so the save is refused and the old text is kept. The page says "Removing a pond may make room", but has no pond of yours to remove.
4. **Are 100 steps of Undo enough?** After 111 marks, Undo stops with 11 left. README.md gives no limit.
