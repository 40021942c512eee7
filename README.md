# Balloon on the Pond

A ripple tank for a quiet minute. Bat a balloon across a pond, and watch its rings bend around stones, focus over shallows, break up its reflection and gather sunlight into nets on the bed. Or set bobbers going, and hold a pattern still.

It's a web page written in Stet, and Stet's pages are experimental. It has only been tried in Chromium.

    stet run --watch    # serves it, with Node 22.15 or later
    stet test --scripts # the page's tests need Chromium
    stet prove
    stet release        # writes the site to site/dist

After `stet build`, slow/two_windows.mjs tries two busy windows in real time, which takes several minutes.

## How to use it

- **Tap the balloon** to bat it away from your finger. With **Bat** in hand, tap the water to send it there. The arrow keys and B bat it too, and ? lists the keys.
- **Stone** sets a stone, and dragging sizes it. **Bank** draws a wall of turf. **Shallows** paints a sandbar. **Bobber** sets a float, and **Reeds** plants reeds. **Dig** rubs any of them away. From the keyboard, Shift and the arrows move the tool, and M begins a mark and ends it.
- **A bank's ends are joined** as it's finished. If one has less than 6 cells of water between its edge and the shore, a stone, another bank or another stretch of itself, turf fills each such gap, as part of that mark. A bank is 8 cells wide. Wider gaps stay open, give or take a tenth of a cell. An end joins only land that faces it across water, and nothing on the far side of land that it has run into. A dab on land still closes a gap that begins within a cell of its edge. The middle of a bank joins nothing, nor does setting a stone or digging, and saved and ready-made ponds keep their gaps.
- **Bobbers** make steady waves. They bob 3.5 times a second, in step and equally hard, with no splash, count or note. A pond holds twelve, each on water, and the hint says why a tap set none. A stone or a bank removes those whose middles it covers when it's finished.
- **They run for 28 seconds** from when you set one, choose their pond or open the page. Tapping one with any tool but Dig, or pressing S, stops them all, or starts them if they're at rest. They take half a second to ease to rest, and a tap in that time does nothing. Where the balloon covers one, the tap is the balloon's. With Bobber in hand, M on a bobber counts as a tap.
- **Nothing else starts them or adds to their time,** which runs on while the tab is hidden. After Undo, Redo or a change in another tab, a run goes on if one of its bobbers is still there, and any that have come back join it. Otherwise they're at rest. A run also goes on when your pond turns, or a ready-made one is laid out for a resized window.
- **Reeds** soak up ripples with hardly an echo, most of all along the middle of a stroke. They aren't land, and change no depth.
- **Ponds** has seven ready-made ponds, such as a lens, a pair of bobbers and a walled pool. Below them are your own, each with a small picture, from the one that you left last. The pond on show joins them when you choose another. Each is kept until you remove it with its bin, and **Undo** puts it back.
- **A double click or tap in Ponds only opens the pond.** After a click there, or on the button that closes the list of keys, the pond ignores a press that comes within 0.7 seconds, and within 10 pixels for a mouse or 40 for a finger. A slower double click counts as two clicks.
- **Your own ponds turn with the window.** One is shown with a quarter turn whenever that makes its cells at least a quarter larger, and otherwise as it was built. A wide one turns clockwise and a tall one the other way, with its shore and every mark. The balloon, stones and plants stay upright, and taps and keys go by the screen. In the middle of a mark, the turn waits until that ends.
- **A turn isn't a change.** It saves nothing and adds no step to Undo, each tab suits its own window, and the pictures in Ponds stay as built. The ripples, the balloon and the count of splashes start afresh, the bobbers keep their time, and the keys' ring stays on its spot of the pond.
- **Sound** plays a note for each splash.
- **Glow**, or G, tints the water by how much it has moved in the last two seconds or so. It stays gold however strong the waves are, with the ripples showing through. It's off when the page opens, and changes only the picture.

The browser keeps your ponds for next time. If it refuses a save, the page says so until one succeeds, and drops no pond to make room. A ready-made pond is laid out to suit the window, even when Undo or Redo brings it back, and one that you've changed keeps its shape, though it may turn.

With several tabs open, what you build in one appears in the others, and clears their **Undo**. A tab waits with that while a pointer is making a mark in it, and one that can't save waits until it next tries. If two tabs change a pond before they've heard of each other's change, it gets both. Where one would spoil the other, as a dig near a new stone or a thirteenth bobber would, both ponds are kept in Ponds. So are the two ponds of tabs that each make a first mark in a ready-made one.

These limits are accepted:
- Undo goes back 100 steps, and takes seconds in a pond of hundreds of long strokes.
- After a resize, Undo back to a ready-made pond lays it out afresh. That can swap its sides, and can leave its bobbers at rest.
- The keys' ring can be left outside a ready-made pond after a resize.
- A change in another tab can drop a stroke that the keys have begun.

## The rules that it keeps

**Each landing makes exactly one splash, sized by the speed of impact.**
- Proved: when the balloon comes down on water, from the air or off the land, one splash is made in the cell under it, and a step of the pond makes no other. Its strength is ten times the speed, give or take rounding. The balloon then rests or rises more slowly than it fell, so one touch can't count twice. Each frame reports every splash once.
- Proved: no landing is as fast as 100 cells a second, however the balloon is batted and whatever is built under it. The balloon finds water in just the cells where the waves do.
- Proved: a splash pushes its cell for a second, in proportion to its strength, up to a limit on the water's speed.
- Only tested: that this push makes rings, twice as high for twice the strength, and the count that the page shows.
- Those hold in reeds too, though the rings are then soaked up. A bob isn't a splash.
- A bounce on a stone or on turf makes no splash. Rolling off into the water makes a small one, sized by the last drop alone.

**Wave speed at every spot follows the depth there.**
- Proved: the water's depths are always those of the pond's terrain, even when that changes while it runs. They're 0 on turf and under stones, and as deep as the bed elsewhere.
- Proved: while there are ripples, each step of the pond moves every cell by the wave equation, using the depths there. Over a level bed, that's the equation for a speed of √depth / 16 cells a step, apart from damping, rounding and the limit on the water's speed. The proof leaves out the first and last rows, which are the pond's rim.
- Proved: reeds can only lower a ripple, and only in the cells where they stand.
- Only tested: the speed at which whole ripples then travel, which is up to 8% less on a grid. They're timed in 16 directions at depths of 23 (the shallows), 44 and 64, each way along a slope, and over a sandbar that's raised in a running pond. The bed and the turf that each brush leaves are only tested too, and so is the rim's being dry.
- Only tested: that reeds leave a ripple's speed as it was, let less than a fifth of it through a stroke, and hardly echo.

**No ripple enters a fully walled pool.**
- Proved: calm water with dry cells all around it stays exactly flat, unless the balloon lands in it or a bobber runs in it. New turf and stones are dry at once. Batting leaves the water alone, and changing the ground leaves calm water calm.
- Only tested: that a closed bank, or a ring of stones that touch at the waterline, makes such a wall, and that the ripples' light crosses neither.
- Only tested: that a bank's ends are joined across every gap of less than 6 cells, and across no wider one. That's tried at generated widths and angles, for each kind of land.
- Only tested: that a join adds no turf beyond the land that it meets, even if that has been dug as thin as a cell. A gap stays open if its join would have to poke through such a sliver beside it. Turf that you draw through land yourself stays, and so do the knobs in saved ponds.
- Only tested: that a stone of any size hides no open water, give or take half a cell, however the pond is turned. So a gap of 2 cells or more between two stones shows as water, though the far one's reflection darkens it. A narrower gap can be hard to see, and still lets ripples in.
- A wall keeps in any ripples that were already there, even when Undo brings it back. In a pond of your own the balloon starts over the middle, so it can fall into a pool there.

**Left alone, bobbers stop within 30 seconds of their last start.**
- Proved: a run never has more than 30 seconds left, and has at least 26 at a start. Each step of the pond takes one step off it, and a tap during a run leaves it a second at most. Batting, changing the ground and fitting a new grid never start one or add to it. A turn leaves it just the time that it had.
- Proved: at each step of a run, every bobber on water adds the same push to its own cell, if no two share one, and up to the limit on the water's speed. At rest, none pushes.
- Proved: the check on a new bobber refuses it just when it's on land or there are twelve, and no mark takes a pond past twelve. The check at the end of a mark removes just those that are left on land.
- Only tested: that a bobber is then set where you tapped, and that only Dig removes one from the water.
- Only tested: when the page starts or stops them, as after Undo or a resize, that it counts a hidden tab's time, their rate and easing, and the patterns that they make.

**Glow changes only the picture.**
- Proved: painting leaves the pond as it was, with Glow on or off. A cell with no glow gains none while it's flat, and a mirror has none.
- Only tested: the tint that shows it, that a strong one is gold and shows the ripples, that none of that crosses a wall, and that it's steady and fades in about two seconds.

**Left alone, the pond settles back into a mirror.**
- Proved: the water is exactly flat at most a minute of the pond's time after its last bob or splash. That holds because a countdown flattens it then. It's flattened sooner only if every ripple is very faint and no splash or bobber is still pushing, and a frame reports a mirror only when it's flat.
- Proved: a resting balloon only takes off if it's batted or the ground drops from under it. Once it's afloat and left alone, it never splashes again.
- Only tested: that the ripples fade out of sight by themselves before that countdown ends, that the balloon stops bouncing, and that it stops in a hollow of stones or turf. It lodges after 10 seconds of rolling on land, until it's batted or the ground changes.

**The balloon stays in sight.** Near the far bank, a high flight is drawn flatter than it is, and so is its reflection. That doesn't change its splash.
- Proved: its middle is always at least its radius inside the window, give or take rounding. That's for a window from 100 by 216 pixels to 20,000 each way, and a pond of over 30 cells each way.
- Only tested: that the page makes no smaller pond, and that the balloon is drawn around that middle.
- The title and the buttons can cover it for part of a flight, as in a phone's far right corner, and its knot can poke past a side when it leans.

**What you build is kept.**
- Proved: choosing a pond, whether ready-made or your own, loses none of your own. Removing one takes just that one, and leaves the others in order and the pond on show as it is. Fitting the window changes none of them.
- Only tested: that each mark is added to the pond, and that the first makes a ready-made pond your own, so that it's kept.
- Only tested: Undo, and that the page saves your ponds, pictures them, offers them back and acts on the one that you picked.
- A mark is saved when it ends, so a reload in the middle of one loses it. A browser that's killed can lose its last minute of saves.
- If the page can't read its save, it opens with none of your ponds, and doesn't say why. Before it saves again, it copies what it couldn't read to the key "pond.unread".
- A version from before bobbers can't read a save that has a bobber, reeds or Two bobbers anywhere in it. So a rollback can hide your ponds, and an old tab that's left open can save over newer changes.
- Your ponds share the browser's 5 MB or so, which is about a thousand long strokes.

**Building in one tab never loses a mark that another has saved.** A busy tab can save over changes that it hasn't yet seen. So each save also leaves a small note of its change, under a key that begins "pond.note/". Any tab, or a later visit, makes the change again if the save lacks it.
- Proved: when a tab takes in a change that it missed, every mark that either tab has added is in one of your ponds, unless the very same mark was there before. It first keeps the ponds of both, except those that either has removed or changed. Making one pond of two then drops only marks that the other tab took back.
- Only tested: that the marks in such a pond don't spoil each other, that a tab notices and follows another's saves, and that notes are written, found and made again. That's tried in generated sessions of two tabs that fall behind each other, and in real time with up to 1,000 long strokes.
- Notes are kept for an hour, and give way sooner if the storage is full. A tab that's further behind than the oldest note can still save over a mark, and so can a tab of a version from before notes.
- If one tab removes a pond or undoes a mark just as another builds there, the new mark is kept, and what was removed may be too. Or the new mark may be left in a pond by itself.

**Turning there and back gives exactly the pond that you had.** Marks are always made and saved as the pond was built, and only the ground on the screen is turned.
- Proved: the step that turns the pond leaves what's built and Undo as they were, and saves nothing. That rests on Stet's experimental model of a page's state. The rest of what the page does at a resize is only tested.
- Proved: each cell's turf, bed and reeds, and each bobber, move by a quarter turn, clockwise in a wide pond and the other way in a tall one. A second turn brings each cell back.
- Only tested: that the page shows that turned ground, where the stones go, when a pond turns, that this waits for a mark, and that taps and keys go by the screen. A test's tabs share one window, so the test of two windows passes each save from one browser to another.
- The pebbles, the sky, the grass and each stone's speckles are drawn afresh for the way that the pond lies, and are as they were when it turns back.

**The picture comes back by itself after the browser resets its graphics.**
- Only tested, by restarting Chromium's GPU process: that every canvas is drawn again, even in a pond at rest, with no splash, no bobber started and no save. The page has to wait for the browser to restore its canvases, which took about a second.

**Where the proofs stop.** The rules about the water, the balloon and the bobbers are proved of the tank, which is the part that runs the pond. It's proved to take 120 steps for each second that the page gives it. No proof rules out a panic.
- Checked at run time: that a new pond's balloon starts within its limits of place, height and speed, that new ground has the pond's grid, with its reeds and bobbers on that grid, that a pond that turns isn't square, that a frame is at most a second long, and that a pond that's brought back or removed is on the shelf.
- Everything else is only tested, including that the page hands the tank each mark, bat and frame, that a bat moves the balloon, the waves' push on it, the light, the tools and what the ready-made ponds show. The tests check each note's pitch and volume, but nobody has listened to them.

## How it's made

| In site/src | |
|-|-|
| rules/ | The water, the terrain and its outline, a bank's joins, the balloon, the bobbers' rhythm, the ready-made ponds, the shelf of your own, two tabs' changes to one and which way one faces, with the claims. It has no vars or views. |
| light/ | The water's picture, a pixel at a time: the bed, the sunlight, the reflections and the glow. |
| tank.stet | Runs those two as Wasm, with the claims about a whole frame. |
| drawing/ | The lawn, the reeds, the stones, the bobbers, the balloon and the ponds' small pictures, as shapes on a 2D canvas. camera.stet has the claim that the balloon stays in sight. |
| session, workshop, saves, hand, viewport | The state: the running pond, what's built, what the browser keeps, the pointer and the window. |
| app, stage, header, toolbar, keyboard, chimes | The views, the keys and the sound. |

It uses Stet's look, icons, menus, dialog, shortcuts and extra/undo. It leaves out tooltips, since every button but the bin shows its name on a wide screen, and toasts, since the warning of a refused save has to stay until a save succeeds.
