# Balloon on the Pond

This web page is a ripple tank, for anyone who wants a quiet minute. You bat a balloon across a pond, and watch its rings bend around stones, focus over shallows, break up its reflection and gather sunlight into nets on the bed. You can also build in the pond, and the browser keeps what you build.

## Run it

You need Stet, and Node 22.15 or later. Run this in the project's top folder, and then open http://127.0.0.1:8080.

    stet run --watch

The page has only been tried in Chromium, and Stet's pages are experimental.

## A first visit

1. **Bat the balloon.** Tap it on one side, and it skips off the other way, with a ring at each landing. Then tap the water, and it flies there.
2. **Wall a pool.** Open **Ponds** and choose **Open water**. Wait until the top left corner says "Still as a mirror", which takes about twenty seconds. Choose **Bank**, and draw a closed loop well away from the balloon. Now choose **Bat**, and tap the water outside the loop. The pond ripples, and your pool stays a mirror.
3. **Watch Two bobbers.** Choose **Two bobbers** in Ponds, and turn on **Glow**. The moving water turns gold, and dark lanes fan out where the two sets of waves cancel. If the bobbers have stopped, tap one to start them again.

Your pool is now in Ponds, as "Your pond". Press ? to see the keys.

## What is proved, and what is only tested

Most of the proofs are about the part that runs the pond. They show that each landing on water makes exactly one splash, and that the water moves by the wave equation for its depth. They show that calm water with dry cells all around it stays flat, unless the balloon lands in it or a bobber runs in it. They also show that the bobbers stop, and that a countdown then flattens a pond that's left alone.

It's only tested that a loop which you draw makes such a wall. The picture, the tools, Undo and saving are only tested too, and so is one tab's noticing another. No proof rules out a panic. Each rule below says how far it's proved.

## The rules

Lengths are in cells, which are the squares that the pond is divided into. A mark is one stone, stroke or bobber. Whatever isn't called proved here is only tested.

### The balloon

A tap on the balloon bats it away from your finger, whichever tool is in hand. With **Bat** in hand, a tap on the water sends it there. The arrow keys and B bat it too.

**Each landing makes exactly one splash, sized by the speed of impact.** That holds in reeds too. A bounce on a stone or on turf makes none, and rolling off into the water makes a small one, sized by the last drop alone. **Sound** plays a note for each splash.
- Proved: when the balloon comes down on water, from the air or off the land, one splash is made in the cell under it, and a step of the pond makes no other. Its strength is ten times the speed, give or take rounding. The balloon then rests or rises more slowly than it fell, so one touch can't count twice. Each frame reports every splash once.
- Proved: no landing is as fast as 100 cells a second, however the balloon is batted and whatever is built under it. The balloon finds water in just the cells where the waves do.
- Proved: a splash pushes its cell for a second, in proportion to its strength, up to a limit on the water's speed.
- Only tested: that this push makes rings, twice as high for twice the strength, and the count that the page shows.

**The balloon stays in sight.** Near the far bank, a high flight and its reflection are drawn flatter than they are, which doesn't change the splash.
- Proved: its middle is always at least its radius inside the window, give or take rounding. That's for a window from 100 by 216 pixels to 20,000 each way, and a pond of over 30 cells each way.
- Only tested: that the page makes no smaller pond, and that the balloon is drawn around that middle.

### The water

**Wave speed at every spot follows the depth there.**
- Proved: the water's depths are always those of the pond's terrain, even when that changes while it runs. They're 0 on turf and under stones, and as deep as the bed elsewhere.
- Proved: while there are ripples, each step of the pond moves every cell by the wave equation, using the depths there. Over a level bed, that's the equation for a speed of √depth / 16 cells a step, apart from damping, rounding and the limit on the water's speed. The proof leaves out the first and last rows, which are the pond's rim.
- Only tested: the speed at which whole ripples then travel, which is up to 8% less on a grid. The bed and the turf that each brush leaves are only tested too, and so is the rim's being dry.

**No ripple enters a fully walled pool.** A wall keeps in any ripples that were already there, even when Undo brings it back.
- Proved: calm water with dry cells all around it stays exactly flat, unless the balloon lands in it or a bobber runs in it. New turf and stones are dry at once. Batting leaves the water alone, and changing the ground leaves calm water calm.
- Only tested: that a closed bank, or a ring of stones that touch at the waterline, makes such a wall, and that the ripples' light crosses neither.

**Left alone, the pond settles back into a mirror.**
- Proved: the water is exactly flat at most a minute of the pond's time after its last bob or splash. That holds because a countdown flattens it then. It's flattened sooner only if every ripple is very faint and no splash or bobber is still pushing, and a frame reports a mirror only when it's flat.
- Proved: a resting balloon only takes off if it's batted or the ground drops from under it. Once it's afloat and left alone, it never splashes again.
- Only tested: that the ripples fade out of sight by themselves before that countdown ends, that the balloon stops bouncing, and that it stops in a hollow of stones or turf. It lodges after 10 seconds of rolling on land, until it's batted or the ground changes.

### Building

**Stone** sets a stone, and dragging sizes it. **Bank** draws a wall of turf, 8 cells wide. **Shallows** paints a sandbar, **Bobber** sets a float, and **Reeds** plants reeds. **Dig** rubs any of them away. From the keyboard, Shift and the arrows move the tool's ring, and M begins a mark and ends it.

**A stone hides no open water,** give or take half a cell, whatever its size and however the pond is turned. So a gap of 2 cells or more between two stones shows as water.

**A bank's ends are joined** as it's finished. If one has less than 6 cells of water between its edge and the shore, a stone, another bank or another stretch of itself, turf fills each such gap, as part of that mark. Wider gaps stay open, give or take a tenth of a cell.
- An end joins only land that faces it across water, and nothing on the far side of land that it has run into. A dab on land still closes a gap that begins within a cell of its edge.
- A join adds no turf beyond the land that it meets, even if that has been dug as thin as a cell. A gap stays open if its join would have to poke through such a sliver beside it. Turf that you draw through land yourself stays.
- The middle of a bank joins nothing, nor does setting a stone or digging. Saved and ready-made ponds keep their gaps.

**Reeds soak up ripples,** most of all along the middle of a stroke. They aren't land, and change no depth.
- Proved: reeds can only lower a ripple, and only in the cells where they stand.
- Only tested: that they leave a ripple's speed as it was, let less than a fifth of it through a stroke, and hardly echo.

### Bobbers

**Bobbers make steady waves.** They bob 3.5 times a second, in step and equally hard, with no splash, count or note. A pond holds twelve, each on water, and the hint says why a tap set none. A stone or a bank removes those whose middles it covers when it's finished.
- Proved: at each step of a run, every bobber on water adds the same push to its own cell, if no two share one, and up to the limit on the water's speed. At rest, none pushes.
- Proved: the check on a new bobber refuses it just when it's on land or there are twelve, and no mark takes a pond past twelve. The check at the end of a mark removes just those that are left on land.
- Only tested: that a bobber is then set where you tapped, that only Dig removes one from the water, their rate, and the patterns that they make.

**They run for 28 seconds** from when you set one, choose their pond or open the page. Tapping one with any tool but Dig, or pressing S, stops them all, or starts them if they're at rest. They take half a second to ease to rest, and a tap in that time does nothing. Where the balloon covers one, the tap is the balloon's. With Bobber in hand, M on a bobber counts as a tap.

**Nothing else starts them or adds to their time,** which runs on while the tab is hidden. After Undo, Redo or a change in another tab, a run goes on if one of its bobbers is still there, and any that have come back join it. Otherwise they're at rest. A run also goes on when your pond turns, or a ready-made one is laid out for a resized window.
- Proved: a run never has more than 30 seconds left, and has at least 26 at a start. Each step of the pond takes one step off it, and a tap during a run leaves it a second at most. Batting, changing the ground and fitting a new grid never start one or add to it. A turn leaves it just the time that it had.
- Only tested: when the page starts or stops them, that it counts a hidden tab's time, and their easing.

### Glow

**Glow changes only the picture.** Its button, or G, tints the water by how much it has moved in the last two seconds or so. It's off when the page opens.
- Proved: painting leaves the pond as it was, with Glow on or off. A cell with no glow gains none while it's flat, and a mirror has none.
- Only tested: that the tint is steady and then fades, that it stays gold however strong the waves are, with the ripples showing through, and that none of it crosses a wall.

### Your ponds

**Ponds** has seven ready-made ponds. Each is laid out to suit the window, even when Undo or Redo brings it back, and your first mark makes it your own. Below them are your own, each with a small picture, from the one that you left last. The pond on show joins them when you choose another.

**What you build is kept,** until you remove it with its bin, and **Undo** puts it back. A mark is saved when it ends. If the browser refuses a save, the page says so until one succeeds, and drops no pond to make room.
- Proved: choosing a pond, whether ready-made or your own, loses none of your own. Removing one takes just that one, and leaves the others in order and the pond on show as it is. Fitting the window changes none of them.
- Only tested: that each mark is added to the pond and makes it your own, Undo, and that the page saves your ponds, pictures them, offers them back and acts on the one that you picked.

**A double click or tap in Ponds only opens the pond.** After a click there, or on "Back to the pond" in the list of keys, the pond ignores a press that comes within 0.7 seconds, and within 10 pixels for a mouse or 40 for a finger. A slower double click counts as two clicks.

### Turning

**Your own ponds keep their shape, and turn with the window.** One is shown with a quarter turn whenever that makes its cells at least a quarter larger, and otherwise as it was built. A wide one turns clockwise and a tall one the other way, with its shore and every mark. The balloon, stones and plants stay upright, taps and keys go by the screen, and the keys' ring stays on its spot of the pond. In the middle of a mark, the turn waits until that ends.

**A turn isn't a change,** so turning there and back gives exactly the pond that you had. Each tab suits its own window, and the pictures in Ponds stay as built. The ripples, the balloon and the count of splashes start afresh. The pebbles, the sky, the grass and each stone's speckles are drawn for the way that the pond lies.
- Proved: the step that turns the pond leaves what's built and Undo as they were, and saves nothing. That rests on Stet's experimental model of a page's state.
- Proved: each cell's turf, bed and reeds, and each bobber, move by that quarter turn. A second turn brings each cell back.
- Only tested: that the page shows that turned ground, where the stones go, when a pond turns, and the rest of what the page does at a resize.

### Several tabs

**What you build in one tab appears in the others,** and clears their Undo. A tab waits with that while a pointer is making a mark in it, and one that can't save waits until it next tries.

**Building in one tab never loses a mark that another has saved.** A busy tab can save over changes that it hasn't yet seen. So each save also leaves a small note of its change, under a key that begins "pond.note/". Any tab, or a later visit, makes the change again if the save lacks it.

If two tabs change a pond before they've heard of each other's change, it gets both. Where one would spoil the other, as a dig near a new stone or a thirteenth bobber would, both ponds are kept in Ponds. So are the two ponds of tabs that each make a first mark in a ready-made one.
- Proved: when a tab takes in a change that it missed, every mark that either tab has added is in one of your ponds, unless the very same mark was there before. It first keeps the ponds of both, except those that either has removed or changed. Making one pond of two then drops only marks that the other tab took back.
- Only tested: that the marks in such a pond don't spoil each other, that a tab notices and follows another's saves, and that notes are written, found and made again.

### A reset of the graphics

**The picture comes back by itself after the browser resets its graphics.** Every canvas is drawn again, even in a pond at rest, with no splash, no bobber started and no save. The page has to wait for the browser to restore its canvases, which takes about a second.

### Where the proofs stop

The rules about the water, the balloon and the bobbers are proved of the tank, which is the part that runs the pond. It's proved to take 120 steps for each second that the page gives it.
- Checked at run time: that a new pond's balloon starts within its limits of place, height and speed, that new ground has the pond's grid, with its reeds and bobbers on that grid, that a pond that turns isn't square, that a frame is at most a second long, and that a pond that's brought back or removed is on the shelf.
- Only tested: that the page hands the tank each mark, bat and frame, that a bat moves the balloon, the waves' push on it, the light, and what the ready-made ponds show. The tests check each note's pitch and volume, but nobody has listened to them.

## Limits

On the screen:
- The title and the buttons can cover the balloon for part of a flight, as in a phone's far right corner, and its knot can poke past a side when it leans.
- In a pond of your own the balloon starts over the middle, so it can fall into a pool there.
- A stone's reflection darkens a gap just in front of it. A gap of less than 2 cells between stones can be hard to see, and still lets ripples in.
- In a short window, a double click on "Back to the pond" can pick the tool under it.
- The keys' ring can be left outside a ready-made pond after a resize.

In Undo:
- It goes back 100 steps, and takes seconds in a pond of hundreds of long strokes.
- After a resize, Undo back to a ready-made pond lays it out afresh. That can swap its sides, and can leave its bobbers at rest.

In saving:
- A reload in the middle of a mark loses that mark. A browser that's killed can lose its last minute of saves.
- Your ponds share the browser's 5 MB or so, which is about a thousand long strokes.
- If the page can't read its save, it opens with none of your ponds, and doesn't say why. Before it saves again, it copies what it couldn't read to the key "pond.unread".

With several tabs:
- A change in another tab can drop a stroke that the keys have begun.
- Notes are kept for an hour, and give way sooner if the storage is full. A tab that's further behind than the oldest note can still save over a mark.
- If one tab removes a pond or undoes a mark just as another builds there, the new mark is kept, and what was removed may be too. Or the new mark may be left in a pond by itself.

With an old save or an old version:
- An old save opens as it was built, with any narrow gaps or knobs of turf that its banks had.
- A version from before bobbers can't read a save that has a bobber, reeds or Two bobbers anywhere in it, so a rollback can hide your ponds.
- A tab that's left open on that version, or on any from before notes, can save over newer changes.

## How it's made

| In site/src | |
|-|-|
| rules/ | The water, the terrain and its outline, a bank's joins, the balloon, the bobbers' rhythm, the ready-made ponds, the shelf of your own, two tabs' changes to one and which way one faces, with the claims. It has no vars or views. |
| light/ | The water's picture, a pixel at a time: the bed, the sunlight, the reflections and the glow. |
| tank | Runs those two as Wasm, with the claims about a whole frame. |
| drawing/ | The lawn, the reeds, the stones, the bobbers, the balloon and the ponds' small pictures, as shapes on a 2D canvas. camera.stet has the claim that the balloon stays in sight. |
| built, draft, ground | What's built and its Undo, the mark that's being made, and the terrain of those two. |
| workshop | What a person can do to their ponds. It changes what's built, shows that and saves it. |
| display, viewport | Keep the ground in step with what's built and with the window. display.stet has the claim that a turn isn't a change. |
| tabs, saves | How tabs agree, and what the browser keeps. tabs.stet follows one save, and one missed save, from start to end. |
| session | The running pond, and which changes start it afresh. |
| hand, keyboard, chimes | The pointer, the keys and the sound. |
| app, stage, header, toolbar | The views. |
| canvas | The view to use for any canvas, since it draws again after a reset of the graphics. |

A file's tests are beside it, in a .tests file of the same name. stones.tests, turning.tests and rules/steady_waves.tests each follow one subject across several files. The tests share helpers.tests and rules/grids.tests.

These commands check the page and build it. The tests need Chromium, and take about ten minutes. As root, they also need `STET_NO_BROWSER_SANDBOX=1`.

    stet prove
    stet test --scripts
    stet release --scripts

The last does both of the others, and then writes the site to site/dist. `--scripts` adds test/graphics_reset.mjs, which restarts Chromium's GPU process. One more script tries two busy windows in real time, with up to 1,000 long strokes. It takes several minutes, and is run by hand:

    stet build
    node slow/two_windows.mjs

The page uses Stet's look, icons, menus, dialog, shortcuts and extra/undo. It leaves out tooltips, since every button but the bin shows its name on a wide screen, and toasts, since the warning of a refused save has to stay until a save succeeds.
