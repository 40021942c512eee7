# Balloon on the Pond

A ripple tank for a quiet minute. Bat a balloon across a pond, and watch its rings bend around stones, focus over shallows, break up its reflection and gather sunlight into nets on the bed.

It's a web page written in Stet, and Stet's pages are experimental. It has only been tried in Chromium.

    stet run --watch    # serves it, with Node 22.15 or later
    stet test           # the page's tests need Chromium
    stet prove
    stet release        # writes the site to site/dist

## How to use it

- **Tap the balloon** to bat it away from your finger. With **Bat** in hand, tap the water to send it there. The arrow keys and B bat it too, and ? lists the keys.
- **Stone** sets a stone, and dragging sizes it. **Bank** draws a wall of turf. **Shallows** paints a sandbar. **Dig** rubs any of them away. Building needs a pointer or a finger.
- **Ponds** has six ready-made ponds, such as a lens, an echo and a walled pool. Choosing one replaces what you've built, and **Undo** brings that back until you reload.
- **Sound** plays a note for each splash.

The browser keeps your pond for next time. With several tabs open, it keeps the one that you changed last. A ready-made pond is laid out to suit the window, and one that you've changed keeps its shape.

## The rules that it keeps

**Each landing makes exactly one splash, sized by the speed of impact.**
- Proved: when the balloon comes down on water, one splash is made in the cell under it, and a step of the pond makes no other. Up to a speed of 100 cells a second, no landing is missed, the splash's strength is ten times the speed, give or take rounding, and the balloon then rests or rises more slowly than it fell, so one touch can't count twice.
- Only tested: that no landing is faster than that, that water is told from land correctly, and that a stronger splash makes higher ripples.
- A bounce on a stone or on turf makes no splash, and nor does rolling gently in from the shore.

**Wave speed at every spot follows the depth there.**
- Only tested: ripples are timed at three depths, and on both sides of a slope. Their speed goes as the square root of the depth, to within 8% in those timings.

**No ripple enters a fully walled pool.**
- Proved: any set of cells with dry cells all around it, once it's calm, stays exactly flat through every step unless the balloon lands in it. Changing the ground makes no ripple either.
- Only tested: that a closed bank, or a ring of stones that touch, makes such a wall, and that the ripples' light doesn't cross a bank.

**Left alone, the pond settles back into a mirror.**
- Proved: the water is exactly flat at most a minute of the pond's time after its last splash. That holds because a countdown flattens it then. A resting balloon only takes off if it's batted or the ground drops from under it.
- Only tested: that the ripples fade out of sight by themselves before that countdown ends, and that the balloon stops bouncing.

The proofs are about steps that return, and don't rule out a panic. Everything else is only tested, including the waves' push on the balloon, the light, the tools and what the ready-made ponds show. The tests check each note's pitch and volume, but nobody has listened to them.

## How it's made

| In site/src | |
|-|-|
| rules/ | The water, the terrain, the balloon and the ready-made ponds, with the claims. It has no vars or views. |
| light/ | The water's picture, a pixel at a time: the bed, the sunlight and the reflections. |
| tank.stet | Runs those two as Wasm. |
| drawing/ | The lawn, the stones and the balloon, as shapes on a 2D canvas. |
| session, workshop, hand, viewport | The state: the running pond, what's built, the pointer and the window. |
| app, stage, header, toolbar, keyboard, chimes | The views, the keys and the sound. |

It uses Stet's look, icons, menus, dialog, shortcuts and extra/undo. It leaves out tooltips, since every button shows its name on a wide screen.
