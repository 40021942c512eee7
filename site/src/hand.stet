// What a pointer, a finger or the keys do to the pond.
import ./draft
import ./drawing/bobber { middle_of }
import ./drawing/rubber { hides, offset_on }
import ./ground
import ./rules/facing { Facing }
import ./rules/grid { Point, point }
import ./rules/layout { Mark, Place, Stone, bobber_radius }
import ./rules/terrain { Refusal }
import ./session
import ./workshop

pub table Tool | label: Str | hint: Str {
  bat          | "Bat"      | "Tap the balloon to bat it, or tap the water to send it there."
  stone        | "Stone"    | "Tap to set a stone, or drag to choose its size."
  bank         | "Bank"     | "Draw a bank. Close the loop, and no ripple gets in."
  shallows     | "Shallows" | "Paint a sandbar. Waves slow down and bend over it."
  dig          | "Dig"      | "Rub away anything that you've built or planted."
  bobber       | "Bobber"   | "Tap the water to set a bobber. Tap one to stop or start them all."
  reeds        | "Reeds"    | "Plant reeds in the water. They soak up ripples, with no echo."
}

// A tap this many radii from the balloon's middle still hits it.
const balloon_reach = 1.25
const usual_stone = 11.0

// A tap this many pixels from a bobber's skin still hits it.
const bobber_reach = 12.0

// The second half of a double click comes within this many milliseconds, and this many pixels.
const double_click_time = 700.0
const mouse_drift = 10.0
const finger_drift = 40.0

// How many cells a key moves the cursor.
const stride = 4.0

pub var tool = Tool.bat

// Where and when a click last closed something that lay over the pond.
var uncovered: (Point, F64)? = none

// Where a mouse is resting, in pixels.
var hover: Point? = none

// Where the keys build, from when they're used until the mouse moves.
var aim: (Point, Facing)? = none

// It turns with the pond.
live cursor: Point? = @aim.map(((spot, facing)) => {
  if ground.facing.is_turn_of(facing) { facing.grid().turn(spot) } else { spot }
})

// Why no bobber was set, and the ground's revision then. It's shown until that changes.
var refused: (Refusal, Int)? = none

pub live refusal: Refusal? = if @refused is some((why, revision)) and revision == ground.revision {
  why
} else {
  none
}

pub live is_using_keys = @cursor is not none and @tool != :bat

pub live is_over_float =
  @hover is some(pixel) and (hit_on_balloon(pixel) is not none or taps_bobber(pixel))

// The mark that a press would begin.
pub live preview: Mark? = if @cursor is some(spot) {
  mark_at(spot)
} else if @hover is some(pixel) and not @is_over_float {
  mark_at(session.lens.on_water(pixel))
} else {
  none
}

pub fn choose(choice: Tool) {
  if draft.is_by_keys { workshop.end_mark() }
  @tool = choice
  @refused = none
}

fn hit_on_balloon(pixel: Point) -> Point? {
  offset = offset_on(session.lens, session.balloon, pixel)
  if offset.length() < balloon_reach and not is_on_bobber(pixel) { offset } else { none }
}

// A bobber that's in sight comes before the balloon's reach, but not before the balloon itself.
fn is_on_bobber(pixel: Point) -> Bool {
  (lens, balloon) = (session.lens, session.balloon)
  reach = bobber_radius * lens.scale + bobber_reach
  not hides(lens, balloon, pixel) and ground.bobbers.any(place => {
    middle = middle_of(lens, place)
    (pixel - middle).length() < reach and not hides(lens, balloon, middle)
  })
}

fn taps_bobber(pixel: Point) -> Bool { @tool != :dig and is_on_bobber(pixel) }

// Returns whether a mark was begun.
fn begin(spot: Point, pointer: Int?) -> Bool {
  mark = mark_at(ground.facing.as_built(spot)) else return false
  if mark is :bobber(place) and ground.as_built.refuses_bobber(place) is some(why) {
    @refused = (why, ground.revision)
    return false
  }

  workshop.begin_mark(mark, pointer)
  true
}

fn extend(spot: Point) {
  draft.extend(Place.of(ground.facing.as_built(spot)) else return)
}

fn mark_at(spot: Point) -> Mark? {
  place = try Place.of(spot)
  match @tool {
    :bat => none
    :stone => :stone(Stone { center: place, radius: usual_stone })
    :bank => :stroke(:bank, [place])
    :shallows => :stroke(:shallows, [place])
    :dig => :stroke(:dig, [place])
    :bobber => :bobber(place)
    :reeds => :stroke(:reeds, [place])
  }
}

// A control that closes when it's clicked calls this, since a double click would go on to the pond.
pub fn uncover(event: PointerEvent) {
  @uncovered = (point(event.client_x, event.client_y), event.time_stamp)
}

// This goes by the events' own times, since a large pond keeps the page busy as it opens.
fn is_second_click(event: PointerEvent) -> Bool {
  (first, time) = @uncovered else return false
  drift = if event.touch or event.pen { finger_drift } else { mouse_drift }
  event.time_stamp - time < double_click_time
    and (point(event.client_x, event.client_y) - first).length() < drift
}

// The balloon can be batted whichever tool is in hand.
pub fn press(event: PointerEvent) {
  if event.button != 0 or is_second_click(event) { return }
  pixel = point(event.x, event.y)
  @refused = none
  if hit_on_balloon(pixel) is some(offset) {
    session.ask(:bat(-offset))
  } else if taps_bobber(pixel) {
    session.ask(:tap_bobbers)
  } else if @tool == :bat {
    session.ask(:bat_toward(ground.on_screen.grid.keep_inside(session.lens.on_water(pixel))))
  } else if draft.holder is none and begin(session.lens.on_water(pixel), pointer: event.id) {
    @hover = none
    @aim = none
  }
}

pub fn move(event: PointerEvent) {
  pixel = point(event.x, event.y)
  if draft.holder == event.id {
    extend(session.lens.on_water(pixel))
  } else if not event.touch {
    @hover = pixel
    if not draft.is_by_keys { @aim = none }
  }
}

pub fn release(event: PointerEvent) {
  if draft.holder != event.id { return }
  draft.let_go()
  workshop.end_mark()
}

pub fn interrupt(event: PointerEvent) {
  if draft.holder != event.id { return }
  draft.let_go()
  workshop.drop_mark()
}

pub fn leave() { @hover = none }

// The cursor starts in the middle of the pond.
fn cursor_after(way: Point) -> Place {
  area = ground.on_screen.grid
  area.keep_inside((@cursor else (area.far_corner() / 2.0)) + way * stride)
}

pub fn move_cursor(way: Point) {
  if @tool == :bat { return }
  spot = cursor_after(way)
  @aim = (spot, ground.facing)
  @refused = none
  if draft.is_by_keys { extend(spot) }
}

// Begins a mark at the cursor, or ends the one that was begun there.
pub fn press_cursor() {
  spot = cursor_after(point(0, 0))
  if draft.is_by_keys {
    workshop.end_mark()
  } else if @tool == :bobber and ground.bobbers.any(it => (it - spot).length() < bobber_radius) {
    // As with a tap, no bobber is set on another.
    session.ask(:tap_bobbers)
  } else if draft.holder is none and @tool != :bat {
    @aim = (spot, ground.facing)
    _ = begin(spot, pointer: none)
  }
}
