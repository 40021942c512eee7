// Two tabs can change one pond at the same time. This puts both changes into it, where they fit.
import ./grid { Point, point }
import ./layout { Layout, Mark, bobber_radius, most_bobbers }

// The marks that are left once each of `others` has canceled one that's the same.
fn without(marks: [Mark], others: [Mark]) -> List<Mark> {
  claim every mark: Mark {
    if marks.has(mark) { result.has(mark) or others.has(mark) }
  }

  claim every mark: Mark {
    if result.has(mark) { marks.has(mark) }
  }

  var left = marks.list()
  for other in others {
    if left.find(other) is some(at) { left.remove(at) }
  }

  left
}

// Whether a pond could be another with more built in it.
pub fn grew_from(pond: Layout, base: Layout) -> Bool {
  pond.grid == base.grid
    and not base.marks.is_empty()
    and without(base.marks, pond.marks).is_empty()
}

// Ours has grown from `base`, which another tab has changed to theirs. This gives ours with that
// change too, or none if it would spoil a mark that either has added.
pub fn merged(base: Layout, ours: Layout, theirs: Layout) -> Layout? {
  // It has every mark of both, but for any that the other tab took back.
  claim if result is some(pond) {
    pond.grid == ours.grid and every mark: Mark {
      if theirs.marks.has(mark) or (ours.marks.has(mark) and not base.marks.has(mark)) {
        pond.marks.has(mark)
      }
    }
  }

  // Of two marks that are the same, it's the later that Undo takes back.
  kept = without(ours.marks.reversed(), without(base.marks, theirs.marks)).reversed()
  (our_new, their_new) = (without(ours.marks, base.marks), without(theirs.marks, kept))
  if their_new.any(later => our_new.any(earlier => spoils(later, earlier))) { return none }
  if our_new.any(is_bobber) and ours.bobbers().size + their_new.count(is_bobber) > most_bobbers {
    return none
  }

  Layout { ..ours, marks: kept + their_new }
}

fn is_bobber(mark: Mark) -> Bool { mark is :bobber(_) }

fn spoils(later: Mark, earlier: Mark) -> Bool {
  is_at_odds = match (later, earlier) {
    (_, :stroke(:dig, _)) => false
    (:stroke(:dig, _), _) => true
    (:bobber(_), :stone(_) | :stroke(:bank, _)) => true
    (:stone(_) | :stroke(:bank, _), :bobber(_)) => true
    else => false
  }

  (a, b) = (box_around(later), box_around(earlier))
  is_at_odds and a.0.x <= b.1.x and b.0.x <= a.1.x and a.0.y <= b.1.y and b.0.y <= a.1.y
}

// Its top left and bottom right corners.
fn box_around(mark: Mark) -> (Point, Point) {
  match mark {
    :stone(stone) => (stone.center - stone.radius, stone.center + stone.radius)
    :bobber(place) => (place - bobber_radius, place + bobber_radius)
    :stroke(brush, path) => {
      var low = point(F64.infinity(), F64.infinity()), high = -low
      for place in path { (low, high) = (low.min(place), high.max(place)) }
      (low - brush.radius, high + brush.radius)
    }
  }
}
