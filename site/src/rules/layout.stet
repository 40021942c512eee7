// What has been built in the pond, as a list of marks. This is all that's saved, or undone.
import json { Json }
import ./grid { Grid, Point, distance_to_line }

// Marks stay near the pond, even in a saved layout that has been changed by hand.
pub type Place = Point where it.x.abs() <= 10_000.0 and it.y.abs() <= 10_000.0

pub const smallest_stone = 6.0
pub const largest_stone = 30.0
pub type StoneRadius = F64 where smallest_stone <= it <= largest_stone

// A stone reaches this much further than it's drawn, so that two that seem to touch are sealed.
pub const stone_skirt = 0.2

pub data Stone { center: Place, radius: StoneRadius }
pub Stone is Json

// How far a place is from the stone's edge, which is negative on the stone.
pub fn Stone.distance_to(self, place: Point) -> F64 { (place - @center).length() - @radius }

pub fn Stone.covers(self, place: Point) -> Bool { @distance_to(place) <= 0.0 }

pub fn Stone.escapes_digging(self, from: Point, to: Point) -> Bool {
  distance_to_line(@center, from, to) > max(@radius, Brush.dig.radius)
}

pub table Brush | radius: F64 {
  bank          | 4.0
  shallows      | 15.0
  dig           | 9.0
  reeds         | 15.0
}

pub Brush is Json

pub const most_bobbers = 12
pub const bobber_radius = 3.0

pub type Mark = stone(Stone) | stroke(brush: Brush, path: List<Place>) | bobber(Place)
pub Mark is Json

// A stroke is a dab at its first place, and then a straight piece to each place from the one
// before. This tries them in order, until one passes.
pub fn any_piece(path: [Place], passes: fn(Point, Point) -> Bool) -> Bool {
  for i, to in path {
    if passes(path[max(i - 1, 0)], to) { return true }
  }

  false
}

pub fn each_piece(path: [Place], visit: fn(Point, Point)) {
  _ = any_piece(path, (from, to) => {
    visit(from, to)
    false
  })
}

pub data Layout { grid: Grid, marks: List<Mark> = [] }
pub Layout is Json

// The stones that haven't been dug away.
pub fn Layout.stones(self) -> List<Stone> {
  var standing = List<Stone>()
  for mark in @marks {
    if mark is :stone(stone) { standing.push(stone) }
    if mark is :stroke(:dig, path) {
      each_piece(path, (from, to) => standing.retain(it => it.escapes_digging(from, to)))
    }
  }

  standing
}

// The cells of the bobbers that haven't been dug away or built over.
pub fn Layout.bobbers(self) -> List<Size> {
  var afloat = List<Size>()
  for mark in @marks {
    afloat.retain(cell => not mark.removes_bobber_at(@grid.place_of(cell)))
    if mark is :bobber(place) { afloat.push(@grid.cell_at(place)) }
  }

  afloat
}

fn Mark.removes_bobber_at(self, place: Point) -> Bool {
  match self {
    :stone(stone) => stone.covers(place)
    :stroke(brush, path) if brush is :bank | :dig => {
      any_piece(path, (from, to) => distance_to_line(place, from, to) <= brush.radius)
    }
    else => false
  }
}
