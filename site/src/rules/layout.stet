// What has been built in the pond, as a list of marks. This is all that's saved, or undone.
import json { Json }
import ./grid { Grid, Point, distance_to_line }

// Marks stay near the pond, even in a saved layout that has been changed by hand.
pub type Place = Point where it.x.abs() <= 10_000.0 and it.y.abs() <= 10_000.0

pub const smallest_stone = 6.0
pub const largest_stone = 30.0
pub type StoneRadius = F64 where smallest_stone <= it <= largest_stone

// A stone reaches this much further than it's drawn, so that two that seem to touch are sealed.
pub const stone_skirt = 0.2

pub data Stone { center: Place, radius: StoneRadius }
pub Stone is Json

// How far a place is from the stone's edge, which is negative on the stone.
pub fn Stone.distance_to(self, place: Point) -> F64 { (place - @center).length() - @radius }

pub fn Stone.covers(self, place: Point) -> Bool { @distance_to(place) <= 0.0 }

pub fn Stone.escapes_digging(self, from: Point, to: Point) -> Bool {
  distance_to_line(@center, from, to) > max(@radius, Brush.dig.radius)
}

pub table Brush | radius: F64 {
  bank          | 4.0
  shallows      | 15.0
  dig           | 9.0
  reeds         | 15.0
}

pub Brush is Json

pub type Mark = stone(Stone) | stroke(brush: Brush, path: List<Place>)
pub Mark is Json

pub data Layout { grid: Grid, marks: List<Mark> = [] }
pub Layout is Json

// The stones that haven't been dug away.
pub fn Layout.stones(self) -> List<Stone> {
  var standing = List<Stone>()
  for mark in @marks {
    if mark is :stone(stone) { standing.push(stone) }
    if mark is :stroke(:dig, path) {
      for i, to in path {
        standing.retain(it => it.escapes_digging(path[max(i - 1, 0)], to))
      }
    }
  }

  standing
}
