// What has been built in the pond, as a list of marks. This is all that's saved, or undone.
import json { Json }
import ./grid { Grid, Point }

// Marks stay near the pond, even in a saved layout that has been changed by hand.
pub type Place = Point where it.x.abs() <= 10_000.0 and it.y.abs() <= 10_000.0

pub const smallest_stone = 6.0
pub const largest_stone = 30.0
pub type StoneRadius = F64 where smallest_stone <= it <= largest_stone

// A stone reaches this much further than it's drawn, so that two that seem to touch are sealed.
pub const stone_skirt = 0.2

pub data Stone { center: Place, radius: StoneRadius }
pub Stone is Json

// How far a place is from the stone's edge, which is negative on the stone.
pub fn Stone.distance_to(self, place: Point) -> F64 { (place - @center).length() - @radius }

pub fn Stone.covers(self, place: Point) -> Bool { @distance_to(place) <= 0.0 }

pub table Brush | radius: F64 {
  bank          | 4.0
  shallows      | 15.0
  dig           | 9.0
}

pub Brush is Json

pub type Mark = stone(Stone) | stroke(brush: Brush, path: List<Place>)
pub Mark is Json

pub data Layout { grid: Grid, marks: List<Mark> = [] }
pub Layout is Json
