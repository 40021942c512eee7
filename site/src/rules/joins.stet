// Finishes a bank.
import ./layout { Place }
import ./terrain { Terrain }

// The path that's kept for a bank that was drawn on this ground.
pub fn joined(path: [Place], _ground: Terrain) -> List<Place> { path }
