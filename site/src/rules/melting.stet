// How fast ice melts, for each face of a block that meets the air.
import json { Json }

pub const freezing = 32

// A bare face loses this many pounds in a month, for each degree above freezing.
const pounds_per_degree = 20

pub type Pounds = Int where it >= 0

// The leak is the percentage of the air's heat that gets through to the ice.
pub table Sawdust | label: Str | layers: Int | leak: Int {
  bare            | "Bare"     | 0           | 100
  dusted          | "Dusted"   | 1           | 60
  packed          | "Packed"   | 2           | 40
  buried          | "Buried"   | 3           | 25
}

pub Sawdust is Json

pub fn Sawdust.thicker(self) -> Sawdust { Sawdust.all.get(@layers + 1) else self }

pub fn Sawdust.thinner(self) -> Sawdust { Sawdust.all.get(@layers - 1) else self }

// The pounds that one exposed face loses in a month. Temperatures are in Fahrenheit.
pub fn loss_per_face(degrees: Int, sawdust: Sawdust) -> Pounds {
  claim (result == 0) == (degrees <= freezing)

  max(0, degrees - freezing) * (pounds_per_degree * sawdust.leak / 100)
}

pub proof fn warmer_air_melts_more(cooler: Int, warmer: Int, sawdust: Sawdust) {
  require freezing <= cooler < warmer
  claim loss_per_face(cooler, sawdust) < loss_per_face(warmer, sawdust)
}

pub proof fn more_sawdust_melts_less(degrees: Int, thin: Sawdust, thick: Sawdust) {
  require degrees > freezing and thin.layers < thick.layers
  claim loss_per_face(degrees, thick) < loss_per_face(degrees, thin)
}
