import json { Json }
import ./vector { Compass, Vector }

pub const radius = 1737.4

// A diameter is in kilometers, and longitudes are positive to the east.
pub table Crater | label: Str     | latitude: F64 | longitude: F64 | diameter: F64 {
  aristarchus    | "Aristarchus"  | 23.7          | -47.4          | 40.0
  aristoteles    | "Aristoteles"  | 50.2          | 17.4           | 87.0
  clavius        | "Clavius"      | -58.4         | -14.4          | 231.0
  copernicus     | "Copernicus"   | 9.6           | -20.1          | 93.0
  daedalus       | "Daedalus"     | -5.9          | 179.4          | 93.0
  gassendi       | "Gassendi"     | -17.6         | -40.0          | 110.0
  grimaldi       | "Grimaldi"     | -5.2          | -68.6          | 173.0
  hertzsprung    | "Hertzsprung"  | 1.4           | -128.7         | 536.0
  jackson        | "Jackson"      | 22.1          | -163.3         | 71.0
  langrenus      | "Langrenus"    | -8.9          | 61.0           | 132.0
  peary          | "Peary"        | 88.6          | 24.4           | 79.0
  plato          | "Plato"        | 51.6          | -9.4           | 101.0
  posidonius     | "Posidonius"   | 31.9          | 30.0           | 95.0
  ptolemaeus     | "Ptolemaeus"   | -9.2          | -1.8           | 154.0
  schrodinger    | "Schrödinger"  | -74.7         | 132.9          | 316.0
  shackleton     | "Shackleton"   | -89.7         | 129.8          | 21.0
  theophilus     | "Theophilus"   | -11.4         | 26.4           | 99.0
  tsiolkovskiy   | "Tsiolkovskiy" | -20.4         | 129.0          | 184.0
  tycho          | "Tycho"        | -43.3         | -11.2          | 85.0
  von_karman     | "Von Kármán"   | -44.5         | 176.3          | 186.0
}

pub Crater is Json

pub fn Crater.compass(self) -> Compass { Compass.at(@latitude, @longitude) }
pub fn Crater.position(self) -> Vector { @compass().up * radius }

// Whether the Moon blocks the view from `position` toward something far off, along a unit vector.
pub fn hides(position: Vector, direction: Vector) -> Bool {
  along = position.dot(direction)
  along < 0.0 and position.dot(position) - along * along <= radius * radius
}

// How many degrees `position` is above the horizon, for someone who stands at `site`.
pub fn elevation(position: Vector, site: Vector) -> F64 { 90.0 - site.degrees_to(position - site) }

// How far a ray along a unit vector goes before it meets the surface, if it does.
pub fn distance_to_ground(position: Vector, direction: Vector) -> F64? {
  if not hides(position, direction) { return none }
  along = position.dot(direction)
  -along - (radius * radius - (position.dot(position) - along * along)).sqrt()
}
