// This is decoration. The seas are roughly where they belong, and the small craters are made up.
import random
import ../rules/vector { Compass, Vector }
import ./path { Point }

// Each is a latitude, a longitude and a radius, in degrees.
const seas = [
  (33.0, -16.0, 17.0), (28.0, 17.5, 11.0), (8.5, 31.0, 12.0), (17.0, 59.0, 8.5), (-8.0, 51.0, 10.0),
  (-15.0, 35.0, 5.5), (-21.0, -17.0, 11.0), (-24.0, -39.0, 6.5), (25.0, -56.0, 17.0),
  (2.0, -48.0, 16.0), (-4.0, -26.0, 10.0), (13.0, 4.0, 5.0), (58.0, -18.0, 5.0), (58.0, 2.0, 5.0),
  (57.0, 21.0, 5.0), (1.0, 87.0, 6.0), (27.0, 148.0, 5.0), (-19.0, -93.0, 5.0), (-34.0, 163.0, 5.0),
]

// Each sea is drawn at three sizes, which gives it a soft shore.
pub const shores = [sea_rings(0.85, 1), sea_rings(1.0, 2), sea_rings(1.15, 3)]
pub const small_craters = scatter_craters()
pub const stars = scatter_stars()

fn sea_rings(size: F64, seed: u64) -> List<List<Vector>> {
  var rng = random.new(seed)
  seas.map(((latitude, longitude, radius)) => {
    (compass, phase) = (Compass.at(latitude, longitude), rng.float() * 6.0)
    List.filled_by(36, i => {
      bearing = F64(i) * 10.0
      wave = bearing.to_radians()
      wobble = 0.09 * (3.0 * wave + phase).sin() + 0.05 * (7.0 * wave + phase * 5.0).sin()
      compass.direction(radius * (size + wobble), bearing)
    })
  })
}

fn scatter_craters() -> List<List<Vector>> {
  var rng = random.new(11)
  List.filled_by(260, _ => {
    compass = Compass.at((rng.float() * 2.0 - 1.0).asin().to_degrees(), rng.float() * 360.0)
    compass.ring(0.5 + rng.float().powi(4) * 2.6, 14)
  })
}

fn scatter_stars() -> Text {
  var rng = random.new(5)
  List
    .filled_by(260, _ => {
      place = Point { x: rng.float() * 1200.0 - 600.0, y: rng.float() * 700.0 - 350.0 }
      path.circle(place, 0.45 + rng.float().powi(3) * 0.7)
    })
    .join("")
}
