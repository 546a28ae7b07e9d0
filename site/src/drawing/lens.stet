import ../rules/moon
import ../rules/orbit { Orbit }
import ../rules/vector { Compass, Vector }
import ./path { Point }

// A view from far off along `eye.up`, centered on `focus`. `scale` is in picture units a kilometer.
pub data Lens { eye: Compass, focus: Vector = Vector {}, scale: F64 }

// How far the view has been swung, in degrees, and how far it has been zoomed.
pub data Viewpoint { tilt: F64, spin: F64, zoom: F64 = 1.0 }

pub fn Lens.on_orbit(orbit: Orbit, viewpoint: Viewpoint) -> Lens {
  Lens {
    eye: Compass.at(viewpoint.tilt, viewpoint.spin),
    scale: 182.0 * viewpoint.zoom / orbit.radius,
  }
}

// This flies beside the craft, with the ground below it.
pub fn Lens.on_craft(orbit: Orbit, second: Int, viewpoint: Viewpoint) -> Lens {
  position = orbit.position(second)
  (zenith, side) = (position.unit(), -orbit.normal())
  overhead = Compass { up: zenith, north: side, east: side.cross(zenith) }
  up = overhead.direction(90.0 - viewpoint.tilt, -viewpoint.spin)
  north = overhead.direction(-viewpoint.tilt, -viewpoint.spin)
  eye = Compass { up, north, east: north.cross(up) }

  // A low orbit is seen from closer, so that there's room between the craft and the ground.
  scale = (85.0 / (orbit.radius - moon.radius)).clamp(0.12, 0.6)
  Lens { eye, focus: position, scale: scale * viewpoint.zoom }
}

pub fn Lens.project(self, position: Vector) -> Point { @flatten(position - @focus) * @scale }

pub fn Lens.flatten(self, direction: Vector) -> Point {
  Point { x: direction.dot(@eye.east), y: -direction.dot(@eye.north) }
}

pub fn Lens.faces(self, direction: Vector) -> Bool { direction.dot(@eye.up) >= 0.0 }
pub fn Lens.moon_disc(self) -> Text { path.circle(@project(Vector {}), moon.radius * @scale) }

// A closed loop of unit vectors on the Moon's surface. Where it goes round the back, it follows the
// limb.
pub fn Lens.patch(self, ring: [Vector]) -> Text { @outline(ring, -@eye.up) }

// The hidden part of a loop is pushed out to the limb, straight away from a point on the far side.
// So the outline encloses whichever side of the loop doesn't have that point.
fn Lens.outline(self, ring: [Vector], behind: Vector) -> Text {
  (center, radius) = (@project(Vector {}), moon.radius * @scale)
  offsets = ring.map(it => {
    if @faces(it) { return @flatten(it) * radius }
    pushed = @flatten(it - behind * (it.dot(@eye.up) / behind.dot(@eye.up)))
    pushed * (radius / max(pushed.length(), 1e-12))
  })

  var outline = "M {(center + offsets[0]).pair()} "
  for from in 0..ring.size {
    to = (from + 1) % ring.size
    if @faces(ring[from]) or @faces(ring[to]) {
      outline.add("L ")
    } else {
      sweep = if offsets[from].cross(offsets[to]) > 0.0 { 1 } else { 0 }
      outline.add("A {Point { x: radius, y: radius }.pair()} 0 0 {sweep} ")
    }

    outline.add("{(center + offsets[to]).pair()} ")
  }

  outline + "Z "
}

// The surface within `angle` of a point, to be filled by the even-odd rule.
pub fn Lens.cap(self, center: Vector, angle: F64) -> Text {
  // A point that's near the cap's edge could be on one side of it, and on the other as it's drawn.
  behind = (@eye.ring(135.0, 4) + [-@eye.up]).max_by(it => (center.degrees_to(it) - angle).abs())
    else panic("there are five to choose from")
  edge = @outline(Compass.around(center).ring(angle, 60), behind)
  if center.degrees_to(behind) < angle { edge + @moon_disc() } else { edge }
}
