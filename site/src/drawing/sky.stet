// A map of the whole sky around the Sun. A point's distance from the center is its angle from the
// Sun in degrees, so the keep-out is a true circle, and the rim is straight away from the Sun.
import ../rules/clip { Detour }
import ../rules/flight { Flight }
import ../rules/moon
import ../rules/spans { Span }
import ../rules/vector { Compass, Vector }
import ../rules/world { World }
import ./path { Point }

pub fn place(sun: Compass, direction: Vector) -> Point {
  polar(direction.degrees_to(sun.up), sun.bearing_of(direction))
}

pub fn place_detour(detour: Detour) -> Point { polar(F64(detour.sun_angle), F64(detour.bearing)) }

pub fn detour_at(point: Point) -> Detour {
  Detour {
    sun_angle: point.length().round().to_int_clamped(0, 180),
    bearing: (-point.x).atan2(-point.y).to_degrees().round().to_int_clamped(-180, 180),
  }
}

// The sky is seen from inside, so east is on the left.
fn polar(angle: F64, bearing: F64) -> Point {
  Point { x: -bearing.to_radians().sin(), y: -bearing.to_radians().cos() } * angle
}

// The line that the camera draws across the sky, with a point for each half degree that it moves.
pub fn camera_path(flight: Flight, span: Span) -> Text {
  var directions: List<Vector> = [flight.attitude(span.start).camera()]
  for second in span.start..=span.end {
    camera = flight.attitude(second).camera()
    if second == span.end or camera.degrees_to(directions[directions.size - 1]) >= 0.5 {
      directions.push(camera)
    }
  }

  path.line(curve(flight.world.sun, directions))
}

// The part of the sky that the Moon covers, to be filled by the even-odd rule.
pub fn moon_outline(world: World, second: Int) -> Text {
  nadir = -world.orbit.position(second).unit()
  angle = (moon.radius / world.orbit.radius).asin().to_degrees()
  limb = Compass.around(nadir).ring(angle, 120)
  corners = curve(world.sun, limb + [limb[0]])

  // If the Moon covers the rim, it's outside this outline. Only the outline as it's drawn can say
  // so, since its straight sides fall short of the true edge.
  outline = path.polygon(corners)
  is_inside = path.encloses(corners, place(world.sun, nadir))
  if is_inside { outline } else { outline + path.circle(Point {}, 180.0) }
}

// Near the rim, neighboring directions can be far apart on the map. A straight line between them
// might cross the Sun, so this goes round.
fn curve(sun: Compass, directions: [Vector]) -> List<Point> {
  var points = List<Point>()
  for i, direction in directions {
    (angle, bearing) = (direction.degrees_to(sun.up), sun.bearing_of(direction))
    previous = directions[max(i - 1, 0)]
    swing = (sun.bearing_of(previous) - bearing + 180.0).floor_mod(360.0) - 180.0
    climb = previous.degrees_to(sun.up) - angle
    pieces = if angle > 90.0 { (swing.abs() / 3.0).ceil().to_int_clamped(1, 60) } else { 1 }
    for piece in reverse 0..pieces {
      back = F64(piece) / F64(pieces)
      points.push(polar(angle + climb * back, bearing + swing * back))
    }
  }

  points
}
