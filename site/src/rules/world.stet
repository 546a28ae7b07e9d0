import ./attitude { Attitude }
import ./clip { Clip }
import ./mission { Mission }
import ./moon { Crater }
import ./orbit { Orbit }
import ./pace { Rate }
import ./vector { Compass }

// A mission's geometry, worked out once. The Sun and Earth are `up` on their compasses.
// `far_side` is how much of a lap it takes to get as far behind the Moon from Earth as the orbit
// goes.
pub data World {
  mission: Mission,
  orbit: Orbit,
  sun: Compass,
  earth: Compass,
  far_side: F64,
  rate: Rate,
}

pub fn World.new(mission: Mission) -> World {
  orbit = Orbit(mission)
  World {
    mission,
    orbit,
    sun: mission.sun(),
    earth: mission.earth(),
    far_side: orbit.laps_to(-mission.earth().up),
    rate: mission.turn_rate.units * 10_000,
  }
}

// The craft's limit, in degrees a second.
pub fn World.limit(self) -> F64 {
  claim if @rate == @mission.turn_rate.units * 10_000 {
    (result - F64(@mission.turn_rate.units) / 100.0).abs() <= 1e-12
  }

  pace.to_degrees(@rate)
}

// The attitude that a clip asks for at some second.
pub fn World.aim(self, clip: Clip, second: Int) -> Attitude {
  match clip.target {
    :earth => Attitude.facing(@earth.up, @earth.direction(90.0, F64(clip.roll)))
    :crater(crater) => {
      sight = @sight_of(crater, second)
      Attitude.facing(sight.direction(90.0, F64(clip.roll)), sight.up)
    }
  }
}

// Here up is the line of sight, and north is along the track. A line from the craft to the ground
// is never at right angles to the orbit's plane, so the cross product is never zero.
fn World.sight_of(self, crater: Crater, second: Int) -> Compass {
  up = (crater.position() - @orbit.position(second)).unit()
  north = up.cross(@orbit.normal()).unit()
  Compass { up, north, east: north.cross(up) }
}

// Settings in whole degrees often put the camera exactly on the keep-out's edge. This is rounded to
// a billionth of a degree, so that noise in the last digit doesn't decide such a tie.
pub fn World.sun_angle(self, attitude: Attitude) -> F64 {
  (attitude.camera().degrees_to(@sun.up) * 1e9).round() / 1e9
}

// The least angle from the Sun at any instant, as the craft turns from one attitude to another.
pub fn World.closest_to_sun(self, from: Attitude, to: Attitude) -> F64 {
  at_ends = min(@sun_angle(from), @sun_angle(to))
  min(at_ends, @sun_angle(from.nearest_pass(to, @sun.up) else return at_ends))
}

pub fn World.is_earth_hidden(self, second: Int) -> Bool {
  moon.hides(@orbit.position(second), @earth.up)
}

// Whether Earth is hidden at any instant of the second that starts here. An orbit that only grazes
// the Moon's edge can hide it for less than a second, and that's always at the far side.
pub fn World.loses_earth_in(self, second: Int) -> Bool {
  claim if @is_earth_hidden(second) or @is_earth_hidden(second + 1) { result }

  if @is_earth_hidden(second) or @is_earth_hidden(second + 1) { return true }
  next_far_side = (F64(second) / @orbit.period - @far_side).ceil() + @far_side
  next_far_side * @orbit.period <= F64(second + 1)
    and moon.hides(@orbit.position_after(@far_side), @earth.up)
}

pub fn World.is_in_shadow(self, second: Int) -> Bool {
  moon.hides(@orbit.position(second), @sun.up)
}

// The least that the craft is above a crater's horizon, in the second that starts here. A pass
// climbs and then sinks, so that's at one end of the second.
pub fn World.elevation_in(self, crater: Crater, second: Int) -> F64 {
  site = crater.position()
  min(
    moon.elevation(@orbit.position(second), site),
    moon.elevation(@orbit.position(second + 1), site),
  )
}

// Whether a crater is in view, with the craft above the least elevation, for all of a second.
pub fn World.can_see(self, crater: Crater, second: Int) -> Bool {
  @elevation_in(crater, second) > F64(@mission.least_elevation)
}

pub fn World.is_sunlit(self, crater: Crater) -> Bool { crater.position().dot(@sun.up) > 0.0 }
